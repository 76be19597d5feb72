// The sequential probability ratio test: when to stop, and with what verdict.
import ./plan { Budget, Plan, Weights }

pub type Verdict = acceptable | unacceptable | undecided

pub type Sprt {
  pub readonly weights: Weights,
  pub readonly budget: Budget,
  // Whether each counted run failed, in order.
  pub readonly failed: List<Bool> = [],
  pub readonly evidence: Int = 0,
}
  claim @evidence == evidence_of(@weights, @failed)
  claim @failed.size <= @budget

  // No run was counted after a boundary had been crossed.
  claim every runs in 0..@failed.size {
    -@weights.to_accept < evidence_of(@weights, @failed[..runs]) < @weights.to_reject
  }

  // The boundaries and the budget stay where they were put.
  claim every method { @weights == old @weights and @budget == old @budget }

pub spec fn Sprt.follows(self, asked: Plan) -> Bool {
  @weights == asked.weights() and @budget == asked.budget
}

pub spec fn evidence_of(weights: Weights, failed: [Bool]) -> Int {
  failed.sum(is_failure => if is_failure { weights.per_failure } else { -weights.per_pass })
}

pub fn Sprt.new(asked: Plan) -> Sprt {
  claim result.failed.is_empty() and result.follows(asked)

  Sprt { weights: asked.weights(), budget: asked.budget }
}

// Returns none while another run is needed.
pub fn Sprt.verdict(self) -> Verdict? {
  spec evidence = evidence_of(@weights, @failed)
  spec is_between = -@weights.to_accept < evidence < @weights.to_reject
  claim (result is some(:unacceptable)) == (evidence >= @weights.to_reject)
  claim (result is some(:acceptable)) == (evidence <= -@weights.to_accept)
  claim (result is some(:undecided)) == (is_between and @failed.size == @budget)

  // Only a failure can condemn a test, and only a pass can clear one.
  claim if result is some(:unacceptable) { @failed.last() == true }
  claim if result is some(:acceptable) { @failed.last() == false }

  if @evidence >= @weights.to_reject { return :unacceptable }
  if @evidence <= -@weights.to_accept { return :acceptable }
  if @failed.size == @budget { :undecided } else { none }
}

pub fn Sprt.record(edit self, is_failure: Bool) {
  proved require @verdict() is none
  claim @failed == old @failed + [is_failure]

  @failed.push(is_failure)
  @evidence += if is_failure { @weights.per_failure } else { -@weights.per_pass }
}

// How many more passes in a row would make the verdict acceptable.
pub fn Sprt.passes_to_accept(self) -> Int {
  claim @evidence - result * @weights.per_pass <= -@weights.to_accept
  claim @evidence - (result - 1) * @weights.per_pass > -@weights.to_accept

  (@evidence + @weights.to_accept).ceil_div(@weights.per_pass)
}
