// The runs that have been counted, with the failures grouped by their symptoms.
import ./excerpt { Excerpt }
import ./outcome { Outcome, Symptom }
import ./plan { Plan }
import ./seeds { Seed }
import ./sprt { Sprt }

// The excerpt is that of the run with the first seed.
pub data Group { excerpt: Excerpt, seeds: List<Seed> = [] }

pub type Tally {
  pub readonly sprt: Sprt,
  pub readonly passes: Int = 0,
  pub readonly groups: Map<Symptom, Group> = Map(),
}
  // The passes and the failure groups add up to the counted runs.
  claim @passes + @groups.values().sum(group => group.seeds.size) == @sprt.failed.size
  claim @passes == @sprt.failed.count(is_failure => not is_failure)
  claim every _, group in @groups { not group.seeds.is_empty() }

  // Counting a run doesn't move the boundaries or the budget.
  claim every method {
    @sprt.weights == old @sprt.weights and @sprt.budget == old @sprt.budget
  }

pub fn Tally.new(asked: Plan) -> Tally {
  claim result.runs() == 0 and result.sprt.follows(asked)

  Tally { sprt: Sprt.new(asked) }
}

pub fn Tally.runs(self) -> Size { @sprt.failed.size }
pub fn Tally.failures(self) -> Int { @runs() - @passes }

// Whether the run failed in a way that no counted one did.
pub fn Tally.is_new_failure(self, result_of_run: Outcome) -> Bool {
  result_of_run is :failed(failure) and not @groups.has(failure.symptom)
}

spec fn Tally.seeds_of(self, symptom: Symptom) -> [Seed] {
  if @groups.get(symptom) is some(group) { group.seeds } else { [] }
}

pub fn Tally.record(edit self, seed: Seed, result_of_run: Outcome) {
  proved require @sprt.verdict() is none

  // An interrupted or excused run doesn't count at all, and any other counts once.
  claim if result_of_run is :interrupted | :excused(_) {
    identical(self, old self)
  } else {
    @sprt.failed == old @sprt.failed + [result_of_run is :failed(_)]
  }

  // A failure's seed joins its own group, and no group changes in any other way.
  claim every symptom: Symptom {
    if result_of_run is :failed(failure) and failure.symptom == symptom {
      @seeds_of(symptom) == (old self).seeds_of(symptom) + [seed]
    } else {
      @seeds_of(symptom) == (old self).seeds_of(symptom)
    }
  }

  match result_of_run {
    :interrupted | :excused(_) => {}
    :passed => {
      @sprt.record(false)
      @passes += 1
    }
    :failed(failure) => {
      @sprt.record(true)
      fresh = Group { excerpt: failure.excerpt }
      @groups.get_or_insert(failure.symptom, fresh).seeds.push(seed)
    }
  }
}
