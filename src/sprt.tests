import big { Nat }
import ./helpers { plan_of }
import ./rate { Rate }

// Repeats the pattern, in which F is a failure, until there's a verdict. Returns the runs it took.
fn decide(asked: Plan, pattern: Str) -> (Verdict, Int) {
  var sprt = Sprt.new(asked)
  loop {
    if sprt.verdict() is some(verdict) { return (verdict, sprt.failed.size) }
    sprt.record(pattern[sprt.failed.size % pattern.size] == 'F')
  }
}

expect decide(plan_of(1, 5), ".") == (:acceptable, 73)
expect decide(plan_of(1, 5), "F") == (:unacceptable, 2)
expect decide(plan_of(1, 5, budget: 72), ".") == (:undecided, 72)
expect Sprt.new(plan_of(1, 5)).passes_to_accept() == 73

test "a boundary that's crossed by the last run of the budget still decides" {
  expect decide(plan_of(1, 5, budget: 73), ".") == (:acceptable, 73)
}

test "a ratio that lands exactly on a boundary decides" {
  expect decide(plan_of(1, 20), "F") == (:unacceptable, 1)
  expect decide(plan_of(0, 50, beta: 25), ".") == (:acceptable, 2)
}

test "a result that one of the rates rules out decides at once" {
  expect decide(plan_of(0, 5), ".".repeat(58) + "F") == (:unacceptable, 59)
  expect decide(plan_of(90, 100), "F".repeat(28) + ".") == (:acceptable, 29)
}

test "the most extreme rates have weights" {
  (low, high) = each((0, 1), (1, 2), (1, 999_999_999), (999_999_999, 1_000_000_000))
  risk = Rate { billionths: each(1, 999_999_999) }
  asked = Plan {
    acceptable: Rate { billionths: low },
    unacceptable: Rate { billionths: high },
    alpha: risk,
    beta: risk,
    budget: 1,
  }

  expect decide(asked, "F").0 != :acceptable and decide(asked, ".").0 != :unacceptable
}

fn times(number: Nat, factor: Int) -> Nat { number.mul(Nat.from_u64(u64(factor))) }

// The textbook test, with exact likelihoods in place of logarithms. The rates are percentages.
fn model(low: Int, high: Int, alpha: Int, beta: Int, pattern: Str, budget: Int) -> (Verdict, Int) {
  var if_good = Nat.from_u64(1), if_bad = Nat.from_u64(1)
  for run in 0..budget {
    is_failure = pattern[run % pattern.size] == 'F'
    if_good = times(if_good, if is_failure { low } else { 100 - low })
    if_bad = times(if_bad, if is_failure { high } else { 100 - high })
    if times(if_bad, alpha).compare(times(if_good, 100)) >= 0 { return (:unacceptable, run + 1) }
    if times(if_bad, 100).compare(times(if_good, beta)) <= 0 { return (:acceptable, run + 1) }
  }

  (:undecided, budget)
}

type Percentage = Int where 0 <= it <= 100
type Risk = Int where 1 <= it <= 99

test "a measurement stops where exact arithmetic does" (
  a: Percentage,
  b: Percentage,
  alpha: Risk,
  beta: Risk,
  results: List<Bool>,
  extra_runs: u8,
) {
  if a == b or results.is_empty() { return }
  pattern = results.map(is_failure => if is_failure { "F" } else { "." }).join("")
  asked = plan_of(min(a, b), max(a, b), alpha, beta, budget: 1 + Int(extra_runs))
  expect decide(asked, pattern) == model(min(a, b), max(a, b), alpha, beta, pattern, asked.budget)
}

fn rate_of(text: Str) -> Rate { Rate.read(text) else panic("it isn't a rate") }

fn fine_plan(acceptable: Str, unacceptable: Str, alpha: Str = "5%", beta: Str = "5%") -> Plan {
  Plan {
    acceptable: rate_of(acceptable),
    unacceptable: rate_of(unacceptable),
    alpha: rate_of(alpha),
    beta: rate_of(beta),
    budget: 1_000_000_000,
  }
}

const certain = 1_000_000_000

fn power(base: Int, exponent: Size) -> Nat { Nat.from_u64(u64(base)).pow(exponent) }

// Which boundary the exact likelihood ratio has reached after these results, if either.
fn exact_verdict(asked: Plan, failures: Size, passes: Size) -> Verdict? {
  (low, high) = (asked.acceptable.billionths, asked.unacceptable.billionths)
  unit = low.gcd(high).gcd(certain)  // Lowest terms keep the powers short.
  if_good = power(low / unit, failures).mul(power((certain - low) / unit, passes))
  if_bad = power(high / unit, failures).mul(power((certain - high) / unit, passes))
  if times(if_bad, asked.alpha.billionths).compare(times(if_good, certain)) >= 0 {
    return :unacceptable
  }

  if times(if_bad, certain).compare(times(if_good, asked.beta.billionths)) <= 0 {
    return :acceptable
  }

  none
}

fn with_result(take sprt: Sprt, is_failure: Bool) -> Sprt {
  if sprt.verdict() is not none { panic("it has stopped already") }
  sprt.record(is_failure)
  sprt
}

fn passes_until_accepted(take sprt: Sprt) -> Int {
  while sprt.verdict() is none { sprt.record(false) }
  expect sprt.verdict() == :acceptable
  sprt.failed.count(is_failure => not is_failure)
}

// For each number of failures, this finds the passes at which each boundary lies, and checks the
// runs on both sides of it. Passes only lower the ratio, so that settles all the runs in between.
test "at rates that take thousands of runs, both boundaries are where exact arithmetic has them" {
  (low, high) = each(("0.01%", "0.1%"), ("0.05%", "0.25%"), ("0.1%", "0.5%"), ("0.1%", "0.2%"))
  (alpha, beta) = each(("5%", "5%"), ("0.1%", "12.5%"))
  asked = fine_plan(low, high, alpha, beta)
  var sprt = Sprt.new(asked), failures = 0, passes = 0
  while passes < 5000 {
    to_accept = passes_until_accepted(sprt)
    expect exact_verdict(asked, failures, to_accept) == :acceptable
    expect exact_verdict(asked, failures, to_accept - 1) is none

    // The next failure comes at the first run where it doesn't decide.
    while with_result(sprt, true).verdict() is some(:unacceptable) {
      sprt = with_result(sprt, false)
      passes += 1
    }

    sprt = with_result(sprt, true)
    failures += 1
    expect sprt.verdict() is none and exact_verdict(asked, failures, passes) is none
    if passes > 0 {
      expect exact_verdict(asked, failures, passes - 1) == :unacceptable
    }
  }
}

// These come from logarithms with 60 digits, since the exact powers would have millions.
test "a test that never fails is accepted at the right run, even after hundreds of thousands" {
  (low, high, runs) = each(
    ("0", "0.01%", 29_956),
    ("0.01%", "0.1%", 3327),
    ("0.001%", "0.01%", 33_285),
    ("0.0001%", "0.001%", 332_858),
  )

  expect decide(fine_plan(low, high), ".") == (:acceptable, runs)
}

// Adds up the chances of all the histories that end in this verdict. Those with the same number of
// runs and of failures have the same future, so one of them stands for the rest.
fn chance_of(wanted: Verdict, asked: Plan, failure_rate: F64) -> F64 {
  var total = 0.0, open = Map.of_pairs([(0, (Sprt.new(asked), 1.0))])
  while not open.is_empty() {
    var next = Map<Int, (Sprt, F64)>()
    for failures, (before, chance) in open {
      for (added, step_chance) in [(1, failure_rate), (0, 1.0 - failure_rate)] {
        if before.verdict() is not none { panic("only open histories are kept") }
        var after = copy before
        after.record(added == 1)
        if after.verdict() is some(verdict) {
          if verdict == wanted { total += chance * step_chance }
        } else {
          next.get_or_insert(failures + added, (after, 0.0)).1 += chance * step_chance
        }
      }
    }

    open = next
  }

  total
}

test "a verdict is wrong no more often than was allowed" {
  (low, high) = each((0, 1), (1, 5), (10, 20), (45, 55), (90, 100))
  (alpha, beta) = each((5, 5), (1, 20), (20, 1))
  asked = plan_of(low, high, alpha, beta)
  expect chance_of(:unacceptable, asked, F64(low) / 100.0) <= F64(alpha) / 100.0
  expect chance_of(:acceptable, asked, F64(high) / 100.0) <= F64(beta) / 100.0
}

test "a verdict is wrong no more often than was allowed, at rates that take thousands of runs" {
  (low, high) = each(("0.01%", "0.1%"), ("0.1%", "0.5%"))
  asked = Plan { ..fine_plan(low, high, alpha: "1%", beta: "10%"), budget: 8000 }
  expect chance_of(:unacceptable, asked, F64(asked.acceptable.billionths) / 1e9) <= 0.01
  expect 0.09 <= chance_of(:acceptable, asked, F64(asked.unacceptable.billionths) / 1e9) <= 0.1
}

expect chance_of(:unacceptable, plan_of(1, 5), 0.05) > 0.95
