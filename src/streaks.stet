// Whether the failures come in streaks, by the exact one-sided Wald-Wolfowitz runs test. If runs
// are independent, every order of the same results is as likely as any other, and few of those
// orders pack the failures into few streaks.

const significance = 0.05

// A chance of exactly one in twenty counts, whichever way it's rounded.
const rounding_allowance = 1e-9

// `too_few` means that no order of these results would have been unlikely enough to notice.
pub type Finding = too_few | scattered | streaky

// A streak is one or more failures in a row. `chance` is the p-value: how often independent runs
// would give this few streaks.
pub data Streaks { count: Int, longest: Int, expected: F64, chance: F64, finding: Finding }

// Returns none unless there are both passes and failures.
pub fn examine(failed: [Bool]) -> Streaks? {
  failures = failed.count(is_failure => is_failure)
  passes = failed.size - failures
  if failures == 0 or passes == 0 { return none }

  var count = 0, longest = 0, current = 0
  for is_failure in failed {
    current = if is_failure { current + 1 } else { 0 }
    if current == 1 { count += 1 }
    longest = max(longest, current)
  }

  chance = chance_of_at_most(count, failures, passes)
  finding: Finding = if is_unlikely(chance) {
    :streaky
  } else if is_unlikely(chance_of_at_most(1, failures, passes)) {
    :scattered
  } else {
    :too_few
  }

  expected = F64(failures) * F64(passes + 1) / F64(failed.size)
  Streaks { count, longest, expected, chance, finding }
}

fn is_unlikely(chance: F64) -> Bool { chance <= significance + rounding_allowance }

// An order with k streaks cuts the failures into k parts, and puts those in k of the gaps around
// the passes.
fn chance_of_at_most(streaks: Int, failures: Int, passes: Int) -> F64 {
  all_orders = ln_choose(failures + passes, failures)
  var chance = 0.0
  for k in 1..=streaks {
    chance += (ln_choose(failures - 1, k - 1) + ln_choose(passes + 1, k) - all_orders).exp()
  }

  chance
}

fn ln_choose(n: Int, k: Int) -> F64 {
  require 0 <= k <= n

  F64(n + 1).ln_gamma() - F64(k + 1).ln_gamma() - F64(n - k + 1).ln_gamma()
}
