import ./helpers { plan_of }
import ./plan { Plan }
import ./sprt { Sprt }

// Each letter is a run: a dot passed, F failed and ? hasn't ended.
fn can_start_after(asked: Plan, results: Str) -> Bool {
  var outlook = Outlook.new(asked.weights(), asked.budget)
  for place, letter in results.bytes {
    outlook.add()
    if letter != '?' { outlook.set(place, letter == 'F') }
  }

  outlook.can_count(results.size)
}

// One failure decides, and so do five passes.
expect can_start_after(plan_of(0, 50, budget: 100), "?..?")
expect not can_start_after(plan_of(0, 50, budget: 100), "?????")
expect not can_start_after(plan_of(0, 50, budget: 100), "?F")
expect not can_start_after(plan_of(0, 50, budget: 3), "???")

// A lead of two decides, so a pass and a failure can take turns for ever.
const lead_of_two = plan_of(20, 80, alpha: 10, beta: 10, budget: 100)

expect can_start_after(lead_of_two, "????????")
expect can_start_after(lead_of_two, "?FF")
expect not can_start_after(lead_of_two, "?FFF")
expect not can_start_after(lead_of_two, "??FF")

// Tries every way that the runs may end.
fn can_get_past(sprt: Sprt, results: [Bool?]) -> Bool {
  if sprt.verdict() is not none { return false }
  next = results.first() else return true
  for is_failure in [false, true] {
    if next is some(known) and known != is_failure { continue }
    var after = sprt
    after.record(is_failure)
    if can_get_past(after, results[1..]) { return true }
  }

  false
}

const places = 9

type Place = Int where 0 <= it < places
type Changes = List<(Place, Bool?)> where it.size <= 12

test "a run can be counted exactly if the earlier ones can end with no verdict" (changes: Changes) {
  (acceptable, unacceptable, risk) =
    each((0, 50, 5), (1, 50, 5), (20, 80, 10), (40, 60, 30), (50, 100, 5), (0, 100, 5), (5, 30, 50))
  asked = plan_of(acceptable, unacceptable, alpha: risk, beta: risk, budget: each(7, 100))
  var outlook = Outlook.new(asked.weights(), asked.budget), results = List<Bool?>()
  for (changed, is_failure) in changes {
    while results.size <= changed {
      outlook.add()
      results.push(none)
    }

    outlook.set(changed, is_failure)
    results[changed] = is_failure
    for place in 0..=results.size {
      expect outlook.can_count(place) == can_get_past(Sprt.new(asked), results[..place])
    }

    ended = results[..results.find_where(result => result is none) else results.size]
    expect outlook.is_decided() == not can_get_past(Sprt.new(asked), ended)
  }
}

test "a million runs can end behind one that hangs" {
  asked = plan_of(50, 51, alpha: 1, beta: 1, budget: 1_000_000_000)
  var outlook = Outlook.new(asked.weights(), asked.budget)
  outlook.add()
  for place in 1..=1_000_000 {
    outlook.add()
    outlook.set(place, place % 200 < 101)
  }

  expect not outlook.is_decided()
}
