import ./helpers { plan_of }
import ./outcome { Ending, Failure }

fn failure(ending: Ending, line: Str) -> Outcome {
  :failed(Failure { symptom: Symptom { ending, fingerprint: line }, excerpt: Excerpt.of([line]) })
}

test "failures are grouped in the order they first came, and an interrupted run is left out" {
  var tally = Tally.new(plan_of(40, 50, budget: 100))

  tally.record(11, failure(:hung, "a"))
  tally.record(12, :passed)
  tally.record(13, failure(:exited(1), "a"))
  tally.record(14, :interrupted)
  tally.record(15, failure(:exited(1), "b"))
  tally.record(16, failure(:hung, "a"))

  expect tally.runs() == 5 and tally.passes == 1 and tally.failures() == 4
  expect tally.sprt.failed == [true, false, true, true, true]
  expect tally.groups.values().map(group => "{group.seeds}") == ["[11, 16]", "[13]", "[15]"]
}
