import ./complaints
import ./helpers { plan_of }
import ./outcome { Outcome }
import ./seeds { Seeds }

// Each letter is a run: a dot passes, H hangs, F exits with 1 and E is excused. The seeds are shown
// as 1, 2 and so on.
fn report_of(acceptable: Int, unacceptable: Int, results: Str) -> Text {
  asked = plan_of(acceptable, unacceptable, beta: 10, budget: 30)
  var runs = Schedule.new(asked, 1, Seeds.new(1)), seeds = List<Text>()
  for index, letter in results.bytes {
    run = runs.start() else panic("the results go past the verdict")
    result: Outcome = match letter {
      'H' => :failed(complaints.diagnose(:hung, "", "/scratch"))
      'F' => :failed(
        complaints.diagnose(:exited(1), "error: run {index + 1} lost\nbye", "/scratch")
      )
      'E' => :excused(:exited(1))
      else => :passed
    }

    runs.end(run, result, until: MonotonicTime.distant_past())
    _ = runs.settle(MonotonicTime.distant_past())
    seeds.push("{run.seed}")
  }

  var text = render(asked, runs)
  for index, seed in seeds { text = text.replace(seed, "{index + 1}") }
  text
}

test "an acceptable test's report gives the risk and the counts" {
  expect report_of(0, 50, "....") == """
    Verdict: acceptable
      A test that fails 50% or more of its runs gets this verdict at most 10% of the time.
    Runs: 4 counted, 4 passed, 0 failed
    Streaks: can't tell, with no failures

    """
}

test "an unacceptable test's report has its commonest failure first" {
  expect report_of(5, 20, "H.F.F") == """
    Verdict: unacceptable
      A test that fails 5% or less of its runs gets this verdict at most 5% of the time.
    Runs: 5 counted, 2 passed, 3 failed (60%)
    Streaks: can't tell, with so few results

    Failure 1: exit code 1, in 2 runs
      | error: run 3 lost
      | bye
      Seeds: 3 5

    Failure 2: hung, in 1 run
      It printed nothing.
      Seeds: 1

    """
}

test "an undecided test's report warns of its streaks" {
  expect report_of(30, 40, ".....HHHHH..........HHHHH.....") == """
    Verdict: undecided, as the budget ended first
      It would take 14 more passes in a row to be acceptable.
    Runs: 30 counted, 20 passed, 10 failed (33.3%)
    Streaks: yes
      The failures came in 2 streaks, the longest of 5. Chance would give about 7.0 (p < 0.001).
      Look for something that outlasts a run, such as load, a port or a shared file.
      A verdict assumes that runs are independent, so trust it less.

    Failure 1: hung, in 10 runs
      It printed nothing.
      Seeds: 6 7 8 9 10 21 22 23
      Seeds: 24 25

    """
}

test "excused runs get one line, and neither join a group nor break a streak" {
  expect report_of(5, 20, "E.FEEF.EF") == """
    Verdict: unacceptable
      A test that fails 5% or less of its runs gets this verdict at most 5% of the time.
    Runs: 5 counted, 2 passed, 3 failed (60%)
      Excused, so not counted: 4 runs.
    Streaks: can't tell, with so few results

    Failure 1: exit code 1, in 3 runs
      | error: run 3 lost
      | bye
      Seeds: 3 6 9

    """

  expect report_of(30, 40, ".....HHEHHH..........HEHHHH.....")
    .contains("2 runs.\nStreaks: yes\n  The failures came in 2 streaks, the longest of 5. ")
}

expect report_of(0, 50, ".E...").contains("0 failed\n  Excused, so not counted: 1 run.\nStreaks:")
expect report_of(30, 40, "").starts_with("Verdict: none, as the runs were cut short\n")
expect report_of(30, 40, "F..F..F..F..").contains("Streaks: no sign of them\n")
expect report_of(0, 40, "F").contains("1 failed (100%)\nStreaks: can't tell, with no passes\n")
expect percentage(1.0 / 30_000.0) == "0.00333%"
