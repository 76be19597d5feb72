// Runs that were going during Ctrl-Z. The program learns of that by SIGCONT.
import tasks
import server/scenarios
import ../main { lasting, seed_of_run, start_jobs, start_runs, with_tool }

with scenarios

// Leaving out only the failures, or only the passes, would tilt the verdict.
test "a run that was suspended doesn't count however it ends, and doesn't use up the budget" {
  (duration, code) = each((24h, 0), (10s, 0), (10s, 1))
  suspensions = each(1, 3)
  with_tool(() => {
    process =
      start_runs("measure --acceptable 1% --unacceptable 5% --budget 2", [lasting(duration, code)])
    for _ in 0..suspensions {
      _ = tasks.sleep(1s)
      process.signal(:cont)
    }

    expect process.wait_for_exit(1h) == 3
    expect process.stdout().contains("Runs: 2 counted, 2 passed, 0 failed")
    expect process.stderr() == "flaky: a run was suspended, so it doesn't count\n"
    expect Exec.calls.size == 3
  })
}

test "after a suspension, each run that was going is replaced in its own place" {
  with_tool(() => {
    suspended = [lasting(10s), lasting(1s), lasting(20s, 1)]
    replacements = [lasting(30s, 2), lasting(1s, 3)]
    options = "measure --acceptable 40% --unacceptable 60% --budget 3"
    process = start_jobs(options, 3, suspended[..] + replacements)
    _ = tasks.sleep(5s)
    process.signal(:cont)
    expect process.wait_for_exit(1h) == 3 and Exec.calls.size == 5
    expect process.stdout().contains("Runs: 3 counted, 1 passed, 2 failed")
    expect process.stderr().lines() == [
      "flaky: a run was suspended, so it doesn't count",
      "flaky: a run was suspended, so it doesn't count",
      "flaky: run 3 failed with seed {seed_of_run(4)}: exit code 3",
      "flaky: run 1 failed with seed {seed_of_run(3)}: exit code 2",
    ]
  })
}
