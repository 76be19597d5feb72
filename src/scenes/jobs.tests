// Several runs at once.
import exec { Script }
import tasks
import server/scenarios { CommandResult, run_command }
import ../main { is_cleared_up, lasting, seed_of_run, start_jobs, strict, with_tool }

with scenarios

test "eight jobs take an eighth of the time, and start no run that can't be counted" {
  with_tool(() => {
    process = start_jobs("measure --acceptable 1% --unacceptable 5% --budget 73", 8, [])
    expect process.wait_for_exit(101s) == 0 and Exec.calls.size == 73 and is_cleared_up()
    expect process.stdout().contains("Runs: 73 counted, 73 passed, 0 failed\n")
  })
}

test "a first run that hangs is counted first, however many pass meanwhile" {
  with_tool(() => {
    Exec.register("check", Script {})
    process = start_jobs(strict, 4, [lasting(24h)])
    expect process.wait_for_exit(1h) == 1 and Exec.calls.size == 29
    expect process.stdout().contains("Runs: 1 counted, 0 passed, 1 failed")
  })
}

test "no run starts after a failure that's sure to decide, even during the wait for a signal" {
  with_tool(() => {
    process = start_jobs(strict, 3, [lasting(9s), lasting(1s, 1), lasting(1.1s)])
    expect process.wait_for_exit(1h) == 1 and Exec.calls.size == 3
    expect process.stdout().contains("Runs: 2 counted, 1 passed, 1 failed")
  })
}

test "at a verdict, the runs still going are stopped together, and haven't failed" {
  with_tool(() => {
    Exec.register("check", lasting(1h, ignores_signals: true))
    process = start_jobs(strict, 20, [lasting(1s, 1)])
    expect process.wait_for_exit(4s) == 1 and Exec.calls.size == 20 and is_cleared_up()
    expect Exec.signals.count(signal => signal is :term) == 19
    expect process.stdout().contains("Runs: 1 counted, 0 passed, 1 failed")
    expect process.stderr() == "flaky: run 1 failed with seed {seed_of_run(0)}: exit code 1\n"
  })
}

test "if a run can't be started, the earlier ones finish, and their verdict stands" {
  (code, exit_code, verdict) = each((1, 1, "unacceptable"), (0, 2, "none"))
  with_tool(() => {
    scripts = [lasting(20s, code), lasting(1s), lasting(5s), Script { runnable: false }]
    process = start_jobs(strict, 3, scripts)
    expect process.wait_for_exit(1h) == exit_code and Exec.calls.size == 4 and is_cleared_up()
    expect process.stdout().starts_with("Verdict: {verdict}")
    expect process.stdout().contains(if code == 0 { "Runs: 3 counted" } else { "Runs: 1 counted" })
    expect process.stderr().count("can't run check") == 1
  })
}

test "a missing program is named once, whatever the jobs" {
  with_tool(() => {
    expect run_command("{strict} --jobs 8 absent")
      == CommandResult { exit_code: 2, stderr: "flaky: can't run absent: no such file or folder\n" }
  })
}

test "the report names the jobs, and lists the later failures in starting order" {
  with_tool(() => {
    later = [lasting(3s, 5), lasting(1h, 7), lasting(1s, 6)]
    process = start_jobs(strict, 5, [lasting(20s), lasting(9s, 4)][..] + later)
    _ = tasks.sleep(1.5s)
    expect process.stderr() == "flaky: run 5 failed with seed {seed_of_run(4)}: exit code 6\n"
    expect process.wait_for_exit(1m) == 1 and process.stderr().lines().size == 3
    expect process.stdout() == """
      Verdict: unacceptable
        A test that fails 0% or less of its runs gets this verdict at most 5% of the time.
      Runs: 2 counted, 1 passed, 1 failed (50%)
        Measured with --jobs 5.
        Runs that share a port, a file or a busy machine can fail each other.
      Streaks: can't tell, with so few results

      Failure 1: exit code 4, in 1 run
        It printed nothing.
        Seeds: {seed_of_run(1)}

      Failed after the last counted run, so not counted:
        Seed {seed_of_run(2)}: exit code 5
        Seed {seed_of_run(4)}: exit code 6

      To try a seed again:
        flaky replay --seed {seed_of_run(1)} --timeout=60s -- check

      """
  })
}

test "if only later runs failed, the first of those is the one to try again" {
  with_tool(() => {
    process = start_jobs(strict, 3, [lasting(1h), lasting(2s, 5), lasting(1s, 6)])
    _ = tasks.sleep(5s)
    process.signal(:int)
    expect process.wait_for_exit(3s) == 130
    expect process.stdout().ends_with("""
      Runs: 0 counted, 0 passed, 0 failed
        Measured with --jobs 3.
      Streaks: can't tell, with no failures

      Failed after the last counted run, so not counted:
        Seed {seed_of_run(1)}: exit code 5
        Seed {seed_of_run(2)}: exit code 6

      To try a seed again:
        flaky replay --seed {seed_of_run(1)} --timeout=60s -- check

      """)
  })
}

test "a run that fails just before or after the deciding one is listed too" {
  time = each(9.9s, 10s, 10.1s)
  with_tool(() => {
    process = start_jobs(strict, 2, [lasting(10s, 1), lasting(time, 2)])
    expect process.wait_for_exit(1m) == 1 and process.stderr().lines().size == 2
    expect process.stdout().contains("so not counted:\n  Seed {seed_of_run(1)}: exit code 2\n")
  })
}

test "a later run that has hung is listed, even if it's still being ended at the verdict" {
  with_tool(() => {
    stubborn = lasting(1h, ignores_signals: true)
    process = start_jobs(strict, 2, [stubborn, lasting(1s), stubborn])
    expect process.wait_for_exit(64s) == 1
    expect process.stdout().contains("so not counted:\n  Seed {seed_of_run(2)}: hung\n")
  })
}
