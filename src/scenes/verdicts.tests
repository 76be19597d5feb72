// Which verdict a measurement reaches, and when it has none.
import exec { Script }
import server/scenarios { CommandResult, run_command }
import ../main { script_runs, seed_of_run, usual, with_tool }

with scenarios

test "a test that keeps passing is acceptable, and isn't run once more than it takes" {
  with_tool(() => {
    Exec.register("check", Script {})
    ran = run_command("{usual} check")
    expect ran.exit_code == 0 and ran.stdout.starts_with("Verdict: acceptable\n")
    expect ran.stdout.contains("Runs: 73 counted, 73 passed, 0 failed\n")
    expect Exec.calls.size == 73
    expect Set.of(List.filled_by(73, index => seed_of_run(index))).size == 73
  })
}

test "a measurement is undecided when the budget ends first" {
  with_tool(() => {
    ran = run_command("measure --acceptable 1% --unacceptable 5% --budget 3 check")
    expect ran.exit_code == 3 and ran.stdout.starts_with("Verdict: undecided")
    expect Exec.calls.size == 3
  })
}

// With rates of 10% and 50%, a failure multiplies the likelihood ratio by 5, and a pass by 5/9.
test "--alpha sets how soon a test is rejected, and --beta how soon it's accepted" {
  (risks, code, runs, promise) = each(
    ("", 1, 2, "10% or less of its runs gets this verdict at most 5%"),
    ("--alpha 0.1% --beta 20%", 1, 5, "10% or less of its runs gets this verdict at most 0.1%"),
    ("--alpha 25% --beta 1%", 1, 1, "10% or less of its runs gets this verdict at most 25%"),
    ("", 0, 6, "50% or more of its runs gets this verdict at most 5%"),
    ("--alpha 0.1% --beta 20%", 0, 3, "50% or more of its runs gets this verdict at most 20%"),
    ("--alpha 25% --beta 1%", 0, 8, "50% or more of its runs gets this verdict at most 1%"),
  )

  with_tool(() => {
    Exec.register("check", Script { code })
    ran = run_command("measure --acceptable 10% --unacceptable 50% --budget 99 {risks} check")
    expect ran.exit_code == code and Exec.calls.size == runs
    expect ran.stdout.contains(promise)
  })
}

test "a run that's terminated by itself is a failure" {
  with_tool(() => {
    Exec.register("check", Script { code: 143 })
    expect run_command("{usual} check").stdout.contains("exit code 143, in 2 runs")
  })
}

test "a missing program gets no verdict" {
  with_tool(() => {
    expect run_command("measure --acceptable 1% --unacceptable 5% --budget 9 absent")
      == CommandResult { exit_code: 2, stderr: "flaky: can't run absent: no such file or folder\n" }
  })
}

test "if the program stops being runnable, the runs so far are reported" {
  with_tool(() => {
    script_runs([Script { code: 1 }, Script { runnable: false }])
    ran = run_command("{usual} check")
    expect ran.exit_code == 2 and ran.stdout.starts_with("Verdict: none")
    expect ran.stdout.contains("Runs: 1 counted, 0 passed, 1 failed")
  })
}

test "trouble with the machine is never taken for a failure of the test" {
  options = "--acceptable 0 --unacceptable 80% --budget 9 --jobs {each(1, 2)}"
  with_tool(() => {
    ran = simulate(() => run_command("measure {options} check"))

    // Some faults kill the test itself, or make it exit with 1, and then it really has failed.
    has_failed = Exec.wait.calls.any(call => call.result is some(:exited(1) | :killed(_)))
    if ran.exit_code == 1 or ran.stdout.contains("Failure") { expect has_failed }
    if ran.exit_code == 0 {
      expect not has_failed and ran.stdout.contains("Runs: 2 counted, 2 passed, 0 failed")
    }
  })
}
