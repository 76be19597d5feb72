// Trying one seed again.
import exec { Script }
import tasks
import server/scenarios { CommandResult, run_command }
import ../main { start_runs, with_tool }

with scenarios

test "a replay may pass, or not start" {
  with_tool(() => {
    expect run_command("replay --seed 7 check") == CommandResult { stderr: "flaky: passed\n" }
    expect run_command("replay --seed 7 absent").exit_code == 2
  })
}

test "a replay shows what a hung run prints as it exits" {
  with_tool(() => {
    Exec.register("check", Script { steps: [:sleep(6s), :stdout("bye\n")], ignores_signals: true })
    expect run_command("replay --seed 7 --timeout 5s check")
      == CommandResult { exit_code: 1, stdout: "bye\n", stderr: "flaky: failed: hung\n" }
  })
}

test "a replay that was suspended is interrupted, and isn't said to have hung" {
  with_tool(() => {
    process = start_runs("replay --seed 7 --timeout 5s")
    _ = tasks.sleep(1s)
    process.signal(:cont)
    expect process.wait_for_exit(1m) == 2 and process.stderr() == "flaky: interrupted\n"
  })
}

test "a signal interrupts a replay" {
  with_tool(() => {
    process = start_runs("replay --seed 7")
    _ = tasks.sleep(1s)
    process.signal(:int)
    expect process.wait_for_exit(1m) == 130 and process.stderr() == "flaky: interrupted\n"
  })
}
