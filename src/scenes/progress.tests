// What's shown on standard error while the runs go on.
import exec { Script }
import tasks
import unix
import server/scenarios { run_command, start_command }
import ../main { script_runs, seed_of_run, usual, with_tool }

with scenarios

test "each failure is logged with its seed, and only a terminal gets a status line" {
  with_tool(() => {
    script_runs([Script { code: 4 }])
    expect run_command("measure --acceptable 1% --unacceptable 5% --budget 3 check").stderr
      == "flaky: run 1 failed with seed {seed_of_run(0)}: exit code 4\n"

    process = start_command("{usual} check", has_terminal: true)
    _ = tasks.sleep(15s)
    expect process.terminal_output().ends_with("run 2 of 100: 0 failed, 72 more to pass")
    expect process.wait_for_exit(1h) == 0
    expect process.terminal_output().contains("\r\u{1b}[KVerdict: acceptable")
  })
}

test "with several jobs, the status line says how many runs are going" {
  with_tool(() => {
    options = "--acceptable 1% --unacceptable 5% --budget 5 --jobs 3"
    process = start_command("measure {options} check", has_terminal: true)
    _ = tasks.sleep(5s)
    expect process.terminal_output().ends_with("run 1 of 5: 0 failed, 73 more to pass, 3 going")
    _ = tasks.sleep(10s)
    expect process.terminal_output().ends_with("run 4 of 5: 0 failed, 70 more to pass, 2 going")
    expect process.wait_for_exit(1m) == 3
    expect process.terminal_output().contains("\r\u{1b}[KVerdict: undecided")
  })
}

test "a terminal is told at once that it's stopping, and only once" {
  (command, shown) = each(
    ("{usual} check", "more to pass\r\u{1b}[Kflaky: stopping..."),
    ("replay --seed 7 check", "workingflaky: stopping..."),
  )

  signal: unix.SignalKind = each(:int, :term)
  with_tool(() => {
    Exec.register("check", Script {
      steps: [:stdout("working"), :sleep(1h)],
      ignores_signals: true,
    })

    process = start_command(command, has_terminal: true)
    _ = tasks.sleep(1s)
    process.signal(signal)
    _ = tasks.sleep(10ms)
    expect process.terminal_output().trim_end().ends_with(shown)
    _ = tasks.sleep(500ms)
    process.signal(:int)
    expect process.wait_for_exit(10s) == Int(signal.exit_code())
    expect process.terminal_output().count("stopping") == 1
  })
}
