// Trying one seed again, and the report's command for that.
import exec { Script }
import shlex
import tasks
import server/scenarios { CommandResult, run_command }
import ../main { seed_of_run, start_runs, usual, with_tool }
import ./command_line { Word, Words, spell }

with scenarios

test "a replay may pass, or not start" {
  with_tool(() => {
    expect run_command("replay --seed 7 check") == CommandResult { stderr: "flaky: passed\n" }
    expect run_command("replay --seed 7 absent").exit_code == 2
  })
}

test "a replay shows what a hung run prints as it exits" {
  with_tool(() => {
    Exec.register("check", Script { steps: [:sleep(6s), :stdout("bye\n")], ignores_signals: true })
    expect run_command("replay --seed 7 --timeout 5s check")
      == CommandResult { exit_code: 1, stdout: "bye\n", stderr: "flaky: failed: hung\n" }
  })
}

test "a replay that was suspended is interrupted, and isn't said to have hung" {
  with_tool(() => {
    process = start_runs("replay --seed 7 --timeout 5s")
    _ = tasks.sleep(1s)
    process.signal(:cont)
    expect process.wait_for_exit(1m) == 2 and process.stderr() == "flaky: interrupted\n"
  })
}

test "a signal interrupts a replay" {
  with_tool(() => {
    process = start_runs("replay --seed 7")
    _ = tasks.sleep(1s)
    process.signal(:int)
    expect process.wait_for_exit(1m) == 130 and process.stderr() == "flaky: interrupted\n"
  })
}

test "the report's command runs a failure again, with its seed and its time limit" {
  with_tool(() => {
    Exec.register("check", Script { steps: [:stdout("connecting\n"), :sleep(2m)] })
    printed = run_command("{usual} check 'two words' -s\{seed}").stdout
    line = printed.lines().first_where(line => line.contains("replay")) else panic("no command")
    expect run_command(line.trim_prefix("  flaky "))
      == CommandResult { exit_code: 1, stdout: "connecting\n", stderr: "flaky: failed: hung\n" }
    expect Exec.calls[2] == ["check", "two words", "-s{seed_of_run(0)}"]
    expect seed_of_run(2) == seed_of_run(0)
  })
}

test "the report's command runs the same test in the same place, whatever they're called" (
  folder: Word,
  program: Word,
  words: Words,
) {
  (place, name) = ("my{spell(folder)}", "check{spell(program)}")
  arguments = words.map(word => shlex.quote(spell(word))).join(" ")
  with_tool(() => {
    scenarios.write_file("{place}/file", "")
    Exec.register(name, Script { code: 1 })
    options = "--acceptable 0 --unacceptable 5% --budget 1 --in {shlex.quote(place)}"
    printed = run_command("measure {options} {shlex.quote(name)} {arguments}").stdout
    line = printed.cut_text("To try a seed again:\n  flaky ").1 else panic("no command")
    expect run_command(line).exit_code == 1
    expect Exec.calls.size == 2 and Exec.calls[1] == Exec.calls[0]
    expect Exec.start_settings.all(start => start.folder?.display() == place)
  })
}
