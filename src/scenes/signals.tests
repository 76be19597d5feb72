// Ctrl-C and the other signals that end a measurement.
import exec { Script }
import tasks
import unix
import server/scenarios { CommandResult }
import ../main {
  is_cleared_up, is_folder, lasting, start_jobs, start_runs, strict, use_folder, usual, with_tool,
}

with scenarios

test "a signal ends the runs, and the one that it interrupts doesn't count" {
  signal: unix.SignalKind = each(:int, :term, :hup, :quit)
  ignores_signals = each(false, true)
  with_tool(() => {
    Exec.register("check", lasting(10s, ignores_signals: ignores_signals))
    process = start_runs(usual, [lasting(10s, 1)])
    _ = tasks.sleep(35s)
    process.signal(signal)
    expect process.wait_for_exit(10s) == Int(signal.exit_code())
    expect process.stdout().starts_with("Verdict: none")
    expect process.stdout().contains("Runs: 3 counted, 2 passed, 1 failed")
    expect Exec.calls.size == 4
  })
}

test "a signal stops every run, and only those before the first unfinished one count" {
  signal: unix.SignalKind = each(:int, :term, :hup, :quit, :usr1, :alrm, :xcpu, :rt3)
  with_tool(() => {
    Exec.register("check", lasting(1h, ignores_signals: true))
    process = start_jobs(strict, 20, [lasting(2s), lasting(1h), lasting(1s)])
    _ = tasks.sleep(5s)
    process.signal(signal)
    expect process.wait_for_exit(3s) == Int(signal.exit_code())
    expect Exec.calls.size == 22 and is_cleared_up()
    expect process.stdout().contains("Runs: 1 counted, 1 passed, 0 failed")
    expect process.stderr() == ""
  })
}

test "a second Ctrl-C while a run is being stopped doesn't lose the report" {
  with_tool(() => {
    Exec.register("check", lasting(10s, ignores_signals: true))
    process = start_runs(usual)
    _ = tasks.sleep(25s)
    process.signal(:int)
    _ = tasks.sleep(500ms)
    process.signal(:int)
    expect process.wait_for_exit(10s) == 130
    expect process.stdout().contains("Runs: 2 counted, 2 passed, 0 failed")
  })
}

type Gap = Int where 0 <= it <= 4000  // In milliseconds.
type Gaps = List<Gap> where it.size <= 8
type Removal = quick | slow | stuck

data Interruption { is_replay: Bool, is_shutdown: Bool, ignores_signals: Bool, removal: Removal }

// Interrupts a run, and then presses Ctrl-C after each gap. Returns how the program ended, how long
// that took, and whether the run's folder is left.
fn interrupt(how: Interruption, gaps: [Gap]) -> (CommandResult, Duration, Bool) {
  passes = if how.is_replay { 0 } else { 2 }
  scripts = List.filled(passes, Script {}) + [lasting(1h, ignores_signals: how.ignores_signals)]
  process = start_runs(if how.is_replay { "replay --seed 7" } else { usual }, scripts)
  _ = tasks.sleep(1s)
  folder = use_folder()
  if how.removal is not :quick { scenarios.set_disk_fault(:stalled("{folder}/deep")) }

  started = Clock.monotonic()
  process.signal(if how.is_shutdown { :term } else { :int })
  took = tasks.cancel_when(
    () => {
      if process.wait_for_exit(10s) is none and how.removal is :slow {
        scenarios.set_disk_fault(:ok)
      }

      _ = process.wait_for_exit(1m)
      Clock.monotonic() - started
    },
    () => {
      for gap in gaps {
        if tasks.sleep(Duration.from_ms(gap)) is :woke { process.signal(:int) }
      }

      _ = tasks.sleep(forever)
    },
  )

  scenarios.set_disk_fault(:ok)
  exit_code = process.exit_code() else panic("it didn't end")
  stderr = process.stderr().replace(folder, "FOLDER")
  (CommandResult { exit_code, stdout: process.stdout(), stderr }, took, is_folder(folder))
}

test "however often Ctrl-C follows an interruption, that changes nothing" (
  how: Interruption,
  gaps: Gaps,
) {
  with_tool(() => {
    (ended, took, is_left) = interrupt(how, gaps)
    expect ended.exit_code == if how.is_shutdown { 143 } else { 130 }
    expect is_left == (how.removal is :stuck)
    expect if is_left { took.seconds() == 30 } else { took < 30s }
    if is_left {
      expect ended.stdout == ""  // A disk that never answers holds up the report too.
    } else if how.is_replay {
      expect ended.stderr.count("flaky: interrupted\n") == 1
    } else {
      expect ended.stdout.count("Runs: 2 counted, 2 passed, 0 failed\n") == 1
    }

    expect interrupt(how, []) == (ended, took, is_left)
  })
}
