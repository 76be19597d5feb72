// Removing a run's folder from a slow disk.
import exec { Script }
import tasks
import server/scenarios
import ../helpers { variable_of }
import ../main {
  is_cleared_up, is_folder, lasting, start_jobs, start_runs, strict, use_folder, usual, with_tool,
}

with scenarios

test "a folder that takes ten seconds to remove is removed after Ctrl-C" {
  with_tool(() => {
    process = start_runs(usual)
    _ = tasks.sleep(1s)
    folder = use_folder()
    scenarios.set_disk_fault(:stalled("{folder}/deep"))
    process.signal(:int)
    _ = tasks.sleep(10s)
    scenarios.set_disk_fault(:ok)
    expect process.wait_for_exit(1m) == 130
    expect not is_folder(folder) and process.stderr() == ""
  })
}

test "a slow folder is removed whenever the signal comes, and if none does" {
  command = each("measure --acceptable 0 --unacceptable 5% --budget 1", "replay --seed 7")
  ignores_signals = each(false, true)

  // The run ends at 10 s. These are the times of the signal, and of the disk's answer.
  (signal_at, answer_at) = each((2s, 5s), (2s, 9s), (2s, 20s), (9.5s, 25s), (12s, 28s), (2m, 1m))
  with_tool(() => {
    Exec.register("check", lasting(10s, ignores_signals: ignores_signals))
    process = start_runs(command)
    _ = tasks.sleep(1s)
    folder = use_folder()
    scenarios.set_disk_fault(:stalled("{folder}/deep"))
    _ = tasks.sleep(min(signal_at, answer_at) - 1s)
    if signal_at < answer_at {
      process.signal(:term)
      _ = tasks.sleep(answer_at - signal_at)
    }

    scenarios.set_disk_fault(:ok)
    expect process.wait_for_exit(1m) is some(code) and (code == 143) == (signal_at < answer_at)
    expect not is_folder(folder) and not process.stderr().contains("remove")
  })
}

test "a slow removal holds up its own job, and no other run" {
  with_tool(() => {
    Exec.register("check", Script { steps: [:sleep(3s), :stdout("working"), :sleep(3s)] })
    process = start_jobs(strict, 2, [lasting(2s)])
    _ = tasks.sleep(1s)
    folder = use_folder(0)
    scenarios.set_disk_fault(:stalled("{folder}/deep"))
    _ = tasks.sleep(100s)
    expect Exec.calls.size == 18
    expect Exec.start_settings[1..].all(start => variable_of(start, "FLAKY_JOB") == "2")

    scenarios.set_disk_fault(:ok)
    expect process.wait_for_exit(1h) == 0 and is_cleared_up()
  })
}

test "after a verdict, a stopped run's folder gets all the time that it takes" {
  with_tool(() => {
    process = start_jobs(strict, 2, [lasting(2s, 1), lasting(1h)])
    _ = tasks.sleep(1s)
    scenarios.set_disk_fault(:stalled("{use_folder(1)}/deep"))
    _ = tasks.sleep(5m)
    scenarios.set_disk_fault(:ok)
    expect process.wait_for_exit(1s) == 1 and is_cleared_up()
  })
}
