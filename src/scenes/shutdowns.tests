// A shutdown signals every process, and may reach the test before it reaches this program.
import tasks
import unix
import server/scenarios
import ../main { lasting, start_jobs, start_runs, strict, usual, with_tool }

with scenarios

test "a run doesn't count if the signal reached it just before it reached this program" {
  signal: unix.SignalKind = each(:int, :term, :hup, :quit)
  code = Int(signal.exit_code())
  with_tool(() => {
    process = start_runs(usual, [lasting(10s, code)])
    _ = tasks.sleep(10.1s)
    process.signal(signal)
    expect process.wait_for_exit(10s) == code
    expect process.stdout().contains("Runs: 0 counted")
  })
}

test "a test that answers a shutdown with exit code 1 isn't called unacceptable" {
  with_tool(() => {
    process = start_runs("measure --acceptable 0 --unacceptable 5% --budget 9", [lasting(10s, 1)])
    _ = tasks.sleep(10.1s)
    process.signal(:term)
    expect process.wait_for_exit(10s) == 143
    expect process.stdout().contains("Runs: 0 counted")
  })
}

// Runs the command, whose runs exit with these codes. The last one ends because a shutdown has
// reached it, which reaches this program soon after.
fn shut_down_during(command: Str, codes: [Int], lag: Duration) -> scenarios.HostProcess {
  process = start_runs(command, codes.map(code => lasting(1s, code)))
  while Exec.calls.size < codes.size and process.exit_code() is none { _ = tasks.sleep(10ms) }
  _ = tasks.sleep(1s + lag)
  process.signal(:term)
  expect process.wait_for_exit(10s) == 143
  process
}

// At these rates, a lead of two failures or two passes decides.
test "however a test answers a shutdown, that brings no verdict and no new way of failing" {
  earlier: List<Int> = each([], [0], [1], [1, 0], [1, 0, 0], [0, 1, 1])
  code = each(0, 1, 2, 143)
  budget = earlier.size + each(1, 9)
  lag = each(10ms, 150ms)
  with_tool(() => {
    rates = "--acceptable 20% --unacceptable 80% --alpha 10% --beta 10%"
    printed = shut_down_during("measure {rates} --budget {budget}", earlier + [code], lag).stdout()
    expect printed.starts_with("Verdict: none")
    expect printed.contains("exit code {code},") == (code != 0 and earlier.has(code))
  })
}

test "however a test answers a shutdown, its replay gets no result" {
  (code, lag) = (each(0, 1, 143), each(10ms, 150ms))
  with_tool(() => {
    expect shut_down_during("replay --seed 7", [code], lag).stderr() == "flaky: interrupted\n"
  })
}

test "a shutdown that reaches several runs first brings no verdict, in whichever order" {
  (first, second) = each((10s, 10.15s), (10.15s, 10s), (10.15s, 1s))
  with_tool(() => {
    options = "measure --acceptable 0 --unacceptable 80% --budget 9"
    process = start_jobs(options, 2, [lasting(first), lasting(second)])
    _ = tasks.sleep(10.3s)
    process.signal(:term)
    expect process.wait_for_exit(10s) == 143 and process.stdout().starts_with("Verdict: none")
  })
}

test "a later run that only answered a shutdown isn't listed" {
  with_tool(() => {
    process = start_jobs(strict, 2, [lasting(1h), lasting(10s, 1)])
    _ = tasks.sleep(10.1s)
    process.signal(:term)
    expect process.wait_for_exit(10s) == 143
    expect not process.stdout().contains("Seed") and process.stderr() == ""
  })
}
