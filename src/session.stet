// Repeats the test until there's a verdict, and decides which runs were interrupted.
import sockets { SignalQueue }
import tasks
import unix
import ./outcome { Outcome }
import ./progress
import ./runner { Test }
import ./seeds { Seed, Seeds }
import ./tally { Tally }

// The signals that stop the runs. The caller turns them into a cancel.
pub const stop_signals: List<unix.SignalKind> = [:int, :term, :hup, :quit]

// A shutdown or a canceled CI job signals every process, and may reach the test this much sooner.
const signal_lag = 200ms

// Stops early if it's canceled. If it fails, `counted` still has the runs so far.
pub fn repeat(test_to_run: Test, edit counted: Tally) {
  claim counted.sprt.weights == old counted.sprt.weights
  claim counted.sprt.budget == old counted.sprt.budget

  sockets.receive_signals([:cont], resumes => repeat_with(test_to_run, edit counted, resumes))
}

fn repeat_with(test_to_run: Test, edit counted: Tally, resumes: SignalQueue) {
  var fresh_seeds = Seeds.new(Random.below(Int.max_value()))
  while counted.sprt.verdict() is none and not tasks.is_canceled() {
    seed = fresh_seeds.next()
    progress.show(counted)
    ran = attempt(test_to_run, seed, resumes)
    counted.record(seed, ran)
    if ran is :failed(failure) { progress.note_failure(counted.runs(), seed, failure) }
  }
}

fn attempt(test_to_run: Test, seed: Seed, resumes: SignalQueue) -> Outcome {
  ran = runner.run_once(test_to_run, seed, _ => {}) catch e {
    progress.clear()

    // Canceling the task also makes its file calls fail, which isn't worth reporting.
    if tasks.is_canceled() { return :interrupted }
    fail e
  }

  progress.clear()
  if was_stopped_by_signal(ran) { _ = tasks.sleep(signal_lag) }

  // After Ctrl-Z the test's clock ran on and nobody read its output, so it might seem to have hung.
  was_suspended = drain(resumes)
  if tasks.is_canceled() { return :interrupted }
  if not was_suspended { return ran }
  Log.line("flaky: a run was suspended, so it doesn't count")
  :interrupted
}

fn was_stopped_by_signal(ran: Outcome) -> Bool {
  :failed(failure) = ran else return false
  stop_signals.any(signal => {
    failure.symptom.ending == :killed(signal.number)
      or failure.symptom.ending == :exited(signal.exit_code())
  })
}

// Returns whether any signal was waiting.
fn drain(signals: SignalQueue) -> Bool {
  var has_come = false
  while signals.next(wait: 0s) is not none { has_come = true }
  has_come
}
