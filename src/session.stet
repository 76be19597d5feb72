// Repeats the test until there's a verdict, and decides which runs were interrupted.
import io
import sockets { SignalQueue }
import tasks
import ./job
import ./outcome { Outcome }
import ./progress
import ./runner { Test }
import ./seeds { Seed, Seeds }
import ./signals
import ./tally { Tally }

// A shutdown or a canceled CI job signals every process, and may reach the test this much sooner.
const signal_lag = 200ms

// How often a suspended replay looks whether it may go on.
const resume_poll = 50ms

// Stops early if it's canceled. If it fails, `counted` still has the runs so far.
pub fn repeat(test_to_run: Test, edit counted: Tally, resumes: SignalQueue) {
  claim counted.sprt.weights == old counted.sprt.weights
  claim counted.sprt.budget == old counted.sprt.budget

  // It goes on until there's a verdict, unless it's canceled. It can't go on any longer, since each
  // run is started by `count_next_run`.
  claim if succeeds {
    counted.sprt.verdict() is not none or last is_canceled returned true
  }

  claim never uses runner.run_once except [count_next_run]

  // The history has the result of each run that wasn't interrupted, in order, and nothing else.
  claim counted.sprt.failed == old counted.sprt.failed + history_of_attempts()

  // Every run is of the test that was asked for, with a seed that no earlier run had.
  claim before runner.run_once(started, _, _, _) { identical(started, test_to_run) }
  claim before count_next_run(_, seed, _, _) {
    every count_next_run(_, earlier, _, _) returned _ { earlier != seed }
  }

  var fresh_seeds = Seeds.new(Random.below(Int.max_value()))
  while counted.sprt.verdict() is none and not is_canceled() {
    invariant every count_next_run(_, earlier, _, _) returned _ { fresh_seeds.used.has(earlier) }

    count_next_run(test_to_run, fresh_seeds.next(), edit counted, resumes)
  }
}

spec fn history_of_attempts() -> [Bool] {
  attempt.calls
    .filter(call => call.result is some(:passed | :failed(_)))
    .map(call => call.result is some(:failed(_)))
}

fn count_next_run(test_to_run: Test, seed: Seed, edit counted: Tally, resumes: SignalQueue) {
  proved require counted.sprt.verdict() is none
  claim runner.run_once.calls.size == 1

  // The run gets this seed, and is counted under it, just as it came out.
  claim before runner.run_once(_, given, _, _) { given == seed }
  claim before Tally.record(_, noted_seed, noted) {
    noted_seed == seed and last attempt returned ran and identical(ran, noted)
  }

  // No run brings a verdict until a signal that's on its way has had time to arrive.
  claim if succeeds and counted.sprt.verdict() is not none { wait_for_late_signal called }

  progress.show(counted)
  ran = attempt(test_to_run, seed, resumes, ended => counted.is_news(ended), _ => {}) catch e {
    progress.clear()
    fail e
  }

  progress.clear()
  counted.record(seed, ran)
  match ran {
    :passed => {}
    :failed(failure) => progress.note_failure(counted.runs(), seed, failure)
    :interrupted => if not is_canceled() { progress.note_suspension() }
  }
}

// The run ran out of time, but may only have been waiting for a pager.
pub data HeldUp {}

pub HeldUp is Shown {
  fn text(self) -> LogLine {
    "no result, as the run timed out after it waited for its output to be read. Send that to a file."
  }
}

// Runs the test once, and finds it interrupted in the same cases as `repeat` would.
pub fn replay(
  test_to_run: Test,
  seed: Seed,
  resumes: SignalQueue,
  on_output: fn([u8]) fails io.Error,
) -> Outcome {
  var longest_wait = 0s
  ran = attempt(
    test_to_run,
    seed,
    resumes,
    _ => true,
    chunk => {
      // Nothing is shown during Ctrl-Z.
      while job.is_suspended() and tasks.sleep(resume_poll) is :woke {}

      started = Clock.monotonic()
      on_output(chunk) catch e {
        longest_wait = max(longest_wait, Clock.monotonic() - started)
        fail e
      }

      longest_wait = max(longest_wait, Clock.monotonic() - started)
    },
  )

  // Short waits don't count, or a run that prints without end could never be found to have hung.
  has_hung = ran is :failed(failure) and failure.symptom.ending is :hung
  if has_hung and longest_wait >= test_to_run.timeout / 10 { fail HeldUp {} }
  ran
}

fn attempt(
  test_to_run: Test,
  seed: Seed,
  resumes: SignalQueue,
  is_news: fn(Outcome) -> Bool,
  on_output: fn([u8]) fails io.Error,
) -> Outcome {
  claim runner.run_once.calls.size == 1

  // A result is only kept if there was no cancel and no suspension by the time that the run ended.
  claim if succeeds and result is not :interrupted {
    is_canceled never returned true
      and drain never returned true
      and after runner.run_once returned _ { is_canceled called and drain called }
  }

  // A wait for a late signal comes between the run and the look for that signal.
  claim before wait_for_late_signal { runner.run_once returned _ and is_canceled never called }

  // Otherwise it's always kept, whether it's a pass or a failure.
  claim if is_canceled never returned true and drain never returned true {
    every runner.run_once returned ran { succeeds and identical(result, ran) }
  }

  // A test that didn't start gets no result.
  claim if runner.run_once failed _ { fails or result is :interrupted }

  ran = runner.run_once(test_to_run, seed, 1, on_output) catch e {
    // Canceling the task also makes its file calls fail, which isn't worth reporting.
    if is_canceled() { return :interrupted }
    fail e
  }

  // A test may answer a shutdown with any exit code. Waiting after every run would make quick tests
  // many times slower, so other results only wait if they'd change what the report concludes.
  if was_stopped_by_signal(ran) or is_news(ran) { wait_for_late_signal() }

  // After Ctrl-Z the test's clock ran on and nobody read its output, so it might seem to have hung.
  was_suspended = drain(resumes)
  if is_canceled() or was_suspended { :interrupted } else { ran }
}

fn was_stopped_by_signal(ran: Outcome) -> Bool {
  :failed(failure) = ran else return false
  signals.to_stop.any(signal => {
    failure.symptom.ending == :killed(signal.number)
      or failure.symptom.ending == :exited(signal.exit_code())
  })
}

// Returns whether any signal was waiting. If the job is suspended, it waits for it to resume.
fn drain(resumes: SignalQueue) -> Bool {
  claim result == SignalQueue.next returned some(_)
  claim last SignalQueue.next returned none

  var has_come = false
  while resumes.next(wait: if job.is_suspended() { forever } else { 0s }) is not none {
    has_come = true
  }

  has_come
}

// A claim can ask about the calls of these, but not about those in `tasks`.
fn is_canceled() -> Bool { tasks.is_canceled() }
fn wait_for_late_signal() { _ = tasks.sleep(signal_lag) }
