// Runs the test once with a seed from a report, and passes its output on as it comes.
import io
import sockets { SignalQueue }
import tasks
import ./detach
import ./interruption { is_canceled, is_long_wait, wait_for_late_signal, was_suspended }
import ./outcome { Outcome }
import ./runner { Test }
import ./seeds { Seed }

// How often a suspended replay looks whether it may go on.
const resume_poll = 50ms

// How long a replay waits for its reader, once its run has been stopped.
const time_for_last_output = 1s

// The run ran out of time, but may only have been waiting for a pager.
pub data HeldUp {}

pub HeldUp is Shown {
  fn text(self) -> LogLine {
    "no result, as the run timed out after it waited for its output to be read. Send that to a file."
  }
}

// Runs the test once, and finds it interrupted in the same cases as a measurement would.
pub fn run(
  test_to_run: Test,
  seed: Seed,
  resumes: SignalQueue,
  on_output: fn([u8]) fails io.Error,
) -> Outcome {
  var longest_wait = 0s
  ran = run_unless_interrupted(test_to_run, seed, resumes, chunk => {
    // What's read after a stopped run has exited comes with a cancel, which would refuse the write.
    if tasks.is_canceled() {
      return tasks.uncanceled(time_for_last_output, () => on_output(chunk))
    }

    // Nothing is shown during Ctrl-Z.
    while detach.is_original_suspended() and tasks.sleep(resume_poll) is :woke {}

    started = Clock.monotonic()
    on_output(chunk) catch e {
      longest_wait = max(longest_wait, Clock.monotonic() - started)
      fail e
    }

    longest_wait = max(longest_wait, Clock.monotonic() - started)
  })

  has_hung = ran is :failed(failure) and failure.symptom.ending is :hung
  if has_hung and is_long_wait(longest_wait, test_to_run.timeout) { fail HeldUp {} }
  ran
}

fn run_unless_interrupted(
  test_to_run: Test,
  seed: Seed,
  resumes: SignalQueue,
  on_output: fn([u8]) fails io.Error,
) -> Outcome {
  claim runner.run_once.calls.size == 1

  // A result is only kept if there was no cancel and no suspension by the time that the run ended.
  claim if succeeds and result is not :interrupted {
    is_canceled never returned true
      and was_suspended never returned true
      and after runner.run_once returned _ { is_canceled called and was_suspended called }
  }

  // A wait for a late signal comes between the run and the look for that signal.
  claim before wait_for_late_signal { runner.run_once returned _ and is_canceled never called }

  // Otherwise it's always kept, whether it's a pass or a failure.
  claim if is_canceled never returned true and was_suspended never returned true {
    every runner.run_once returned ran { succeeds and identical(result, ran) }
  }

  // A test that didn't start gets no result.
  claim if runner.run_once failed _ { fails or result is :interrupted }

  ran = runner.run_once(test_to_run, seed, job_number: 1, has_one_job: true, () => {
    _ = tasks.sleep(forever)
  }, on_output) catch e {
    // Canceling the task also makes its file calls fail, which isn't worth reporting.
    if is_canceled() { return :interrupted }
    fail e
  }

  wait_for_late_signal()
  has_been_suspended = was_suspended(resumes)
  if is_canceled() or has_been_suspended { :interrupted } else { ran }
}
