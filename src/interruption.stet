// Looks for the signals and suspensions that keep a run from counting.
import sockets { SignalQueue }
import tasks
import ./detach
import ./outcome { Outcome }
import ./signals

// A shutdown or a canceled CI build signals every process, and may reach the test this much sooner.
pub const signal_lag = 200ms

pub fn was_stopped_by_signal(ran: Outcome) -> Bool {
  ending = match ran {
    :failed(failure) => failure.symptom.ending
    :excused(how) => how
    :passed | :interrupted => return false
  }

  signals.to_stop.any(signal => {
    ending == :killed(signal.number) or ending == :exited(signal.exit_code())
  })
}

// Whether the program was suspended since this was last asked. If it still is, this waits for it to
// resume.
pub fn was_suspended(resumes: SignalQueue) -> Bool {
  claim result == SignalQueue.next returned some(_)
  claim last SignalQueue.next returned none

  var has_come = false
  while resumes.next(wait: if detach.is_original_suspended() { forever } else { 0s }) is not none {
    has_come = true
  }

  has_come
}

// A claim can ask about the calls of these, but not about those in `tasks`.
pub fn is_canceled() -> Bool { tasks.is_canceled() }
pub fn wait_for_late_signal() { _ = tasks.sleep(signal_lag) }

// Whether a run's output went unread for so long that the run may have timed out because of it.
// Short waits don't count, or a run that prints without end could never be found to have hung.
pub fn is_long_wait(wait: Duration, timeout: Duration) -> Bool { wait >= timeout / 10 }
