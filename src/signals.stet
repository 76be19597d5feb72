// Turns the first signal to stop into a cancel, and lets no further Ctrl-C cut the cleanup short.
import sockets { SignalQueue }
import tasks
import unix

pub const to_stop: List<unix.SignalKind> = [:int, :term, :hup, :quit]

// After a signal, this is how long there is to stop the run, remove its folder and report.
const shutdown_time = 30s

// Gives `work` a queue of SIGCONTs, and returns its exit code. If a signal cancels it, `on_stop` is
// called at once, and the program will end by that signal instead.
pub fn handle(on_stop: fn(), work: concurrent fn(SignalQueue) -> u8) -> u8 {
  (exit_code, received) = sockets.until_signal(to_stop, shutdown_time, () => {
    sockets.receive_signals([:cont], resumes => ignore_repeats(on_stop, () => work(resumes)))
  })

  if received is some(signal) { Signals.exit_with_signal(signal) }
  exit_code
}

// `until_signal` would end the program at a second Ctrl-C. Only main's own task can prevent that,
// so it stands by while another does the work.
fn ignore_repeats(on_stop: fn(), work: concurrent fn() -> u8) -> u8 {
  finished = tasks.Notify.new()
  finished.watch(end => {
    (_, exit_code) = tasks.all(
      () => {
        if end.wait() is :woke { return }
        sockets.ignore_signals([:int], () => {
          on_stop()
          _ = tasks.uncanceled(forever, () => end.wait())
        })
      },
      () => {
        code = work()
        finished.wake_all()
        code
      },
    )

    exit_code
  })
}
