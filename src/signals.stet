// Turns the first signal to stop into a cancel, and lets no further Ctrl-C cut the cleanup short.
import sockets { SignalQueue }
import tasks
import unix

pub const to_stop: List<unix.SignalKind> = [:int, :term, :hup, :quit]

// These would end the program too, and leave the runs' folders behind.
const rare: List<unix.SignalKind> = unix.SignalKind.all.filter(signal => {
  signal.can_be_received
    and not to_stop.has(signal)
    and signal is not :winch | :chld | :cont | :tstp
})

// After a signal, this is how long there is to stop the run, remove its folder and report.
const shutdown_time = 30s

// Gives `work` a queue of SIGCONTs, and returns its exit code. If a signal cancels it, `on_stop` is
// called at once, and the program will end by that signal instead.
pub fn handle(on_stop: fn(), work: concurrent fn(SignalQueue) -> u8) -> u8 {
  ((exit_code, rare_signal), received) = sockets.until_signal(to_stop, shutdown_time, () => {
    sockets.receive_signals([:cont], resumes => {
      sockets.receive_signals(rare, others => {
        tasks.race(() => ignore_repeats(on_stop, () => work(resumes)), () => others.next())
      })
    })
  })

  if (received else rare_signal) is some(signal) { Signals.exit_with_signal(signal) }
  exit_code
}

// `until_signal` would end the program at a second Ctrl-C. Only main's own task can prevent that,
// so it stands by while another does the work.
fn ignore_repeats(on_stop: fn(), work: concurrent fn() -> u8) -> u8 {
  finished = tasks.Notify.new()
  finished.watch(end => {
    (_, exit_code) = tasks.all(
      () => {
        if end.wait() is :woke { return }
        sockets.ignore_signals([:int], () => {
          on_stop()
          _ = tasks.uncanceled(forever, () => end.wait())
        })
      },
      () => {
        code = work()
        finished.wake_all()
        code
      },
    )

    exit_code
  })
}
