// Keeps the user's terminal from the runs.
//
// A child shares its parent's terminal unless it starts a session, and `exec` can't start one for a
// child whose leftovers are to be killed. So on a terminal, the process that the shell started, the
// original, only stands in for a copy of this program. That copy does the work in a new session,
// just as it would in CI.
import exec
import io
import sockets { SignalQueue }
import system
import tasks
import unix

// By this name, the copy knows that its parent is the original.
const copy_name = "flaky (no terminal)"

pub data CannotCopy { reason: system.FsError }

pub CannotCopy is Shown {
  fn text(self) -> LogLine {
    "can't start a copy of itself, away from the terminal: {@reason}"
  }
}

// Whether /dev/tty would open, wherever the standard streams go.
pub fn has_terminal() -> Bool {
  status_of(Process.pid()).has_terminal catch io.Error { reason: :missing, .. } { false }
}

// Runs this program's command line in the copy, and ends as that does. A cancel interrupts it.
pub fn run_copy(resumes: SignalQueue) -> u8 {
  claim before exec.start(_, options) { options.group is :new_session }

  command = exec.any_program("/proc/self/exe", Env.args().map(argument => "{argument}"))
  options = exec.Start {
    argv0: copy_name,
    group: :new_session,
    output: :inherit,
    error: :inherit,
    passes_inherited_fds: true,
  }

  child = match exec.start(command, options) {
    :started(started) => started
    :failed(reason) => fail CannotCopy { reason }
    :not_runnable => panic("this program is a binary")
  }

  var ended = wait_for_copy(child, resumes)
  if ended is :timed_out {
    // Whichever signal came, the copy gets SIGINT, since a new session never starts out ignoring
    // it. `exec.stop` would add a SIGCONT, which the copy would take for the end of a suspension.
    _ = Exec.signal(child, :int, false)
    ended = tasks.uncanceled(forever, () => wait_for_copy(child, resumes))
  }

  match ended {
    :exited(code) => u8(code)
    :killed(number) => {
      if unix.SignalKind.of_number(number) is some(signal) { Signals.exit_with_signal(signal) }
      u8(128 + number)
    }
    :gone | :timed_out => panic("the copy's end is seen once, by a wait that nothing cuts short")
  }
}

// Passes on each SIGCONT meanwhile. A cancel gives `:timed_out`.
fn wait_for_copy(child: exec.Child, resumes: SignalQueue) -> exec.StopResult {
  tasks.cancel_when(
    () => exec.wait_for_end(child),
    () => {
      while resumes.next() is some(signal) { _ = Exec.signal(child, signal, false) }
    },
  )
}

pub fn is_copy() -> Bool { Process.program_name() == :ok(copy_name) }

// Whether this is the copy, and the original is stopped, as by Ctrl-Z. The copy isn't stopped with
// it, so it has to wait by itself. It's sent SIGCONT when the original resumes.
pub fn is_original_suspended() -> Bool {
  if not is_copy() { return false }

  // If there's no telling, as after a cancel, it's better to go on than to wait for ever.
  status_of(Process.identity().parent).is_stopped catch _ { false }
}

data Status { is_stopped: Bool, has_terminal: Bool }

fn status_of(pid: Int) -> Status { parse_status(io.read("/proc/{pid}/stat")) }

// The fields follow the program's name, which is in parentheses and may have any bytes.
fn parse_status(line: [u8]) -> Status {
  fields = line.cut_last(')').1 else panic("a process has a name")
  [state, _, _, _, terminal, ..] = fields.words().list() else panic("a process has these fields")
  Status { is_stopped: state == "T", has_terminal: terminal != "0" }
}

expect parse_status("9 (flaky) T 1 9 1 34816 9") == Status { is_stopped: true, has_terminal: true }
expect parse_status("9 (a) T 1) S 1 9 1 0 -1") == Status { is_stopped: false, has_terminal: false }
