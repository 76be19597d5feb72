// Runs the test once, in a fresh folder, and leaves none of its files or processes behind.
import exec
import io
import system
import tasks
import ./judge
import ./outcome { Outcome }
import ./scratch
import ./seeds { Seed }
import ./tail { Tail }

pub data Test {
  program: Setting,
  arguments: List<Text>,
  start_in: Path?,  // With none, a run starts in its fresh folder.
  timeout: Duration,
  // A run that gives up with one of these in its output hasn't failed.
  excuses: List<List<u8>> = [],
}

pub const default_timeout = 5m

// No two runs that are going have the same one, so a test can choose a port by it.
pub type JobNumber = Int where 1 <= it <= 256

// The test didn't start, so there's no result to count.
pub type CannotStart =
  // With no reason, the program is a file that can't be run.
  | program(name: Text, start_in: Text?, reason: system.FsError?)
  // The run's folder couldn't be made, or the user's couldn't be found.
  | folder(io.Error)

pub CannotStart is Shown {
  fn text(self) -> LogLine {
    match self {
      :program(name, none, reason) => "can't run {name}: {describe(reason)}"
      :program(name, some(folder), reason) => "can't run {name} in {folder}: {describe(reason)}"
      :folder(problem) => "{problem}"
    }
  }
}

fn describe(reason: system.FsError?) -> LogLine {
  if reason is some(cause) { "{cause}" } else { "it isn't a binary, and has no #! line" }
}

// How long a run has to clean up, between SIGTERM and SIGKILL.
const grace = 2s

// How long what a test left running has to finish, such as a helper that's logging its last lines.
fn time_for_leftovers(timeout: Duration) -> Duration { min(500ms, timeout / 10) }

// If `wait_for_stop` returns, the run is interrupted as by a cancel, but its cleanup isn't.
pub fn run_once<E>(
  test_to_run: Test,
  seed: Seed,
  job_number: JobNumber,
  has_one_job: Bool,
  wait_for_stop: concurrent fn(),
  on_output: fn([u8]) fails E,
) -> Outcome {
  // It starts the test once, with the whole time limit, and two seconds between SIGTERM and
  // SIGKILL.
  claim exec.run_streaming.calls.size <= 1
  claim before exec.run_streaming(_, _, timeout, _, stop, _) {
    timeout == test_to_run.timeout and stop.signal == :term and stop.grace == 2s
  }

  // It asks for everything that the test started to be ended with it, once that has had half a
  // second to finish, or a tenth of the time limit if that's less.
  claim before exec.run_streaming(_, options, timeout, _, _, _) {
    options.group is :tree(wait) and wait == if timeout >= 5s { 500ms } else { timeout / 10 }
  }

  // The test has the user's rights, so it may use sudo.
  claim before exec.run_streaming(_, options, _, _, _, _) { options.inherits }

  // The test's variables have this seed and this job number.
  claim before exec.run_streaming(_, options, _, _, _, _) {
    options.env.any(variable => variable.name == "FLAKY_SEED" and variable.value == "{seed}")
      and options.env.any(variable => {
        variable.name == "FLAKY_JOB" and variable.value == "{job_number}"
      })
  }

  // The test gets the arguments as they were given, apart from {seed}. A command that can't be run
  // has no words.
  claim before exec.run_streaming(command, _, _, _, _, _) {
    command.words().is_empty()
      or command.words()[1..]
        == test_to_run.arguments.map(argument => argument.replace("\{seed}", "{seed}"))
  }

  // It passes exactly if it's reported to have exited with 0, and a hang is a failure.
  claim if succeeds {
    last run_in_fresh_folder returned (status, _)
      and (result is :passed) == (status is :exited(0))
      and if status is :timed_out | :needs_terminal { result is :failed(_) }
  }

  // Only a run that gave up is excused, and only by the test's own excuses.
  claim before judge.outcome_of(_, _, _, excuses) { excuses == test_to_run.excuses }
  claim if succeeds and result is :excused(_) {
    not test_to_run.excuses.is_empty()
      and last run_in_fresh_folder returned (status, _)
      and status is :exited(_) | :killed(_)
  }

  claim if succeeds {
    last judge.outcome_of returned some(found) and identical(found, result)
  }

  var output = Tail.new()
  (status, folder) = run_in_fresh_folder(
    test_to_run,
    seed,
    job_number,
    has_one_job,
    wait_for_stop,
    chunk => {
      on_output(chunk)
      output.add(chunk)
    },
  ) catch io.Error(problem) {
    fail CannotStart.folder(problem)
  }

  judge.outcome_of(status, output, folder, test_to_run.excuses) else {
    reason = if status is :failed(cause) { some(cause) } else { none }
    fail CannotStart.program(copy Str(test_to_run.program), test_to_run.start_in?.display(), reason)
  }
}

// Returns how the run ended, and the name that its folder had.
fn run_in_fresh_folder<E>(
  test_to_run: Test,
  seed: Seed,
  job_number: JobNumber,
  has_one_job: Bool,
  wait_for_stop: concurrent fn(),
  on_output: fn([u8]) fails E,
) -> (exec.ExitStatus, Text) {
  arguments = test_to_run.arguments.map(argument => argument.replace("\{seed}", "{seed}"))
  command = exec.any_program(locate(test_to_run.program), arguments)

  scratch.with_folder(has_one_job, fresh => {
    folder = scratch.short_path(fresh)
    var env: List<exec.Variable> = [
      exec.Variable { name: "FLAKY_SEED", value: "{seed}" },
      exec.Variable { name: "FLAKY_DIR", value: folder },
      exec.Variable { name: "TMPDIR", value: folder },
      exec.Variable { name: "FLAKY_JOB", value: "{job_number}" },
    ]

    // A run that starts there knows it by the same path.
    if test_to_run.start_in is none { env.push(exec.Variable { name: "PWD", value: folder }) }

    options = exec.Start {
      error: :same_as_output,
      folder: test_to_run.start_in else fresh,
      // Soon after the test ends, so does everything that it started, even in another session.
      group: :tree(time_for_leftovers(test_to_run.timeout)),
      env,
    }

    stop = exec.StopOptions { grace }
    started = Clock.monotonic()
    ran = tasks.cancel_when(
      () => exec.run_streaming(command, options, test_to_run.timeout, none, stop, on_output),
      () => {
        wait_for_stop()

        // A run that has hung is being ended already, and a cancel would hide that it failed.
        if Clock.monotonic() - started >= test_to_run.timeout { _ = tasks.sleep(forever) }
      },
    ) catch exec.RunError(e) {
      e.result
    }

    (ran.status, folder)
  })
}

// A relative path, or a relative folder in PATH, means what it did in the user's shell, wherever
// the run starts.
fn locate(program: Setting) -> Text {
  found = exec.which(program)?.display() else "{program}"
  is_relative = found.contains("/") and not found.starts_with("/")
  if is_relative { "{io.real_path(".")}/{found}" } else { copy Str(program) }
}
