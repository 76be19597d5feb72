// flaky: repeats a test until it can say whether its failure rate is acceptable.
import cli
import io
import sockets { SignalQueue }
import system
import tasks
import ./detach
import ./plan { Budget, Plan }
import ./progress
import ./rate { Rate }
import ./replay
import ./report
import ./runner { JobNumber, Test }
import ./schedule { Schedule }
import ./seeds { Seed, Seeds }
import ./session
import ./signals
import ./sprt { Verdict }
import ./worker

// Says how flaky a test is. Each run gets an empty folder, named in FLAKY_DIR and TMPDIR, a job
// number in FLAKY_JOB, and a seed, which is in FLAKY_SEED and replaces {seed} in the arguments.
type Flaky =
  | measure(Measure)  // repeat a test until there's a verdict
  | replay(Replay)    // run a test once with a seed, and show its output

Flaky is cli.Cli

data Measure {
  acceptable: Rate,                           // a failure rate that you can live with, such as 1%
  unacceptable: Rate,                         // a higher one that you can't, such as 5%
  budget: Budget,                             // the most runs to count
  alpha: Risk = rate.percent(5),              // the risk of rejecting an acceptable test
  beta: Risk = rate.percent(5),               // the risk of accepting an unacceptable test
  jobs: JobNumber = 1,                        // the most runs going at once
  timeout: Timeout = runner.default_timeout,  // a run that takes longer has hung
  excuses: List<cli.AnyText>,                 // replace a run that gives up after printing this
  start_in: cli.File?,                        // start each run here, and not in its empty folder
  program: cli.Setting,
  arguments: cli.Rest,
}
  where acceptable.is_below(unacceptable), "--acceptable has to be below --unacceptable",
    excuses.all(given => given.text() != ""), "--excuse can't be empty"

Measure is cli.Cli {
  acceptable as "--acceptable RATE"
  unacceptable as "--unacceptable RATE"
  budget as "--budget RUNS"
  alpha as "--alpha RATE"
  beta as "--beta RATE"
  jobs as "--jobs N"
  timeout as "--timeout DURATION"
  excuses as "--excuse TEXT"
  start_in as "--in FOLDER"
  program as "PROGRAM"
  arguments as "ARGUMENT"
}

data Replay {
  seed: Seed,                                 // a seed from a report
  timeout: Timeout = runner.default_timeout,  // a run that takes longer has hung
  start_in: cli.File?,                        // start the run here, and not in its empty folder
  program: cli.Setting,
  arguments: cli.Rest,
}

Replay is cli.Cli {
  seed as "--seed SEED"
  timeout as "--timeout DURATION"
  start_in as "--in FOLDER"
  program as "PROGRAM"
  arguments as "ARGUMENT"
}

type Risk = Rate where it.is_uncertain(), "has to be above 0% and below 100%"
type Timeout = Duration where it > 0s, "has to be above 0s"

// A wrong command line exits with this too.
const trouble_code: u8 = 2

// No run gets past the checks for an interruption.
claim never uses runner.run_once except [replay.run_unless_interrupted, worker.work]

// A process that has a terminal never starts a run, which would share it.
claim before runner.run_once { detach.has_terminal returned false }

table exit_code_of(verdict: Verdict) -> u8 {
  :acceptable   => 0
  :unacceptable => 1
  :undecided    => 3
}

fn run_measure(options: Measure, resumes: SignalQueue) -> u8 {
  // The runs are judged by the rates, the risks and the budget that the user gave, and the report
  // names those same ones.
  claim before report.render(asked, runs) {
    asked.acceptable == options.acceptable
      and asked.unacceptable == options.unacceptable
      and asked.alpha == options.alpha
      and asked.beta == options.beta
      and asked.budget == options.budget
      and runs.counted.sprt.follows(asked)
      and runs.job_count() == options.jobs
  }

  // There's one series of runs, with the user's arguments, time limit and excuses, and no run
  // outside it.
  claim session.repeat.calls.size == 1
  claim before session.repeat(test_to_run, _, _) {
    test_to_run.arguments == options.arguments.texts()
      and test_to_run.timeout == options.timeout
      and test_to_run.excuses == options.excuses.map(given => system.raw_name_bytes(given.text()))
  }

  claim never uses runner.run_once except [session.repeat]

  // Whether they reach a verdict or are interrupted, they're reported.
  claim after session.repeat returned _ { report.render called }

  // The exit code has the verdict that was reported, or else says that there was trouble.
  claim result == 2 or any report.render(_, runs) returned _ {
    match runs.counted.sprt.verdict() {
      some(:acceptable) => result == 0
      some(:unacceptable) => result == 1
      some(:undecided) => result == 3
      none => false
    }
  }

  asked = Plan {
    acceptable: options.acceptable,
    unacceptable: options.unacceptable,
    alpha: options.alpha,
    beta: options.beta,
    budget: options.budget,
  }

  test_to_run = Test {
    program: options.program.setting(),
    arguments: options.arguments.texts(),
    start_in: options.start_in?.path(),
    timeout: options.timeout,
    excuses: options.excuses.map(given => system.raw_name_bytes(given.text())),
  }

  var runs = Schedule.new(asked, options.jobs, Seeds.new(Random.below(Int.max_value())))
  session.repeat(test_to_run, edit runs, resumes) catch e {
    Log.line("flaky: {e}")
    if runs.counted.runs() == 0 and runs.uncounted_failures().is_empty() { return trouble_code }
  }

  // The advice repeats the user's arguments, which needn't be UTF-8.
  advice = system.raw_name_bytes(report.advice(test_to_run, runs))
  text = concat([report.render(asked, runs), advice])

  // The runs so far are reported after a signal too.
  tasks.uncanceled(forever, () => io.write_stdout(text)) catch e {
    return io.report(trouble_code, "flaky: the report was lost: {e}")
  }

  if runs.counted.sprt.verdict() is some(verdict) { exit_code_of(verdict) } else { trouble_code }
}

fn run_replay(options: Replay, resumes: SignalQueue) -> u8 {
  test_to_run = Test {
    program: options.program.setting(),
    arguments: options.arguments.texts(),
    start_in: options.start_in?.path(),
    timeout: options.timeout,
  }

  ran = replay.run(test_to_run, options.seed, resumes, chunk => io.write_stdout(chunk)) catch e {
    return io.report(trouble_code, "flaky: {e}")
  }

  match ran {
    :passed => io.report(0, "flaky: passed")
    :failed(failure) => {
      io.report(1, "flaky: failed: {system.unquoted_line(failure.symptom.ending.describe())}")
    }
    :interrupted => io.report(trouble_code, "flaky: interrupted")
    :excused(_) => panic("a replay is given no excuse")
  }
}

fn run(command: Flaky, resumes: SignalQueue) -> u8 {
  if detach.has_terminal() { return detach.run_copy(resumes) }
  match command {
    :measure(options) => run_measure(options, resumes)
    :replay(options) => run_replay(options, resumes)
  }
}

fn announce_stop(command: Flaky) {
  if detach.is_copy() { return }  // The original has said so.
  if command is :measure(_) { progress.clear() }
  progress.note_stopping()
}

fn main() -> u8 {
  command = cli.read<Flaky>("flaky") catch e { return cli.report(e) }
  signals.handle(
    () => announce_stop(command),
    resumes => run(command, resumes) catch e { io.report(trouble_code, "flaky: {e}") },
  )
}
