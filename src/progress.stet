// Shows on standard error how the runs are going.
import system
import ./outcome { Ending, Failure }
import ./schedule { Finished, Run, Schedule }

// Notes the runs that have just been settled, and renews the status line.
pub fn update(runs: Schedule, settled: [Finished]) {
  clear()
  for finished in settled {
    match finished.outcome {
      :passed => {}
      :failed(failure) => note_failure(finished.run, failure)
      :excused(ending) => note_excuse(finished.run, ending)
      // One that was stopped at the end needs no note.
      :interrupted => if not runs.is_over() { note_suspension() }
    }
  }

  if not runs.is_over() { show(runs) }
}

// On a terminal, shows a line about the next run to be counted. It stays until `clear`.
fn show(runs: Schedule) {
  counted = runs.counted
  to_accept = counted.sprt.passes_to_accept()
  going = if runs.has_one_job() { "" } else { ", {runs.going()} going" }
  draw(
    "run {counted.runs() + 1} of {counted.sprt.budget}: {counted.failures()} failed, {to_accept} more to pass{going}"
  )
}

pub fn clear() { draw("") }

// This goes to a log as well, so that the seed is known even if the program is killed.
fn note_failure(run: Run, failure: Failure) {
  ending = system.unquoted_line(failure.symptom.ending.describe())
  Log.line("flaky: run {run.place + 1} failed with seed {run.seed}: {ending}")
}

fn note_excuse(run: Run, ending: Ending) {
  how = system.unquoted_line(ending.describe())
  Log.line("flaky: run {run.place + 1} was excused, with seed {run.seed}: {how}")
}

fn note_suspension() { Log.line("flaky: a run was suspended, so it doesn't count") }

pub fn note_stopping() {
  if Terminal.is_terminal(:error) { _ = Stderr.write("flaky: stopping...\n") }
}

fn draw(line: Str) {
  // The runs go on if the terminal has gone.
  if Terminal.is_terminal(:error) { _ = Stderr.write("\r\u{1b}[K{line}") }
}
