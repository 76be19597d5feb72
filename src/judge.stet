// Says whether a run passed, failed or is excused, from how it ended and what it printed.
import cores
import exec
import tasks
import ./complaints
import ./outcome { Ending, Outcome }
import ./tail { Tail }

// Returns none if the test didn't start. `folder` is the run's fresh folder.
pub fn outcome_of(
  status: exec.ExitStatus,
  output: Tail,
  folder: Str,
  excuses: [List<u8>],
) -> Outcome? {
  // Only exit code 0 passes, and a hang is a failure.
  claim (result is some(:passed)) == (status is :exited(0))
  claim if status is :timed_out | :needs_terminal { result is some(:failed(_)) }
  claim if status is :canceled { result is some(:interrupted) }

  // A run that gives up is excused if any text is in the last MiB of its output, and fails if not.
  claim if status is :killed(_) or (status is :exited(code) and code != 0) {
    if excuses.any(text => output.bytes.last_items(1_048_576).contains(text)) {
      result is some(:excused(_))
    } else {
      result is some(:failed(_))
    }
  }

  // However it ended, a run whose output has none of the texts isn't excused.
  claim if result is some(:excused(_)) { excuses.any(text => output.bytes.contains(text)) }

  ending: Ending = match status {
    :exited(0) => return :passed
    :exited(code) => :exited(code)
    :killed(signal) => :killed(signal)
    // A run has no terminal, but may stop itself with a terminal's signal.
    :timed_out | :needs_terminal => :hung
    :canceled | :failed(:canceled) => return :interrupted
    :not_runnable | :failed(_) => return none
    :too_large => panic("the output has no limit")
  }

  has_excuse = excuses.any(text => output.last_mib().contains(text))
  if has_excuse and ending is not :hung { return :excused(ending) }

  // A long output takes a tenth of a second, and other runs mustn't time out behind many of those.
  lines = output.whole_lines()
  failure =
    tasks.uncanceled(forever, () => cores.compute(() => complaints.diagnose(ending, lines, folder)))
  :failed(failure else panic("nothing cuts it short"))
}
