// The report that's printed at the end.
import shlex
import ./plan { Plan }
import ./runner { Test }
import ./schedule { Schedule }
import ./seeds { Seed }
import ./streaks
import ./tally { Tally }

const seeds_per_line = 8

pub fn render(asked: Plan, runs: Schedule) -> Text {
  sections = [
    verdict_lines(asked, runs.counted),
    count_lines(runs.counted),
    job_lines(runs),
    excuse_lines(runs),
    streak_lines(runs.counted),
    failure_lines(runs.counted),
    uncounted_lines(runs),
  ]

  sections.flat_map(lines => lines).join("\n") + "\n"
}

fn verdict_lines(asked: Plan, counted: Tally) -> List<Text> {
  passes = counted.sprt.passes_to_accept().with_noun("more pass", "more passes")
  what_it_takes = "  It would take {passes} in a row to be acceptable."
  match counted.sprt.verdict() {
    some(:acceptable) => [
      "Verdict: acceptable",
      "  A test that fails {asked.unacceptable} or more of its runs gets this verdict at most {asked.beta} of the time.",
    ]
    some(:unacceptable) => [
      "Verdict: unacceptable",
      "  A test that fails {asked.acceptable} or less of its runs gets this verdict at most {asked.alpha} of the time.",
    ]
    some(:undecided) => ["Verdict: undecided, as the budget ended first", what_it_takes]
    none => ["Verdict: none, as the runs were cut short", what_it_takes]
  }
}

fn count_lines(counted: Tally) -> List<Text> {
  line = "Runs: {counted.runs()} counted, {counted.passes} passed, {counted.failures()} failed"
  if counted.failures() == 0 { return [line] }
  ["{line} ({percentage(F64(counted.failures()) / F64(counted.runs()))})"]
}

// Keeps three digits, so that a rare failure doesn't show as 0%.
fn percentage(fraction: F64) -> Text {
  places = (-fraction.log10().floor()).to_int(0, 20) else panic("it's at least one in a billion")
  "{(fraction * 100.0).to_fixed(places).without_trailing_zeros()}%"
}

fn job_lines(runs: Schedule) -> List<Text> {
  if runs.has_one_job() { return [] }
  var lines: List<Text> = ["  Measured with --jobs {runs.job_count()}."]
  if runs.counted.failures() > 0 {
    lines.push("  Runs that share a port, a file or a busy machine can fail each other.")
  }

  lines
}

fn excuse_lines(runs: Schedule) -> List<Text> {
  if runs.excused() == 0 { return [] }
  ["  Excused, so not counted: {runs.excused().with_noun("run", "runs")}."]
}

fn streak_lines(counted: Tally) -> List<Text> {
  found = streaks.examine(counted.sprt.failed) else {
    reason = if counted.failures() == 0 { "no failures" } else { "no passes" }
    return ["Streaks: can't tell, with {reason}"]
  }

  chance = if found.chance < 0.001 { "p < 0.001" } else { "p = {found.chance.to_fixed(3)}" }
  details = "  The failures came in {found.count.with_noun("streak", "streaks")}, the longest of "
    + "{found.longest}. Chance would give about {found.expected.to_fixed(1)} ({chance})."
  match found.finding {
    :too_few => ["Streaks: can't tell, with so few results"]
    :scattered => ["Streaks: no sign of them", details]
    :streaky => [
      "Streaks: yes",
      details,
      "  Look for something that outlasts a run, such as load, a port or a shared file.",
      "  A verdict assumes that runs are independent, so trust it less.",
    ]
  }
}

// The commonest failure comes first.
fn failure_lines(counted: Tally) -> List<Text> {
  var lines = List<Text>()
  for index, entry in counted.groups.entry_list().sorted_by(entry => -entry.value.seeds.size) {
    times = entry.value.seeds.size.with_noun("run", "runs")
    lines.append(["", "Failure {index + 1}: {entry.key.ending.describe()}, in {times}"])
    lines.append(entry.value.excerpt.lines())
    lines.append(seed_lines(entry.value.seeds))
  }

  lines
}

fn seed_lines(seeds: [Seed]) -> List<Text> {
  seeds.chunks(seeds_per_line).map(row => "  Seeds: {row.map(seed => "{seed}").join(" ")}")
}

fn uncounted_lines(runs: Schedule) -> List<Text> {
  failures = runs.uncounted_failures()
  if failures.is_empty() { return [] }
  var lines: List<Text> = ["", "Failed after the last counted run, so not counted:"]
  for (seed, ending) in failures { lines.push("  Seed {seed}: {ending.describe()}") }
  lines
}

// Says what to do about the failures, if there were any.
pub fn advice(test_to_run: Test, runs: Schedule) -> Text {
  counted = runs.counted
  seed = seed_to_try(runs) else return ""
  var text = "\nTo try a seed again:\n  {replay_command(test_to_run, seed)}\n"
  always_fails = counted.passes == 0 and counted.sprt.verdict() is some(:unacceptable)
  if always_fails and test_to_run.start_in is none {
    text.add("\nEach run started in an empty folder. If the test needs this one, add `--in .`\n")
  }

  text
}

fn seed_to_try(runs: Schedule) -> Int? {
  if runs.counted.groups.values().max_by(group => group.seeds.size) is some(commonest) {
    return commonest.seeds[0]
  }

  (seed, _) = try runs.uncounted_failures().first()
  seed
}

fn replay_command(test_to_run: Test, seed: Int) -> Text {
  var line = "flaky replay --seed {seed}"
  if test_to_run.timeout != runner.default_timeout { line.add(" --timeout={test_to_run.timeout}") }
  if test_to_run.start_in is some(folder) { line.add(" --in={shlex.quote(folder.display())}") }
  line.add(" -- {shlex.quote(test_to_run.program)}")
  for argument in test_to_run.arguments { line.add(" {shlex.quote(argument)}") }
  line
}
