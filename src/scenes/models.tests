// Whole measurements, against plain models that share no code with the program.
import exec { Script }
import server/scenarios { becomes_true }
import ../helpers { variable_of }
import ../main { is_cleared_up, is_folder, lasting, seed_of_run, start_jobs, start_runs, with_tool }

with scenarios

type Kind = passes | passes_noisily | no_route | disk_full | other_code | hangs
data ScriptedRun { kind: Kind, is_suspended: Bool }
type ScriptedRuns = List<ScriptedRun> where it.size <= 30
type SmallBudget = Int where 1 <= it <= 20

table script_of(kind: Kind) -> Script {
  :passes         => lasting(10s)
  :passes_noisily => Script { steps: [:sleep(10s), :stderr("no route")] }
  :no_route       => Script { steps: [:sleep(10s), :stderr("no route")], code: 1 }
  :disk_full      => Script { steps: [:sleep(10s), :stdout("disk full")], code: 1 }
  :other_code     => Script { steps: [:sleep(10s), :stderr("no route")], code: 2 }
  :hangs          => Script { steps: [:stdout("no route"), :sleep(24h)] }
}

table heading_of(kind: Kind) -> Str? {
  :passes or :passes_noisily => none
  :no_route                  => "exit code 1 | no route"
  :disk_full                 => "exit code 1 | disk full"
  :other_code                => "exit code 2 | no route"
  :hangs                     => "hung | no route"
}

// Reads each group's seeds back from a report, and checks the count in its heading.
fn groups_in(printed: Str) -> Map<Text, List<Text>> {
  var groups = Map<Text, List<Text>>()
  for paragraph in printed.split_text("\n\n") {
    [first, complaint, ..] = paragraph.lines() else continue
    if not first.starts_with("Failure ") { continue }
    (ending, times) = (first.cut_text(": ").1 else "").cut_text(", in ")
    var seeds = List<Text>()
    for line in paragraph.lines() {
      for seed in (line.strip_prefix("  Seeds: ") else "").words() { seeds.push(seed) }
    }

    expect times == seeds.size.with_noun("run", "runs")
    expect groups.put("{ending} {complaint.trim()}", seeds) is none
  }

  groups
}

// With rates of 40% and 60%, a failure multiplies the likelihood ratio by 1.5, and a pass undoes
// that. So it reaches 1/alpha = 10 when the failures lead by 6, and beta = 1/5 when they trail
// by 4. If `has_excuse`, a run that gives up with "no route" is excused, up to ten times in a
// place.
fn check_against_model(runs: [ScriptedRun], budget: Int, has_excuse: Bool) {
  with_tool(() => {
    rates = "--acceptable 40% --unacceptable 60% --alpha 10% --beta 20%"
    excuse = if has_excuse { "--excuse 'no route'" } else { "" }
    options = "measure {rates} --budget {budget} --timeout 20s {excuse}"
    process = start_runs(options, runs.map(run => script_of(run.kind)))

    var started = 0, passes = 0, failures = 0, groups = Map<Text, List<Text>>()
    var excused_places = List<Int>(), is_stuck = false
    while -4 < failures - passes < 6 and passes + failures < budget and not is_stuck {
      run = runs.get(started) else ScriptedRun { kind: :passes, is_suspended: false }
      started += 1
      expect becomes_true(1m, () => Exec.calls.size == started)
      if run.is_suspended {
        process.signal(:cont)
      } else if has_excuse and run.kind is :no_route | :other_code {
        excused_places.push(passes + failures)
        is_stuck = excused_places.count(place => place == passes + failures) == 10
      } else if heading_of(run.kind) is some(heading) {
        failures += 1
        groups.get_or_insert(heading, []).push(seed_of_run(started - 1))
      } else {
        passes += 1
      }
    }

    (code, verdict) = match failures - passes {
      -4 => (0, "acceptable")
      6 => (1, "unacceptable")
      else => if is_stuck { (2, "none") } else { (3, "undecided") }
    }

    expect process.wait_for_exit(1h) == code and Exec.calls.size == started
    expect process.stderr().count("was excused") == excused_places.size
    expect process.stderr().contains("excused 10 times") == is_stuck
    printed = process.stdout()
    if passes + failures == 0 {
      expect printed == ""
      return
    }

    expect printed.starts_with("Verdict: {verdict}")
    expect printed.contains("Runs: {passes + failures} counted, {passes} passed, {failures} failed")
    expect groups_in(printed) == groups
    expect if excused_places.is_empty() {
      not printed.contains("Excused")
    } else {
      printed.contains("  Excused, so not counted: {excused_places.size} run")
    }
  })
}

test "any runs end in the verdict and the groups of a plain model" (
  runs: ScriptedRuns,
  budget: SmallBudget,
) {
  check_against_model(runs, budget, has_excuse: each(false, true))
}

test "runs of every kind that reach the upper boundary, with many seeds in a group, match the model" {
  kinds = Kind.all + List.filled(9, [Kind.passes, :hangs]).flat_map(pair => pair)
  suspended = Kind.all.map(kind => ScriptedRun { kind, is_suspended: true })
  counted =
    (kinds + List.filled(9, Kind.no_route)).map(kind => ScriptedRun { kind, is_suspended: false })
  check_against_model(suspended + counted, 100, has_excuse: false)
}

test "ten excuses in a place, with suspended runs of every kind among them, match the model" {
  earlier = Kind.all.first_items(each(0, 6)).map(kind => ScriptedRun { kind, is_suspended: false })
  five = List.filled(5, ScriptedRun { kind: :no_route, is_suspended: false })
  suspended = Kind.all.map(kind => ScriptedRun { kind, is_suspended: true })
  check_against_model(earlier + five + suspended + five, 100, has_excuse: true)
}

type Seconds = Int where 1 <= it <= 25
data TimedRun { seconds: Seconds, exits_badly: Bool }
type TimedRuns = List<TimedRun> where it.size <= 16
type FewJobs = Int where 1 <= it <= 6

fn TimedRun.is_failure(self) -> Bool { @exits_badly or @seconds > 20 }

// A lead of three decides. A run of over 20 seconds hangs, and those after the list pass.
test "with any jobs, a measurement counts the runs that a plain model does" (
  runs: TimedRuns,
  jobs: FewJobs,
  budget: SmallBudget,
) {
  with_tool(() => {
    rates = "--acceptable 30% --unacceptable 70% --alpha 10% --beta 10%"
    process = start_jobs(
      "measure {rates} --budget {budget} --timeout 20.5s",
      jobs,
      runs.map(
        run => lasting(Duration.from_seconds(run.seconds), if run.exits_badly { 1 } else { 0 })
      ),
    )

    // A run is going for as long as it has its folder.
    while process.wait_for_exit(500ms) is none {
      going = Exec.start_settings.filter(start => is_folder(variable_of(start, "FLAKY_DIR")))
      numbers =
        going.map(start => variable_of(start, "FLAKY_JOB").to_int() else panic("it's a number"))
      expect Set.of(numbers).size == going.size and numbers.all(number => 1 <= number <= jobs)
    }

    var count = 0, failed_seeds = List<Text>()
    while (2 * failed_seeds.size - count).abs() < 3 and count < budget {
      if runs.get(count) is some(run) and run.is_failure() { failed_seeds.push(seed_of_run(count)) }
      count += 1
    }

    failures = failed_seeds.size
    code = match 2 * failures - count {
      -3 => 0
      3 => 1
      else => 3
    }

    printed = process.stdout()
    expect process.exit_code() == code and Exec.calls.size <= budget and is_cleared_up()
    expect printed.contains("Runs: {count} counted, {count - failures} passed, {failures} failed")
    expect groups_in(printed).values().flat_map(seeds => seeds).sorted() == failed_seeds.sorted()

    // Every failure that was noted is in the report, and none that the runs didn't have.
    for index in count..Exec.calls.size {
      is_listed = printed.contains("  Seed {seed_of_run(index)}: ")
      expect is_listed == process.stderr().contains("seed {seed_of_run(index)}: ")
      if is_listed { expect runs[index].is_failure() }
    }
  })
}
