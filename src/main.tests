// These tests run the real main on a simulated machine. The scripts in test/ use real processes.
import exec { Script }
import shlex
import sim
import tasks
import server/scenarios { CommandResult, becomes_true, run_command, start_command }
import ./helpers { variable_of }

with scenarios

// Two failures in a row decide, and so do 73 passes.
pub const usual = "measure --acceptable 1% --unacceptable 5% --budget 100 --timeout 1m"

// One failure decides, and so do 29 passes.
pub const strict = "measure --acceptable 0 --unacceptable 10% --budget 100 --timeout 1m"

// Runs a scene in which the program `check` passes after 10 seconds, unless a test says otherwise.
pub fn with_tool(scene: fn()) {
  scenarios.run(main, autostart: false, files: [("/tmp/other", "")], () => {
    Exec.only_scripts = true
    Exec.register("check", lasting(10s))
    scene()
  })
}

pub fn seed_of_run(index: Int) -> Text { variable_of(Exec.start_settings[index], "FLAKY_SEED") }

// A run that prints nothing, and exits after this time.
pub fn lasting(time: Duration, code: Int = 0, ignores_signals: Bool = false) -> Script {
  Script { steps: [:sleep(time)], code, ignores_signals }
}

// Has the next runs of `check` play these scripts.
pub fn script_runs(scripts: [Script]) {
  for script in scripts { Exec.register_once("check", script) }
}

// Starts the command on `check`, whose first runs play these scripts.
pub fn start_runs(command: Str, scripts: [Script] = []) -> scenarios.HostProcess {
  script_runs(scripts)
  start_command("{command} check")
}

// Starts a measurement with `--jobs`. Runs that start together take the scripts in order.
pub fn start_jobs(command: Str, jobs: Int, scripts: [Script]) -> scenarios.HostProcess {
  sim.set_max_delay(0ms)
  start_runs("{command} --jobs {jobs}", scripts)
}

pub fn is_folder(path: Str) -> Bool {
  scenarios.main_host().edit_disk(disk => disk.is_folder(path))
}

// Puts a file in a run's folder, by default the latest's, and returns the folder.
pub fn use_folder(run: Int? = none) -> Text {
  folder = variable_of(Exec.start_settings[run else Exec.calls.size - 1], "FLAKY_DIR")
  scenarios.write_file("{folder}/deep/file", "")
  expect is_folder(folder)
  folder
}

pub fn is_cleared_up() -> Bool {
  Exec.start_settings.all(start => not is_folder(variable_of(start, "FLAKY_DIR")))
}

test "a test that keeps passing is acceptable, and isn't run once more than it takes" {
  with_tool(() => {
    Exec.register("check", Script {})
    ran = run_command("{usual} check")
    expect ran.exit_code == 0 and ran.stdout.starts_with("Verdict: acceptable\n")
    expect ran.stdout.contains("Runs: 73 counted, 73 passed, 0 failed\n")
    expect Exec.calls.size == 73
    expect Set.of(List.filled_by(73, index => seed_of_run(index))).size == 73
  })
}

test "a second measurement tries other seeds" {
  with_tool(() => {
    for _ in 0..2 {
      _ = run_command("measure --acceptable 1% --unacceptable 5% --budget 1 check")
    }

    expect seed_of_run(0) != seed_of_run(1)
  })
}

test "a run has five minutes by default" {
  command = each("measure --acceptable 0 --unacceptable 99% --budget 1", "replay --seed 7")
  (duration, exit_code) = each((299s, 0), (301s, 1))
  with_tool(() => {
    Exec.register("check", lasting(duration))
    expect start_runs(command).wait_for_exit(1h) == exit_code
  })
}

test "a hang and an error are two ways of failing, each with the seed that it ran with" {
  with_tool(() => {
    script_runs([
      Script { steps: [:stdout("connecting\n"), :sleep(24h)] },
      Script {},
      Script { steps: [:stderr("error: no route\n")], code: 4 },
    ])
    ran = run_command("{usual} check")
    expect ran.exit_code == 1
    expect ran.stdout.contains("Runs: 3 counted, 1 passed, 2 failed (66.7%)\n")
    expect ran.stdout.contains("hung, in 1 run\n  | connecting\n  Seeds: {seed_of_run(0)}\n")
    expect ran.stdout.contains("4, in 1 run\n  | error: no route\n  Seeds: {seed_of_run(2)}\n")
  })
}

test "a measurement is undecided when the budget ends first" {
  with_tool(() => {
    ran = run_command("measure --acceptable 1% --unacceptable 5% --budget 3 check")
    expect ran.exit_code == 3 and ran.stdout.starts_with("Verdict: undecided")
    expect Exec.calls.size == 3
  })
}

// With rates of 10% and 50%, a failure multiplies the likelihood ratio by 5, and a pass by 5/9.
test "--alpha sets how soon a test is rejected, and --beta how soon it's accepted" {
  (risks, code, runs, promise) = each(
    ("", 1, 2, "10% or less of its runs gets this verdict at most 5%"),
    ("--alpha 0.1% --beta 20%", 1, 5, "10% or less of its runs gets this verdict at most 0.1%"),
    ("--alpha 25% --beta 1%", 1, 1, "10% or less of its runs gets this verdict at most 25%"),
    ("", 0, 6, "50% or more of its runs gets this verdict at most 5%"),
    ("--alpha 0.1% --beta 20%", 0, 3, "50% or more of its runs gets this verdict at most 20%"),
    ("--alpha 25% --beta 1%", 0, 8, "50% or more of its runs gets this verdict at most 1%"),
  )

  with_tool(() => {
    Exec.register("check", Script { code })
    ran = run_command("measure --acceptable 10% --unacceptable 50% --budget 99 {risks} check")
    expect ran.exit_code == code and Exec.calls.size == runs
    expect ran.stdout.contains(promise)
  })
}

test "the options end at the program" {
  with_tool(() => {
    _ = run_command("measure --acceptable 0 --unacceptable 5% --budget 1 check --budget 2 -h")
    expect Exec.calls == [["check", "--budget", "2", "-h"]]
  })
}

table Piece | text: Str {
  letter    | "a"
  space     | " "
  newline   | "\n"
  quote     | "'"
  dollar    | "$HOME"
  dashes    | "--"
  brace     | "\{"
  seed      | "\{seed}"
}

type Word = List<Piece> where it.size <= 4
type Words = List<Word> where it.size <= 5

fn spell(word: Word, seed: Str = "\{seed}") -> Text {
  word.map(piece => if piece is :seed { seed } else { piece.text }).join("")
}

test "a run gets its arguments as they were given, apart from the seed" (words: Words) {
  command = each("measure --acceptable 0 --unacceptable 5% --budget 1", "replay --seed 7")
  with_tool(() => {
    _ = run_command("{command} check {words.map(word => shlex.quote(spell(word))).join(" ")}")
    expect Exec.calls == [["check"] + words.map(word => spell(word, seed_of_run(0)))]
  })
}

test "a missing program gets no verdict" {
  with_tool(() => {
    expect run_command("measure --acceptable 1% --unacceptable 5% --budget 9 absent")
      == CommandResult { exit_code: 2, stderr: "flaky: can't run absent: no such file or folder\n" }
  })
}

test "if the program stops being runnable, the runs so far are reported" {
  with_tool(() => {
    script_runs([Script { code: 1 }, Script { runnable: false }])
    ran = run_command("{usual} check")
    expect ran.exit_code == 2 and ran.stdout.starts_with("Verdict: none")
    expect ran.stdout.contains("Runs: 1 counted, 0 passed, 1 failed")
  })
}

test "a wrong command line runs nothing" {
  (options, complaint) = each(
    ("--acceptable 5% --unacceptable 5% --budget 9", "--acceptable has to be below"),
    ("--acceptable 1 --unacceptable 5 --budget 9", "must be a rate"),
    ("--acceptable 1% --unacceptable 5%", "--budget"),
    ("--acceptable 1% --unacceptable 5% --budget 0", "--budget"),
    ("--acceptable 1% --unacceptable 5% --budget 1000000001", "--budget"),
    ("--acceptable 1% --unacceptable 5% --budget 9 --alpha 0", "--alpha"),
    ("--acceptable 1% --unacceptable 5% --budget 9 --beta 100%", "--beta"),
    ("--acceptable 1% --unacceptable 5% --budget 9 --timeout 0s", "--timeout"),
    ("--acceptable 1% --unacceptable 5% --budget 9 --jobs 0", "--jobs"),
    ("--acceptable 1% --unacceptable 5% --budget 9 --jobs 257", "--jobs"),
    ("--acceptable 1% --unacceptable 5% --budget 9 --jobs 1.5", "--jobs"),
    ("--acceptable 1% --unacceptable 5% --budget 9 --excuse ''", "--excuse"),
    ("--acceptable 1% --unacceptable 5% --budget 9 --excuse '' --excuse busy", "--excuse"),
    ("--acceptable 1% --unacceptable 5% --budget 9 --excuse busy --excuse ''", "--excuse"),
  )

  with_tool(() => {
    ran = run_command("measure {options} check")
    expect ran.exit_code == 2 and ran.stderr.contains(complaint) and Exec.calls.is_empty()
  })
}

test "a run that's terminated by itself is a failure" {
  with_tool(() => {
    Exec.register("check", Script { code: 143 })
    expect run_command("{usual} check").stdout.contains("exit code 143, in 2 runs")
  })
}

test "the report's command runs a failure again, with its seed and its time limit" {
  with_tool(() => {
    Exec.register("check", Script { steps: [:stdout("connecting\n"), :sleep(2m)] })
    printed = run_command("{usual} check 'two words' -s\{seed}").stdout
    line = printed.lines().first_where(line => line.contains("replay")) else panic("no command")
    expect run_command(line.trim_prefix("  flaky "))
      == CommandResult { exit_code: 1, stdout: "connecting\n", stderr: "flaky: failed: hung\n" }
    expect Exec.calls[2] == ["check", "two words", "-s{seed_of_run(0)}"]
    expect seed_of_run(2) == seed_of_run(0)
  })
}

test "the report's command runs the same test in the same place, whatever they're called" (
  folder: Word,
  program: Word,
  words: Words,
) {
  (place, name) = ("my{spell(folder)}", "check{spell(program)}")
  arguments = words.map(word => shlex.quote(spell(word))).join(" ")
  with_tool(() => {
    scenarios.write_file("{place}/file", "")
    Exec.register(name, Script { code: 1 })
    options = "--acceptable 0 --unacceptable 5% --budget 1 --in {shlex.quote(place)}"
    printed = run_command("measure {options} {shlex.quote(name)} {arguments}").stdout
    line = printed.cut_text("To try a seed again:\n  flaky ").1 else panic("no command")
    expect run_command(line).exit_code == 1
    expect Exec.calls.size == 2 and Exec.calls[1] == Exec.calls[0]
    expect Exec.start_settings.all(start => start.folder?.display() == place)
  })
}

test "if no run passed, the report points out that they started in an empty folder" {
  with_tool(() => {
    Exec.register("check", Script { code: 1 })
    expect run_command("{usual} check").stdout.contains("add `--in .`")
    expect not run_command("measure --budget 2 --acceptable 1% --unacceptable 2% check").stdout
      .contains("add `--in .`")
    script_runs([Script {}])
    expect not run_command("{usual} check").stdout.contains("add `--in .`")
  })
}

type Kind = passes | passes_noisily | no_route | disk_full | other_code | hangs
data ScriptedRun { kind: Kind, is_suspended: Bool }
type ScriptedRuns = List<ScriptedRun> where it.size <= 30
type SmallBudget = Int where 1 <= it <= 20

table script_of(kind: Kind) -> Script {
  :passes         => lasting(10s)
  :passes_noisily => Script { steps: [:sleep(10s), :stderr("no route")] }
  :no_route       => Script { steps: [:sleep(10s), :stderr("no route")], code: 1 }
  :disk_full      => Script { steps: [:sleep(10s), :stdout("disk full")], code: 1 }
  :other_code     => Script { steps: [:sleep(10s), :stderr("no route")], code: 2 }
  :hangs          => Script { steps: [:stdout("no route"), :sleep(24h)] }
}

table heading_of(kind: Kind) -> Str? {
  :passes or :passes_noisily => none
  :no_route                  => "exit code 1 | no route"
  :disk_full                 => "exit code 1 | disk full"
  :other_code                => "exit code 2 | no route"
  :hangs                     => "hung | no route"
}

// Reads each group's seeds back from a report, and checks the count in its heading.
fn groups_in(printed: Str) -> Map<Text, List<Text>> {
  var groups = Map<Text, List<Text>>()
  for paragraph in printed.split_text("\n\n") {
    [first, complaint, ..] = paragraph.lines() else continue
    if not first.starts_with("Failure ") { continue }
    (ending, times) = (first.cut_text(": ").1 else "").cut_text(", in ")
    var seeds = List<Text>()
    for line in paragraph.lines() {
      for seed in (line.strip_prefix("  Seeds: ") else "").words() { seeds.push(seed) }
    }

    expect times == seeds.size.with_noun("run", "runs")
    expect groups.put("{ending} {complaint.trim()}", seeds) is none
  }

  groups
}

// With rates of 40% and 60%, a failure multiplies the likelihood ratio by 1.5, and a pass undoes
// that. So it reaches 1/alpha = 10 when the failures lead by 6, and beta = 1/5 when they trail
// by 4. If `has_excuse`, a run that gives up with "no route" is excused, up to ten times in a
// place.
fn check_against_model(runs: [ScriptedRun], budget: Int, has_excuse: Bool) {
  with_tool(() => {
    rates = "--acceptable 40% --unacceptable 60% --alpha 10% --beta 20%"
    excuse = if has_excuse { "--excuse 'no route'" } else { "" }
    options = "measure {rates} --budget {budget} --timeout 20s {excuse}"
    process = start_runs(options, runs.map(run => script_of(run.kind)))

    var started = 0, passes = 0, failures = 0, groups = Map<Text, List<Text>>()
    var excused_places = List<Int>(), is_stuck = false
    while -4 < failures - passes < 6 and passes + failures < budget and not is_stuck {
      run = runs.get(started) else ScriptedRun { kind: :passes, is_suspended: false }
      started += 1
      expect becomes_true(1m, () => Exec.calls.size == started)
      if run.is_suspended {
        process.signal(:cont)
      } else if has_excuse and run.kind is :no_route | :other_code {
        excused_places.push(passes + failures)
        is_stuck = excused_places.count(place => place == passes + failures) == 10
      } else if heading_of(run.kind) is some(heading) {
        failures += 1
        groups.get_or_insert(heading, []).push(seed_of_run(started - 1))
      } else {
        passes += 1
      }
    }

    (code, verdict) = match failures - passes {
      -4 => (0, "acceptable")
      6 => (1, "unacceptable")
      else => if is_stuck { (2, "none") } else { (3, "undecided") }
    }

    expect process.wait_for_exit(1h) == code and Exec.calls.size == started
    expect process.stderr().count("was excused") == excused_places.size
    expect process.stderr().contains("excused 10 times") == is_stuck
    printed = process.stdout()
    if passes + failures == 0 {
      expect printed == ""
      return
    }

    expect printed.starts_with("Verdict: {verdict}")
    expect printed.contains("Runs: {passes + failures} counted, {passes} passed, {failures} failed")
    expect groups_in(printed) == groups
    expect if excused_places.is_empty() {
      not printed.contains("Excused")
    } else {
      printed.contains("  Excused, so not counted: {excused_places.size} run")
    }
  })
}

test "any runs end in the verdict and the groups of a plain model" (
  runs: ScriptedRuns,
  budget: SmallBudget,
) {
  check_against_model(runs, budget, has_excuse: each(false, true))
}

test "runs of every kind that reach the upper boundary, with many seeds in a group, match the model" {
  kinds = Kind.all + List.filled(9, [Kind.passes, :hangs]).flat_map(pair => pair)
  suspended = Kind.all.map(kind => ScriptedRun { kind, is_suspended: true })
  counted =
    (kinds + List.filled(9, Kind.no_route)).map(kind => ScriptedRun { kind, is_suspended: false })
  check_against_model(suspended + counted, 100, has_excuse: false)
}

test "ten excuses in a place, with suspended runs of every kind among them, match the model" {
  earlier = Kind.all.first_items(each(0, 6)).map(kind => ScriptedRun { kind, is_suspended: false })
  five = List.filled(5, ScriptedRun { kind: :no_route, is_suspended: false })
  suspended = Kind.all.map(kind => ScriptedRun { kind, is_suspended: true })
  check_against_model(earlier + five + suspended + five, 100, has_excuse: true)
}

test "trouble with the machine is never taken for a failure of the test" {
  options = "--acceptable 0 --unacceptable 80% --budget 9 --jobs {each(1, 2)}"
  with_tool(() => {
    ran = simulate(() => run_command("measure {options} check"))

    // Some faults kill the test itself, or make it exit with 1, and then it really has failed.
    has_failed = Exec.wait.calls.any(call => call.result is some(:exited(1) | :killed(_)))
    if ran.exit_code == 1 or ran.stdout.contains("Failure") { expect has_failed }
    if ran.exit_code == 0 {
      expect not has_failed and ran.stdout.contains("Runs: 2 counted, 2 passed, 0 failed")
    }
  })
}

test "eight jobs take an eighth of the time, and start no run that can't be counted" {
  with_tool(() => {
    process = start_jobs("measure --acceptable 1% --unacceptable 5% --budget 73", 8, [])
    expect process.wait_for_exit(101s) == 0 and Exec.calls.size == 73 and is_cleared_up()
    expect process.stdout().contains("Runs: 73 counted, 73 passed, 0 failed\n")
  })
}

test "a first run that hangs is counted first, however many pass meanwhile" {
  with_tool(() => {
    Exec.register("check", Script {})
    process = start_jobs(strict, 4, [lasting(24h)])
    expect process.wait_for_exit(1h) == 1 and Exec.calls.size == 29
    expect process.stdout().contains("Runs: 1 counted, 0 passed, 1 failed")
  })
}

test "no run starts after a failure that's sure to decide, even during the wait for a signal" {
  with_tool(() => {
    process = start_jobs(strict, 3, [lasting(9s), lasting(1s, 1), lasting(1.1s)])
    expect process.wait_for_exit(1h) == 1 and Exec.calls.size == 3
    expect process.stdout().contains("Runs: 2 counted, 1 passed, 1 failed")
  })
}

test "at a verdict, the runs still going are stopped together, and haven't failed" {
  with_tool(() => {
    Exec.register("check", lasting(1h, ignores_signals: true))
    process = start_jobs(strict, 20, [lasting(1s, 1)])
    expect process.wait_for_exit(4s) == 1 and Exec.calls.size == 20 and is_cleared_up()
    expect Exec.signals.count(signal => signal is :term) == 19
    expect process.stdout().contains("Runs: 1 counted, 0 passed, 1 failed")
    expect process.stderr() == "flaky: run 1 failed with seed {seed_of_run(0)}: exit code 1\n"
  })
}

test "if a run can't be started, the earlier ones finish, and their verdict stands" {
  (code, exit_code, verdict) = each((1, 1, "unacceptable"), (0, 2, "none"))
  with_tool(() => {
    scripts = [lasting(20s, code), lasting(1s), lasting(5s), Script { runnable: false }]
    process = start_jobs(strict, 3, scripts)
    expect process.wait_for_exit(1h) == exit_code and Exec.calls.size == 4 and is_cleared_up()
    expect process.stdout().starts_with("Verdict: {verdict}")
    expect process.stdout().contains(if code == 0 { "Runs: 3 counted" } else { "Runs: 1 counted" })
    expect process.stderr().count("can't run check") == 1
  })
}

test "a missing program is named once, whatever the jobs" {
  with_tool(() => {
    expect run_command("{strict} --jobs 8 absent")
      == CommandResult { exit_code: 2, stderr: "flaky: can't run absent: no such file or folder\n" }
  })
}

test "the report names the jobs, and lists the later failures in starting order" {
  with_tool(() => {
    later = [lasting(3s, 5), lasting(1h, 7), lasting(1s, 6)]
    process = start_jobs(strict, 5, [lasting(20s), lasting(9s, 4)][..] + later)
    _ = tasks.sleep(1.5s)
    expect process.stderr() == "flaky: run 5 failed with seed {seed_of_run(4)}: exit code 6\n"
    expect process.wait_for_exit(1m) == 1 and process.stderr().lines().size == 3
    expect process.stdout() == """
      Verdict: unacceptable
        A test that fails 0% or less of its runs gets this verdict at most 5% of the time.
      Runs: 2 counted, 1 passed, 1 failed (50%)
        Measured with --jobs 5.
        Runs that share a port, a file or a busy machine can fail each other.
      Streaks: can't tell, with so few results

      Failure 1: exit code 4, in 1 run
        It printed nothing.
        Seeds: {seed_of_run(1)}

      Failed after the last counted run, so not counted:
        Seed {seed_of_run(2)}: exit code 5
        Seed {seed_of_run(4)}: exit code 6

      To try a seed again:
        flaky replay --seed {seed_of_run(1)} --timeout=60s -- check

      """
  })
}

test "if only later runs failed, the first of those is the one to try again" {
  with_tool(() => {
    process = start_jobs(strict, 3, [lasting(1h), lasting(2s, 5), lasting(1s, 6)])
    _ = tasks.sleep(5s)
    process.signal(:int)
    expect process.wait_for_exit(3s) == 130
    expect process.stdout().ends_with("""
      Runs: 0 counted, 0 passed, 0 failed
        Measured with --jobs 3.
      Streaks: can't tell, with no failures

      Failed after the last counted run, so not counted:
        Seed {seed_of_run(1)}: exit code 5
        Seed {seed_of_run(2)}: exit code 6

      To try a seed again:
        flaky replay --seed {seed_of_run(1)} --timeout=60s -- check

      """)
  })
}

test "a run that fails just before or after the deciding one is listed too" {
  time = each(9.9s, 10s, 10.1s)
  with_tool(() => {
    process = start_jobs(strict, 2, [lasting(10s, 1), lasting(time, 2)])
    expect process.wait_for_exit(1m) == 1 and process.stderr().lines().size == 2
    expect process.stdout().contains("so not counted:\n  Seed {seed_of_run(1)}: exit code 2\n")
  })
}

test "a later run that has hung is listed, even if it's still being ended at the verdict" {
  with_tool(() => {
    stubborn = lasting(1h, ignores_signals: true)
    process = start_jobs(strict, 2, [stubborn, lasting(1s), stubborn])
    expect process.wait_for_exit(64s) == 1
    expect process.stdout().contains("so not counted:\n  Seed {seed_of_run(2)}: hung\n")
  })
}

type Seconds = Int where 1 <= it <= 25
data TimedRun { seconds: Seconds, exits_badly: Bool }
type TimedRuns = List<TimedRun> where it.size <= 16
type FewJobs = Int where 1 <= it <= 6

fn TimedRun.is_failure(self) -> Bool { @exits_badly or @seconds > 20 }

// A lead of three decides. A run of over 20 seconds hangs, and those after the list pass.
test "with any jobs, a measurement counts the runs that a plain model does" (
  runs: TimedRuns,
  jobs: FewJobs,
  budget: SmallBudget,
) {
  with_tool(() => {
    rates = "--acceptable 30% --unacceptable 70% --alpha 10% --beta 10%"
    process = start_jobs(
      "measure {rates} --budget {budget} --timeout 20.5s",
      jobs,
      runs.map(
        run => lasting(Duration.from_seconds(run.seconds), if run.exits_badly { 1 } else { 0 })
      ),
    )

    // A run is going for as long as it has its folder.
    while process.wait_for_exit(500ms) is none {
      going = Exec.start_settings.filter(start => is_folder(variable_of(start, "FLAKY_DIR")))
      numbers =
        going.map(start => variable_of(start, "FLAKY_JOB").to_int() else panic("it's a number"))
      expect Set.of(numbers).size == going.size and numbers.all(number => 1 <= number <= jobs)
    }

    var count = 0, failed_seeds = List<Text>()
    while (2 * failed_seeds.size - count).abs() < 3 and count < budget {
      if runs.get(count) is some(run) and run.is_failure() { failed_seeds.push(seed_of_run(count)) }
      count += 1
    }

    failures = failed_seeds.size
    code = match 2 * failures - count {
      -3 => 0
      3 => 1
      else => 3
    }

    printed = process.stdout()
    expect process.exit_code() == code and Exec.calls.size <= budget and is_cleared_up()
    expect printed.contains("Runs: {count} counted, {count - failures} passed, {failures} failed")
    expect groups_in(printed).values().flat_map(seeds => seeds).sorted() == failed_seeds.sorted()

    // Every failure that was noted is in the report, and none that the runs didn't have.
    for index in count..Exec.calls.size {
      is_listed = printed.contains("  Seed {seed_of_run(index)}: ")
      expect is_listed == process.stderr().contains("seed {seed_of_run(index)}: ")
      if is_listed { expect runs[index].is_failure() }
    }
  })
}

// One failure decides, and so do five passes.
const excusing = "measure --acceptable 0 --unacceptable 50% --timeout 1m --excuse 'in use'"

// The run prints the excuse at once, and ends after this time.
fn port_taken(time: Duration = 1s, code: Int = 1) -> Script {
  Script { steps: [:stderr("bind: address already in use\n"), :sleep(time)], code }
}

test "an excused run is noted as it ends, and a fresh one takes its place within the budget" {
  with_tool(() => {
    scripts = [lasting(1s), port_taken(), port_taken(1s, 0), port_taken(1s, 3)]
    process = start_runs("{excusing} --budget 5", scripts)
    _ = tasks.sleep(2.1s)
    first = "flaky: run 2 was excused, with seed {seed_of_run(1)}: exit code 1\n"
    expect process.stderr() == first
    expect process.wait_for_exit(1h) == 0 and is_cleared_up()
    expect process.stdout().contains("5 passed, 0 failed\n  Excused, so not counted: 2 runs.\n")
    expect process.stderr()
      == "{first}flaky: run 3 was excused, with seed {seed_of_run(3)}: exit code 3\n"
    expect Exec.calls.size == 7 and Set.of(List.filled_by(7, index => seed_of_run(index))).size == 7
  })
}

test "a second excuse doesn't replace the first" {
  with_tool(() => {
    script_runs([Script { steps: [:stdout("first\n")], code: 1 }])
    expect run_command("{strict} --excuse first --excuse second check").exit_code == 0
  })
}

table Nuisance | text: Str {
  port         | "in use"
  refused      | "refused, or reset"
  dashes       | "--- FAIL: TestPort"
  like_option  | "--excuse"
}

type Nuisances = List<Nuisance> where it.size <= 5

test "a run is excused exactly if it printed one of the texts, however many were given" (
  given: Nuisances,
  printed: Nuisances,
) {
  options = given.map(nuisance => "--excuse {shlex.quote(nuisance.text)}").join(" ")
  output = printed.map(nuisance => "{nuisance.text}\n").join("") + "refused"
  with_tool(() => {
    script_runs([Script { steps: [:stdout(output)], code: 1 }])
    ran = run_command("measure --acceptable 0 --unacceptable 99% --budget 1 {options} check")
    is_excused = given.any(nuisance => printed.has(nuisance))
    expect ran.exit_code == if is_excused { 0 } else { 1 }
    expect ran.stdout.contains("Excused, so not counted: 1 run.") == is_excused
  })
}

test "an excuse may begin with a dash" {
  with_tool(() => {
    script_runs([Script { steps: [:stdout("--- FAIL: TestPort\n")], code: 1 }])
    expect run_command("{strict} --excuse '--- FAIL: TestPort' check").exit_code == 0
  })
}

test "a run that printed the excuse and then hung is a failure, and its replay has no excuse" {
  with_tool(() => {
    process = start_runs("{excusing} --budget 5", [port_taken(1h)])
    expect process.wait_for_exit(1h) == 1 and not process.stderr().contains("excused")
    expect process.stdout().contains("Failure 1: hung, in 1 run\n")
    expect process.stdout()
      .contains("  flaky replay --seed {seed_of_run(0)} --timeout=60s -- check\n")
    expect run_command("replay --seed 7 --excuse busy check").exit_code == 2
  })
}

test "a run that printed the excuse and was then interrupted isn't excused" {
  // In the last case, a shutdown reaches the run first.
  script = each(port_taken(1h), port_taken(10s, 143))
  with_tool(() => {
    process = start_runs("{excusing} --budget 5", [script])
    _ = tasks.sleep(10.1s)
    process.signal(:term)
    expect process.wait_for_exit(10s) == 143 and process.stderr() == "" and Exec.calls.size == 1
    expect not process.stdout().contains("Excused")
  })
}

test "a run that's excused after the last counted one is only in their number" {
  with_tool(() => {
    process = start_jobs("{excusing} --budget 5", 2, [lasting(5s, 4), port_taken()])
    expect process.wait_for_exit(1h) == 1 and Exec.calls.size == 3 and is_cleared_up()
    expect not process.stdout().contains(seed_of_run(1))
    expect process.stdout().contains("""
      Runs: 1 counted, 0 passed, 1 failed (100%)
        Measured with --jobs 2.
        Runs that share a port, a file or a busy machine can fail each other.
        Excused, so not counted: 1 run.
      Streaks:
      """)
  })
}

test "each place has its own ten excuses" {
  with_tool(() => {
    nine = List.filled(9, port_taken())
    process = start_runs("{excusing} --budget 5", nine + [lasting(1s)] + nine)
    expect process.wait_for_exit(1h) == 0 and Exec.calls.size == 23
    expect process.stdout().contains("5 passed, 0 failed\n  Excused, so not counted: 18 runs.\n")
  })
}

test "ten excuses in one place cut the runs short" {
  passes = each(0, 2)
  with_tool(() => {
    Exec.register("check", port_taken())
    process = start_runs("{excusing} --budget 50", List.filled(passes, lasting(1s)))
    expect process.wait_for_exit(1h) == 2 and Exec.calls.size == passes + 10 and is_cleared_up()
    place = passes + 1
    notes = List.filled_by(10, index => {
      "flaky: run {place} was excused, with seed {seed_of_run(passes + index)}: exit code 1\n"
    })

    expect process.stderr()
      == notes.join("") + "flaky: no result for run {place}, as it has been excused 10 times\n"

    // As with a missing program, there's no report of no runs.
    expect process.stdout().is_empty() == (passes == 0)
    expect passes == 0 or process.stdout() == """
      Verdict: none, as the runs were cut short
        It would take 3 more passes in a row to be acceptable.
      Runs: 2 counted, 2 passed, 0 failed
        Excused, so not counted: 10 runs.
      Streaks: can't tell, with no failures

      """
  })
}

test "after the tenth excuse, the earlier runs finish, and their verdict stands" {
  (code, exit_code, verdict) = each((1, 1, "unacceptable"), (0, 2, "none"))
  with_tool(() => {
    // The first run is excused too, and is still replaced after the second place's tenth.
    scripts = List.filled(1, port_taken(30s)) + List.filled(10, port_taken()) + [lasting(1s, code)]
    process = start_jobs("{excusing} --budget 50", 2, scripts)
    expect process.wait_for_exit(1h) == exit_code and Exec.calls.size == 12 and is_cleared_up()
    expect process.stdout().starts_with("Verdict: {verdict}")
    expect process.stdout().contains("Runs: 1 counted") and process.stdout().contains(": 11 runs.")
    expect process.stderr().ends_with("no result for run 2, as it has been excused 10 times\n")
  })
}

test "if several places use up their excuses, the message names the earliest" {
  with_tool(() => {
    Exec.register("check", port_taken())
    process = start_jobs("{excusing} --budget 50", 3, [lasting(50s), port_taken(30s)])
    expect process.wait_for_exit(1h) == 2 and process.stdout().contains(": 20 runs.")
    expect process.stderr().count("excused 10 times") == 1
    expect process.stderr().contains("no result for run 2, ")
  })
}

test "a tenth excuse is named even if another run can't be started, before it or after" {
  (broken, ten) = (List.filled(1, Script { runnable: false }), List.filled(10, port_taken()))
  (scripts, place) = each(
    (List.filled(1, port_taken()) + broken + ten, 1),
    (List.filled(1, port_taken(30s)) + ten + broken, 2),
  )

  with_tool(() => {
    process = start_jobs("{excusing} --budget 50", 2, scripts)
    expect process.wait_for_exit(1h) == 2 and not process.stderr().contains("can't run")
    expect process.stderr().ends_with("for run {place}, as it has been excused 10 times\n")
  })
}

// Measures two runs that print these lines and exit with 1. Returns the report's groups, with the
// runs' seeds as 1 and 2.
fn groups_after(first: [Text], second: [Text]) -> List<Text> {
  for lines in [first, second] {
    script_runs([Script { steps: [:stdout(lines.join("\n") + "\n")], code: 1 }])
  }

  run_command("measure --acceptable 40% --unacceptable 60% --budget 2 check").stdout
    .replace(seed_of_run(0), "1")
    .replace(seed_of_run(1), "2")
    .split_text("\n\n")
    .filter_map(paragraph => paragraph.strip_prefix("Failure ").map(group => copy group))
}

fn frames(count: Int) -> List<Text> {
  List.filled_by(count, index => "at Shop.step(Shop.java:{index + 1})")
}

test "two exceptions above the same long trace are two groups, each with its exception" {
  cart: List<Text> = ["java.lang.AssertionError: cart total is wrong"]
  login: List<Text> = ["java.lang.IllegalStateException: login was refused"]
  trace = frames(14).map(frame => "\t{frame}")
  shown = """
      | at Shop.step(Shop.java:1)
      | at Shop.step(Shop.java:2)
      | at Shop.step(Shop.java:3)
      | at Shop.step(Shop.java:4)
      | at Shop.step(Shop.java:5)
      (3 more complaints)
      | at Shop.step(Shop.java:9)
      | at Shop.step(Shop.java:10)
      | at Shop.step(Shop.java:11)
      | at Shop.step(Shop.java:12)
      | at Shop.step(Shop.java:13)
      | at Shop.step(Shop.java:14)
    """

  with_tool(() => {
    expect groups_after(cart + trace, login + trace) == [
      "1: exit code 1, in 1 run\n  | {cart[0]}\n{shown}\n  Seeds: 1",
      "2: exit code 1, in 1 run\n  | {login[0]}\n{shown}\n  Seeds: 2",
    ]
  })
}

type FrameCount = Int where 1 <= it <= 40

test "a group shows up to 12 complaints, or else six from each end" (count: FrameCount) {
  lines = frames(count).map(frame => "  | {frame}")
  gap: List<Text> = [
    if count == 13 { "  (1 more complaint)" } else { "  ({count - 12} more complaints)" },
  ]
  shown = if count <= 12 { lines } else { lines[..6] + gap + lines[count - 6..] }
  with_tool(() => {
    expect groups_after(frames(count), frames(count))
      == ["1: exit code 1, in 2 runs\n{shown.join("\n")}\n  Seeds: 1 2"]
  })
}

// What `go test -v` prints if this test fails, and six with "Error" in their names then pass.
fn verbose_failure(name: Str, message: Str) -> List<Text> {
  var lines: List<Text> = ["=== RUN   {name}", "    {message}", "--- FAIL: {name} (0.00s)"]
  for verb in ["Parse", "Read", "Write", "Dial", "Close", "Open"] {
    lines.append(["=== RUN   Test{verb}Error", "--- PASS: Test{verb}Error (0.00s)"])
  }

  lines + ["FAIL"]
}

test "two failures among the same passing tests are two groups, which show no passing test" {
  (cart, login) = ("g_test.go:4: cart total is wrong", "g_test.go:5: login was refused")
  with_tool(() => {
    expect groups_after(verbose_failure("TestCart", cart), verbose_failure("TestLogin", login)) == [
      "1: exit code 1, in 1 run\n  | {cart}\n  | --- FAIL: TestCart (0.00s)\n  | FAIL\n  Seeds: 1",
      "2: exit code 1, in 1 run\n  | {login}\n  | --- FAIL: TestLogin (0.00s)\n  | FAIL\n  Seeds: 2",
    ]
  })
}
