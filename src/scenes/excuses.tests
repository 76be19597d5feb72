// Runs that give up with the text of an --excuse.
import exec { Script }
import shlex
import tasks
import server/scenarios { run_command }
import ../main {
  is_cleared_up, lasting, script_runs, seed_of_run, start_jobs, start_runs, strict, with_tool,
}

with scenarios

// One failure decides, and so do five passes.
const excusing = "measure --acceptable 0 --unacceptable 50% --timeout 1m --excuse 'in use'"

// The run prints the excuse at once, and ends after this time.
fn port_taken(time: Duration = 1s, code: Int = 1) -> Script {
  Script { steps: [:stderr("bind: address already in use\n"), :sleep(time)], code }
}

test "an excused run is noted as it ends, and a fresh one takes its place within the budget" {
  with_tool(() => {
    scripts = [lasting(1s), port_taken(), port_taken(1s, 0), port_taken(1s, 3)]
    process = start_runs("{excusing} --budget 5", scripts)
    _ = tasks.sleep(2.1s)
    first = "flaky: run 2 was excused, with seed {seed_of_run(1)}: exit code 1\n"
    expect process.stderr() == first
    expect process.wait_for_exit(1h) == 0 and is_cleared_up()
    expect process.stdout().contains("5 passed, 0 failed\n  Excused, so not counted: 2 runs.\n")
    expect process.stderr()
      == "{first}flaky: run 3 was excused, with seed {seed_of_run(3)}: exit code 3\n"
    expect Exec.calls.size == 7 and Set.of(List.filled_by(7, index => seed_of_run(index))).size == 7
  })
}

test "a second excuse doesn't replace the first" {
  with_tool(() => {
    script_runs([Script { steps: [:stdout("first\n")], code: 1 }])
    expect run_command("{strict} --excuse first --excuse second check").exit_code == 0
  })
}

table Nuisance | text: Str {
  port         | "in use"
  refused      | "refused, or reset"
  dashes       | "--- FAIL: TestPort"
  like_option  | "--excuse"
}

type Nuisances = List<Nuisance> where it.size <= 5

test "a run is excused exactly if it printed one of the texts, however many were given" (
  given: Nuisances,
  printed: Nuisances,
) {
  options = given.map(nuisance => "--excuse {shlex.quote(nuisance.text)}").join(" ")
  output = printed.map(nuisance => "{nuisance.text}\n").join("") + "refused"
  with_tool(() => {
    script_runs([Script { steps: [:stdout(output)], code: 1 }])
    ran = run_command("measure --acceptable 0 --unacceptable 99% --budget 1 {options} check")
    is_excused = given.any(nuisance => printed.has(nuisance))
    expect ran.exit_code == if is_excused { 0 } else { 1 }
    expect ran.stdout.contains("Excused, so not counted: 1 run.") == is_excused
  })
}

test "an excuse may begin with a dash" {
  with_tool(() => {
    script_runs([Script { steps: [:stdout("--- FAIL: TestPort\n")], code: 1 }])
    expect run_command("{strict} --excuse '--- FAIL: TestPort' check").exit_code == 0
  })
}

test "a run that printed the excuse and then hung is a failure, and its replay has no excuse" {
  with_tool(() => {
    process = start_runs("{excusing} --budget 5", [port_taken(1h)])
    expect process.wait_for_exit(1h) == 1 and not process.stderr().contains("excused")
    expect process.stdout().contains("Failure 1: hung, in 1 run\n")
    expect process.stdout()
      .contains("  flaky replay --seed {seed_of_run(0)} --timeout=60s -- check\n")
    expect run_command("replay --seed 7 --excuse busy check").exit_code == 2
  })
}

test "a run that printed the excuse and was then interrupted isn't excused" {
  // In the last case, a shutdown reaches the run first.
  script = each(port_taken(1h), port_taken(10s, 143))
  with_tool(() => {
    process = start_runs("{excusing} --budget 5", [script])
    _ = tasks.sleep(10.1s)
    process.signal(:term)
    expect process.wait_for_exit(10s) == 143 and process.stderr() == "" and Exec.calls.size == 1
    expect not process.stdout().contains("Excused")
  })
}

test "a run that's excused after the last counted one is only in their number" {
  with_tool(() => {
    process = start_jobs("{excusing} --budget 5", 2, [lasting(5s, 4), port_taken()])
    expect process.wait_for_exit(1h) == 1 and Exec.calls.size == 3 and is_cleared_up()
    expect not process.stdout().contains(seed_of_run(1))
    expect process.stdout().contains("""
      Runs: 1 counted, 0 passed, 1 failed (100%)
        Measured with --jobs 2.
        Runs that share a port, a file or a busy machine can fail each other.
        Excused, so not counted: 1 run.
      Streaks:
      """)
  })
}

test "each place has its own ten excuses" {
  with_tool(() => {
    nine = List.filled(9, port_taken())
    process = start_runs("{excusing} --budget 5", nine + [lasting(1s)] + nine)
    expect process.wait_for_exit(1h) == 0 and Exec.calls.size == 23
    expect process.stdout().contains("5 passed, 0 failed\n  Excused, so not counted: 18 runs.\n")
  })
}

test "ten excuses in one place cut the runs short" {
  passes = each(0, 2)
  with_tool(() => {
    Exec.register("check", port_taken())
    process = start_runs("{excusing} --budget 50", List.filled(passes, lasting(1s)))
    expect process.wait_for_exit(1h) == 2 and Exec.calls.size == passes + 10 and is_cleared_up()
    place = passes + 1
    notes = List.filled_by(10, index => {
      "flaky: run {place} was excused, with seed {seed_of_run(passes + index)}: exit code 1\n"
    })

    expect process.stderr()
      == notes.join("") + "flaky: no result for run {place}, as it has been excused 10 times\n"

    // As with a missing program, there's no report of no runs.
    expect process.stdout().is_empty() == (passes == 0)
    expect passes == 0 or process.stdout() == """
      Verdict: none, as the runs were cut short
        It would take 3 more passes in a row to be acceptable.
      Runs: 2 counted, 2 passed, 0 failed
        Excused, so not counted: 10 runs.
      Streaks: can't tell, with no failures

      """
  })
}

test "after the tenth excuse, the earlier runs finish, and their verdict stands" {
  (code, exit_code, verdict) = each((1, 1, "unacceptable"), (0, 2, "none"))
  with_tool(() => {
    // The first run is excused too, and is still replaced after the second place's tenth.
    scripts = List.filled(1, port_taken(30s)) + List.filled(10, port_taken()) + [lasting(1s, code)]
    process = start_jobs("{excusing} --budget 50", 2, scripts)
    expect process.wait_for_exit(1h) == exit_code and Exec.calls.size == 12 and is_cleared_up()
    expect process.stdout().starts_with("Verdict: {verdict}")
    expect process.stdout().contains("Runs: 1 counted") and process.stdout().contains(": 11 runs.")
    expect process.stderr().ends_with("no result for run 2, as it has been excused 10 times\n")
  })
}

test "if several places use up their excuses, the message names the earliest" {
  with_tool(() => {
    Exec.register("check", port_taken())
    process = start_jobs("{excusing} --budget 50", 3, [lasting(50s), port_taken(30s)])
    expect process.wait_for_exit(1h) == 2 and process.stdout().contains(": 20 runs.")
    expect process.stderr().count("excused 10 times") == 1
    expect process.stderr().contains("no result for run 2, ")
  })
}

test "a tenth excuse is named even if another run can't be started, before it or after" {
  (broken, ten) = (List.filled(1, Script { runnable: false }), List.filled(10, port_taken()))
  (scripts, place) = each(
    (List.filled(1, port_taken()) + broken + ten, 1),
    (List.filled(1, port_taken(30s)) + ten + broken, 2),
  )

  with_tool(() => {
    process = start_jobs("{excusing} --budget 50", 2, scripts)
    expect process.wait_for_exit(1h) == 2 and not process.stderr().contains("can't run")
    expect process.stderr().ends_with("for run {place}, as it has been excused 10 times\n")
  })
}
