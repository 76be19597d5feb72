// What the command line means, and what each run gets from it.
import exec { Script }
import shlex
import server/scenarios { CommandResult, run_command }
import ../main { lasting, script_runs, seed_of_run, start_runs, usual, with_tool }

with scenarios

test "a wrong command line runs nothing" {
  (options, complaint) = each(
    ("--acceptable 5% --unacceptable 5% --budget 9", "--acceptable has to be below"),
    ("--acceptable 1 --unacceptable 5 --budget 9", "must be a rate"),
    ("--acceptable 1% --unacceptable 5%", "--budget"),
    ("--acceptable 1% --unacceptable 5% --budget 0", "--budget"),
    ("--acceptable 1% --unacceptable 5% --budget 1000000001", "--budget"),
    ("--acceptable 1% --unacceptable 5% --budget 9 --alpha 0", "--alpha"),
    ("--acceptable 1% --unacceptable 5% --budget 9 --beta 100%", "--beta"),
    ("--acceptable 1% --unacceptable 5% --budget 9 --timeout 0s", "--timeout"),
    ("--acceptable 1% --unacceptable 5% --budget 9 --jobs 0", "--jobs"),
    ("--acceptable 1% --unacceptable 5% --budget 9 --jobs 257", "--jobs"),
    ("--acceptable 1% --unacceptable 5% --budget 9 --jobs 1.5", "--jobs"),
    ("--acceptable 1% --unacceptable 5% --budget 9 --excuse ''", "--excuse"),
    ("--acceptable 1% --unacceptable 5% --budget 9 --excuse '' --excuse busy", "--excuse"),
    ("--acceptable 1% --unacceptable 5% --budget 9 --excuse busy --excuse ''", "--excuse"),
  )

  with_tool(() => {
    ran = run_command("measure {options} check")
    expect ran.exit_code == 2 and ran.stderr.contains(complaint) and Exec.calls.is_empty()
  })
}

test "the options end at the program" {
  with_tool(() => {
    _ = run_command("measure --acceptable 0 --unacceptable 5% --budget 1 check --budget 2 -h")
    expect Exec.calls == [["check", "--budget", "2", "-h"]]
  })
}

test "a run has five minutes by default" {
  command = each("measure --acceptable 0 --unacceptable 99% --budget 1", "replay --seed 7")
  (duration, exit_code) = each((299s, 0), (301s, 1))
  with_tool(() => {
    Exec.register("check", lasting(duration))
    expect start_runs(command).wait_for_exit(1h) == exit_code
  })
}

test "a second measurement tries other seeds" {
  with_tool(() => {
    for _ in 0..2 {
      _ = run_command("measure --acceptable 1% --unacceptable 5% --budget 1 check")
    }

    expect seed_of_run(0) != seed_of_run(1)
  })
}

pub table Piece | text: Str {
  letter        | "a"
  space         | " "
  newline       | "\n"
  quote         | "'"
  dollar        | "$HOME"
  dashes        | "--"
  brace         | "\{"
  seed          | "\{seed}"
}

pub type Word = List<Piece> where it.size <= 4
pub type Words = List<Word> where it.size <= 5

pub fn spell(word: Word, seed: Str = "\{seed}") -> Text {
  word.map(piece => if piece is :seed { seed } else { piece.text }).join("")
}

test "a run gets its arguments as they were given, apart from the seed" (words: Words) {
  command = each("measure --acceptable 0 --unacceptable 5% --budget 1", "replay --seed 7")
  with_tool(() => {
    _ = run_command("{command} check {words.map(word => shlex.quote(spell(word))).join(" ")}")
    expect Exec.calls == [["check"] + words.map(word => spell(word, seed_of_run(0)))]
  })
}

test "if no run passed, the report points out that they started in an empty folder" {
  with_tool(() => {
    Exec.register("check", Script { code: 1 })
    expect run_command("{usual} check").stdout.contains("add `--in .`")
    expect not run_command("measure --budget 2 --acceptable 1% --unacceptable 2% check").stdout
      .contains("add `--in .`")
    script_runs([Script {}])
    expect not run_command("{usual} check").stdout.contains("add `--in .`")
  })
}
