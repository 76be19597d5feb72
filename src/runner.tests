import clock { FakeRandom }
import exec { FakeExec, FakeStreams, Script, Scripts }
import file_details
import system { Disks, FakeEnv }
import unix { FakeProcess }
import ./complaints
import ./helpers { disk, variable_of }

with Env = FakeEnv { vars: Map(), arguments: [] },
  Fs, Disk, Disks, FileInfo, FileControl = disk(),
  Exec, Scripts = FakeExec.new(),
  Net = FakeStreams.new(),
  Process = FakeProcess.new(),
  Random = FakeRandom.new()

fn run_check(excuse: Str? = none) -> Outcome {
  check = Test {
    program: "check",
    arguments: ["--seed=\{seed}"],
    start_in: none,
    timeout: 1m,
    excuses: if excuse is some(text) { [copy text.bytes] } else { [] },
  }

  run_once(check, 7, 3, has_one_job: true, () => { _ = tasks.sleep(forever) }, _ => {})
}

fn outcome_with(script: Script, excuse: Str? = none) -> Text {
  Exec.register("check", script)
  match run_check(excuse) {
    :passed => "passed"
    :interrupted => "interrupted"
    :excused(ending) => "excused: {ending.describe()}"
    :failed(failure) =>
      "{failure.symptom.ending.describe()}: {failure.excerpt.complaints.join("|")}"
  }
}

expect outcome_with(Script { steps: [:stdout("error"), :sleep(59s)] }) == "passed"
expect outcome_with(Script { steps: [:stderr("no route\n")], code: 3 }) == "exit code 3: no route"
expect outcome_with(Script { steps: [:stdout("waiting"), :sleep(61s)] }) == "hung: waiting"
expect outcome_with(Script { steps: [:sleep(24h)], ignores_signals: true }) == "hung: "

test "a hung run gets SIGTERM at its time limit, and SIGKILL two seconds later" {
  started = Clock.monotonic()
  expect outcome_with(Script { steps: [:sleep(24h)], ignores_signals: true }) == "hung: "
  expect Exec.signals.first() == :term and Exec.signals.last() == :kill
  expect (Clock.monotonic() - started).seconds() == 62
}

test "a hung run can use those seconds, and has still failed if it exits with 0" {
  slow = Script { steps: [:sleep(61.9s), :stdout("cleaned up")], ignores_signals: true }
  expect outcome_with(slow) == "hung: cleaned up"
}

test "the end of a long output is what's searched" {
  flood = "error: early\n" + "working\n".repeat(400_000)
  expect outcome_with(Script { steps: [:stdout(flood), :stdout("late")], code: 1 })
    == "exit code 1: late"
}

test "a line that the limit cuts in two isn't a complaint" {
  flood = "retry after error\n".repeat(each(60_000, 150_000))
  last = "bye" + "!".repeat(each(0, 3, 6, 9, 12, 15))
  expect outcome_with(Script { steps: [:stdout(flood), :stdout(last)], code: 1 })
    == "exit code 1: retry after error|{last}"
}

test "a line that the limit cuts in two is a complaint if it's all there is" {
  line = "lost" + "!".repeat(3 << 20) + each("", "\n")
  expect outcome_with(Script { steps: [:stdout(line)], code: 1 })
    == "exit code 1: {"!".repeat(300)}"
}

test "a complaint counts exactly if all of it is in the last MiB" {
  before = "working\n".repeat(each(0, 1, 400_000))
  (beyond, shown) = each((0, "an error|bye"), (1, "bye"))
  filler = "!".repeat((1 << 20) - "an error\n\nbye".size + beyond)
  expect outcome_with(Script { steps: [:stdout("{before}an error\n{filler}\nbye")], code: 1 })
    == "exit code 1: {shown}"
}

test "each run gets its seed, its job number, and a folder of its own that's removed afterward" {
  _ = outcome_with(Script {})
  _ = run_check()
  expect Exec.calls[0] == ["check", "--seed=7"]
  expect variable_of(Exec.start_settings[0], "FLAKY_SEED") == "7"
  expect variable_of(Exec.start_settings[0], "FLAKY_JOB") == "3"
  expect Exec.start_settings[0].folder?.display() != Exec.start_settings[1].folder?.display()
  expect io.list_names("/tmp") == ["other"]
}

// Values of TMPDIR, each with the folder that `mktemp -d` would put its own in.
table Temp       | value: Str?      | parent: Str {
  unset          | none             | "/tmp/"
  empty          | ""               | "/tmp/"
  root           | "/"              | "/"
  plain          | "/var/job/temp"  | "/var/job/temp/"
  slashes        | "/var/job/temp/" | "/var/job/temp/"
  link_to_longer | "/t"             | "/t/"
  link_and_slash | "/t//"           | "/t/"
  link_to_short  | "/var/job/link"  | "/var/job/link/"
}

// Makes some runs, and returns the path that each was given.
fn folders_in(temp: Temp, entropy: u64) -> List<Text> {
  io.make_folders("/var/job/temp")
  file_details.make_symlink("/var/job/temp", "/t")
  file_details.make_symlink("/tmp", "/var/job/link")
  if temp.value is some(value) { Env.vars["TMPDIR"] = value }
  Random.seed = entropy
  for _ in 0..8 { expect outcome_with(Script {}) == "passed" }
  expect Exec.start_settings.all(
    start => variable_of(start, "FLAKY_DIR") == variable_of(start, "TMPDIR")
  )
  Exec.start_settings.map(start => variable_of(start, "FLAKY_DIR"))
}

test "every run's path is new, equally long, and no longer than one from mktemp" (
  temp: Temp,
  entropy: u64,
) {
  folders = folders_in(temp, entropy)
  expect Set.of(folders).size == folders.size
  expect folders.all(folder => folder.size == folders[0].size and folder.starts_with("/"))
  expect folders[0].size <= "{temp.parent}tmp.XXXXXXXXXX".size
}

test "a folder's name splits no group, wherever it's printed" (entropy: u64) {
  form =
    each("error: no NAME", "error: no /x/NAME/db", "error: db_NAME_1", "NAME超时", "in NAME\nbye")
  symptoms = folders_in(:unset, entropy).map(folder => {
    name = folder.trim_prefix("/tmp/")
    complaints.diagnose(:hung, form.replace("NAME", name), folder).symptom
  })

  expect Set.of(symptoms).size == 1
}

test "a test that can't start is neither a pass nor a failure" {
  expect run_check() fails CannotStart.program(_, _, some(:missing))
  Exec.register("check", Script { runnable: false })
  expect run_check() fails CannotStart.program(_, _, none)
}

test "a run whose folder can't be made doesn't start" {
  Exec.register("check", Script {})
  Env.vars["TMPDIR"] = "/absent"
  expect run_check() fails e and "{e}" == "\"/absent\": no such file or folder"
  expect Exec.calls.is_empty()
}

test "a run that gives up with the excuse in its output is excused, however that was printed" {
  script = each(
    Script { steps: [:stdout("bind: [port] in use?\nFAIL\n")] },
    Script { steps: [:stderr("[port] in use?")] },
    Script { steps: [:stdout("[port] in"), :sleep(1s), :stdout(" use?\n")] },
    Script { steps: [:stdout("{"x".repeat(5000)}[port] in use?\rgone\n")] },
  )

  code = each(1, 4, 255)
  expect outcome_with(Script { ..script, code }, "[port] in use?") == "excused: exit code {code}"
}

test "the excuse is plain text, and capitals matter" {
  printed = each("[Port] in use?", "p in use", "[port] in use", "[port]  in use?", "")
  expect outcome_with(Script { steps: [:stdout(printed)], code: 1 }, "[port] in use?")
    == "exit code 1: {printed}"
}

expect outcome_with(Script { steps: [:stdout("busy")] }, "busy") == "passed"

expect outcome_with(Script { steps: [:stdout("busy"), :sleep(61s)], code: 1 }, "busy")
  == "hung: busy"

test "the excuse is looked for in exactly the last MiB, even in a line that begins before it" {
  before = "x".repeat(each(0, 1 << 20, 3 << 20))
  (beyond, outcome) = each((0, "excused: exit code 1"), (1, "exit code 1: bye"))
  after = "!".repeat((1 << 20) - "busy\nbye".size + beyond)
  expect outcome_with(Script { steps: [:stdout("{before}busy{after}\nbye")], code: 1 }, "busy")
    == outcome
}
