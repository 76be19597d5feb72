// How the report groups failures, and what each group shows.
import exec { Script }
import server/scenarios { run_command }
import ../main { script_runs, seed_of_run, usual, with_tool }

with scenarios

test "a hang and an error are two ways of failing, each with the seed that it ran with" {
  with_tool(() => {
    script_runs([
      Script { steps: [:stdout("connecting\n"), :sleep(24h)] },
      Script {},
      Script { steps: [:stderr("error: no route\n")], code: 4 },
    ])
    ran = run_command("{usual} check")
    expect ran.exit_code == 1
    expect ran.stdout.contains("Runs: 3 counted, 1 passed, 2 failed (66.7%)\n")
    expect ran.stdout.contains("hung, in 1 run\n  | connecting\n  Seeds: {seed_of_run(0)}\n")
    expect ran.stdout.contains("4, in 1 run\n  | error: no route\n  Seeds: {seed_of_run(2)}\n")
  })
}

// Measures two runs that print these lines and exit with 1. Returns the report's groups, with the
// runs' seeds as 1 and 2.
fn groups_after(first: [Text], second: [Text]) -> List<Text> {
  for lines in [first, second] {
    script_runs([Script { steps: [:stdout(lines.join("\n") + "\n")], code: 1 }])
  }

  run_command("measure --acceptable 40% --unacceptable 60% --budget 2 check").stdout
    .replace(seed_of_run(0), "1")
    .replace(seed_of_run(1), "2")
    .split_text("\n\n")
    .filter_map(paragraph => paragraph.strip_prefix("Failure ").map(group => copy group))
}

fn frames(count: Int) -> List<Text> {
  List.filled_by(count, index => "at Shop.step(Shop.java:{index + 1})")
}

test "two exceptions above the same long trace are two groups, each with its exception" {
  cart: List<Text> = ["java.lang.AssertionError: cart total is wrong"]
  login: List<Text> = ["java.lang.IllegalStateException: login was refused"]
  trace = frames(14).map(frame => "\t{frame}")
  shown = """
      | at Shop.step(Shop.java:1)
      | at Shop.step(Shop.java:2)
      | at Shop.step(Shop.java:3)
      | at Shop.step(Shop.java:4)
      | at Shop.step(Shop.java:5)
      (3 more complaints)
      | at Shop.step(Shop.java:9)
      | at Shop.step(Shop.java:10)
      | at Shop.step(Shop.java:11)
      | at Shop.step(Shop.java:12)
      | at Shop.step(Shop.java:13)
      | at Shop.step(Shop.java:14)
    """

  with_tool(() => {
    expect groups_after(cart + trace, login + trace) == [
      "1: exit code 1, in 1 run\n  | {cart[0]}\n{shown}\n  Seeds: 1",
      "2: exit code 1, in 1 run\n  | {login[0]}\n{shown}\n  Seeds: 2",
    ]
  })
}

type FrameCount = Int where 1 <= it <= 40

test "a group shows up to 12 complaints, or else six from each end" (count: FrameCount) {
  lines = frames(count).map(frame => "  | {frame}")
  gap: List<Text> = [
    if count == 13 { "  (1 more complaint)" } else { "  ({count - 12} more complaints)" },
  ]
  shown = if count <= 12 { lines } else { lines[..6] + gap + lines[count - 6..] }
  with_tool(() => {
    expect groups_after(frames(count), frames(count))
      == ["1: exit code 1, in 2 runs\n{shown.join("\n")}\n  Seeds: 1 2"]
  })
}

// What `go test -v` prints if this test fails, and six with "Error" in their names then pass.
fn verbose_failure(name: Str, message: Str) -> List<Text> {
  var lines: List<Text> = ["=== RUN   {name}", "    {message}", "--- FAIL: {name} (0.00s)"]
  for verb in ["Parse", "Read", "Write", "Dial", "Close", "Open"] {
    lines.append(["=== RUN   Test{verb}Error", "--- PASS: Test{verb}Error (0.00s)"])
  }

  lines + ["FAIL"]
}

test "two failures among the same passing tests are two groups, which show no passing test" {
  (cart, login) = ("g_test.go:4: cart total is wrong", "g_test.go:5: login was refused")
  with_tool(() => {
    expect groups_after(verbose_failure("TestCart", cart), verbose_failure("TestLogin", login)) == [
      "1: exit code 1, in 1 run\n  | {cart}\n  | --- FAIL: TestCart (0.00s)\n  | FAIL\n  Seeds: 1",
      "2: exit code 1, in 1 run\n  | {login}\n  | --- FAIL: TestLogin (0.00s)\n  | FAIL\n  Seeds: 2",
    ]
  })
}
