fn shown_for(output: Str) -> List<Text> {
  diagnose(:exited(1), output, "/scratch/run").excerpt.complaints
}

fn are_alike(a: Str, b: Str) -> Bool {
  diagnose(:exited(1), a, "/scratch/first").symptom
    == diagnose(:exited(1), b, "/scratch/second").symptom
}

expect shown_for("").is_empty()
expect shown_for("starting\nno route\n\n") == ["no route"]
expect shown_for("starting\nError: no route\nclosing\ndone") == ["Error: no route", "done"]
expect shown_for("\u{1b}[1;31mFAIL\u{1b}[0m\tcart\r\n") == ["FAIL cart"]
expect shown_for("10%\r50%\rstuck\n") == ["stuck"]
expect shown_for("bell\u{7}") == ["bell\u{fffd}"]
expect shown_for("can't open /scratch/run/db") == ["can't open $FLAKY_DIR/db"]
expect shown_for("error 1\nerror 2\nerror 3") == ["error 3"]

test "a line with any of the usual words for trouble is a complaint" {
  line = each(
    "Aborted",
    "Assertion x",
    "Deadlock found",
    "ERROR x",
    "Exception in thread",
    "Expected 3",
    "FAILED",
    "fatal: x",
    "not ok 3",
    "panic: x",
    "it timed out",
  )

  expect shown_for("{line}\nbye") == [line, "bye"]
}

test "the first six complaints are kept, and the last six" {
  lines = "abcdefghijklm".char_list().map(letter => "error {letter}")
  expect shown_for(lines.join("\n")) == lines[..6] + lines[7..]
}

test "what differs from run to run doesn't split a group" {
  (a, b) = each(
    ("FAIL in 0.53s", "FAIL in 912µs"),
    ("== 1 failed in 9.1s ==", "= 1 failed in 10.2s ="),
    ("error: 127.0.0.1:4100 refused", "error: 127.0.0.1:52811 refused"),
    ("error: db.local:4100 refused", "error: db.local:52811 refused"),
    ("fault at 0x7ffe12ab", "fault at 0x55aa00"),
    ("no job 1b9d6bcd-bbfd-4b2d", "no job 6ec0bd7f-11c0-43da"),
    ("no /scratch/first/tmp.XqRtZw/db", "no /scratch/second/tmp.a8Kp0c/db"),
    ("no /scratch/first/tmpk_wq/db", "no /scratch/second/tmp3zz_/db"),
    ("worker a\nerror: full\nbye", "worker b\nerror: full\nbye"),
    ("error: left\nerror: right\nbye", "error: right\nerror: left\nbye"),
    ("第3次超时", "第14次超时"),
    ("error 7 in" + " some list".repeat(900), "error 7001 in" + " some list".repeat(900)),
  )

  expect are_alike(a, b)
}

test "different complaints are different groups" {
  (a, b) = each(
    ("no route", "disk full"),
    ("KeyError: 'cart'\nFAILED (errors=1)", "KeyError: 'user'\nFAILED (errors=1)"),
    ("  cart_test.go:41: got 3\nFAIL", "  cart_test.go:58: got 3\nFAIL"),
    ("panicked at src/a.rs:10:5:\nFAILED", "panicked at src/a.rs:31:5:\nFAILED"),
    ("no /scratch/first/cart", "no /scratch/second/user"),
    ("第3次超时", "第3次断开"),
  )

  expect not are_alike(a, b)
}

type Padding = Int where 0 <= it <= 60
type LineNumber = Int where 1 <= it <= 3
type LineNumbers = List<LineNumber> where it.size <= 4

test "failures are alike exactly if they have the same complaints, among any number of others" (
  before: Padding,
  after: Padding,
  a: LineNumbers,
  b: LineNumbers,
) {
  expect are_alike(trace_with(before, a, after), trace_with(before, b, after))
    == (Set.of(a) == Set.of(b))
}

fn trace_with(before: Int, line_numbers: [LineNumber], after: Int) -> Text {
  List.filled_by(before, index => "at Top.java:{index}\n").join("")
    + line_numbers.map(number => "at Cart.java:{number}\n").join("")
    + List.filled_by(after, index => "at Bottom.java:{index}\n").join("")
}

expect not are_alike("--- FAIL: TestOAuth2Login\nFAIL", "--- FAIL: TestS3Upload\nFAIL")

test "Python's tracebacks tell one assertion from another" {
  expect not are_alike(
    "  File \"t.py\", line 4, in <module>\n    check(cart)\nAssertionError",
    "  File \"t.py\", line 9, in <module>\n    check(user)\nAssertionError",
  )
}

test "a name tells failures apart, with or without a number in it" {
  names = [
    "TestLogin", "TestOAuth2Login", "TestS3Upload", "TestHTTP2", "Utf8Error", "Base64Error",
    "test_utf8", "test_sha256", "test_ipv6_route", "test_route",
  ]

  (a, b) = (each(names), each(names))
  form = each("--- FAIL: NAME (0.01s)", "FAILED t.py::NAME - assert 1 == 2", "NAME: no luck")
  expect are_alike(form.replace("NAME", a), form.replace("NAME", b)) == (a == b)
}

test "a source line tells failures apart, as each language gives it" (a: u16, b: u16) {
  form = each(
    "  File \"/app/cart.py\", line LINE, in total",
    "cart.py:LINE: in total",
    "    cart_test.go:LINE: got 3",
    "  at total (/app/cart.js:LINE:5)",
    "\tat Cart.total(Cart.java:LINE)",
    "cart.rb:LINE:in 'total'",
    "  at src/cart.rs:LINE:9",
  )

  expect are_alike(form.replace("LINE", "{a}") + "\nbye", form.replace("LINE", "{b}") + "\nbye")
    == (a == b)
}

test "neither a name's number nor a generated id tells failures apart" (a: u64, b: u64) {
  expect are_alike("worker{a} lost /x/TestCart{a}", "worker{b} lost /x/TestCart{b}")
  expect are_alike("no job {a.hex(16)} at 0x{a.hex(1)}", "no job {b.hex(16)} at 0x{b.hex(1)}")
  id = each("x7k2p", "web5d8f9z", "aB3xQ", "Zk9Lm2Qw", "qwe4rty", "01ARZ3NDEKTSV4RRFFQ69G5FAV")
  expect are_alike("no job {id}", "no job 7")
}

fn check_complaints_are_short_and_safe(output: [u8]) {
  complaints = diagnose(:hung, output, "/scratch/run").excerpt.complaints
  expect complaints.size <= 12
  expect complaints.all(complaint => complaint.char_count() <= 300)
  expect complaints.all(complaint => not complaint.char_list().any(c => c.is_unsafe_to_print()))
}

test "any bytes give complaints that are short and safe to print" (output: List<u8>) {
  check_complaints_are_short_and_safe(output)
}

test "the pieces that the scanner looks for, in any order, give short and safe complaints" (
  picks: List<u8>,
) {
  pieces = ["\u{1b}", "[", "m", "\r", "\n", "tmp", ".", "rs", ":", "7", "é", " ", "error"]
  check_complaints_are_short_and_safe(picks.map(pick => pieces[Int(pick) % pieces.size]).join(""))
}

test "a flood of long complaints is shown short and safe" {
  check_complaints_are_short_and_safe(List.filled_by(400, i => "error {"é".repeat(i)}\n").join(""))
}

// How test runners say that a test has started or passed.
table Passing | form: Str {
  run         | "=== RUN   NAME"
  pause       | "=== PAUSE NAME"
  cont        | "=== CONT  NAME"
  pass        | "--- PASS: NAME (0.00s)"
  package     | "ok  \tNAME\t0.01s"
  tap         | "ok 7 - NAME"
  rust        | "test NAME ... ok"
  colored     | "test NAME ... \u{1b}[32mok\u{1b}[0m\r"
  green       | "\u{1b}[32m--- PASS\u{1b}[0m: NAME"
}

table Indent | text: Str {
  no_indent  | ""
  spaces     | "    "
  tab        | "\t"
}

// Each of these would make any other line a complaint.
table Alarming | text: Str {
  error        | "TestParseError"
  failure      | "retries after a failure"
  source_line  | "cart.py:41"
}

data PassingLine { kind: Passing, indent: Indent, name: Alarming, is_long: Bool, is_early: Bool }

fn PassingLine.text(self) -> Text {
  name = @name.text + "_case".repeat(if @is_long { 1000 } else { 0 })
  @indent.text + @kind.form.replace("NAME", name)
}

test "passing tests change neither a failure's group nor what it shows" (lines: List<PassingLine>) {
  before = lines.filter(line => line.is_early).map(line => "{line.text()}\n").join("")
  after = lines.filter(line => not line.is_early).map(line => "{line.text()}\n").join("")
  expect diagnose(:exited(1), "{before}--- FAIL: TestCart\n{after}FAIL\n", "/scratch/run")
    == diagnose(:exited(1), "--- FAIL: TestCart\nFAIL\n", "/scratch/run")
}

test "the last line is a complaint even if it's a passing test's" {
  line = each(Passing.all).form.replace("NAME", "TestParseError")
  expect shown_for("Error: no route\n{line}\n\n").size == 2
}

test "a line that only resembles a passing test's is still a complaint" {
  line = each(
    "not ok 3 - cart",
    "okay, that failed",
    "OK but for an error",
    "error: not ok",
    "error: got --- PASS",
    "error: === RUN is missing",
    "test parse_error ... FAILED",
    "test cart ... ok, and then an error",
  )

  expect shown_for("{line}\nbye") == [line, "bye"]
}

test "a line is still a complaint if it has a passing test's ending just where the search stops" {
  line = "error".pad_end(max_searched_bytes - "... ok".size, '!') + "... ok? No."
  expect shown_for("{line}\nbye").size == 2
}
