# Reviews

## 2027-01-07, at d5fced8

I tried the built program with real processes:
- 60 random measurements with excuses and up to 64 jobs, against exact arithmetic. All agreed.
- An excuse at the edge of the last MiB, after 50 MB, across two lines and streams, and not in UTF-8.
- 256 jobs with tight time limits, 30,000 runs, too few descriptors, and flaky measuring flaky.
- Hangs behind `sh`, `make` and `timeout`, `kill 0`, a folder 5,000 deep, and one swapped for a link.
- Ctrl-C, Ctrl-Z, `bg`, `kill`, `nohup` and `disown` on a terminal, and full or closed streams.
- The output of Go's and Node's test runners, and of scripts that log through a helper.

I didn't try mounts, slow disks or another user's files. I found two bugs.

### Bug 1: a script that logs through a helper loses its last output, so it isn't excused

Save this as an executable `test.sh`. Its only failure is the nuisance.

    #!/bin/bash
    exec > >(while IFS= read -r line; do echo "$(date +%T) $line"; done) 2>&1
    sleep 0.05
    if (( FLAKY_SEED % 20 == 0 )); then echo "bind: address already in use"; exit 1; fi

Then run:

    flaky measure --acceptable 1% --unacceptable 5% --budget 500 \
      --excuse 'address already in use' ./test.sh

**The right answer** is acceptable, with 73 passes and a few runs excused. The ticket excuses a run
that gives up with the text in its output, and this one prints it before it exits.
`FLAKY_SEED=20 ./test.sh | cat` showed the line 20 times in 20.

**What it did:** it excused none, and exited with 1.

    Verdict: unacceptable
    Runs: 72 counted, 68 passed, 4 failed (5.56%)
    Failure 1: exit code 1, in 4 runs
      It printed nothing.

`flaky replay --seed 20 ./test.sh` showed the line 0 times in 20, so the output is lost without
`--excuse` too. README.md says that leftover processes are killed, but not that output goes with them.

The usual `exec > >(tee test.log) 2>&1` loses it by chance, which makes flaky itself flaky. With that
as the second line, and `% 5` for `% 20`, on four cores:

| `--jobs` | Measurements | With failures that "printed nothing" | Called unacceptable |
|-|-|-|-|
| 1 | 8 | 0 | 0 |
| 8 | 5 | 4 | 0 |
| 32 | 5 | 5 | 5 |

### Bug 2: passing tests with "Error" in their names merge different failures, and hide them

Build this with `go test -c -o g.test`:

    package g
    import ("os"; "strconv"; "testing")
    func seed() int { n, _ := strconv.Atoi(os.Getenv("FLAKY_SEED")); return n }
    func TestCart(t *testing.T)  { if seed()%4 == 0 { t.Fatal("cart total is wrong") } }
    func TestLogin(t *testing.T) { if seed()%4 == 1 { t.Fatal("login was refused") } }
    func TestParseError(t *testing.T) {}
    func TestReadError(t *testing.T)  {}
    func TestWriteError(t *testing.T) {}
    func TestDialError(t *testing.T)  {}
    func TestCloseError(t *testing.T) {}
    func TestOpenError(t *testing.T)  {}

Then run:

    flaky measure --acceptable 30% --unacceptable 40% --budget 20 ./g.test -test.v

**The right answer** has two groups, for TestCart and TestLogin, as it does without `-test.v`. SPEC.md
asks for "the distinct ways that the test failed". NOTES.md allows 12 complaints, but no owner would
call a line that says PASS a complaint.

**What it did:** it put both in one group, which names neither test and shows neither message. Seed
964836844 fails TestCart, and 1395768737 fails TestLogin. The verdict isn't affected.

    Failure 1: exit code 1, in 8 runs
      | --- PASS: TestParseError (0.00s)
      | === RUN   TestReadError
      | --- PASS: TestReadError (0.00s)
      … eight more such lines …
      | FAIL
      Seeds: 964836844 1395768737 …

### For the owner to decide

I saw each of these. All but the first and the last are named in README.md or NOTES.md.

- **A second `--excuse` silently replaces the first.** With `--excuse 'address already in use' --excuse
  'connection refused'`, three runs that printed the first text made the test unacceptable.
- **A harmless line with the text excuses every real failure.** A test that always printed "address
  already in use, trying another port", and lost a job in one run of five, was called acceptable, with
  14 runs excused. Nothing shows what those runs printed.
- **Ten excuses can go in a moment, or by chance.** A test that gave up at once used them in 25 ms. With
  half of the runs excused, a healthy test was cut short at run 1,538, with no verdict.
- **A color code inside the text keeps a run from being excused.** The report takes the codes out, so it
  shows the very text of `--excuse` as the failure.
- **A run that prints the text and then hangs is a failure.** So a test that waits for a server whose
  port was taken isn't helped by `--excuse`.
- **HTTP 404 and HTTP 500 are one group,** which shows only the first.
- **A test that kills its parent leaves its processes running,** even after flaky has exited.
- **Ctrl-C loses the report of `flaky measure … 2>&1 | tee log`,** since it ends `tee` too. That's a
  closed pipe and no bug, but rule 8 promises a report, and README.md doesn't warn of it.

## 2027-01-07, at de59d02

The code is the same as in the review above, so its two bugs stand. I looked elsewhere, with the built
program:
- What a run inherits, against a plain run, with a terminal and without: variables, limits, descriptors,
  its process group, and signals that were ignored or blocked.
- Odd paths for the program, `--in`, `PATH` and `TMPDIR`: relative, through links, and not in UTF-8.
- Odd rates and time limits, and arguments that look like flaky's own options.
- Runs that close their output, stop themselves, signal their parent, wait for an orphan, or leave a
  daemon on their port. Also runs that print without end, among healthy ones on 16 jobs.
- The program removed during a measurement, a restart after SIGKILL, and 149,786 runs (105 s, 13 MB).
- Failures from Java, Rust, Python's unittest, Node, AddressSanitizer, and Go's panics and timeouts.

I didn't try mounts, slow or full disks, or another user's files. I found two more bugs.

### Bug 3: flaky makes a steady test flaky, as the length of its folder's name is random

Build this with `go test -c -o s.test`. Keep the test's name, since its length matters.

    package s
    import ("net"; "testing")
    func TestServerAnswersPingsOverItsUnixSocket(t *testing.T) {
        l, err := net.Listen("unix", t.TempDir()+"/server.sock")
        if err != nil { t.Fatal(err) }
        l.Close()
    }

Then run, with `TMPDIR` unset:

    flaky measure --acceptable 1% --unacceptable 5% --budget 500 ./s.test

**The right answer** is acceptable. The test passed 1,000 times in 1,000 by itself, and as often with a
fresh `TMPDIR` from `mktemp -d` for each run. No owner would want flaky to cause the flakiness that it
reports.

**What it did:** it said unacceptable in 10 measurements of 10. In a longer one, 311 runs of 1,000
failed. `replay` of one failure's seed passed 12 times and failed 8.

    Verdict: unacceptable
    Runs: 10 counted, 7 passed, 3 failed (30%)
    Failure 1: exit code 1, in 3 runs
      | s_test.go:5: listen unix $FLAKY_DIR/TestServerAnswersPingsOverItsUnixSocket1792569411/001/server.sock: bind: invalid argument

A socket's path can have 107 bytes. `FLAKY_DIR` had from 38 to 42 in 998 runs, where `mktemp -d` gives 19.
So a test fails by chance if its path is within a few bytes of the limit, and always if it's a little
longer. A Python test with a fixed path below `TMPDIR` failed 188 runs of 200. The report hides the
length, as it prints `$FLAKY_DIR`.

### Bug 4: a stack trace of a dozen frames hides the failure, and merges different ones

Compile this with `javac Shop.java`. A failure prints only about 15 lines, and the first names it.

    import java.util.List;
    public class Shop {
      static void check(int n) {
        if (n == 0) throw new AssertionError("cart total is wrong");
        if (n == 1) throw new IllegalStateException("login was refused");
      }
      public static void main(String[] args) {
        int seed = Integer.parseInt(System.getenv("FLAKY_SEED"));
        List.of(List.of(seed)).stream().flatMap(List::stream).map(s -> s % 4).forEach(Shop::check);
      }
    }

Then run:

    flaky measure --acceptable 30% --unacceptable 40% --budget 20 --in . java Shop

**The right answer** has two groups, each with its exception. SPEC.md asks for "the distinct ways that the
test failed". NOTES.md allows 12 complaints, but these two differ in their type, message and line, and no
owner would call them the same. Unlike bug 2, this needs no passing test and no verbose output.

**What it did:** it gave one group, which shows neither exception. Seed 263983828 has the wrong total,
and 2041511097 the refused login. The verdict isn't affected.

    Failure 1: exit code 1, in 7 runs
      | at java.base/java.util.stream.ForEachOps$ForEachOp$OfRef.accept(ForEachOps.java:183)
      … ten more frames of java.base …
      | at Shop.main(Shop.java:9)
      Seeds: 2041511097 378826509 263983828 …

Go's timeouts go wrong too. I left an `httptest` server with one connection open, and let either of two
tests hang under `-test.timeout 300ms`. The 18 failures fell into five groups, of which two mixed both
tests. None said "timed out" or named a test.

### For the owner to decide

I saw each of these. The last four follow from rules in README.md or NOTES.md, which don't warn of them.

- **A test behind `setsid` always passes.** A script that ends with `exec setsid sh -c 'exit 1'` exits with
  1 when a script calls it, as in CI. flaky called it acceptable, 73 of 73. A run leads its own process
  group, as at a shell's prompt, so `setsid` doesn't wait. Python's `os.setsid()` fails in a run too.
- **A run doesn't get the descriptors above 2.** A test that writes to `3>log` was called unacceptable,
  and an argument such as `<(…)` names no file.
- **Go ignores a go.mod in the run's folder,** since that's also `TMPDIR`. So a healthy
  `sh -c 'cp -r /project/. . && go test -count=1 .'` was unacceptable, with "go.mod file not found".
- **The shell's `${seed}` is replaced too, with no way to escape it.** With seed 959895545,
  `sh -c 'for seed in 1 2 3; do echo "${seed}"; done'` printed 59895545 three times.
- **One taken port can end a measurement on several jobs.** With `--jobs 8`, `--excuse`, and a nuisance
  only for `FLAKY_JOB` 3, all ten tries of the place went to job 3. It stopped at 2 runs, with no verdict.
- **A Rust panic's message is left out** unless it has a word such as "error", as it's on a line of its
  own. "cart total is wrong" and "login was refused", from one helper, were one group that showed neither.

A random word in the complaint also costs time, as NOTES.md allows. Each failure is then a new group and
waits 200 ms, so 600 quick runs with 241 failures took 50 s, of which about 2 were work.
