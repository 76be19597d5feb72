# Reviews

## 2027-01-07, at d5fced8

I tried the built program with real processes:
- 60 random measurements with excuses and up to 64 jobs, against exact arithmetic. All agreed.
- An excuse at the edge of the last MiB, after 50 MB, across two lines and streams, and not in UTF-8.
- 256 jobs with tight time limits, 30,000 runs, too few descriptors, and flaky measuring flaky.
- Hangs behind `sh`, `make` and `timeout`, `kill 0`, a folder 5,000 deep, and one swapped for a link.
- Ctrl-C, Ctrl-Z, `bg`, `kill`, `nohup` and `disown` on a terminal, and full or closed streams.
- The output of Go's and Node's test runners, and of scripts that log through a helper.

I didn't try mounts, slow disks or another user's files. I found two bugs.

### Bug 1: a script that logs through a helper loses its last output, so it isn't excused

Save this as an executable `test.sh`. Its only failure is the nuisance.

    #!/bin/bash
    exec > >(while IFS= read -r line; do echo "$(date +%T) $line"; done) 2>&1
    sleep 0.05
    if (( FLAKY_SEED % 20 == 0 )); then echo "bind: address already in use"; exit 1; fi

Then run:

    flaky measure --acceptable 1% --unacceptable 5% --budget 500 \
      --excuse 'address already in use' ./test.sh

**The right answer** is acceptable, with 73 passes and a few runs excused. The ticket excuses a run
that gives up with the text in its output, and this one prints it before it exits.
`FLAKY_SEED=20 ./test.sh | cat` showed the line 20 times in 20.

**What it did:** it excused none, and exited with 1.

    Verdict: unacceptable
    Runs: 72 counted, 68 passed, 4 failed (5.56%)
    Failure 1: exit code 1, in 4 runs
      It printed nothing.

`flaky replay --seed 20 ./test.sh` showed the line 0 times in 20, so the output is lost without
`--excuse` too. README.md says that leftover processes are killed, but not that output goes with them.

The usual `exec > >(tee test.log) 2>&1` loses it by chance, which makes flaky itself flaky. With that
as the second line, and `% 5` for `% 20`, on four cores:

| `--jobs` | Measurements | With failures that "printed nothing" | Called unacceptable |
|-|-|-|-|
| 1 | 8 | 0 | 0 |
| 8 | 5 | 4 | 0 |
| 32 | 5 | 5 | 5 |

### Bug 2: passing tests with "Error" in their names merge different failures, and hide them

Build this with `go test -c -o g.test`:

    package g
    import ("os"; "strconv"; "testing")
    func seed() int { n, _ := strconv.Atoi(os.Getenv("FLAKY_SEED")); return n }
    func TestCart(t *testing.T)  { if seed()%4 == 0 { t.Fatal("cart total is wrong") } }
    func TestLogin(t *testing.T) { if seed()%4 == 1 { t.Fatal("login was refused") } }
    func TestParseError(t *testing.T) {}
    func TestReadError(t *testing.T)  {}
    func TestWriteError(t *testing.T) {}
    func TestDialError(t *testing.T)  {}
    func TestCloseError(t *testing.T) {}
    func TestOpenError(t *testing.T)  {}

Then run:

    flaky measure --acceptable 30% --unacceptable 40% --budget 20 ./g.test -test.v

**The right answer** has two groups, for TestCart and TestLogin, as it does without `-test.v`. SPEC.md
asks for "the distinct ways that the test failed". NOTES.md allows 12 complaints, but no owner would
call a line that says PASS a complaint.

**What it did:** it put both in one group, which names neither test and shows neither message. Seed
964836844 fails TestCart, and 1395768737 fails TestLogin. The verdict isn't affected.

    Failure 1: exit code 1, in 8 runs
      | --- PASS: TestParseError (0.00s)
      | === RUN   TestReadError
      | --- PASS: TestReadError (0.00s)
      … eight more such lines …
      | FAIL
      Seeds: 964836844 1395768737 …

### For the owner to decide

I saw each of these. All but the first and the last are named in README.md or NOTES.md.

- **A second `--excuse` silently replaces the first.** With `--excuse 'address already in use' --excuse
  'connection refused'`, three runs that printed the first text made the test unacceptable.
- **A harmless line with the text excuses every real failure.** A test that always printed "address
  already in use, trying another port", and lost a job in one run of five, was called acceptable, with
  14 runs excused. Nothing shows what those runs printed.
- **Ten excuses can go in a moment, or by chance.** A test that gave up at once used them in 25 ms. With
  half of the runs excused, a healthy test was cut short at run 1,538, with no verdict.
- **A color code inside the text keeps a run from being excused.** The report takes the codes out, so it
  shows the very text of `--excuse` as the failure.
- **A run that prints the text and then hangs is a failure.** So a test that waits for a server whose
  port was taken isn't helped by `--excuse`.
- **HTTP 404 and HTTP 500 are one group,** which shows only the first.
- **A test that kills its parent leaves its processes running,** even after flaky has exited.
- **Ctrl-C loses the report of `flaky measure … 2>&1 | tee log`,** since it ends `tee` too. That's a
  closed pipe and no bug, but rule 8 promises a report, and README.md doesn't warn of it.
