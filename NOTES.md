# Notes

## Open questions about the spec
None.

## Rules that must always hold
1. It stops at the first run that crosses a decision boundary, and never goes over my budget. It
   says undecided only if the budget ended first.
2. A verdict is wrong no more often than I allowed. A test that never failed is never called
   unacceptable, and a failure never earns it the verdict acceptable.
3. A run that hangs counts as a failure.
4. A run that I interrupt doesn't count at all, whatever it tries with the terminal.
5. The passes and the failure groups add up to the counted runs, and each failure's seed is in its
   group. Failures whose complaints aren't alike never share a group, however many they have.
6. Every run gets an empty folder and a seed that no other run had.
7. Every run is cleared up. None of its files or processes are left for the next run with its job
   number, or after the measurement, however that ends short of SIGKILL.
8. However often I press Ctrl-C, I get the report of the runs so far.
9. A run's result doesn't depend on whether I started flaky from a terminal.
10. Given the same results in starting order, the verdict and the counted runs are the same for any
    `--jobs`.
11. No more than `--jobs` runs are going at once, and no two of those share a job number.
12. An excused run changes no verdict, group or streak, and a run that printed none of my `--excuse`
    texts is never excused.

README.md's limits give five exceptions that the owner has accepted: a test that opens the terminal by
its own name, to rules 4 and 9; a report that's piped to `tee`, to rule 8; a disk that stops answering,
to rules 7 and 8; and signals that can't be caught and folders too large to remove in time, to rule 7.

## Other rules
### The verdict
- A rate has at most nine decimal places as a fraction, and a bare `1` is refused, since it may mean 1%.
  The budget is at most a billion, because seeds don't repeat.
- The boundaries are the likelihood ratios `1/alpha` and `beta`, and not Wald's, which can be wrong
  more often than the user allowed. Reaching one exactly decides, even on the budget's last run.
- The evidence is a sum of rounded logarithms. A ratio within one part in 10^12 of a boundary counts as
  reaching it, and each run can add an error of about 10^-16. Rules 1 and 2 hold to that precision:
  with `--acceptable 0` and `--unacceptable 0.000001%`, a test that never fails is accepted after
  299,573,225 runs, which is one too few.
- Failures are streaky if the one-sided exact runs test gives p <= 0.05. If no order of the results
  could have, the report says that it can't tell. Neither streaks nor groups change the verdict.
- A test that can't be started isn't a failure, and cuts the runs short as a place's tenth excuse does.
  An earlier run is still replaced if it has to be. If no run was counted or failed, there's only the
  message, and no report.

### A run
- A run gets the user's variables, except those that begin with `STET_`.
- A relative program path starts from the user's folder, and so does a relative folder of PATH when the
  program is looked up. Relative paths in the arguments start from the run's.
- A run's folder is named "tmp" and 11 random digits. Its path has links resolved, unless that would make
  it longer. It's always absolute, so with a relative `TMPDIR` it's longer than one from `mktemp -d`.
- A hung run gets SIGTERM, and SIGKILL two seconds later. It has failed, however it then exits. A run
  that stops itself with SIGTTIN or SIGTTOU has hung at once.
- A run is going until it's been cleared up, so an interruption or a verdict during the wait for what it
  left running stops it with no result. Its job then takes the next run, even if earlier ones are going.
- At a verdict, the runs still going are stopped together, and haven't failed. One whose time had already
  run out has, and is listed with the other failures after the last counted run, in starting order.
- Clearing up after one run never ends or fails another.
- Folders that a run has locked are unlocked, so that they can be removed. A disk that it left mounted
  is left alone, but in a bind mount from the same disk, the owner may regain access to locked folders.
  Whatever can't be removed stays, with a message.
- A test that sends SIGKILL to its parent, the process that tracks the run, has failed. What it started
  keeps running, as an exception to rule 7.

### Signals and the terminal
- SIGINT, SIGTERM, SIGHUP and SIGQUIT interrupt the program, which reports and then ends by that
  signal. A signal that only the test gets is a failure. SIGKILL still ends the runs' processes.
- Any other signal that can be caught and would end it, such as SIGUSR1, SIGALRM or SIGXCPU, interrupts
  it too, even if it started out ignored. But nothing then ends the program at 30 s if it's stuck.
- A shutdown may reach the test first. So the program waits 200 ms for its own signal after a run that
  ends by one of those four, brings a verdict, fails in a way that no counted run has, or is a replay.
  Other jobs go on meanwhile. It doesn't wait after other runs, so as an exception to rule 4, one that
  answers a shutdown with an ordinary result can be in the counts of a report that has no verdict, or
  among the failures that weren't counted.
- A run during which the program was suspended, as by Ctrl-Z, is interrupted. Once it has ended, another
  takes its place in the order, except in `replay`, which says so and exits with 2.
- With several jobs, a write to standard error that blocks for a tenth of the time limit, as after
  Ctrl-S, counts as a suspension. A replay that times out after one wait that long for its output to be
  read has no result, and exits with 2.
- On a terminal, `ps` shows a second process, "flaky (no terminal)", which does the work. Signals are
  meant for the first. `stty tostop` doesn't hold back the output of either.
- Each failure and its seed go to standard error at once, with the run's place in the order. A terminal
  also gets a status line, which with several jobs says how many runs are going. Only a terminal is told
  "flaky: stopping...".

### Excuses
- Each text is compared byte for byte with standard output and standard error, joined in the order that
  they were written. Color codes aren't taken out. It may begin with a dash, and can't be empty.
- An interrupted or suspended run neither adds to its place's ten excuses nor starts them again.
- The report's number of excused runs includes any after the last counted run.

### Complaints
- The last line of output is always a complaint. Another line isn't one if it begins with `=== RUN`,
  `=== PAUSE`, `=== CONT`, `--- PASS` or `ok `, or ends with `... ok`. Colors and the space around it are
  taken off first, and a tab counts as a space.
- Complaints are alike if their first 40 words are, apart from numbers, punctuation, temporary names and
  what looks like an id. So a random name with no digit can split a group.
- A group shows only its first run's complaints, and says how many it leaves out. Those that are alike
  count as one, which is shown where the last of them was.
