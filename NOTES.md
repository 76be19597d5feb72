# Notes

## Open questions about the spec
None.

## Rules that must always hold
1. It stops at the first run that crosses a decision boundary, and never goes over my budget. It
   says undecided only if the budget ended first.
2. A verdict is wrong no more often than I allowed. A test that never failed is never called
   unacceptable, and a failure never earns it the verdict acceptable.
3. A run that hangs counts as a failure.
4. A run that I interrupt doesn't count at all.
5. The passes and the failure groups add up to the counted runs, and each failure's seed is in its
   group.
6. Every run gets an empty folder and a seed that no other run had, and none of its files or
   processes are left for the next with its job number.
7. A run that I interrupt with Ctrl-C never counts, whatever it tries with the terminal.
8. However often I press Ctrl-C, I get the report of the runs so far.
9. A run's result doesn't depend on whether I started flaky from a terminal.
10. Given the same results in starting order, the verdict and the counted runs are the same for any
    `--jobs`.
11. No more than `--jobs` runs are going at once, and no two of those share a job number.
12. However a measurement ends, short of SIGKILL, every run that it started is cleared up.
13. An excused run changes no verdict, group or streak.
14. A run that printed none of my `--excuse` texts is never excused. Without that option, none is.
15. Failures whose complaints aren't alike never share a group, however many they have.

README.md's limits give five exceptions that the owner has accepted: a test that opens the terminal by
its own name, to rules 7 and 9; a report that's piped to `tee`, to rule 8; a disk that stops answering,
to rules 8 and 12; and signals that can't be caught and folders too large to remove in time, to rule 12.

## Other rules
- Results are counted in the order that the runs started. A run is going until it's been cleared up,
  and then another starts with its job number, even if earlier ones are still going.
- No run starts beyond the budget, or once a verdict is sure to come before it, however the unfinished
  runs end.
- At a verdict, the runs still going are stopped together, as at Ctrl-C. That isn't a failure. After an
  interruption, the report counts only the runs before the first unfinished one.
- A run that failed by itself after the last counted one is listed below the groups, in starting order.
  That includes one whose time ran out before the verdict, and that was still being ended.
- Clearing up after one run never ends or fails another.
- The boundaries are the likelihood ratios `1/alpha` and `beta`, and not Wald's, which can be wrong
  more often than the user allowed.
- The evidence is a sum of rounded logarithms. A ratio within one part in 10^12 of a boundary counts as
  reaching it, so that exact ties decide, and each run can add an error of about 10^-16. Rules 1 and 2
  hold to that precision: with `--acceptable 0` and `--unacceptable 0.000001%`, a test that never
  fails is accepted after 299,573,225 runs, which is one too few.
- Streaks never change the verdict. The report warns that it's less sure.
- Two failures are the same if they ended the same way and printed the same complaints, apart from
  numbers, punctuation, temporary names and what looks like an id. A random name with no digit can
  split a group. A group shows only its first run, and grouping never affects the verdict.
- A test that sends SIGKILL to its parent, the process that tracks the run, has failed. What it started
  keeps running, as an exception to rule 6.
- A rate has at most nine decimal places as a fraction. A bare `1` is refused, since it may mean 1%.
- The budget is at most a billion, because seeds don't repeat.
- Reaching a boundary exactly counts as crossing it, even on the budget's last run.
- A hung run gets SIGTERM, and SIGKILL two seconds later. It has failed, however it then exits. A run
  that stops itself with SIGTTIN or SIGTTOU has hung at once.
- On a terminal, `ps` shows a second process, "flaky (no terminal)", which does the work. Signals are
  meant for the first. `stty tostop` doesn't hold back the output of either.
- SIGINT, SIGTERM, SIGHUP and SIGQUIT interrupt the program, which reports and then ends by that
  signal, within 30 s. A signal that only the test gets is a failure.
- Any other signal that can be caught and would end it, such as SIGUSR1, SIGALRM or SIGXCPU, interrupts
  it too, even if it started out ignored. But nothing then ends the program at 30 s if it's stuck.
- A shutdown may reach the test first. So the program waits 200 ms for its own signal after a run that
  ends by one of those four, brings a verdict, fails in a way that no counted run has, or is a replay.
  Other jobs go on meanwhile. It doesn't wait after other runs, so as an exception to rule 4, one that
  answers a shutdown with an ordinary result can be in the counts of a report that has no verdict, or
  among the failures that weren't counted.
- A run during which the program was suspended, as by Ctrl-Z, is interrupted. Once it has ended, another
  takes its place in the order, except in `replay`, which says so and exits with 2.
- With several jobs, a write to standard error that blocks for a tenth of the time limit, as after
  Ctrl-S, counts as a suspension.
- A test that can't be started isn't a failure. No later run starts, and the earlier ones finish and
  are reported. One of those that was suspended is still replaced. If they bring a verdict it stands,
  and otherwise the exit code is 2.
- A run that exits with a code other than 0, or is killed by a signal, is excused if the text of
  any `--excuse` is in the last MiB of its output. One that hangs hasn't given up, so rule 3 holds for it.
- Each text is compared byte for byte with standard output and standard error, joined in the order that
  they were written. Color codes aren't taken out. It may begin with a dash, and can't be empty.
- An excused run uses none of the budget. A fresh one takes its place in the order, if that place can
  still be counted.
- A place in which ten runs were excused, by whichever texts, is treated as a test that can't be started.
  So if no run was counted or failed, there's only the message, and no report.
- A run that's interrupted or suspended isn't excused, whatever it printed. It neither adds to its
  place's ten nor starts them again.
- Each excused run goes to standard error at once, with its place and its seed. The report gives only
  their number, which includes any after the last counted run.
- A run that exits with 0 passes even if it left processes running. They get half a second to finish, or
  a tenth of the time limit if that's less, and what they print meanwhile is the run's output.
- A run is still going during that wait. So it has hung if its time limit comes then, and an interruption
  or a verdict stops it with no result.
- After SIGKILL there's no report. The run's processes end, but its folder stays.
  So does anything that can't be removed, or not within 20 s of an interruption, with a message.
- A run's folder is named "tmp" and 11 random digits. Its path has links resolved, unless that would make
  it longer. It's always absolute, so with a relative `TMPDIR` it's longer than one from `mktemp -d`.
- Folders that a run has locked are unlocked, so that they can be removed. A disk that it left mounted
  is left alone, but in a bind mount from the same disk, the owner may regain access to locked folders.
- In `replay`, the time that a run waits for its output to be read counts toward its limit. If it then
  times out, and one such wait took a tenth of the limit, there's no result, and the exit code is 2.
- A run's input is empty. It gets the user's variables, except those that begin with `STET_`.
- A relative program path starts from the user's folder, and so does a relative folder of PATH when the
  program is looked up. Relative paths in the arguments start from the run's.
- Complaints are the last line of output, and lines with a word such as "error" or a source file and
  line number. All those in the last MiB are compared, by the first 40 words of each.
- Unless it's the last, a line isn't a complaint if it begins with `=== RUN`, `=== PAUSE`, `=== CONT`,
  `--- PASS` or `ok `, or ends with `... ok`. Colors and the space around it are taken off first, and a tab
  counts as a space.
- Complaints in one run that are alike count as one, which is shown where the last of them was. A group
  with more than 12 shows the first six and the last six, and says how many are between them.
- Failures are streaky if the one-sided exact runs test gives p <= 0.05. If no order of the results
  could have, the report says that it can't tell.
- Each failure and its seed go to standard error at once, with the run's place in the order. A terminal
  also gets a status line, and "flaky: stopping..." at any interruption. With several jobs, the status
  line says how many runs are going.
