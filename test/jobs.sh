#!/bin/sh
# Measures several real processes at once.
set -eu
. "$(dirname "$0")/helpers.sh"

# No run starts that a verdict is sure to come before, and those that do have their own numbers.
expect_exit 0 strict 50% --budget 100 --in . --jobs 8 sh -c 'echo $FLAKY_JOB >> started; sleep 1'
expect_text out 'Runs: 5 counted, 5 passed, 0 failed'
expect_text out '  Measured with --jobs 8.'
[ "$(sort started | xargs)" = '1 2 3 4 5' ] || fail "the jobs were $(xargs < started)"

# Nor does one start beyond the budget.
expect_exit 3 measure --budget 3 --jobs 8 --in . sh -c '
  echo >> three; until [ $(wc -l < three) -ge 3 ]; do sleep 0.05; done; sleep 0.3; [ $(wc -l < three) = 3 ]'
expect_text out '3 counted, 3 passed'

# A number is reused only once its last run has been cleared up.
expect_exit 0 strict 10% --budget 100 --jobs 3 --in . sh -ec '
  [ $FLAKY_JOB -ge 1 ]; [ $FLAKY_JOB -le 3 ]; mkdir busy$FLAKY_JOB
  [ ! -e "$(cat last$FLAKY_JOB)" ]; echo "$FLAKY_DIR" > last$FLAKY_JOB
  sleep 0.1; rmdir busy$FLAKY_JOB'
expect_text out '29 counted, 29 passed'

# Runs go on starting while the first is still going.
: > ended
expect_exit 0 strict 10% --budget 100 --jobs 2 --timeout 20s \
  --in . sh -c 'if mkdir first; then until [ $(wc -l < ended) = 28 ]; do sleep 0.05; done; else echo >> ended; fi'
expect_text out '29 counted, 29 passed'

# The sixth run starts, since the fifth might fail. It's stopped at the verdict, and hasn't failed.
expect_exit 0 "$PROGRAM" measure --acceptable 1% --unacceptable 50% --budget 100 --jobs 2 --in . sh -c '
  n=1; until mkdir run$n; do n=$((n + 1)); done
  case $n in 1) sleep 0.5 ;; [2-5]) sleep 1 ;; *) setsid sleep 60 & echo $$ $! > pids; wait; exit 1 ;; esac'
expect_text out '5 counted, 5 passed'
if grep -qi 'seed' out err; then fail "a stopped run has failed: $(cat out err)"; fi
expect_gone pids

# Clearing up after one run leaves the others their files and their processes.
expect_exit 0 strict 50% --budget 100 --jobs 2 --timeout 20s sh -ec '
  [ -z "$(ls -A)" ]; touch mine; sleep 60 & sleep 0.$((FLAKY_JOB * 3)) & wait $!; [ "$(ls -A)" = mine ]'
expect_text out '5 counted, 5 passed'

expect_exit 2 strict 50% --budget 100 --in . --jobs 257 true
expect_text err 'jobs'

# The most jobs can all be going at once. Each run waits for the last one to start.
expect_exit 3 strict 0.1% --budget 256 --jobs 256 --timeout 40s \
  --in . sh -c 'echo $FLAKY_JOB >> all; until [ $(wc -l < all) = 256 ]; do sleep 1; done'
expect_text out '256 counted, 256 passed'
[ "$(sort -n all)" = "$(seq 256)" ] || fail "the jobs were $(xargs < all)"
expect_no_folders_left

# With too few descriptors for them all, a run can't be started, and the others are still cleared up.
for limit in $(seq 200 211); do
  (ulimit -n "$limit"; expect_exit 2 measure --budget 900 --beta 0.0001% --jobs 256 sh -c 'mkdir a; sleep 0.3')
  expect_text err 'too many files are open'
  expect_no_folders_left
done
