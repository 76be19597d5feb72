#!/bin/sh
# Tries the edges of the command line and of the report, with real processes.
set -eu
. "$(dirname "$0")/helpers.sh"

# Rates may be fractions or percentages, and the report names the risk that was given.
expect_exit 0 "$PROGRAM" measure --acceptable 0.1 --unacceptable 0.5 --alpha 0.1% --beta 0.2 --budget 99 true
expect_output 'Verdict: acceptable' \
  '  A test that fails 50% or more of its runs gets this verdict at most 20% of the time.' \
  'Runs: 3 counted, 3 passed, 0 failed' "Streaks: can't tell, with no failures"

# A bare 1 is no rate.
expect_exit 2 strict 1 --budget 9 true
expect_text err 'must be a rate'
expect_output

# Reaching a boundary exactly decides, even on the budget's last run.
expect_exit 0 strict 50% --beta 25% --budget 2 true
expect_output 'Verdict: acceptable' \
  '  A test that fails 50% or more of its runs gets this verdict at most 25% of the time.' \
  'Runs: 2 counted, 2 passed, 0 failed' "Streaks: can't tell, with no failures"

# The options end at the program, so this budget is one run short.
expect_exit 3 strict 50% --budget 4 \
  sh -c '[ "$*" = "--budget 9 -h" ]' test --budget 9 -h
expect_output 'Verdict: undecided, as the budget ended first' \
  '  It would take 1 more pass in a row to be acceptable.' \
  'Runs: 4 counted, 4 passed, 0 failed' "Streaks: can't tell, with no failures"

# A replay with the highest seed gets an empty folder and no input, and shows what's printed late.
printf '#!/bin/sh\necho >> n\n[ $(wc -l < n) -lt 2 ] || rm check\n' > check
echo typed | expect_exit 0 "$PROGRAM" replay --seed 2147483647 --in . sh -c '
  chmod +x check; [ "$TMPDIR" = "$FLAKY_DIR" ] && echo "$FLAKY_SEED [$(ls -A "$TMPDIR")] [$(cat)]"
  (sleep 0.05; echo late; exit 9) &'
expect_output '2147483647 [] []' late
expect_text err passed

# That program removes itself in its second run, and the runs so far are reported.
expect_exit 2 strict 50% --budget 9 --in . ./check
expect_output 'Verdict: none, as the runs were cut short' \
  '  It would take 3 more passes in a row to be acceptable.' \
  'Runs: 2 counted, 2 passed, 0 failed' "Streaks: can't tell, with no failures"
expect_text err "can't run ./check"

expect_no_folders_left
