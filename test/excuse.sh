#!/bin/sh
# Excuses real processes.
set -eu
. "$(dirname "$0")/helpers.sh"

busy='address already in use'

# Takes the lines that come between the counts and the streaks.
expect_acceptable() {
  expect_output 'Verdict: acceptable' \
    '  A test that fails 50% or more of its runs gets this verdict at most 5% of the time.' \
    'Runs: 5 counted, 5 passed, 0 failed' "$@" "Streaks: can't tell, with no failures"
}

# An excused run uses none of the budget, and is noted with its place in the order.
: > n
expect_exit 0 strict 50% --budget 5 --in . --excuse "$busy" sh -c '
  echo $FLAKY_SEED >> n
  case $(wc -l < n) in 2 | 4) echo "bind: address already in use"; echo FAIL; exit 1 ;; esac'
expect_acceptable '  Excused, so not counted: 2 runs.'
expect_text err "flaky: run 3 was excused, with seed $(sed -n 4p n): exit code 1"
[ "$(wc -l < n)" = 7 ] || fail "expected 7 runs"

# A pass is a pass, whatever it printed.
expect_exit 0 strict 50% --budget 5 --in . --excuse "$busy" echo "$busy, so trying another"
expect_acceptable

# The text is no pattern, and may come in pieces, long before the end.
rm -rf once
expect_exit 0 strict 50% --budget 5 --in . --excuse '[port] in use?' sh -c '
  if mkdir once; then printf "[port] in"; sleep 0.2; echo " use?"; seq 5000; exit 4; fi'
expect_acceptable '  Excused, so not counted: 1 run.'
expect_text err 'run 1 was excused, with seed'

# It may begin with a dash, and at the very start of the last MiB.
rm -rf once
expect_exit 0 strict 50% --budget 5 --in . --excuse '--- busy' sh -c '
  if mkdir once 2> /dev/null; then
    head -c 3000000 /dev/zero; printf %s "--- busy"; head -c 1048568 /dev/zero; exit 1
  fi'
expect_acceptable '  Excused, so not counted: 1 run.'
expect_text err 'run 1 was excused, with seed'

# It needn't be UTF-8, and then only its own bytes match.
latin1=$(printf 'occup\351')
rm -rf once
expect_exit 0 strict 50% --budget 5 --in . --excuse "$latin1" sh -c 'if mkdir once; then echo "$0"; exit 1; fi' "$latin1"
expect_acceptable '  Excused, so not counted: 1 run.'
expect_exit 1 strict 50% --budget 5 --in . --excuse "$latin1" sh -c 'printf "occup\350"; exit 1'

# It may be on standard error, and the run may be killed.
rm -rf once
expect_exit 0 strict 50% --budget 5 --in . --excuse "$busy" --jobs 2 sh -c '
  if mkdir once; then echo "address already in use" >&2; kill -KILL $$; fi'
expect_acceptable '  Measured with --jobs 2.' '  Excused, so not counted: 1 run.'
expect_text err ': killed by SIGKILL'

# A hang is a failure, even if it prints the text and exits when it's told to stop.
expect_exit 1 strict 50% --budget 5 --in . --excuse "$busy" --timeout 1s sh -c '
  trap "echo address already in use; exit 1" TERM; echo address already in use; sleep 30 & wait'
expect_text out 'hung, in 1 run'

# Ten excuses only end the measurement if they're in one place.
: > n
expect_exit 0 strict 50% --budget 5 --in . --excuse "$busy" sh -c '
  echo >> n; n=$(wc -l < n); [ $n -gt 9 ] && [ $n != 11 ] || { echo "address already in use"; exit 3; }'
expect_acceptable '  Excused, so not counted: 10 runs.'
: > n
expect_exit 2 strict 50% --budget 50 --in . --excuse "$busy" sh -c '
  echo >> n; [ $(wc -l < n) -le 2 ] || { echo "address already in use"; exit 1; }'
expect_text out 'Verdict: none, as the runs were cut short'
expect_text out 'Runs: 2 counted, 2 passed, 0 failed'
expect_text out '  Excused, so not counted: 10 runs.'
expect_text err 'excused 10 times'

# If that's the first place, there's no report.
expect_exit 2 strict 50% --budget 5 --in . --excuse busy sh -c 'echo busy; exit 1'
expect_output
expect_text err 'no result for run 1, as it has been excused 10 times'

# Any of several texts excuses a run, and a place has ten excuses in all.
: > n
expect_exit 0 strict 50% --budget 5 --in . --excuse "$busy" --excuse 'connection refused' sh -c '
  echo >> n
  case $(wc -l < n) in
    2) echo "address already in use"; exit 1 ;;
    4) echo "connection refused"; exit 1 ;;
    6) echo "connection refused, address already in use"; exit 1 ;;
  esac'
expect_acceptable '  Excused, so not counted: 3 runs.'
expect_text err 'run 2 was excused, with seed'
: > n
expect_exit 2 strict 50% --budget 5 --in . --excuse "$busy" --excuse 'connection refused' sh -c '
  echo >> n; n=$(wc -l < n); [ $n -gt 2 ] || exit 0
  if [ $((n % 2)) = 0 ]; then echo "address already in use"; else echo "connection refused"; fi; exit 1'
expect_text out 'Runs: 2 counted, 2 passed, 0 failed'
expect_text out '  Excused, so not counted: 10 runs.'
expect_text err 'excused 10 times'

expect_exit 2 strict 50% --budget 5 --in . --excuse '' true
expect_text err '--excuse'
[ ! -s out ] || fail "an empty excuse got a report: $(cat out)"

# With the most jobs, the first run of each is excused, by a text that's nearly a MiB back.
expect_exit 3 strict 0.1% --budget 256 --jobs 256 --in . \
  --excuse "$busy" sh -c '
    if mkdir job$FLAKY_JOB; then echo "address already in use"; yes | head -c 1048000; exit 1; fi'
expect_text out '256 counted, 256 passed'
expect_text out '  Excused, so not counted: 256 runs.'
expect_no_folders_left
