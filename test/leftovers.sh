#!/bin/sh
# Runs tests that exit while something that they started is still running.
set -eu
. "$(dirname "$0")/helpers.sh"

busy='address already in use'
logging='exec > >(while IFS= read -r line; do sleep 0.05; echo "log: $line"; done) 2>&1'

# What a script logs through a helper is shown, and excuses it.
expect_exit 1 "$PROGRAM" replay --seed 20 bash -c "$logging; echo 'bind: $busy'; exit 1"
[ "$(cat out)" = "log: bind: $busy" ] || fail "the output was: $(cat out)"
expect_exit 0 strict 50% --budget 5 --in . --excuse "$busy" bash -c "$logging; if mkdir once; then echo 'bind: $busy'; exit 1; fi"
expect_text out 'Runs: 5 counted, 5 passed, 0 failed'
expect_text out '  Excused, so not counted: 1 run.'
expect_text err 'run 1 was excused, with seed'

# So does what it logs through tee, on a busy machine.
expect_exit 3 strict 0.1% --budget 200 --jobs 32 \
  --excuse "$busy" bash -c "exec > >(tee test.log) 2>&1; ((FLAKY_SEED % 8)) || { echo '$busy'; exit 1; }"
expect_text out 'Runs: 200 counted, 200 passed, 0 failed'

# What never finishes is killed before the next run, and doesn't use up a short time limit.
expect_exit 0 strict 50% --budget 5 --in . --timeout 500ms sh -c '
  if [ -s pid ] && kill -0 "$(cat pid)" 2> /dev/null; then exit 1; fi; sleep 60 & echo $! > pid'
expect_text out 'Runs: 5 counted, 5 passed, 0 failed'
expect_gone pid

expect_no_folders_left
