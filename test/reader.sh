#!/bin/sh
# Replays a test into a reader that stops reading for a while, as a pager does.
set -eu
. "$(dirname "$0")/helpers.sh"

# Takes the reader and the test as shell lines. Saves flaky's messages and exit code in err.
replay_into() {
  { "$PROGRAM" replay --seed 1 --timeout 2s sh -c "$2" || echo "code $?." >&2; } 2> err | sh -c "$1" > out
}

# A run that ran out of time behind its reader gets no result, whether the reader came back after
# the limit, or too late for the rest of the run.
replay_into 'sleep 3; cat' 'seq 100000'
expect_text err 'code 2.'
expect_text err 'waited for its output to be read'
replay_into 'sleep 1.5; cat' 'seq 100000; sleep 1'
expect_text err 'code 2.'

# One that ends in time keeps its result, and all of its output.
replay_into 'sleep 0.5; wc -l' 'seq 100000; exit 5'
expect_text err 'failed: exit code 5'
expect_text out 100000

# A hang is still a hang, if the reader didn't hold it up.
replay_into 'sleep 3; cat' 'echo stuck; sleep 30'
expect_text err 'failed: hung'
expect_text out stuck

expect_no_folders_left
