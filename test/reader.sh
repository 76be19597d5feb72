#!/bin/sh
# Replays a test into a reader that stops reading for a while, as a pager does.
set -eu
. "$(dirname "$0")/helpers.sh"

# Takes the reader and the test as shell lines. Saves flaky's messages and exit code in err.
replay_into() {
  { "$PROGRAM" replay --seed 1 --timeout 2s sh -c "$2" || echo "code $?." >&2; } 2> err | sh -c "$1" > out
}

replay_into 'sleep 3; cat' 'seq 100000'
expect_text err 'code 2.'
