#!/bin/sh
# Looks at the path of a real run's folder.
set -eu
. "$(dirname "$0")/helpers.sh"

# Each is new and private, and its path has the same length in every run and in a replay.
expect_exit 0 strict 10% --budget 100 --in . sh -c '
  name=${FLAKY_DIR##*/}; echo ${#FLAKY_DIR} >> lengths; echo "$FLAKY_DIR" >> paths
  [ ${#name} -le 14 ] && [ "$(stat -c %a "$FLAKY_DIR")" = 700 ]'
expect_text out 'Runs: 29 counted, 29 passed, 0 failed'
expect_exit 0 "$PROGRAM" replay --seed 7 --in . sh -c '
  echo ${#FLAKY_DIR} >> lengths; sort -u lengths | wc -l; sort -u paths | wc -l'
[ "$(xargs < out)" = '1 29' ] || fail "the lengths and paths numbered $(xargs < out)"

# A socket that just fits below a folder from mktemp fits below a run's, even if TMPDIR is a link to
# a longer path. A socket's path can have 107 bytes.
short=$(TMPDIR=/tmp mktemp -d)
trap 'rm -r "$short"' EXIT
ln -s "$PWD/scratch" "$short/link"
for TMPDIR in "$short" "$short/link"; do
  theirs=$(mktemp -u -d)
  expect_exit 0 strict 10% --budget 100 --in . python3 -S -c '
import _socket, os, sys
_socket.socket(_socket.AF_UNIX).bind(os.environ["TMPDIR"] + "/" + "s" * int(sys.argv[1]))' $((106 - ${#theirs}))
  expect_exit 0 "$PROGRAM" replay --seed 7 sh -c '[ "$PWD" = "$FLAKY_DIR" ]'
done

expect_no_folders_left
