#!/bin/sh
# Measures real processes.
set -eu
. "$(dirname "$0")/helpers.sh"

# Every run starts in an empty folder, with a seed of its own. The program's path is relative.
cat > fresh <<'END'
#!/bin/sh
set -e
[ -z "$(ls -A)" ]
[ "$PWD" = "$FLAKY_DIR" ]
[ "$PWD" = "$TMPDIR" ]
[ "$1" = "--seed=$FLAKY_SEED" ]
[ "$FLAKY_JOB" = 1 ]
mkdir -p deep/er
ln -s "$HERE" deep/link
echo "$FLAKY_SEED" >> "$HERE/seeds"
END
chmod +x fresh
expect_exit 0 measure --budget 100 ./fresh '--seed={seed}'
[ "$(sort -u seeds | wc -l)" = 73 ] || fail "expected 73 different seeds"

# It gets its arguments as they were given, even empty ones, apart from {seed}.
expect_exit 0 "$PROGRAM" replay --seed 7 sh -c 'printf "[%s]" "$@"' test '' 'a b' '' '{seed}-{seed}' '$HOME'
[ "$(cat out)" = '[][a b][][7-7][$HOME]' ] || fail "the arguments were $(cat out)"
expect_exit 0 strict 50% --budget 9 \
  sh -c '[ $# = 2 ] && [ -z "$1" ] && [ "$2" = "a b" ]' test '' 'a b'
expect_text out '5 counted, 5 passed'

# A relative folder in PATH starts from the user's folder too.
mkdir bin
printf '#!/bin/sh\necho mine\nexit 1\n' > bin/test
chmod +x bin/test
expect_exit 1 env PATH="bin:$PATH" "$PROGRAM" measure --acceptable 0 --unacceptable 50% --budget 9 test a

# With --in, it starts there, and still has an empty folder.
expect_exit 3 measure --budget 2 --in . sh -c '[ -f fresh ] && mkdir "$TMPDIR/once"'
expect_text out '2 counted, 2 passed'
ln -s /usr linked
expect_exit 0 "$PROGRAM" replay --seed 1 --in linked test -d bin

# It gets the user's variables, except Stet's and those that flaky sets, and none of their input.
echo typed | expect_exit 0 env MINE=kept STET_MINE=dropped FLAKY_SEED=9 FLAKY_JOB=9 \
  "$PROGRAM" replay --seed 1 sh -c 'echo "$MINE, ${STET_MINE-unset}, $FLAKY_SEED, $FLAKY_JOB, [$(cat)]"'
expect_text out 'kept, unset, 1, 1, []'

# TMPDIR may be a relative path, and a link.
ln -s scratch linked-scratch
expect_exit 0 env TMPDIR=linked-scratch "$PROGRAM" replay --seed 1 sh -c '[ -d "$TMPDIR" ]'

# A hang is a failure, even if it ignores SIGTERM, or answers it with exit code 0.
expect_exit 1 measure --budget 9 --timeout 1s sh -c 'trap "" TERM; echo $$ >> "$HERE/pids"; sleep 30'
expect_text out 'hung, in 2 runs'
expect_exit 1 measure --budget 9 --timeout 1s sh -c 'trap "exit 0" TERM; sleep 30 & wait'
expect_text out 'hung, in 2 runs'
expect_exit 1 measure --budget 9 --timeout 1s sh -c 'kill -STOP $$'
expect_text out 'hung, in 2 runs'
expect_exit 1 measure --budget 9 --timeout 1s sh -c 'kill -TTIN $$'
expect_text out 'hung, in 2 runs'

# It has time to clean up after SIGTERM.
expect_exit 1 "$PROGRAM" replay --seed 1 --timeout 1s \
  sh -c 'trap "sleep 0.5; echo cleaned up; exit 0" TERM; sleep 30 & wait'
expect_text out 'cleaned up'
expect_text err 'failed: hung'

# What a run leaves running is killed, even in another session, and doesn't make it hang or fail.
expect_exit 3 measure --budget 3 --timeout 20s sh -c 'setsid sleep 30 & echo $! >> "$HERE/pids"'
expect_text out '3 counted, 3 passed'
expect_gone pids

# The next run finds neither that process nor the folder, and that's so after a hang too.
: > earlier
expect_exit 1 measure --budget 9 --timeout 2s sh -c '
  while read -r pid folder; do
    if kill -0 "$pid" 2> /dev/null || [ -e "$folder" ]; then exit 9; fi
  done < "$HERE/earlier"
  setsid sleep 30 &
  echo "$! $FLAKY_DIR" >> "$HERE/earlier"
  case $(wc -l < "$HERE/earlier") in 1) exit 0 ;; 2) wait ;; *) exit 5 ;; esac'
expect_text out '3 counted, 1 passed'
expect_text out 'hung, in 1 run'
expect_text out 'exit code 5, in 1 run'

# A run may crash, kill its own group, remove its folder or read its input.
expect_exit 1 measure --budget 9 sh -c 'kill -SEGV $$'
expect_text out 'killed by SIGSEGV, in 2 runs'
expect_exit 1 measure --budget 9 sh -c 'kill -KILL 0'
expect_text out 'killed by SIGKILL, in 2 runs'
expect_exit 3 measure --budget 2 sh -c 'cat && rm -r "$FLAKY_DIR"'
expect_text out '2 counted, 2 passed'

# Folders that a run has locked are removed too, and nothing that it linked to is changed. Root has
# to give up its right to ignore permissions, or this would show nothing.
as_ordinary=
if [ "$(id -u)" = 0 ] && setpriv --bounding-set -dac_override true 2> /dev/null; then
  as_ordinary='setpriv --bounding-set -dac_override,-dac_read_search'
fi
mkdir -m 555 outside
expect_exit 0 $as_ordinary "$PROGRAM" replay --seed 1 \
  sh -c 'mkdir -p a/b && touch a/b/c && ln -s "$HERE/outside" a/link && chmod 0 a/b a .'
expect_no_folders_left

# That holds when the run is cut short too, here because its output can't be shown.
expect_exit 2 sh -c 'exec "$@" > /dev/full' sh $as_ordinary "$PROGRAM" replay --seed 1 \
  sh -c 'mkdir a && touch a/b && chmod 0 a && echo locked && sleep 30'
expect_no_folders_left

# If a run swaps its folder for a link, that's reported and left alone.
expect_exit 0 "$PROGRAM" replay --seed 1 sh -c 'rmdir "$FLAKY_DIR" && ln -s "$HERE/outside" "$FLAKY_DIR"'
expect_text err "couldn't remove"
rm scratch/*
[ "$(stat -c %a outside)" = 555 ] || fail "a link was followed"

# Failures that differ only in their folder and their numbers are one group.
expect_exit 1 measure --budget 9 sh -c 'echo "error: $(mktemp) is locked by $$" >&2; exit 7'
expect_text out 'exit code 7, in 2 runs'

# A test that fails for odd seeds fails again by the report's command, as a shell reads it.
expect_exit 1 measure --budget 900 --beta 0.0001% --timeout 90.5s --in . \
  sh -c 'echo "it'\''s $0"; [ -f fresh ] && exit $(($0 % 2 * 5))' '{seed}'
seed=$(sed -n 's/^  Seeds: \([0-9]*\).*/\1/p' out | head -n 1)
expect_exit 1 eval "$(sed -n 's/^  flaky replay/"$PROGRAM" replay/p' out)"
expect_text out "it's $seed"
expect_text err 'failed: exit code 5'

# That command runs the same test in the same place, whatever a shell would make of their names.
latin1=$(printf 'caf\351')
flaky() { "$PROGRAM" "$@"; }
for name in 'my tests' "it's" '$HOME' '~' '*' '-x' 'a;b' 'a\b' '"' "$(printf 'a\nb')" "$latin1"; do
  mkdir "./$name"
  printf '#!/bin/sh\npwd -P\nprintf "[%%s]" "$@"\nexit 5\n' > "./$name/check"
  chmod +x "./$name/check"
  expect_exit 1 strict 50% --budget 9 --in="$name" \
    "./$name/check" '' "$name"
  expect_exit 1 eval "$(LC_ALL=C sed '1,/^To try a seed again/d' out)"
  [ "$(cat out)" = "$(printf '%s\n[][%s]' "$(pwd -P)/$name" "$name")" ] || fail "$name: $(cat out err)"
done

# It has the arguments' own bytes.
expect_exit 1 measure --budget 9 false "$latin1"
LC_ALL=C expect_text out "$latin1"

expect_exit 2 measure --budget 9 ./absent
expect_text err 'no such file or folder'
expect_exit 2 measure --budget 9 --in absent true
expect_text err "can't run true in absent"

expect_no_folders_left
