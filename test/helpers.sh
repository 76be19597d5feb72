# Helpers for the scripts in this folder. Those run in an empty folder, with the built tool in $PROGRAM.

mkdir scratch
export TMPDIR="$PWD/scratch" HERE="$PWD"

fail() {
  echo "$*"
  exit 1
}

# Runs a command, saves what it prints in the files out and err, and checks its exit code.
expect_exit() {
  expected_code=$1
  shift
  code=0
  "$@" > out 2> err || code=$?
  [ "$code" = "$expected_code" ] || fail "$*: exit code $code, not $expected_code: $(cat out err)"
}

expect_text() {
  grep -qF -- "$2" "$1" || fail "expected '$2' in $1, but got: $(cat "$1")"
}

# Takes every line that the file out should have.
expect_output() {
  for line in "$@"; do printf '%s\n' "$line"; done | cmp -s - out || fail "the output was: $(cat out)"
}

# Takes a file of process ids.
expect_gone() {
  for pid in $(cat "$1"); do
    if kill -0 "$pid" 2> /dev/null; then fail "process $pid is still there"; fi
  done
}

expect_no_folders_left() {
  [ -z "$(ls -A scratch)" ] || fail "left behind: $(ls -A scratch)"
}

# Takes the unacceptable rate, and then the other options. One failure decides, and so do five passes
# at 50%, or 29 at 10%.
strict() { "$PROGRAM" measure --acceptable 0 --unacceptable "$@"; }

# Two failures in a row decide, and so do 73 passes.
measure() {
  "$PROGRAM" measure --acceptable 1% --unacceptable 5% "$@"
}
