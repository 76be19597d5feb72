#!/bin/sh
# Runs the built program on a lot of output, and for a lot of runs.
set -eu
. "$(dirname "$0")/helpers.sh"

# A gigabyte of output isn't kept. As it ends, the test reads the peak memory of the process that
# does the work, which is above the one that tracks the run.
expect_exit 3 measure --budget 1 sh -c '
    yes "still working" | head -n 75000000
    grep VmHWM "/proc/$(sed -n "s/^PPid:\s*//p" /proc/$PPID/status)/status" > "$HERE/peak"
    echo "error: gave up"
    exit 1'
expect_text out '| error: gave up'
[ "$(tr -cd 0-9 < peak)" -lt 100000 ] || fail "it took too much memory: $(cat peak)"

# Nearly a MiB of different complaints is compared in full, and the first alone tells two failures apart.
expect_exit 3 "$PROGRAM" measure --acceptable 40% --unacceptable 60% --budget 3 sh -c '
    if mkdir "$HERE/once" 2> /dev/null; then echo "error: cart"; else echo "error: login"; fi
    seq -f a.c:%.0f 100000
    exit 1'
expect_text out 'Failure 1: exit code 1, in 2 runs'
expect_text out '  | error: cart'
expect_text out '  | error: login'
expect_text out '  (99,989 more complaints)'

# No descriptor leaks from one run to the next, and every failure's seed is reported.
ulimit -n 64
expect_exit 3 "$PROGRAM" measure --acceptable 50% --unacceptable 50.001% --budget 2000 \
  sh -c 'exit $((FLAKY_SEED % 3))'
passes=$(sed -n 's/^Runs: 2000 counted, \([0-9]*\) passed.*/\1/p' out)
seeds=$(sed -n 's/^  Seeds: //p' out | wc -w)
[ $((passes + seeds)) = 2000 ] || fail "$passes passes and $seeds seeds don't add up to 2000"
[ "$(grep -c '^Failure' out)" = 2 ] || fail "expected two ways of failing"
expect_no_folders_left
