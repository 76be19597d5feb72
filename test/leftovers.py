#!/usr/bin/env python3
"""Whatever a test leaves running gets its time to finish and no more, and changes no result."""
import itertools
import re
import time

from helpers import Workspace, is_running

workspace = Workspace()
pid_file = workspace.here / "pid"

# Ways to leave a command running.
WAYS = [
    "sh -c '{}' &",
    "(sh -c '{}' &)",
    "setsid sh -c '{}' &",
    "sh -c '{}' >&2 &",
    "sh -c '{}' | cat | cat &",
    "exec 3> >(cat; sh -c '{}'); exec 3>&-",
    "exec > >(tee log); sh -c '{}' &",
]

# Ways for the test itself to end, and what flaky says of each.
ENDINGS = [
    ("exit 0", "passed"),
    ("exit 4", "failed: exit code 4"),
    ("kill -KILL $$", "failed: killed by SIGKILL"),
]


def flaky(options, *command):
    """Returns the exit code, and what was printed on each stream."""
    process = workspace.start(options, *command)
    output, errors = workspace.finish(process, timeout=50)
    return process.returncode, output, errors


def replay(script, timeout="5m"):
    _, output, errors = flaky(f"replay --seed 1 --timeout {timeout}", "bash", "-c", script)

    # Only a development build, which the scripts get, has Stet's own note on killed leftovers.
    return output, re.sub(r"^Exec: a child started with group: :tree exited.*\n", "", errors)


# What's printed meanwhile is kept, the folder is still there, and the helper's exit code is ignored.
for way, (ending, result) in itertools.product(WAYS, ENDINGS):
    script = way.format('sleep 0.05; touch "$FLAKY_DIR/file" && echo late; exit 9') + f"\n{ending}"
    got = replay(script)
    assert got == ("late\n", f"flaky: {result}\n"), (script, got)

# One that takes longer than half a second, or a tenth of the limit, is killed.
for way, (timeout, seconds) in itertools.product(WAYS, [("5m", 2), ("2s", 0.49)]):
    helper = f'echo $$ > "$HERE/pid"; trap "" TERM; sleep {seconds}; echo too late'
    script = way.format(helper) + '\nuntil [ -s "$HERE/pid" ]; do sleep 0.01; done'
    got = replay(script, timeout)
    assert got == ("", "flaky: passed\n"), (script, got)
    assert not is_running(pid_file.read_text()), script
    pid_file.unlink()

# A run doesn't wait if it leaves nothing running, or once that has finished. Waiting would take 20 s.
for script in ["true", "sleep 0.01 &"]:
    started = time.monotonic()
    _, report, _ = flaky("measure --acceptable=1% --unacceptable=5% --budget=40", "sh", "-c", script)
    assert "40 counted, 40 passed" in report, report
    assert time.monotonic() - started < 15, script

BUSY = "address already in use"
LOGGING = 'exec > >(while IFS= read -r line; do sleep 0.05; echo "log: $line"; done) 2>&1'

# One failure decides, and so do five passes.
STRICT = "measure --acceptable 0 --unacceptable 50% --budget 5 --in ."

# What a script logs through a helper is shown, and excuses it.
code, output, _ = flaky("replay --seed 20", "bash", "-c", f"{LOGGING}; echo 'bind: {BUSY}'; exit 1")
assert (code, output) == (1, f"log: bind: {BUSY}\n"), (code, output)
script = f"{LOGGING}; if mkdir once; then echo 'bind: {BUSY}'; exit 1; fi"
code, report, errors = flaky(STRICT, "--excuse", BUSY, "bash", "-c", script)
assert code == 0 and "Runs: 5 counted, 5 passed, 0 failed" in report, (code, report)
assert "  Excused, so not counted: 1 run." in report, report
assert "run 1 was excused, with seed" in errors, errors

# What it logs through tee excuses it too, on a busy machine.
options = "measure --acceptable 0 --unacceptable 0.1% --budget 200 --jobs 32"
script = f"exec > >(tee test.log) 2>&1; ((FLAKY_SEED % 8)) || {{ echo '{BUSY}'; exit 1; }}"
code, report, _ = flaky(options, "--excuse", BUSY, "bash", "-c", script)
assert code == 3 and "Runs: 200 counted, 200 passed, 0 failed" in report, (code, report)

# What never finishes is killed before the next run, and doesn't use up a short time limit.
script = 'if [ -s pid ] && kill -0 "$(cat pid)" 2> /dev/null; then exit 1; fi; sleep 60 & echo $! > pid'
code, report, _ = flaky(f"{STRICT} --timeout 500ms", "sh", "-c", script)
assert code == 0 and "Runs: 5 counted, 5 passed, 0 failed" in report, (code, report)
assert not is_running(pid_file.read_text())
