#!/usr/bin/env python3
"""Whatever a test leaves running gets its time to finish and no more, and changes no result."""
import itertools
import os
import re
import subprocess
import time
from pathlib import Path

PROGRAM = os.environ["PROGRAM"]
scratch = Path("scratch").resolve()
scratch.mkdir()

# Ways to leave a command running.
WAYS = [
    "sh -c '{}' &",
    "(sh -c '{}' &)",
    "setsid sh -c '{}' &",
    "sh -c '{}' >&2 &",
    "sh -c '{}' | cat | cat &",
    "exec 3> >(cat; sh -c '{}'); exec 3>&-",
    "exec > >(tee log); sh -c '{}' &",
]

# Ways for the test itself to end, and what flaky says of each.
ENDINGS = [
    ("exit 0", "passed"),
    ("exit 4", "failed: exit code 4"),
    ("kill -KILL $$", "failed: killed by SIGKILL"),
]


def flaky(*arguments):
    ran = subprocess.run(
        [PROGRAM, *arguments],
        env={**os.environ, "TMPDIR": str(scratch), "HERE": os.getcwd()},
        capture_output=True,
        text=True,
        timeout=50,
    )
    assert not list(scratch.iterdir()), "a run's folder was left"
    return ran


def replay(script, timeout="5m"):
    ran = flaky("replay", "--seed", "1", "--timeout", timeout, "bash", "-c", script)

    # Only a development build, which the scripts get, has Stet's own note on killed leftovers.
    return ran.stdout, re.sub(r"^Exec: a child started with group: :tree exited.*\n", "", ran.stderr)


# What's printed meanwhile is kept, the folder is still there, and the helper's exit code is ignored.
for way, (ending, result) in itertools.product(WAYS, ENDINGS):
    script = way.format('sleep 0.05; touch "$FLAKY_DIR/file" && echo late; exit 9') + f"\n{ending}"
    got = replay(script)
    assert got == ("late\n", f"flaky: {result}\n"), (script, got)

# One that takes longer than half a second, or a tenth of the limit, is killed.
for way, (timeout, seconds) in itertools.product(WAYS, [("5m", 2), ("2s", 0.49)]):
    helper = f'echo $$ > "$HERE/pid"; trap "" TERM; sleep {seconds}; echo too late'
    script = way.format(helper) + '\nuntil [ -s "$HERE/pid" ]; do sleep 0.01; done'
    got = replay(script, timeout)
    assert got == ("", "flaky: passed\n"), (script, got)
    assert not Path("/proc", Path("pid").read_text().strip()).exists(), script
    Path("pid").unlink()

# A run doesn't wait if it leaves nothing running, or once that has finished. Waiting would take 20 s.
for script in ["true", "sleep 0.01 &"]:
    started = time.monotonic()
    ran = flaky("measure", "--acceptable=1%", "--unacceptable=5%", "--budget=40", "sh", "-c", script)
    assert "40 counted, 40 passed" in ran.stdout, ran
    assert time.monotonic() - started < 15, script
