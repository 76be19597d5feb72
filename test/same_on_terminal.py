#!/usr/bin/env python3
# Checks that the built program gives the same results on a terminal as it does without one.
import os
import select
import subprocess
import termios
from concurrent.futures import ThreadPoolExecutor
from pathlib import Path

from helpers import PROGRAM, Workspace
from terminal_uses import USES

workspace = Workspace()


def result_of(command, has_terminal, folder="."):
    """Returns the exit code and the output, and checks that the terminal was left alone."""
    screen, terminal = os.openpty()
    modes = termios.tcgetattr(terminal)
    ran = subprocess.run(
        ["setsid", "--wait", *(["--ctty"] if has_terminal else []), *command],
        cwd=folder,
        env={**os.environ, **workspace.variables},
        stdin=terminal if has_terminal else subprocess.DEVNULL,
        stdout=subprocess.PIPE,
        stderr=subprocess.STDOUT,
    )
    assert termios.tcgetattr(terminal) == modes, command
    assert not select.select([screen], [], [], 0)[0], (command, os.read(screen, 4096))
    os.close(screen)
    os.close(terminal)
    return ran.returncode, ran.stdout


def expect_either_way(command, code, text):
    without, on_terminal = result_of(command, False), result_of(command, True)
    assert without[0] == code and text.encode() in without[1], (command, without)
    assert on_terminal == without, (command, on_terminal, without)
    workspace.expect_no_folders_left()


replay = [PROGRAM, "replay", "--seed", "7", "--timeout", "20s"]

# Whatever a run tries with the terminal, it finds none, and is judged by its exit code.
for use, code in USES.values():
    ending = f"failed: exit code {code}" if code else "passed"
    expect_either_way([*replay, "sh", "-c", use], min(code, 1), f"flaky: {ending}\n")

LOOKS = "if (: < /dev/tty) 2> /dev/null; then echo terminal; else echo none; fi; wc -c"
expect_either_way([*replay, "sh", "-c", LOOKS], 0, "none\n0\n")

# Its ending has the same name.
KILLED = "echo before; kill -USR1 $$"
expect_either_way([*replay, "sh", "-c", KILLED], 1, "before\nflaky: failed: killed by SIGUSR1\n")
expect_either_way([*replay, "./no-such-test"], 2, "no-such-test: no such file or folder")

# It gets the same variables, limits, signals and descriptors.
SURROUNDINGS = """
env | grep -vF "$FLAKY_DIR" | sort; cat /proc/self/limits; umask; ls /proc/self/fd
grep -E '^(SigBlk|SigIgn|NoNewPrivs)' /proc/self/status
"""
expect_either_way([*replay, "sh", "-c", SURROUNDINGS], 0, "FLAKY_SEED=7")
expect_either_way(["sh", "-c", '"$@" --in /dev/fd/3 pwd 3< /usr', "sh", *replay], 0, "/usr\n")


def run_script_on_terminal(name):
    os.mkdir(name)
    code, output = result_of([Path(__file__).resolve().with_name(name)], True, folder=name)
    assert code == 0, f"{name}: {output.decode(errors='replace')}"


# All that these scripts check holds on a terminal too.
with ThreadPoolExecutor() as pool:
    list(pool.map(run_script_on_terminal, ["run.sh", "reader.sh", "signals.py"]))
