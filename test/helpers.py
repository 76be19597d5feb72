# Helpers for the Python scripts in this folder. Those run in an empty folder, with the built tool in
# $PROGRAM.
import os
import signal
import subprocess
import time
from pathlib import Path

PROGRAM = os.environ["PROGRAM"]


def wait_until(condition):
    deadline = time.monotonic() + 20
    while not condition():
        assert time.monotonic() < deadline, "gave up waiting"
        time.sleep(0.01)


def is_running(pid):
    return Path("/proc", str(pid).strip()).exists()


def restore_signals():
    # Whatever started this script may have ignored some of these, and a child would inherit that.
    for name in "INT", "QUIT", "HUP", "TSTP", "TTIN", "TTOU", "PIPE":
        signal.signal(signal.Signals["SIG" + name], signal.SIG_DFL)


class Workspace:
    """A folder to start the program in, which is $HERE. The runs' own folders go in `scratch`."""

    def __init__(self, name="."):
        self.here = Path(name).resolve()
        self.scratch = self.here / "scratch"
        self.scratch.mkdir(parents=True)
        self.variables = {"HERE": str(self.here), "TMPDIR": str(self.scratch)}

    def start(self, options, *command, stderr=subprocess.PIPE, **variables):
        """Starts the program on the test `command`. The options are split at spaces."""
        return subprocess.Popen(
            [PROGRAM, *options.split(), *command],
            cwd=self.here,
            env={**os.environ, **self.variables, **variables},
            stdout=subprocess.PIPE,
            stderr=stderr,
            text=True,
            preexec_fn=restore_signals,
        )

    def finish(self, process, timeout=20):
        """Returns what the program printed on each stream, once it has ended and cleared up."""
        try:
            printed = process.communicate(timeout=timeout)
        finally:
            process.kill()
        self.expect_no_folders_left()
        return printed

    def expect_no_folders_left(self):
        assert not list(self.scratch.iterdir()), "a run's folder was left"
