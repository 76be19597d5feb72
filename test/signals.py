#!/usr/bin/env python3
# Interrupts the built program with real signals, while a real test is running.
import os
import signal
import subprocess
import time
from pathlib import Path

# The first run passes. The second starts a daemon, notes both process ids and hangs. Others pass.
TEST = """
mkdir "$HERE/first" 2> /dev/null && exit 0
mkdir "$HERE/second" 2> /dev/null || exit 0
trap "$ON_TERM" TERM
setsid sleep 60 &
echo $$ $! > "$HERE/new" && mv "$HERE/new" "$HERE/pids"
exec sleep 60
"""


def wait_until(condition):
    deadline = time.monotonic() + 20
    while not condition():
        assert time.monotonic() < deadline, "gave up waiting"
        time.sleep(0.01)


def restore_signals():
    # A shell ignores these for a background command, and the program would inherit that.
    for number in signal.SIGINT, signal.SIGQUIT, signal.SIGHUP:
        signal.signal(number, signal.SIG_DFL)


class Measurement:
    """A copy of the program that's in its second run."""

    def __init__(self, name, timeout="50s", on_term="-"):
        here = Path(name).resolve()
        self.scratch = here / "scratch"
        self.scratch.mkdir(parents=True)
        options = f"measure --acceptable 1% --unacceptable 5% --budget 3 --timeout {timeout}"
        self.process = subprocess.Popen(
            [os.environ["PROGRAM"], *options.split(), "sh", "-c", TEST],
            env={**os.environ, "HERE": str(here), "TMPDIR": str(self.scratch), "ON_TERM": on_term},
            stdout=subprocess.PIPE,
            text=True,
            preexec_fn=restore_signals,
        )
        wait_until((here / "pids").exists)
        self.pids = [int(pid) for pid in (here / "pids").read_text().split()]

    def has_processes(self):
        return any(Path(f"/proc/{pid}").exists() for pid in self.pids)

    def expect_end(self, code, runs):
        report, _ = self.process.communicate(timeout=20)
        assert self.process.returncode == code, (self.process.returncode, report)
        assert report.count(f"Runs: {runs} counted, {runs} passed, 0 failed") == 1, report
        assert not self.has_processes()
        assert not list(self.scratch.iterdir())


for name in "INT", "TERM", "HUP", "USR1", "ALRM", "PROF", "RTMIN":
    number = signal.Signals["SIG" + name]
    measurement = Measurement(number.name)
    measurement.process.send_signal(number)
    measurement.expect_end(-number, runs=1)

# More of SIGINT changes nothing, while a run that ignores SIGTERM is being stopped.
measurement = Measurement("repeated", on_term="")
while measurement.process.poll() is None:
    measurement.process.send_signal(signal.SIGINT)
    time.sleep(0.01)
measurement.expect_end(-signal.SIGINT, runs=1)

# Among quick runs, SIGINT comes at every stage of one. It brings the report and nothing else.
for attempt in range(60):
    started = Path(f"started-{attempt}").resolve()
    options = "measure --acceptable 50% --unacceptable 50.001% --budget 100000"
    process = subprocess.Popen(
        [os.environ["PROGRAM"], *options.split(), "touch", started],
        stdout=subprocess.PIPE,
        stderr=subprocess.PIPE,
        text=True,
        preexec_fn=restore_signals,
    )
    wait_until(started.exists)
    process.send_signal(signal.SIGINT)
    report, errors = process.communicate(timeout=20)
    assert (process.returncode, errors) == (-signal.SIGINT, ""), (process.returncode, errors)
    assert report.startswith("Verdict: none") and " 0 failed\n" in report, report

# A shutdown may reach the test first.
measurement = Measurement("shutdown")
os.kill(measurement.pids[0], signal.SIGTERM)
time.sleep(0.02)
measurement.process.terminate()
measurement.expect_end(-signal.SIGTERM, runs=1)

# A run whose time ran out while the program was suspended is replaced by another.
measurement = Measurement("suspended", timeout="3s")
measurement.process.send_signal(signal.SIGSTOP)
time.sleep(3.5)
measurement.process.send_signal(signal.SIGCONT)
measurement.expect_end(3, runs=3)

# Even SIGKILL leaves no processes.
measurement = Measurement("killed")
measurement.process.kill()
measurement.process.wait()
wait_until(lambda: not measurement.has_processes())

# With the most jobs, every run is stopped and cleared up in the time that one takes.
scratch, pids = Path("many").resolve(), Path("many-pids").resolve()
scratch.mkdir()
pids.touch()
options = "measure --acceptable 0 --unacceptable 0.1% --budget 999 --jobs 256"
test = f"trap '' TERM; mkdir a; setsid sleep 60 & echo $$ $! >> '{pids}'; wait"
process = subprocess.Popen(
    [os.environ["PROGRAM"], *options.split(), "sh", "-c", test],
    env={**os.environ, "TMPDIR": str(scratch)},
    stdout=subprocess.PIPE,
    text=True,
    preexec_fn=restore_signals,
)
wait_until(lambda: len(pids.read_text().split()) == 2 * 256)
process.send_signal(signal.SIGINT)
report, _ = process.communicate(timeout=20)
assert process.returncode == -signal.SIGINT and "Runs: 0 counted" in report, report
assert "Seed" not in report, report
assert not any(Path("/proc", pid).exists() for pid in pids.read_text().split())
assert not list(scratch.iterdir())
