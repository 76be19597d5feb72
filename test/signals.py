#!/usr/bin/env python3
# Interrupts the built program with real signals, while a real test is running.
import os
import signal
import time

from helpers import Workspace, is_running, wait_until

# The first run passes. The second starts a daemon, notes both process ids and hangs. Others pass.
TEST = """
mkdir "$HERE/first" 2> /dev/null && exit 0
mkdir "$HERE/second" 2> /dev/null || exit 0
trap "$ON_TERM" TERM
setsid sleep 60 &
echo $$ $! > "$HERE/new" && mv "$HERE/new" "$HERE/pids"
exec sleep 60
"""


class Measurement(Workspace):
    """A copy of the program that's in its second run."""

    def __init__(self, name, timeout="50s", on_term="-"):
        super().__init__(name)
        options = f"measure --acceptable 1% --unacceptable 5% --budget 3 --timeout {timeout}"
        self.process = self.start(options, "sh", "-c", TEST, ON_TERM=on_term)
        wait_until((self.here / "pids").exists)
        self.pids = [int(pid) for pid in (self.here / "pids").read_text().split()]

    def has_processes(self):
        return any(is_running(pid) for pid in self.pids)

    def expect_end(self, code, runs):
        report, errors = self.finish(self.process)
        assert self.process.returncode == code, (self.process.returncode, report, errors)
        assert report.count(f"Runs: {runs} counted, {runs} passed, 0 failed") == 1, report
        assert not self.has_processes()


for name in "INT", "TERM", "HUP", "USR1", "ALRM", "PROF", "RTMIN":
    number = signal.Signals["SIG" + name]
    measurement = Measurement(number.name)
    measurement.process.send_signal(number)
    measurement.expect_end(-number, runs=1)

# More of SIGINT changes nothing, while a run that ignores SIGTERM is being stopped.
measurement = Measurement("repeated", on_term="")
while measurement.process.poll() is None:
    measurement.process.send_signal(signal.SIGINT)
    time.sleep(0.01)
measurement.expect_end(-signal.SIGINT, runs=1)

# Among quick runs, SIGINT comes at every stage of one. It brings the report and nothing else.
for attempt in range(60):
    workspace = Workspace(f"quick-{attempt}")
    started = workspace.here / "started"
    options = "measure --acceptable 50% --unacceptable 50.001% --budget 100000"
    process = workspace.start(options, "touch", started)
    wait_until(started.exists)
    process.send_signal(signal.SIGINT)
    report, errors = workspace.finish(process)
    assert (process.returncode, errors) == (-signal.SIGINT, ""), (process.returncode, errors)
    assert report.startswith("Verdict: none") and " 0 failed\n" in report, report

# A shutdown may reach the test first.
measurement = Measurement("shutdown")
os.kill(measurement.pids[0], signal.SIGTERM)
time.sleep(0.02)
measurement.process.terminate()
measurement.expect_end(-signal.SIGTERM, runs=1)

# A run whose time ran out while the program was suspended is replaced by another.
measurement = Measurement("suspended", timeout="3s")
measurement.process.send_signal(signal.SIGSTOP)
time.sleep(3.5)
measurement.process.send_signal(signal.SIGCONT)
measurement.expect_end(3, runs=3)

# Even SIGKILL leaves no processes.
measurement = Measurement("killed")
measurement.process.kill()
measurement.process.wait()
wait_until(lambda: not measurement.has_processes())

# With the most jobs, every run is stopped and cleared up in the time that one takes.
workspace = Workspace("many")
pids = workspace.here / "pids"
pids.touch()
options = "measure --acceptable 0 --unacceptable 0.1% --budget 999 --jobs 256"
test = f"trap '' TERM; mkdir a; setsid sleep 60 & echo $$ $! >> '{pids}'; wait"
process = workspace.start(options, "sh", "-c", test)
wait_until(lambda: len(pids.read_text().split()) == 2 * 256)
process.send_signal(signal.SIGINT)
report, _ = workspace.finish(process)
assert process.returncode == -signal.SIGINT and "Runs: 0 counted" in report, report
assert "Seed" not in report, report
assert not any(is_running(pid) for pid in pids.read_text().split())
