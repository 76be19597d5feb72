#!/usr/bin/env python3
# Types at an interactive shell on a real terminal, which runs the built program.
import os
import pty
import select
import signal
import termios
import time
from contextlib import contextmanager

from helpers import Workspace, is_running, restore_signals
from terminal_uses import USES

PROMPT = "ready> "
MEASURE = '"$PROGRAM" measure --acceptable 1% --unacceptable 5% --budget 3 --timeout 50s'
STRICT = '"$PROGRAM" measure --acceptable 0 --unacceptable 50% --budget 9'
REPLAY = '"$PROGRAM" replay --seed 1'

# Every run passes, except the one whose number is in the file `hold`. That waits for its exit code
# to appear in the file `code`. At SIGTERM it takes a while to clean up.
CHECK = """#!/bin/sh
cd "$HERE"
echo >> runs
[ "$(wc -l < runs)" = "$(cat hold)" ] || exit 0
trap 'sleep 0.5; touch cleaned; exit 0' TERM
echo $$ > new && mv new pid
until [ -s code ]; do sleep 0.02; done
echo last words
exit "$(cat code)"
"""


class Shell(Workspace):
    def __init__(self, name):
        super().__init__(name)
        (self.here / "check").write_text(CHECK)
        (self.here / "check").chmod(0o755)
        self.screen = ""
        self.pid, self.terminal = pty.fork()
        if self.pid == 0:
            restore_signals()
            os.chdir(self.here)
            variables = {name: os.environ[name] for name in ("PATH", "PROGRAM")}
            variables.update(self.variables, PS1=PROMPT)
            os.execve("/bin/sh", ["sh", "-i"], variables)

    def wait_until(self, condition):
        deadline = time.monotonic() + 20
        while not condition():
            assert time.monotonic() < deadline, f"gave up waiting, with this shown:\n{self.screen}"
            if self.terminal is None:
                time.sleep(0.01)
            elif select.select([self.terminal], [], [], 0.01)[0]:
                self.screen += os.read(self.terminal, 4096).decode(errors="replace")

    def press(self, keys):
        self.screen = ""
        os.write(self.terminal, keys.encode())

    def wait_for_prompt(self):
        """Returns what has been shown since the last keys."""
        self.wait_until(lambda: PROMPT in self.screen)
        return self.screen

    def enter(self, keys):
        self.press(keys)
        return self.wait_for_prompt()

    def start_check(self, command, held_run):
        (self.here / "hold").write_text(str(held_run))
        self.press(f"{command} ./check\n")
        self.wait_until((self.here / "pid").exists)

    def is_held_run_gone(self):
        return not is_running((self.here / "pid").read_text())

    def runs_started(self):
        return (self.here / "runs").read_text().count("\n")

    def expect_exit_code(self, code):
        expect_text(self.enter('echo "code $?."\n'), f"code {code}.")

    def expect_silence(self):
        assert not select.select([self.terminal], [], [], 1)[0], os.read(self.terminal, 4096)

    def hang_up(self):
        if self.terminal is not None:
            os.close(self.terminal)
            self.terminal = None
            os.waitpid(self.pid, 0)


@contextmanager
def new_shell(name):
    shell = Shell(name)
    try:
        shell.wait_for_prompt()
        shell.enter("ulimit -c 0\n")
        yield shell
        shell.expect_no_folders_left()
    finally:
        shell.hang_up()


def expect_text(screen, text):
    assert text in screen, f"expected {text!r} in:\n{screen}"


# Ctrl-C and Ctrl-\ end the runs. The one in progress gets time to clean up, and doesn't count.
for key, number in ("\x03", signal.SIGINT), ("\x1c", signal.SIGQUIT):
    with new_shell(number.name) as shell:
        shell.start_check(MEASURE, held_run=2)
        report = shell.enter(key)
        expect_text(report, "\r\x1b[KVerdict: none")
        expect_text(report, "Runs: 1 counted, 1 passed, 0 failed")
        shell.expect_exit_code(128 + number)
        assert (shell.here / "cleaned").exists() and shell.is_held_run_gone()
        assert shell.runs_started() == 2

# It says so before the run has cleaned up, and a second Ctrl-C changes nothing.
with new_shell("twice") as shell:
    (shell.here / "check").write_text(CHECK.replace("sleep 0.5", "sleep 1.5"))
    shell.start_check(MEASURE, held_run=3)
    shell.press("\x03")
    shell.wait_until(lambda: "flaky: stopping...\r\n" in shell.screen)
    assert not (shell.here / "cleaned").exists()
    time.sleep(0.5)
    os.write(shell.terminal, b"\x03")
    report = shell.wait_for_prompt()
    assert report.count("stopping") == report.count("Runs: 2 counted, 2 passed") == 1, report
    shell.expect_exit_code(128 + signal.SIGINT)
    assert (shell.here / "cleaned").exists()

# Nor does Ctrl-C that's held down, from before the run is stopped until after the report.
with new_shell("held-down") as shell:
    shell.start_check(f"> report {MEASURE}", held_run=2)
    shell.wait_until(lambda: os.write(shell.terminal, b"\x03") and PROMPT in shell.screen)
    assert (shell.here / "report").read_text().count("Runs: 1 counted, 1 passed, 0 failed") == 1
    assert (shell.here / "cleaned").exists() and shell.is_held_run_gone()

# Closing the terminal does the same.
with new_shell("closed") as shell:
    shell.start_check(f"> report {MEASURE}", held_run=2)
    shell.hang_up()
    shell.wait_until(lambda: "Runs:" in (shell.here / "report").read_text())
    expect_text((shell.here / "report").read_text(), "Runs: 1 counted, 1 passed, 0 failed")
    assert (shell.here / "cleaned").exists() and shell.is_held_run_gone()

# Unless it's under nohup.
with new_shell("nohup") as shell:
    shell.start_check(f"> report nohup {MEASURE}", held_run=2)
    shell.hang_up()
    time.sleep(0.5)
    (shell.here / "code").write_text("0")
    shell.wait_until(lambda: "Runs:" in (shell.here / "report").read_text())
    expect_text((shell.here / "report").read_text(), "Runs: 3 counted, 3 passed, 0 failed")

# A run that ends during Ctrl-Z is replaced by another, whether it passed or failed.
for code in 0, 1:
    with new_shell(f"suspended-{code}") as shell:
        shell.start_check(MEASURE, held_run=2)
        expect_text(shell.enter("\x1a"), "Stopped")
        (shell.here / "code").write_text(str(code))
        shell.expect_silence()
        assert shell.runs_started() == 2
        report = shell.enter("fg\n")
        expect_text(report, "a run was suspended")
        expect_text(report, "Runs: 3 counted, 3 passed, 0 failed")
        shell.expect_exit_code(3)
        assert shell.runs_started() == 4

# With several jobs, nothing starts or is shown during Ctrl-Z, and each run that was going is replaced.
with new_shell("suspended-jobs") as shell:
    waits = 'echo >> "$HERE/runs"; until [ -s "$HERE/code" ]; do sleep 0.02; done'
    (shell.here / "runs").touch()
    shell.press(f"{MEASURE} --jobs 2 sh -c '{waits}'\n")
    shell.wait_until(lambda: shell.runs_started() == 2 and "2 going" in shell.screen)
    expect_text(shell.enter("\x1a"), "Stopped")
    (shell.here / "code").write_text("0")
    shell.expect_silence()
    assert shell.runs_started() == 2
    report = shell.enter("fg\n")
    expect_text(report, "Runs: 3 counted, 3 passed, 0 failed")
    assert report.count("a run was suspended") == 2 and shell.runs_started() == 5, report

# A replay that's suspended gets no result, and its output waits.
with new_shell("suspended-replay") as shell:
    shell.start_check(REPLAY, held_run=1)
    expect_text(shell.enter("\x1a"), "Stopped")
    (shell.here / "code").write_text("1")
    shell.expect_silence()
    expect_text(shell.enter("fg\n"), "last words\r\nflaky: interrupted")
    shell.expect_exit_code(2)

# A suspended measurement can be killed, and still reports.
with new_shell("suspended-killed") as shell:
    shell.start_check(MEASURE, held_run=2)
    expect_text(shell.enter("\x1a"), "Stopped")
    expect_text(shell.enter("kill %1; fg\n"), "Runs: 1 counted, 1 passed, 0 failed")
    shell.expect_exit_code(128 + signal.SIGTERM)

# A run that reads the terminal or sets its modes can't open it, and is judged as any other is.
for name in "reads", "sets-modes":
    with new_shell(name) as shell:
        modes = termios.tcgetattr(shell.terminal)
        report = shell.enter(f"{MEASURE} sh -c '{USES[name][0]}'\n")
        expect_text(report, "Failure 1: exit code 2, in 2 runs")
        shell.expect_exit_code(1)
        assert termios.tcgetattr(shell.terminal) == modes

# A run's input is empty, and isn't the terminal.
with new_shell("input") as shell:
    expect_text(shell.enter(f"{MEASURE} cat\n"), "Runs: 3 counted, 3 passed, 0 failed")

# Ctrl-C interrupts a run whatever it has tried with the terminal, which is left as it was.
for kind, command, ending in (
    ("measure", STRICT, "Runs: 0 counted, 0 passed, 0 failed"),
    ("replay", REPLAY, "flaky: interrupted"),
):
    for name, (use, _) in USES.items():
        with new_shell(f"{kind}-{name}") as shell:
            modes = termios.tcgetattr(shell.terminal)
            (shell.here / "check").write_text(f'#!/bin/sh\n{use}\necho $$ > "$HERE/pid"\nsleep 30')
            shell.start_check(command, held_run=1)
            expect_text(shell.enter("\x03"), ending)
            shell.expect_exit_code(128 + signal.SIGINT)
            assert termios.tcgetattr(shell.terminal) == modes

# An interactive shell is a healthy test.
with new_shell("interactive") as shell:
    expect_text(shell.enter(f"{STRICT} bash --norc -ic true\n"), "Runs: 5 counted, 5 passed")
    shell.expect_exit_code(0)
