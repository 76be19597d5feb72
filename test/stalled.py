#!/usr/bin/env python3
# Measures several runs at once, with a standard error that's full or closed.
import fcntl
import os
import time

from helpers import Workspace, is_running

OPTIONS = "measure --acceptable 40% --unacceptable 60% --budget 2 --jobs 2 --timeout 3s --in ."
workspace = Workspace()

# Noting one run's failure blocks for longer than the time limit. The other run is healthy, but
# prints too much to end meanwhile.
reader, writer = os.pipe()
size = fcntl.fcntl(writer, fcntl.F_SETPIPE_SZ, 4096)
os.write(writer, b"." * size)
test = "mkdir failed && exit 5; sleep 1; seq 100000"
process = workspace.start(OPTIONS, "sh", "-c", test, stderr=writer)
time.sleep(4)
os.close(writer)
while os.read(reader, size):
    pass
report, _ = workspace.finish(process)
assert "Runs: 2 counted, 1 passed, 1 failed" in report and "hung" not in report, report

# If nobody will ever read that note, the other run is still cleared up.
reader, writer = os.pipe()
os.close(reader)
test = "if mkdir first; then echo $$ > pid; exec sleep 30; fi; until [ -s pid ]; do :; done; exit 5"
process = workspace.start(OPTIONS, "sh", "-c", test, stderr=writer)
report, _ = workspace.finish(process)
assert "Runs: " in report, report
assert not is_running((workspace.here / "pid").read_text())
