#!/usr/bin/env python3
# Measures several runs at once, with a standard error that's full or closed.
import fcntl
import os
import subprocess
import time
from pathlib import Path

scratch = Path("scratch").resolve()
scratch.mkdir()


def start(test, errors):
    options = "measure --acceptable 40% --unacceptable 60% --budget 2 --jobs 2 --timeout 3s --in ."
    return subprocess.Popen(
        [os.environ["PROGRAM"], *options.split(), "sh", "-c", test],
        env={**os.environ, "TMPDIR": str(scratch)},
        stdout=subprocess.PIPE,
        stderr=errors,
        text=True,
    )


# Noting one run's failure blocks for longer than the time limit. The other run is healthy, but
# prints too much to end meanwhile.
reader, writer = os.pipe()
size = fcntl.fcntl(writer, fcntl.F_SETPIPE_SZ, 4096)
os.write(writer, b"." * size)
process = start("mkdir failed && exit 5; sleep 1; seq 100000", writer)
time.sleep(4)
os.close(writer)
while os.read(reader, size):
    pass
report, _ = process.communicate(timeout=20)
assert "Runs: 2 counted, 1 passed, 1 failed" in report and "hung" not in report, report

# If nobody will ever read that note, the other run is still cleared up.
reader, writer = os.pipe()
os.close(reader)
process = start(
    "if mkdir first; then echo $$ > pid; exec sleep 30; fi; until [ -s pid ]; do :; done; exit 5",
    writer,
)
report, _ = process.communicate(timeout=20)
assert "Runs: " in report, report
assert not Path("/proc", Path("pid").read_text().strip()).exists()
assert not list(scratch.iterdir())
