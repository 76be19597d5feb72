# What a test may try with a terminal, as shell lines. Each has its exit code when there's none.

IGNORE_STOPS = "signal.signal(signal.SIGTTOU, signal.SIG_IGN)"
OPEN = "os.open('/dev/tty', os.O_RDWR)"


def python(code):
    return f'python3 -c "import fcntl, os, signal, termios; {IGNORE_STOPS}; {code}"'


USES = {
    "reads": ("head -n 1 < /dev/tty", 2),
    "writes": ("echo hello > /dev/tty", 2),
    "sets-modes": ("stty -echo < /dev/tty", 2),
    "makes-raw": ('trap "" TTOU; stty raw -echo < /dev/tty', 2),
    "unsets-ctrl-c": ('trap "" TTOU; stty intr undef < /dev/tty', 2),
    "takes-foreground": (python(f"os.tcsetpgrp({OPEN}, os.getpgrp())"), 1),
    "stops-output": (python(f"termios.tcflow({OPEN}, termios.TCOOFF)"), 1),
    "types": (python(f"fcntl.ioctl({OPEN}, termios.TIOCSTI, b'x')"), 1),
    "looks-in-streams": ("test -t 0 || test -t 1 || test -t 2", 1),
    "starts-shell": ("bash --norc -ic true 2> /dev/null", 0),
    "controls-jobs": ("bash -c 'set -m; sleep 0 & wait'", 0),
    "opens-its-own": (python("os.close(os.open(os.ttyname(os.openpty()[1]), os.O_RDWR))"), 0),
}
