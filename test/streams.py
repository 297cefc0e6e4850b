#!/usr/bin/env python3
# Runs compile with each kind of standard output, and with each name that may lead there.
import fcntl
import itertools
import os
import pty
import socket
import tempfile
import termios

from harness import attempt, run


def check_refused(stdout, name, **options):
    """The loop is missing, so the refusal has to come before it's read."""
    before = sorted(os.listdir())
    for outputs in [f"-o {name}", f"-o new.cart --map {name}", f"-o {name} --map {name}"]:
        done = attempt(f"compile missing.gif {outputs}", stdout, **options)
        assert done.returncode == 2 and b"standard output" in done.stderr, (stdout, outputs, done)
        assert sorted(os.listdir()) == before


def contents(name):
    with open(name, "rb") as file:
        return file.read()


run("demo -o .")
report = run("compile windows.gif -o right.cart --map right.gif")

os.symlink("/dev/stdout", "stream")
os.symlink("out", "link")
open("out", "wb").close()
os.link("out", "twin")
os.mkfifo("fifo")
terminal = pty.openpty()[1]
nameless = tempfile.TemporaryFile()
ours, theirs = socket.socketpair()

# Each of these is a standard output, with the names that lead to it alone.
sinks = [
    (os.open("out", os.O_WRONLY | os.O_APPEND), ["out", "./out", "link", "twin"]),
    (os.open("fifo", os.O_RDWR), ["fifo"]),
    (nameless.fileno(), []),
    (os.pipe()[1], []),
    (theirs.fileno(), []),
    (terminal, [os.ttyname(terminal)]),
    (os.open("/dev/null", os.O_WRONLY), []),
]
for sink, own_names in sinks:
    for name in ["/dev/stdout", "/dev/fd/1", "/proc/self/fd/1", f"/dev/fd/{sink}", "stream", *own_names]:
        check_refused(sink, name, pass_fds=[sink])

assert contents("out") == b""
check_refused(terminal, "/dev/tty", start_new_session=True, preexec_fn=lambda: fcntl.ioctl(1, termios.TIOCSCTTY, 0))

# Any other name gets just its own bytes, wherever the report goes.
for (sink, _), (out, map) in itertools.product(sinks, [("a.cart", "a.gif"), ("/dev/null", "a.gif"), ("a.cart", "/dev/null")]):
    run(f"compile windows.gif -o {out} --map {map}", stdout=sink)
    for name, right in [(out, "right.cart"), (map, "right.gif")]:
        if name != "/dev/null":
            assert contents(name) == contents(right)
            os.remove(name)

assert contents("out") == 3 * report
