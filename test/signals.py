#!/usr/bin/env python3
# Stops the built program with signals, and looks at what it leaves behind.
import os
import signal
import subprocess
import time

PROGRAM = os.environ["PROGRAM"]
SIGNALS = [signal.SIGINT, signal.SIGTERM, signal.SIGHUP]


def run(arguments):
    subprocess.run([PROGRAM, *arguments.split()], stdout=subprocess.DEVNULL, check=True)


def start(arguments, ignored=()):
    def set_signals():
        for kind in SIGNALS:
            signal.signal(kind, signal.SIG_IGN if kind in ignored else signal.SIG_DFL)

    command = [PROGRAM, *arguments.split()]
    return subprocess.Popen(command, stdout=subprocess.PIPE, stderr=subprocess.PIPE, preexec_fn=set_signals)


def start_writing(arguments, ignored=()):
    """Returns once there's a new file in art/."""
    before = os.listdir("art")
    process = start(arguments, ignored)
    while os.listdir("art") == before and process.poll() is None:
        time.sleep(0.001)
    return process


def stop(process, kind):
    """It has to end promptly and quietly. Returns whether that was by the signal."""
    process.send_signal(kind)
    try:
        process.wait(timeout=1.5)
    finally:
        process.kill()
    assert process.returncode in (0, -kind) and process.stderr.read() == b"", process
    return process.returncode == -kind


run("demo -o .")
run("compile sunset.gif waterfall.gif windows.gif -o lake.cart")
os.mkdir("art")

play = start_writing("play lake.cart --ppm --frames 20000 -o art/o.ppm")
assert stop(play, signal.SIGINT) and os.listdir("art") == [], os.listdir("art")
