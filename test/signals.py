#!/usr/bin/env python3
# Stops the built program with signals, and looks at what it leaves behind.
import itertools
import os
import pathlib
import random
import signal
import subprocess
import time

from harness import command_line, random_pixels, run, save_gif

SIGNALS = [signal.SIGINT, signal.SIGTERM, signal.SIGHUP]


def start(arguments, ignored=()):
    def set_signals():
        for kind in SIGNALS:
            signal.signal(kind, signal.SIG_IGN if kind in ignored else signal.SIG_DFL)

    return subprocess.Popen(command_line(arguments), stdout=subprocess.PIPE, stderr=subprocess.PIPE, preexec_fn=set_signals)


def start_writing(arguments, ignored=()):
    """Returns once there's a new file in art/."""
    before = os.listdir("art")
    process = start(arguments, ignored)
    while os.listdir("art") == before and process.poll() is None:
        time.sleep(0.001)
    return process


def stop(process, kind):
    """It has to end promptly and quietly. Returns whether that was by the signal."""
    process.send_signal(kind)
    try:
        process.wait(timeout=1.5)
    finally:
        process.kill()
    assert process.returncode in (0, -kind) and process.stderr.read() == b"", process
    return process.returncode == -kind


def folder():
    return {name: pathlib.Path("art", name).read_bytes() for name in os.listdir("art")}


def reset(had):
    for name in os.listdir("art"):
        os.remove(f"art/{name}")
    for name, contents in had.items():
        pathlib.Path("art", name).write_bytes(contents)


def save_noise(name, side):
    """Two frames, which are the slowest to encode."""
    pixels = random_pixels(side * side)
    save_gif(name, side, side, bytes(range(128)) * 3, [pixels, pixels.translate(bytes(n ^ 1 for n in range(256)))])


random.seed(1)
run("demo -o .")
run("compile sunset.gif waterfall.gif windows.gif -o lake.cart")
os.mkdir("art")

play = start_writing("play lake.cart --ppm --frames 20000 -o art/o.ppm")
assert stop(play, signal.SIGINT) and os.listdir("art") == [], os.listdir("art")

# Whenever a signal comes, the folder has the finished output, or is as it was before.
os.symlink("art/out", "link")
for format, had, out in itertools.product(["", "--ppm"], [{}, {"out": b""}, {"out": b"ideas"}], ["art/out", "link"]):
    command = f"play lake.cart {format} -o {out} {'--replace' if had.get('out') else ''}"
    reset(had)
    began = time.time()
    run(command)
    seconds, finished = time.time() - began, folder()
    for kind in SIGNALS:
        reset(had)
        assert stop(start_writing(f"{command} --frames 20000"), kind) and folder() == had, (command, kind)

        for _ in range(3):
            reset(had)
            play = start(command)
            time.sleep(random.uniform(0, 1.2 * seconds))
            outcomes = [had, finished] if stop(play, kind) else [finished]
            assert folder() in outcomes, (command, kind)

# The same goes for the largest frames, even if Ctrl-C is pressed again, and for a picture that's held
# for so long that little is written.
save_noise("noise.gif", 4096)
run("compile noise.gif -o noise.cart")
run("compile windows.gif --frame 10 --writes 0 -o still.cart")
reset({})
for command in ["noise.cart --frames 100", "noise.cart --frames 100 --ppm", "still.cart --frames 10000000000"]:
    for presses in [1, 2]:
        play = start_writing(f"play {command} -o art/out")
        time.sleep(random.uniform(0, 0.3))
        if presses == 2:
            play.send_signal(signal.SIGINT)
            time.sleep(0.25)
        assert stop(play, signal.SIGINT) and os.listdir("art") == [], (command, presses)

# A signal that's ignored, as under nohup, stays ignored.
for kind in SIGNALS:
    play = start_writing("play lake.cart --frames 600 -o art/out", ignored=[kind])
    play.send_signal(kind)
    assert play.wait() == 0 and os.listdir("art") == ["out"]
    reset({})

# A command also stops while it writes to a device, or waits for a pipe that nobody reads or opens.
os.mkfifo("fifo")
commands = [f"play lake.cart --ppm -o {out}" for out in ["-", "/dev/stdout", "fifo"]]
for command, kind in itertools.product(commands + ["play lake.cart --frames 100000 -o /dev/null"], SIGNALS):
    process = start(command)
    time.sleep(0.1)
    assert stop(process, kind), (command, kind)
