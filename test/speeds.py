#!/usr/bin/env python3
# Times the built program on dithered scenes whose loops have different speeds.
import math
import os
import random

from harness import run, save_gif

PALETTE = bytes(n // step % 5 * 63 for n in range(128) for step in (25, 5, 1))  # five levels of each channel
CLEAR = 127


def save_loop(name, width, height, count, delay, frame_at):
    frames = (bytes(frame_at(2 * math.pi * n / count)) for n in range(count))
    save_gif(name, width, height, PALETTE, frames, delay, CLEAR)


def save_sky(name, width, height, count, delay):
    def frame_at(turn, noise=random.random, sin=math.sin):
        reds = [2 + 1.6 * sin(x / 35 + turn) for x in range(width)]
        greens = [2 + 1.6 * sin(y / 28 - turn) for y in range(height)]
        return [
            25 * int(red + noise()) + 5 * int(green + noise()) + int(2 + 1.6 * sin(x * y / 1e4 + 2 * turn) + noise())
            for y, green in enumerate(greens)
            for x, red in enumerate(reds)
        ]

    save_loop(name, width, height, count, delay, frame_at)


def save_ball(name, count, delay):
    def frame_at(turn):
        right, down = 4 * math.cos(turn), 4 * math.sin(turn)
        return [110 if math.hypot(x - 8 - right, y - 8 - down) < 4 else CLEAR for y in range(16) for x in range(16)]

    save_loop(name, 16, 16, count, delay, frame_at)


def compile_scene(arguments, seconds):
    return run(f"compile -o a.cart {arguments}", timeout=seconds).decode()


def check_scene(arguments, seconds, period, most_error):
    """It's in time, no loop is retimed, and the whole picture's error is no more than this."""
    lines = compile_scene(f"{arguments} --all", seconds).splitlines()
    assert lines[0].endswith(f"10 ms a frame, repeating after {period:,} frames") and lines[4] == "", lines[:5]
    rows = [line.split() for line in lines if " entry " in line]
    width, height = map(int, lines[0].split()[1].rstrip(",").split("x"))
    error = math.sqrt(sum(int(row[1]) * float(row[2]) ** 2 for row in rows) / (width * height))
    assert error <= most_error, error


random.seed(1)

# The owner asked for these two scenes to take under 10 s and 15 s, with no worse an approximation.
# Before they were made faster, check_scene measured their errors as 38.592 and 42.644, and each limit
# is that plus 0.001. Those figures hold only for the noise that this seed gives.
save_sky("sky.gif", 320, 200, 64, 4)
save_ball("ball.gif", 13, 7)
check_scene("sky.gif ball.gif --at 0,0 --at 100,100", seconds=10, period=23_296, most_error=38.593)

save_sky("slow.gif", 320, 480, 60, 7)
save_sky("fast.gif", 320, 480, 64, 4)
check_scene("slow.gif fast.gif --at 0,0 --at 320,0", seconds=15, period=26_880, most_error=42.645)


def work_on(arguments):
    """The processor's time, which other tests don't add to."""
    before = os.times().children_user
    compile_scene(arguments, 120)
    return os.times().children_user - before


# However the speeds are mixed, the time goes by the size of the histories, as it does for one loop.
rate = work_on("sky.gif") / (320 * 200 * 64)
for _ in range(6):
    delay, other_delay = random.sample([2, 3, 5, 7], 2)
    count, other_count = random.randint(24, 40), random.randint(11, 23)
    length, other_length = count * delay, other_count * other_delay
    save_sky("back.gif", 256, 128, count, delay)
    save_sky("patch.gif", 64, 64, other_count, other_delay)
    save_ball("ball.gif", other_count, other_delay)
    x, y = random.randrange(192), random.randrange(64)
    for front, frames in [
        (f"ball.gif --at {x},{y}", 16 * 16 * math.lcm(length, other_length)),
        (f"patch.gif --at {x},{y}", 64 * 64 * other_length),
    ]:
        ratio = work_on(f"back.gif --at 0,0 {front}") / (rate * (256 * 128 * length + frames))
        print(f"{ratio:5.2f}  {count} frames of {10 * delay} ms, under {other_count} of {10 * other_delay} ms in {front}")
        assert ratio < 3
