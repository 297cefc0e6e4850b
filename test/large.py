#!/usr/bin/env python3
# Runs the built program on the largest picture, the longest loop, and noise that can't possibly
# fit. The GIFs and the expected frames are made here, with none of the program's code.
import random
import time

from harness import pieces, random_pixels, run, save_gif

PALETTE = b"".join(bytes([2 * n, 255 - n, n * 37 % 256]) for n in range(128))
CHANNELS = [PALETTE[c::3].ljust(256, b"\0") for c in range(3)]


def rgb(frame):
    pixels = bytearray(3 * len(frame))
    for c in range(3):
        pixels[c::3] = frame.translate(CHANNELS[c])
    return pixels


def timed(arguments):
    start = time.time()
    output = run(arguments)
    print(f"{time.time() - start:6.2f} s  {arguments}")
    return output


def played(cartridge, width, height, count):
    header = b"P6\n%d %d\n255\n" % (width, height)
    stream = timed(f"play {cartridge} --frames {count} --ppm -o -")
    return [frame[len(header) :] for frame in pieces(stream, len(header) + 3 * width * height)]


def check_exact(name, width, height, frames):
    save_gif(f"{name}.gif", width, height, PALETTE, frames)
    assert b"matches the original exactly" in timed(f"compile {name}.gif --writes 256 -o {name}.cart")
    assert played(f"{name}.cart", width, height, len(frames)) == [rgb(frame) for frame in frames]
    timed(f"list {name}.cart")
    timed(f"play {name}.cart --frames {len(frames)} -o {name}.out.gif")


def check_retimed(name, width, height, timing, frames):
    assert b"matches the retimed loops exactly" in timed(f"compile {name}.gif {timing} --writes 256 -o {name}.cart")
    assert played(f"{name}.cart", width, height, len(frames)) == [rgb(frame) for frame in frames]


def mapped(name, width, height):
    """A map's colors, which the program reads back as a loop of one frame."""
    assert b"repeating after 1 frame\n" in timed(f"compile {name} -o map.cart")
    return played("map.cart", width, height, 1)[0]


def listed_colors(report):
    """The map's color for each history that a report lists, by its first pixel."""
    lines = [line.split() for line in report.splitlines() if " entry " in line]
    colors = [b"\0\0\xff", b"\xff\xff\0", b"\xff\0\0"]
    return {words[0]: colors[(float(words[2]) >= 4) + (float(words[2]) >= 16)] for words in lines}


random.seed(1)

stripes = bytes(n // 5 % 128 for n in range(4096 * 3))
wide = [b"".join(stripes[y + 5 * n :][:4096] for y in range(4096)) for n in range(3)]
check_exact("wide", 4096, 4096, wide)
check_retimed("wide", 4096, 4096, "--frame 50 --repeat 200", [wide[0], wide[1], wide[1], wide[2]])

# Every history is in the top row, and each row is the one above it, moved left by a pixel.
colors = listed_colors(timed("compile wide.gif --colors 40 --all -o wide.cart --map wide.map.gif").decode())
first = {}
for x in range(4096):
    first.setdefault((stripes[x], stripes[x + 5], stripes[x + 10]), f"{x},0")
line = b"".join(colors.get(first[stripes[x], stripes[x + 5], stripes[x + 10]], bytes(3)) for x in range(8192))
assert colors and mapped("wide.map.gif", 4096, 4096) == b"".join(line[3 * y :][: 3 * 4096] for y in range(4096))

ring = random_pixels(65535) * 2
long = [ring[n : n + 256] for n in range(65535)]
check_exact("long", 16, 16, long)
check_retimed("long", 16, 16, "--frame 10 --repeat 655350", long + long[:1])
check_retimed("long", 16, 16, "--frame 655350", long)

noise = [random_pixels(320 * 200) for _ in range(64)]
save_gif("noise.gif", 320, 200, PALETTE, noise)
report = timed("compile noise.gif --protect 10,0,100,1 --all -o noise.cart --map noise.map.gif").decode()
frames = played("noise.cart", 320, 200, 64)
assert len(frames) == len(noise)
wrong = set()
for got, drawn in zip(frames, map(rgb, noise)):
    assert got[30:330] == drawn[30:330]
    wrong.update(n for n in range(320 * 200) if n not in wrong and got[3 * n : 3 * n + 3] != drawn[3 * n : 3 * n + 3])

# Every pixel has a history of its own, so the report has to list just those that were wrong.
listed = [line.split()[0] for line in report.splitlines() if " entry " in line]
assert sorted(listed) == sorted(f"{n % 320},{n // 320}" for n in wrong)

colors = listed_colors(report)
assert mapped("noise.map.gif", 320, 200) == b"".join(colors.get(f"{n % 320},{n // 320}", bytes(3)) for n in range(320 * 200))
