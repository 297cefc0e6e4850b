# What the Python scripts share. Like them, it uses none of the program's code, so that a mistake in
# the program's GIF writer can't hide one in its reader.
import os
import random
import struct
import subprocess


def command_line(arguments):
    return [os.environ["PROGRAM"], *arguments.split()]


def attempt(arguments, stdout=subprocess.PIPE, **options):
    """Runs the built program to its end, whatever its exit code. The options are subprocess.run's."""
    return subprocess.run(command_line(arguments), stdout=stdout, stderr=subprocess.PIPE, **options)


def run(arguments, **options):
    """It has to succeed, with no warning. Returns its standard output."""
    done = attempt(arguments, **options)
    assert done.returncode == 0 and not done.stderr, (arguments, done.returncode, done.stderr)
    return done.stdout


def pieces(data, size):
    return (data[at : at + size] for at in range(0, len(data), size))


def random_pixels(count):
    return random.randbytes(count).translate(bytes(range(128)) * 2)


def save_gif(name, width, height, palette, frames, delay=None, clear=None):
    """The palette has 128 colors of three bytes, and each frame has a byte for each pixel.

    With a delay, in hundredths of a second, each frame is erased after that time, and the color
    numbered `clear` is transparent. Without one, the frames have no control block.

    Nothing is compressed. With 7-bit pixels, the LZW codes begin at 8 bits, and a clear code every
    120 pixels keeps them from growing. So each code is just a byte.
    """
    with open(name, "wb") as out:
        out.write(b"GIF89a" + struct.pack("<2H3B", width, height, 0x86, 0, 0) + palette)
        for frame in frames:
            if delay is not None:
                out.write(b"!\xf9\4" + struct.pack("<BH2B", 8 | (clear is not None), delay, clear or 0, 0))
            codes = b"".join(b"\x80" + piece for piece in pieces(frame, 120)) + b"\x81"
            out.write(b"," + struct.pack("<4H2B", 0, 0, width, height, 0, 7))
            out.write(b"".join(bytes([len(block)]) + block for block in pieces(codes, 255)) + b"\0")
        out.write(b";")
