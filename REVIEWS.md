# Reviews

## 2027-01-09, after `--map`

### What was tried
- 50,000 random scenes, against a model and a GIF codec written for this review: uneven delays, every
  disposal, interlacing, places, `--frame`, `--repeat`, `--protect` and tight limits. The played frames,
  the budgets, the refusals, the report's errors and each pixel of the map all agreed.
- Rain and snow over the demo, up to 40 sprites side by side, and loops that line up just under and
  just over 2^27 frames. The slowest took 15 s.
- Five GIFs from another encoder, 1,500 damaged ones, files cut short, the same loops twice, `play`
  piped into `compile`, and the map given back as a mask. Nothing panicked.
- Outputs that are links, hard links, folders, devices, a full disk or one another.

### Bugs
One, and it's small. No data is lost.

1. **`demo` writes some of its files when a name is taken by a link that leads nowhere.**
   - Input: `mkdir e; ln -s gone e/windows.gif; tmp/main demo -o e`
   - Right answer: a refusal, with nothing written. NOTES.md says "If one of its three names is taken by
     anything but its own drawing, it writes nothing."
   - What it did: it wrote e/sunset.gif and e/waterfall.gif, and then gave exit 3, with
     "e/windows.gif: it already exists". The link was left alone.

### For the owner to decide
Each of these was seen. They look deliberate, but could hurt a user.

- **`play` replaces a drawing without a word.** `play lake.cart -o sunset.gif` loses sunset.gif. Rule 7
  guards only `compile`, and `play` is the command whose output is named like a drawing.
- **A map can't be made again under its name.** Run README.md's example, change `--colors`, and it's
  exit 2, with no cartridge. This is the open question in NOTES.md.
- **Trimming a map with an eraser turns all of its black into marks.** A patch of the demo's map, with
  black painted over the rest, compiles as a mask at `--colors 32 --writes 20`. Erase its top ten rows
  too, and "the protected areas alone need 75 entries", with no hint why. README.md's "Black marks
  nothing in a mask" holds only for a mask with no transparency.
- **An opaque loop that's its own mask doesn't protect its black.** With a black, a red and a white
  pixel, `compile a.gif --mask a.gif --colors 2` approximates the black one, and says "No protected
  pixel is among them". Black outlines would go that way.
- **Past the search's limit, a scene is refused and not approximated.** Five loops of 37, 41, 43, 47 and
  53 frames that overlap in pairs, with 150 histories, give exit 1. The message suggests neither
  `--repeat` nor `--writes`.
- **A small scene can take a lot of memory, with no warning.** Rain of 31 frames of 30 ms over the
  320x200 demo takes 1.6 GB and 15 s. With 7 frames of 100 ms, it's 13 MB and 0.1 s.
- **A played GIF can run slow, with no warning.** Delays of 200 and 20 ms, with `--frame 10 --length 110`,
  give a GIF of 120 ms a pass, since a last picture of 10 ms is held for 20.
- **`compile -o /dev/stdout > a.cart` leaves a damaged cartridge,** since the report goes there too. It
  isn't refused, as `-o -` is.
- **A frame that's larger than its GIF's stated size is cropped.** A 4x4 frame in a 2x2 GIF compiles to
  2x2, and "matches the original exactly". Neither README.md nor NOTES.md gives this rule.

## 2027-01-09, a second look

The code hasn't changed since the review above, so its findings stand. This one looked elsewhere.

### What was tried
- Dithered video up to 1280x720: alone, beside a video of another speed, and under a small sprite.
- 10,000 random scenes of up to six loops and 48x32 pixels, with tight limits. In their first 40 frames,
  the limits, the protected pixels and the report's "merged into" were right. One in five was compiled
  again on one core, and gave the same cartridge and report.
- Thinning seven overlapping loops that line up after 46 million frames (12 s at worst), and the demo
  from 71 writes down to 0.
- The loops that a refusal names, against a model, in 1,200 refusals. All agreed.
- 3,000 altered cartridges with good checksums, through `list` and `play`. Nothing panicked. A large
  played GIF, read by Go's decoder, matched `--ppm`.
- Names that aren't UTF-8, paths through `..` and linked folders, pipes, repeated and extreme options,
  and Ctrl-C.

### Bugs
One. The answer isn't wrong, and no data is lost.

1. **A 16x16 sprite over a dithered background turns a compile of under a second into two minutes.**
   - Input: the script below writes sky.gif (320x200, 64 frames of 40 ms) and ball.gif (16x16, 13 frames
     of 70 ms, clear around the ball). Then run
     `tmp/main compile sky.gif ball.gif --at 0,0 --at 100,100 -o a.cart`.
   - Right answer: a cartridge in seconds. sky.gif alone takes 0.7 s, and the ball touches under 0.4% of
     its pixels. Those repeat after 23,296 frames, well within a counter, and there are 64,000 histories
     with or without it. README.md gives 1.4 s for a video five times the size, and warns only of memory.
   - What it did: it printed nothing for 111 s, on four cores and in 195 MB, and then succeeded. A video
     from Go's encoder took 129 s under such a ball. At 640x400 with a 32x32 ball it's 255 s, against
     3.4 s without the ball. Adding `--repeat 2560` brings the first case down to 2 s, but that changes
     the ball's speed, and nothing suggests it.
   - Two 320x480 videos side by side are slow too, though they don't overlap. 60 frames of 70 ms beside
     64 of 40 ms take 42 s, where one 640x480 video takes 4 s.

```python
import math, random, struct
def gif(name, w, h, frames, delay, pixel):  # 125 colors, and 127 is clear
    out = b"GIF89a" + struct.pack("<HH3B", w, h, 0xF6, 0, 0)
    out += bytes(i // d % 5 * 63 for i in range(128) for d in (25, 5, 1))
    for t in range(frames):
        p = [pixel(x, y, 2 * math.pi * t / frames) for y in range(h) for x in range(w)]
        out += b"!\xf9\4\x09" + struct.pack("<H2Bc4H2B", delay, 127, 0, b",", 0, 0, w, h, 0, 7)
        for i in range(0, len(p), 64): out += bytes([65, 128] + p[i:i + 64])
        out += b"\1\x81\0"
    open(name, "wb").write(out + b";")
random.seed(1)
level = lambda a: int(2 + 1.6 * math.sin(a) + random.random())  # dithered
gif("sky.gif", 320, 200, 64, 4, lambda x, y, a:
    25 * level(x / 35 + a) + 5 * level(y / 28 - a) + level(x * y / 1e4 + 2 * a))
gif("ball.gif", 16, 16, 13, 7, lambda x, y, a:
    110 if math.hypot(x - 8 - 4 * math.cos(a), y - 8 - 4 * math.sin(a)) < 4 else 127)
```

### For the owner to decide
Each of these was seen. They look deliberate, but could hurt a user.

- **`--map` replaces a cartridge without a word.** `compile a.gif -o new.cart --map lake.cart` turns
  lake.cart into a GIF. So the one kind of work that a map can replace isn't a map.
- **Ctrl-C during `play` leaves a hidden file, which can be huge.** One second of
  `play lake.cart --ppm --frames 20000 -o o.ppm` left 1 GB in `.o.ppm.*.saving~`. Playing to the same
  name again removes it, but playing to another doesn't.
- **The error weighs the channels, which no page says.** README.md calls it "root mean square, in levels
  of 0 to 255". Being 28 levels off in blue gives 13.20, which is yellow in the map, and in green gives
  18.67, which is red. Unweighted, both would be 16.17.
- **`compile` can't write to a named pipe, or to `>(command)`.** With `-o` or `--map`, that's exit 3, and
  only once the compile is done.
- **A GIF with every frame whole is refused for a missing last `;`, or a stray zero between frames.** But
  two GIFs joined by `cat` compile as just the first, with no warning.
