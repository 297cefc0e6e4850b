# Reviews

## 2027-01-09, after `--map`

### What was tried
- 50,000 random scenes, against a model and a GIF codec written for this review: uneven delays, every
  disposal, interlacing, places, `--frame`, `--repeat`, `--protect` and tight limits. The played frames,
  the budgets, the refusals, the report's errors and each pixel of the map all agreed.
- Rain and snow over the demo, up to 40 sprites side by side, and loops that line up just under and
  just over 2^27 frames. The slowest took 15 s.
- Five GIFs from another encoder, 1,500 damaged ones, files cut short, the same loops twice, `play`
  piped into `compile`, and the map given back as a mask. Nothing panicked.
- Outputs that are links, hard links, folders, devices, a full disk or one another.

### Bugs
One, and it's small. No data is lost.

1. **`demo` writes some of its files when a name is taken by a link that leads nowhere.**
   - Input: `mkdir e; ln -s gone e/windows.gif; tmp/main demo -o e`
   - Right answer: a refusal, with nothing written. NOTES.md says "If one of its three names is taken by
     anything but its own drawing, it writes nothing."
   - What it did: it wrote e/sunset.gif and e/waterfall.gif, and then gave exit 3, with
     "e/windows.gif: it already exists". The link was left alone.

### For the owner to decide
Each of these was seen. They look deliberate, but could hurt a user.

- **`play` replaces a drawing without a word.** `play lake.cart -o sunset.gif` loses sunset.gif. Rule 7
  guards only `compile`, and `play` is the command whose output is named like a drawing.
- **A map can't be made again under its name.** Run README.md's example, change `--colors`, and it's
  exit 2, with no cartridge. This is the open question in NOTES.md.
- **Trimming a map with an eraser turns all of its black into marks.** A patch of the demo's map, with
  black painted over the rest, compiles as a mask at `--colors 32 --writes 20`. Erase its top ten rows
  too, and "the protected areas alone need 75 entries", with no hint why. README.md's "Black marks
  nothing in a mask" holds only for a mask with no transparency.
- **An opaque loop that's its own mask doesn't protect its black.** With a black, a red and a white
  pixel, `compile a.gif --mask a.gif --colors 2` approximates the black one, and says "No protected
  pixel is among them". Black outlines would go that way.
- **Past the search's limit, a scene is refused and not approximated.** Five loops of 37, 41, 43, 47 and
  53 frames that overlap in pairs, with 150 histories, give exit 1. The message suggests neither
  `--repeat` nor `--writes`.
- **A small scene can take a lot of memory, with no warning.** Rain of 31 frames of 30 ms over the
  320x200 demo takes 1.6 GB and 15 s. With 7 frames of 100 ms, it's 13 MB and 0.1 s.
- **A played GIF can run slow, with no warning.** Delays of 200 and 20 ms, with `--frame 10 --length 110`,
  give a GIF of 120 ms a pass, since a last picture of 10 ms is held for 20.
- **`compile -o /dev/stdout > a.cart` leaves a damaged cartridge,** since the report goes there too. It
  isn't refused, as `-o -` is.
- **A frame that's larger than its GIF's stated size is cropped.** A 4x4 frame in a 2x2 GIF compiles to
  2x2, and "matches the original exactly". Neither README.md nor NOTES.md gives this rule.
