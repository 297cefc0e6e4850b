# Notes

## Open questions
These were decided here. The owner may want other answers.

- **Should `compile` replace a file that only happens to begin with `STIL`?** It does, since that's how a damaged cartridge is known. So notes that begin "STILL LIFE" would be lost. Asking for the version byte too would save them, but not a cartridge that's damaged there.
- **Is a pixel past the counter's limit if its loops take too long to line up, but its colors happen to repeat sooner?** It is, as it always was. So two loops of 256 and 257 frames that only blink black over black are refused, with a message that says that their pixel takes too long to repeat. The alternative is to unroll such pixels past the limit, to see.

## Rules that must always hold
1. The picture never changes while it plays. Only the palette does.
2. If my loops fit the palette and the write budget, every frame is exactly what I drew, however long it plays.
3. An area that I protected is never approximated. If that can't be done, I'm told, and get no cartridge.
4. A cartridge never needs more entries, or more writes in a frame, than I allowed, and the console never makes more.
5. The report tells the truth: a pixel differs from what I drew exactly when the report lists its history.
6. A damaged file gets a message and not a crash, and no output replaces one of my inputs.
7. `compile` never destroys a file of mine that isn't a cartridge.
8. If `compile` accepts a mask, that mask protects at least one pixel.
9. A scene within the console's limits, with an entry for each history and a write for each that ever changes, always compiles, and plays exactly.

## Other rules
- The loops are GIF layers of one scene, each with its own length and speed, and they compile to one cartridge.
- A scene fits if no pixel is past the counter's limit, it has no more different histories than the palette has entries, and in no frame do more of them change color than the write budget allows. A shifted copy shares its schedule, but needs its own entry and its own writes.
- If the protected areas alone don't fit, the compiler says how many entries and writes they need.
- A refusal writes nothing, and leaves the output file as it was.
- `compile` replaces an ordinary file, directly or through a link, only if it's empty or begins with `STIL`. Any other, or one that can't be read, gives exit 2. It looks before it reads the loops, and again just before it writes.
- The console's frame is the longest time that divides the delays of all the GIFs with more than one frame. The write budget is for each such frame.
- A GIF's delay of 0 or 10 ms counts as 100 ms, as in browsers.
- A played GIF keeps the artist's time. If the console's frame is 10 ms, frames that look the same are joined. A change that comes only 10 ms after another waits 10 ms more, with a warning, and a last picture of 10 ms is held for 20. PPM output always has every frame.
- A GIF that's cut short or damaged is refused whole, even if its first frames could be read.
- A GIF's background color and repeat count are ignored. Where no loop has drawn, the screen is black.
- The picture reaches from 0,0 to the furthest edge of any loop.
- A pixel of one loop repeats as soon as its colors do, however the GIF's frames divide them. If that takes over 65,535 frames, the scene is refused, unless later loops always cover that pixel.
- A pixel that shows several loops, through transparency, repeats when they line up. If that takes over 65,535 frames, the scene is refused, even if nothing is protected.
- Either refusal gives exit 1, and names one such pixel, at its place in the picture, and the console's frame. It lists each loop that changes at that pixel, unless later loops always cover it there, alone or between them. They go backmost first, named as on the command line, each with the sum of its delays as they're played.
- Turning clear counts as a change. If it would take a search of over 2^27 frames to tell whether later loops always cover a loop between them, it's listed.
- Where finding the busiest frame would mean searching over 2^27 frames, each history that ever changes counts as one write. If the scene fits by that count, it compiles exactly, whatever is protected, and the report says "at most" for "up to" in both lines. If not, it's refused with exit 1.
- A scene that doesn't fit is also refused if the busiest frame of its protected areas, or of its approximation, is that hard to find.
- Protecting a pixel also keeps every other pixel with the same history exact.
- A protected area that's empty or reaches outside the picture is refused, and not clipped.
- A mask that marks no pixel gives exit 2, whatever else is protected. If it's also the wrong size, the message is about its size.
- Approximations use only colors that the artist drew, and the same input always gives the same cartridge. They aren't the best possible, so a lower `--colors` or `--writes` sometimes looks better.
- `play` needs `--frames` if the scene takes over 10,000 frames to repeat.
- `demo` never replaces a file. If one of its three names is taken by anything but its own drawing, it writes nothing.
