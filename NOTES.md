# Notes

## Open questions
None.

## Rules that must always hold
In all the rules on this page but rule 7, the retimed loops count as what I drew.

1. The picture never changes while it plays. Only the palette does.
2. If my loops fit the palette and the write budget, every frame is exactly what I drew, however long it plays. A scene within the console's limits, with an entry for each history and a write for each that ever changes, always compiles.
3. An area that I protected is never approximated. If that can't be done, I'm told, and get no cartridge. A mask that's accepted protects at least one pixel.
4. A cartridge never needs more entries, or more writes in a frame, than I allowed, and the console never makes more.
5. The report and the map tell the truth. If a pixel ever differs from what I drew, the report lists its history and it isn't black in the map. Otherwise it isn't listed, and is black.
6. The outputs of `compile` don't affect one another. The cartridge and the report are the same with `--map` as without it, and after exit 0, the cartridge and the map have nothing of the report in them.
7. Retiming never drops, reorders or blends the frames that I drew, and every pass of a loop takes exactly its new length.
8. With `--repeat`, the cartridge is back at its start after that time, even if it's approximated. The scene is never refused for the counter's limit, or because its busiest frame is too hard to find.
9. My files are safe. No output replaces one of my inputs. `compile` never destroys a file that isn't a cartridge, not even an earlier map. `play` destroys none unless I give `--replace`, which no other command has, and `demo` destroys none at all.
10. Once Ctrl-C has stopped `play`, my folder has the finished output, or is as it was before.
11. A damaged file gets a message, and not a crash.

## Other rules
These are the ones that neither SPEC.md nor README.md gives.

### Reading GIFs
- A GIF that's cut short or damaged is refused whole, even if its first frames could be read. Whatever follows a GIF's end is ignored.
- A frame that reaches outside its GIF is cropped.
- A GIF's delay of 0 or 10 ms counts as 100 ms, as in browsers. A retimed delay of 10 ms really is 10 ms.
- A GIF's background color and repeat count are ignored. Where no loop has drawn, the screen is black.
- The picture reaches from 0,0 to the furthest edge of any loop.

### Timing
- The console's default frame goes by the GIFs with more than one frame, whatever `--length` and `--repeat` say. It's 100 ms if there are none. The write budget is for each of the console's frames, however long that is.
- A misused `--frame`, `--length` or `--repeat` gives exit 2, and names the option. After that, a length that isn't allowed, or a loop that has none that is, gives exit 2, and names the first such loop and why.
- If `--frame`, `--repeat` or `--colors` is given twice, the last one counts.
- A one-frame loop's `--length` is ignored if it's well formed. One such as 75 is still a misuse.
- Of two allowed lengths that are as near, `auto` takes the longer. Its length, or one of its delays, may be over 655,350 ms.
- Each drawn frame starts on the console frame that's nearest to its stretched time, the later of two as near. But it starts at least one after the frame before it, and early enough to leave one for each frame after it.
- A loop counts as retimed even if only its delays changed, and not its length. The `retimed` lines go backmost first, and escape the control characters in a loop's name, as messages do.

### Scenes that are refused
- A pixel of one loop repeats as soon as its colors do, however the GIF's frames divide them. If that takes over 65,535 frames, the scene is refused, unless later loops always cover that pixel.
- A pixel whose loops take over 65,535 frames to line up is refused even if nothing is protected, and even if its colors happen to repeat sooner.
- Either refusal gives the pixel's place in the picture, and the console's frame. It lists each loop that changes at that pixel, unless later loops always cover it there, alone or between them. They go backmost first, named as on the command line, each with the sum of its delays as they're played, after any retiming. It ends with `. Try --repeat`, whatever options were given.
- For that list, turning clear counts as a change. If it would take a search of over 2^27 frames to tell whether later loops always cover a loop between them, it's listed.
- A scene that doesn't fit is also refused if finding the busiest frame of its protected areas, or of its approximation, would take a search of over 2^27 frames.

### Protecting and approximating
- Protecting a pixel also keeps every other pixel with the same history exact.
- A protected area that's empty or reaches outside the picture is refused, and not clipped.
- A mask that marks no pixel gives exit 2, whatever else is protected. If it's also the wrong size, the message is about its size.
- Approximations use only colors that the artist drew, and the same input always gives the same cartridge. They aren't the best possible, so a lower `--colors` or `--writes` sometimes looks better.
- An approximated pixel is blue in the map even if its error prints as 0.00.

### The files of `compile`
- A refusal writes nothing, and leaves the files of `-o` and `--map` as they were.
- A link counts as the file that it leads to. A file that `-o` can't replace, or can't read, gives exit 2. It's looked at before the loops are read, and again just before it's written.
- `--map` gives exit 2 before the loops are read if it's `-`, a loop, a mask or the file of `-o`. For any other file that it can't replace, it gives exit 2 once the scene has compiled. A file that already holds this very map is left as it is.
- The report is printed last. If the map can't be saved, that's exit 3, with its name and no report. So it is if its name turns out, only once the cartridge is saved, to lead to that or to a file that can't be replaced.
- `/dev/tty` counts as standard output whenever that's a terminal. `/dev/stdout` is refused even if it goes to `/dev/null`.
- `compile` can't write to a named pipe, or to `>(command)`. With `-o` or `--map`, that gives exit 3, once the scene has compiled.

### Playing
- `play` needs `--frames` if the scene takes over 10,000 frames to repeat.
- A played GIF keeps the artist's time. If the console's frame is 10 ms, frames that look the same are joined. A change that comes only 10 ms after another waits 10 ms more, so a picture of 10 ms may be skipped. The warning then ends with "some changes come 10 ms late, or are skipped. Try --ppm". A last picture of 10 ms is held for 20.
- Without `--replace`, `play` looks at its output once it has read the cartridge, and again when it has played the last frame. A name for a stream that's already open, such as `/dev/stdout`, needs no `--replace`, even if the shell has sent that to a file.

### The demo, and signals
- If one of `demo`'s three names is taken by anything but its own drawing, even by a link that leads nowhere, it gives exit 2, names that, and writes nothing.
- Every command stops within about a second of Ctrl-C, SIGTERM or SIGHUP, prints nothing more, and ends by that signal. A second Ctrl-C doesn't cut `play`'s cleaning up short. A signal that was ignored at the start, as under `nohup`, stays ignored.
