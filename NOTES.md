# Notes

## Open questions
None.

## Rules that must always hold
1. The picture never changes while it plays. Only the palette does.
2. If my loops fit the palette and the write budget, every frame is exactly what I drew, however long it plays.
3. An area that I protected is never approximated. If that can't be done, I'm told, and get no cartridge.
4. A cartridge never needs more entries, or more writes in a frame, than I allowed, and the console never makes more.
5. The report tells the truth: a pixel differs from what I drew exactly when the report lists its history.
6. A damaged file gets a message and not a crash, and no output replaces one of my inputs.
7. `compile` never destroys a file of mine that isn't a cartridge.
8. If `compile` accepts a mask, that mask protects at least one pixel.
9. A scene within the console's limits, with an entry for each history and a write for each that ever changes, always compiles, and plays exactly.
10. Retiming never drops, reorders or blends the frames that I drew, and every pass of a loop takes exactly its new length.
11. With `--repeat`, the cartridge is back at its start after that time, even if it's approximated. The scene is never refused for the counter's limit, or because its busiest frame is too hard to find.
12. A pixel of the map is black exactly when it plays as I drew it, in every frame.
13. The cartridge and the report that I get with `--map` are the same as without it.
14. An earlier map that differs is never replaced. `--replace` belongs to `play` alone.
15. Unless I give `--replace`, `play` never destroys a file of mine.
16. If `compile` gives exit 0, the cartridge and the map have nothing of the report in them.
17. Once Ctrl-C has stopped `play`, my folder has the finished output, or is as it was before.

In all the other rules, here and below, the retimed loops count as what I drew.

## Other rules
- The loops are GIF layers of one scene, each with its own length and speed, and they compile to one cartridge.
- A scene fits if no pixel is past the counter's limit, it has no more different histories than the palette has entries, and in no frame do more of them change color than the write budget allows. A shifted copy shares its schedule, but needs its own entry and its own writes.
- If the protected areas alone don't fit, the compiler says how many entries and writes they need.
- A refusal writes nothing, and leaves the files of `-o` and `--map` as they were.
- `compile` replaces an ordinary file, directly or through a link, only if it's empty or begins with `STIL` and the version byte, 1. Any other, or one that can't be read, gives exit 2. It looks before it reads the loops, and again just before it writes.
- `compile` can't write to a named pipe, or to `>(command)`. With `-o` or `--map`, that gives exit 3, once the scene has compiled.
- `/dev/tty` counts as standard output whenever that's a terminal. `/dev/stdout` is refused even if it goes to `/dev/null`.
- The map is a GIF of one frame, of the picture's size, with no transparency. An approximated pixel is blue if its history's error, as the report prints it, is below 4.00, even at 0.00. It's yellow from 4.00, and red from 16.00. Every history is mapped, with or without `--all`.
- `--map` gives exit 2 if it's `-`, a loop, a mask or the file of `-o`, before the loops are read. It gives exit 2 for any other file that `-o` couldn't replace, once the scene has compiled and before anything is written. But a file that already holds this very map is accepted, and left as it is.
- The cartridge is saved first, then the map, and then the report is printed. If the map can't be saved, that's exit 3, with its name and no report. So it is if its name turns out, only once the cartridge is saved, to lead to that or to a file that can't be replaced.
- The console's frame is `--frame`. Without that, it's the longest time that divides the drawn delays of all the GIFs with more than one frame, or 100 ms if there are none, whatever `--length` and `--repeat` say. The write budget is for each such frame.
- A GIF's delay of 0 or 10 ms counts as 100 ms, as in browsers. A retimed delay of 10 ms really is 10 ms.
- `--frame`, `--length` and `--repeat` each take a multiple of 10 ms, from 10 to 655,350. `--repeat` has to be a whole number of console frames, and `--length` is given for each loop, or none. Any misuse gives exit 2, and names the option. If `--frame` or `--repeat` is given twice, the last one counts, as with `--colors`.
- A length is allowed if it's a whole number of console frames, has at least one for each drawn frame, and divides any `--repeat`. `auto` takes the allowed length that's nearest to the drawn one, and the longer of two as near. Such a length, or one of its delays, may be over 655,350 ms.
- A length that isn't allowed, or a loop that has none that is, gives exit 2, and names the first such loop and why. A misused option is reported ahead of that.
- Masks and one-frame GIFs are never retimed, and such a loop's `--length` is ignored if it's well formed. One such as 75 is still a misuse.
- The drawn delays are stretched in proportion to fill the length. Each drawn frame starts on the console frame that's nearest to its stretched time, the later of two as near. But it starts at least one after the frame before it, and early enough to leave one for each frame after it.
- A loop is retimed if any of its delays changed, even if its length didn't. Each such loop gets a line after the report's `program` line, backmost first, with its old and new lengths and its shortest and longest new delays. An exact scene then "matches the retimed loops". Control characters in a loop's name are escaped, as in messages.
- A played GIF keeps the artist's time. If the console's frame is 10 ms, frames that look the same are joined. A change that comes only 10 ms after another waits 10 ms more, so a picture of 10 ms may be skipped. The warning then ends with "some changes come 10 ms late, or are skipped. Try --ppm". A last picture of 10 ms is held for 20. PPM output always has every frame.
- A GIF that's cut short or damaged is refused whole, even if its first frames could be read.
- A frame that reaches outside its GIF is cropped, and whatever follows a GIF's end is ignored.
- A GIF's background color and repeat count are ignored. Where no loop has drawn, the screen is black.
- The picture reaches from 0,0 to the furthest edge of any loop.
- A pixel of one loop repeats as soon as its colors do, however the GIF's frames divide them. If that takes over 65,535 frames, the scene is refused, unless later loops always cover that pixel.
- A pixel that shows several loops, through transparency, repeats when they line up. If that takes over 65,535 frames, the scene is refused, even if nothing is protected, and even if its colors happen to repeat sooner.
- Either refusal gives exit 1, and names one such pixel, at its place in the picture, and the console's frame. It lists each loop that changes at that pixel, unless later loops always cover it there, alone or between them. They go backmost first, named as on the command line, each with the sum of its delays as they're played, after any retiming. It ends with `. Try --repeat`, whatever options were given.
- Turning clear counts as a change. If it would take a search of over 2^27 frames to tell whether later loops always cover a loop between them, it's listed.
- Where finding the busiest frame would mean searching over 2^27 frames, each history that ever changes counts as one write. If the scene fits by that count, it compiles exactly, whatever is protected, and the report says "at most" for "up to" in both lines. If not, it's refused with exit 1.
- A scene that doesn't fit is also refused if the busiest frame of its protected areas, or of its approximation, is that hard to find.
- Protecting a pixel also keeps every other pixel with the same history exact.
- A protected area that's empty or reaches outside the picture is refused, and not clipped.
- A mask that marks no pixel gives exit 2, whatever else is protected. If it's also the wrong size, the message is about its size.
- Approximations use only colors that the artist drew, and the same input always gives the same cartridge. They aren't the best possible, so a lower `--colors` or `--writes` sometimes looks better.
- Without `--replace`, `play` looks at its output once it has read the cartridge, and again when it has played the last frame. A name for a stream that's already open, such as `/dev/stdout`, needs no `--replace`, even if the shell has sent that to a file.
- Every command stops within about a second of Ctrl-C, SIGTERM or SIGHUP, prints nothing more, and ends by that signal. A second Ctrl-C doesn't cut `play`'s cleaning up short. A signal that was ignored at the start, as under `nohup`, stays ignored.
- `play` needs `--frames` if the scene takes over 10,000 frames to repeat.
- `demo` never replaces a file. If one of its three names is taken by anything but its own drawing, even by a link that leads nowhere, it gives exit 2, names that, and writes nothing.
