# Notes

## Open questions
SPEC.md is a short brief, so these were decided here. The owner may want other answers.

- **Are the "several looping animations" one picture?** Yes. They're GIF layers of one scene, each with its own length and speed, and they compile to one cartridge.
- **What does "fit" mean?** The scene has no more different histories than the palette has entries, and in no frame do more of them change color than the write budget allows. A shifted copy shares its schedule, but needs its own entry and its own writes.
- **What if the protected areas alone don't fit?** Then no cartridge can keep the promise, so the compiler writes nothing, and says how many entries and writes they need.

## Rules that must always hold
1. The picture never changes while it plays. Only the palette does.
2. If my loops fit the palette and the write budget, every frame is exactly what I drew, however long it plays.
3. An area that I protected is never approximated. If that can't be done, I'm told, and get no cartridge.
4. A cartridge never needs more entries, or more writes in a frame, than I allowed, and the console never makes more.
5. The report tells the truth: a pixel differs from what I drew exactly when the report lists its history.
6. A damaged file gets a message and not a crash, and no output replaces one of my inputs.
