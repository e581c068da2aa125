# Notes

## Open questions about the spec
None.

## Rules that must always hold
1. After a swap or a rewind, every global has the value that it had, and so does every variable that my edit keeps, in every frame that stays. A dead pointer may come to dangle, and gaining or losing zeros at its end counts as keeping a variable's value. So a shrink only ever throws away zeros.
2. Every pointer that my program can still use points at the same thing after a swap or a rewind, or else the change is refused. No pointer ever comes to point at something else, and one into a dropped frame never points at anything again.
3. Every frame that I don't rewind or drop carries on from the place that matches where it was, or else the edit is refused. When every way to its next statement now leads through new statements, as README.md defines that, the frame runs them.
4. A swap, a rewind or the two together happen whole or not at all. Any failure leaves the machine unchanged, and a refusal lists just the frames that are in the way, and says only what's true.
5. Reordering variables, or adding variables and code that aren't used, never changes what my program does, as long as it still fits in `max_words`.
6. When my edit moves a statement, no frame carries on from a statement that has a twin, unless I rewind it.
7. When a swap brings a new parameter, no active frame can read it before storing to it, whatever swaps and rewinds follow, for as long as it's a parameter.
8. When my edit changes a name's scope, no frame of that function can read it before storing to it, except from the first instruction. Only that swap is judged.
9. After a rewind, the frame that I chose is the newest, and runs my line next.
10. Every word that a shrink gives up is free for later calls.

## Other rules
- Two rules ask whether a statement led to the one below it, and they differ. For a frame to run new statements, it did unless it has a `ret` or a `jump` anywhere. For the one below to have a replacement, it did unless it ends with one.
- Part of a statement never starts again, so a fault in `call f; push 0; divide` can't be fixed by changing the 0, unless a rewind makes the call again.
- A frame's statement that has no twin may be rewritten into one that has, even in an edit that also moves something. Rule 6 is about the statement that a frame was in, and not its replacement.
- A local hides a global of its name, so adding one changes each statement that uses the name.
- In judging what a frame may read, `load` counts as reading all of an array, and `store` doesn't overwrite one. Whether a name is an array goes by its size in the new code. What other functions do to a global that changes scope isn't counted.
- In finding which pointers are live, a variable that shrinks is judged as if it kept all of its words. So a frame is listed if a live pointer in one of those words would lose a target in it.
- A pointer that a shrink leaves dangling is still `equal` to just the pointers that it was equal to.
- A frame gets one `loses_target` for each live pointer that would lose a target in it.
- Mending one refusal can reveal another. The pointers in a frame that has no place aren't live unless a live pointer leads to them, and a frame that gets `variable_shrinks` is given no `loses_target`.
- `max_words` counts the variables, the operands and one word for each frame. It's tested at each call, and by a swap that makes frames larger, which still counts the operands of a statement that starts again without a rewind.
- `divide` rounds toward zero, and `main` has to return a number.
