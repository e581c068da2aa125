# Notes

## Open questions about the spec
- **May a frame's statement be rewritten into one that has a twin, in an edit that also moves something?** We say yes, if the old statement has no twin, since nothing was to change for such a frame. So rule 6 is about the statement that a frame was in, and not its replacement.

## Rules that must always hold
1. Every variable that my edit keeps has the same value afterward, in every active frame.
2. Every pointer that my program can still use points at the same thing afterward, or else the edit is refused. No pointer ever comes to point at something else.
3. Every frame carries on from the place that matches where it was, or else the edit is refused.
4. A refused edit changes nothing, and tells me every frame that's in the way.
5. Reordering variables, or adding variables and code that aren't used, never changes what my program does, as long as it still fits in `max_words`.
6. When my edit moves a statement, no frame carries on from a statement that has a twin.
7. When a swap brings a new parameter, no active frame can read it in that code before storing to it.

## Other rules
- Part of a statement never starts again, so a fault in `call f; push 0; divide` can't be fixed by changing the 0.
- A frame can miss a statement that moves from below it to above it.
- If a kept variable shrinks, every active frame of the function is in the way. Renaming it drops the old value on purpose.
- All of an array's pointers are live if the array may be loaded, though `load` only reads its first word.
- Mending one refusal can reveal another. The pointers in a frame that has no place aren't live unless a live pointer leads to them, and no pointers are looked at if a variable shrinks.
- An edit's size has no limit.
- For a lost target, a refusal lists the frame that has the variable, with one reason for each live pointer.
- Parameters are matched by name like any variable, but later calls still pass them by position.
- A local hides a global of its name, so adding one changes each statement that uses the name.
- `max_words` counts the variables, the operands and one word for each frame. It's tested at each call, and by a swap that makes frames larger, which still counts the operands of a statement that starts again.
- `divide` rounds toward zero, and `main` has to return a number.
