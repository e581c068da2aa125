# Notes

## Open questions about the spec
None.

## Rules that must always hold
1. Every variable that my edit keeps has the same value afterward, in every frame that stays. Gaining or losing zeros at its end counts as keeping its value.
2. Every pointer that my program can still use points at the same thing afterward, or else the edit is refused. No pointer ever comes to point at something else.
3. Every frame that I don't rewind or drop carries on from the place that matches where it was, or else the edit is refused.
4. A refused edit changes nothing, lists just the frames that are in the way, and says only what's true.
5. Reordering variables, or adding variables and code that aren't used, never changes what my program does, as long as it still fits in `max_words`.
6. When my edit moves a statement, no frame carries on from a statement that has a twin, unless I rewind it.
7. When a swap brings a new parameter, no active frame can read it before storing to it, whatever swaps and rewinds follow, for as long as it's a parameter.
8. After a rewind, the frame that I chose is the newest, and runs my line next. Every global, and every kept variable in a frame that stays, has the value that it had, except that a dead pointer may dangle.
9. No live pointer loses its target to a rewind, and no pointer into a dropped frame ever points at anything again.
10. A swap with a rewind happens whole or not at all. Any failure leaves the machine unchanged, and a refusal lists just the frames that are in the way.
11. A shrink only ever throws away zeros, and the numbers in the words that stay are unchanged.
12. Every word that a shrink gives up is free for later calls.
13. When every way to my frame's next statement now leads through new statements, as README.md defines that, the frame runs them.
14. When my edit changes a name's scope, no frame of that function can read it before storing to it, except from the first instruction. Only that swap is judged.

## Other rules
- For a frame to run new statements above its own, each jump to its own has to go to the first of them, even if one statement has two. A statement that has a `ret` or a `jump` anywhere in it doesn't lead to the one below.
- Part of a statement never starts again, so a fault in `call f; push 0; divide` can't be fixed by changing the 0, unless a rewind makes the call again.
- A frame's statement that has no twin may be rewritten into one that has, even in an edit that also moves something. Rule 6 is about the statement that a frame was in, and not its replacement.
- A frame can miss a statement that moves from below it to above it.
- A frame that stays gets `variable_shrinks` for each variable that would lose a word that isn't the number 0, even a pointer that dangles or a word that it won't read again. Renaming the variable drops the old value on purpose.
- A dead pointer at a word that a shrink loses dangles for good, even if the array grows again. It's still `equal` to just the pointers that it was equal to.
- In finding which pointers are live, a variable that shrinks is judged as if it kept all of its words. So a frame is listed if a live pointer in one of those words would lose a target in it. Whether a `store` overwrites the variable goes by its new size.
- All of an array's pointers are live if the array may be loaded, though `load` only reads its first word.
- Mending one refusal can reveal another. The pointers in a frame that has no place aren't live unless a live pointer leads to them, and a frame that gets `variable_shrinks` is given no `loses_target`.
- An edit's size has no limit.
- For a lost target, a refusal lists the frame that has the variable, with one reason for each live pointer.
- Parameters are matched by name like any variable, but later calls still pass them by position.
- A local hides a global of its name, so adding one changes each statement that uses the name.
- For a name that changes scope, a `store` doesn't overwrite an array, which goes by the size of the variable that has the name in the new code. What other functions do to a global of that name isn't counted.
- `max_words` counts the variables, the operands and one word for each frame. It's tested at each call, and by a swap that makes frames larger, which still counts the operands of a statement that starts again without a rewind.
- `divide` rounds toward zero, and `main` has to return a number.
