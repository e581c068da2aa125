# Notes

## Open questions about the spec
- **Does a rewritten statement give a frame a "matching place"?** We say yes, if every way into the old statement now leads to the new one, unless the frame has had an effect in it and the rewrite changes any of what the frame has run there. Otherwise the line with the bug could never be fixed while paused on it. A deleted or moved statement gives no place, and nor does one that moves in where the frame's was.
- **May other statements move past a frame?** We say yes, since its own statement is still a matching place. So it may run a moved statement a second time, or never.
- **May part of a statement start again?** We say no. So a fault in `call f; push 0; divide` can't be fixed by changing the 0, though going back to just after the call would often be safe.
- **What if a kept variable gets smaller?** It can't retain its value, so every active frame of the function refuses the edit. Renaming it drops the old value on purpose.
- **What does a new variable hold in an active frame?** Zero, as in a new call, even if a new statement above the resume point would have set it. A renamed local counts as new.
- **When is a pointer "live"?** When the program could still read it after the edit. Globals always count as readable, and so does all of an array that's loaded, though `load` only reads its first word.
- **Is the list of frames in a refusal final?** Only for that edit. The pointers in a frame that has no place aren't counted as live, unless a live pointer leads to them. Pointers aren't looked at at all if a variable shrinks. So mending one refusal can reveal another. Counting them all would list frames that may not be in the way.
- **How large can an edit be?** There's no limit, so reordering a huge function can take a minute. The alternative is to give up and refuse past a limit.

## Rules that must always hold
1. Every variable that my edit keeps has the same value afterward, in every active frame.
2. Every pointer that my program can still use points at the same thing afterward, or else the edit is refused. No pointer ever comes to point at something else.
3. Every frame carries on from the place that matches where it was, or else the edit is refused.
4. A refused edit changes nothing, and tells me every frame that's in the way.
5. Reordering variables, or adding variables and code that aren't used, never changes what my program does, as long as it still fits in `max_words`.
6. When my edit moves a statement, no frame carries on from a statement that has a twin.
7. When a swap brings a new parameter, no active frame can read it in that code before storing to it.

## Other rules
- For a lost target, a refusal lists the frame that has the variable, with one reason for each live pointer.
- Parameters are matched by name like any variable, but later calls still pass them by position.
- A local hides a global of its name, so adding one changes each statement that uses the name.
- `max_words` counts the variables, the operands and one word for each frame. It's tested at each call, and by a swap that makes frames larger, which still counts the operands of a statement that starts again.
- `divide` rounds toward zero, and `main` has to return a number.
