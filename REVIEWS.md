# Reviews

## 2027-01-08, after shrinks were added
No wrong answer, lost data or panic was found. One swap is far slower than README.md says. Below, a `/` separates lines.

**What was tried,** from a separate project that imports the package:
- The ticket's seven cases, and README.md's two examples.
- 42,000 random programs and about 750,000 swaps and rewinds, beside a model in Python that has no addresses. Every stop, frame, variable, pointer and refusal was the same, with its wording and order, apart from two programs that were rightly rejected as too large, which the model doesn't check. About 6,000 of the refusals were for shrinks, and 21,000 for lost targets.
- Empty and odd text, CR LF, keywords as labels, the largest numbers, sizes, depths and lines, and changes to a finished machine.
- Shrinking and growing arrays of 4 and 64 words in 1,000,000 frames, and functions of 100,000 statements with their jumps laid out in several ways.

### Bug: a swap takes over a minute if a long function has a chain of backward jumps
This is minor, since it takes generated code, such as a matcher in which each step falls back to the one before.

**Input.** `fn main() / var x / var p0, …, p9999`, then `address x; store pK` for each K, then `push 0; print`. Next, for each I from 0 to 99,999, comes `sI: load pK; push I; equal; jump_unless sJ`, where K is I / 10 and J is I - 1, or 0 for the first. It ends with `push 0; ret`. Run to `printed(0)`, and swap in the same function without `x` and the statements that take its address.

**Right answer.** A refusal for `loses_target`, in a few seconds. README.md says that a function is searched "once for each 64 of its variables". If every jump goes to `s0` instead, the same swap takes 2.7 s.

**What it did.** It refused the swap after 76 s. With 2,000 variables it took 22 s, against 0.7 s.

### For the owner to decide
README.md or NOTES.md names each of these, and each was seen. The first four give a wrong result with no warning.
1. **A frame can go on in the other branch.** Pause in the call of `save: call w; drop / push 1; ret`, which is followed by `erase: call w; drop / push 2; ret`. Exchange the branches, and change their results to 10 for `save` and 20 for `erase`. The swap is accepted, and gives `finished(20)`.
2. **A statement that moves can run twice, or not at all.** A function prints 1, 2 and 3, and is paused after the 1. Reordered to 2, 3, 1, it goes on to print 1 again. Reordered to 3, 1, 2, it never prints 3.
3. **Renaming a local loses its value,** even if the frame is about to read it. Pause `push 12; store total / push 0; print / push 1; print / load total; ret` at `printed(0)`, and rename `total`. It gives `finished(0)`. Renaming a parameter that's read is refused, but making the new name a local and then a parameter gets round that, and it reads 0.
4. **A new statement just above a frame counts as passed,** even if nothing has run yet. On a new machine, adding `push 3; store x` above main's `load x; ret` gives `finished(0)`.
5. **A shrink can be refused with "a is removed, but p in frame 0 still points at it",** though `a` is kept. A user could look for a removal that isn't there. This is the open question in NOTES.md.
6. **Undoing a shrink doesn't mend a dead pointer.** With `p` at `a[3]`, shrink `a[4]` to `a[2]`, and then swap in code that has `a[4]` and follows `p`. Both swaps are accepted, and running gives `fault(dangling_pointer)`.
7. **Shrinking can take twice as long as growing,** where the ticket asks for about as long. That's with a dead pointer to a lost word in each of 1,000,000 frames of `b[4]` (263 ms against 129). In the five other cases, it took from 0.7 to 1.3 times as long.
8. **Moving a large block is quadratic.** Exchanging the halves of 100,000 statements takes 19 s.
