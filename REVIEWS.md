# Reviews
These record what was found at the time. The slow swap and gaps 5 and 12 have since been mended. So have the inputs given for 4, 9 and 10, and README.md says what's left of those three.

## 2027-01-08, after shrinks were added
No wrong answer, lost data or panic was found. One swap is far slower than README.md says. Below, a `/` separates lines.

**What was tried,** from a separate project that imports the package:
- The ticket's seven cases, and README.md's two examples.
- 42,000 random programs and about 750,000 swaps and rewinds, beside a model in Python that has no addresses. Every stop, frame, variable, pointer and refusal was the same, with its wording and order, apart from two programs that were rightly rejected as too large, which the model doesn't check. About 6,000 of the refusals were for shrinks, and 21,000 for lost targets.
- Empty and odd text, CR LF, keywords as labels, the largest numbers, sizes, depths and lines, and changes to a finished machine.
- Shrinking and growing arrays of 4 and 64 words in 1,000,000 frames, and functions of 100,000 statements with their jumps laid out in several ways.

### Bug: a swap takes over a minute if a long function has a chain of backward jumps
This is minor, since it takes generated code, such as a matcher in which each step falls back to the one before.

**Input.** `fn main() / var x / var p0, …, p9999`, then `address x; store pK` for each K, then `push 0; print`. Next, for each I from 0 to 99,999, comes `sI: load pK; push I; equal; jump_unless sJ`, where K is I / 10 and J is I - 1, or 0 for the first. It ends with `push 0; ret`. Run to `printed(0)`, and swap in the same function without `x` and the statements that take its address.

**Right answer.** A refusal for `loses_target`, in a few seconds. README.md says that a function is searched "once for each 64 of its variables". If every jump goes to `s0` instead, the same swap takes 2.7 s.

**What it did.** It refused the swap after 76 s. With 2,000 variables it took 22 s, against 0.7 s.

### For the owner to decide
README.md or NOTES.md names each of these, and each was seen. The first four give a wrong result with no warning.
1. **A frame can go on in the other branch.** Pause in the call of `save: call w; drop / push 1; ret`, which is followed by `erase: call w; drop / push 2; ret`. Exchange the branches, and change their results to 10 for `save` and 20 for `erase`. The swap is accepted, and gives `finished(20)`.
2. **A statement that moves can run twice, or not at all.** A function prints 1, 2 and 3, and is paused after the 1. Reordered to 2, 3, 1, it goes on to print 1 again. Reordered to 3, 1, 2, it never prints 3.
3. **Renaming a local loses its value,** even if the frame is about to read it. Pause `push 12; store total / push 0; print / push 1; print / load total; ret` at `printed(0)`, and rename `total`. It gives `finished(0)`. Renaming a parameter that's read is refused, but making the new name a local and then a parameter gets round that, and it reads 0.
4. **A new statement just above a frame counts as passed,** even if nothing has run yet. On a new machine, adding `push 3; store x` above main's `load x; ret` gives `finished(0)`.
5. **A shrink can be refused with "a is removed, but p in frame 0 still points at it",** though `a` is kept. A user could look for a removal that isn't there. This is the open question in NOTES.md.
6. **Undoing a shrink doesn't mend a dead pointer.** With `p` at `a[3]`, shrink `a[4]` to `a[2]`, and then swap in code that has `a[4]` and follows `p`. Both swaps are accepted, and running gives `fault(dangling_pointer)`.
7. **Shrinking can take twice as long as growing,** where the ticket asks for about as long. That's with a dead pointer to a lost word in each of 1,000,000 frames of `b[4]` (263 ms against 129). In the five other cases, it took from 0.7 to 1.3 times as long.
8. **Moving a large block is quadratic.** Exchanging the halves of 100,000 statements takes 19 s.

## 2027-01-08, a second look at the same code
No new bug was found. The review above checked the code against README.md's rules, so this one mostly checked whether those rules give the right answer.

**What was tried,** from a separate project that imports the package:
- Edits that keep a function's meaning, so that the rest of its output is known: splitting, joining and padding statements, inverting branches, rotating and unrolling loops, moving blocks out of line, adding dead copies, and reordering or resizing variables. The 15,000 random programs were built as records, with lines that were repeated, negative or huge. Some of the edits changed nothing, and some machines had finished.
  - None of 864,000 swaps with one such edit changed the output.
  - 38 of 576,000 swaps with two did. In those that were traced, the frame followed README.md's rules to the wrong statement, as in 9 and 10 below.
  - Every refusal left the machine `==` to its snapshot.
- Records that the assembler can't make, such as empty names and statements, and a jump far past the end. Also the errors for bad code and bad rewinds, alone and together.
- 100,000 functions, globals or parameters, a statement of 2,000,000 instructions, an array of 20,000,000 words, 4,000,000 frames with no variables, and edits to 100,000 statements that are nearly all twins. No call took over 4 s. A million swaps on one machine took 3.6 s in all.
- demo/, bench/ and slow/, and `stet prove deps` in the importing project, which passes.

### More for the owner to decide
Each follows from a rule in README.md or NOTES.md, and each was seen. All but the last give a wrong result with no warning. README.md's warning about branches that start alike doesn't prepare a user for 9 or 10, whose old code has no branches to confuse.

9. **A frame goes into a new copy of its statement, and misses the fix.** Pause `fn main() / var n / push 5; store n / push 0; print / push 0; ret` at `printed(0)`. Fix the result and add a guard, by replacing the last line with `load n; push 0; less; jump_unless ok / push 0; ret / ok: load n; ret`. The swap is accepted and gives `finished(0)`, where a fresh run gives `finished(5)`. The frame is put inside the guard, though `n` isn't negative. It can even be put in a copy that no path reaches.
10. **Any bare `jump` can be taken for any other,** since targets are ignored. A frame is paused at one whenever a loop or a branch ends with `print`. Pause `fn main() / var i / top: load i; push 1; add; store i / load i; print / jump top` at `printed(1)`. End the loop by replacing the last line with `load i; push 3; equal; jump_unless top / jump done / done: load i; ret`. The swap is accepted, and the frame leaves the loop with `finished(1)`. A fresh run goes on to print 2 and 3, and gives `finished(3)`.
11. **Fixing the order of parameters doesn't reach an active frame,** even if it's rewound to its first line. With `fn sub(b, a) / load a; load b; subtract; ret / fn main() / push 10; push 3; call sub; ret`, run 3 steps, so that `sub` has just been called. Swapping in `sub(a, b)` gives `finished(-7)`, with or without a rewind of frame 1 to line 2. It takes a rewind of the caller to give `finished(7)`.
12. **A local that comes to hide a global reads 0,** even if the frame is about to use it. Pause `global total / fn main() / push 12; store total / push 0; print / push 1; print / load total; ret` at `printed(0)`, and add `var total`. It gives `finished(0)`, though either version gives 12 if left alone. So does removing a local that hid a global. This is like 3, but nothing is renamed.
13. **Two rewinds get round a refusal.** The program is `fn f(out) / var x / load out; address x; write / push 0; print / push 0; ret / fn main() / var p / address p; call f; drop / load p; read; ret / push 0; ret`. At `printed(0)`, rewinding frame 0 to line 9 is refused for `loses_target`. Rewinding it to line 10 and then to line 9 is accepted, and running gives `fault(dangling_pointer)`.
