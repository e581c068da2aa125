# hotswap
Edit and continue for a small simulated machine. Give it a paused machine and new code for one function. It aligns the old and new statements, rebuilds each of that function's active frames, and adjusts the return addresses and the pointers into the stack. If it can't, it leaves the machine as it was, and lists the frames that are in the way. It can also rewind a frame to a line that you choose.

Add it with `stet add PATH_TO_THIS_FOLDER me/hotswap`.

```stet
import me/hotswap { Machine, Refusal, assemble, assemble_function }

const buggy = """
  fn main()
    var total, count
    push 12; store total
    load total; load count; divide; ret
  """

fn main() {
  var machine = Machine(assemble(buggy))
  Console.print("{machine.run()}")  // fault(division_by_zero)

  fixed = assemble_function(buggy.replace("load count", "load count; push 1; add"))
  machine.swap(fixed) catch Refusal(refusal) {
    Console.print("{refusal}")  // This has a line for each reason of each frame.
    return
  }

  Console.print("{machine.run()}")  // finished(12)
}
```

If the frame is already past your fix, give a rewind with the swap. This mends the same fault with a new statement above it:

```stet
fn main() {
  var machine = Machine(assemble(buggy))
  Console.print("{machine.run()}")  // fault(division_by_zero)

  fixed = assemble_function("""
    fn main()
      var total, count
      push 12; store total
      push 3; store count
      load total; load count; divide; ret
    """)

  machine.swap_and_rewind(fixed, depth: 0, line: 4)
  Console.print("{machine.run()}")  // finished(4)
}
```

demo/main.stet fixes a recursion that's full of pointers, and shows a refusal. Build it with `stet build demo/main.stet -o tmp/demo`.

| Call | What it does |
|-|-|
| `assemble(text)`, `assemble_function(text)` | Read code from text, or fail with `SyntaxError`. A compiler can build the `Program` and `Function` records itself (src/code.stet). |
| `Machine(program, max_words)` | Checks the program, and pauses at the start of `main`, or fails with `InvalidCode`. `max_words` limits memory, and is 2^22 if left out. |
| `run(max_steps)` | Runs until `:printed(n)`, `:finished(n)`, `:fault(why)` or `:out_of_steps`. There's no limit on steps if you give none. A fault leaves the machine paused just before it. |
| `swap(function)` | Replaces the function of that name, in place. It fails with `Refusal` if frames are in the way, or with `InvalidCode` if the code is faulty or takes another number of parameters. |
| `rewind(depth, line)` | Sends that frame to that line, and drops the newer ones. It fails with `Refusal` if frames are in the way, or with `InvalidRewind`, which is `no_such_frame` or `no_such_line`. |
| `swap_and_rewind(function, depth, line)` | Does both as one change, or neither. It reports `InvalidCode` first, and then `InvalidRewind` or `Refusal`. |
| `frame_count()`, `frame(depth)`, `globals()` | Show lines, variables and operands. Main's frame is at depth 0. |

A Machine is a plain value, so `copy machine` is a snapshot, and `==` compares two.

## The machine
It's a stack machine, with the globals and all the frames in one memory. A word is a 64-bit number or a pointer. A pointer can move within its own variable, and it dangles once that variable is gone. Overflow, and following a pointer that dangles, are faults.

In text, `global a, row[8]` lines come first. `fn name(a, b)` starts a function, and `var x, row[8]` declares its locals, which start as 0. Every other line is one statement: an optional `label:`, and then instructions with `;` between them. A statement must leave no operands behind. `#` starts a comment.

| Instruction | Pops | Pushes |
|-|-|-|
| `push 7` | | the number |
| `drop` | a value | |
| `add`, `subtract`, `multiply`, `divide`, `remainder`, `less` | two numbers | the result |
| `equal` | two values | 1 or 0 |
| `load x` | | x's first word |
| `store x` | a value for x's first word | |
| `address x` | | a pointer to x's first word |
| `offset` | a pointer and a count | the pointer, moved |
| `read` | a pointer | its target |
| `write` | a pointer and a value for its target | |
| `jump label` | | |
| `jump_unless label` | a value, and jumps if it's 0 | |
| `call f` | the arguments | the result |
| `ret` | the result | |
| `print` | a number, and pauses | |

## What a swap does
**Variables** are matched by name. A kept one retains its value wherever it moves, and an array that grows gains zeros. Careful: a new variable is 0 in the active frames, and a renamed variable is a new one. New statements that a frame has already passed aren't run for it.

**An array that shrinks** loses its last words, which are free at once for later calls, and an `offset` past its new end faults. One that becomes a parameter shrinks to one word. A frame is in the way if a word that it would lose holds anything but the number 0, even if it won't read that word again. It gets a `variable_shrinks` for each such variable, in the old code's order.

**A parameter is new** if the old version has no parameter or local of its name, so no active frame's caller passed it. It shows as 0, but has no argument in a frame until that frame stores to it, or it stops being a parameter. In that swap or any later change, a frame is in the way if it may load or take the address of such a parameter before overwriting it, judged by the new code from the frame's new place. It gets a `missing_argument` for each, in the parameters' order, unless it has no place.

**A name changes scope** if both versions' instructions use it, and it's a global in just one of them, as when a new local hides a global. A frame of the function is in the way if it may load or take the address of that name before overwriting it, judged by the new code from the frame's new place. It gets a `changes_scope` for each such name, in the globals' order, unless it has no place or would go on from the function's very first instruction. A new parameter just gets `missing_argument`. Careful: only the swap that changes the scope is judged, so a later swap or rewind can lead to code that reads the name.

**Statements** are compared by their code, ignoring line numbers and jump targets. Two are partners only if every shortest edit pairs them. A statement has moved if both versions have a copy of it that has no partner, and it has a twin if either version has its code more than once. For each frame, the first of these applies:
- If its statement has a twin, and any statement of the function has moved, it has no place (`no_matching_statement`).
- If it's at the start of a statement that has a partner, and every way there now leads through new statements just above that partner, it goes to the first of them.
- If its statement has a partner, it goes on from the same instruction there.
- If its statement is the first of a run that was replaced, it goes to the first statement of the replacement. It goes on from the same instruction if all that it has done in the statement is unchanged. If that differs, the statement starts again, unless it has already stored, written, called or printed (`past_the_change`).
- Otherwise it has no place (`no_matching_statement`).

Every way leads through new statements if all of these hold:
- The statement above the frame's own has a partner too, or its own is the function's first. The new statements are those in between, and none of them has moved.
- Each statement that jumped to its own, itself included, has a partner that jumps to the first new one.
- Something led to its statement: a jump, the statement above, or the function's start.

Careful: any other frame that follows its statement counts the new ones above it as passed, even a guard that would have kept it out, and any bare `jump` can be taken for another, since targets are ignored. Rewind such a frame if it should run them.

A replacement has to be in the frame's own branch. Each other statement that jumped to the old one must have a partner that jumps to the replacement, so a statement and a jump to it take two swaps to rewrite. When the old statement was a jump's target, jumps have to enter the replacement at its start, and only there. A statement that nothing leads to has no replacement.

A move isn't a replacement. If the frame's statement has no partner, and either it or the one in its place has moved, the frame has no place. Other statements may move around a frame whose own has no twin, and it runs whatever now follows it, even a statement that it has run before. Even making a run of equal statements longer or shorter counts as a move, since none of them has a partner.

Careful: when nothing is seen to move, a branch can still be taken for another that starts alike, as when they change places and all that tells them apart is rewritten, or a new one stands where a deleted one was.

**Pointers** follow their targets. If a live pointer points at a variable that the edit removes, or at a word that an array loses, the edit is refused (`loses_target`). For a lost word, that reason has its index, as in "a[2] is removed". A dead pointer is left to dangle, even if the array grows again. A pointer is live if it's in a global or an operand, in a variable that its frame may load or take the address of before overwriting it, or in a variable that a live pointer points into. All of that is judged by the new code.

It's also refused if the larger frames wouldn't fit in the machine's memory (`exceeds_max_words`). That goes by a frame's whole size, so one variable can grow by what another gives up.

## What a rewind does
The frame goes to the start of the first statement that has the line, whether that's earlier or later, and loses its operands. Every newer frame is dropped. Nothing is undone or run, so to make a call afresh, rewind its caller. With a swap, the frame can be any function's, and the line is in the code that it will have afterward.

Which frames are in the way is judged by the machine as it would be afterward, so a swap with a rewind may succeed where neither would alone.
- The rewound frame has the place that you chose, even if it was in a twin, so it never gets `no_matching_statement` or `past_the_change`. The other reasons apply from that place, including `missing_argument` for a parameter that an earlier swap brought.
- Older frames follow the rules for a swap.
- A dropped frame is in the way only if a live pointer points at one of its variables (`loses_target`). Nothing in a dropped frame or a lost operand is live. A dead pointer is left to dangle. Careful: one that already dangles is never in the way, so a later rewind can lead to code that follows it, and faults.
- Room is counted without the dropped frames and the rewound frame's operands.

A refusal gives each frame the line where it's paused. For a rewind alone, its `change` is `:rewind`, and it begins "can't rewind f:", where f is the rewound frame's function.

## What's proved
These hold for every machine and every call that returns or fails. The claims are on `Machine` in src/machine.stet and its methods in src/swap.stet and src/rewind.stet, and src/rules/ defines their terms.

**Making, running, swapping and rewinding a machine keep it in order.** Its frames never overlap, and each is at an instruction of its function, with just the operands that the code expects there. Running never gives a target to a pointer that dangles.

**A swap or a rewind that fails** leaves the machine exactly as it was.

**A valid request is refused just when a frame is in the way** by the rules above. That's when the frame:
- has no place
- would lose a word that isn't 0 from a variable that shrinks
- has no room to grow, counting the operands from before the swap, except those that a rewind drops
- may read a parameter that has no argument
- may read a name that changes scope, from anywhere but the first instruction
- would lose a word that a live pointer points at

**A refusal lists just those frames,** oldest first, and each reason is true of its frame. It names every missing argument, every change of scope that's in the way, and every variable that would shrink past a word that isn't 0. A `loses_target` names a variable that a live pointer points into. It has no index just if that variable is removed or dropped, and otherwise has the index of a lost word that's pointed at.

**A swap with no rewind is accepted if it fits and only adds.** It may add, grow or reorder variables, and add statements that are unlike the old ones. It can still be refused if a new variable hides a global that the function uses, or a frame may read a parameter that has no argument.

**A rewind to a frame or a line that isn't there fails.** For a rewind alone, the failure is `InvalidRewind`.

**After a swap that succeeds,** with no rewind:
- The function has the new instructions and variables, and every other function is unchanged.
- Each of its frames is at the place that the rules give. Other functions' frames keep their return addresses.
- A frame goes on partway through a statement only if it has run just the instructions before that point, and it keeps its operands. It starts a statement again only if it hadn't yet stored, written, called or printed in its old one.
- A statement that both versions have exactly once is never taken for a different one, wherever it has moved, except that a frame at its start may go to new statements just above it.
- A frame skips nothing that's put just above its statement, if it hasn't begun that statement, nothing jumped there, and the statement above or the function's start led there. That's for an edit that keeps both statements, and only adds or deletes ones that the other version has no copy of.
- If any statement has moved, no frame of the function was in a statement that has a twin. An edit always counts as a move if it changes the order of two statements that have no twins.
- If a frame goes to a statement with different code, the statement above it is unchanged, and each other statement that jumped to the old one has a copy that jumps to the new one.
- Every global, and every kept variable in every frame, keeps its numbers. A shrink only throws away zeros.
- A new parameter has no argument, and one that had none still has none while it's a parameter. Every other new word is 0.
- In the function's frames, no path from the new place loads a parameter that has no argument, or takes its address, before storing to it.
- Nor does any path do that to a name that has changed scope, unless the new place is the function's first instruction.
- A pointer keeps its target if that's kept, as it always is for a live pointer. Any other pointer dangles, so none comes to point at something else.
- The swap hasn't grown the machine past `max_words`, and every word that a frame gives up has stopped counting toward it.

**After a rewind that succeeds,** alone or with a swap:
- The chosen frame is the newest, and is at the start of the first statement that has the line, with no operands. No path from there reads a parameter that has no argument before storing to it.
- What's said above of variables and pointers holds for the globals and the frames that stay. So no live pointer has lost its target, and each pointer into a dropped frame dangles, as it does after any later run, swap or rewind.
- With a swap, the rest of that list holds too, for the code and the older frames. Without one, the code is unchanged, and the older frames are where they were, with their operands.

**Where the proofs stop.** A frame's place, and so whether it's in the way, depends on which statements are partners. It's proved that partners have the same code and are in order. If an edit only adds or deletes statements that the other version has no copy of, it's also proved that all the rest have partners. For other edits, finding the right partners is only tested.

These are only tested too:
- which code is valid, whether a bad request to `swap_and_rewind` gives `InvalidCode` or `InvalidRewind`, and the assembler
- what each instruction computes, and so that a harmless edit can't be noticed as the program goes on, and that a parameter gets an argument just when its frame stores to it
- that a pointer can be moved to every word of its variable, including those that an array gains, and not past the end of one that has shrunk
- that a call succeeds whenever it fits in `max_words`, and so can use the words that a shrink gives up
- that just deleting a frame's branch doesn't send it to an equal statement in the next one
- that just adding or just deleting statements never takes another copy of a frame's statement for its own
- what `frame` and `globals` show, the lines and wording of a refusal, that it lists missing arguments, names that change scope and variables that shrink once each and in order, and which holders it names for lost targets
- how often a search visits an instruction
- that no call panics or runs forever. Indexes and arithmetic are checked at run time.

The tests run random programs beside a plain machine that has no addresses (tests/model.tests and tests/model_swap.tests). Their edits change statements, locals and parameters in any function, `main` included, with and without rewinds, and half of the machines only have room for a few frames. tests/any_code.tests does the same with instructions in any order, test/backward_jumps.stet times a swap, and slow/main.stet has one test that's too large to run with the others.

## Speed
These are from bench/main.stet, on one core. The machine runs about 450 million instructions a second.

| Change | Time |
|-|-|
| 1,000,000 active frames, with the same variables | 10 ms |
| 1,000,000 active frames that all move, each with a pointer | 110 ms |
| 1,000,000 active frames, each refused for a missing argument or a change of scope | 120 ms |
| A rewind that drops 1,000,000 frames, alone or with a swap | 2 ms |
| A rewind alone that drops one frame, and keeps 1,000,000 | 60 ms |
| 2,000 frames at different calls, each with 200 dead pointers to a removed variable | 50 ms |
| 100,000 statements, with ten or all of them rewritten | 15 ms |
| 100,000 equal statements, cut down to one or to half | 4 ms |
| 100,000 statements, with 10,000 of them shuffled | 300 ms |
| 100,000 statements, where 10,000 copies of one become copies of another | 300 ms |

Aligning leaves out any statement whose code only one version has. Of the rest, an edit removes some and inserts others, and a move does both. At worst, the time is the function's length times the smaller of those two counts. So an edit that only removes or only inserts takes linear time. One that does a lot of both is quadratic, even if it reorders nothing: reversing 100,000 statements takes a minute and 900 MB. Each different place that frames are at also costs as many steps as they've run of its statement.

Shrinking an array in 1,000,000 frames takes about 1.3 times as long as growing it, or nearly 3 times if each frame has a dead pointer to a lost word.

Live pointers are only looked for if some pointer's target is removed, lost in a shrink or dropped, reads of a parameter only if some frame has no argument for it, and reads of another name only if it changes scope. Each searches a function once for each 64 of its variables, or of the globals for a name that has become one, however many frames it has. However the jumps are laid out, a search visits each instruction at most twice if no loop stores to one of its 64 variables. If one does, the worst is a visit for each variable. With 10,000 live pointers and 100,000 statements that each jump back, a swap takes under 2 s. Jumps to random places make it five to eight times as slow.
