# hotswap
Restarting after a tiny fix is painful when a bug takes an hour to reach. This package lets you fix a paused program instead, and carry on. The program runs on a small simulated machine, which comes with the package.

You give it the paused machine and new code for one function. It *swaps* that code in, and carries every active call, or *frame*, across with its variables and pointers. If some frame can't be carried across, the swap is refused. The machine then stays as it was, and you're told which frames are in the way, and why. You can also *rewind* a frame to a line that you choose.

## Your first swap
Add the package to a Stet project with `stet add PATH_TO_THIS_FOLDER me/hotswap`. Save this as src/main.stet, and run it with `stet run src/main.stet`. The simulated program divides by zero, is mended, and then finishes.

```stet
import me/hotswap { Machine, Refusal, assemble, assemble_function }

const buggy = """
  fn main()
    var total, count
    push 12; store total
    load total; load count; divide; ret
  """

fn main() {
  var machine = Machine(assemble(buggy))
  Console.print("{machine.run()}")  // fault(division_by_zero)

  fixed = assemble_function(buggy.replace("load count", "load count; push 1; add"))
  machine.swap(fixed) catch Refusal(refusal) {
    Console.print("{refusal}")  // This has a line for each reason of each frame.
    return
  }

  Console.print("{machine.run()}")  // finished(12)
}
```

If the frame is already past the place of your fix, give a rewind with the swap. This program mends the same fault with a new statement above it, and sends main's frame back to that line.

```stet
import me/hotswap { Machine, assemble, assemble_function }

const buggy = """
  fn main()
    var total, count
    push 12; store total
    load total; load count; divide; ret
  """

const fixed = """
  fn main()
    var total, count
    push 12; store total
    push 3; store count
    load total; load count; divide; ret
  """

fn main() {
  var machine = Machine(assemble(buggy))
  Console.print("{machine.run()}")  // fault(division_by_zero)

  machine.swap_and_rewind(assemble_function(fixed), depth: 0, line: 4)
  Console.print("{machine.run()}")  // finished(4)
}
```

For a longer example, run `stet run demo/main.stet` in this folder. It fixes a recursion that's full of pointers, and shows a refusal.

## What's proved, and what's only tested
These are proved for every machine, and for every call that returns or fails. [The proofs in detail](#the-proofs-in-detail) has the exact terms.
- A swap or a rewind that fails changes nothing.
- A valid request is refused just when the rules below put a frame in the way. The refusal lists just those frames, and each reason that it gives is true.
- Every global keeps its numbers, and so does every variable that the edit keeps, in every frame that stays. An array that shrinks only loses zeros.
- A pointer that the program can still use keeps its target. No pointer comes to point at something else.
- Each frame goes on from the place that the rules give it, or from the line that you rewind it to.

A frame's place depends on how the old and new statements are paired up. It's proved that paired statements have the same code and are in order. If an edit only adds or deletes statements that the other version has no copy of, it's also proved that all the rest are paired. For any other edit, finding the right pairs is only tested.

These things are only tested too:
- The assembler reads text correctly, and just the code that's faulty is rejected. A bad request to `swap_and_rewind` gets the right one of its two errors.
- Each instruction computes what it should, a harmless edit can't be noticed, and a new parameter gets a value just when its frame stores to it.
- A pointer can be moved to every word of its variable, including those that an array gains, and not past the end of one that has shrunk.
- A call succeeds whenever it fits in memory, so it can use the words that a shrink gives up.
- Just deleting a frame's branch doesn't send it to an equal statement in the next one. Just adding or just deleting statements never takes another copy of its statement for its own.
- `frame` and `globals` show the truth.
- A refusal has the right lines and wording, and names the pointers that would lose their targets. It lists the other names once each, and in order.
- A search of the code visits each instruction no more often than [Speed](#speed) says.
- No call panics or runs forever. Indexes and arithmetic are checked at run time.

## How an accepted change can surprise you
A swap keeps the program's state, but it doesn't know what you meant. All of these are accepted with no warning.

**A variable may not hold what you expect.**
- A new variable is 0 in the active frames. A renamed variable counts as a new one, so it loses its value.
- Parameters are matched by name in the active frames, but later calls pass them by position. So correcting their order doesn't mend a call that has begun. Rewind its caller to make the call afresh.
- If a name changes from a global to a local or back, only that swap is judged. A later swap or rewind can lead to code that reads the name before storing to it.
- A rewind undoes nothing, so the statements that run again see what they did the first time.

**A frame may skip code, or run it twice.** Rewind the frame if it should go on from somewhere else.
- New statements that a frame has already passed aren't run for it. Those just above it count as passed too, unless it's at the start of its statement and every way there now leads through them. So it can skip a new guard that would have kept it out.
- When statements move around a frame, it runs whatever now follows its own. It can repeat one that has moved below it, and miss one that has moved above it.

**A frame may go on in the wrong branch.**
- Jump targets are ignored when statements are compared, so any bare `jump` can be taken for another.
- When nothing is seen to move, a branch can be taken for another that starts alike. That can happen if they change places and all that tells them apart is rewritten, or if a new branch stands where a deleted one was.

**The program may fault later.**
- A pointer that the program can no longer use may lose its target, and then it dangles for good, even if you bring the variable back. It's never in the way again, so a later swap or rewind can lead to code that follows it, and faults.
- A new variable takes memory even if it's unused, so it can make a later call overflow the stack.

## The calls
| Call | What it does |
|-|-|
| `assemble(text)`, `assemble_function(text)` | Read code from text, or fail with `SyntaxError`. A compiler can build the `Program` and `Function` records itself (src/code.stet). |
| `Machine(program, max_words)` | Checks the program, and pauses at the start of `main`, or fails with `InvalidCode`. `max_words` limits memory, and is 2^22 if left out. |
| `run(max_steps)` | Runs until `:printed(n)`, `:finished(n)`, `:fault(why)` or `:out_of_steps`. There's no limit on steps if you give none. A fault leaves the machine paused just before it. |
| `swap(function)` | Replaces the function of that name, in place. It fails with `Refusal` if frames are in the way, or with `InvalidCode` if the code is faulty or takes another number of parameters. |
| `rewind(depth, line)` | Sends that frame to that line, and drops the newer ones. It fails with `Refusal` if frames are in the way, or with `InvalidRewind`, which is `no_such_frame` or `no_such_line`. |
| `swap_and_rewind(function, depth, line)` | Does both as one change, or neither. It reports `InvalidCode` first, and then `InvalidRewind` or `Refusal`. |
| `frame_count()`, `frame(depth)`, `globals()` | Show lines, variables and operands. Main's frame is at depth 0. |

A Machine is a plain value, so `copy machine` is a snapshot, and `==` compares two.

## The machine
It's a stack machine, with the globals and all the frames in one memory. A word is a 64-bit number or a pointer. A pointer can move within its own variable, and it dangles once that variable is gone. Overflow, and following a pointer that dangles, are faults.

In text, `global a, row[8]` lines come first. `fn name(a, b)` starts a function, and `var x, row[8]` declares its locals, which start as 0. Every other line is one statement: an optional `label:`, and then instructions with `;` between them. A statement must leave no operands behind. `#` starts a comment.

| Instruction | Pops | Pushes |
|-|-|-|
| `push 7` | | the number |
| `drop` | a value | |
| `add`, `subtract`, `multiply`, `divide`, `remainder`, `less` | two numbers | the result |
| `equal` | two values | 1 or 0 |
| `load x` | | x's first word |
| `store x` | a value for x's first word | |
| `address x` | | a pointer to x's first word |
| `offset` | a pointer and a count | the pointer, moved |
| `read` | a pointer | its target |
| `write` | a pointer and a value for its target | |
| `jump label` | | |
| `jump_unless label` | a value, and jumps if it's 0 | |
| `call f` | the arguments | the result |
| `ret` | the result | |
| `print` | a number, and pauses | |

## The rules for a swap
A frame that's in the way is given one or more *reasons*, whose names are in parentheses below. Several rules ask whether a frame *may read* a variable. It may if some path from its new place, in the new code, loads the variable or takes its address before overwriting it.

### Variables
Variables are matched by name. One that's kept retains its value wherever it moves, and an array that grows gains zeros.

An array that shrinks loses its last words. They're free at once for later calls, and an `offset` past the new end faults. An array that becomes a parameter shrinks to one word. A frame is in the way if a word that it would lose holds anything but the number 0 (`variable_shrinks`). That's so even if the word is a pointer that dangles, or won't be read again. The refusal names each such variable, in the old code's order.

A frame is also in the way if it has no room to grow in the machine's memory (`exceeds_max_words`). That goes by its whole size, so one variable can grow by what another gives up.

### New parameters
A parameter is new if the old version has no parameter or local of its name. No active frame's caller passed it, so it has no argument, though it shows as 0. That lasts until the frame stores to it, or it stops being a parameter.

A frame is in the way if it may read a parameter that has no argument (`missing_argument`), in that swap or in any later change. The refusal names each one, in the parameters' order. A frame that has no place isn't given this reason.

### Names that change scope
A name changes scope if both versions' instructions use it, and it's a global in just one of them. That happens when a new local hides a global, for example.

A frame of the function is in the way if it may read such a name (`changes_scope`). The refusal names each one, in the globals' order. A frame isn't given this reason if it has no place, or if it would go on from the function's very first instruction. A new parameter only gets `missing_argument`.

### Pointers
Pointers follow their targets. A frame is in the way if a live pointer points at a variable that the edit removes from it, or at a word that one of its arrays loses (`loses_target`). For a lost word, the reason has its index, as in "a[2] is removed". A dead pointer is left to dangle, even if the array grows again.

A pointer is *live* if it's in a global, in an operand, in a variable that its frame may read, or in a variable that a live pointer points into. Any other pointer is *dead*.

### Where a frame goes on
Statements are compared by their code, ignoring line numbers and jump targets.
- An old statement and a new one are *partners* only if every shortest edit pairs them.
- A statement has *moved* if both versions have a copy of it that has no partner. Even making a run of equal statements longer or shorter counts as a move, since none of them has a partner.
- A statement has a *twin* if either version has its code more than once.

The first of these that applies decides a frame's place:
1. If its statement has a twin, and any statement of the function has moved, it has no place (`no_matching_statement`).
2. If it's at the start of a statement that has a partner, and every way there now leads through new statements just above that partner, it goes to the first of them.
3. If its statement has a partner, it goes on from the same instruction there.
4. If its statement has a replacement, it goes there. It goes on from the same instruction if all that it has done in the statement is unchanged. Otherwise the statement starts again, unless it has already stored, written, called or printed (`past_the_change`).
5. Otherwise it has no place (`no_matching_statement`).

Every way leads through new statements if all of these hold:
- The statement above the frame's own has a partner too, or its own is the function's first. The new statements are those in between, and none of them has moved.
- Every jump to its statement is in a statement that has a partner, and now goes to the first new one. That includes its statement's jumps to itself.
- Something led to its statement, whether a jump, the statement above or the function's start.

When a run of old statements is replaced by a run of new ones, the first new one is the *replacement* of the first old one, if all of these hold:
- Neither of the two has moved.
- Each other statement that jumped to the old one has a partner that jumps to the new one, which keeps the frame in its own branch. So it takes two swaps to rewrite both a statement and a jump to it.
- If the old one was a jump's target, jumps enter the new run at its start, and only there.
- Something led to the old one.

Those two lists differ slightly on when the statement above leads to the one below. NOTES.md has that, along with some other rare cases.

## The rules for a rewind
The frame goes to the start of the first statement that has the line, whether that's earlier or later, and loses its operands. Every newer frame is dropped. Nothing is undone or run. With a swap, the frame can be any function's, and the line is in the code that it will have afterward.

Frames are judged by the machine as it would be afterward, so a swap with a rewind may succeed where neither would alone.
- The rewound frame has the place that you chose, even if it was in a twin, so it never gets `no_matching_statement` or `past_the_change`. The other reasons apply from that place, including `missing_argument` for a parameter that an earlier swap brought.
- Older frames follow the rules for a swap.
- A dropped frame is in the way only if a live pointer points at one of its variables (`loses_target`). No pointer in a dropped frame or a lost operand is live, and a dead pointer is left to dangle.
- Room is counted without the dropped frames and the rewound frame's operands.

A refusal gives each frame the line where it's paused. For a rewind alone, its `change` is `:rewind`, and it begins "can't rewind f:", where f is the rewound frame's function.

## The proofs in detail
The claims are in src/machine.stet, src/swap.stet and src/rewind.stet, and src/rules/ defines their terms.

**A machine is always in order,** whether it has just been made, run, swapped or rewound. Its frames never overlap. Each is at an instruction of its function, with just the operands that the code expects there. Running never gives a target to a pointer that dangles.

**A refusal lists its frames oldest first.** It names every missing argument, every change of scope that's in the way, and every variable that would lose a word that isn't 0. A `loses_target` names a variable that a live pointer points into. If that variable is removed or dropped, it has no index. Otherwise it has the index of a lost word that's pointed at.

**A swap with no rewind is accepted if it fits and only adds.** It may add, grow or reorder variables, and add statements that are unlike the old ones. It can still be refused if a new variable hides a global that the function uses, or if a frame may read a parameter that has no argument.

**A rewind to a frame or a line that isn't there fails.** For a rewind alone, the failure is `InvalidRewind`.

**After a swap that succeeds,** these hold for the code and the variables:
- The function has the new instructions and variables, and every other function is unchanged.
- A new parameter has no argument, and one that had none still has none while it's a parameter. Every other new word is 0.
- No frame of the function can read a parameter that has no argument before storing to it. The same goes for a name that has changed scope, unless the frame is at the function's first instruction.
- A pointer keeps its target if that's kept, as it always is for a live pointer. Any other pointer dangles.
- The swap hasn't grown the machine past `max_words`, and every word that a frame gives up has stopped counting toward it.

These hold for each frame that isn't rewound or dropped:
- A frame of another function keeps its return address.
- A frame goes on partway through a statement only if it has run just the instructions before that point, and it keeps its operands. It starts a statement again only if it hadn't yet stored, written, called or printed in its old one.
- A statement that both versions have exactly once is never taken for a different one, wherever it has moved. The one exception is that a frame at its start may go to new statements just above it.
- If any statement has moved, no frame of the function was in a statement that has a twin. Changing the order of two statements that have no twins always counts as a move.
- If a frame goes to a statement with different code, the statement above it is unchanged. Each other statement that jumped to the old one has a copy that jumps to the new one.
- Suppose that a frame hasn't begun its statement, and only the statement above or the function's start led there. Then it skips nothing that's put just above its statement. That's proved for an edit that keeps both statements, and only adds or deletes ones that the other version has no copy of.

**After a rewind that succeeds,** with or without a swap, these hold:
- The chosen frame is the newest, and is at the start of the first statement that has the line, with no operands. From there, it can't read a parameter that has no argument before storing to it.
- The globals and the frames that stay keep their values and pointers, as after a swap. Each pointer into a dropped frame dangles, and still does after any later run, swap or rewind.
- Without a swap, the code is unchanged, and the older frames are where they were, with their operands.

## Speed
These times are from bench/main.stet, on one core of a computer that ran about 450 million of the machine's instructions a second.

| Change | Time |
|-|-|
| 1,000,000 active frames, with the same variables | 10 ms |
| 1,000,000 active frames that all move, each with a pointer | 110 ms |
| 1,000,000 active frames, each refused for a missing argument or a change of scope | 120 ms |
| A rewind that drops 1,000,000 frames, alone or with a swap | under 2 ms |
| A rewind alone that drops one frame, and keeps 1,000,000 | under 60 ms |
| 2,000 frames at different calls, each with 200 dead pointers to a removed variable | 50 ms |
| 100,000 statements, with ten or all of them rewritten | 15 ms |
| 100,000 equal statements, cut down to one or to half | 4 ms |
| 100,000 statements, with 10,000 of them shuffled | 300 ms |
| 100,000 statements, where 10,000 copies of one become copies of another | 300 ms |

Shrinking an array in 1,000,000 frames takes about 1.3 times as long as growing it, or nearly 3 times if each frame has a dead pointer to a lost word.

An edit's size has no limit, but pairing its statements can be slow. A statement whose code only one version has is simply left out. Of the rest, an edit removes some and inserts others, and a move does both. At worst, the time is the function's length times the smaller of those two counts. So an edit that only removes or only inserts takes linear time. One that does a lot of both is quadratic, even if it reorders nothing. Reversing 100,000 statements takes a minute and 900 MB. Each different place that frames are at also costs as many steps as they've run of its statement.

Finding what frames may read takes a search of the code. It's only made if some pointer's target is lost, some frame has no argument for a parameter, or a name changes scope. Each of those searches a function once for each 64 of its variables, however many frames it has. For a name that has become a global, it's once for each 64 of the globals.

However the jumps are laid out, a search visits each instruction at most twice if no loop stores to one of its 64 variables. If one does, the worst is a visit for each variable. With 10,000 live pointers and 100,000 statements that each jump back, a swap takes under 2 s. Jumps to random places make it five to eight times as slow.

## The tests
The tests run random programs beside a plain machine that has no addresses (tests/comparison.tests). Their edits change statements, locals and parameters in any function, `main` included, with and without rewinds. Half of the machines only have room for a few frames. tests/any_code.tests does the same with instructions in any order, test/backward_jumps.stet times a swap, and slow/main.stet has one test that's too large to run with the others.
