# hotswap
Edit and continue for a small simulated machine. Give it a paused machine and new code for one function. It aligns the old and new statements, rebuilds each of that function's active frames, and adjusts the return addresses and the pointers into the stack. If it can't, it leaves the machine as it was, and lists the frames that are in the way.

Add it with `stet add PATH_TO_THIS_FOLDER me/hotswap`.

```stet
import me/hotswap { Machine, Refusal, assemble, assemble_function }

const buggy = """
  fn main()
    var total, count
    push 12; store total
    load total; load count; divide; ret
  """

fn main() {
  var machine = Machine(assemble(buggy))
  Console.print("{machine.run()}")  // fault(division_by_zero)

  fixed = assemble_function(buggy.replace("load count", "load count; push 1; add"))
  machine.swap(fixed) catch Refusal(refusal) {
    Console.print("{refusal}")  // This has a line for each reason of each frame.
    return
  }

  Console.print("{machine.run()}")  // finished(12)
}
```

demo/main.stet fixes a recursion that's full of pointers, and shows a refusal. Build it with `stet build demo/main.stet -o tmp/demo`.

| Call | What it does |
|-|-|
| `assemble(text)`, `assemble_function(text)` | Read code from text, or fail with `SyntaxError`. A compiler can build the `Program` and `Function` records itself (src/code.stet). |
| `Machine(program, max_words)` | Checks the program, and pauses at the start of `main`, or fails with `InvalidCode`. `max_words` limits memory, and is 2^22 if left out. |
| `run(max_steps)` | Runs until `:printed(n)`, `:finished(n)`, `:fault(why)` or `:out_of_steps`. There's no limit on steps if you give none. A fault leaves the machine paused just before it. |
| `swap(function)` | Replaces the function of that name, in place. It fails with `Refusal` if frames are in the way, or with `InvalidCode` if the code is faulty or takes another number of parameters. |
| `frame_count()`, `frame(depth)`, `globals()` | Show lines, variables and operands. Main's frame is at depth 0. |

A Machine is a plain value, so `copy machine` is a snapshot, and `==` compares two.

## The machine
It's a stack machine, with the globals and all the frames in one memory. A word is a 64-bit number or a pointer. A pointer can move within its own variable, and it dangles once that variable is gone. Overflow, and following a pointer that dangles, are faults.

In text, `global a, row[8]` lines come first. `fn name(a, b)` starts a function, and `var x, row[8]` declares its locals, which start as 0. Every other line is one statement: an optional `label:`, and then instructions with `;` between them. A statement must leave no operands behind. `#` starts a comment.

| Instruction | Pops | Pushes |
|-|-|-|
| `push 7` | | the number |
| `drop` | a value | |
| `add`, `subtract`, `multiply`, `divide`, `remainder`, `less` | two numbers | the result |
| `equal` | two values | 1 or 0 |
| `load x` | | x's first word |
| `store x` | a value for x's first word | |
| `address x` | | a pointer to x's first word |
| `offset` | a pointer and a count | the pointer, moved |
| `read` | a pointer | its target |
| `write` | a pointer and a value for its target | |
| `jump label` | | |
| `jump_unless label` | a value, and jumps if it's 0 | |
| `call f` | the arguments | the result |
| `ret` | the result | |
| `print` | a number, and pauses | |

## What a swap does
**Variables** are matched by name. A kept one retains its value wherever it moves, and an array that grows gains zeros. One that shrinks refuses the edit (`variable_shrinks`). Careful: a new variable is 0 in the active frames, and a renamed variable is a new one. New statements that a frame has already passed aren't run for it.

**A parameter is new** if the old version has no parameter or local of its name, so no active frame's caller passed it. It shows as 0, but has no argument in a frame until that frame stores to it, or it stops being a parameter. In that swap or any later change, a frame is in the way if it may load or take the address of such a parameter before overwriting it, judged by the new code from the frame's new place. It gets a `missing_argument` for each, in the parameters' order, unless it has no place.

**Statements** are compared by their code, ignoring line numbers and jump targets. Two are partners only if every shortest edit pairs them. A statement has moved if both versions have a copy of it that has no partner, and it has a twin if either version has its code more than once. For each frame, the first of these applies:
- If its statement has a twin, and any statement of the function has moved, it has no place (`no_matching_statement`).
- If its statement has a partner, it goes on from the same instruction there.
- If its statement is the first of a run that was replaced, it goes to the first statement of the replacement. It goes on from the same instruction if all that it has done in the statement is unchanged. If that differs, the statement starts again, unless it has already stored, written, called or printed (`past_the_change`).
- Otherwise it has no place (`no_matching_statement`).

A replacement has to be in the frame's own branch. Each other statement that jumped to the old one must have a partner that jumps to the replacement, so a statement and a jump to it take two swaps to rewrite. When the old statement was a jump's target, jumps have to enter the replacement at its start, and only there. A statement that nothing leads to has no replacement.

A move isn't a replacement. If the frame's statement has no partner, and either it or the one in its place has moved, the frame has no place. Other statements may move around a frame whose own has no twin, and it runs whatever now follows it, even a statement that it has run before. Even making a run of equal statements longer or shorter counts as a move, since none of them has a partner.

Careful: when nothing is seen to move, a branch can still be taken for another that starts alike, as when they change places and all that tells them apart is rewritten, or a new one stands where a deleted one was.

**Pointers** follow their targets. If the edit removes a variable that a live pointer points at, it's refused (`loses_target`), and a dead pointer is left to dangle. A pointer is live if it's in a global or an operand, in a variable that its frame may load or take the address of before overwriting it, or in a variable that a live pointer points into. All of that is judged by the new code.

It's also refused if the larger frames wouldn't fit in the machine's memory (`exceeds_max_words`).

## What's proved
These hold for every machine and every call that returns or fails. The claims are on `Machine` in src/machine.stet and `Machine.swap` in src/swap.stet, and src/rules/ defines the swap's terms.

**Making, running and swapping a machine keep it in order.** Its frames never overlap, and each is at an instruction of its function, with just the operands that the code expects there.

**A swap that fails** leaves the machine exactly as it was.

**Valid code is refused just when a frame is in the way** by the rules above: it has no place, one of its variables shrinks, it has no room to grow, it may read a new parameter, or a live pointer would lose a target in it. The refusal lists just those frames, oldest first, and each of their reasons is true. None of their missing arguments is left out. An edit that fits is always accepted if it only adds, grows or reorders variables, and adds statements that are unlike the old ones, unless a new variable hides a global that the function uses, or is a parameter that a frame may read. Room is judged with the operands that the machine has before the swap.

**After a swap that succeeds:**
- The function has the new instructions and variables, and every other function is unchanged.
- Each of its frames is at the place that the rules give. Other functions' frames keep their return addresses.
- A frame has run just the instructions that lead up to its place in its statement, and has the same operands. Or else it starts a statement with none, and had had no effect in its old one.
- A statement that both versions have exactly once is never taken for a different one, wherever it has moved.
- If any statement has moved, no frame of the function was in a statement that has a twin. Whatever the partners are, that holds if two statements that both versions have exactly once have changed order.
- A frame only goes to a statement with different code if that follows the same code as the old one did, and is jumped to by the same code as jumped to the old one from elsewhere.
- Every word of every kept variable is still there, in every frame and among the globals, and one that held a number holds the same number. Every new word is 0.
- No path from a frame's new place loads a new parameter, or takes its address, before storing to it.
- A pointer keeps its target if that's kept, as it always is for a live pointer. Any other pointer dangles, so none comes to point at something else.
- The swap hasn't grown the machine past `max_words`.

**Where the proofs stop.** The rules for places start from the statements' partners. It's proved that partners have the same code and are in order. It's also proved that if the versions are the same, apart from statements whose code only one of them has, then all the others have partners. For other edits, that the partners are just those of every shortest edit is only tested.

These are only tested too:
- which code is valid, and the assembler
- what each instruction computes, and so that a harmless edit can't be noticed as the program goes on
- that a pointer can be moved to every word of its variable, including those that an array gains
- that just deleting a frame's branch doesn't send it to an equal statement in the next one
- that just adding or just deleting statements never sends a frame to another copy of its own
- what `frame` and `globals` show, the lines in a refusal, that it lists missing arguments once each and in order, and which variables and holders it names for lost targets
- that no call panics or runs forever. Indexes and arithmetic are checked at run time.

The tests run random programs beside a plain machine that has no addresses (tests/model.tests and tests/model_swap.tests). Their edits change statements, locals and parameters in any function, `main` included, and half of the machines only have room for a few frames. tests/any_code.tests does the same with instructions in any order, and slow/main.stet has one test that's too large to run with the others.

## Speed
These are from bench/main.stet, on one core. The machine runs 200 to 300 million instructions a second.

| Swap | Time |
|-|-|
| 1,000,000 active frames, with the same variables | 30 ms |
| 1,000,000 active frames that all move, each with a pointer | 200 ms |
| 1,000,000 active frames, each refused for a missing argument | 200 ms |
| 2,000 frames at different calls, each with 200 dead pointers to a removed variable | 50 ms |
| 100,000 statements, with ten or all of them rewritten | 30 ms |
| 100,000 equal statements, cut down to one or to half | 10 ms |
| 100,000 statements, with 10,000 of them shuffled | 900 ms |
| 100,000 statements, where 10,000 copies of one become copies of another | 900 ms |

Aligning leaves out any statement whose code only one version has. Of the rest, an edit removes some and inserts others, and a move does both. At worst, the time is the function's length times the smaller of those two counts. So an edit that only removes or only inserts takes linear time. One that does a lot of both is quadratic, even if it reorders nothing: reversing 100,000 statements takes a minute and 900 MB. Each different place that frames are at also costs as many steps as they've run of its statement.

Live pointers are only looked for if some pointer's target is removed, and missing arguments only if a parameter is new. Each searches a function once for each 64 of its variables, however many frames it has.
