// Swaps that make a variable smaller.

import hotswap { Location, Machine, Value }
import ./helpers { paused, try_swap, try_swap_and_rewind }

fn shows(machine: Machine, depth: Int, name: Str, numbers: [Int]) -> Bool {
  machine.frame(depth)?.variables.get(name) == numbers.map(number => Value.number(number))
}

fn too_small(depth: Int, line: Int, name: Str) -> Text {
  "\n  frame {depth}, line {line}: {name} would be too small to keep its value"
}

test "a recursion that ran out of memory goes on once its array is smaller" {
  f = """
    fn f(n) / var buf[8] / load n; store buf / load n; jump_unless base
    load n; push 1; subtract; call f; load buf; add; ret / base: push 0; ret
    """

  var machine = paused("{f} / fn main() / push 4; call f; ret", :fault(:stack_overflow), 32)
  expect machine.frame_count() == 4
  expect try_swap(edit machine, f.replace("[8]", "[2]")) == "accepted"
  for depth in 1..=3 { expect shows(machine, depth, "buf", [5 - depth, 0]) }
  expect machine.run() == :finished(10)
}

// Frame 1 has a 7 in a[0], frame 2 has one in a[1], and so on.
const diagonal = """
  fn f(n) / var a[4] / address a; load n; offset; push 7; write
  load n; push 3; less; jump_unless last / load n; push 1; add; call f; ret
  last: push 0; print / load n; ret
  """

fn deep_in_diagonal() -> Machine {
  paused("{diagonal} / fn main() / push 0; call f; ret", :printed(0))
}

test "just the frames that would lose something other than zeros are in the way" {
  var machine = deep_in_diagonal()
  expect machine.frame_count() == 5
  expect try_swap(edit machine, diagonal.replace("[4]", "[2]"))
    == "can't swap f:{too_small(3, 5, "a")}{too_small(4, 7, "a")}"
  expect try_swap(edit machine, diagonal.replace("[4]", "[3]"))
    == "can't swap f:{too_small(4, 7, "a")}"
}

test "a rewound frame's words count, and a dropped frame's don't" {
  var machine = deep_in_diagonal()
  smaller = diagonal.replace("[4]", "[2]")
  expect try_swap_and_rewind(edit machine, smaller, 3, 7) == "can't swap f:{too_small(3, 5, "a")}"
  expect try_swap_and_rewind(edit machine, smaller, 2, 7) == "accepted"
  expect shows(machine, 1, "a", [7, 0]) and shows(machine, 2, "a", [0, 7])
  expect machine.run() == :finished(1)
}

test "each variable is judged by what it holds now, and listed in the old code's order" {
  main = """
    fn main() / var a[2], b[2] / address a; push 1; offset; push 5; write
    address b; push 1; offset; push -5; write / push 1; print
    address a; push 1; offset; push 0; write / push 2; print / push 0; ret
    """

  var machine = paused(main, :printed(1))
  both = main.replace("a[2], b[2]", "b, a")
  expect try_swap(edit machine, both)
    == "can't swap main:{too_small(0, 6, "a")}{too_small(0, 6, "b")}"
  expect machine.run() == :printed(2)
  expect try_swap(edit machine, both) == "can't swap main:{too_small(0, 8, "b")}"
  expect try_swap(edit machine, main.replace("a[2]", "a")) == "accepted"
  expect shows(machine, 0, "a", [0]) and shows(machine, 0, "b", [0, -5])
}

test "an offset past the new end faults, and an array that grows again gains zeros" {
  main = """
    fn main() / var a[3], b / push 4; store a / push 9; store b / push 0; print
    address a; push 2; offset; read; load a; add; load b; add; ret
    """

  var machine = paused(main, :printed(0))
  expect try_swap(edit machine, main.replace("[3]", "[2]")) == "accepted"
  expect machine.run() == :fault(:out_of_bounds)
  expect try_swap(edit machine, main) == "accepted"
  expect shows(machine, 0, "a", [4, 0, 0])
  expect machine.run() == :finished(13)
}

test "one variable can grow by what another gives up" {
  main = "fn main() / var a[4], b / push 6; store a / push 0; print / load a; ret"
  var machine = paused(main, :printed(0), max_words: 6)
  expect try_swap(edit machine, main.replace("a[4], b", "a[2], b[4]"))
    == "can't swap main:\n  frame 0, line 5: the larger frame doesn't fit in the machine's max_words"
  expect try_swap(edit machine, main.replace("a[4], b", "a[2], b[3]")) == "accepted"
  expect machine.run() == :finished(6)
}

test "an array that becomes a parameter shrinks to one word" {
  body = "push 8; store a / push 0; print / load a; ret"
  var machine = paused("fn f(n) / var a[3] / {body} / fn main() / push 1; call f; ret", :printed(0))
  expect try_swap(edit machine, "fn f(a) / {body}") == "accepted"
  expect shows(machine, 1, "a", [8])
  expect machine.run() == :finished(8)
}

test "a pointer isn't 0, even if it dangles" {
  call = each("address a", "call gone")
  main =
    "fn main() / var a[2] / address a; push 1; offset; {call}; write / push 0; print / push 0; ret"
  var machine = paused("{main} / fn gone() / var x / address x; ret", :printed(0))
  expect try_swap(edit machine, main.replace("[2]", "")) == "can't swap main:{too_small(0, 5, "a")}"
}

const pointed_at = """
  fn main() / var a[4], p / address a; push 2; offset; store p / push 0; print
  load p; push 5; write / load p; read; ret
  """

test "a live pointer keeps its word, or else the shrink is refused" {
  var machine = paused(pointed_at, :printed(0))
  expect try_swap(edit machine, pointed_at.replace("[4]", "[2]"))
    == "can't swap main:\n  frame 0, line 5: a[2] is removed, but p in frame 0 still points at it"
  expect try_swap(edit machine, pointed_at.replace("a[4], p", "p, a[3]")) == "accepted"
  expect machine.run() == :finished(5)
}

test "a refusal names the word that a shrink loses, or else the variable that's removed" {
  (setup, rest) =
    ("address a; push 2; offset; store p", "push 0; print / load p; push 7; write / push 0; ret")
  var machine = paused("fn main() / var a[4], p / {setup} / {rest}", :printed(0))
  expect try_swap(edit machine, "fn main() / var {each("a[2]", "a")}, p / {setup} / {rest}")
    == "can't swap main:\n  frame 0, line 5: a[2] is removed, but p in frame 0 still points at it"
  expect try_swap(edit machine, "fn main() / var p / {rest}")
    == "can't swap main:\n  frame 0, line 5: a is removed, but p in frame 0 still points at it"
  expect try_swap(edit machine, "fn main() / var a[3], p / {setup} / {rest}") == "accepted"
  expect machine.run() == :finished(0)
}

test "an operand that points at a lost word is in the way, unless a rewind drops it" {
  main = "fn main() / var a[2] / address a; push 1; offset; push 0; print; read; ret / push 3; ret"
  var machine = paused(main, :printed(0))
  expect try_swap(edit machine, main.replace("[2]", "")) == """
    can't swap main:
      frame 0, line 3: a[1] is removed, but an operand in frame 0 still points at it
    """

  expect try_swap_and_rewind(edit machine, main.replace("[2]", ""), 0, 4) == "accepted"
  expect machine.run() == :finished(3)
}

test "a dead pointer to a lost word dangles for good, wherever the array goes" {
  var machine = paused(pointed_at, :printed(0))
  declared = each("a[2], p", "p, a[2]", "x[2], a[2], p")
  dead = pointed_at.replace("load p", "address a").replace("a[4], p", declared)
  expect try_swap(edit machine, dead) == "accepted"
  expect machine.frame(0)?.variables.get("p") == [Value.dangling]
  expect try_swap(edit machine, pointed_at) == "accepted"
  expect machine.run() == :fault(:dangling_pointer)
}

test "pointers to lost words are equal just if they were before" {
  main = """
    fn main() / var a[3], p, q, r / address a; push 1; offset; store p / load p; store q
    address a; push 2; offset; store r / push 0; print / push 0; ret
    """

  var machine = paused(main, :printed(0))
  expect try_swap(edit machine, main.replace("[3]", "")) == "accepted"
  (other, answer) = each(("load q", 1), ("load r", 0), ("address a; push 1; offset", 0))
  expect try_swap(edit machine, main.replace("push 0; ret", "load p; {other}; equal; ret"))
    == "accepted"
  expect machine.run() == :finished(answer)
}

test "a pointer in an array that shrinks to one word is dead if a store overwrites it" {
  body = "push 0; print / push 2; store a / load a; ret"
  var machine = paused("fn main() / var a[2], x / address x; store a / {body}", :printed(0))
  expect try_swap(edit machine, "fn main() / var a[2] / {body}")
    == "can't swap main:\n  frame 0, line 5: x is removed, but a in frame 0 still points at it"
  expect try_swap(edit machine, "fn main() / var a / {body}") == "accepted"
  expect machine.run() == :finished(2)
}

test "growing an array and shrinking it again leaves the machine as it was" {
  var machine = paused(pointed_at, :printed(0))
  before = machine
  expect try_swap(edit machine, pointed_at.replace("[4]", "[9]")) == "accepted"
  expect try_swap(edit machine, pointed_at) == "accepted"
  expect machine == before
}

test "a pointer in a global array's later word keeps its target" {
  main = """
    fn main() / var a[4] / address row; push 1; offset; address a; push 3; offset; write
    push 0; print / push 0; ret
    """

  var machine = paused("global row[2] / {main}", :printed(0))
  expect try_swap(edit machine, main.replace("a[4]", "a[3]")) == """
    can't swap main:
      frame 0, line 6: a[3] is removed, but the global row[1] still points at it
    """

  expect try_swap(edit machine, main.replace("a[4]", "b, a[5]")) == "accepted"
  expect machine.globals().get("row")
    == [Value.number(0), Value.pointer(Location { frame: 0, variable: "a", index: 3 })]
}
