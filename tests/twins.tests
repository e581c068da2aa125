// Frames in statements whose code appears more than once.

import hotswap { Function, Machine, Program, Refusal, Statement }
import random
import ./helpers { run_on, start, try_swap }

const choice = "fn main()\npush 0; jump_unless one\njump two\n"
const one = "one: push 7; print\npush 8; print\npush 1; ret\n"
const two = "two: push 7; print\npush 8; print\npush 2; ret\n"

fn no_place_at(line: Int) -> Text {
  "can't swap main:\n  frame 0, line {line}: no new statement matches the one that it's in"
}

test "a frame has no place when its branch is exchanged with one that starts alike" {
  var machine = start("{choice}{one}{two}")
  expect machine.run() == :printed(7)
  expect try_swap(edit machine, "{choice}{two}{one}") == no_place_at(5)
  expect run_on(edit machine) == [:printed(8), :finished(1)]
}

test "those branches can be exchanged while the frame's statement has no twin" {
  var machine = start("{choice}{one}{two}")
  expect try_swap(edit machine, "{choice}{two}{one}") == "accepted"
  expect run_on(edit machine) == [:printed(7), :printed(8), :finished(1)]
}

test "a frame whose statement has a twin keeps its place if nothing moves" {
  var machine = start("{choice}{one}{two}")
  expect machine.run() == :printed(7)
  expect try_swap(edit machine, "{choice}{one.replace("push 1", "push 5")}{two}") == "accepted"
  expect run_on(edit machine) == [:printed(8), :finished(5)]
}

test "a frame has no place when it could be in either of two copies of its statement" {
  twin = "push 1; print; push 0; drop"
  var machine = start("fn main()\n{twin}\npush 0; ret")
  expect machine.run() == :printed(1)
  expect try_swap(edit machine, "fn main()\n{twin}\npush 9; print\n{twin}\npush 0; ret")
    == no_place_at(2)
  expect run_on(edit machine) == [:finished(0)]
}

test "a statement that faulted can be fixed, though it has a twin" {
  above = """
    fn main()
      var a, b
      push 2; store a
      push 8; load a; divide; print
      push 0; store a
      push 4; store b
    """

  var machine = start("{above}\npush 8; load a; divide; print\npush 0; ret")
  expect run_on(edit machine) == [:printed(4), :fault(:division_by_zero)]
  expect try_swap(edit machine, "{above}\npush 8; load b; divide; print\npush 0; ret") == "accepted"
  expect run_on(edit machine) == [:printed(2), :finished(0)]
}

// A swap ignores lines, so they can tell a test which statement is which.
fn idle(number: Int, line: Int) -> Statement { Statement { line, code: [:push(number), :drop] } }

fn main_of(statements: [Statement]) -> Function {
  last = Statement { line: -1, code: [:push(0), :ret] }
  Function { name: "main", statements: statements + [last] }
}

test "whichever copies are added or deleted, a frame stays in its own or is in the way" (
  seed: u64,
) {
  var rng = random.new(seed)
  fewer = List.filled_by(1 + rng.below(6), line => idle(rng.below(3), line))
  var more = copy fewer
  for _ in 0..=rng.below(4) {
    more.insert(rng.below(more.size + 1), idle(rng.below(4), more.size))
  }

  (before, after) = if rng.below(2) == 0 { (fewer, more) } else { (more, fewer) }
  for steps in 0..2 * before.size {
    var machine = Machine(Program { functions: [main_of(before)] })
    expect machine.run(steps) == :out_of_steps
    machine.swap(main_of(after)) catch Refusal(_) {}
    own = before[steps / 2]
    if machine.frame(0)?.line != own.line {
      // It hasn't begun its statement, and is at the first of those that were added just above.
      end = after.find(own) else panic("it's kept")
      first = (after[..end].find_last_where(statement => before.has(statement)) else -1) + 1
      expect steps % 2 == 0 and machine.frame(0)?.line == after[first].line
    }
  }
}

// This is the limit that README.md gives.
test "when nothing is seen to move, a branch can be taken for another that starts alike" {
  var machine = start("{choice}{one}{two}")
  expect machine.run() == :printed(7)
  exchanged = "{choice}{two.replace("push 2", "push 3")}{one.replace("push 1", "push 4")}"
  replaced = "{choice}{one}{two}"
    .replace("one", "three")
    .replace("push 0", "push 9")
    .replace("push 1", "push 3")
  expect try_swap(edit machine, each(exchanged, replaced)) == "accepted"
  expect run_on(edit machine) == [:printed(8), :finished(3)]
}
