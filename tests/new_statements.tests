// Swaps that put new statements just above a frame.

import hotswap { Machine, Value }
import random { Rng }
import ./helpers { paused, run_on, start, try_swap, try_swap_and_rewind }
import ./programs { average }

test "a frame at the end of a loop runs a new test for leaving it" {
  body = "fn main() / var i / top: load i; push 1; add; store i / load i; print"
  var machine = paused("{body} / jump top", :printed(1))
  ending = "load i; push 3; equal; jump_unless top / jump done / done: load i; ret"
  expect try_swap(edit machine, "{body} / {ending}") == "accepted"
  expect machine.frame(0)?.line == 5
  expect run_on(edit machine) == [:printed(2), :printed(3), :finished(3)]
}

test "a frame runs a new guard's test, though the guard has a copy of its statement" {
  body = "fn main() / var n / push 5; store n / push 0; print"
  var machine = paused("{body} / push 0; ret", :printed(0))
  ending = "load n; push 0; less; jump_unless ok / push 0; ret / ok: load n; ret"
  expect try_swap(edit machine, "{body} / {ending}") == "accepted"
  expect run_on(edit machine) == [:finished(5)]
}

const odd_numbers = """
  fn main() / var i / top: load i; push 1; add; store i
  load i; push 2; remainder; jump_unless next / load i; print
  next: load i; push 4; equal; jump_unless top / load i; ret
  """

test "a frame at a label runs a new statement that takes the label" {
  var machine = paused(odd_numbers, :printed(1))
  expect try_swap(edit machine, odd_numbers.replace("next:", "next: push 9; print /")) == "accepted"
  expect machine.frame(0)?.line == 6
  for number in [9, 9, 3, 9, 9] { expect machine.run() == :printed(number) }
  expect machine.run() == :finished(4)
}

test "a frame at a label has passed a new statement above the label" {
  var machine = paused(odd_numbers, :printed(1))
  expect try_swap(edit machine, odd_numbers.replace("next:", "push 9; print / next:")) == "accepted"
  expect machine.frame(0)?.line == 7
  expect run_on(edit machine) == [:printed(3), :printed(9), :finished(4)]
}

test "a machine that hasn't run yet runs a new first statement" {
  var machine = start(average)
  expect try_swap(edit machine, average.replace("push 12", "push 3; store count / push 12"))
    == "accepted"
  expect machine.run() == :finished(4)
}

test "a frame that has begun its statement has passed a new one above it" {
  var machine = paused(average, :fault(:division_by_zero))
  expect try_swap(edit machine, average.replace("load total", "push 3; store count / load total"))
    == "accepted"
  expect machine.frame(0)?.line == 5
  expect machine.frame(0)?.operands == [Value.number(12), Value.number(0)]
  expect machine.run() == :fault(:division_by_zero)
}

test "a rewind goes to its own line, and not to the new statements above it" {
  var machine = start(average)
  expect try_swap_and_rewind(
    edit machine,
    average.replace("push 12", "push 3; store count / push 12"),
    0,
    4,
  ) == "accepted"
  expect machine.run() == :fault(:division_by_zero)
}

test "a pointer is live if a new statement above the frame reads it" {
  var machine =
    paused("fn main() / var x, p / address x; store p / push 0; print / push 0; ret", :printed(0))
  expect try_swap(edit machine, "fn main() / var p / push 0; print / load p; print / push 0; ret")
    == "can't swap main:\n  frame 0, line 5: x is removed, but p in frame 0 still points at it"
}

test "a new statement above the frame can store to a new parameter" {
  f = "fn f(n) / push 0; print / push 1; print / load n; ret"
  var machine = paused("{f} / fn main() / push 7; call f; ret", :printed(0))
  edited = "fn f(m) / push 0; print / push 3; store m / push 1; print / load m; ret"
  expect try_swap(edit machine, edited) == "accepted"
  expect run_on(edit machine) == [:printed(1), :finished(3)]
}

// Returns a machine whose frame has been rewound to `push 5; ret`, just below this statement.
fn rewound_below(above: Str) -> Machine {
  var machine = start("fn main() / {above} / push 5; ret")
  machine.rewind(0, 3)
  machine
}

test "a ret in the middle of the statement above allows a replacement, but not new statements" {
  above = "push 1; ret; push 0; drop"
  var replaced = rewound_below(above), extended = rewound_below(above)
  expect try_swap(edit replaced, "fn main() / {above} / push 6; ret") == "accepted"
  expect replaced.run() == :finished(6)

  expect try_swap(edit extended, "fn main() / {above} / push 9; print / push 5; ret") == "accepted"
  expect extended.frame(0)?.line == 4
  expect extended.run() == :finished(5)
}

test "a ret at the end of the statement above doesn't allow a replacement" {
  var machine = rewound_below("push 1; ret")
  expect try_swap(edit machine, "fn main() / push 1; ret / push 6; ret")
    == "can't swap main:\n  frame 0, line 3: no new statement matches the one that it's in"
}

// How a statement ends once it has printed its own index, and how many instructions that takes.
type Ending { code: Text, steps: Int }

fn random_ending(count: Size, edit rng: Rng) -> Ending {
  match rng.below(4) {
    0 => Ending { code: "; jump s{rng.below(count)}", steps: 1 }
    1 => Ending { code: "; push {rng.below(2)}; jump_unless s{rng.below(count)}", steps: 2 }
    else => Ending { code: "", steps: 0 }
  }
}

// Each statement gets this many new ones above it, which take its label and print negative numbers.
fn numbered(endings: [Ending], additions: [Int]) -> Text {
  var source = "fn main()"
  for index, ending in endings {
    added = List.filled_by(additions[index], i => "push {-1 - 10 * index - i}; print /").join("")
    source.add("/ s{index}: {added} push {index}; print{ending.code}")
  }

  source
}

// Runs this many of the old statements, and any new ones among them.
fn run_statements(edit machine: Machine, count: Int, endings: [Ending]) {
  var left = count
  while left > 0 {
    if machine.run() is :printed(index) and index >= 0 {
      expect machine.run(endings[index].steps) == :out_of_steps
      left -= 1
    }
  }
}

test "between two statements, a frame goes on just as a fresh run of the new code would" (
  seed: u64,
) {
  var rng = random.new(seed)
  count = 1 + rng.below(6)
  var endings = List.filled_by(count - 1, _ => random_ending(count, edit rng))
  endings.push(Ending { code: "; jump s{rng.below(count)}", steps: 1 })
  edited = numbered(endings, List.filled_by(count, _ => rng.below(3)))
  var swapped = start(numbered(endings, List.filled(count, 0))), fresh = start(edited)
  done = rng.below(10)
  run_statements(edit swapped, done, endings)
  run_statements(edit fresh, done, endings)
  expect try_swap(edit swapped, edited) == "accepted"
  for _ in 0..10 { expect swapped.run() == fresh.run() }
}
