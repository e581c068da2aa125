// Rewinds alone.

import hotswap { Function, InvalidRewind, Machine, Program, Refusal, Statement, Value }
import ./helpers { error_of, paused, run_on, try_rewind, try_swap, value_of }
import ./programs { average, counted, kept_in_global }

test "a rewind says whether it's the frame or the line that isn't there" {
  var machine = paused(average, :fault(:division_by_zero))
  depth = each(1, -1, Int.min_value(), Int.max_value())
  expect machine.rewind(depth, 5) fails InvalidRewind.no_such_frame(depth)
  expect machine.rewind(0, 5) fails InvalidRewind.no_such_line("main", 5)
  expect error_of(() => try_rewind(edit machine, depth, 4)) == "there's no frame {depth}"
  expect error_of(() => try_rewind(edit machine, 0, 2)) == "no statement of main has line 2"
}

test "a rewind drops the newer frames and the operands, and undoes nothing" {
  var machine = paused(counted, :fault(:division_by_zero))
  machine.rewind(0, 9)
  expect machine.frame_count() == 1 and machine.frame(0)?.operands == []
  expect machine.run() == :finished(1)
}

test "a frame goes to the first statement that has the line, in whatever order the lines are" {
  printing = [(9, 1), (-4, 2), (5, 3), (-4, 4)].map(((line, number)) => {
    Statement { line, code: [:push(number), :print] }
  })

  statements = printing + [Statement { line: 0, code: [:push(0), :ret] }]
  var machine = Machine(Program { functions: [Function { name: "main", statements }] })
  for _ in 0..each(0..10) { _ = machine.run(1) }
  machine.rewind(0, -4)
  expect run_on(edit machine) == [:printed(2), :printed(3), :printed(4), :finished(0)]
}

test "older frames at the same address as the rewound one stay there" {
  countdown = """
    fn f(n) / load n; jump_unless base / load n; load n; push 1; subtract; call f; add; ret
    base: push 0; print / push 100; ret / fn main() / push 4; call f; ret
    """

  var machine = paused(countdown, :printed(0))
  machine.rewind(3, 5)
  expect machine.run() == :finished(107)
}

test "a frame can't be dropped while a global points into it" {
  var machine = paused(kept_in_global, :printed(0))
  expect machine.rewind(0, 8) fails Refusal { change: :rewind, .. }
  expect try_rewind(edit machine, 0, 8) == """
    can't rewind main:
      frame 1, line 6: x is removed, but the global keep still points at it
    """

  expect machine.run() == :finished(0)
}

const handed_out = """
  fn f(out) / var x / load out; address x; write / push 0; print / push 0; ret
  fn main() / var p / address p; call f; drop / load p; read; ret / push 5; ret
  """

test "whether a pointer into a dropped frame is live depends on the line" {
  var machine = paused(handed_out, :printed(0))
  expect try_rewind(edit machine, 0, 9) == """
    can't rewind main:
      frame 1, line 5: x is removed, but p in frame 0 still points at it
    """

  machine.rewind(0, 10)
  expect value_of(machine, 0, "p") == Value.dangling
  expect machine.run() == :finished(5)
}

test "a pointer into a dropped frame still dangles when the call is made afresh" {
  source = """
    global out / fn f() / var x / address x; drop / push 0; print / load out; address x; write
    push 0; store out / push 1; print / push 0; ret
    fn main() / var p / address p; store out / call f; ret
    """

  var machine = paused(source, :printed(0))
  expect machine.run() == :printed(1)
  machine.rewind(0, 13)
  expect machine.run() == :printed(0)
  expect value_of(machine, 0, "p") == Value.dangling
}

test "no pointer in a dropped frame is live, even if a live one leads to it" {
  source = """
    global keep / fn g() / var y / load keep; address y; write / address y; push 0; print; ret
    fn f() / var x / address x; store keep / call g; drop / load x; read; ret
    fn main() / call f; ret
    """

  var machine = paused(source, :printed(0))
  expect try_rewind(edit machine, 0, 12) == """
    can't rewind main:
      frame 1, line 9: x is removed, but the global keep still points at it
    """
}

test "a rewind can't lead back to a parameter that has no argument" {
  source = "fn f(n) / load n; print / push 0; ret"
  var machine = paused("{source} / fn main() / push 7; call f; ret", :printed(7))
  expect try_swap(edit machine, "fn f(m) / load m; print / push 0; ret") == "accepted"
  expect try_rewind(edit machine, 1, 2) == """
    can't rewind f:
      frame 1, line 3: m is a new parameter, and it has no argument in this frame
    """

  // The caller passes one when it makes the call afresh.
  machine.rewind(0, 5)
  expect machine.run() == :printed(7)
  machine.rewind(1, 2)
  expect machine.run() == :printed(7)
}
