// Swaps that put new statements just above a frame. In the code here, a / separates two lines.

import hotswap { Value }
import ./helpers { run_on, start }
import ./rewind { lines, paused }
import ./shrink { editing }

test "a frame at the end of a loop runs a new test for leaving it" {
  body = "fn main() / var i / top: load i; push 1; add; store i / load i; print"
  var machine = paused("{body} / jump top", :printed(1))
  ending = "load i; push 3; equal; jump_unless top / jump done / done: load i; ret"
  expect editing(edit machine, "{body} / {ending}") == "accepted"
  expect machine.frame(0)?.line == 5
  expect run_on(edit machine) == [:printed(2), :printed(3), :finished(3)]
}

test "a frame runs a new guard's test, though the guard has a copy of its statement" {
  body = "fn main() / var n / push 5; store n / push 0; print"
  var machine = paused("{body} / push 0; ret", :printed(0))
  ending = "load n; push 0; less; jump_unless ok / push 0; ret / ok: load n; ret"
  expect editing(edit machine, "{body} / {ending}") == "accepted"
  expect run_on(edit machine) == [:finished(5)]
}

const odd_numbers = """
  fn main() / var i / top: load i; push 1; add; store i
  load i; push 2; remainder; jump_unless next / load i; print
  next: load i; push 4; equal; jump_unless top / load i; ret
  """

test "a frame at a label runs a new statement that takes the label" {
  var machine = paused(odd_numbers, :printed(1))
  expect editing(edit machine, odd_numbers.replace("next:", "next: push 9; print /")) == "accepted"
  expect machine.frame(0)?.line == 6
  expect run_on(edit machine) == [:printed(9), :printed(9), :printed(3), :printed(9), :finished(4)]
}

test "a frame at a label has passed a new statement above the label" {
  var machine = paused(odd_numbers, :printed(1))
  expect editing(edit machine, odd_numbers.replace("next:", "push 9; print / next:")) == "accepted"
  expect machine.frame(0)?.line == 7
  expect run_on(edit machine) == [:printed(3), :printed(9), :finished(4)]
}

const divides = """
  fn main() / var total, count / push 12; store total / load total; load count; divide; ret
  """

test "a machine that hasn't run yet runs a new first statement" {
  var machine = start(lines(divides))
  expect editing(edit machine, divides.replace("push 12", "push 3; store count / push 12"))
    == "accepted"
  expect machine.run() == :finished(4)
}

test "a frame that has begun its statement has passed a new one above it" {
  var machine = paused(divides, :fault(:division_by_zero))
  expect editing(edit machine, divides.replace("load total", "push 3; store count / load total"))
    == "accepted"
  expect machine.frame(0)?.line == 5
  expect machine.frame(0)?.operands == [Value.number(12), Value.number(0)]
  expect machine.run() == :fault(:division_by_zero)
}
