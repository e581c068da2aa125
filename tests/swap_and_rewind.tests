// Swaps that have a rewind.

import hotswap { Value }
import ./helpers { error_of, paused, run_on, try_rewind, try_swap, try_swap_and_rewind, value_of }
import ./programs { average, counted, kept_in_global }

test "a fault is mended by a new statement that the frame was past" {
  var machine = paused(average, :fault(:division_by_zero))
  fix = average.replace("push 12; store total", "push 99; store total / push 3; store count")
  expect error_of(() => try_swap_and_rewind(edit machine, fix, 1, 4)) == "there's no frame 1"
  expect error_of(() => try_swap_and_rewind(edit machine, fix, 0, 2))
    == "no statement of main has line 2"
  expect error_of(() => try_rewind(edit machine, 0, 5)) == "no statement of main has line 5"
  expect try_swap_and_rewind(edit machine, fix, 0, 4) == "accepted"
  expect machine.frame(0)?.line == 4 and machine.frame(0)?.operands == []
  expect value_of(machine, 0, "total") == Value.number(12)
  expect value_of(machine, 0, "count") == Value.number(0)
  expect machine.run() == :finished(4)
  expect error_of(() => try_rewind(edit machine, 0, 4)) == "there's no frame 0"
}

test "invalid code is reported before a bad frame or line" {
  var machine = paused(average, :fault(:division_by_zero))
  expect error_of(() => try_swap_and_rewind(edit machine, "fn main() / load x; ret", each(0, 1), 9))
    == "main, line 2: there's no variable named x"
}

test "a call is made afresh in the new code by rewinding its caller" {
  var machine = paused(counted, :fault(:division_by_zero))
  fix = """
    fn f(n) / var k / load calls; push 1; add; store calls / load k; load n; add; store k
    load k; push 2; divide; ret
    """

  expect error_of(() => try_swap_and_rewind(edit machine, fix, 0, 3))
    == "no statement of main has line 3"
  expect try_swap_and_rewind(edit machine, fix, 0, 8) == "accepted"
  expect machine.frame_count() == 1 and machine.frame(0)?.operands == []
  expect machine.globals().get("calls") == [Value.number(1)]
  expect run_on(edit machine) == [:printed(104), :finished(2)]
}

test "room is counted without the dropped frames" {
  endless = "fn f(n) / load n; push 1; subtract; call f; load n; add; ret"
  var machine = paused("{endless} / fn main() / push 3; call f; ret", :fault(:stack_overflow), 14)
  expect machine.frame_count() == 7
  fix = endless.replace("(n)", "(n) / var spare / load n; jump_unless base") + "/ base: push 0; ret"
  expect try_swap_and_rewind(edit machine, fix, 5, 3) == """
    can't swap f:
      frame 4, line 2: the larger frame doesn't fit in the machine's max_words
      frame 5, line 2: the larger frame doesn't fit in the machine's max_words
    """

  expect try_swap_and_rewind(edit machine, fix, 4, 3) == "accepted"
  for depth in 1..=3 { expect machine.frame(depth)?.line == 4 }
  expect machine.run() == :finished(6)
}

test "room is counted without the rewound frame's operands" {
  var machine = paused("fn main() / push 1; push 0; divide; ret", :fault(:division_by_zero), 3)
  expect try_swap_and_rewind(edit machine, "fn main() / var a[3] / load a; ret", 0, 3)
    == "can't swap main:\n  frame 0, line 2: the larger frame doesn't fit in the machine's max_words"
  expect try_swap_and_rewind(edit machine, "fn main() / var a[2] / load a; ret", 0, 3) == "accepted"
}

test "a dropped frame of another function can be in a swap's way" {
  var machine = paused(kept_in_global, :printed(0))
  expect try_swap_and_rewind(edit machine, "fn main() / push 5; ret", 0, 2) == """
    can't swap main:
      frame 1, line 6: x is removed, but the global keep still points at it
    """

  expect machine.run() == :finished(0)
}

test "pointers are judged from the chosen line, and one that dangles is never in the way" {
  rest = "load p; read; print / push 0; ret"
  var machine = paused("fn main() / var x, p / address x; store p / {rest}", :printed(0))
  expect try_swap_and_rewind(edit machine, "fn main() / var p / {rest}", 0, 3) == """
    can't swap main:
      frame 0, line 5: x is removed, but p in frame 0 still points at it
    """

  expect try_swap_and_rewind(edit machine, "fn main() / var p / {rest}", 0, 4) == "accepted"
  expect value_of(machine, 0, "p") == Value.dangling
  machine.rewind(0, 3)
  expect machine.run() == :fault(:dangling_pointer)
}

const echo = "fn f(n) / load n; print / push 3; store n / push 0; print / push 0; ret"
const renamed = "fn f(m) / load m; print / push 3; store m / push 0; print / push 0; ret"
const caller = "fn main() / push 7; call f; ret"
const lacks_m = "\n  frame 1, line 3: m is a new parameter, and it has no argument in this frame"

test "a new parameter has no argument until its frame stores to it" {
  var machine = paused("{echo} / {caller}", :printed(7))
  expect try_swap_and_rewind(edit machine, renamed, 1, 2) == "can't swap f:{lacks_m}"
  expect try_swap_and_rewind(edit machine, renamed, 1, 3) == "accepted"
  expect try_rewind(edit machine, 1, 2) == "can't rewind f:{lacks_m}"
  expect try_swap(edit machine, renamed.replace("push 3", "load m")) == "can't swap f:{lacks_m}"
  expect try_swap_and_rewind(edit machine, caller, 1, 2) == "can't swap main:{lacks_m}"
  expect machine.run() == :printed(0)
  machine.rewind(1, 2)
  expect machine.run() == :printed(3)
}

test "a frame that was in a twin goes where it's told" {
  choice = "fn main() / push 0; jump_unless one / jump two"
  one = "one: push 7; print / push 8; print / push 1; ret"
  two = "two: push 7; print / push 8; print / push 2; ret"
  var machine = paused("{choice} / {one} / {two}", :printed(7))
  expect try_swap(edit machine, "{choice} / {two} / {one}")
    == "can't swap main:\n  frame 0, line 5: no new statement matches the one that it's in"
  expect try_swap_and_rewind(edit machine, "{choice} / {two} / {one}", 0, 8) == "accepted"
  expect run_on(edit machine) == [:printed(8), :finished(1)]
}

test "of three frames at one address, only the one that's older than the rewind needs a place" {
  countdown = """
    fn f(n) / load n; jump_unless base / load n; push 1; subtract; call f; ret
    base: push 0; print / push 0; ret
    """

  var machine = paused("{countdown} / fn main() / push 3; call f; ret", :printed(0))
  expect try_swap_and_rewind(edit machine, countdown.replace("push 1", "load n"), 2, 3) == """
    can't swap f:
      frame 1, line 3: it has already run a part of this statement that the edit changes
    """
}

test "a variable may shrink if all of its frames are dropped, but their pointers still count" {
  source = kept_in_global.replace("var x", "var x[2]")
  smaller = "fn f() / var x / push 4; ret"
  var held = paused(source, :printed(0))
  var free = paused(source.replace("store keep", "drop"), :printed(0))
  expect try_swap_and_rewind(edit held, smaller, 0, 8)
    == "can't swap f:\n  frame 1, line 6: x is removed, but the global keep still points at it"
  expect try_swap_and_rewind(edit free, smaller, 0, 8) == "accepted"
  expect free.run() == :finished(4)
}

test "a dropped frame is listed even if the pointer into it is in a variable that shrinks" {
  f = "fn f(out) / var x / load out; address x; write / push 0; print / push 0; ret"
  main = "fn main() / var row[2] / address row; push 1; offset; call f; drop / load row; ret"
  var machine = paused("{f} / {main}", :printed(0))
  expect try_swap_and_rewind(edit machine, main.replace("[2]", ""), 0, 4) == """
    can't swap main:
      frame 0, line 8: row would be too small to keep its value
      frame 1, line 5: x is removed, but row[1] in frame 0 still points at it
    """
}

test "one refusal lists a swapped frame, another function's rewound frame and a dropped one" {
  f = "fn f(n) / push 3; call h; drop / load n; ret"
  h = "fn h(k) / load k; print / call leaf; ret"
  leaf =
    "fn leaf() / var x[3] / address x; push 2; offset; store keep / push 0; print / push 0; ret"
  var machine = paused("global keep / {f} / {h} / {leaf} / {caller}", :printed(3))
  expect try_swap(edit machine, h.replace("k", "j")) == "accepted"
  expect machine.run() == :printed(0)
  expect try_swap_and_rewind(edit machine, "fn f(m) / push 3; call h; drop / load m; ret", 2, 2)
    == """
      can't swap f:
        frame 1, line 3: m is a new parameter, and it has no argument in this frame
        frame 2, line 3: j is a new parameter, and it has no argument in this frame
        frame 3, line 12: x is removed, but the global keep still points at it
      """

  expect machine.run() == :finished(7)
}
