// Swaps that bring new parameters, for which no caller of an active frame passed an argument.

import hotswap { Value }
import random { Rng }
import ./drafts { pick }
import ./helpers { run_on, start, try_swap }

const echo = "fn f(n)\npush 0; print\nload n; ret\nfn main()\npush 7; call f; ret"

fn missing(depth: Size, line: Int, name: Str) -> Text {
  "\n  frame {depth}, line {line}: {name} is a new parameter, and it has no argument in this frame"
}

test "a parameter can't be renamed while a frame may still read it" {
  var machine = start(echo)
  expect machine.run() == :printed(0)
  expect try_swap(edit machine, "fn f(m)\npush 0; print\nload m; ret") == """
    can't swap f:
      frame 1, line 3: m is a new parameter, and it has no argument in this frame
    """

  expect run_on(edit machine) == [:finished(7)]
}

test "a new parameter is accepted if the frame stores to it first, or is past reading it" {
  (source, answer) = each(
    ("fn f(m)\npush 0; print\npush 3; store m\nload m; ret", 3),
    ("fn f(m)\nvar n\nload m; store n\npush 0; print\nload n; ret", 7),
  )

  var machine = start(echo)
  expect machine.run() == :printed(0)
  expect try_swap(edit machine, source) == "accepted"
  expect run_on(edit machine) == [:finished(answer)]
}

test "only the frames that may read a new parameter are in the way" {
  countdown = """
    fn f(n)
      var k
      load n; store k
      load k; jump_unless base
      load k; push 1; subtract; call f; drop
      load n; ret
      base: push 0; print
      push 0; ret
    """

  var machine = start("{countdown}\nfn main()\npush 2; call f; ret")
  expect machine.run() == :printed(0)
  expect try_swap(edit machine, countdown.replace("(n)", "(m)").replace("load n", "load m"))
    == "can't swap f:{missing(1, 5, "m")}{missing(2, 5, "m")}"
  expect run_on(edit machine) == [:finished(2)]
}

test "a statement that starts again needs each of its arguments, in the parameters' order" {
  var machine =
    start("fn f(a, b)\nload b; load a; divide; ret\nfn main()\npush 0; push 6; call f; ret")
  expect machine.run() == :fault(:division_by_zero)
  expect try_swap(edit machine, "fn f(x, y)\nload y; load x; add; ret")
    == "can't swap f:{missing(1, 2, "x")}{missing(1, 2, "y")}"
}

test "taking a new parameter's address counts as reading it, even to write there" {
  var machine = start(echo)
  expect machine.run() == :printed(0)
  expect try_swap(edit machine, "fn f(m)\npush 0; print\naddress m; push 3; write\npush 0; ret")
    == "can't swap f:{missing(1, 3, "m")}"
}

test "a parameter isn't new if it was a local, but is if it was a global" {
  body = "push 0; print\nload k; ret"
  main = "fn main()\npush 7; call f; ret"
  var local = start("fn f(n)\nvar k\npush 4; store k\n{body}\n{main}")
  var global = start("global k\nfn f(n)\npush 4; store k\n{body}\n{main}")
  expect local.run() == :printed(0) and global.run() == :printed(0)
  expect try_swap(edit global, "fn f(k)\n{body}") == "can't swap f:{missing(1, 5, "k")}"
  expect try_swap(edit local, "fn f(k)\n{body}") == "accepted"
  expect local.run() == :finished(4)
}

test "a new parameter that isn't read shows as 0, and no later swap can have the frame read it" {
  var machine = start(echo)
  expect machine.run() == :printed(0)
  expect try_swap(edit machine, "fn f(m)\npush 0; print\npush 1; ret") == "accepted"
  expect machine.frame(1)?.variables == Map.of_pairs([("m", [Value.number(0)])])
  expect try_swap(edit machine, "fn f(m)\npush 0; print\nload m; ret")
    == "can't swap f:{missing(1, 3, "m")}"
  expect machine.run() == :finished(1)
}

test "a parameter still has no argument once it has moved" {
  body = "push 0; print\npush 1; ret"
  var machine = start("fn f(a, b)\n{body}\nfn main()\npush 7; push 8; call f; ret")
  expect machine.run() == :printed(0)
  expect try_swap(edit machine, "fn f(a, m)\n{body}") == "accepted"
  expect try_swap(edit machine, "fn f(m, a)\nvar k\n{body}") == "accepted"
  expect try_swap(edit machine, "fn f(m, a)\npush 0; print\nload a; load m; add; ret")
    == "can't swap f:{missing(1, 4, "m")}"
}

test "a frame may read a new parameter once it has stored to it, though another frame hasn't" {
  countdown = """
    fn f(m)
      var n
      load n; jump_unless base
      push 0; call f; drop
      base: push 0; print
      push 3; store m
      push 1; print
      push 0; ret
    """

  original = countdown.replace("f(m)", "f(n)").replace("var n", "").replace("store m", "store n")
  var machine = start("{original}\nfn main()\npush 1; call f; ret")
  expect machine.run() == :printed(0)
  expect try_swap(edit machine, countdown) == "accepted"
  expect machine.run() == :printed(1)

  reading = countdown.replace("store m", "drop").replace("push 0; ret", "load m; ret")
  expect try_swap(edit machine, reading) == "can't swap f:{missing(1, 4, "m")}"
  expect machine.run() == :printed(0) and machine.run() == :printed(1)
  expect try_swap(edit machine, reading) == "accepted"
  expect machine.run() == :finished(3)
}

test "a parameter that becomes a local is a plain 0, even if it's a parameter again later" {
  var machine = start(echo)
  expect machine.run() == :printed(0)
  expect try_swap(edit machine, "fn f(m)\npush 0; print\npush 1; ret") == "accepted"
  body = "push 0; print\nload m; push 5; add; ret"
  expect try_swap(edit machine, "fn f(k)\nvar m\n{body}") == "accepted"
  if each(false, true) {
    expect try_swap(edit machine, "fn f(m)\n{body}") == "accepted"
  }

  expect machine.run() == :finished(5)
}

test "an edit that only adds can still be refused for a new parameter" {
  var machine = start(echo)
  expect machine.run(2) == :out_of_steps
  expect try_swap(edit machine, "fn f(m)\nvar n\npush 0; print\nload m; print\nload n; ret")
    == "can't swap f:{missing(1, 2, "m")}"
}

test "a missing argument is listed with a frame's other reasons, unless it has no place" {
  var machine =
    start(echo.replace("(n)", "(n)\nvar row[2]\naddress row; push 1; offset; push 9; write"))
  expect machine.run(7) == :out_of_steps
  shrinks = "\n  frame 1, line 4: row would be too small to keep its value"
  expect try_swap(edit machine, "fn f(m)\nvar row\npush 0; print\nload m; ret")
    == "can't swap f:{shrinks}{missing(1, 4, "m")}"
  expect try_swap(edit machine, "fn f(m)\nvar n\nload n; ret\nload m; ret")
    == "can't swap f:\n  frame 1, line 4: no new statement matches the one that it's in"
}

// Code that loads, stores and points at the parameters A and B, and jumps about.
fn random_body(edit rng: Rng) -> Text {
  var body = ""
  for index in 0..6 {
    name = pick(["A", "B"], edit rng)
    body.add(
      "s{index}: push {index}; drop; " + match rng.below(6) {
        0 => "load {name}; print\n"
        1 => "address {name}; read; print\n"
        2 => "push 5; store {name}\n"
        3 => "push 1; load flag; subtract; store flag; load flag; jump_unless s{rng.below(7)}\n"
        4 => "push 3; push 4; call f; drop\n"
        else => "push 9; print\n"
      }
    )
  }

  "fn f(A, B)\n{body}s6: push 0; ret"
}

test "renaming parameters is refused, or else can't be noticed" (seed: u64) {
  var rng = random.new(seed)
  body = random_body(edit rng)
  renamed = body.replace("A", "x").replace("B", pick(["B", "y"], edit rng))
  var machine = start("global flag\n{body}\nfn main()\npush 1; push 2; call f; ret")
  for _ in 0..20 {
    _ = machine.run(1 + rng.below(3))
    var untouched = copy machine, swapped = copy machine
    _ = try_swap(edit swapped, renamed)
    for _ in 0..10 { expect swapped.run(50) == untouched.run(50) }
  }
}
