// Swaps that bring new parameters, for which no caller of an active frame passed an argument.

import ./helpers { refusal_of, run_on, start }

const echo = "fn f(n)\npush 0; print\nload n; ret\nfn main()\npush 7; call f; ret"

fn missing(depth: Size, line: Int, name: Str) -> Text {
  "\n  frame {depth}, line {line}: {name} is a new parameter, and it has no argument in this frame"
}

test "a parameter can't be renamed while a frame may still read it" {
  var machine = start(echo)
  expect machine.run() == :printed(0)
  expect refusal_of(edit machine, "fn f(m)\npush 0; print\nload m; ret") == """
    can't swap f:
      frame 1, line 3: m is a new parameter, and it has no argument in this frame
    """

  expect run_on(edit machine) == [:finished(7)]
}

test "a new parameter is accepted if the frame stores to it first, or is past reading it" {
  (source, answer) = each(
    ("fn f(m)\npush 0; print\npush 3; store m\nload m; ret", 3),
    ("fn f(m)\nvar n\nload m; store n\npush 0; print\nload n; ret", 7),
  )

  var machine = start(echo)
  expect machine.run() == :printed(0)
  expect refusal_of(edit machine, source) == "accepted"
  expect run_on(edit machine) == [:finished(answer)]
}

test "only the frames that may read a new parameter are in the way" {
  countdown = """
    fn f(n)
      var k
      load n; store k
      load k; jump_unless base
      load k; push 1; subtract; call f; drop
      load n; ret
      base: push 0; print
      push 0; ret
    """

  var machine = start("{countdown}\nfn main()\npush 2; call f; ret")
  expect machine.run() == :printed(0)
  expect refusal_of(edit machine, countdown.replace("(n)", "(m)").replace("load n", "load m"))
    == "can't swap f:{missing(1, 5, "m")}{missing(2, 5, "m")}"
  expect run_on(edit machine) == [:finished(2)]
}

test "a statement that starts again needs each of its arguments, in the parameters' order" {
  var machine =
    start("fn f(a, b)\nload b; load a; divide; ret\nfn main()\npush 0; push 6; call f; ret")
  expect machine.run() == :fault(:division_by_zero)
  expect refusal_of(edit machine, "fn f(x, y)\nload y; load x; add; ret")
    == "can't swap f:{missing(1, 2, "x")}{missing(1, 2, "y")}"
}
