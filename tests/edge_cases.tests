// The rules in README.md and NOTES.md whose results might surprise a user.

import ./helpers { run_on, start, try_swap, try_swap_and_rewind }

// Runs to the first stop, and swaps. Returns the later stops, or else the refusal's last reason.
fn after_swap(program: Str, function: Str, max_words: Size = 1000) -> Text {
  var machine = start(program, max_words)
  _ = machine.run()
  refusal = try_swap(edit machine, function)
  refusal.cut_last(':').1?.trim() else run_on(edit machine).map(stop => "{stop}").join(", ")
}

test "an operand can't be fixed once its statement has made a call" {
  main = "fn main()/call f; push 0; divide; ret"
  expect after_swap("fn f()/push 8; ret/{main}", main.replace("push 0", "push 2"))
    == "it has already run a part of this statement that the edit changes"
}

test "loading an array's first word keeps all of its pointers live" {
  setup = "address row; push 1; offset; address x; write"
  rest = "push 0; print/load row; ret"
  expect after_swap("fn main()/var x, row[2]/{setup}/{rest}", "fn main()/var row[2]/{rest}")
    == "x is removed, but row[1] in frame 0 still points at it"
}

test "operands that a swap would drop still count toward max_words" {
  expect after_swap("fn main()/push 1; push 0; divide; ret", "fn main()/var a/load a; ret", 3)
    == "the larger frame doesn't fit in the machine's max_words"
}

test "an unused variable can make a later call overflow the stack" {
  main = "fn main()/push 0; print/call f; ret"
  expect after_swap("fn f()/push 1; ret/{main}", "fn f()/var unused[10]/push 1; ret", 10)
    == "fault(stack_overflow)"
}

test "giving one frame a place can show that another is in the way" {
  (guard, pause) = ("load p; jump_unless deeper", "push 0; print")
  var machine = start("""
    fn f(p)
      var x
      {guard}
      {pause}
      load p; read; ret
      deeper: address x; store p
      load p; call f; ret
    fn main()
      push 0; call f; ret
    """)

  expect machine.run() == :printed(0)
  edited = "fn f(p)\n{guard}\n{pause}\nload p; read; ret\ndeeper: load p; call f; ret"
  expect try_swap(edit machine, edited.replace("load p; read; ret", ""))
    == "can't swap f:\n  frame 2, line 5: no new statement matches the one that it's in"
  expect try_swap(edit machine, edited)
    == "can't swap f:\n  frame 1, line 7: x is removed, but p in frame 2 still points at it"
}

test "correcting the order of parameters only reaches a call that's made afresh" {
  body = "load a; load b; subtract; ret"
  var machine = start("fn sub(b, a) / {body} / fn main() / push 10; push 3; call sub; ret")
  expect machine.run(3) == :out_of_steps
  (depth, line, answer) = each((1, 2, -7), (0, 4, 7))
  expect try_swap_and_rewind(edit machine, "fn sub(a, b) / {body}", depth, line) == "accepted"
  expect machine.run() == :finished(answer)
}
