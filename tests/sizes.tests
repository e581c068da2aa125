// Swaps that would run out of time if their work grew much faster than the machine and the code.

import hotswap { assemble_function }
import ./helpers { start }

fn lines(count: Size, line: fn(Int) -> Text) -> Text {
  List.filled_by(count, i => "{line(i)}\n").join("")
}

test "a variable is removed from frames that wait at 1,000 different calls" {
  pointers = lines(200, i => "var p{i}")
  setup = "var x\n" + lines(200, i => "address x; store p{i}")
  calls =
    lines(1000, i => "load n; push {i}; equal; jump_unless s{i}; push {i + 1}; call f; drop\ns{i}:")
  body = "{calls}{"push 0; print\n".repeat(100_000)}push 0; ret"
  var machine = start("fn f(n)\n{pointers}{setup}{body}\nfn main()\npush 0; call f; ret")
  expect machine.run() == :printed(0)
  machine.swap(assemble_function("fn f(n)\n{pointers}{body}"))
}
