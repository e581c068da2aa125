// A long run divides by zero, deep in a recursion. One fix is refused, and another is swapped in.

import hotswap { Machine, Refusal, assemble, assemble_function }

// It should write 60/1 + 60/2 + … + 60/(n + 1) through `answer`, but it divides by n.
const buggy = """
  fn series(n, answer)
    var rest, slot
    address rest; store slot
    load n; jump_unless sum
    load n; push 1; subtract; load slot; call series; drop
    sum: load answer; push 60; load n; divide; load rest; add; write
    load answer; read; print
    push 0; ret
  """

const main_function = """
  fn main()
    var i, total
    busy: load i; push 1; add; store i
    load i; push 100000; equal; jump_unless busy
    push 2; address total; call series; drop
    load total; ret
  """

fn show_frames(machine: Machine) {
  for depth in 0..machine.frame_count() {
    frame = machine.frame(depth) else panic("it's active")
    variables = frame.variables.map((name, values) => match values[0] {
      :number(number) => "{name} = {number}"
      :pointer(target) => "{name} -> {target}"
      :dangling => "{name} dangles"
    })

    Console.print("  frame {depth}: {frame.function}, line {frame.line}: {variables.join(", ")}")
  }
}

fn run_on(edit machine: Machine) {
  loop {
    stop = machine.run()
    Console.print("{stop}")
    if stop is not :printed(_) { return }
  }
}

fn try_fix(edit machine: Machine, source: Str) {
  machine.swap(assemble_function(source)) catch Refusal(refusal) {
    Console.print("{refusal}")
    return
  }

  Console.print("swapped")
}

fn main() {
  var machine = Machine(assemble("{buggy}\n{main_function}"))
  run_on(edit machine)
  show_frames(machine)

  fixed = buggy.replace("load n; divide", "load n; push 1; add; divide")
  Console.print("\nFix the division, and rename a variable:")
  try_fix(edit machine, fixed.replace("rest", "subtotal"))

  Console.print("\nFix the division, and add a variable:")
  try_fix(edit machine, fixed.replace("var rest", "var spare\n  var rest"))
  show_frames(machine)
  run_on(edit machine)
}
