// Declares more words than a Size can count, which takes about 4 GB and 10 s. Run it with
// `stet build slow/main.stet -o tmp/slow && tmp/slow`.

import hotswap { InvalidCode, Machine, Program, Variable, assemble_function }

fn main() -> u8 {
  var function = assemble_function("fn main()\npush 0; ret")
  var machine = Machine(Program { functions: [function] })
  function.locals = List.filled_by((1 << 24) + 1, i => Variable { name: "v{i}", size: 0xffff_ffff })
  machine.swap(function) catch InvalidCode(invalid) {
    Console.print("passed: {invalid}")
    return 0
  }

  Console.print("failed: the swap was accepted")
  1
}
