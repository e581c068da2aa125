// Times the machine, and swaps and rewinds on deep stacks and in long functions.

import hotswap { Function, Machine, Refusal, assemble, assemble_function }
import random

const depth = 1_000_000

// Every frame points into the one below it, and the newest adds up the chain once it's resumed.
const chain = """
  fn chain(n, below)
    var mine, spare
    load n; store mine
    load n; jump_unless end
    load n; push 1; subtract; address mine; call chain; load below; read; add; ret
    end: push 0; print
    load below; read; ret
  """

fn timed_swap(label: Str, edit machine: Machine, function: Function) {
  start = Clock.monotonic()
  var ending = "swapped"
  machine.swap(function) catch Refusal(refusal) { ending = "{refusal.frames.size} in the way" }
  Console.print("{label}: {ending}, in {Clock.monotonic() - start}")
}

fn time_loop() {
  var machine = Machine(assemble("""
    fn next(n)
      load n; push 1; add; ret
    fn main()
      var i
      top: load i; call next; store i
      jump top
    """))

  start = Clock.monotonic()
  stop = machine.run(200_000_000)
  Console.print("200,000,000 instructions: {stop}, in {Clock.monotonic() - start}")
}

fn deep_stack(source: Str = chain) -> Machine {
  main = "fn main()\nvar zero\npush {depth}; address zero; call chain; ret"
  var machine = Machine(assemble("{source}\n{main}"), max_words: 1 << 24)
  _ = machine.run()
  machine
}

fn time_deep_stack() {
  var machine = deep_stack()
  for (label, source) in [
    ("new code only", chain.replace("add; ret", "add; push 0; add; ret")),
    ("larger frames", chain.replace("mine, spare", "spare[4], mine")),
    ("smaller frames", chain.replace("mine, spare", "mine")),
    ("a lost target", chain.replace("mine", "renamed")),
    ("a missing argument", chain.replace("below", "renamed")),
  ] {
    timed_swap("{depth.with_commas()} frames, {label}", edit machine, assemble_function(source))
  }

  if machine.run() != :finished(depth * (depth + 1) / 2) { panic("the chain was damaged") }
}

// Every frame has a local that hides a global, and may read it.
fn time_scope_change() {
  source = chain.replace("load below; read", "load below; read; load spare; add")
  var machine = deep_stack("global spare\n{source}")
  function = assemble_function(source.replace("mine, spare", "mine"))
  timed_swap("{depth.with_commas()} frames, a change of scope", edit machine, function)
}

// In the second program, each frame has a dead pointer to a word that's lost.
fn time_shrinking() {
  for (note, setup) in [("", ""), (", dead pointers", "address spare; push 3; offset; store p\n")] {
    source = chain.replace("spare\n", "spare[4], p\n{setup}")
    for (label, size) in [("an array grows", 7), ("an array shrinks", 1)] {
      var machine = deep_stack(source)
      function = assemble_function(source.replace("[4]", "[{size}]"))
      timed_swap("{depth.with_commas()} frames, {label}{note}", edit machine, function)
      if machine.run() != :finished(depth * (depth + 1) / 2) { panic("the chain was damaged") }
    }
  }
}

fn time_rewinds() {
  larger = assemble_function(chain.replace("mine, spare", "spare[4], mine"))
  for dropped in [depth, 1] {
    var alone = deep_stack(), swapped = deep_stack()
    label = "{depth.with_commas()} frames, {dropped.with_commas()} dropped"
    start = Clock.monotonic()
    alone.rewind(depth + 1 - dropped, 3)
    middle = Clock.monotonic()
    swapped.swap_and_rewind(larger, depth + 1 - dropped, 3)
    Console.print("{label}: {middle - start}, or {Clock.monotonic() - middle} with larger frames")
  }
}

// Each frame waits at a call of its own, and has dead pointers to the variable that's removed.
fn time_many_calls(call_count: Size, pointer_count: Size) {
  var setup = "var x\n", body = ""
  for i in 0..pointer_count {
    setup.add("address x; store p{i}\n")
    body.add("var p{i}\n")
  }

  for i in 0..call_count {
    body.add("load n; push {i}; equal; jump_unless s{i}; push {i + 1}; call f; drop\ns{i}: ")
  }

  body.add("push 0; print\npush 0; ret")
  var machine = Machine(assemble("fn f(n)\n{setup}{body}\nfn main()\npush 0; call f; ret"))
  _ = machine.run()
  label = "{call_count.with_commas()} calls, {pointer_count.with_commas()} pointers in each frame"
  timed_swap(label, edit machine, assemble_function("fn f(n)\n{body}"))
}

fn long_main(numbers: [Int]) -> Text {
  "fn main()\n{numbers.map(number => "push {number}; print\n").join("")}push 0; ret"
}

fn time_long_function(size: Size) {
  numbers = List.filled_by(size, i => i)
  var tweaked = copy numbers, shuffled = copy numbers, rng = random.new(1)
  for i in 0..size by size / 10 { tweaked[i] = numbers[i + 5] }
  rng.shuffle(edit shuffled[..10_000])
  (zeros, ones) = (List.filled(size, 0), List.filled(size, 1))
  for (label, original, edited) in [
    ("ten changed", numbers, tweaked),
    ("all changed", numbers, numbers.map(number => -1 - number)),
    ("all alike, cut to one", zeros, List.filled(1, 0)),
    ("all alike, cut to half", zeros, List.filled(size / 2, 0)),
    ("10,000 shuffled", numbers, shuffled),
    (
      "10,000 copies of one turned into another",
      zeros[1..] + ones[..1],
      zeros[10_001..] + ones[..10_001],
    ),
  ] {
    var machine = Machine(assemble(long_main(original)))
    function = assemble_function(long_main(edited))
    timed_swap("{size.with_commas()} statements, {label}", edit machine, function)
  }
}

fn main() {
  time_loop()
  time_deep_stack()
  time_scope_change()
  time_shrinking()
  time_rewinds()
  time_many_calls(2000, 200)
  time_long_function(100_000)
}
