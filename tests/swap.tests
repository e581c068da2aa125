import hotswap {
  BlockedFrame, Function, InvalidCode, Machine, Program, Reason, Refusal, Statement, Value,
  WordCount, assemble_function,
}
import ./helpers { function_of, paused, run_on, start, try_change, try_swap }

// It adds where it should multiply.
const factorial = """
  fn factorial(n)
    var notes[2]
    load n; jump_unless base
    load n; load n; push 1; subtract; call factorial; add; ret
    base: push 0; print
    push 1; ret
  """

// Pauses in the fourth frame of factorial, where n is 0.
fn deep_in_factorial(max_words: WordCount = 1000) -> Machine {
  paused("{factorial}\nfn main()\npush 3; call factorial; ret", :printed(0), max_words)
}

test "a fix reaches every frame of a recursion" {
  var machine = deep_in_factorial()
  fixed = factorial
    .replace("add", "multiply")
    .replace("var notes[2]", "var extra, notes[3]\npush 5; print")
  machine.swap(assemble_function(fixed))

  expect machine.frame(1)?.line == 5 and machine.frame(4)?.line == 7
  expect machine.frame(2)?.operands == [Value.number(2)]
  expect machine.frame(2)?.variables == Map.of_pairs([
    ("n", [:number(2)]),
    ("extra", [:number(0)]),
    ("notes", [:number(0), :number(0), :number(0)]),
  ])

  expect run_on(edit machine) == [:finished(6)]
}

test "a statement that faulted can be fixed, and then starts again" {
  var machine =
    start("fn main()\nvar total, count\npush 12; store total\nload total; load count; divide; ret")
  expect machine.run() == :fault(:division_by_zero)
  machine.swap(
    assemble_function(
      "fn main()\nvar total\npush 12; store total\npush 100; load total; divide; ret"
    )
  )
  expect machine.run() == :finished(8)
}

test "a function with no active frames can change in any way, even after the program ends" {
  var machine =
    start("fn f(a)\nvar b[9]\nload a; ret\nfn main()\npush 1; print\npush 2; call f; ret")
  expect machine.run() == :printed(1)
  replacement = assemble_function("fn f(c)\nvar b\nload c; load c; add; ret")
  machine.swap(replacement)
  expect machine.run() == :finished(4)
  machine.swap(replacement)
  expect machine.run() == :finished(4)
}

test "a refusal lists the frames that have no place, and only those" {
  var machine = deep_in_factorial()
  expect try_swap(edit machine, factorial.replace("push 1; subtract", "push 2; subtract")) == """
    can't swap factorial:
      frame 1, line 4: it has already run a part of this statement that the edit changes
      frame 2, line 4: it has already run a part of this statement that the edit changes
      frame 3, line 4: it has already run a part of this statement that the edit changes
    """

  expect try_swap(edit machine, factorial.replace("push 0; print\n", "push 7; ret\n#")) == """
    can't swap factorial:
      frame 4, line 6: no new statement matches the one that it's in
    """

  expect run_on(edit machine) == [:finished(7)]
}

test "a kept variable can't lose a word that's in use, but a renamed one can" {
  noting = factorial.replace("[2]", "[2]\naddress notes; push 1; offset; push 9; write")
  var machine = start("{noting}\nfn main()\npush 3; call factorial; ret")
  expect machine.run() == :printed(0)
  refusal = try_swap(edit machine, factorial.replace("notes[2]", "notes"))
  expect refusal.count("notes would be too small to keep its value") == 4
  machine.swap(assemble_function(factorial.replace("notes[2]", "note")))
}

test "frames can grow up to max_words, and no further" {
  // There are 5 frames, 12 words of variables and 3 operands, and each of 4 frames gains 2 words.
  larger = factorial.replace("notes[2]", "notes[4]")
  var machine = deep_in_factorial(28), cramped = deep_in_factorial(27)
  machine.swap(assemble_function(larger))
  expect try_swap(edit cramped, larger) == """
    can't swap factorial:
      frame 4, line 6: the larger frame doesn't fit in the machine's max_words
    """

  expect try_swap(edit machine, factorial.replace("[2]", "[4294967295]")).count("max_words") == 4
}

test "new code has to be valid, and to suit the function's callers" {
  var machine = deep_in_factorial()
  expect machine.swap(assemble_function("fn other()\npush 0; ret")) fails InvalidCode {
    flaw: :unknown_function("other"),
    ..,
  }

  expect machine.swap(assemble_function(factorial.replace("(n)", "(n, m)"))) fails InvalidCode {
    flaw: :wrong_parameter_count(1),
    ..,
  }

  expect machine.swap(assemble_function(factorial.replace("(n)", "(m)"))) fails InvalidCode {
    flaw: :unknown_variable("n"),
    ..,
  }

  expect machine == deep_in_factorial()
}

test "a chain of pointers through a deep stack survives frames that grow and shrink" {
  chain = """
    fn chain(n, below)
      var mine, spare
      load n; store mine
      load n; jump_unless end
      load n; push 1; subtract; address mine; call chain; load below; read; add; ret
      end: push 0; print
      load below; read; ret
    """

  var machine = start("{chain}\nfn main()\nvar zero\npush 70000; address zero; call chain; ret")
  expect machine.run() == :printed(0)
  machine.swap(assemble_function(chain.replace("mine, spare", "spare[3], mine")))
  machine.swap(assemble_function(chain.replace("mine, spare", "mine")))
  expect machine.run() == :finished(70_000 * 70_001 / 2)
}

test "a new variable starts as 0, and a new statement that the frame has passed isn't run" {
  var machine = start("fn main()\nvar a\npush 5; store a\npush 0; print\nload a; ret")
  expect machine.run() == :printed(0)
  machine.swap(assemble_function("fn main()\nvar b\npush 5; store b\npush 0; print\nload b; ret"))
  expect machine.run() == :finished(0)
}

fn printing(numbers: [Int]) -> Text {
  "fn main()\n{numbers.map(number => "push {number}; print\n").join("")}push 0; ret"
}

test "a frame whose statement is exchanged with another has no place" {
  var machine = start(printing([1, 2, 3, 4]))
  for number in 1..=3 { expect machine.run() == :printed(number) }
  expect try_swap(edit machine, printing([4, 2, 3, 1])) == """
    can't swap main:
      frame 0, line 5: no new statement matches the one that it's in
    """

  expect run_on(edit machine) == [:printed(4), :finished(0)]
}

test "a frame whose statement stays goes on from there, whatever moves around it" {
  var machine = start(printing([1, 2, 3, 4]))
  for number in 1..=2 { expect machine.run() == :printed(number) }
  machine.swap(assemble_function(printing([4, 2, 3, 1])))
  expect run_on(edit machine) == [:printed(3), :printed(1), :finished(0)]
}

test "no reordering sends a frame to another statement" {
  var unplaced: List<Int> = [1, 2, 3, 4], order = List<Int>()
  while not unplaced.is_empty() { order.push(unplaced.remove(each(0..unplaced.size))) }

  var machine = start(printing([1, 2, 3, 4]))
  steps = each(0..8)
  for _ in 0..steps { _ = machine.run(1) }
  _ = try_swap(edit machine, printing(order))
  expect machine.run() == :printed(steps / 2 + 1)
}

fn idling(count: Size) -> Function {
  idle = List.filled(count, Statement { line: 1, code: [:push(0), :drop] })
  Function { name: "main", statements: idle + [Statement { line: 2, code: [:push(7), :ret] }] }
}

// An alignment that was quadratic in these would run out of time.
test "100,000 equal statements are cut down to one" {
  var machine = Machine(Program { functions: [idling(100_000)] })
  expect machine.swap(idling(1)) fails Refusal {
    frames: [BlockedFrame { depth: 0, line: 1, reasons: [:no_matching_statement] }],
    ..,
  }

  expect machine.run(200_000) == :out_of_steps
  machine.swap(idling(1))
  expect machine.run(2) == :finished(7)
}

test "a frame's reasons are listed in a fixed order" {
  f = """
    fn f(n) / var a[2] / address a; push 1; offset; push 9; write / push 0; print / push 1; print
    load n; load g; add; ret
    """

  program = "global g / {f} / fn main() / push 5; call f; ret"
  var machine = paused(program, :printed(0), max_words: 10)
  edited = f.replace("(n)", "(m)").replace("load n", "load m").replace("a[2]", "a, g, big[9]")
  reasons: List<Reason> = [
    :exceeds_max_words,
    :variable_shrinks("a"),
    :missing_argument("m"),
    :changes_scope("g"),
  ]
  expect try_change(edit machine, function_of(edited))
    == [BlockedFrame { depth: 1, line: 6, reasons }]
  expect run_on(edit machine) == [:printed(1), :finished(5)]
}
