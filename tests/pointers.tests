import hotswap { Machine, Stop, Value, assemble_function }
import ./helpers { function_of, paused, run_on, start, try_swap }

// Pauses in `inner`, which main calls through `outer`.
fn paused_in_inner(outer: Str, inner: Str) -> Machine {
  source = "global g/fn outer(a)/{outer}/fn inner(b)/{inner}/fn main()/push 0; call outer; ret"
  paused(source, :printed(0))
}

fn outer_source(body: Str) -> Text { "fn outer(a)/{body}" }

test "pointers follow their targets, wherever they're kept" {
  body = """
    address row; push 1; offset; store g
    address x; store a
    address x; load a; call inner; write
    load x; print
    load a; read; print
    address row; push 1; offset; read; ret
    """

  var machine = paused_in_inner(
    "var x, row[2]/{body}",
    """
      var own, alias
      address own; store alias
      push 0; print
      load alias; push 3; write
      load g; push 4; write
      load b; address own; read; write
      load b; read; push 2; multiply; ret
      """,
  )

  machine.swap(function_of(outer_source("var new[5], row[3], x/{body}")))
  expect run_on(edit machine) == [:printed(6), :printed(6), :finished(4)]
}

test "a pointer into an array that was too short can go on into its new words" {
  body = "address row; call inner; ret"
  var machine =
    paused_in_inner("var row[2]/{body}", "push 0; print/load b; push 2; offset; read; ret")
  expect machine.run() == :fault(:out_of_bounds)
  machine.swap(function_of(outer_source("var row[3]/{body}")))
  expect machine.run() == :finished(0)
}

// Tries to remove x, after `setup` has left a pointer to it somewhere. `rest` is outer's new
// ending.
fn removing_x(setup: Str, inner: Str, rest: Str = "push 0; ret") -> Text {
  call = "load a; call inner; drop"
  var machine = paused_in_inner("var x, p, q/{setup}/{call}/push 0; ret", inner)
  refusal = try_swap(edit machine, outer_source("var p, q/{call}/{rest}"))
  refusal.cut_text("x is removed, but ").1 else refusal
}

const idle = "push 0; print/push 0; ret"
const reads_b = "push 0; print/load b; read; ret"

test "a live pointer keeps its target from being removed" {
  expect removing_x("address x; store g", idle) == "the global g still points at it"
  expect removing_x("address x; store a", reads_b) == "b in frame 2 still points at it"
  expect removing_x("address x; store a", "load b; push 0; print; read; ret")
    == "an operand in frame 2 still points at it"

  expect removing_x("address x; store p", idle, "load p; read; ret")
    == "p in frame 1 still points at it"

  expect removing_x("address x; store p/address p; store q/address q; store a", reads_b)
    == "p in frame 1 still points at it"
}

test "a pointer that can't be read again doesn't" {
  expect removing_x("address x; store a", idle) == "accepted"
  expect removing_x("address x; store x", idle) == "accepted"
  expect removing_x("address x; store p", idle, "push 1; store p/load p; ret") == "accepted"
  expect removing_x("address x; store p/address p; store q/address q; store a", idle) == "accepted"
}

test "nor does an operand of a statement that starts again" {
  var machine = start("fn main()\nvar x\naddress x; push 1; offset; read; ret")
  expect machine.run() == :fault(:out_of_bounds)
  machine.swap(function_of("fn main()\nvar y\nload y; ret"))
  expect machine.run() == :finished(0)
}

test "a dead pointer dangles, even if a later edit reads it and brings back the name" {
  call = "push 0; call inner; drop"
  var machine = paused_in_inner("var x/address x; store a/{call}/push 0; ret", idle)
  machine.swap(function_of(outer_source("{call}/push 0; ret")))
  machine.swap(function_of(outer_source("var x/{call}/address x; drop/load a; read; ret")))
  expect machine.run() == :fault(:dangling_pointer)
  expect machine.frame(1)?.variables.get("a") == [Value.dangling]
}

test "a pointer left by a call that has returned isn't in the way of the next call" {
  var machine = start("""
    global stale
    fn f(pause)
      var x
      load pause; jump_unless leak
      address x; drop
      push 0; print
      push 1; ret
      leak: address x; store stale
      push 0; ret
    fn main()
      push 0; call f; drop
      push 1; call f; ret
    """)

  expect machine.run() == :printed(0)
  machine.swap(function_of("fn f(pause)\npush 0; print\npush 1; ret"))
  expect machine.run() == :finished(1)
}

test "an edit that's far too large for a deep stack is refused, even if it removes a variable" {
  body = "address kept; call down; ret"
  var machine = start("fn down(p)\nvar kept, gone\n{body}\nfn main()\npush 0; call down; ret")
  expect machine.run(20_000) == :out_of_steps

  // The new addresses wouldn't fit in a Size.
  arrays = List.filled_by(2000, i => "var huge{i}[4294967295]\n").join("")
  expect try_swap(edit machine, "fn down(p)\nvar kept\n{arrays}{body}").contains("max_words")
}

test "among many variables, just the one that's read again is live" {
  live = each(0, 61, 62, 63, 64, 127, 129)
  names = List.filled_by(130, i => "p{i}")
  setup = names.map(name => "address x; store {name}/").join("")
  call = "push 0; call inner; drop"
  var machine =
    paused_in_inner("var x, {names.reversed().join(", ")}/{setup}{call}/push 0; ret", idle)
  edited = outer_source("var {names.join(", ")}/{call}/load p{live}; read; ret")
  expect try_swap(edit machine, edited).cut_text("but ").1
    == "p{live} in frame 1 still points at it"
}
