// Swaps that would run out of time if their work grew much faster than the machine and the code.

import hotswap { Reason }
import ./helpers { Rewind, function_of, paused, start, try_change }

fn numbered_lines(count: Size, line: fn(Int) -> Text) -> Text {
  List.filled_by(count, i => "{line(i)}\n").join("")
}

// Statements that take f(0) this many calls deeper, with each frame waiting at a call of its own.
// `passing` pushes any arguments that come before n.
fn ladder_of_calls(count: Size, passing: Str = "") -> Text {
  numbered_lines(count, i => {
    "load n; push {i}; equal; jump_unless s{i}; {passing}push {i + 1}; call f; drop\ns{i}:"
  })
}

// Statements that load every third of these names, and store to the others.
fn read_every_third(count: Size, prefix: Str) -> Text {
  numbered_lines(count, i => {
    if i % 3 == 0 { "load {prefix}{i}; drop" } else { "push 0; store {prefix}{i}" }
  })
}

test "a variable is removed from frames that wait at 1,000 different calls" {
  pointers = numbered_lines(200, i => "var p{i}")
  setup = "var x\n" + numbered_lines(200, i => "address x; store p{i}")
  calls = ladder_of_calls(1000)
  body = "{calls}{"push 0; print\n".repeat(100_000)}push 0; ret"
  var machine =
    paused("fn f(n)\n{pointers}{setup}{body}\nfn main()\npush 0; call f; ret", :printed(0))
  machine.swap(function_of("fn f(n)\n{pointers}{body}"))
}

type Flow = straight | looping | backward

// About 200,000 instructions that use no variable but n, and end by running on to what follows.
fn filler(flow: Flow) -> Text {
  work = "push 0; drop; ".repeat(50)
  match flow {
    :straight => numbered_lines(2000, _ => "{work}load n; drop")
    :looping => numbered_lines(2000, i => "w{i}: {work}load n; jump_unless w{i / 2}")
    :backward =>
      "jump w2000\nw0: jump end\n{numbered_lines(2000, i => "w{i + 1}: {work}jump w{i}")}end:\n"
  }
}

// Each frame waits at a call of its own, with a dead pointer to x, and this many live ones that
// aren't read until the function's end. The edit removes x.
fn remove_x(frame_count: Size, pointer_count: Size, flow: Flow) {
  rest = numbered_lines(pointer_count, i => "var p{i}\naddress n; store p{i}")
    + ladder_of_calls(frame_count - 1)
    + "push 0; print\n{filler(flow)}"
    + numbered_lines(pointer_count, i => "load p{i}; drop")
    + "push 0; ret"
  var machine =
    start("fn f(n)\nvar dead, x\naddress x; store dead\n{rest}\nfn main()\npush 0; call f; ret")
  expect machine.run() == :printed(0) and machine.frame_count() == frame_count + 1
  machine.swap(function_of("fn f(n)\nvar dead\n{rest}"))
}

test "live pointers are found quickly, however they're spread over frames and variables" {
  (frame_count, pointer_count) = each((5000, 6), (200, 150), (3, 10_000))
  remove_x(frame_count, pointer_count, each(Flow.all))
}

test "missing arguments are found quickly, however they're spread over frames and parameters" {
  (frame_count, count) = each((2000, 6), (100, 150), (3, 5000))
  passing = "push 0; ".repeat(count)
  source = "fn f({List.filled_by(count, i => "old{i}, ").join("")}n)\n"
    + ladder_of_calls(frame_count - 1, passing)
    + "push 0; print\n{filler(each(Flow.all))}"
    + read_every_third(count, "old")
    + "push 0; ret"
  var machine = paused("{source}\nfn main()\n{passing}push 0; call f; ret", :printed(0))
  blocked = try_change(edit machine, function_of(source.replace("old", "new")))
  reasons = List.filled_by(count.ceil_div(3), i => Reason.missing_argument("new{3 * i}"))
  expect blocked.size == frame_count and blocked.all(frame => frame.reasons == reasons)
}

test "100,000 frames are refused or dropped, with a pointer into each" {
  var machine = start("""
    fn f(n, out)
      var x
      load out; load n; offset; address x; write
      load n; jump_unless base
      load n; push 1; subtract; load out; call f; ret
      base: push 0; print
      push 0; ret
    fn main()
      var row[100000]
      push 99999; address row; call f; drop
      push 5; ret
    """)

  expect machine.run() == :printed(0)
  blocked = try_change(edit machine, none, Rewind { depth: 0, line: 10 })
  expect blocked.map(frame => Int(frame.depth)) == List.filled_by(100_000, i => i + 1)
  machine.rewind(0, 11)
  expect machine.run() == :finished(5)
}

test "an array shrinks in 100,000 frames, once their pointers to its last word are dead" {
  f = """
    fn f(n)
      var row[4], p
      load n; store row
      address row; push 3; offset; store p
      load n; jump_unless base
      load n; push 1; subtract; call f; load row; add; load p; read; add; ret
      base: push 0; print
      load p; read; ret
    """

  var machine = paused("{f}\nfn main()\npush 99999; call f; ret", :printed(0))
  smaller = f.replace("[4]", "[2]")
  blocked = try_change(edit machine, function_of(smaller))
  expect blocked.map(frame => Int(frame.depth)) == List.filled_by(100_000, i => i + 1)
  machine.swap(function_of(smaller.replace("load p; read", "push 0")))
  expect machine.run() == :finished(99_999 * 100_000 / 2)
}

test "names that change scope are found quickly, however they're spread over frames" {
  (frame_count, count) = each((2000, 6), (100, 150), (3, 5000))
  body = ladder_of_calls(frame_count - 1)
    + "push 0; print\n{filler(:looping)}"
    + read_every_third(count, "g")
    + "push 0; ret"

  // The even names become globals, and the odd ones become locals.
  (evens, odds) = (
    numbered_lines(count / 2, i => "var g{2 * i}"),
    numbered_lines(count / 2, i => "var g{2 * i + 1}"),
  )
  globals = numbered_lines(count, i => "global g{i}")
  var machine =
    paused("{globals}fn f(n)\n{evens}{body}\nfn main()\npush 0; call f; ret", :printed(0))
  blocked = try_change(edit machine, function_of("fn f(n)\n{odds}{body}"))
  reasons = List.filled_by(count.ceil_div(3), i => Reason.changes_scope("g{3 * i}"))
  expect blocked.size == frame_count and blocked.all(frame => frame.reasons == reasons)
}
