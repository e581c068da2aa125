// Swaps after which a name stands for another variable.

import hotswap { Value }
import random { Rng }
import ./drafts { pick }
import ./helpers { function_of, paused, run_on, start, try_swap, try_swap_and_rewind }

fn rescoped(depth: Int, line: Int, name: Str) -> Text {
  "\n  frame {depth}, line {line}: {name} now names another variable, "
    + "and this frame may read it before storing to it"
}

const keeps_total = "push 12; store total / push 0; print / push 1; print / load total; ret"

test "a local can't come to hide a global that the frame may read, until it's rewound to a store" {
  var machine = paused("global total / fn main() / {keeps_total}", :printed(0))
  hiding = "fn main() / var total / {keeps_total}"
  expect try_swap(edit machine, hiding) == "can't swap main:{rescoped(0, 5, "total")}"
  expect try_swap_and_rewind(edit machine, hiding, 0, 5)
    == "can't swap main:{rescoped(0, 5, "total")}"
  expect try_swap_and_rewind(edit machine, hiding, 0, 3) == "accepted"
  expect run_on(edit machine) == [:printed(0), :printed(1), :finished(12)]
}

test "a local that hides a global can't be removed while the frame may read it" {
  var machine = paused("global total / fn main() / var total / {keeps_total}", :printed(0))
  expect try_swap(edit machine, "fn main() / {keeps_total}")
    == "can't swap main:{rescoped(0, 6, "total")}"
  expect run_on(edit machine) == [:printed(1), :finished(12)]
}

test "only the frames that may read the name are in the way" {
  body = """
    load n; store t / load n; jump_unless base / load n; push 1; subtract; call f; drop
    load t; ret / base: push 0; print / push 0; ret
    """

  var machine = paused("global t / fn f(n) / {body} / fn main() / push 2; call f; ret", :printed(0))
  hiding = "fn f(n) / var t / {body}"
  expect try_swap(edit machine, hiding) == "can't swap f:{rescoped(1, 5, "t")}{rescoped(2, 5, "t")}"
  expect try_swap_and_rewind(edit machine, hiding, 1, 3) == "accepted"
  expect run_on(edit machine) == [:printed(0), :finished(2)]
}

test "a frame that goes on from the first instruction may read the name" {
  body = "push 0; print / load sum; push 4; add; ret"
  var machine = paused("global sum / fn main() / {body}", :printed(0))
  hiding = "fn main() / var sum / {body}"
  expect try_swap(edit machine, hiding) == "can't swap main:{rescoped(0, 4, "sum")}"
  expect try_swap_and_rewind(edit machine, hiding, 0, 3) == "accepted"
  expect run_on(edit machine) == [:printed(0), :finished(4)]
}

test "a new statement above the frame can store to a name that changes scope" {
  var machine = paused("global t / fn main() / {keeps_total.replace("total", "t")}", :printed(0))
  body = "push 12; store t / push 0; print / push 7; store t / push 1; print / load t; ret"
  expect try_swap(edit machine, "fn main() / var t / {body}") == "accepted"
  expect machine.frame(0)?.line == 5
  expect run_on(edit machine) == [:printed(1), :finished(7)]
  expect machine.globals().get("t") == [Value.number(12)]
}

test "a statement that starts again may read the name just if it's the function's first" {
  (faulty, fixed) = ("push 8; load g; divide; ret", "push 8; load g; push 2; add; divide; ret")
  var first = paused("global g / fn main() / {faulty}", :fault(:division_by_zero))
  expect try_swap(edit first, "fn main() / var g / {fixed}") == "accepted"
  expect first.run() == :finished(4)

  var second = paused("global g / fn main() / push 0; drop / {faulty}", :fault(:division_by_zero))
  expect try_swap(edit second, "fn main() / var g / push 0; drop / {fixed}")
    == "can't swap main:{rescoped(0, 4, "g")}"
}

const waits = "push 0; print / push 1; print"

// Returns the lines of the refusal, if any, for a frame at the second of those two statements.
fn verdict_on_f(globals: Str, before: Str, after: Str) -> Text {
  var machine = paused("global {globals} / {before} / fn main() / push 5; call f; ret", :printed(0))
  try_swap(edit machine, after).trim_prefix("can't swap f:")
}

test "each name is given once, in the globals' order, besides the frame's other reasons" {
  body = "{waits} / load c; load a; add; load b; add; load a; add; load m; add; ret"
  expect verdict_on_f("a, b, c", "fn f(n) / var m, b / {body}", "fn f(k) / var c, m, a / {body}")
    == ["a", "b", "c"].map(name => rescoped(1, 5, name)).join("")

  expect verdict_on_f(
    "x",
    "fn f(n) / var x, p / address x; store p / {waits} / load p; load x; equal; ret",
    "fn f(n) / var p / address x; store p / {waits} / load p; load x; equal; ret",
  ) == "{rescoped(1, 6, "x")}\n  frame 1, line 6: x is removed, but p in frame 1 still points at it"
}

test "a parameter that hides a global just lacks an argument, and one that goes changes scope" {
  (hiding, plain) = ("fn f(g) / {waits} / load g; ret", "fn f(n) / {waits} / load g; ret")
  expect verdict_on_f("g", plain, hiding)
    == "\n  frame 1, line 4: g is a new parameter, and it has no argument in this frame"
  expect verdict_on_f("g", hiding, plain) == rescoped(1, 4, "g")
}

test "a name only changes scope if both versions use it" {
  (unused, used) = ("{waits} / push 0; ret", "{waits} / load g; ret")
  expect verdict_on_f("g", "fn f(n) / {unused}", "fn f(n) / var g / {used}") == "accepted"
  expect verdict_on_f("g", "fn f(n) / var g / {unused}", "fn f(n) / {used}") == "accepted"
  expect verdict_on_f("g", "fn f(n) / push 2; store g / {unused}", "fn f(n) / var g / {used}")
    == rescoped(1, 5, "g")
}

test "a store overwrites the variable that has the name in the new code, unless it's an array" {
  body = "{waits} / push 2; store g / load g; ret"
  expect verdict_on_f("g[2]", "fn f(n) / {body}", "fn f(n) / var g / {body}") == "accepted"
  expect verdict_on_f("g", "fn f(n) / var g[2] / {body}", "fn f(n) / {body}") == "accepted"
  expect verdict_on_f("g", "fn f(n) / {body}", "fn f(n) / var g[2] / {body}") == rescoped(1, 4, "g")
  expect verdict_on_f("g[2]", "fn f(n) / var g / {body}", "fn f(n) / {body}") == rescoped(1, 5, "g")
}

test "a frame that has no place is only told so" {
  expect verdict_on_f("g", "fn f(n) / {waits} / load g; ret", "fn f(n) / var g / load g; ret")
    == "\n  frame 1, line 4: no new statement matches the one that it's in"
}

test "only the swap that changes the scope is judged" {
  body = "push 3; store g / load g; print / {waits} / push 0; ret"
  var machine = paused("global g / fn main() / {body}", :printed(3))
  expect try_swap(edit machine, "fn main() / var g / {body}") == "accepted"
  expect try_swap_and_rewind(edit machine, "fn main() / var g / {body}", 0, 4) == "accepted"
  expect machine.run() == :printed(0)
}

// Loops over statements that print a name, or store something other than 0 to it, after a first
// statement that stores to every name.
fn never_prints_zero(names: [Str], edit rng: Rng) -> Text {
  var body = names.map(name => "push 7; store {name}").join("; ")
  count = 2 + rng.below(6)
  for index in 0..count {
    name = pick(names, edit rng)
    body.add(
      "/ s{index}: push {index}; drop / " + match rng.below(4) {
        0 => "push {index + 1}; store {name}"
        1 => "load {name}; print"
        2 => "address {name}; read; print"
        else => "push {rng.below(2)}; jump_unless s{rng.below(count)}"
      }
    )
  }

  "{body} / push 1; print / jump s0"
}

fn with_some_hidden(names: [Str], body: Str, edit rng: Rng) -> Text {
  var source = "fn main() /"
  for name in names {
    if rng.below(2) == 0 { source.add("var {name}[{1 + rng.below(2)}] /") }
  }

  source + body
}

test "whichever names change scope, a frame never reads one that it hasn't stored to" (seed: u64) {
  var rng = random.new(seed)
  names = ["a", "b", "c"]
  body = never_prints_zero(names, edit rng)
  var original = start("global a, b[2], c / {with_some_hidden(names, body, edit rng)}")
  _ = original.run(2 * names.size)
  for _ in 0..20 {
    _ = original.run(rng.below(4))
    var machine = copy original
    edited = with_some_hidden(names, body, edit rng)
    statements = function_of(edited).statements
    _ = if rng.below(2) == 0 {
      try_swap(edit machine, edited)
    } else {
      try_swap_and_rewind(edit machine, edited, 0, statements[rng.below(statements.size)].line)
    }

    for _ in 0..10 { expect machine.run(30) is :printed(1..=9) | :out_of_steps }
  }
}
