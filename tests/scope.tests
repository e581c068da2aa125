// Swaps after which a name stands for another variable. In the code here, a / separates two lines.

import ./helpers { run_on }
import ./rewind { paused }
import ./shrink { editing }
import ./swap_and_rewind { swapping }

fn rescoped(depth: Int, line: Int, name: Str) -> Text {
  "\n  frame {depth}, line {line}: {name} now names another variable, "
    + "and this frame may read it before storing to it"
}

const keeps_total = "push 12; store total / push 0; print / push 1; print / load total; ret"

test "a local can't come to hide a global that the frame may read, until it's rewound to a store" {
  var machine = paused("global total / fn main() / {keeps_total}", :printed(0))
  hiding = "fn main() / var total / {keeps_total}"
  expect editing(edit machine, hiding) == "can't swap main:{rescoped(0, 5, "total")}"
  expect swapping(edit machine, hiding, 0, 5) == "can't swap main:{rescoped(0, 5, "total")}"
  expect swapping(edit machine, hiding, 0, 3) == "accepted"
  expect run_on(edit machine) == [:printed(0), :printed(1), :finished(12)]
}

test "a local that hides a global can't be removed while the frame may read it" {
  var machine = paused("global total / fn main() / var total / {keeps_total}", :printed(0))
  expect editing(edit machine, "fn main() / {keeps_total}")
    == "can't swap main:{rescoped(0, 6, "total")}"
  expect run_on(edit machine) == [:printed(1), :finished(12)]
}

test "only the frames that may read the name are in the way" {
  body = """
    load n; store t / load n; jump_unless base / load n; push 1; subtract; call f; drop
    load t; ret / base: push 0; print / push 0; ret
    """

  var machine = paused("global t / fn f(n) / {body} / fn main() / push 2; call f; ret", :printed(0))
  hiding = "fn f(n) / var t / {body}"
  expect editing(edit machine, hiding) == "can't swap f:{rescoped(1, 5, "t")}{rescoped(2, 5, "t")}"
  expect swapping(edit machine, hiding, 1, 3) == "accepted"
  expect run_on(edit machine) == [:printed(0), :finished(2)]
}

test "a frame that goes on from the first instruction may read the name" {
  body = "push 0; print / load sum; push 4; add; ret"
  var machine = paused("global sum / fn main() / {body}", :printed(0))
  hiding = "fn main() / var sum / {body}"
  expect editing(edit machine, hiding) == "can't swap main:{rescoped(0, 4, "sum")}"
  expect swapping(edit machine, hiding, 0, 3) == "accepted"
  expect run_on(edit machine) == [:printed(0), :finished(4)]
}
