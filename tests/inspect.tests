import hotswap { FrameView, Location, Value }
import ./helpers { start }

test "frames show their lines, variables and operands, and pointers name their targets" {
  var machine = start("""
    global stale, row[2]
    fn escape()
      var gone
      address gone; ret
    fn inner(pointer)
      call escape; store stale
      push 1; print
      push 0; ret
    fn empty()
      address row; push 1; offset; call inner; ret
    fn main()
      var a[2], b
      address a; push 1; offset; store b
      push 7; call empty; add; ret
    """)

  expect machine.run() == :printed(1)
  expect machine.frame_count() == 3 and machine.frame(3) is none and machine.frame(-1) is none

  in_main = Location { frame: 0, variable: "a", index: 1 }
  expect machine.frame(0) == FrameView {
    function: "main",
    line: 14,
    variables: Map.of_pairs([("a", [:number(0), :number(0)]), ("b", [:pointer(in_main)])]),
    operands: [:number(7)],
  }

  expect machine.frame(1)
    == FrameView { function: "empty", line: 10, variables: Map(), operands: [] }

  in_globals = Location { frame: none, variable: "row", index: 1 }
  expect machine.frame(2)?.line == 8
  expect machine.frame(2)?.variables == Map.of_pairs([("pointer", [:pointer(in_globals)])])
  expect machine.globals().get("stale") == [Value.dangling]
  expect "{in_main}, {in_globals}" == "a[1] in frame 0, the global row[1]"

  expect machine.run() == :finished(7)
  expect machine.frame_count() == 0
}
