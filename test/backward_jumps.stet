// A swap in a long chain of backward jumps takes at most three times as long as with every jump to
// the top. This is a script since the tests' clock is simulated.

import hotswap { BlockedFrame, Machine, Refusal, assemble, assemble_function }

const pointer_count = 10_000

// Times a swap that removes x, which every pointer points at. Statement i jumps to `target(i)`.
fn time_swap(target: fn(Int) -> Int) -> Duration {
  var pointers = "", setup = "var x\n", body = "push 0; print\n"
  pointers.add("var {List.filled_by(pointer_count, k => "p{k}").join(", ")}\n")
  for k in 0..pointer_count { setup.add("address x; store p{k}\n") }
  for i in 0..10 * pointer_count {
    body.add("s{i}: load p{i / 10}; push {i}; equal; jump_unless s{target(i)}\n")
  }

  var machine = Machine(assemble("fn main()\n{pointers}{setup}{body}push 0; ret"))
  if machine.run() != :printed(0) { panic("it didn't pause") }
  function = assemble_function("fn main()\n{pointers}{body}push 0; ret")

  // The best of three is steadier on a busy machine.
  var times = List<Duration>()
  for _ in 0..3 {
    start = Clock.monotonic()
    var blocked = List<BlockedFrame>()
    machine.swap(function) catch Refusal(refusal) { blocked = refusal.frames }
    times.push(Clock.monotonic() - start)
    if not names_every_pointer(blocked) { panic("the refusal is wrong") }
  }

  times.min() else panic("there are three")
}

fn names_every_pointer(blocked: [BlockedFrame]) -> Bool {
  [frame] = blocked else return false
  (frame.depth, frame.line) == (0, pointer_count + 5)
    and frame.reasons.map(reason => "{reason}")
      == List.filled_by(pointer_count, k => "x is removed, but p{k} in frame 0 still points at it")
}

fn main() -> u8 {
  (to_top, chained) = (time_swap(_ => 0), time_swap(i => max(i - 1, 0)))
  Console.print("to the top: {to_top}, each to the one before: {chained}")
  if chained <= to_top * 3 { 0 } else { 1 }
}
