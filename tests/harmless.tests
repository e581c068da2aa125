import hotswap { Machine, Variable }
import random { Rng }
import ./drafts { Draft, program_of, random_drafts }

// Lays the frame out in another way, with unused variables, and adds code that's never reached.
fn disguised(draft: Draft, edit rng: Rng) -> Draft {
  var locals = copy draft.locals
  for i in 0..rng.below(3) { locals.push(Variable { name: "unused{i}", size: 1 + i }) }

  rng.shuffle(edit locals)

  padding = "push 99; print\n".repeat(rng.below(3))
  Draft { ..draft, locals, lines: ["jump start\n{padding}start:"] + draft.lines }
}

test "an edit that doesn't change what a function does is accepted, and can't be noticed" (
  seed: u64,
) {
  var rng = random.new(seed)
  drafts = random_drafts(edit rng)
  var untouched = Machine(program_of(drafts.map(draft => disguised(draft, edit rng))))
  var swapped = copy untouched
  for _ in 0..40 {
    steps = rng.below(12)
    expect swapped.run(steps) == untouched.run(steps)
    swapped.swap(disguised(drafts[rng.below(3)], edit rng).function())

    expect swapped.globals() == untouched.globals()
    expect swapped.frame_count() == untouched.frame_count()
    for depth in 0..untouched.frame_count() {
      expected = untouched.frame(depth) else panic("it's active")
      frame = swapped.frame(depth) else panic("it's active")
      expect frame.operands == expected.operands
      for name, values in expected.variables {
        if not name.starts_with("unused") { expect frame.variables.get(name) == values }
      }
    }
  }
}
