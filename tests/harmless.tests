import hotswap { BlockedFrame, Function, Machine, Variable }
import random { Rng }
import ./drafts { Draft, program_of, random_drafts }
import ./helpers { try_change }
import ./model_swap { spellings }

const padding = "push 99; print\n"

// Lays the frame out in another way, with unused variables, and adds code that's never reached.
fn disguised(draft: Draft, edit rng: Rng) -> Draft {
  var locals = copy draft.locals
  for i in 0..rng.below(3) { locals.push(Variable { name: "unused{i}", size: 1 + i }) }

  rng.shuffle(edit locals)

  skipped = padding.repeat(rng.below(3))
  Draft { ..draft, locals, lines: ["jump start\n{skipped}start:"] + draft.lines }
}

// Going between one line of padding and two counts as a move, which leaves no place in a twin.
fn in_the_way(machine: Machine, before: Draft, after: Draft) -> List<BlockedFrame> {
  if (before.lines[0].count(padding), after.lines[0].count(padding)) is not (1, 2) | (2, 1) {
    return []
  }

  var blocked = List<BlockedFrame>()
  lines = lines_with_twins(before.function())
  for depth in 0..machine.frame_count() {
    frame = machine.frame(depth) else panic("it's active")
    if frame.function == before.name and lines.has(frame.line) {
      blocked.push(BlockedFrame { depth, line: frame.line, reasons: [:no_matching_statement] })
    }
  }

  blocked
}

fn lines_with_twins(function: Function) -> List<Int> {
  var lines = List<Int>()
  statements = spellings(function)
  for index, statement in statements {
    if statements.count(other => other == statement) > 1 {
      lines.push(function.statements[index].line)
    }
  }

  lines
}

test "a harmless edit can't be noticed, and is accepted unless it puts a frame's twin in doubt" (
  seed: u64,
) {
  var rng = random.new(seed)
  drafts = random_drafts(edit rng)
  var installed = drafts.map(draft => disguised(draft, edit rng))
  var untouched = Machine(program_of(installed))
  var swapped = copy untouched
  for _ in 0..40 {
    steps = rng.below(12)
    expect swapped.run(steps) == untouched.run(steps)

    which = rng.below(3)
    edited = disguised(drafts[which], edit rng)
    in_doubt = in_the_way(swapped, installed[which], edited)
    blocked = try_change(edit swapped, edited.function())
    expect blocked == in_doubt
    if blocked.is_empty() { installed[which] = edited }

    expect swapped.globals() == untouched.globals()
    expect swapped.frame_count() == untouched.frame_count()
    for depth in 0..untouched.frame_count() {
      expected = untouched.frame(depth) else panic("it's active")
      frame = swapped.frame(depth) else panic("it's active")
      expect frame.operands == expected.operands
      for name, values in expected.variables {
        if not name.starts_with("unused") { expect frame.variables.get(name) == values }
      }
    }
  }
}
