// Puts a random program through the same runs and changes on the real machine and on the model.

import hotswap { BlockedFrame, Function, InvalidCode, Location, Machine, Stop, Value, WordCount }
import random { Rng }
import ./drafts { Draft, program_of, random_drafts }
import ./helpers { Rewind, try_change }
import ./model { Model, variables_of }
import ./model_swap

// A run, and then a valid change, on which the two agreed.
pub data Round {
  stop: Stop,
  before: read Machine,  // As it was when the change was asked for.
  after: read Model,
  old_draft: read Draft,
  new_draft: read Draft,
  edited: read Function?,  // There's none for a rewind alone.
  rewind: Rewind?,
  blocked: [BlockedFrame],
}

// Each round's change is a swap, or with `has_rewinds`, it's a swap, a rewind or both.
pub fn compare_changes(seed: u64, rounds: Size, has_rewinds: Bool, observe: fn(Round)) {
  var rng = random.new(seed), drafts = random_drafts(edit rng)

  // In some programs, parameters change often, and stores let those changes be accepted.
  stresses_parameters = has_rewinds and rng.below(2) == 0
  if stresses_parameters {
    for edit draft in drafts {
      draft.lines.append(["push 2; store n", "address count; store p"])
    }
  }

  program = program_of(drafts)
  max_words = random_limit(edit rng)
  var machine = Machine(program, max_words), model = Model(program, max_words)
  for _ in 0..rounds {
    steps = rng.below(40)
    stop = machine.run(steps)
    expect stop == model.run(steps)
    if machine.frame_count() == 0 { return }

    which = rng.below(drafts.size)
    var draft = drafts[which], edited: Function? = none, rewind: Rewind? = none
    if not has_rewinds or rng.below(3) > 0 {
      edit_at_random(edit draft, stresses_parameters, edit rng)
      edited = draft.function()
    }

    if has_rewinds and (edited is none or rng.below(2) == 0) {
      rewind = random_rewind(model, edited, edit rng)
    }

    before = machine
    blocked = try_change(edit machine, edited, rewind) catch InvalidCode(invalid) {
      expect invalid.flaw is :unknown_variable(_) | :duplicate_name(_)
      continue
    }

    staying = if rewind is some(chosen) { chosen.depth + 1 } else { before.frame_count() }
    expect_true_losses(before, blocked, edited, staying)
    expect listed(blocked) == listed(model_swap.change(edit model, edited, rewind))
    expect_same(machine, model)
    observe(Round {
      stop,
      before,
      after: model,
      old_draft: drafts[which],
      new_draft: draft,
      edited,
      rewind,
      blocked,
    })

    if blocked.is_empty() { drafts[which] = draft }
  }
}

// Half of the machines only have room for a few frames.
pub fn random_limit(edit rng: Rng) -> WordCount {
  if rng.below(2) == 0 { 15 + rng.below(30) } else { 1 << 22 }
}

fn edit_at_random(edit draft: Draft, stresses_parameters: Bool, edit rng: Rng) {
  if stresses_parameters and draft.name != "main" and rng.below(3) > 0 {
    draft.change_parameters(rng.below(draft.locals.size), edit rng)
  } else {
    for _ in 0..=rng.below(3) { draft.change(edit rng) }
  }
}

fn random_rewind(model: Model, edited: Function?, edit rng: Rng) -> Rewind {
  // Half of them drop at most one frame, so that the stack gets deep.
  most_dropped = if rng.below(2) == 0 { min(2, model.calls.size) } else { model.calls.size }
  depth = model.calls.size - 1 - rng.below(most_dropped)
  name = model.calls[depth].function
  function = if edited is some(new) and new.name == name { new } else { model.function(name) }

  // A third go to the very start, so that the program doesn't soon finish.
  statement = if rng.below(3) == 0 { 0 } else { rng.below(function.statements.size) }
  Rewind { depth, line: function.statements[statement].line }
}

pub fn expect_same(machine: Machine, model: Model) {
  expect machine.globals() == model.view(model.globals)
  expect machine.frame_count() == model.calls.size
  for depth in 0..model.calls.size { expect machine.frame(depth) == model.frame(depth) }
}

// The order of one frame's reasons is only promised among its missing arguments, among its names
// that change scope, and among its variables that shrink.
pub fn listed(frames: [BlockedFrame]) -> List<BlockedFrame> {
  frames.map(frame => BlockedFrame {
    ..frame,
    reasons: frame.reasons.sorted_by(reason => match reason {
      :missing_argument(_) => "missing"
      :changes_scope(_) => "scope"
      :variable_shrinks(_) => "shrinks"
      else => "{reason}"
    }),
  })
}

// Reads each "… is removed, but … still points at it" as a user would, and checks it against what
// the machine shows, the edit and the count of frames that would stay.
fn expect_true_losses(machine: Machine, blocked: [BlockedFrame], edited: Function?, staying: Int) {
  for frame in blocked {
    for reason in frame.reasons {
      text = "{reason}"
      (lost, some(rest)) = text.cut_text(" is removed, but ") else continue
      (name, brackets) = lost.cut('[')
      index = brackets?.trim_suffix("]").to_int()
      expect held_by(machine, rest.trim_suffix(" still points at it")).any(value => {
        value is :pointer(at)
          and (at.frame, at.variable) == (frame.depth, name)
          and (index is none or index == at.index)
      })

      if frame.depth >= staying {
        expect index is none
        continue
      }

      function = edited else panic("a frame that stays loses nothing without an edit")
      expect machine.frame(frame.depth)?.function == function.name
      kept = variables_of(function).first_where(variable => variable.name == name)
      expect if index is some(word) {
        kept is some(variable) and variable.size <= word
      } else {
        kept is none
      }
    }
  }
}

// Returns the values in the place that a refusal describes like this.
fn held_by(machine: Machine, holder: Str) -> List<Value> {
  var found = values_named(holder, none, machine.globals())
  for depth in 0..machine.frame_count() {
    frame = machine.frame(depth) else panic("it's active")
    if holder == "an operand in frame {depth}" { return frame.operands }
    if holder.ends_with(" {depth}") { found.append(values_named(holder, depth, frame.variables)) }
  }

  found
}

fn values_named(holder: Str, frame: Size?, variables: Map<Text, List<Value>>) -> List<Value> {
  var found = List<Value>()
  for variable, values in variables {
    for index, value in values {
      if "{Location { frame, variable, index }}" == holder { found.push(value) }
    }
  }

  found
}
