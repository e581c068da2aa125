import hotswap { BlockedFrame, Function, InvalidCode, Location, Machine, Refusal, Value, WordCount }
import random { Rng }
import ./drafts { Draft, program_of, random_drafts }
import ./model { Model, variables_of }
import ./model_swap

pub fn expect_same(machine: Machine, model: Model) {
  expect machine.globals() == model.view(model.globals)
  expect machine.frame_count() == model.calls.size
  for depth in 0..model.calls.size { expect machine.frame(depth) == model.frame(depth) }
}

// Half of the machines only have room for a few frames.
pub fn random_limit(edit rng: Rng) -> WordCount {
  if rng.below(2) == 0 { 15 + rng.below(30) } else { 1 << 22 }
}

test "the machine runs as the model does" (seed: u64) {
  var rng = random.new(seed)
  program = program_of(random_drafts(edit rng))
  max_words = random_limit(edit rng)
  var machine = Machine(program, max_words), model = Model(program, max_words)
  for _ in 0..30 {
    steps = rng.below(20)
    expect machine.run(steps) == model.run(steps)
    expect_same(machine, model)
  }
}

// The order of one frame's reasons is only promised among its missing arguments, among its names
// that change scope, and among its variables that shrink.
pub fn listed(frames: [BlockedFrame]) -> List<BlockedFrame> {
  frames.map(frame => BlockedFrame {
    ..frame,
    reasons: frame.reasons.sorted_by(reason => match reason {
      :missing_argument(_) => "missing"
      :changes_scope(_) => "scope"
      :variable_shrinks(_) => "shrinks"
      else => "{reason}"
    }),
  })
}

// Reads each "… is removed, but … still points at it" as a user would, and checks it against what
// the machine shows, the edit and the count of frames that would stay.
pub fn expect_true_losses(
  machine: Machine,
  blocked: [BlockedFrame],
  edited: Function?,
  staying: Int,
) {
  for frame in blocked {
    for reason in frame.reasons {
      text = "{reason}"
      (lost, some(rest)) = text.cut_text(" is removed, but ") else continue
      (name, brackets) = lost.cut('[')
      index = brackets?.trim_suffix("]").to_int()
      expect held_by(machine, rest.trim_suffix(" still points at it")).any(value => {
        value is :pointer(at)
          and (at.frame, at.variable) == (frame.depth, name)
          and (index is none or index == at.index)
      })

      if frame.depth >= staying {
        expect index is none
        continue
      }

      function = edited else panic("a frame that stays loses nothing without an edit")
      expect machine.frame(frame.depth)?.function == function.name
      kept = variables_of(function).first_where(variable => variable.name == name)
      expect if index is some(word) {
        kept is some(variable) and variable.size <= word
      } else {
        kept is none
      }
    }
  }
}

// Returns the values in the place that a refusal describes like this.
fn held_by(machine: Machine, holder: Str) -> List<Value> {
  var found = values_named(holder, none, machine.globals())
  for depth in 0..machine.frame_count() {
    frame = machine.frame(depth) else panic("it's active")
    if holder == "an operand in frame {depth}" { return frame.operands }
    if holder.ends_with(" {depth}") { found.append(values_named(holder, depth, frame.variables)) }
  }

  found
}

fn values_named(holder: Str, frame: Size?, variables: Map<Text, List<Value>>) -> List<Value> {
  var found = List<Value>()
  for variable, values in variables {
    for index, value in values {
      if "{Location { frame, variable, index }}" == holder { found.push(value) }
    }
  }

  found
}

// Runs and edits a random program on both machines, and notes which cases came up.
fn compare_swaps(seed: u64, edit seen: Set<Text>) {
  var rng = random.new(seed), drafts = random_drafts(edit rng)
  program = program_of(drafts)
  max_words = random_limit(edit rng)
  var machine = Machine(program, max_words), model = Model(program, max_words)
  for _ in 0..40 {
    steps = rng.below(40)
    stop = machine.run(steps)
    expect stop == model.run(steps)
    if stop == :fault(:stack_overflow) { seen.add("stack overflow") }
    if machine.frame_count() == 0 { return }

    which = rng.below(drafts.size)
    var draft = drafts[which]
    for _ in 0..=rng.below(3) { draft.change(edit rng) }
    function = draft.function()
    before = machine
    var blocked = List<BlockedFrame>()
    machine.swap(function) catch error {
      expect machine == before
      match error {
        InvalidCode(invalid) => {
          expect invalid.flaw is :unknown_variable(_) | :duplicate_name(_)
          continue
        }
        Refusal(refusal) => blocked = refusal.frames
      }
    }

    expect_true_losses(machine, blocked, function, machine.frame_count())
    expect listed(blocked) == listed(model_swap.swap(edit model, function))
    expect_same(machine, model)
    active_frames = model.calls.count(call => call.function == draft.name)
    seen.add("{if draft.name == "main" { "main: " } else { "" }}{ending(blocked, active_frames)}")
    if active_frames > 0 { seen.extend(shrinking_cases(drafts[which], draft, blocked)) }
    if blocked.is_empty() {
      if active_frames > 0 { seen.extend(accepted_cases(drafts[which], draft, model)) }
      drafts[which] = draft
    }
  }
}

fn accepted_cases(before: Draft, after: Draft, model: Model) -> List<Text> {
  var cases = List<Text>()
  for index, name in after.parameters {
    if name == before.parameters[index] { continue }
    if before.parameters.has(name) {
      cases.push("reordered parameter")
    } else if before.locals.any(local => local.name == name) {
      cases.push("local to parameter")
    } else {
      cases.push("renamed parameter")
    }
  }

  has_grown = after.locals.sum(local => local.size) > before.locals.sum(local => local.size)
  if has_grown and model.word_count() == model.max_words { cases.push("exact fit") }
  cases
}

fn shrinking_cases(before: Draft, after: Draft, blocked: [BlockedFrame]) -> List<Text> {
  shrunk = before.locals.filter(local => {
    after.parameters.has(local.name) and local.size > 1
      or after.locals.any(new => new.name == local.name and new.size < local.size)
  })

  if shrunk.is_empty() { return [] }
  if blocked.is_empty() { return ["loses zeros"] }
  points_at_lost_word = blocked.any(frame => frame.reasons.any(reason => {
    reason is :loses_target(name, _, _) and shrunk.any(local => local.name == name)
  }))

  if points_at_lost_word { ["points at a lost word"] } else { [] }
}

fn ending(blocked: [BlockedFrame], active_frames: Int) -> Text {
  first = blocked.first() else return "accepted with {min(active_frames, 3)}"
  match first.reasons[0] {
    :no_matching_statement => "no match"
    :past_the_change => "past"
    :variable_shrinks(_) => "shrinks"
    :missing_argument(_) => if blocked.size < active_frames {
      "some lack an argument"
    } else {
      "all lack an argument"
    }
    :changes_scope(_) => "scope"
    :loses_target(_, :operand(_), _) => "operand"
    :loses_target(_, :variable(holder), _) => if holder.frame is none { "global" } else { "local" }
    :exceeds_max_words => if blocked.size < active_frames { "room for some" } else { "no room" }
  }
}

test "random edits are made or refused as the model says" (seed: u64) {
  var seen = Set<Text>()
  compare_swaps(seed, edit seen)
}

test "those edits end in every way that the model knows" {
  set_time_limit(120s)
  var seen = Set<Text>()
  for seed in 0..200 { compare_swaps(u64(seed), edit seen) }
  cases = [
    "accepted with 3",
    "no match",
    "past",
    "shrinks",
    "scope",
    "operand",
    "global",
    "local",
    "main: accepted with 1",
    "main: no match",
    "main: past",
    "main: scope",
    "main: shrinks",
    "main: global",
    "main: local",
    "main: no room",
    "reordered parameter",
    "renamed parameter",
    "some lack an argument",
    "all lack an argument",
    "local to parameter",
    "stack overflow",
    "no room",
    "room for some",
    "exact fit",
    "loses zeros",
    "points at a lost word",
  ]

  expect cases.filter(case => not seen.has(case)) == []
}
