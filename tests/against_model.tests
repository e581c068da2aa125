import hotswap { BlockedFrame, InvalidCode, Machine, Refusal }
import random
import ./drafts { program_of, random_drafts }
import ./model { Model }
import ./model_swap

fn expect_same(machine: Machine, model: Model) {
  expect machine.globals() == model.view(model.globals)
  expect machine.frame_count() == model.calls.size
  for depth in 0..model.calls.size { expect machine.frame(depth) == model.frame(depth) }
}

test "the machine runs as the model does" (seed: u64) {
  var rng = random.new(seed)
  program = program_of(random_drafts(edit rng))
  var machine = Machine(program), model = Model(program)
  for _ in 0..30 {
    steps = rng.below(20)
    expect machine.run(steps) == model.run(steps)
    expect_same(machine, model)
  }
}

// The order of one frame's reasons isn't promised.
fn listed(frames: [BlockedFrame]) -> List<(Size, Int, List<Text>)> {
  frames.map(frame => (frame.depth, frame.line, frame.reasons.map(reason => "{reason}").sorted()))
}

// Runs and edits a random program on both machines, and counts how the swaps end.
fn compare_swaps(seed: u64, edit endings: Map<Text, Int>) {
  var rng = random.new(seed), drafts = random_drafts(edit rng)
  var machine = Machine(program_of(drafts)), model = Model(program_of(drafts))
  for _ in 0..25 {
    steps = rng.below(40)
    expect machine.run(steps) == model.run(steps)
    if machine.frame_count() == 0 { return }

    which = rng.below(2)
    var draft = drafts[which]
    for _ in 0..=rng.below(3) { draft.change(edit rng) }
    function = draft.function()
    before = machine
    var blocked = List<BlockedFrame>()
    machine.swap(function) catch error {
      expect machine == before
      match error {
        InvalidCode(invalid) => {
          expect invalid.flaw is :unknown_variable(_) | :duplicate_name(_)
          continue
        }
        Refusal(refusal) => blocked = refusal.frames
      }
    }

    expect listed(blocked) == listed(model_swap.swap(edit model, function))
    expect_same(machine, model)
    endings.increment(ending(blocked, model.calls.count(call => call.function == draft.name)))
    if blocked.is_empty() { drafts[which] = draft }
  }
}

fn ending(blocked: [BlockedFrame], active_frames: Int) -> Text {
  first = blocked.first() else return "accepted with {min(active_frames, 3)}"
  match first.reasons[0] {
    :no_matching_statement => "no match"
    :past_the_change => "past"
    :variable_shrinks(_) => "shrinks"
    :loses_target(_, :operand(_)) => "operand"
    :loses_target(_, :variable(holder)) => if holder.frame is none { "global" } else { "local" }
    :exceeds_max_words => "no room"
  }
}

test "random edits are made or refused as the model says" (seed: u64) {
  var endings = Map<Text, Int>()
  compare_swaps(seed, edit endings)
}

test "those edits end in every way that the model knows" {
  var endings = Map<Text, Int>()
  for seed in 0..200 { compare_swaps(u64(seed), edit endings) }
  for way in ["accepted with 3", "no match", "past", "shrinks", "operand", "global", "local"] {
    expect endings.has(way)
  }
}
