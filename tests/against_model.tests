import hotswap { Machine }
import random
import ./drafts { program_of, random_drafts }
import ./model { Model }

fn expect_same(machine: Machine, model: Model) {
  expect machine.globals() == model.view(model.globals)
  expect machine.frame_count() == model.calls.size
  for depth in 0..model.calls.size { expect machine.frame(depth) == model.frame(depth) }
}

test "the machine runs as the model does" (seed: u64) {
  var rng = random.new(seed)
  program = program_of(random_drafts(edit rng))
  var machine = Machine(program), model = Model(program)
  for _ in 0..30 {
    steps = rng.below(20)
    expect machine.run(steps) == model.run(steps)
    expect_same(machine, model)
  }
}
