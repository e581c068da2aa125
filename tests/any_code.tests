// Code that a compiler could build from records, with its instructions in any order. The drafts
// never have a jump or a ret in the middle of a statement's work, nor code that's badly formed.

import hotswap { Function, Instruction, InvalidCode, Machine, Program, Statement, Variable }
import random { Rng }
import ./comparison { expect_same, listed }
import ./helpers { try_change }
import ./model { Model }
import ./model_swap

// Each instruction, with how many operands it pops and pushes, from README.md's table.
fn instructions(name: Text, target: Size) -> List<(Instruction, Int, Int)> {
  [
    (:push(0), 0, 1),
    (:push(1), 0, 1),
    (:drop, 1, 0),
    (:apply(:subtract), 2, 1),
    (:apply(:equal), 2, 1),
    (:load(name), 0, 1),
    (:store(name), 1, 0),
    (:address(name), 0, 1),
    (:offset, 2, 1),
    (:read, 1, 1),
    (:write, 2, 0),
    (:jump(target), 0, 0),
    (:jump_unless(target), 1, 0),
    (:call("f"), 1, 1),
    (:ret, 1, 0),
    (:print, 1, 0),
  ]
}

// Draws a statement, and now and then gives it a flaw, which clears `is_valid`.
fn random_code(
  names: [Text],
  count: Size,
  edit is_valid: Bool,
  edit rng: Rng,
) -> List<Instruction> {
  var code = List<Instruction>(), operands = 0
  while code.is_empty() or operands > 0 or rng.below(3) == 0 {
    choices = instructions(names[rng.below(names.size)], rng.below(count + 1))
    (instruction, pops, pushes) = choices[rng.below(choices.size)]
    leaves_operands = instruction is :jump(_) | :jump_unless(_) | :ret and operands > pops
    jumps_away = instruction is :jump(target) | :jump_unless(target) and target == count
    if pops > operands or leaves_operands or jumps_away {
      if rng.below(60) > 0 { continue }
      is_valid = false
    }

    code.push(instruction)
    operands = max(operands - pops, 0) + pushes
  }

  code
}

// Keeps most of these statements, if it still has the variables for them.
fn random_function(olds: [Statement], edit is_valid: Bool, edit rng: Rng) -> Function {
  var locals = ["a", "b"].map(name => Variable { name, size: 1 + Int(rng.below(8) > 0) })
  rng.shuffle(edit locals)
  removed = if rng.below(4) == 0 { locals.remove(0).name } else { "" }
  uses: List<Instruction> = [:load(removed), :store(removed), :address(removed)]
  names = locals.map(local => local.name) + ["p", "g"]
  var statements = List<Statement>()
  for line in 0..5 {
    if olds.get(line) is some(old_one)
        and rng.below(4) > 0
        and not old_one.code.any(each => uses.has(each)) {
      statements.push(old_one)
    } else {
      statements.push(Statement { line, code: random_code(names, 6, edit is_valid, edit rng) })
    }
  }

  statements.push(Statement { line: 5, code: [:address("p"), :call("f"), :ret] })
  Function { name: "f", parameters: ["p"], locals, statements }
}

test "any code is rejected just if it has a flaw, and else runs and swaps as in the model" (
  seed: u64,
) {
  var rng = random.new(seed)
  calls_f = Statement { line: 0, code: [:push(0), :call("f"), :drop, :jump(0)] }
  var function = Function { name: "f", parameters: ["p"], statements: [calls_f] }
  main = Function { name: "main", statements: [calls_f] }
  program = Program { globals: [Variable { name: "g" }], functions: [function, main] }
  var machine = Machine(program, 80), model = Model(program, 80)
  for _ in 0..30 {
    var is_valid = true
    edited = random_function(function.statements, edit is_valid, edit rng)
    if not is_valid {
      expect machine.swap(edited) fails InvalidCode { .. }
      continue
    }

    blocked = try_change(edit machine, edited)
    expect listed(blocked) == listed(model_swap.swap(edit model, edited))
    if blocked.is_empty() { function = edited }

    steps = rng.below(30)
    expect machine.run(steps) == model.run(steps)
    expect_same(machine, model)
  }
}
