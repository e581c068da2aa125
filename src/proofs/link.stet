// Terms and lemmas for the proof that linked code has a fixed number of operands at each address.

part of link

// Whether these spans cover the addresses below `size`, in order.
spec fn divides(spans: [Span], size: Int) -> Bool {
  size == (spans.last()?.end else 0) and every j, span in spans {
    span.start == (if j == 0 { 0 } else { spans[j - 1].end })
      and span.start <= span.end <= size
      and every i in 0..j { spans[i].end <= span.start }
  }
}

pub spec fn starts_at(statements: [Span], address: Int) -> Bool {
  any span in statements { span.start == address }
}

// Whether each of the first `count` slots is a whole variable.
spec fn starts_with_words(layout: Layout, count: Int) -> Bool {
  opaque

  every index, variable in layout.variables {
    if index < count {
      variable.slot == index and variable.size == 1
    } else {
      variable.slot >= count
    }
  }
}

proof fn words_come_first(layout: Layout, count: Int) {
  require 0 <= count <= layout.variables.size
  require every index in 0..count { layout.variables[index].size == 1 }
  claim starts_with_words(layout, count)
}

// How many operands the instructions before this address leave, if they're run in order. Jumps
// only go from one address that has none to another, so a frame has this many however it got here.
pub spec fn operands_at(code: [Op], address: Int) -> Int {
  decreases max(address, 0)

  op = code.get(address - 1) else return 0
  operands_at(code, address - 1) - op.operand_use().0 + op.operand_use().1
}

// Whether this instruction finds the operands that it pops, and leaves none behind if it jumps.
spec fn has_its_operands(code: [Op], address: Int) -> Bool {
  code.get(address) is some(op)
    and op.operand_use().0 <= operands_at(code, address)
    and if op is :jump(_) | :jump_unless(_) | :ret { operands_at(code, address + 1) == 0 }
}

spec fn is_balanced(code: [Op]) -> Bool {
  operands_at(code, code.size) == 0
    and every address in 0..code.size { has_its_operands(code, address) }
}

proof fn joins_balanced(first: [Op], second: [Op]) {
  require is_balanced(first), is_balanced(second)
  claim every a in 0..=first.size { operands_at(first + second, a) == operands_at(first, a) }
  claim is_balanced(first + second)

  prove every a in first.size..=first.size + second.size {
    operands_at(first + second, a) == operands_at(second, a - first.size)
  }
}

// Whether a frame could be here, by starting a statement or by running the instruction before.
pub spec fn Routine.can_pause_at(self, address: Int) -> Bool {
  0 <= address < @code.size
    and (starts_at(@statements, address) or @code.get(address - 1) is not some(:ret | :jump(_)))
}

pub spec fn Symbols.describes(self, routines: [Routine]) -> Bool {
  every name, signature in @functions {
    routines.get(signature.index) is some(routine)
      and routine.name == name
      and routine.parameter_count == signature.parameter_count
  }
}

pub spec fn Symbols.knows_calls_in(self, code: [Op]) -> Bool {
  every op in code {
    if op is :call(index, count) {
      any _, signature in @functions {
        signature.index == index and signature.parameter_count == count
      }
    }
  }
}

// An instruction finds its operands, and leads to a place that expects just those that it leaves.
pub proof fn Routine.goes_on_from(self, address: Int) {
  require 0 <= address < @code.size

  spec op = @code[address]
  spec count = operands_at(@code, address) - op.operand_use().0
  claim count >= 0
  claim if op is not :ret | :jump(_) {
    @can_pause_at(address + 1) and operands_at(@code, address + 1) == count + op.operand_use().1
  }

  claim if op is :jump(target) | :jump_unless(target) {
    @can_pause_at(target) and operands_at(@code, target) == count
  }
}

// Whether each address that this code takes is that of a whole variable.
pub spec fn Symbols.knows_addresses_in(self, code: [Op], locals: Layout) -> Bool {
  every op in code {
    match op {
      :address(slot, size) => any variable in locals.variables { is_at(variable, slot, size) }
      :address_global(slot, size) => any variable in @globals.variables {
        is_at(variable, slot, size)
      }
      else => true
    }
  }
}

pub spec fn Symbols.uses_no_hidden_global(self, code: [Op], locals: Layout) -> Bool {
  every op in code {
    if op is :load_global(slot) | :store_global(slot) | :address_global(slot, _) {
      any global in @globals.variables { global.slot == slot and locals.find(global.name) is none }
    }
  }
}
