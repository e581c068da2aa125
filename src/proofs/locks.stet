// Terms and lemmas for the proof that a lock is only ever on one variable. Some take a machine's
// fields one by one, because they're used before those are known to make a sound machine.

part of machine

spec fn locks_fit(memory: [Cell], frames: [Frame], routines: [Routine], globals: Layout) -> Bool {
  opaque

  every a, cell in memory {
    every b, other in memory {
      if cell.lock != unlocked and cell.lock == other.lock {
        share_a_variable(a, b, frames, routines, globals)
      }
    }
  }
}

// Whether each lock is new, or else is on the same word as before.
spec fn Machine.reuses_no_key(self, before: Machine) -> Bool {
  @last_key >= before.last_key and every address, cell in @memory {
    cell.lock == unlocked
      or cell.lock > before.last_key
      or before.memory.get(address)?.lock == cell.lock
  }
}

spec fn share_a_variable(
  a: Int,
  b: Int,
  frames: [Frame],
  routines: [Routine],
  globals: Layout,
) -> Bool {
  are_together(globals, a, b) or any frame in frames { are_together_in(frame, routines, a, b) }
}

spec fn are_together_in(frame: Frame, routines: [Routine], a: Int, b: Int) -> Bool {
  routines.get(frame.routine) is some(routine)
    and are_together(routine.layout, a - frame.base, b - frame.base)
}

spec fn are_together(layout: Layout, a: Int, b: Int) -> Bool {
  layout.owner(a) is some(variable) and variable.has(b)
}

spec fn is_variable(
  address: Int,
  size: Int,
  frames: [Frame],
  routines: [Routine],
  globals: Layout,
) -> Bool {
  (any variable in globals.variables { variable.slot == address and variable.size == size })
    or (frames.last() is some(frame)
      and routines.get(frame.routine) is some(routine)
      and any variable in routine.layout.variables {
        frame.base + variable.slot == address and variable.size == size
      })
}

proof fn Machine.variable_owns_its_locks(self, address: Int, size: Int) {
  require is_variable(address, size, @frames, @routines, @symbols.globals)
  claim address + size <= @memory.size
  claim every a in address..address + size {
    every b in address..address + size {
      share_a_variable(a, b, @frames, @routines, @symbols.globals)
    }
  }

  claim every a, cell in @memory {
    every b, other in @memory {
      if address <= a < address + size and cell.lock != unlocked and cell.lock == other.lock {
        address <= b < address + size
      }
    }
  } by {
    prove share_a_variable(a, b, @frames, @routines, @symbols.globals)
  }

  @frames_are_apart()
}

proof fn Machine.newest_frame_owns_its_locks(self) {
  require @frames.size > 0

  spec base = @start_of(@frames.size - 1)
  claim every a, cell in @memory {
    if cell.lock != unlocked { a < @end_of_variables(@frames.size - 1) }
  } by {
    prove share_a_variable(a, a, @frames, @routines, @symbols.globals)
  }

  claim every a, cell in @memory {
    every b, other in @memory {
      if cell.lock != unlocked and cell.lock == other.lock { (a < base) == (b < base) }
    }
  } by {
    prove share_a_variable(a, b, @frames, @routines, @symbols.globals)
  }

  @frames_are_apart()
}

// Locks still fit if none is new, and the frames that have them are still there.
proof fn Machine.locks_still_fit(self, memory: [Cell], frames: [Frame]) {
  require every a, cell in memory {
    cell.lock == unlocked or (a < @start_of(frames.size) and @memory.get(a)?.lock == cell.lock)
  }

  require every depth in 0..min(frames.size, @frames.size) {
    frames[depth].base == @frames[depth].base and frames[depth].routine == @frames[depth].routine
  }

  claim locks_fit(memory, frames, @routines, @symbols.globals)

  prove every a, cell in memory {
    every b, other in memory {
      if cell.lock != unlocked and cell.lock == other.lock {
        share_a_variable(a, b, frames, @routines, @symbols.globals)
      }
    }
  } by {
    prove share_a_variable(a, b, @frames, @routines, @symbols.globals)
  }
}

// The words of one variable that aren't lost stay in one variable.
proof fn Machine.stay_together(
  self,
  plan: Plan,
  a: Int,
  b: Int,
  new_a: Int,
  new_b: Int,
  frames: [Frame],
  routines: [Routine],
) {
  require @suits(plan), @has_successors(plan, frames, routines)
  require share_a_variable(a, b, @frames, @routines, @symbols.globals),
    plan.relocation.passes_lock(a, new_a),
    a < @carried_size(plan)
  claim b < @carried_size(plan)
  claim if plan.relocation.passes_lock(b, new_b) {
    share_a_variable(new_a, new_b, frames, routines, @symbols.globals)
  }

  @frames_are_apart()
  relocation = plan.relocation
  if @frames.find_where(frame => are_together_in(frame, @routines, a, b)) is some(depth) {
    prove depth < plan.frame_count
    below = count_below(plan.depths, depth)
    if @frames[depth].routine != plan.index {
      relocation.passes_lock_by_sliding(below, a, new_a)
      relocation.passes_lock_by_sliding(below, b, new_b)
    } else if @owner(depth, a) is some(variable) {
      (before, after) = (@routines[plan.index].layout, plan.routine.layout)
      relocation.passes_lock_to_successor(below, before, after, variable, a, new_a)
      relocation.passes_lock_to_successor(below, before, after, variable, b, new_b)
    }

    prove if relocation.passes_lock(b, new_b) {
      are_together_in(frames[depth], routines, new_a, new_b)
    }
  } else {
    relocation.passes_lock_by_sliding(0, a, new_a)
    relocation.passes_lock_by_sliding(0, b, new_b)
  }
}

proof fn Machine.swap_keeps_locks(
  self,
  plan: Plan,
  memory: [Cell],
  frames: [Frame],
  routines: [Routine],
) {
  require @suits(plan), @has_successors(plan, frames, routines), @is_relocated_to(plan, memory)
  claim locks_fit(memory, frames, routines, @symbols.globals)

  relocation = plan.relocation
  carried = @memory[..@carried_size(plan)]
  @frames_are_apart()
  prove every new_a, cell in memory {
    every new_b, other in memory {
      if cell.lock != unlocked and cell.lock == other.lock {
        share_a_variable(new_a, new_b, frames, routines, @symbols.globals)
      }
    }
  } by {
    relocation.has_origin(new_a, carried, memory)
    relocation.has_origin(new_b, carried, memory)
    (a, b) = (relocation.origin(new_a), relocation.origin(new_b))
    @stay_together(plan, a, b, new_a, new_b, frames, routines)
  }
}

// If a pointer's old key opens anything after a swap, then it didn't dangle, or point at what's
// dropped.
proof fn Machine.key_had_target(
  self,
  plan: Plan,
  holder: Int,
  opened: Int,
  memory: [Cell],
  frames: [Frame],
  routines: [Routine],
) {
  require @suits(plan), @has_successors(plan, frames, routines), @is_relocated_to(plan, memory)
  require 0 <= holder < @memory.size, 0 <= opened < memory.size
  claim if @memory[holder].word is :pointer(target, key) and memory[opened].lock == key {
    target < @carried_size(plan) and @memory[target].lock == key
  }

  claim memory[opened].lock <= @last_key

  @frames_are_apart()
  plan.relocation.has_origin(opened, @memory[..@carried_size(plan)], memory)
  if @memory[holder].word is :pointer(target, key) and memory[opened].lock == key {
    origin = plan.relocation.origin(opened)
    @stay_together(plan, origin, target, opened, opened, frames, routines)
  }
}

proof fn Machine.swap_keeps_keys(
  self,
  plan: Plan,
  memory: [Cell],
  frames: [Frame],
  routines: [Routine],
  last_key: Int,
) {
  require @suits(plan), @has_successors(plan, frames, routines), @is_relocated_to(plan, memory)
  require last_key == @last_key + Int(@uses_spare_key(plan))
  claim every address, cell in memory {
    unlocked <= cell.lock <= last_key and cell.word.is_sound(memory, last_key)
  } by {
    @frames_are_apart()
    carried = @memory[..@carried_size(plan)]
    plan.relocation.has_origin(address, carried, memory)
    if cell.word is :pointer(target, key) {
      holder = plan.relocation.origin(address)
      prove every opened, other in memory {
        if other.lock == key { memory.get(target)?.lock == key }
      } by {
        @key_had_target(plan, holder, opened, memory, frames, routines)
      }
    }
  }
}

// So the claims about pointers, which name targets by their variables, leave no pointer out.
proof fn Machine.target_has_location(self, holder: Int) {
  claim if @target_of(holder) is not none {
    any target: Location { @points_from(holder, target) }
  }

  if @target_of(holder) is some(address) {
    prove share_a_variable(address, address, @frames, @routines, @symbols.globals)
    if @symbols.globals.owner(address) is some(global) {
      prove @points_from(holder, Location {
        frame: none,
        variable: global.name,
        index: address - global.slot,
      })
    } else if @frames.find_where(frame => are_together_in(frame, @routines, address, address))
          is some(depth)
        and @owner(depth, address) is some(local) {
      index = address - @frames[depth].base - local.slot
      prove @points_from(holder, Location { frame: depth, variable: local.name, index })
    }
  }
}
