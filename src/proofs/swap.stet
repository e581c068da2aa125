// Terms and lemmas for the proof that a swap keeps values and pointers.

part of machine

// The globals and then each frame's variables come in order, and all are in memory.
spec fn Machine.is_laid_out(self) -> Bool {
  @symbols.globals.size <= @memory.size
    and every depth in 0..@frames.size { @is_placed(depth, @memory.size) }
}

spec fn Machine.is_placed(self, depth: Int, end: Int) -> Bool {
  0 <= depth < @frames.size
    and @frames[depth].routine < @routines.size
    and @symbols.globals.size <= @frames[depth].base
    and @end_of_variables(depth) <= end
    and every older in 0..depth { @end_of_variables(older) <= @frames[depth].base }
}

spec fn Machine.end_of_variables(self, depth: Int) -> Int {
  frame = @frames.get(depth) else return 0
  frame.base + (@routines.get(frame.routine)?.layout.size else 0)
}

// Whether these are the depths of all the routine's frames, in order.
spec fn lists_frames_of(depths: [Size], routine: Int, frames: [Frame]) -> Bool {
  (every j, depth in depths {
    depth < frames.size
      and frames[depth].routine == routine
      and every i in 0..j { depths[i] < depth }
  })
    and every depth, frame in frames {
      if frame.routine == routine { depths.has(depth) }
    }
}

// How many of these depths, which are in order, are less than this one.
spec fn count_below(depths: [Size], depth: Int) -> Int {
  claim 0 <= result <= depths.size
  claim result == 0 or depths[result - 1] < depth
  claim every i in result..depths.size { depths[i] >= depth }

  last = depths.last() else return 0
  if last < depth { depths.size } else { count_below(depths[..depths.size - 1], depth) }
}

// Whether the plan's relocation is for just the frames that it swaps, and keeps their variables.
spec fn Machine.suits(self, plan: Plan) -> Bool {
  relocation = plan.relocation
  plan.index < @routines.size
    and lists_frames_of(plan.depths, plan.index, @frames)
    and relocation.old_size == @routines[plan.index].layout.size
    and relocation.new_size == plan.routine.layout.size
    and relocation.bases.size == plan.depths.size
    and (every i, depth in plan.depths { relocation.bases[i] == @frames[depth].base })
    and (plan.depths.is_empty() or every variable in @routines[plan.index].layout.variables {
      if plan.routine.layout.find(variable.name) is some(successor) {
        successor.size >= variable.size and relocation.keeps(variable, successor)
      }
    })
}

spec fn Plan.has_moved(self, depth: Int, before: Frame, after: Frame) -> Bool {
  after.routine == before.routine
    and after.base == before.base + @relocation.shift(count_below(@depths, depth))
}

// Whether a word of a kept variable is now where the relocation sent it.
spec fn Machine.follows(self, before: Machine, plan: Plan, at: Location) -> Bool {
  if before.address_of(at) is some(from) and @variable_at(at) is not none {
    @address_of(at) is some(to)
      and plan.relocation.destination(from) == to
      and 0
        <= from
        < if before.frames.is_empty() {
          before.symbols.globals.size
        } else {
          before.end_of_variables(before.frames.size - 1)
        }
  }
}

proof fn Machine.follows_plan(self, before: Machine, plan: Plan, at: Location) {
  require before.is_laid_out(), before.suits(plan)
  require identical(@symbols, before.symbols), @routines.size == before.routines.size
  require every index, routine in @routines {
    identical(routine, if index == plan.index { plan.routine } else { before.routines[index] })
  }

  require @frames.size == before.frames.size
  require every depth, frame in before.frames { plan.has_moved(depth, frame, @frames[depth]) }
  claim @follows(before, plan, at)

  if before.address_of(at) is some(from)
      and before.variable_at(at) is some(variable)
      and @variable_at(at) is some(successor) {
    if at.frame is some(depth) {
      below = count_below(plan.depths, depth)
      if before.frames[depth].routine == plan.index {
        plan.relocation.moves_variable(below, variable, successor, from)
      } else {
        plan.relocation.slides(below, from)
      }
    }
  }
}
