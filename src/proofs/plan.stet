// Terms for what's known of every plan, whether or not a frame is in its way.

part of machine

spec fn Machine.can_attempt(self, plan: Plan) -> Bool {
  @is_planned(plan) and @has_matching_places(plan) and @can_use(plan)
}

// Whether the plan's relocation is for just the frames that it swaps, and keeps their variables.
spec fn Machine.is_planned(self, plan: Plan) -> Bool {
  relocation = plan.relocation
  plan.index < @routines.size
    and @can_rewind(plan.index, plan.routine, plan.rewind)
    and plan.frame_count
      == (if plan.rewind is some(rewind) { rewind.depth + 1 } else { @frames.size })
    and lists_frames_of(plan.depths, plan.index, @frames[..plan.frame_count])
    and counts_frames_of(plan.depths, plan.index, @frames[..plan.frame_count])
    and relocation.old_size == @routines[plan.index].layout.size
    and relocation.new_size == plan.routine.layout.size
    and relocation.parameter_count == plan.routine.parameter_count
    and relocation.spare_key == @last_key + 1
    and relocation.is_between(@routines[plan.index].layout, plan.routine.layout)
    and relocation.bases.size == plan.depths.size
    and (every i, depth in plan.depths { relocation.bases[i] == @frames[depth].base })
    and (plan.depths.is_empty() or every variable in @routines[plan.index].layout.variables {
      if plan.routine.layout.find(variable.name) is some(successor) {
        relocation.keeps(variable, successor)
      } else {
        relocation.removes_variable(variable)
      }
    })
}

// Whether any rewind is of an active frame, to the start of a statement in the code that it will
// have.
spec fn Machine.can_rewind(self, index: Int, routine: Routine, rewind: Rewind?) -> Bool {
  chosen = rewind else return true
  frame = @frames.get(chosen.depth) else return false
  current = @routines.get(frame.routine) else return false
  if frame.routine == index {
    starts_at(routine.statements, chosen.next)
  } else {
    starts_at(current.statements, chosen.next)
  }
}

// Whether the new routine suits its callers, and the routines that it calls.
spec fn Machine.can_use(self, plan: Plan) -> Bool {
  @routines.get(plan.index) is some(replaced)
    and replaced.name == plan.routine.name
    and replaced.parameter_count == plan.routine.parameter_count
    and @symbols.knows_calls_in(plan.routine.code)
    and @symbols.knows_addresses_in(plan.routine.code, plan.routine.layout)
}

// Whether these are the depths of all the routine's frames, in order.
spec fn lists_frames_of(depths: [Size], routine: Int, frames: [Frame]) -> Bool {
  (every j, depth in depths {
    depth < frames.size
      and frames[depth].routine == routine
      and every i in 0..j { depths[i] < depth }
  })
    and every depth, frame in frames {
      if frame.routine == routine { depths.has(depth) }
    }
}

spec fn counts_frames_of(depths: [Size], routine: Int, frames: [Frame]) -> Bool {
  opaque

  depths.size == count_frames(routine, frames) and every i, depth in depths {
    depth < frames.size and count_frames(routine, frames[..depth + 1]) == i + 1
  }
}

// How many of these depths, which are in order, are less than this one.
spec fn count_below(depths: [Size], depth: Int) -> Int {
  claim 0 <= result <= depths.size
  claim result == 0 or depths[result - 1] < depth
  claim every i in result..depths.size { depths[i] >= depth }

  last = depths.last() else return 0
  if last < depth { depths.size } else { count_below(depths[..depths.size - 1], depth) }
}
