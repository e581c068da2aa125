// Terms and lemmas for the proof that a clear plan can be carried out, and for what that does.

part of machine

spec fn Machine.suits(self, plan: Plan) -> Bool {
  @is_planned(plan)
    and @routines[plan.index].parameter_count == plan.routine.parameter_count
    and every depth in plan.depths { not @loses_a_value(plan, depth) }
}

spec fn Machine.has_safe_places(self, plan: Plan) -> Bool {
  before = @routines.get(plan.index) else return false
  every depth, frame in @frames {
    if plan.aligns(depth, frame) {
      plan.places.get(frame.next) is some(place)
        and is_safe_place(before, frame.next, plan.routine, place)
        and skips_nothing(before, frame.next, plan.routine, place.next)
    }
  }
}

proof fn Machine.clear_plan_suits(self, plan: Plan) {
  require @can_attempt(plan), @is_clear(plan)
  claim @suits(plan) and @has_safe_places(plan)
  claim @staying_word_count(plan) + plan.relocation.shift(plan.depths.size)
    <= max(@word_count(), @max_words)

  if plan.depths.last() is some(newest) { prove not @is_in_the_way(plan, newest) }
  @frames_are_apart()
  prove every depth, frame in @frames {
    if plan.aligns(depth, frame) {
      plan.places.get(frame.next) is some(place)
        and is_safe_place(@routines[plan.index], frame.next, plan.routine, place)
        and skips_nothing(@routines[plan.index], frame.next, plan.routine, place.next)
    }
  } by {
    matching_place_is_safe(@routines[plan.index], plan.routine, plan.partners, frame.next)
    matching_place_skips_nothing(@routines[plan.index], plan.routine, plan.partners, frame.next)
  }
}

proof fn Machine.places_suit_frames(self, plan: Plan) {
  require @has_safe_places(plan)
  claim every depth, frame in @frames {
    if plan.aligns(depth, frame) and plan.places.get(frame.next) is some(place) {
      suits_frame(@routines[plan.index], frame.next, plan.routine, place)
    }
  } by {
    if plan.aligns(depth, frame) and plan.places.get(frame.next) is some(found) {
      safe_place_suits_frame(@routines[plan.index], frame.next, plan.routine, found)
    }
  }
}

spec fn Plan.has_moved(self, depth: Int, before: Frame, after: Frame) -> Bool {
  after.routine == before.routine
    and after.base == before.base + @shift_at(depth)
    and @place_of(depth, before)?.next == after.next
}

// How far the start of the frame at this depth moves.
spec fn Plan.shift_at(self, depth: Int) -> Int { @relocation.shift(count_below(@depths, depth)) }

proof fn Machine.frames_grow(self, plan: Plan) {
  require @suits(plan)
  claim plan.shift_at(0) == 0
    and plan.shift_at(plan.frame_count) == plan.relocation.shift(plan.depths.size)
  claim every depth, frame in @frames {
    growth = if plan.swaps(depth, frame) { plan.relocation.shift(1) } else { 0 }
    plan.shift_at(depth + 1) == plan.shift_at(depth) + growth
  } by {
    prove count_below(plan.depths, depth + 1)
      == count_below(plan.depths, depth) + Int(plan.swaps(depth, frame))
  }
}

// The size of memory, without any dropped frames or the operands of a frame that starts a
// statement.
spec fn Machine.carried_size(self, plan: Plan) -> Int {
  depth = plan.frame_count - 1
  newest = @frames.get(depth) else return @memory.size
  restarts = plan.place_of(depth, newest)?.restarts == true
  if restarts { min(@end_of_variables(depth), @memory.size) } else { @memory.size }
}

spec fn Machine.has_carried_out(self, before: Machine, plan: Plan) -> Bool {
  identical(@symbols, before.symbols)
    and (@max_words, @answer) == (before.max_words, before.answer)
    and @last_key == before.last_key + Int(before.uses_spare_key(plan))
    and before.has_successors(plan, @frames, @routines)
    and before.is_relocated_to(plan, @memory)
}

spec fn Machine.uses_spare_key(self, plan: Plan) -> Bool {
  plan.relocation.orphans_a_pointer(@memory[..@carried_size(plan)])
}

spec fn Machine.has_successors(self, plan: Plan, frames: [Frame], routines: [Routine]) -> Bool {
  routines.size == @routines.size
    and (every index, routine in routines {
      identical(routine, if index == plan.index { plan.routine } else { @routines[index] })
    })
    and frames.size == plan.frame_count
    and frames.size <= @frames.size
    and every depth in 0..frames.size { plan.has_moved(depth, @frames[depth], frames[depth]) }
}

spec fn Machine.is_relocated_to(self, plan: Plan, memory: [Cell]) -> Bool {
  carried = @memory[..@carried_size(plan)]
  memory.size == carried.size + plan.relocation.shift(plan.depths.size)
    and plan.relocation.has_delivered(carried, memory)
    and plan.relocation.has_padded(carried, memory)
}
