// Lemmas for the proofs about rewinds.

part of machine

proof fn Machine.rewinds_frame(self, before: Machine, plan: Plan, depth: Int, line: Int) {
  require @has_swapped(before, plan), before.is_plan_to_rewind(plan, depth, line)
  claim @has_rewound(before, depth, line)
}

proof fn Machine.same_code_uses_no_key(self, plan: Plan) {
  require @is_planned(plan), identical(plan.routine, @routines[plan.index])
  claim not @uses_spare_key(plan)

  @frames_are_apart()
  @relocation_loses_just_those(plan)
  prove every address in 0..@start_of(plan.frame_count) { not @is_lost(plan, address) } by {
    @frames_are_in_order()
    prove every depth in 0..@frames.size { not @is_lost_from(plan, depth, address) }
  }
}

proof fn Machine.older_frames_stay(self, before: Machine, plan: Plan) {
  require @has_swapped(before, plan), before.has_matching_places(plan)
  require identical(plan.routine, before.routines[plan.index])
  claim every depth in 0..@frames.size - 1 { @has_stayed(before, depth) } by {
    frame = before.frames[depth]
    before.frames_grow(plan)
    prove before.is_sound(depth) and @is_sound(depth)
    if frame.routine == plan.index {
      same_code_keeps_places(plan.routine, plan.partners, frame.next)
    }

    prove plan.place_of(depth, frame) == Place { next: frame.next }
    start = before.end_of_variables(depth)
    prove every i in 0..@operand_count(depth) {
      @has_same_value(before, start + i, @end_of_variables(depth) + i)
    } by {
      @keeps_operand(before, plan, depth, start + i)
    }
  }
}
