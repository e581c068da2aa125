// Terms and lemmas for the proof that a refusal lists just the frames that are in the way.

part of machine

spec fn Machine.are_findings(self, plan: Plan, findings: Findings) -> Bool {
  @has_matching_places(plan)
    and (every depth in plan.depths {
      (depth >= findings.out_of_room_from) == @lacks_room(plan, depth)
    })
    and @has_tails(plan, findings.tails)
    and @are_unpassed_reads(plan, findings.unpassed_reads)
    and @are_rescoped_reads(plan, findings.rescoped_reads)
    and (every depth: Size {
      findings.lost_targets.has(depth) == @loses_a_target(plan, depth)
    })
    and every depth, reasons in findings.lost_targets { @are_lost_targets(plan, depth, reasons) }
}

// Whether this frame is swapped, rewound or dropped.
spec fn Machine.is_changed(self, plan: Plan, depth: Int) -> Bool {
  @frames.get(depth) is some(frame) and (plan.sends(depth, frame) or plan.drops(depth))
}

proof fn Machine.reasons_decide(self, plan: Plan, depth: Int, reasons: [Reason]) {
  require @are_reasons(plan, depth, reasons)
  claim reasons.is_empty() != @is_in_the_way(plan, depth)
}

proof fn Machine.others_are_clear(self, plan: Plan) {
  claim every depth, frame in @frames {
    if frame.routine != plan.index and not plan.drops(depth) {
      not @loses_a_target(plan, depth)
        and (plan.is_rewound(depth) or not @is_in_the_way(plan, depth))
    }
  }
}

proof fn Machine.nothing_found_is_clear(self, plan: Plan, findings: Findings) {
  require @are_findings(plan, findings), plan.misfits.is_empty()
  require findings.out_of_room_from >= plan.frame_count, findings.lost_targets.is_empty()
  require findings.unpassed_reads.is_empty(), findings.rescoped_reads.is_empty()
  require every depth in plan.depths { not @loses_a_value(plan, depth) }
  claim every depth, frame in @frames { not @is_in_the_way(plan, depth) } by {
    prove plan.swaps(depth, frame) == plan.depths.has(depth)
    prove not @lacks_an_argument(plan, depth)
    prove not @misreads_a_name(plan, depth)
    prove not @loses_a_target(plan, depth)
    prove not @loses_a_value(plan, depth)
  }
}

proof fn Machine.extension_is_clear(self, plan: Plan) {
  require @is_planned(plan), @has_matching_places(plan), plan.rewind is none
  require @symbols.functions.get(plan.routine.name)?.index == plan.index
  require @symbols.uses_no_hidden_global(plan.routine.code, plan.routine.layout)
  claim if @is_extended_by(plan.routine) and @has_all_arguments(plan) { @is_clear(plan) } by {
    additions_keep_scopes(@routines[plan.index], plan.routine, @symbols)
    prove every depth, frame in @frames { not @is_in_the_way(plan, depth) } by {
      if frame.routine == plan.index {
        additions_leave_a_place(@routines[plan.index], plan.routine, plan.partners, frame.next)
        prove count_frames(plan.index, @frames[..depth + 1]) <= count_frames(plan.index, @frames)
      }
    }
  }
}
