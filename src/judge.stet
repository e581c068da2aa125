// Judges a plan, by finding the frames that are in its way and the reasons for each.

part of machine

fn Machine.blocked_frames(self, plan: Plan) -> List<BlockedFrame> {
  proved require @is_planned(plan) and @has_matching_places(plan)
  claim @lists_blocked(plan, result, @frames.size)

  proof @others_are_clear(plan)
  room = @room_to_grow(plan)
  tails = lost_tails(@routines[plan.index].layout, plan.routine.layout)
  unpassed = @unpassed_reads(plan)
  rescoped = @rescoped_reads(plan)
  lost = @lost_targets(plan)

  // Most swaps are accepted, and needn't visit each frame to find that out.
  if plan.rewind is none
      and plan.misfits.is_empty()
      and room >= plan.depths.size
      and unpassed.is_empty()
      and rescoped.is_empty()
      and lost.is_empty()
      and not @some_frame_loses_a_value(plan, tails) {
    prove every depth in plan.depths { not @lacks_an_argument(plan, depth) }
    prove every depth in plan.depths { not @is_in_the_way(plan, depth) }
    return []
  }

  var blocked = List<BlockedFrame>()
  for older, depth in plan.depths {
    invariant @lists_blocked(plan, blocked, plan.depths.get(older) else @end_of_swapped(plan))

    shrunk = @lost_values(plan, depth, tails)
    prove shrunk.is_empty() != @loses_a_value(plan, depth)
    reasons = list_reasons(
      if plan.rewinds(depth) { none } else { plan.misfits.get(@frames[depth].next) },
      older >= room,
      shrunk,
      @missing_arguments(plan, depth, unpassed),
      @reads_of_frame(plan, depth, rescoped),
      if shrunk.is_empty() { lost.get(depth) else [] } else { [] },
    )
    prove (older >= room) == @lacks_room(plan, depth)
    prove @are_reasons(plan, depth, reasons)
    proof @reasons_decide(plan, depth, reasons)
    if not reasons.is_empty() { blocked.push(@blocked_frame(depth, reasons)) }
  }

  @add_rewound_frame(plan, unpassed, edit blocked)
  @add_dropped_frames(plan, lost, edit blocked)
  blocked
}

// A rewound frame of another function keeps all of its variables, so it can only lack an argument.
fn Machine.add_rewound_frame(self, plan: Plan, unpassed: Reads, edit blocked: List<BlockedFrame>) {
  proved require @is_planned(plan) and @are_unpassed_reads(plan, unpassed)
  proved require @lists_blocked(plan, blocked, @end_of_swapped(plan))
  claim @lists_blocked(plan, blocked, plan.frame_count)

  depth = @rewound_elsewhere(plan) else return
  reasons = list_reasons(none, false, [], @missing_arguments(plan, depth, unpassed), [], [])
  proof @reasons_decide(plan, depth, reasons)
  if not reasons.is_empty() { blocked.push(@blocked_frame(depth, reasons)) }
}

fn Machine.add_dropped_frames(
  self,
  plan: Plan,
  lost: Map<Size, List<Reason>>,
  edit blocked: List<BlockedFrame>,
) {
  proved require @is_planned(plan) and @lists_blocked(plan, blocked, plan.frame_count)
  proved require every depth in plan.frame_count..@frames.size {
    lost.has(depth) == @loses_a_target(plan, depth)
  }

  proved require every depth, reasons in lost { @are_lost_targets(plan, depth, reasons) }
  claim @lists_blocked(plan, blocked, @frames.size)

  for depth in plan.frame_count..@frames.size {
    invariant @lists_blocked(plan, blocked, depth)

    prove lost.has(depth) == @is_in_the_way(plan, depth)
    reasons = lost.get(depth) else continue
    prove reasons[0] is :loses_target(_, _, _)
    prove @are_reasons(plan, depth, reasons)
    blocked.push(@blocked_frame(depth, reasons))
  }
}

// Returns how many of the swapped frames can grow, oldest first.
fn Machine.room_to_grow(self, plan: Plan) -> Int {
  proved require @is_planned(plan)
  claim every older, depth in plan.depths { (older >= result) == @lacks_room(plan, depth) } by {
    prove count_frames(plan.index, @frames[..depth + 1]) == older + 1
  }

  growth = plan.routine.layout.size - @routines[plan.index].layout.size
  if growth <= 0 { return plan.depths.size }
  (@max_words - @size_after_rewind(plan) - plan.frame_count).floor_div(growth)
}

fn Machine.blocked_frame(self, depth: Size, take reasons: List<Reason>) -> BlockedFrame {
  frame = @frames[depth]
  BlockedFrame { depth, line: @routines[frame.routine].line_at(frame.next), reasons }
}

fn list_reasons(
  misfit: Reason?,
  lacks_room: Bool,
  shrunk: [Text],
  missing: [Text],
  rescoped: [Text],
  lost: [Reason],
) -> List<Reason> {
  claim every reason in result {
    reason == misfit
      or (lacks_room and reason == :exceeds_max_words)
      or (reason is :variable_shrinks(name) and shrunk.has(name))
      or (reason is :missing_argument(parameter) and missing.has(parameter))
      or (reason is :changes_scope(other) and rescoped.has(other))
      or lost.has(reason)
  }

  claim if misfit is some(reason) { result.has(reason) }
  claim if lacks_room { result.has(:exceeds_max_words) }
  claim every name in shrunk { result.has(:variable_shrinks(name)) }
  claim every name in missing { result.has(:missing_argument(name)) }
  claim every name in rescoped { result.has(:changes_scope(name)) }
  claim if lost.first() is some(reason) { result.has(reason) }

  var reasons = List<Reason>()
  if misfit is some(reason) { reasons.push(reason) }
  if lacks_room { reasons.push(:exceeds_max_words) }
  reasons.append(shrunk.map(name => Reason.variable_shrinks(name)))
  reasons.append(missing.map(name => Reason.missing_argument(name)))
  reasons.append(rescoped.map(name => Reason.changes_scope(name)))
  reasons.extend(lost)
  reasons
}
