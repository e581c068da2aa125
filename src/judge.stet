// Judges a plan, by finding the frames that are in its way. Each rule looks at the whole machine
// once, and then `reasons_against` reads off what they found about one frame.

part of machine

// What the rules have found, apart from the frames that have no place, which the plan knows.
type Findings {
  out_of_room_from: Size,  // No swapped frame at this depth or deeper has room to grow.
  tails: List<Placed>,     // The words that shrinks take from each swapped frame.
  unpassed_reads: Reads,
  rescoped_reads: Reads,
  lost_targets: Map<Size, List<Reason>>,  // By the depths of the frames that lose them.
}

fn Machine.blocked_frames(self, plan: Plan) -> List<BlockedFrame> {
  proved require @is_planned(plan) and @has_matching_places(plan)
  claim @lists_blocked(plan, result, @frames.size)

  proof @others_are_clear(plan)
  findings = @findings(plan)
  if @is_plainly_clear(plan, findings) { return [] }

  // Another function's frame can only be in the way if it's rewound or dropped.
  var blocked = List<BlockedFrame>()
  others = @rewound_elsewhere(plan) else plan.frame_count
  for done, depth in plan.depths {
    invariant @lists_blocked(plan, blocked, plan.depths.get(done) else others)

    if @blocked_frame(plan, findings, depth) is some(frame) { blocked.push(frame) }
  }

  for depth in others..@frames.size {
    invariant @lists_blocked(plan, blocked, depth)

    // A rewind can drop a million frames, and few are pointed into.
    if depth >= plan.frame_count and not findings.lost_targets.has(depth) { continue }
    if @blocked_frame(plan, findings, depth) is some(frame) { blocked.push(frame) }
  }

  blocked
}

fn Machine.findings(self, plan: Plan) -> Findings {
  proved require @is_planned(plan) and @has_matching_places(plan)
  claim @are_findings(plan, result)

  Findings {
    out_of_room_from: @out_of_room_from(plan),
    tails: lost_tails(@routines[plan.index].layout, plan.routine.layout),
    unpassed_reads: @unpassed_reads(plan),
    rescoped_reads: @rescoped_reads(plan),
    lost_targets: @lost_targets(plan),
  }
}

// Most changes are accepted, and needn't visit each frame to find that out.
fn Machine.is_plainly_clear(self, plan: Plan, findings: Findings) -> Bool {
  proved require @are_findings(plan, findings)
  claim if result { @is_clear(plan) } by { @nothing_found_is_clear(plan, findings) }

  plan.misfits.is_empty()
    and findings.out_of_room_from >= plan.frame_count
    and findings.unpassed_reads.is_empty()
    and findings.rescoped_reads.is_empty()
    and findings.lost_targets.is_empty()
    and not @some_frame_loses_a_value(plan, findings.tails)
}

inline fn Machine.blocked_frame(
  self,
  plan: Plan,
  findings: Findings,
  depth: Size,
) -> BlockedFrame? {
  proved require @are_findings(plan, findings) and @is_changed(plan, depth)
  claim (result is not none) == @is_in_the_way(plan, depth)
  claim if result is some(blocked) {
    blocked.depth == depth and @are_reasons(plan, depth, blocked.reasons)
  }

  reasons = @reasons_against(plan, findings, depth)
  proof @reasons_decide(plan, depth, reasons)
  if reasons.is_empty() { return none }
  frame = @frames[depth]
  BlockedFrame { depth, line: @routines[frame.routine].line_at(frame.next), reasons }
}

// Returns the reasons why a frame that's swapped, rewound or dropped is in the way, if it is.
inline fn Machine.reasons_against(
  self,
  plan: Plan,
  findings: Findings,
  depth: Size,
) -> List<Reason> {
  proved require @are_findings(plan, findings) and @is_changed(plan, depth)
  claim @are_reasons(plan, depth, result)

  prove if findings.lost_targets.get(depth) is some(found) { found[0] is :loses_target(_, _, _) }

  // A frame that's dropped runs no more, so all that matters is what points into it.
  if depth >= plan.frame_count { return findings.lost_targets.get(depth) else [] }

  // A rewound frame of another function keeps its variables, so it can only lack an argument.
  frame = @frames[depth]
  missing = @missing_arguments(plan, depth, findings.unpassed_reads)
  if frame.routine != plan.index { return missing.map(name => Reason.missing_argument(name)) }

  shrunk = @lost_values(plan, depth, findings.tails)
  rescoped = @reads_of_frame(plan, depth, findings.rescoped_reads)
  prove shrunk.is_empty() != @loses_a_value(plan, depth)
  prove every name: Text { rescoped.has(name) == @misreads(plan, depth, name) }
  prove (depth >= findings.out_of_room_from) == @lacks_room(plan, depth)
  prove if plan.misfit_of(depth, frame) is some(own) {
    own is :no_matching_statement | :past_the_change
  }

  var reasons = List<Reason>()
  if not plan.rewinds(depth) and plan.misfits.get(frame.next) is some(misfit) {
    reasons.push(misfit)
  }

  if depth >= findings.out_of_room_from { reasons.push(:exceeds_max_words) }
  reasons.append(shrunk.map(name => Reason.variable_shrinks(name)))
  reasons.append(missing.map(name => Reason.missing_argument(name)))
  reasons.append(rescoped.map(name => Reason.changes_scope(name)))
  if shrunk.is_empty() and findings.lost_targets.get(depth) is some(lost) {
    reasons.extend(lost)
    prove reasons.has(lost[0])
  }

  reasons
}

// Returns the depth of the oldest swapped frame that has no room to grow, once the older ones have.
// If they all have room, it's past the last frame that stays.
fn Machine.out_of_room_from(self, plan: Plan) -> Size {
  proved require @is_planned(plan)
  claim every older, depth in plan.depths { (depth >= result) == @lacks_room(plan, depth) } by {
    prove count_frames(plan.index, @frames[..depth + 1]) == older + 1
  }

  growth = plan.routine.layout.size - @routines[plan.index].layout.size
  if growth <= 0 { return plan.frame_count }
  free_words = @max_words - @size_after_rewind(plan) - plan.frame_count
  if free_words < 0 { return 0 }
  plan.depths.get(free_words / growth) else plan.frame_count
}
