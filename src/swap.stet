// Swaps a function. A plan is made first, by code that can only read the machine, and it's only
// carried out if no frame is in the way. A rewind uses the same plans.

part of machine

type Plan {
  index: Size,  // Which routine is replaced.
  routine: Routine,
  rewind: Rewind?,
  frame_count: Size,           // How many frames stay.
  depths: List<Size>,          // Which of those are that routine's, in order.
  places: Map<Size, Place>,    // Where they go on unless rewound, by their old addresses.
  misfits: Map<Size, Reason>,  // Why they can't, for the other addresses that they're at.
  relocation: Relocation,
  partners: ProofOnly<List<Size?>>,  // The alignment that the places came from.
}

// Replaces the function of the same name, in its active frames as well as in later calls. It has
// to take as many parameters as before, since its callers stay as they are.
pub fn Machine.swap(edit self, function: Function) fails InvalidCode | Refusal {
  // A refusal changes nothing.
  claim if fails { identical(self, old self) }

  // It's refused just if some frame is in the way, and then it lists each one, with true reasons.
  // Otherwise each frame goes to the place that the rules give it.
  // - Of the plan's partners, only what `is_alignment` says is proved.
  // - A plan is made for any code that links and suits its callers. Which code links is only
  //   tested.
  claim if (old self).plan(function) returns planned {
    (old self).has_matching_places(planned)
      and if (old self).is_clear(planned) {
        succeeds and every depth, frame in old @frames {
          planned.place_of(depth, frame)?.next == @frames.get(depth)?.next
        }
      } else {
        fails Refusal(refusal)
          and refusal.function == function.name
          and refusal.change == :swap
          and (old self).lists_blocked(planned, refusal.frames, old @frames.size)
      }
  } else {
    fails InvalidCode
  }

  // An edit is accepted if it fits, and only adds, grows or reorders variables, and adds statements
  // that are unlike the old ones. The one exception is a frame that may read a missing argument.
  claim if (old @symbols).link(function) returns routine {
    if (old self).is_extended_by(routine) {
      succeeds
        or ((old self).plan(function) returns planned and not (old self).has_all_arguments(planned))
    }
  }

  // It never takes the machine past its limit.
  claim @word_count() <= max((old self).word_count(), @max_words)

  // Every word that a frame gives up is free for later calls.
  claim if succeeds { @has_freed_words(old self, function) }

  // The function has its new code, and the others keep theirs.
  claim if succeeds { @has_installed(old self, function) }

  // Every frame goes on from a place that matches where it was, with the operands that it needs
  // there.
  claim if succeeds {
    @frames.size == old @frames.size
      and every depth in 0..@frames.size { @has_resumed(old self, function, depth) }
  }

  // A variable only goes away if the new code doesn't declare it.
  claim if succeeds {
    every at: Location {
      if (old self).is_kept_by(function, at) { @variable_at(at) is not none }
    }
  }

  // The variables that stay only lose zeros. Their other words have the same numbers and the same
  // targets.
  claim if succeeds {
    every at: Location { @has_kept(old self, at) }
  }

  claim if succeeds {
    every holder: Location {
      every target: Location { @has_kept_pointer(old self, holder, target) }
    }
  }

  // A new parameter has no argument. A new local is 0, and so are the words that an array gains.
  claim if succeeds {
    every at: Location { @is_blank_if_new(old self, at) }
  }

  // No frame can read a parameter that it didn't have, or had no argument for, before it has
  // stored to it.
  claim if succeeds {
    every at: Location {
      if @is_parameter_of(function, at) and @is_needed(at) {
        (old self).variable_at(at) is not none and (old self).word_at(at) != Word.no_argument
      }
    }
  }

  // Nor can it read a name that has changed scope, except from the function's first instruction.
  claim if succeeds { @has_safe_names(old self, function) }

  // A pointer keeps its target if it's in a global, or in a variable that may still be read.
  claim if succeeds {
    every holder: Location {
      every target: Location {
        if (old self).points(holder, target) and @is_needed(holder) { @points(holder, target) }
      }
    }
  }

  // No pointer ever comes to point at something else.
  claim if succeeds {
    every holder: Location { @dangles_if_orphaned(old self, holder) }
  }

  plan = @plan(function)
  spec (before, original_plan) = (self, plan)
  proof @extension_is_clear(plan)
  @attempt(plan, :swap)
  proof @keeps_variables(before, original_plan)
  proof @clears_new_words(before, original_plan)
  proof @leaves_orphans_dangling(before, original_plan)
  proof @keeps_needed_targets(before, original_plan)
  proof @resumes_frames(before, original_plan, function)
  proof @frees_words(before, original_plan, function)
  proof @leaves_safe_names(before, original_plan, function)

  // Without this step, the proof takes a long search.
  proof @leaves_arguments(before, original_plan)
}

// Carries out the plan, unless some frame is in the way.
fn Machine.attempt(edit self, take plan: Plan, change: Change) fails Refusal {
  proved require @can_attempt(plan)
  claim if (old self).is_clear(old plan) {
    succeeds and @has_swapped(old self, old plan)
  } else {
    identical(self, old self)
      and fails Refusal(refusal)
      and (old self).is_refusal_of(old plan, change, refusal)
  }

  claim @word_count() <= max((old self).word_count(), @max_words)

  frames = @blocked_frames(plan)
  if not frames.is_empty() { fail Refusal { function: plan.routine.name, frames, change } }
  proof @clear_plan_suits(plan)
  @carry_out(plan)
}

fn Machine.plan(self, function: Function) -> Plan fails InvalidCode {
  claim if succeeds { @can_attempt(result) and result.rewind is none }
  claim if succeeds { @symbols.functions.get(function.name)?.index == result.index }
  claim if succeeds { identical(result.routine, @symbols.link(function)) }

  claim if @symbols.index_of_replaced(function) succeeds and @symbols.link(function) succeeds {
    never fails
  }

  index = @symbols.index_of_replaced(function)
  @plan_change(index, @symbols.link(function), none)
}

fn Machine.plan_change(self, index: Size, take routine: Routine, rewind: Rewind?) -> Plan {
  proved require @can_rewind(index, routine, rewind)
  claim @is_planned(result) and @has_matching_places(result)
  claim result.index == index and identical(result.routine, old routine) and result.rewind == rewind

  before = @routines[index]
  frame_count = if rewind is some(chosen) { chosen.depth + 1 } else { @frames.size }
  depths = depths_of(index, @frames[..frame_count])
  bases = depths.map(depth => @frames[depth].base)
  relocation =
    Relocation(before.layout, routine.layout, bases, @last_key + 1, routine.parameter_count)
  var places = Map<Size, Place>(), misfits = Map<Size, Reason>()
  var partners: ProofOnly<List<Size?>> = proof_only([])

  // A rewound frame has its place already.
  is_rewound = rewind is some(chosen) and depths.last() == chosen.depth
  to_place = depths[..depths.size - Int(is_rewound)]
  if not to_place.is_empty() {
    alignment = Alignment(before, routine)
    partners = proof_only(alignment.partners)
    (places, misfits) = @find_places(alignment, to_place)
  }

  Plan { index, routine, rewind, frame_count, depths, places, misfits, relocation, partners }
}

fn depths_of(routine: Size, frames: [Frame]) -> List<Size> {
  claim lists_frames_of(result, routine, frames) and counts_frames_of(result, routine, frames)

  var depths = List<Size>()
  for depth, frame in frames {
    if frame.routine == routine { depths.push(depth) }
  }

  depths
}

// In a deep recursion most frames share a few return addresses, so each is only looked up once.
fn Machine.find_places(
  self,
  alignment: Alignment,
  depths: [Size],
) -> (Map<Size, Place>, Map<Size, Reason>) {
  spec before = alignment.before.routine
  spec after = alignment.after.routine
  claim are_matching(result.0, result.1, before, after, alignment.partners)
  claim every depth in depths {
    result.0.has(@frames[depth].next) or result.1.has(@frames[depth].next)
  }

  var places = Map<Size, Place>(), misfits = Map<Size, Reason>()
  for depth in depths {
    invariant are_matching(places, misfits, before, after, alignment.partners)

    address = @frames[depth].next
    if places.has(address) or misfits.has(address) { continue }
    places[address] = alignment.place(address) catch reason {
      misfits[address] = reason
      continue
    }
  }

  (places, misfits)
}

fn Machine.blocked_frames(self, plan: Plan) -> List<BlockedFrame> {
  proved require @is_planned(plan) and @has_matching_places(plan)
  claim @lists_blocked(plan, result, @frames.size)

  proof @others_are_clear(plan)
  room = @room_to_grow(plan)
  tails = lost_tails(@routines[plan.index].layout, plan.routine.layout)
  to_check = @parameters_to_check(plan)
  rescoped = @rescoped_reads(plan)
  lost = @lost_targets(plan)

  // Most swaps are accepted, and needn't visit each frame to find that out.
  if plan.rewind is none
      and plan.misfits.is_empty()
      and room >= plan.depths.size
      and to_check.is_empty()
      and rescoped.is_empty()
      and lost.is_empty()
      and not @some_frame_loses_a_value(plan, tails) {
    prove every depth in plan.depths { not @lacks_an_argument(plan, depth) }
    prove every depth in plan.depths { not @is_in_the_way(plan, depth) }
    return []
  }

  var blocked = List<BlockedFrame>()
  for older, depth in plan.depths {
    invariant @lists_blocked(plan, blocked, plan.depths.get(older) else @end_of_swapped(plan))

    shrunk = @lost_values(plan, depth, tails)
    prove shrunk.is_empty() != @loses_a_value(plan, depth)
    reasons = list_reasons(
      if plan.rewinds(depth) { none } else { plan.misfits.get(@frames[depth].next) },
      older >= room,
      shrunk,
      @missing_arguments(plan, depth, to_check),
      @rescoped_in(plan, depth, rescoped),
      if shrunk.is_empty() { lost.get(depth) else [] } else { [] },
    )
    prove (older >= room) == @lacks_room(plan, depth)
    prove @are_reasons(plan, depth, reasons)
    proof @reasons_decide(plan, depth, reasons)
    if not reasons.is_empty() { blocked.push(@blocked_frame(depth, reasons)) }
  }

  @add_rewound_frame(plan, to_check, edit blocked)
  @add_dropped_frames(plan, lost, edit blocked)
  blocked
}

// Returns how many of the swapped frames can grow, oldest first.
fn Machine.room_to_grow(self, plan: Plan) -> Int {
  proved require @is_planned(plan)
  claim every older, depth in plan.depths { (older >= result) == @lacks_room(plan, depth) } by {
    prove count_frames(plan.index, @frames[..depth + 1]) == older + 1
  }

  growth = plan.routine.layout.size - @routines[plan.index].layout.size
  if growth <= 0 { return plan.depths.size }
  (@max_words - @size_after_rewind(plan) - plan.frame_count).floor_div(growth)
}

fn Machine.blocked_frame(self, depth: Size, take reasons: List<Reason>) -> BlockedFrame {
  frame = @frames[depth]
  BlockedFrame { depth, line: @routines[frame.routine].line_at(frame.next), reasons }
}

fn list_reasons(
  misfit: Reason?,
  lacks_room: Bool,
  shrunk: [Text],
  missing: [Text],
  rescoped: [Text],
  lost: [Reason],
) -> List<Reason> {
  claim every reason in result {
    reason == misfit
      or (lacks_room and reason == :exceeds_max_words)
      or (reason is :variable_shrinks(name) and shrunk.has(name))
      or (reason is :missing_argument(parameter) and missing.has(parameter))
      or (reason is :changes_scope(other) and rescoped.has(other))
      or lost.has(reason)
  }

  claim if misfit is some(reason) { result.has(reason) }
  claim if lacks_room { result.has(:exceeds_max_words) }
  claim every name in shrunk { result.has(:variable_shrinks(name)) }
  claim every name in missing { result.has(:missing_argument(name)) }
  claim every name in rescoped { result.has(:changes_scope(name)) }
  claim if lost.first() is some(reason) { result.has(reason) }

  var reasons = List<Reason>()
  if misfit is some(reason) { reasons.push(reason) }
  if lacks_room { reasons.push(:exceeds_max_words) }
  reasons.append(shrunk.map(name => Reason.variable_shrinks(name)))
  reasons.append(missing.map(name => Reason.missing_argument(name)))
  reasons.append(rescoped.map(name => Reason.changes_scope(name)))
  reasons.extend(lost)
  reasons
}

fn Machine.carry_out(edit self, take plan: Plan) {
  proved require @suits(plan) and @has_safe_places(plan) and @can_use(plan)
  claim @has_carried_out(old self, old plan)

  spec before = self
  proof @frames_are_apart()
  proof @places_suit_frames(plan)
  proof @frames_grow(plan)

  if @gains_a_parameter(plan) { @has_gained_a_parameter = true }

  // Only the newest frame that stays can start a statement, because the others wait for calls. The
  // dropped frames' words go with its operands.
  @frames.truncate(plan.frame_count)
  if @frames.last() is some(newest) and plan.place(@frames.size - 1, newest).restarts {
    @memory.truncate(newest.base + @routines[newest.routine].layout.size)
  }

  plan.update_frames(edit @frames)
  uses_spare_key = plan.relocation.apply(edit @memory)
  if uses_spare_key { @last_key = plan.relocation.spare_key }
  @routines[plan.index] = plan.routine
  proof before.swap_keeps_locks(old plan, @memory, @frames, @routines)
  proof before.swap_keeps_keys(old plan, @memory, @frames, @routines, @last_key)
  proof before.swap_keeps_arguments(old plan, @memory)
}

// Adjusts the return addresses, and moves each base by the growth of the frames below it.
fn Plan.update_frames(self, edit frames: [Frame]) {
  proved require lists_frames_of(@depths, @index, frames)
  claim every depth, frame in old frames { @has_moved(depth, frame, frames[depth]) }

  growth = @relocation.new_size - @relocation.old_size
  var swapped = 0
  for depth in 0..frames.size {
    invariant swapped == count_below(@depths, depth)

    edit frame = frames[depth]
    frame.base += swapped * growth
    frame.next = @place(depth, frame).next
    if frame.routine == @index { swapped += 1 }
  }
}

fn Plan.place(self, depth: Size, frame: Frame) -> Place {
  @next_place(depth, frame) else panic("a plan has a place for every frame that stays")
}
