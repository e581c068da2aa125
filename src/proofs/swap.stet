// Terms and lemmas for the proof that a swap keeps values and pointers.

part of machine

// Whether these are the depths of all the routine's frames, in order.
spec fn lists_frames_of(depths: [Size], routine: Int, frames: [Frame]) -> Bool {
  (every j, depth in depths {
    depth < frames.size
      and frames[depth].routine == routine
      and every i in 0..j { depths[i] < depth }
  })
    and every depth, frame in frames {
      if frame.routine == routine { depths.has(depth) }
    }
}

// How many of these depths, which are in order, are less than this one.
spec fn count_below(depths: [Size], depth: Int) -> Int {
  claim 0 <= result <= depths.size
  claim result == 0 or depths[result - 1] < depth
  claim every i in result..depths.size { depths[i] >= depth }

  last = depths.last() else return 0
  if last < depth { depths.size } else { count_below(depths[..depths.size - 1], depth) }
}

spec fn counts_frames_of(depths: [Size], routine: Int, frames: [Frame]) -> Bool {
  opaque

  depths.size == count_frames(routine, frames) and every i, depth in depths {
    depth < frames.size and count_frames(routine, frames[..depth + 1]) == i + 1
  }
}

spec fn Machine.suits(self, plan: Plan) -> Bool {
  @is_planned(plan)
    and @routines[plan.index].parameter_count == plan.routine.parameter_count
    and every depth in plan.depths { not @loses_a_value(plan, depth) }
}

// Whether the plan's relocation is for just the frames that it swaps, and keeps their variables.
spec fn Machine.is_planned(self, plan: Plan) -> Bool {
  relocation = plan.relocation
  plan.index < @routines.size
    and @can_rewind(plan.index, plan.routine, plan.rewind)
    and plan.frame_count
      == (if plan.rewind is some(rewind) { rewind.depth + 1 } else { @frames.size })
    and lists_frames_of(plan.depths, plan.index, @frames[..plan.frame_count])
    and counts_frames_of(plan.depths, plan.index, @frames[..plan.frame_count])
    and relocation.old_size == @routines[plan.index].layout.size
    and relocation.new_size == plan.routine.layout.size
    and relocation.parameter_count == plan.routine.parameter_count
    and relocation.spare_key == @last_key + 1
    and relocation.is_between(@routines[plan.index].layout, plan.routine.layout)
    and relocation.bases.size == plan.depths.size
    and (every i, depth in plan.depths { relocation.bases[i] == @frames[depth].base })
    and (plan.depths.is_empty() or every variable in @routines[plan.index].layout.variables {
      if plan.routine.layout.find(variable.name) is some(successor) {
        relocation.keeps(variable, successor)
      } else {
        relocation.removes_variable(variable)
      }
    })
}

// Whether any rewind is of an active frame, to the start of a statement in the code that it will
// have.
spec fn Machine.can_rewind(self, index: Int, routine: Routine, rewind: Rewind?) -> Bool {
  chosen = rewind else return true
  frame = @frames.get(chosen.depth) else return false
  current = @routines.get(frame.routine) else return false
  if frame.routine == index {
    starts_at(routine.statements, chosen.next)
  } else {
    starts_at(current.statements, chosen.next)
  }
}

spec fn Machine.can_attempt(self, plan: Plan) -> Bool {
  @is_planned(plan) and @has_matching_places(plan) and @can_use(plan)
}

spec fn Plan.has_moved(self, depth: Int, before: Frame, after: Frame) -> Bool {
  after.routine == before.routine
    and after.base == before.base + @shift_at(depth)
    and @place_of(depth, before)?.next == after.next
}

// Whether the new routine suits its callers, and the routines that it calls.
spec fn Machine.can_use(self, plan: Plan) -> Bool {
  @routines.get(plan.index) is some(replaced)
    and replaced.name == plan.routine.name
    and replaced.parameter_count == plan.routine.parameter_count
    and @symbols.knows_calls_in(plan.routine.code)
    and @symbols.knows_addresses_in(plan.routine.code, plan.routine.layout)
}

spec fn Machine.has_safe_places(self, plan: Plan) -> Bool {
  before = @routines.get(plan.index) else return false
  every depth, frame in @frames {
    if plan.aligns(depth, frame) {
      plan.places.get(frame.next) is some(place)
        and is_safe_place(before, frame.next, plan.routine, place)
        and skips_nothing(before, frame.next, plan.routine, place.next)
    }
  }
}

spec fn are_tails(tails: [Placed], before: Layout, after: Layout) -> Bool {
  (every tail in tails { tail_of(tail.name, before, after) == tail })
    and every variable in before.variables {
      if tail_of(variable.name, before, after) is some(tail) { tails.has(tail) }
    }
}

spec fn tail_of(name: Str, before: Layout, after: Layout) -> Placed? {
  variable = try before.find(name)
  kept = (try after.find(name)).size
  if kept >= variable.size { return none }
  Placed { name: variable.name, slot: variable.slot + kept, size: variable.size - kept }
}

spec fn Machine.has_tails(self, plan: Plan, tails: [Placed]) -> Bool {
  @is_planned(plan) and are_tails(tails, @routines[plan.index].layout, plan.routine.layout)
}

spec fn Machine.is_in_use(self, depth: Int, tail: Placed) -> Bool {
  opaque

  start = @start_of(depth) + tail.slot
  any address in start..start + tail.size { @memory.get(address)?.word != Word.number(0) }
}

proof fn Machine.tails_decide(self, plan: Plan, depth: Int, tails: [Placed]) {
  require @has_tails(plan, tails), any each in plan.depths { each == depth }
  claim every name: Text {
    @loses_value(plan, depth, name)
      == any tail in tails { tail.name == name and @is_in_use(depth, tail) }
  } by {
    if tail_of(name, @routines[plan.index].layout, plan.routine.layout) is some(own) {
      prove tails.has(own) and @loses_value(plan, depth, name) == @is_in_use(depth, own)
    }
  }
}

spec fn Machine.are_frames_of(self, depths: [Size], routine: Int) -> Bool {
  0 <= routine < @routines.size and every depth in depths { @frames.get(depth)?.routine == routine }
}

spec fn Machine.are_unpassed_reads(self, plan: Plan, reads: Reads) -> Bool {
  every depth, frame in @frames {
    if plan.sends(depth, frame) { @lists_unpassed(plan, depth, reads) }
  }
}

// Whether the frame's missing arguments are just those of its listed names that it has none for.
spec fn Machine.lists_unpassed(self, plan: Plan, depth: Int, reads: Reads) -> Bool {
  every name: Text {
    @lacks_argument(plan, depth, name)
      == (@is_listed_for(plan, depth, reads, name) and @has_no_argument(depth, name))
  }
}

// Whether this frame is given a new place, by the swap or by the rewind.
spec fn Plan.sends(self, depth: Int, frame: Frame) -> Bool {
  @swaps(depth, frame) or @is_rewound(depth)
}

spec fn Machine.are_rescoped_reads(self, plan: Plan, reads: Reads) -> Bool {
  every depth in plan.depths {
    every name: Text {
      @misreads(plan, depth, name) == @is_listed_for(plan, depth, reads, name)
    }
  }
}

spec fn Machine.brings_a_parameter(self, plan: Plan) -> Bool {
  before = @routines.get(plan.index) else return false
  not plan.depths.is_empty() and any name: Text {
    is_parameter(name, plan.routine) and before.layout.find(name) is none
  }
}

proof fn parameters_come_first(routine: Routine, name: Str) {
  claim if routine.layout.find(name) is some(variable) {
    is_parameter(name, routine) == (variable.slot < routine.parameter_count)
      and if is_parameter(name, routine) { variable.size == 1 }
  }
}

proof fn Machine.swap_keeps_arguments(self, plan: Plan, memory: [Cell]) {
  require @suits(plan), @is_relocated_to(plan, memory)
  claim if not @has_gained_a_parameter and not @brings_a_parameter(plan) {
    every cell in memory { cell.word is not :no_argument }
  } by {
    @frames_are_apart()
    prove every slot in 0..plan.routine.parameter_count {
      plan.depths.is_empty() or plan.relocation.fills(slot)
    } by {
      if plan.routine.layout.owner(slot) is some(parameter) {
        parameters_come_first(plan.routine, parameter.name)
        prove is_parameter(parameter.name, plan.routine)
        if not plan.depths.is_empty()
            and @routines[plan.index].layout.find(parameter.name) is some(variable) {
          prove plan.relocation.keeps(variable, parameter)
        }
      }
    }

    prove every address, cell in memory { cell.word is not :no_argument } by {
      plan.relocation.has_origin(address, @memory[..@carried_size(plan)], memory)
    }
  }
}

spec fn Machine.are_findings(self, plan: Plan, findings: Findings) -> Bool {
  @has_matching_places(plan)
    and (every depth in plan.depths {
      (depth >= findings.out_of_room_from) == @lacks_room(plan, depth)
    })
    and @has_tails(plan, findings.tails)
    and @are_unpassed_reads(plan, findings.unpassed_reads)
    and @are_rescoped_reads(plan, findings.rescoped_reads)
    and (every depth: Size {
      findings.lost_targets.has(depth) == @loses_a_target(plan, depth)
    })
    and every depth, reasons in findings.lost_targets { @are_lost_targets(plan, depth, reasons) }
}

// Whether this frame is swapped, rewound or dropped.
spec fn Machine.is_changed(self, plan: Plan, depth: Int) -> Bool {
  @frames.get(depth) is some(frame) and (plan.sends(depth, frame) or plan.drops(depth))
}

proof fn Machine.reasons_decide(self, plan: Plan, depth: Int, reasons: [Reason]) {
  require @are_reasons(plan, depth, reasons)
  claim reasons.is_empty() != @is_in_the_way(plan, depth)
}

proof fn Machine.others_are_clear(self, plan: Plan) {
  claim every depth, frame in @frames {
    if frame.routine != plan.index and not plan.drops(depth) {
      not @loses_a_target(plan, depth)
        and (plan.is_rewound(depth) or not @is_in_the_way(plan, depth))
    }
  }
}

proof fn Machine.clear_plan_suits(self, plan: Plan) {
  require @can_attempt(plan), @is_clear(plan)
  claim @suits(plan) and @has_safe_places(plan)
  claim @staying_word_count(plan) + plan.relocation.shift(plan.depths.size)
    <= max(@word_count(), @max_words)

  if plan.depths.last() is some(newest) { prove not @is_in_the_way(plan, newest) }
  @frames_are_apart()
  prove every depth, frame in @frames {
    if plan.aligns(depth, frame) {
      plan.places.get(frame.next) is some(place)
        and is_safe_place(@routines[plan.index], frame.next, plan.routine, place)
        and skips_nothing(@routines[plan.index], frame.next, plan.routine, place.next)
    }
  } by {
    matching_place_is_safe(@routines[plan.index], plan.routine, plan.partners, frame.next)
    matching_place_skips_nothing(@routines[plan.index], plan.routine, plan.partners, frame.next)
  }
}

proof fn Machine.extension_is_clear(self, plan: Plan) {
  require @is_planned(plan), @has_matching_places(plan), plan.rewind is none
  require @symbols.functions.get(plan.routine.name)?.index == plan.index
  require @symbols.uses_no_hidden_global(plan.routine.code, plan.routine.layout)
  claim if @is_extended_by(plan.routine) and @has_all_arguments(plan) { @is_clear(plan) } by {
    additions_keep_scopes(@routines[plan.index], plan.routine, @symbols)
    prove every depth, frame in @frames { not @is_in_the_way(plan, depth) } by {
      if frame.routine == plan.index {
        additions_leave_a_place(@routines[plan.index], plan.routine, plan.partners, frame.next)
        prove count_frames(plan.index, @frames[..depth + 1]) <= count_frames(plan.index, @frames)
      }
    }
  }
}

proof fn additions_keep_scopes(before: Routine, after: Routine, symbols: Symbols) {
  require only_adds_statements(before, after),
    symbols.uses_no_hidden_global(after.code, after.layout)
  require every variable in before.layout.variables { after.layout.find(variable.name) is not none }
  claim every name: Text { not is_rescoped(name, before, after, symbols.globals) }

  prove every op in before.code {
    if op is :load_global(_) | :store_global(_) | :address_global(_, _) { after.code.has(op) }
  } by {
    if before.code.find(op) is some(address) { additions_keep_globals(before, after, address) }
  }
}

proof fn Machine.places_suit_frames(self, plan: Plan) {
  require @has_safe_places(plan)
  claim every depth, frame in @frames {
    if plan.aligns(depth, frame) and plan.places.get(frame.next) is some(place) {
      suits_frame(@routines[plan.index], frame.next, plan.routine, place)
    }
  } by {
    if plan.aligns(depth, frame) and plan.places.get(frame.next) is some(found) {
      safe_place_suits_frame(@routines[plan.index], frame.next, plan.routine, found)
    }
  }
}

// How far the start of the frame at this depth moves.
spec fn Plan.shift_at(self, depth: Int) -> Int { @relocation.shift(count_below(@depths, depth)) }

proof fn Machine.frames_grow(self, plan: Plan) {
  require @suits(plan)
  claim plan.shift_at(0) == 0
    and plan.shift_at(plan.frame_count) == plan.relocation.shift(plan.depths.size)
  claim every depth, frame in @frames {
    growth = if plan.swaps(depth, frame) { plan.relocation.shift(1) } else { 0 }
    plan.shift_at(depth + 1) == plan.shift_at(depth) + growth
  } by {
    prove count_below(plan.depths, depth + 1)
      == count_below(plan.depths, depth) + Int(plan.swaps(depth, frame))
  }
}

// The size of memory, without any dropped frames or the operands of a frame that starts a
// statement.
spec fn Machine.carried_size(self, plan: Plan) -> Int {
  depth = plan.frame_count - 1
  newest = @frames.get(depth) else return @memory.size
  restarts = plan.place_of(depth, newest)?.restarts == true
  if restarts { min(@end_of_variables(depth), @memory.size) } else { @memory.size }
}

spec fn Machine.has_carried_out(self, before: Machine, plan: Plan) -> Bool {
  identical(@symbols, before.symbols)
    and (@max_words, @answer) == (before.max_words, before.answer)
    and @last_key == before.last_key + Int(before.uses_spare_key(plan))
    and before.has_successors(plan, @frames, @routines)
    and before.is_relocated_to(plan, @memory)
}

spec fn Machine.uses_spare_key(self, plan: Plan) -> Bool {
  plan.relocation.orphans_a_pointer(@memory[..@carried_size(plan)])
}

spec fn Machine.has_successors(self, plan: Plan, frames: [Frame], routines: [Routine]) -> Bool {
  routines.size == @routines.size
    and (every index, routine in routines {
      identical(routine, if index == plan.index { plan.routine } else { @routines[index] })
    })
    and frames.size == plan.frame_count
    and frames.size <= @frames.size
    and every depth in 0..frames.size { plan.has_moved(depth, @frames[depth], frames[depth]) }
}

spec fn Machine.is_relocated_to(self, plan: Plan, memory: [Cell]) -> Bool {
  carried = @memory[..@carried_size(plan)]
  memory.size == carried.size + plan.relocation.shift(plan.depths.size)
    and plan.relocation.has_delivered(carried, memory)
    and plan.relocation.has_padded(carried, memory)
}

// Whether a word of a kept variable is now where the relocation sent it, or was a 0 that's lost.
spec fn Machine.follows(self, before: Machine, plan: Plan, at: Location) -> Bool {
  if before.address_of(at) is some(from) and @variable_at(at) is not none {
    to = @address_of(at) else return before.word_at(at) == Word.number(0)
    plan.relocation.destination(from) == to
      and plan.relocation.goes_to_local(from)
        == (before.is_parameter_at(at) and not @is_parameter_at(at))
      and 0 <= from < before.carried_size(plan)
  }
}

proof fn Machine.follows_plan(self, before: Machine, plan: Plan, at: Location) {
  require before.is_laid_out(), before.suits(plan), @has_carried_out(before, plan)
  claim @follows(before, plan, at)

  if before.address_of(at) is some(from)
      and before.variable_at(at) is some(variable)
      and @variable_at(at) is some(successor) {
    if at.frame is some(depth) {
      below = count_below(plan.depths, depth)
      if before.frames[depth].routine == plan.index {
        prove not before.loses_value(plan, depth, at.variable)
        plan.relocation.moves_variable(below, variable, successor, from)
        parameters_come_first(before.routines[plan.index], at.variable)
        parameters_come_first(plan.routine, at.variable)
      } else {
        plan.relocation.slides(below, from)
      }
    }
  }
}

proof fn Machine.keeps_variables(self, before: Machine, plan: Plan) {
  require before.suits(plan), @has_carried_out(before, plan)
  claim every at: Location { @has_kept(before, at) }
  claim every holder: Location {
    every target: Location { @has_kept_pointer(before, holder, target) }
  }

  before.frames_are_apart()
  prove every at: Location { @follows(before, plan, at) } by { @follows_plan(before, plan, at) }
}

// What's known of a swap that has succeeded.
spec fn Machine.has_swapped(self, before: Machine, plan: Plan) -> Bool {
  before.suits(plan)
    and before.is_clear(plan)
    and before.has_safe_places(plan)
    and @has_carried_out(before, plan)
}

// A variable is gone just if the plan removes its words, and a word just if it's lost.
proof fn Machine.is_gone_if_lost(self, before: Machine, plan: Plan, at: Location, address: Int) {
  require @has_swapped(before, plan), before.address_of(at) == address
  claim (@variable_at(at) is none) == before.is_removed(plan, address)
  claim (@address_of(at) is none) == before.is_lost(plan, address)
  claim if at.frame is some(depth) {
    before.is_in_frame(depth, address) and before.owner(depth, address) == before.variable_at(at)
  } else {
    address < before.symbols.globals.size
  }

  before.frames_are_in_order()
  if at.frame is some(depth) {
    prove before.is_in_frame(depth, address)
      and before.owner(depth, address) == before.variable_at(at)
    prove before.is_removed(plan, address) == before.is_removed_from(plan, depth, address)
    prove before.is_lost(plan, address) == before.is_lost_from(plan, depth, address)
  }
}

proof fn Machine.keeps_target(self, before: Machine, plan: Plan, holder: Int, target: Location) {
  require @has_swapped(before, plan), before.points_from(holder, target)
  require before.is_read_directly(plan, holder), not before.is_removed(plan, holder)
  claim @address_of(target) is not none

  before.chain_starts(plan, holder)
  if before.address_of(target) is some(address) {
    @is_gone_if_lost(before, plan, target, address)
    prove every depth in 0..before.frames.size { not before.is_lost_from(plan, depth, address) }
  }
}

proof fn Machine.keeps_needed_targets(self, before: Machine, plan: Plan) {
  require @has_swapped(before, plan)
  claim every holder: Location {
    every target: Location {
      if before.points(holder, target) and @is_needed(holder) { @address_of(target) is not none }
    }
  } by {
    if before.address_of(holder) is some(from) {
      @is_gone_if_lost(before, plan, holder, from)
      @keeps_target(before, plan, from, target)
    }
  }
}

proof fn Machine.keeps_operand(self, before: Machine, plan: Plan, depth: Int, from: Int) {
  require @has_swapped(before, plan),
    before.is_in_frame(depth, from),
    from >= before.end_of_variables(depth)
  require plan.place_of(depth, before.frames[depth])?.restarts == false
  claim @has_same_value(before, from, from + plan.shift_at(depth + 1))

  before.frames_are_in_order()
  before.frames_are_apart()
  plan.relocation.slides(count_below(plan.depths, depth + 1), from)
  before.relocation_loses_word(plan, from)
  @gains_no_target(before, plan, from, from + plan.shift_at(depth + 1))
  before.target_has_location(from)
  prove every target: Location {
    if before.points_from(from, target) { @points_from(from + plan.shift_at(depth + 1), target) }
  } by {
    @keeps_target(before, plan, from, target)
    @follows_plan(before, plan, target)
  }
}

proof fn Machine.resumes_frames(self, before: Machine, plan: Plan, function: Function) {
  require @has_swapped(before, plan),
    before.symbols.functions.get(function.name)?.index == plan.index
  claim every depth in 0..@frames.size {
    if not plan.is_rewound(depth) { @has_resumed(before, function, depth) }
  } by {
    before.places_suit_frames(plan)
    before.frames_grow(plan)
    prove before.is_sound(depth) and @is_sound(depth)
    if plan.place_of(depth, before.frames[depth])?.restarts == false {
      start = before.end_of_variables(depth)
      prove every i in 0..@operand_count(depth) {
        @has_same_value(before, start + i, @end_of_variables(depth) + i)
      } by {
        @keeps_operand(before, plan, depth, start + i)
      }
    }
  }
}

proof fn Machine.frees_words(self, before: Machine, plan: Plan, function: Function) {
  require @has_swapped(before, plan),
    before.symbols.functions.get(function.name)?.index == plan.index
  claim @has_freed_words(before, function)

  before.frames_grow(plan)
}

proof fn Machine.leaves_safe_names(self, before: Machine, plan: Plan, function: Function) {
  require @has_swapped(before, plan),
    before.symbols.functions.get(function.name)?.index == plan.index
  claim @has_safe_names(before, function)
}

proof fn Machine.clears_new_words(self, before: Machine, plan: Plan) {
  require @has_swapped(before, plan)
  claim every at: Location { @is_blank_if_new(before, at) } by {
    if at.frame is some(depth)
        and @variable_at(at) is some(variable)
        and at.index < variable.size
        and before.address_of(at) is none {
      prove before.frames[depth].routine == plan.index
      plan.relocation.clears_new_word(
        count_below(plan.depths, depth),
        before.routines[plan.index].layout,
        plan.routine.layout,
        variable,
        at.index,
        before.memory[..before.carried_size(plan)],
        @memory,
      )
    }
  }
}

proof fn Machine.gains_no_target(self, before: Machine, plan: Plan, from: Int, to: Int) {
  require @has_swapped(before, plan),
    0 <= from < before.carried_size(plan),
    plan.relocation.destination(from) == to
  claim if before.memory[from].word is :pointer(_, _) {
    @memory.get(to)?.word is some(:pointer(_, _))
  }

  claim if @target_of(to) is not none {
    before.target_of(from) is some(target) and not before.is_lost(plan, target)
  }

  if @target_of(to) is some(opened) {
    before.key_had_target(plan, from, opened, @memory, @frames, @routines)
    if before.target_of(from) is some(target) { before.relocation_loses_word(plan, target) }
  }
}

proof fn Machine.leaves_orphans_dangling(self, before: Machine, plan: Plan) {
  require @has_swapped(before, plan)
  claim every holder: Location { @dangles_if_orphaned(before, holder) } by {
    if before.address_of(holder) is some(from) and @address_of(holder) is some(to) {
      before.frames_are_apart()
      @follows_plan(before, plan, holder)
      @gains_no_target(before, plan, from, to)
      if before.target_of(from) is some(address) {
        prove every target: Location {
          if before.address_of(target) == address and @address_of(target) is none {
            @target_of(to) is none
          }
        } by {
          @is_gone_if_lost(before, plan, target, address)
        }
      }
    }
  }
}

proof fn Machine.swap_keeps_promises(self, before: Machine, plan: Plan, function: Function) {
  require @has_swapped(before, plan), before.symbols.has_linked(function, plan.routine)
  require before.symbols.functions.get(function.name)?.index == plan.index
  claim @keeps_promises_of_swap(
    before,
    function,
    if plan.rewind is some(rewind) { some(Int(rewind.depth)) } else { none },
  )

  @resumes_frames(before, plan, function)
  @frees_words(before, plan, function)
  @leaves_safe_names(before, plan, function)
  @keeps_values_and_pointers(before, plan)
  @leaves_arguments(before, plan)
}
