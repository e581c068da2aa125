// Terms and lemmas for the proof that a swap or a rewind keeps values and pointers.

part of machine

proof fn Machine.keeps_values_and_pointers(self, before: Machine, plan: Plan) {
  require @has_swapped(before, plan)
  claim @has_kept_values(before) and @has_safe_pointers(before)

  @keeps_variables(before, plan)
  @clears_new_words(before, plan)
  @leaves_orphans_dangling(before, plan)
  @keeps_needed_targets(before, plan)
}

// Whether a word of a kept variable is now where the relocation sent it, or was a 0 that's lost.
spec fn Machine.follows(self, before: Machine, plan: Plan, at: Location) -> Bool {
  if before.address_of(at) is some(from) and @variable_at(at) is not none {
    to = @address_of(at) else return before.word_at(at) == Word.number(0)
    plan.relocation.destination(from) == to
      and plan.relocation.goes_to_local(from)
        == (before.is_parameter_at(at) and not @is_parameter_at(at))
      and 0 <= from < before.carried_size(plan)
  }
}

proof fn Machine.follows_plan(self, before: Machine, plan: Plan, at: Location) {
  require before.is_laid_out(), before.suits(plan), @has_carried_out(before, plan)
  claim @follows(before, plan, at)

  if before.address_of(at) is some(from)
      and before.variable_at(at) is some(variable)
      and @variable_at(at) is some(successor) {
    if at.frame is some(depth) {
      below = count_below(plan.depths, depth)
      if before.frames[depth].routine == plan.index {
        prove not before.loses_value(plan, depth, at.variable)
        plan.relocation.moves_variable(below, variable, successor, from)
        parameters_come_first(before.routines[plan.index], at.variable)
        parameters_come_first(plan.routine, at.variable)
      } else {
        plan.relocation.slides(below, from)
      }
    }
  }
}

proof fn Machine.keeps_variables(self, before: Machine, plan: Plan) {
  require before.suits(plan), @has_carried_out(before, plan)
  claim every at: Location { @has_kept(before, at) }
  claim every holder: Location {
    every target: Location { @has_kept_pointer(before, holder, target) }
  }

  before.frames_are_apart()
  prove every at: Location { @follows(before, plan, at) } by { @follows_plan(before, plan, at) }
}

// A variable is gone just if the plan removes its words, and a word just if it's lost.
proof fn Machine.is_gone_if_lost(self, before: Machine, plan: Plan, at: Location, address: Int) {
  require @has_swapped(before, plan), before.address_of(at) == address
  claim (@variable_at(at) is none) == before.is_removed(plan, address)
  claim (@address_of(at) is none) == before.is_lost(plan, address)
  claim if at.frame is some(depth) {
    before.is_in_frame(depth, address) and before.owner(depth, address) == before.variable_at(at)
  } else {
    address < before.symbols.globals.size
  }

  before.frames_are_in_order()
  if at.frame is some(depth) {
    prove before.is_in_frame(depth, address)
      and before.owner(depth, address) == before.variable_at(at)
    prove before.is_removed(plan, address) == before.is_removed_from(plan, depth, address)
    prove before.is_lost(plan, address) == before.is_lost_from(plan, depth, address)
  }
}

proof fn Machine.keeps_target(self, before: Machine, plan: Plan, holder: Int, target: Location) {
  require @has_swapped(before, plan), before.points_from(holder, target)
  require before.is_read_directly(plan, holder), not before.is_removed(plan, holder)
  claim @address_of(target) is not none

  before.chain_starts(plan, holder)
  if before.address_of(target) is some(address) {
    @is_gone_if_lost(before, plan, target, address)
    prove every depth in 0..before.frames.size { not before.is_lost_from(plan, depth, address) }
  }
}

proof fn Machine.keeps_needed_targets(self, before: Machine, plan: Plan) {
  require @has_swapped(before, plan)
  claim every holder: Location {
    every target: Location {
      if before.points(holder, target) and @is_needed(holder) { @address_of(target) is not none }
    }
  } by {
    if before.address_of(holder) is some(from) {
      @is_gone_if_lost(before, plan, holder, from)
      @keeps_target(before, plan, from, target)
    }
  }
}

proof fn Machine.keeps_operand(self, before: Machine, plan: Plan, depth: Int, from: Int) {
  require @has_swapped(before, plan),
    before.is_in_frame(depth, from),
    from >= before.end_of_variables(depth)
  require plan.place_of(depth, before.frames[depth])?.restarts == false
  claim @has_same_value(before, from, from + plan.shift_at(depth + 1))

  before.frames_are_in_order()
  before.frames_are_apart()
  plan.relocation.slides(count_below(plan.depths, depth + 1), from)
  before.relocation_loses_word(plan, from)
  @gains_no_target(before, plan, from, from + plan.shift_at(depth + 1))
  before.target_has_location(from)
  prove every target: Location {
    if before.points_from(from, target) { @points_from(from + plan.shift_at(depth + 1), target) }
  } by {
    @keeps_target(before, plan, from, target)
    @follows_plan(before, plan, target)
  }
}

proof fn Machine.clears_new_words(self, before: Machine, plan: Plan) {
  require @has_swapped(before, plan)
  claim every at: Location { @is_blank_if_new(before, at) } by {
    if at.frame is some(depth)
        and @variable_at(at) is some(variable)
        and at.index < variable.size
        and before.address_of(at) is none {
      prove before.frames[depth].routine == plan.index
      plan.relocation.clears_new_word(
        count_below(plan.depths, depth),
        before.routines[plan.index].layout,
        plan.routine.layout,
        variable,
        at.index,
        before.memory[..before.carried_size(plan)],
        @memory,
      )
    }
  }
}

proof fn Machine.gains_no_target(self, before: Machine, plan: Plan, from: Int, to: Int) {
  require @has_swapped(before, plan),
    0 <= from < before.carried_size(plan),
    plan.relocation.destination(from) == to
  claim if before.memory[from].word is :pointer(_, _) {
    @memory.get(to)?.word is some(:pointer(_, _))
  }

  claim if @target_of(to) is not none {
    before.target_of(from) is some(target) and not before.is_lost(plan, target)
  }

  if @target_of(to) is some(opened) {
    before.key_had_target(plan, from, opened, @memory, @frames, @routines)
    if before.target_of(from) is some(target) { before.relocation_loses_word(plan, target) }
  }
}

proof fn Machine.leaves_orphans_dangling(self, before: Machine, plan: Plan) {
  require @has_swapped(before, plan)
  claim every holder: Location { @dangles_if_orphaned(before, holder) } by {
    if before.address_of(holder) is some(from) and @address_of(holder) is some(to) {
      before.frames_are_apart()
      @follows_plan(before, plan, holder)
      @gains_no_target(before, plan, from, to)
      if before.target_of(from) is some(address) {
        prove every target: Location {
          if before.address_of(target) == address and @address_of(target) is none {
            @target_of(to) is none
          }
        } by {
          @is_gone_if_lost(before, plan, target, address)
        }
      }
    }
  }
}
