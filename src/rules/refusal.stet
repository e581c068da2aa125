// README.md's rules for which frames are in the way, for claims to use. None of this is compiled.

part of machine

spec fn Machine.is_clear(self, plan: Plan) -> Bool {
  every depth in 0..@frames.size { not @is_in_the_way(plan, depth) }
}

spec fn Machine.is_in_the_way(self, plan: Plan, depth: Int) -> Bool {
  opaque

  frame = @frames.get(depth) else return false
  plan.misfit_of(depth, frame) is not none
    or (plan.swaps(depth, frame) and @lacks_room(plan, depth))
    or @loses_a_value(plan, depth)
    or @lacks_an_argument(plan, depth)
    or @misreads_a_name(plan, depth)
    or @loses_a_target(plan, depth)
}

// Whether the machine would be over its limit once this frame and the older ones had grown.
spec fn Machine.lacks_room(self, plan: Plan, depth: Int) -> Bool {
  before = @routines.get(plan.index) else return false
  growth = plan.routine.layout.size - before.layout.size
  0 <= depth < @frames.size
    and growth > 0
    and @staying_word_count(plan) + growth * count_frames(plan.index, @frames[..depth + 1])
      > @max_words
}

spec fn Machine.word_count(self) -> Int { @memory.size + @frames.size }

// This leaves out the dropped frames, and the rewound frame's operands.
spec fn Machine.staying_word_count(self, plan: Plan) -> Int {
  rewind = plan.rewind else return @word_count()
  @end_of_variables(rewind.depth) + rewind.depth + 1
}

spec fn count_frames(routine: Int, frames: [Frame]) -> Int {
  frames.count(frame => frame.routine == routine)
}

spec fn Machine.loses_a_value(self, plan: Plan, depth: Int) -> Bool {
  any name: Text { @loses_value(plan, depth, name) }
}

// Whether this variable would lose a word that holds anything but the number 0 in this frame.
spec fn Machine.loses_value(self, plan: Plan, depth: Int, name: Str) -> Bool {
  frame = @frames.get(depth) else return false
  before = @routines.get(plan.index) else return false
  variable = before.layout.find(name) else return false
  successor = plan.routine.layout.find(name) else return false
  start = frame.base + variable.slot
  plan.swaps(depth, frame) and any address in start + successor.size..start + variable.size {
    @memory.get(address)?.word != Word.number(0)
  }
}

spec fn Machine.has_all_arguments(self, plan: Plan) -> Bool {
  every depth, frame in @frames {
    if frame.routine == plan.index { not @lacks_an_argument(plan, depth) }
  }
}

spec fn Machine.lacks_an_argument(self, plan: Plan, depth: Int) -> Bool {
  any name: Text { @lacks_argument(plan, depth, name) }
}

// Whether this is a parameter that the frame has no argument for, and may read from its new place.
spec fn Machine.lacks_argument(self, plan: Plan, depth: Int, name: Str) -> Bool {
  frame = @frames.get(depth) else return false
  place = plan.place_of(depth, frame) else return false
  future = @future_of(plan, frame.routine) else return false
  (plan.swaps(depth, frame) or plan.is_rewound(depth))
    and is_parameter(name, future)
    and @has_no_argument(depth, name)
    and @reads_later(plan, frame.routine, place.next, name)
}

spec fn is_parameter(name: Str, routine: Routine) -> Bool {
  any index, variable in routine.layout.variables {
    index < routine.parameter_count and variable.name == name
  }
}

// Whether the frame has no variable of this name, or hasn't stored to it since a swap brought it.
spec fn Machine.has_no_argument(self, depth: Int, name: Str) -> Bool {
  frame = @frames.get(depth) else return false
  routine = @routines.get(frame.routine) else return false
  variable = routine.layout.find(name) else return true
  @memory.get(frame.base + variable.slot)?.word == Word.no_argument
}

spec fn Machine.is_refusal_of(self, plan: Plan, change: Change, refusal: Refusal) -> Bool {
  refusal.change == change
    and refusal.function == plan.routine.name
    and @lists_blocked(plan, refusal.frames, @frames.size)
}

// Whether these are just the frames below `end` that are in the way, oldest first.
spec fn Machine.lists_blocked(self, plan: Plan, listed: [BlockedFrame], end: Int) -> Bool {
  (every j, blocked in listed {
    blocked.depth < end
      and @is_in_the_way(plan, blocked.depth)
      and @are_reasons(plan, blocked.depth, blocked.reasons)
      and every i in 0..j { listed[i].depth < blocked.depth }
  })
    and every depth in 0..end {
      if @is_in_the_way(plan, depth) {
        any blocked in listed { blocked.depth == depth }
      }
    }
}

// Whether each of these reasons is true of the frame, and no missing argument, change of scope,
// lost value or other kind of reason that's true is left out. This says nothing of which holder a
// `loses_target` names.
spec fn Machine.are_reasons(self, plan: Plan, depth: Int, reasons: [Reason]) -> Bool {
  opaque

  frame = @frames.get(depth) else return false
  is_swapped = plan.swaps(depth, frame)
  (every reason in reasons {
    match reason {
      :no_matching_statement | :past_the_change => plan.misfit_of(depth, frame) == reason
      :exceeds_max_words => is_swapped and @lacks_room(plan, depth)
      :variable_shrinks(name) => @loses_value(plan, depth, name)
      :missing_argument(name) => @lacks_argument(plan, depth, name)
      :changes_scope(name) => @misreads(plan, depth, name)
      :loses_target(name, _, index) =>
        @loses_a_target(plan, depth) and @is_loss(plan, depth, name, index)
    }
  })
    and (if plan.misfit_of(depth, frame) is some(misfit) { reasons.has(misfit) })
    and (if is_swapped and @lacks_room(plan, depth) { reasons.has(:exceeds_max_words) })
    and (every name: Text {
      if @lacks_argument(plan, depth, name) { reasons.has(:missing_argument(name)) }
    })
    and (every name: Text {
      if @misreads(plan, depth, name) { reasons.has(:changes_scope(name)) }
    })
    and (every name: Text {
      if @loses_value(plan, depth, name) { reasons.has(:variable_shrinks(name)) }
    })
    and if @loses_a_target(plan, depth) and not @loses_a_value(plan, depth) {
      any reason in reasons { reason is :loses_target(_, _, _) }
    }
}

// Whether this routine has all the statements and variables of the one that it replaces, and fits.
spec fn Machine.is_extended_by(self, routine: Routine) -> Bool {
  signature = @symbols.functions.get(routine.name) else return false
  before = @routines.get(signature.index) else return false
  growth = routine.layout.size - before.layout.size
  routine.parameter_count == before.parameter_count
    and only_adds_statements(before, routine)
    and (every variable in before.layout.variables {
      routine.layout.find(variable.name) is some(kept) and kept.size >= variable.size
    })
    and @word_count() + growth * count_frames(signature.index, @frames) <= @max_words
}
