// The proof that a swap keeps its promises, from the lemmas for each rule in the files beside this.

part of machine

// What's known of a swap that has succeeded.
spec fn Machine.has_swapped(self, before: Machine, plan: Plan) -> Bool {
  before.suits(plan)
    and before.is_clear(plan)
    and before.has_safe_places(plan)
    and @has_carried_out(before, plan)
}

proof fn Machine.swap_keeps_promises(self, before: Machine, plan: Plan, function: Function) {
  require @has_swapped(before, plan), before.symbols.has_linked(function, plan.routine)
  require before.symbols.functions.get(function.name)?.index == plan.index
  claim @keeps_promises_of_swap(
    before,
    function,
    if plan.rewind is some(rewind) { some(Int(rewind.depth)) } else { none },
  )

  @resumes_frames(before, plan, function)
  @frees_words(before, plan, function)
  @leaves_safe_names(before, plan, function)
  @keeps_values_and_pointers(before, plan)
  @leaves_arguments(before, plan)
}

proof fn Machine.resumes_frames(self, before: Machine, plan: Plan, function: Function) {
  require @has_swapped(before, plan),
    before.symbols.functions.get(function.name)?.index == plan.index
  claim every depth in 0..@frames.size {
    if not plan.is_rewound(depth) { @has_resumed(before, function, depth) }
  } by {
    before.places_suit_frames(plan)
    before.frames_grow(plan)
    prove before.is_sound(depth) and @is_sound(depth)
    if plan.place_of(depth, before.frames[depth])?.restarts == false {
      start = before.end_of_variables(depth)
      prove every i in 0..@operand_count(depth) {
        @has_same_value(before, start + i, @end_of_variables(depth) + i)
      } by {
        @keeps_operand(before, plan, depth, start + i)
      }
    }
  }
}

proof fn Machine.frees_words(self, before: Machine, plan: Plan, function: Function) {
  require @has_swapped(before, plan),
    before.symbols.functions.get(function.name)?.index == plan.index
  claim @has_freed_words(before, function)

  before.frames_grow(plan)
}
