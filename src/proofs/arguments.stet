// Terms and lemmas for the proof that no frame can read a parameter that has no argument.

part of machine

spec fn Machine.are_frames_of(self, depths: [Size], routine: Int) -> Bool {
  0 <= routine < @routines.size and every depth in depths { @frames.get(depth)?.routine == routine }
}

spec fn Machine.are_unpassed_reads(self, plan: Plan, reads: Reads) -> Bool {
  every depth, frame in @frames {
    if plan.sends(depth, frame) { @lists_unpassed(plan, depth, reads) }
  }
}

// Whether the frame's missing arguments are just those of its listed names that it has none for.
spec fn Machine.lists_unpassed(self, plan: Plan, depth: Int, reads: Reads) -> Bool {
  every name: Text {
    @lacks_argument(plan, depth, name)
      == (@is_listed_for(plan, depth, reads, name) and @has_no_argument(depth, name))
  }
}

spec fn Machine.brings_a_parameter(self, plan: Plan) -> Bool {
  before = @routines.get(plan.index) else return false
  not plan.depths.is_empty() and any name: Text {
    is_parameter(name, plan.routine) and before.layout.find(name) is none
  }
}

proof fn parameters_come_first(routine: Routine, name: Str) {
  claim if routine.layout.find(name) is some(variable) {
    is_parameter(name, routine) == (variable.slot < routine.parameter_count)
      and if is_parameter(name, routine) { variable.size == 1 }
  }
}

proof fn Machine.swap_keeps_arguments(self, plan: Plan, memory: [Cell]) {
  require @suits(plan), @is_relocated_to(plan, memory)
  claim if not @has_gained_a_parameter and not @brings_a_parameter(plan) {
    every cell in memory { cell.word is not :no_argument }
  } by {
    @frames_are_apart()
    prove every slot in 0..plan.routine.parameter_count {
      plan.depths.is_empty() or plan.relocation.fills(slot)
    } by {
      if plan.routine.layout.owner(slot) is some(parameter) {
        parameters_come_first(plan.routine, parameter.name)
        prove is_parameter(parameter.name, plan.routine)
        if not plan.depths.is_empty()
            and @routines[plan.index].layout.find(parameter.name) is some(variable) {
          prove plan.relocation.keeps(variable, parameter)
        }
      }
    }

    prove every address, cell in memory { cell.word is not :no_argument } by {
      plan.relocation.has_origin(address, @memory[..@carried_size(plan)], memory)
    }
  }
}

proof fn Machine.leaves_arguments(self, before: Machine, plan: Plan) {
  require @has_swapped(before, plan)
  claim every depth, frame in @frames {
    if frame.routine == plan.index or plan.is_rewound(depth) { @has_its_arguments(before, depth) }
  } by {
    prove not before.is_in_the_way(plan, depth)
    prove every at: Location { not before.lacks_argument(plan, depth, at.variable) }
  }
}
