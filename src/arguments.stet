// Finds the frames that may read a parameter for which they have no argument.

part of machine

// Returns the parameters that this frame may read but has no argument for, in order.
fn Machine.missing_arguments(self, plan: Plan, depth: Size, unpassed: Reads) -> List<Text> {
  proved require @is_planned(plan) and @are_unpassed_reads(plan, unpassed)
  proved require depth < @frames.size and plan.sends(depth, @frames[depth])
  claim every name: Text { result.has(name) == @lacks_argument(plan, depth, name) }

  @missing_among(depth, @reads_of_frame(plan, depth, unpassed))
}

// Returns the parameters that swapped or rewound frames may read, in order. It leaves out those
// that every such frame has an argument for, which is usually all of them.
fn Machine.unpassed_reads(self, plan: Plan) -> Reads {
  proved require @is_planned(plan)
  claim @are_unpassed_reads(plan, result)

  var reads: Reads = Map()
  @add_unpassed_reads(plan, plan.index, plan.depths, edit reads)
  if @rewound_elsewhere(plan) is some(depth) {
    @add_unpassed_reads(plan, @frames[depth].routine, [depth], edit reads)
  }

  reads
}

// These are all of the routine's frames that are swapped or rewound.
fn Machine.add_unpassed_reads(self, plan: Plan, routine: Size, depths: [Size], edit reads: Reads) {
  proved require @is_planned(plan) and @are_frames_of(depths, routine)
  proved require every from, _ in reads { from.routine != routine }
  claim every depth in depths {
    if plan.sends(depth, @frames[depth]) { @lists_unpassed(plan, depth, reads) }
  }

  claim every from: Position {
    every name: Text {
      from.routine == routine or lists_read(reads, from, name) == lists_read(old reads, from, name)
    }
  }

  claim every from, _ in reads { from.routine == routine or (old reads).has(from) }

  parameters = parameters_of(@future_routine(routine, plan.index, plan.routine))
  unpassed = parameters.filter(name => @some_frame_lacks(routine, depths, name))
  if unpassed.is_empty() { return }
  @add_reads(plan, routine, @new_addresses(plan, routine), unpassed, edit reads)
}

fn Machine.some_frame_lacks(self, routine: Size, depths: [Size], name: Str) -> Bool {
  claim if @are_frames_of(depths, routine) {
    result == any depth in depths { @has_no_argument(depth, name) }
  }

  variable = @routines[routine].layout.find(name) else return not depths.is_empty()
  @has_gained_a_parameter and depths.any(depth => {
    @memory[@frames[depth].base + variable.slot].word is :no_argument
  })
}

fn Machine.gains_a_parameter(self, plan: Plan) -> Bool {
  claim result == @brings_a_parameter(plan)

  before = @routines[plan.index].layout
  not plan.depths.is_empty() and parameters_of(plan.routine).any(name => before.find(name) is none)
}

fn parameters_of(routine: Routine) -> List<Text> {
  claim every name: Text { result.has(name) == is_parameter(name, routine) }

  routine.layout.variables[..routine.parameter_count].map(parameter => parameter.name)
}

// Returns those of these parameters that this frame has no argument for.
fn Machine.missing_among(self, depth: Size, parameters: [Text]) -> List<Text> {
  claim every name: Text {
    result.has(name) == (parameters.has(name) and @has_no_argument(depth, name))
  }

  frame = @frames[depth]
  parameters.filter(name => {
    variable = @routines[frame.routine].layout.find(name) else return true
    @memory[frame.base + variable.slot].word is :no_argument
  })
}
