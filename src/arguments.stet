// Finds the frames that may read a parameter for which they have no argument.

part of machine

// Returns the parameters that this frame may read but has no argument for, in order. It's either
// rewound or a frame of the swapped function.
fn Machine.missing_arguments(
  self,
  plan: Plan,
  depth: Size,
  to_check: Map<Size, List<Text>>,
) -> List<Text> {
  proved require @is_planned(plan) and @are_to_check(plan, to_check)
  proved require plan.depths.has(depth) or plan.is_rewound(depth)
  claim every name: Text { result.has(name) == @lacks_argument(plan, depth, name) }

  frame = @frames[depth]
  if plan.rewind is some(rewind) and rewind.depth == depth {
    future = @future_routine(frame.routine, plan.index, plan.routine)
    unpassed = @missing_among(depth, parameters_of(future))
    var cache = @read_cache(plan)
    from = Position { routine: frame.routine, next: rewind.next }
    return @read_among(plan, from, unpassed, edit cache)
  }

  @missing_among(depth, to_check.get(frame.next) else [])
}

// Returns the parameters that frames may read, in order, by their addresses in the old code. It
// leaves out those that every frame has an argument for, which is usually all of them.
fn Machine.parameters_to_check(self, plan: Plan) -> Map<Size, List<Text>> {
  proved require @is_planned(plan)
  claim @are_to_check(plan, result)

  var to_check = Map<Size, List<Text>>()
  parameters = @unpassed_parameters(plan)
  if parameters.is_empty() or plan.places.is_empty() { return to_check }

  var cache = @read_cache(plan)
  for address, place in plan.places {
    invariant @agrees_with(cache, plan)
    invariant every done, found in to_check {
      not found.is_empty() and every name in found { @is_to_check(plan, done, name) }
    }

    invariant every done, _ in plan.places {
      _rest.has(done) or every name: Text {
        if @is_to_check(plan, done, name) { to_check.get(done) is some(found) and found.has(name) }
      }
    }

    from = Position { routine: plan.index, next: place.next }
    names = @read_among(plan, from, parameters, edit cache)
    if not names.is_empty() { to_check[address] = names }
  }

  to_check
}

// Returns the new code's parameters that some frame has no argument for, in order.
fn Machine.unpassed_parameters(self, plan: Plan) -> List<Text> {
  proved require @is_planned(plan)
  claim every name: Text { result.has(name) == @is_unpassed(plan, name) }

  parameters_of(plan.routine).filter(name => @some_frame_lacks(plan, name))
}

fn Machine.some_frame_lacks(self, plan: Plan, name: Str) -> Bool {
  claim if @is_planned(plan) {
    result == any depth in plan.depths { @has_no_argument(depth, name) }
  }

  variable = @routines[plan.index].layout.find(name) else return not plan.depths.is_empty()
  @has_gained_a_parameter and plan.depths.any(depth => {
    @memory[@frames[depth].base + variable.slot].word is :no_argument
  })
}

fn Machine.gains_a_parameter(self, plan: Plan) -> Bool {
  claim result == @brings_a_parameter(plan)

  before = @routines[plan.index].layout
  not plan.depths.is_empty() and parameters_of(plan.routine).any(name => before.find(name) is none)
}

fn parameters_of(routine: Routine) -> List<Text> {
  claim every name: Text { result.has(name) == is_parameter(name, routine) }

  routine.layout.variables[..routine.parameter_count].map(parameter => parameter.name)
}

// Returns those of these parameters that this frame has no argument for.
fn Machine.missing_among(self, depth: Size, parameters: [Text]) -> List<Text> {
  claim every name: Text {
    result.has(name) == (parameters.has(name) and @has_no_argument(depth, name))
  }

  frame = @frames[depth]
  parameters.filter(name => {
    variable = @routines[frame.routine].layout.find(name) else return true
    @memory[frame.base + variable.slot].word is :no_argument
  })
}
