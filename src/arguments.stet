// Finds the frames that may read a new parameter, for which their callers passed no argument.

part of machine

// Returns the new parameters that frames may read, in order, by their addresses in the old code.
fn Machine.missing_arguments(self, plan: Plan) -> Map<Size, List<Text>> {
  proved require plan.index < @routines.size
  claim every address, names in result {
    not names.is_empty() and every name in names { @lacks_argument(plan, address, name) }
  }

  claim every address, _ in plan.places {
    every name: Text {
      if @lacks_argument(plan, address, name) {
        result.get(address) is some(names) and names.has(name)
      }
    }
  }

  var missing = Map<Size, List<Text>>()
  parameters = new_parameters(@routines[plan.index], plan.routine)
  if parameters.is_empty() or plan.places.is_empty() { return missing }

  var cache = ReadCache { addresses: @resume_addresses(plan) }
  for address, place in plan.places {
    invariant @agrees_with(cache, plan)
    invariant every done, _ in plan.places {
      _rest.has(done) or every name: Text {
        if @lacks_argument(plan, done, name) {
          missing.get(done) is some(found) and found.has(name)
        }
      }
    }

    var names = List<Text>()
    for index, name in parameters {
      invariant @agrees_with(cache, plan)
      invariant every each: Text {
        names.has(each) == (parameters[..index].has(each) and @lacks_argument(plan, address, each))
      }

      if @may_read(plan, plan.index, place.next, name, edit cache) { names.push(name) }
    }

    if not names.is_empty() { missing[address] = names }
  }

  missing
}

fn new_parameters(before: Routine, after: Routine) -> List<Text> {
  claim every name: Text { result.has(name) == is_new_parameter(name, before, after) }

  parameters = after.layout.variables[..after.parameter_count]
  parameters.filter_map(parameter => {
    if before.layout.find(parameter.name) is none { parameter.name } else { none }
  })
}
