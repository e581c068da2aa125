// Finds the frames that may read a name after an edit has made it stand for another variable.

part of machine

// Returns the names that change scope and that swapped frames may read, in the globals' order.
fn Machine.rescoped_reads(self, plan: Plan) -> Reads {
  proved require @is_planned(plan)
  claim @are_rescoped_reads(plan, result)

  var reads: Reads = Map()
  if plan.depths.is_empty() { return reads }
  names = rescoped_names(@routines[plan.index], plan.routine, @symbols.globals)
  if names.is_empty() { return reads }

  // From the first instruction, a frame reads nothing that a fresh call wouldn't.
  var addresses = @new_addresses(plan, plan.index)
  _ = addresses.swap_remove(0)
  @add_reads(plan, plan.index, addresses, names, edit reads)
  reads
}

// Returns the names that change scope, in the globals' order. It leaves out new parameters, since a
// frame that may read one has a missing argument.
fn rescoped_names(before: Routine, after: Routine, globals: Layout) -> List<Text> {
  claim every name: Text {
    result.has(name)
      == (is_rescoped(name, before, after, globals) and not is_parameter(name, after))
  }

  var names = hidden_by(after, before, globals)
  names.retain(name => not is_parameter_name(name, after))
  names.append(hidden_by(before, after, globals))
  names.sort_by_int(name => globals.index_of(name) else panic("it's a global's name"))
  names
}

// Returns the names that one version uses for its own variables, and the other for globals.
fn hidden_by(routine: Routine, other: Routine, globals: Layout) -> List<Text> {
  claim every name: Text {
    result.has(name)
      == (is_rescoped(name, routine, other, globals) and routine.layout.find(name) is not none)
  }

  hiding = routine.layout.variables.filter(variable => {
    globals.find(variable.name) is not none and other.layout.find(variable.name) is none
  })

  if hiding.is_empty() { return [] }
  (own_slots, global_slots) = (used_slots(routine.code), used_slots(globals_as_locals(other.code)))
  used = hiding.filter(variable => {
    own_slots.has(variable.slot)
      and globals.find(variable.name) is some(global)
      and global_slots.has(global.slot)
  })

  used.map(variable => variable.name)
}

fn is_parameter_name(name: Str, routine: Routine) -> Bool {
  claim result == is_parameter(name, routine)

  routine.layout.index_of(name) is some(index) and index < routine.parameter_count
}

fn used_slots(code: [Op]) -> Set<Size> {
  claim every slot: Size { result.has(slot) == is_slot_used(slot, code) }

  var slots = Set<Size>()
  for op in code {
    if op is :load(slot) | :store(slot) | :address(slot, _) { slots.add(slot) }
  }

  slots
}
