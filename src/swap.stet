// Swaps a function. A plan is made first, by code that can only read the machine, and it's only
// carried out if no frame is in the way.

part of machine

type Plan {
  index: Size,  // Which routine is replaced.
  routine: Routine,
  depths: List<Size>,        // Which frames are that routine's, in order.
  places: Map<Size, Place>,  // Where those go on, by their addresses in the old code.
  relocation: Relocation,
}

// The reasons against a swap, by the depth of the frame that each is about.
type Objections = Map<Size, List<Reason>>

// Replaces the function of the same name, in its active frames as well as in later calls. It has
// to take as many parameters as before, since its callers stay as they are.
pub fn Machine.swap(edit self, function: Function) fails InvalidCode | Refusal {
  claim if fails { identical(self, old self) }

  @carry_out(@plan(function))
}

fn Machine.plan(self, function: Function) -> Plan {
  index = @symbols.index_of_replaced(function)
  routine = @symbols.link(function)
  before = @routines[index]
  var depths = List<Size>()
  for depth, frame in @frames {
    if frame.routine == index { depths.push(depth) }
  }

  var objections = Objections()
  places = if depths.is_empty() {
    Map<Size, Place>()
  } else {
    @find_places(Alignment(before, routine), depths, edit objections)
  }

  @check_room(routine.layout.size - before.layout.size, depths, edit objections)
  shrunk = shrunk_variables(before.layout, routine.layout)
  for name in shrunk {
    for depth in depths {
      objections.get_or_insert(depth, []).push(:variable_shrinks(name))
    }
  }

  relocation = Relocation(before.layout, routine.layout, depths.map(depth => @frames[depth].base))
  plan = Plan { index, routine, depths, places, relocation }

  // If a variable has shrunk, every frame that a pointer could put in the way is listed already.
  if shrunk.is_empty() { @check_pointers(plan, edit objections) }
  if not objections.is_empty() { fail @refusal(function.name, objections) }
  plan
}

// In a deep recursion most frames share a few return addresses, so each is only looked up once.
fn Machine.find_places(
  self,
  alignment: Alignment,
  depths: [Size],
  edit objections: Objections,
) -> Map<Size, Place> {
  var places = Map<Size, Place>()
  for depth in depths {
    address = @frames[depth].next
    if places.has(address) { continue }
    places[address] = alignment.place(address) catch reason {
      objections.get_or_insert(depth, []).push(reason)
      continue
    }
  }

  places
}

fn Machine.check_room(self, growth: Int, depths: [Size], edit objections: Objections) {
  if growth <= 0 { return }
  var spare = @max_words - @memory.size - @frames.size
  for depth in depths {
    if spare >= growth {
      spare -= growth
    } else {
      objections.get_or_insert(depth, []).push(:exceeds_max_words)
    }
  }
}

fn Machine.refusal(self, function: Str, take objections: Objections) -> Refusal {
  var frames = List<BlockedFrame>()
  for depth, reasons in take objections {
    frame = @frames[depth]
    frames.push(BlockedFrame { depth, line: @routines[frame.routine].line_at(frame.next), reasons })
  }

  frames.sort_by_int(frame => frame.depth)
  Refusal { function, frames }
}

fn Machine.carry_out(edit self, take plan: Plan) {
  old_size = @routines[plan.index].layout.size
  var shift = 0
  for edit frame in @frames {
    base = frame.base
    frame.base += shift
    if frame.routine != plan.index { continue }
    place = plan.places.get(frame.next) else panic("a plan has a place for every frame")
    frame.next = place.next
    shift += plan.routine.layout.size - old_size

    // Only the newest frame can restart, because each of the others has made a call.
    if place.restarts { @memory.truncate(base + old_size) }
  }

  plan.relocation.apply(edit @memory)
  @routines[plan.index] = plan.routine
}
