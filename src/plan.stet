// Plans a swap, a rewind or both. A plan says which frames stay, where each one goes on and where
// its words move to. Making one changes nothing, and doesn't say whether it may be carried out.

part of machine

type Plan {
  index: Size,  // Which routine is replaced.
  routine: Routine,
  rewind: Rewind?,
  frame_count: Size,           // How many frames stay.
  depths: List<Size>,          // Which of those are that routine's, in order.
  places: Map<Size, Place>,    // Where they go on unless rewound, by their old addresses.
  misfits: Map<Size, Reason>,  // Why they can't, for the other addresses that they're at.
  relocation: Relocation,
  partners: ProofOnly<List<Size?>>,  // The alignment that the places came from.
}

// The frame at this depth goes to this address, in the code that it will have.
type Rewind { depth: Size, next: Size }

fn Machine.plan_swap(self, function: Function) -> Plan fails InvalidCode {
  claim if succeeds { @can_attempt(result) and result.rewind is none }
  claim if succeeds { @symbols.functions.get(function.name)?.index == result.index }
  claim if succeeds { identical(result.routine, @symbols.link(function)) }

  claim if @symbols.index_of_replaced(function) succeeds and @symbols.link(function) succeeds {
    never fails
  }

  index = @symbols.index_of_replaced(function)
  @plan_change(index, @symbols.link(function), none)
}

// A rewind alone swaps the frame's function for itself, which leaves each older frame as it is.
fn Machine.plan_rewind(self, depth: Int, line: Int) -> Plan fails InvalidRewind {
  claim if @routine_of(depth) is some(own) {
    if first_address_of(line, own) is none {
      fails :no_such_line(_, _)
    } else {
      succeeds and identical(result.routine, own)
    }
  } else {
    fails :no_such_frame(_)
  }

  claim if succeeds {
    @can_attempt(result)
      and @is_plan_to_rewind(result, depth, line)
      and @frames.get(depth)?.routine == result.index
  }

  index = @routine_at(depth)
  routine = @routines[index]
  @plan_change(index, routine, Rewind { depth, next: start_of_line(routine, line) })
}

fn Machine.plan_both(self, function: Function, depth: Int, line: Int) -> Plan
    fails InvalidCode | InvalidRewind {
  // Invalid code is reported first.
  claim if @symbols.index_of_replaced(function) returns replaced
      and @symbols.link(function) returns linked {
    if @routine_after(depth, replaced, linked) is some(future) {
      if first_address_of(line, future) is none {
        fails :no_such_line(_, _)
      } else {
        succeeds and result.index == replaced and identical(result.routine, linked)
      }
    } else {
      fails :no_such_frame(_)
    }
  } else {
    fails InvalidCode
  }

  claim if succeeds {
    @can_attempt(result) and @is_plan_to_rewind(result, depth, line)
  }

  index = @symbols.index_of_replaced(function)
  routine = @symbols.link(function)
  next = start_of_line(@future_routine(@routine_at(depth), index, routine), line)
  @plan_change(index, routine, Rewind { depth, next })
}

// Returns the code that the routine at `index` will have, once the one at `replaced` is swapped.
fn Machine.future_routine(self, index: Size, replaced: Size, replacement: Routine) -> read Routine {
  if index == replaced { replacement } else { @routines[index] }
}

fn Machine.routine_at(self, depth: Int) -> Size fails InvalidRewind {
  @frames.get(depth)?.routine else fail :no_such_frame(depth)
}

fn start_of_line(routine: Routine, line: Int) -> Size fails InvalidRewind {
  statement = routine.statements.first_where(span => span.line == line)
  statement?.start else fail :no_such_line(routine.name, line)
}

fn Machine.plan_change(self, index: Size, take routine: Routine, rewind: Rewind?) -> Plan {
  proved require @can_rewind(index, routine, rewind)
  claim @is_planned(result) and @has_matching_places(result)
  claim result.index == index and identical(result.routine, old routine) and result.rewind == rewind

  before = @routines[index]
  frame_count = if rewind is some(chosen) { chosen.depth + 1 } else { @frames.size }
  depths = depths_of(index, @frames[..frame_count])
  bases = depths.map(depth => @frames[depth].base)
  relocation =
    Relocation(before.layout, routine.layout, bases, @last_key + 1, routine.parameter_count)
  var places = Map<Size, Place>(), misfits = Map<Size, Reason>()
  var partners: ProofOnly<List<Size?>> = proof_only([])

  // A rewound frame has its place already.
  is_rewound = rewind is some(chosen) and depths.last() == chosen.depth
  to_place = depths[..depths.size - Int(is_rewound)]
  if not to_place.is_empty() {
    alignment = Alignment(before, routine)
    partners = proof_only(alignment.partners)
    (places, misfits) = @find_places(alignment, to_place)
  }

  Plan { index, routine, rewind, frame_count, depths, places, misfits, relocation, partners }
}

fn depths_of(routine: Size, frames: [Frame]) -> List<Size> {
  claim lists_frames_of(result, routine, frames) and counts_frames_of(result, routine, frames)

  var depths = List<Size>()
  for depth, frame in frames {
    if frame.routine == routine { depths.push(depth) }
  }

  depths
}

// In a deep recursion most frames share a few return addresses, so each is only looked up once.
fn Machine.find_places(
  self,
  alignment: Alignment,
  depths: [Size],
) -> (Map<Size, Place>, Map<Size, Reason>) {
  spec before = alignment.before.routine
  spec after = alignment.after.routine
  claim are_matching(result.0, result.1, before, after, alignment.partners)
  claim every depth in depths {
    result.0.has(@frames[depth].next) or result.1.has(@frames[depth].next)
  }

  var places = Map<Size, Place>(), misfits = Map<Size, Reason>()
  for depth in depths {
    invariant are_matching(places, misfits, before, after, alignment.partners)

    address = @frames[depth].next
    if places.has(address) or misfits.has(address) { continue }
    places[address] = alignment.place(address) catch reason {
      misfits[address] = reason
      continue
    }
  }

  (places, misfits)
}

fn Plan.next_place(self, depth: Size, frame: Frame) -> Place? {
  if @rewind is some(rewind) and depth >= rewind.depth {
    return if depth == rewind.depth { Place { next: rewind.next, restarts: true } } else { none }
  }

  if frame.routine == @index { @places.get(frame.next) } else { Place { next: frame.next } }
}

// Returns the addresses that the plan sends this routine's frames to, by a swap or by a rewind.
fn Machine.new_addresses(self, plan: Plan, routine: Size) -> Set<Size> {
  proved require @is_planned(plan)
  claim every depth, frame in @frames {
    if frame.routine == routine
        and plan.sends(depth, frame)
        and plan.place_of(depth, frame) is some(place) {
      result.has(place.next)
    }
  }

  var addresses = Set<Size>()
  if routine == plan.index {
    for _, place in plan.places { addresses.add(place.next) }
  }

  if plan.rewind is some(rewind) and @frames[rewind.depth].routine == routine {
    addresses.add(rewind.next)
  }

  addresses
}

// Returns the depth of the rewound frame, if it isn't one of the swapped function's.
fn Machine.rewound_elsewhere(self, plan: Plan) -> Size? {
  depth = try plan.rewind?.depth
  if @frames[depth].routine == plan.index { none } else { depth }
}

fn Plan.rewinds(self, depth: Size) -> Bool { @rewind?.depth == depth }

fn Machine.start_of_dropped(self, plan: Plan) -> Size {
  @frames.get(plan.frame_count)?.base else @memory.size
}

// Returns the size of memory without the dropped frames and the rewound frame's operands.
fn Machine.size_after_rewind(self, plan: Plan) -> Size {
  rewind = plan.rewind else return @memory.size
  frame = @frames[rewind.depth]
  frame.base + @routines[frame.routine].layout.size
}
