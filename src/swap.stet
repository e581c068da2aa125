// Swaps a function. A plan is made first, by code that can only read the machine, and it's only
// carried out if no frame is in the way.

part of machine

type Plan {
  index: Size,  // Which routine is replaced.
  routine: Routine,
  depths: List<Size>,        // Which frames are that routine's, in order.
  places: Map<Size, Place>,  // Where those go on, by their addresses in the old code.
  relocation: Relocation,
}

// The reasons against a swap, by the depth of the frame that each is about.
type Objections = Map<Size, List<Reason>>

// Replaces the function of the same name, in its active frames as well as in later calls. It has
// to take as many parameters as before, since its callers stay as they are.
pub fn Machine.swap(edit self, function: Function) fails InvalidCode | Refusal {
  // A refusal changes nothing.
  claim if fails { identical(self, old self) }

  // The function has its new code, and the others keep theirs.
  claim if succeeds { @has_installed(old self, function) }

  // Every frame goes on from a place that matches where it was.
  claim if succeeds {
    @frames.size == old @frames.size
      and every depth in 0..@frames.size { @has_resumed(old self, function, depth) }
  }

  // A variable only goes away if the new code doesn't declare it.
  claim if succeeds {
    every at: Location {
      if (old self).is_kept_by(function, at) { @variable_at(at) is not none }
    }
  }

  // The variables that stay have all their words, with the same numbers and the same targets.
  claim if succeeds {
    every at: Location { @has_kept(old self, at) }
  }

  claim if succeeds {
    every holder: Location {
      every target: Location { @has_kept_pointer(old self, holder, target) }
    }
  }

  plan = @plan(function)
  spec (before, planned) = (self, plan)
  @carry_out(plan)
  proof @keeps_variables(before, planned)
}

fn Machine.plan(self, function: Function) -> Plan {
  claim if succeeds { @suits(result) and @has_places_in(result) }
  claim if succeeds { @symbols.functions.get(function.name)?.index == result.index }
  claim if succeeds {
    @symbols.has_linked(function, result.routine) and @can_use(result)
  }

  proof @frames_are_apart()
  index = @symbols.index_of_replaced(function)
  routine = @symbols.link(function)
  before = @routines[index]
  var depths = List<Size>()
  for depth, frame in @frames {
    if frame.routine == index { depths.push(depth) }
  }

  var objections = Objections()
  places = if depths.is_empty() {
    Map<Size, Place>()
  } else {
    @find_places(Alignment(before, routine), depths, edit objections)
  }

  @check_room(routine.layout.size - before.layout.size, depths, edit objections)
  shrunk = shrunk_variables(before.layout, routine.layout)
  if not shrunk.is_empty() and not depths.is_empty() {
    for depth in depths {
      objections.get_or_insert(depth, []).extend(shrunk.map(name => Reason.variable_shrinks(name)))
    }

    // That's every frame that a pointer could put in the way, too.
    fail @refusal(function.name, objections)
  }

  relocation = Relocation(before.layout, routine.layout, depths.map(depth => @frames[depth].base))
  plan = Plan { index, routine, depths, places, relocation }
  for depth, reasons in @lost_targets(plan) { objections.get_or_insert(depth, []).extend(reasons) }
  if not objections.is_empty() { fail @refusal(function.name, objections) }
  plan
}

// In a deep recursion most frames share a few return addresses, so each is only looked up once.
fn Machine.find_places(
  self,
  alignment: Alignment,
  depths: [Size],
  edit objections: Objections,
) -> Map<Size, Place> {
  claim are_safe(result, alignment.before.routine, alignment.after.routine)

  var places = Map<Size, Place>()
  for depth in depths {
    invariant are_safe(places, alignment.before.routine, alignment.after.routine)

    address = @frames[depth].next
    if places.has(address) { continue }
    places[address] = alignment.place(address) catch reason {
      objections.get_or_insert(depth, []).push(reason)
      continue
    }
  }

  places
}

fn Machine.check_room(self, growth: Int, depths: [Size], edit objections: Objections) {
  if growth <= 0 { return }
  var spare = @max_words - @memory.size - @frames.size
  for depth in depths {
    if spare >= growth {
      spare -= growth
    } else {
      objections.get_or_insert(depth, []).push(:exceeds_max_words)
    }
  }
}

fn Machine.refusal(self, function: Str, take objections: Objections) -> Refusal {
  var frames = List<BlockedFrame>()
  for depth, reasons in take objections {
    frame = @frames[depth]
    frames.push(BlockedFrame { depth, line: @routines[frame.routine].line_at(frame.next), reasons })
  }

  frames.sort_by_int(frame => frame.depth)
  Refusal { function, frames }
}

fn Machine.carry_out(edit self, take plan: Plan) {
  proved require @suits(plan) and @has_places_in(plan) and @can_use(plan)
  claim @has_carried_out(old self, old plan)

  proof @frames_are_apart()
  proof @places_suit_frames(plan)
  proof @frames_grow(plan)

  // Only the newest frame can restart its statement, because each of the others has made a call.
  if @frames.last() is some(newest)
      and newest.routine == plan.index
      and plan.place(newest).restarts {
    @memory.truncate(newest.base + plan.relocation.old_size)
  }

  plan.update_frames(edit @frames)
  plan.relocation.apply(edit @memory)
  @routines[plan.index] = plan.routine
}

// Adjusts the return addresses, and moves each base by the growth of the frames below it.
fn Plan.update_frames(self, edit frames: [Frame]) {
  proved require lists_frames_of(@depths, @index, frames)
  claim every depth, frame in old frames { @has_moved(depth, frame, frames[depth]) }

  growth = @relocation.new_size - @relocation.old_size
  var swapped = 0
  for depth in 0..frames.size {
    invariant swapped == count_below(@depths, depth)

    edit frame = frames[depth]
    frame.base += swapped * growth
    if frame.routine == @index {
      frame.next = @place(frame).next
      swapped += 1
    }
  }
}

fn Plan.place(self, frame: Frame) -> Place {
  @places.get(frame.next) else panic("a plan has a place for every frame")
}
