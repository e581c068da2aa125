// What a plan means for each frame, for claims to use. None of this is compiled.

part of machine

spec fn Plan.drops(self, depth: Int) -> Bool { @rewind is some(rewind) and depth > rewind.depth }

spec fn Plan.is_rewound(self, depth: Int) -> Bool {
  @rewind is some(rewind) and rewind.depth == depth
}

// Whether this frame stays, and is given the plan's code.
spec fn Plan.swaps(self, depth: Int, frame: Frame) -> Bool {
  frame.routine == @index and not @drops(depth)
}

// Whether this frame is given a new place, by the swap or by the rewind.
spec fn Plan.sends(self, depth: Int, frame: Frame) -> Bool {
  @swaps(depth, frame) or @is_rewound(depth)
}

// Whether this frame needs a place in the new code that matches its old one.
spec fn Plan.aligns(self, depth: Int, frame: Frame) -> Bool {
  @swaps(depth, frame) and not @is_rewound(depth)
}

spec fn Plan.place_of(self, depth: Int, frame: Frame) -> Place? {
  if @drops(depth) { return none }
  if @rewind is some(rewind) and rewind.depth == depth {
    return Place { next: rewind.next, restarts: true }
  }

  if frame.routine == @index { @places.get(frame.next) } else { Place { next: frame.next } }
}

spec fn Plan.misfit_of(self, depth: Int, frame: Frame) -> Reason? {
  if @aligns(depth, frame) { @misfits.get(frame.next) } else { none }
}

spec fn Machine.future_of(self, plan: Plan, routine: Int) -> Routine? {
  current = try @routines.get(routine)
  if routine == plan.index { plan.routine } else { current }
}

// Whether the plan has the place that the rules give each of its frames, or else their reason.
spec fn Machine.has_matching_places(self, plan: Plan) -> Bool {
  before = @routines.get(plan.index) else return false
  every depth, frame in @frames {
    if plan.aligns(depth, frame) {
      are_matching(plan.places, plan.misfits, before, plan.routine, plan.partners)
        and (plan.places.has(frame.next) or plan.misfits.has(frame.next))
    }
  }
}

spec fn are_matching(
  places: Map<Size, Place>,
  misfits: Map<Size, Reason>,
  before: Routine,
  after: Routine,
  partners: [Size?],
) -> Bool {
  is_alignment(partners, before, after)
    and (every address, place in places {
      address < before.code.size
        and matching_place(before, after, partners, address) returns expected
        and expected == place
    })
    and every address, reason in misfits {
      address < before.code.size
        and matching_place(before, after, partners, address) fails expected
        and expected == reason
    }
}
