// The terms in which a rewind makes its claims. None of this is compiled.

part of machine

spec fn Machine.routine_of(self, depth: Int) -> Routine? {
  @routines.get((try @frames.get(depth)).routine)
}

// The code that this frame will have once this routine has been swapped in.
spec fn Machine.routine_after(self, depth: Int, index: Int, routine: Routine) -> Routine? {
  if @frames.get(depth)?.routine == index { routine } else { @routine_of(depth) }
}

// Where the first statement that has this line starts.
spec fn first_address_of(line: Int, routine: Routine) -> Size? {
  routine.statements.first_where(span => span.line == line)?.start
}

spec fn Machine.is_plan_to_rewind(self, plan: Plan, depth: Int, line: Int) -> Bool {
  plan.rewind is some(rewind)
    and rewind.depth == depth
    and @routine_after(depth, plan.index, plan.routine) is some(routine)
    and first_address_of(line, routine) == rewind.next
}

// Whether this frame is now the newest, and is about to run this line, with no operands.
spec fn Machine.has_rewound(self, before: Machine, depth: Int, line: Int) -> Bool {
  frame = @frames.get(depth) else return false
  routine = @routine_of(depth) else return false
  @frames.size == depth + 1
    and before.frames.get(depth)?.routine == frame.routine
    and first_address_of(line, routine) == frame.next
    and @operand_count(depth) == 0
}

// Whether this frame is just where it was, with the same operands.
spec fn Machine.has_stayed(self, before: Machine, depth: Int) -> Bool {
  @frames.get(depth) == before.frames.get(depth) and @has_kept_operands(before, depth)
}

// Whether this is a global, or is in a frame that a rewind to this depth doesn't drop.
spec fn stays(at: Location, depth: Int) -> Bool {
  if at.frame is some(own) { own <= depth }
}
