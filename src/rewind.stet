// Sends a frame to a line that the user chooses, and drops the newer ones.

part of machine

// A rewind that names something that isn't there.
pub type InvalidRewind = no_such_frame(depth: Int) | no_such_line(function: Text, line: Int)

InvalidRewind is Shown {
  fn text(self) -> Text {
    match self {
      :no_such_frame(depth) => "there's no frame {depth}"
      :no_such_line(function, line) => "no statement of {function} has line {line}"
    }
  }
}

// The frame at this depth goes to this address, in the code that it will have.
type Rewind { depth: Size, next: Size }

// Sends the frame at this depth to the start of the first statement that has this line, without its
// operands, and drops every newer frame. Nothing is undone or run.
pub fn Machine.rewind(edit self, depth: Int, line: Int) fails InvalidRewind | Refusal {
  @attempt(@plan_rewind(depth, line), :rewind)
}

// Swaps a function and rewinds a frame, as one change that's judged by what it would leave. The
// frame can be any function's, and the line is in the code that it will have afterward.
pub fn Machine.swap_and_rewind(edit self, function: Function, depth: Int, line: Int)
    fails InvalidCode | InvalidRewind | Refusal {
  @attempt(@plan_both(function, depth, line), :swap)
}

// A rewind alone swaps the frame's function for itself, which leaves each older frame as it is.
fn Machine.plan_rewind(self, depth: Int, line: Int) -> Plan fails InvalidRewind {
  index = @routine_at(depth)
  routine = @routines[index]
  @plan_change(index, routine, Rewind { depth, next: start_of_line(routine, line) })
}

fn Machine.plan_both(self, function: Function, depth: Int, line: Int) -> Plan
    fails InvalidCode | InvalidRewind {
  index = @symbols.index_of_replaced(function)
  routine = @symbols.link(function)
  rewound = @routine_at(depth)
  next = start_of_line(if rewound == index { routine } else { @routines[rewound] }, line)
  @plan_change(index, routine, Rewind { depth, next })
}

fn Machine.routine_at(self, depth: Int) -> Size fails InvalidRewind {
  @frames.get(depth)?.routine else fail :no_such_frame(depth)
}

fn start_of_line(routine: Routine, line: Int) -> Size fails InvalidRewind {
  statement = routine.statements.first_where(span => span.line == line)
  statement?.start else fail :no_such_line(routine.name, line)
}

// A rewound frame of another function keeps all of its variables, so it can only lack an argument.
fn Machine.add_rewound_frame(
  self,
  plan: Plan,
  to_check: Map<Size, List<Text>>,
  edit blocked: List<BlockedFrame>,
) {
  proved require @is_planned(plan) and @are_to_check(plan, to_check)
  proved require @lists_blocked(plan, blocked, @end_of_swapped(plan))
  claim @lists_blocked(plan, blocked, plan.frame_count)

  depth = plan.rewind?.depth else return
  if @frames[depth].routine == plan.index { return }
  reasons = list_reasons(none, false, [], @missing_arguments(plan, depth, to_check), [])
  proof @others_are_clear(plan)
  prove @are_reasons(plan, depth, reasons)
  proof @reasons_decide(plan, depth, reasons)
  if not reasons.is_empty() { blocked.push(@blocked_frame(depth, reasons)) }
}

fn Machine.add_dropped_frames(
  self,
  plan: Plan,
  lost: Map<Size, List<Reason>>,
  edit blocked: List<BlockedFrame>,
) {
  proved require @is_planned(plan) and @lists_blocked(plan, blocked, plan.frame_count)
  proved require every depth in plan.frame_count..@frames.size {
    lost.has(depth) == @loses_a_target(plan, depth)
  }

  proved require every _, reasons in lost { are_lost_targets(reasons) }
  claim @lists_blocked(plan, blocked, @frames.size)

  for depth in plan.frame_count..@frames.size {
    invariant @lists_blocked(plan, blocked, depth)

    prove lost.has(depth) == @is_in_the_way(plan, depth)
    reasons = lost.get(depth) else continue
    prove reasons[0] is :loses_target(_, _)
    prove @are_reasons(plan, depth, reasons)
    blocked.push(@blocked_frame(depth, reasons))
  }
}

fn Plan.rewinds(self, depth: Size) -> Bool { @rewind?.depth == depth }

// Returns the size of memory without the dropped frames and the rewound frame's operands.
fn Machine.size_after_rewind(self, plan: Plan) -> Size {
  rewind = plan.rewind else return @memory.size
  frame = @frames[rewind.depth]
  frame.base + @routines[frame.routine].layout.size
}
