// Sends a frame to a line that the user chooses, and drops the newer ones.

part of machine

// A rewind that names something that isn't there.
pub type InvalidRewind = no_such_frame(depth: Int) | no_such_line(function: Text, line: Int)

InvalidRewind is Shown {
  fn text(self) -> Text {
    match self {
      :no_such_frame(depth) => "there's no frame {depth}"
      :no_such_line(function, line) => "no statement of {function} has line {line}"
    }
  }
}

// The frame at this depth goes to this address, in the code that it will have.
type Rewind { depth: Size, next: Size }

// Sends the frame at this depth to the start of the first statement that has this line, without its
// operands, and drops every newer frame. Nothing is undone or run.
pub fn Machine.rewind(edit self, depth: Int, line: Int) fails InvalidRewind | Refusal {
  // A failure changes nothing.
  claim if fails { identical(self, old self) }

  // If there's such a frame and line, it's refused just if some frame is in the way, and then it
  // lists each one, with true reasons.
  claim if (old self).plan_rewind(depth, line) returns planned {
    if (old self).is_clear(planned) {
      succeeds
    } else {
      fails Refusal(refusal) and (old self).is_refusal_of(planned, :rewind, refusal)
    }
  } else {
    fails InvalidRewind
  }

  // The chosen frame is the newest, and runs that line next. The older ones haven't moved.
  claim if succeeds {
    @has_rewound(old self, depth, line) and @has_its_arguments(old self, depth)
  }

  claim if succeeds {
    every older in 0..depth { @has_stayed(old self, older) }
  }

  // The code is the same, and only the dropped frames' variables go away.
  claim identical(@routines, old @routines) and identical(@symbols, old @symbols)
  claim (@max_words, @last_key) == (old @max_words, old @last_key)
  claim if succeeds {
    every at: Location {
      if stays(at, depth) { @variable_at(at) == (old self).variable_at(at) }
    }
  }

  claim if succeeds { @has_kept_values(old self) and @has_safe_pointers(old self) }

  plan = @plan_rewind(depth, line)
  spec (before, original_plan) = (self, plan)
  proof @same_code_uses_no_key(plan)
  @attempt(plan, :rewind)

  // This is why the chosen frame is the newest, and is at its line.
  proof @rewinds_frame(before, original_plan, depth, line)
  proof @older_frames_stay(before, original_plan)
  proof @keeps_values_and_pointers(before, original_plan)
  proof @leaves_arguments(before, original_plan)
}

// Swaps a function and rewinds a frame, as one change that's judged by what it would leave. The
// frame can be any function's, and the line is in the code that it will have afterward.
pub fn Machine.swap_and_rewind(edit self, function: Function, depth: Int, line: Int)
    fails InvalidCode | InvalidRewind | Refusal {
  // It happens whole or not at all.
  claim if fails { identical(self, old self) }
  claim if succeeds {
    @has_installed(old self, function) and @has_rewound(old self, depth, line)
  }

  // If the request is valid, it's refused just if some frame is in the way, and then it lists each
  // one, with true reasons. Otherwise each frame that stays goes to the place that the rules give
  // it.
  claim if (old self).plan_both(function, depth, line) returns planned {
    (old self).has_matching_places(planned)
      and if (old self).is_clear(planned) {
        succeeds and every each, frame in old @frames {
          planned.place_of(each, frame)?.next == @frames.get(each)?.next
        }
      } else {
        fails Refusal(refusal) and (old self).is_refusal_of(planned, :swap, refusal)
      }
  } else {
    fails InvalidCode or fails InvalidRewind
  }

  // The rest is what `swap` claims, of the frames that stay.
  claim @word_count() <= max((old self).word_count(), @max_words)
  claim if succeeds {
    @has_freed_words(old self, function) and @has_safe_names(old self, function)
  }

  claim if succeeds {
    every older in 0..depth { @has_resumed(old self, function, older) }
  }

  claim if succeeds {
    every at: Location {
      if stays(at, depth) and (old self).is_kept_by(function, at) { @variable_at(at) is not none }
    }
  }

  claim if succeeds { @has_kept_values(old self) and @has_safe_pointers(old self) }
  claim if succeeds {
    every each, frame in @frames {
      if each == depth or @symbols.functions.get(function.name)?.index == frame.routine {
        @has_its_arguments(old self, each)
      }
    }
  }

  plan = @plan_both(function, depth, line)
  spec (before, original_plan) = (self, plan)
  @attempt(plan, :swap)
  proof @rewinds_frame(before, original_plan, depth, line)
  proof @resumes_frames(before, original_plan, function)
  proof @frees_words(before, original_plan, function)
  proof @leaves_safe_names(before, original_plan, function)
  proof @keeps_values_and_pointers(before, original_plan)
  proof @leaves_arguments(before, original_plan)
}

// A rewind alone swaps the frame's function for itself, which leaves each older frame as it is.
fn Machine.plan_rewind(self, depth: Int, line: Int) -> Plan fails InvalidRewind {
  claim if @routine_of(depth) is some(own) {
    if first_address_of(line, own) is none {
      fails :no_such_line(_, _)
    } else {
      succeeds and identical(result.routine, own)
    }
  } else {
    fails :no_such_frame(_)
  }

  claim if succeeds {
    @can_attempt(result)
      and @is_plan_to_rewind(result, depth, line)
      and @frames.get(depth)?.routine == result.index
  }

  index = @routine_at(depth)
  routine = @routines[index]
  @plan_change(index, routine, Rewind { depth, next: start_of_line(routine, line) })
}

fn Machine.plan_both(self, function: Function, depth: Int, line: Int) -> Plan
    fails InvalidCode | InvalidRewind {
  // Invalid code is reported first.
  claim if @symbols.index_of_replaced(function) returns replaced
      and @symbols.link(function) returns linked {
    if @routine_after(depth, replaced, linked) is some(future) {
      if first_address_of(line, future) is none {
        fails :no_such_line(_, _)
      } else {
        succeeds and result.index == replaced and identical(result.routine, linked)
      }
    } else {
      fails :no_such_frame(_)
    }
  } else {
    fails InvalidCode
  }

  claim if succeeds {
    @can_attempt(result) and @is_plan_to_rewind(result, depth, line)
  }

  index = @symbols.index_of_replaced(function)
  routine = @symbols.link(function)
  rewound = @routine_at(depth)
  next = start_of_line(if rewound == index { routine } else { @routines[rewound] }, line)
  @plan_change(index, routine, Rewind { depth, next })
}

fn Machine.routine_at(self, depth: Int) -> Size fails InvalidRewind {
  @frames.get(depth)?.routine else fail :no_such_frame(depth)
}

fn start_of_line(routine: Routine, line: Int) -> Size fails InvalidRewind {
  statement = routine.statements.first_where(span => span.line == line)
  statement?.start else fail :no_such_line(routine.name, line)
}

// A rewound frame of another function keeps all of its variables, so it can only lack an argument.
fn Machine.add_rewound_frame(
  self,
  plan: Plan,
  to_check: Map<Size, List<Text>>,
  edit blocked: List<BlockedFrame>,
) {
  proved require @is_planned(plan) and @are_to_check(plan, to_check)
  proved require @lists_blocked(plan, blocked, @end_of_swapped(plan))
  claim @lists_blocked(plan, blocked, plan.frame_count)

  depth = plan.rewind?.depth else return
  if @frames[depth].routine == plan.index { return }
  reasons = list_reasons(none, false, [], @missing_arguments(plan, depth, to_check), [], [])
  proof @reasons_decide(plan, depth, reasons)
  if not reasons.is_empty() { blocked.push(@blocked_frame(depth, reasons)) }
}

fn Machine.add_dropped_frames(
  self,
  plan: Plan,
  lost: Map<Size, List<Reason>>,
  edit blocked: List<BlockedFrame>,
) {
  proved require @is_planned(plan) and @lists_blocked(plan, blocked, plan.frame_count)
  proved require every depth in plan.frame_count..@frames.size {
    lost.has(depth) == @loses_a_target(plan, depth)
  }

  proved require every depth, reasons in lost { @are_lost_targets(plan, depth, reasons) }
  claim @lists_blocked(plan, blocked, @frames.size)

  for depth in plan.frame_count..@frames.size {
    invariant @lists_blocked(plan, blocked, depth)

    prove lost.has(depth) == @is_in_the_way(plan, depth)
    reasons = lost.get(depth) else continue
    prove reasons[0] is :loses_target(_, _, _)
    prove @are_reasons(plan, depth, reasons)
    blocked.push(@blocked_frame(depth, reasons))
  }
}

fn Plan.rewinds(self, depth: Size) -> Bool { @rewind?.depth == depth }

// Returns the size of memory without the dropped frames and the rewound frame's operands.
fn Machine.size_after_rewind(self, plan: Plan) -> Size {
  rewind = plan.rewind else return @memory.size
  frame = @frames[rewind.depth]
  frame.base + @routines[frame.routine].layout.size
}
