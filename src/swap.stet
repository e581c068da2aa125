// Swaps a function, with or without a rewind. Like a rewind alone, that takes three steps:
// plan.stet plans the change, judge.stet finds the frames that are in its way, and if there are
// none, carry_out.stet makes it. Only the last step can change the machine.

part of machine

// Replaces the function of the same name, in its active frames as well as in later calls. It has
// to take as many parameters as before, since its callers stay as they are.
pub fn Machine.swap(edit self, function: Function) fails InvalidCode | Refusal {
  // It happens whole or not at all, and never takes the machine past its limit.
  claim if fails { identical(self, old self) }
  claim @word_count() <= max((old self).word_count(), @max_words)
  claim if succeeds {
    @keeps_promises_of_swap(old self, function, rewound: none) and @frames.size == old @frames.size
  }

  // It's refused just if some frame is in the way, and then it lists each one, with true reasons.
  // Otherwise each frame goes to the place that the rules give it.
  // - Of the plan's partners, only what `is_alignment` says is proved.
  // - A plan is made for any code that links and suits its callers. Which code links is only
  //   tested.
  claim if (old self).plan_swap(function) returns planned {
    (old self).has_matching_places(planned)
      and planned.routine.name == function.name
      and if (old self).is_clear(planned) {
        succeeds and @has_planned_places(old self, planned)
      } else {
        fails Refusal(refusal) and (old self).is_refusal_of(planned, :swap, refusal)
      }
  } else {
    fails InvalidCode
  }

  // An edit is accepted if it fits, and only adds, grows or reorders variables, and adds statements
  // that are unlike the old ones. The one exception is a frame that may read a missing argument.
  claim if (old @symbols).link(function) returns routine {
    if (old self).is_extended_by(routine) {
      succeeds
        or ((old self).plan_swap(function) returns planned
          and not (old self).has_all_arguments(planned))
    }
  }

  plan = @plan_swap(function)
  spec (before, original_plan) = (self, plan)
  proof @extension_is_clear(plan)
  @attempt(plan, :swap)
  proof @swap_keeps_promises(before, original_plan, function)
}

// Swaps a function and rewinds a frame, as one change that's judged by what it would leave. The
// frame can be any function's, and the line is in the code that it will have afterward.
pub fn Machine.swap_and_rewind(edit self, function: Function, depth: Int, line: Int)
    fails InvalidCode | InvalidRewind | Refusal {
  // It happens whole or not at all, and never takes the machine past its limit.
  claim if fails { identical(self, old self) }
  claim @word_count() <= max((old self).word_count(), @max_words)
  claim if succeeds {
    @keeps_promises_of_swap(old self, function, rewound: depth)
      and @has_rewound(old self, depth, line)
  }

  // If the request is valid, it's refused or carried out by the same rules as a swap alone.
  claim if (old self).plan_both(function, depth, line) returns planned {
    (old self).has_matching_places(planned)
      and if (old self).is_clear(planned) {
        succeeds and @has_planned_places(old self, planned)
      } else {
        fails Refusal(refusal) and (old self).is_refusal_of(planned, :swap, refusal)
      }
  } else {
    fails InvalidCode or fails InvalidRewind
  }

  plan = @plan_both(function, depth, line)
  spec (before, original_plan) = (self, plan)
  @attempt(plan, :swap)
  proof @rewinds_frame(before, original_plan, depth, line)
  proof @swap_keeps_promises(before, original_plan, function)
}

// Carries out the plan, unless some frame is in the way.
fn Machine.attempt(edit self, take plan: Plan, change: Change) fails Refusal {
  proved require @can_attempt(plan)
  claim if (old self).is_clear(old plan) {
    succeeds and @has_swapped(old self, old plan)
  } else {
    identical(self, old self)
      and fails Refusal(refusal)
      and (old self).is_refusal_of(old plan, change, refusal)
  }

  claim @word_count() <= max((old self).word_count(), @max_words)

  frames = @blocked_frames(plan)
  if not frames.is_empty() { fail Refusal { function: plan.routine.name, frames, change } }
  proof @clear_plan_suits(plan)
  @carry_out(plan)
}
