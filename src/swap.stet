// Swaps a function, with or without a rewind. Like a rewind alone, that takes three steps:
// plan.stet plans the change, judge.stet finds the frames that are in its way, and if there are
// none, carry_out.stet makes it. Only the last step can change the machine.

part of machine

// Replaces the function of the same name, in its active frames as well as in later calls. It has
// to take as many parameters as before, since its callers stay as they are.
pub fn Machine.swap(edit self, function: Function) fails InvalidCode | Refusal {
  // A refusal changes nothing.
  claim if fails { identical(self, old self) }

  // It's refused just if some frame is in the way, and then it lists each one, with true reasons.
  // Otherwise each frame goes to the place that the rules give it.
  // - Of the plan's partners, only what `is_alignment` says is proved.
  // - A plan is made for any code that links and suits its callers. Which code links is only
  //   tested.
  claim if (old self).plan_swap(function) returns planned {
    (old self).has_matching_places(planned)
      and if (old self).is_clear(planned) {
        succeeds and every depth, frame in old @frames {
          planned.place_of(depth, frame)?.next == @frames.get(depth)?.next
        }
      } else {
        fails Refusal(refusal)
          and refusal.function == function.name
          and refusal.change == :swap
          and (old self).lists_blocked(planned, refusal.frames, old @frames.size)
      }
  } else {
    fails InvalidCode
  }

  // An edit is accepted if it fits, and only adds, grows or reorders variables, and adds statements
  // that are unlike the old ones. The one exception is a frame that may read a missing argument.
  claim if (old @symbols).link(function) returns routine {
    if (old self).is_extended_by(routine) {
      succeeds
        or ((old self).plan_swap(function) returns planned
          and not (old self).has_all_arguments(planned))
    }
  }

  // It never takes the machine past its limit.
  claim @word_count() <= max((old self).word_count(), @max_words)

  // Every word that a frame gives up is free for later calls.
  claim if succeeds { @has_freed_words(old self, function) }

  // The function has its new code, and the others keep theirs.
  claim if succeeds { @has_installed(old self, function) }

  // Every frame goes on from a place that matches where it was, with the operands that it needs
  // there.
  claim if succeeds {
    @frames.size == old @frames.size
      and every depth in 0..@frames.size { @has_resumed(old self, function, depth) }
  }

  // A variable only goes away if the new code doesn't declare it.
  claim if succeeds {
    every at: Location {
      if (old self).is_kept_by(function, at) { @variable_at(at) is not none }
    }
  }

  // The variables that stay only lose zeros. Their other words have the same numbers and the same
  // targets.
  claim if succeeds {
    every at: Location { @has_kept(old self, at) }
  }

  claim if succeeds {
    every holder: Location {
      every target: Location { @has_kept_pointer(old self, holder, target) }
    }
  }

  // A new parameter has no argument. A new local is 0, and so are the words that an array gains.
  claim if succeeds {
    every at: Location { @is_blank_if_new(old self, at) }
  }

  // No frame can read a parameter that it didn't have, or had no argument for, before it has
  // stored to it.
  claim if succeeds {
    every at: Location {
      if @is_parameter_of(function, at) and @is_needed(at) {
        (old self).variable_at(at) is not none and (old self).word_at(at) != Word.no_argument
      }
    }
  }

  // Nor can it read a name that has changed scope, except from the function's first instruction.
  claim if succeeds { @has_safe_names(old self, function) }

  // A pointer keeps its target if it's in a global, or in a variable that may still be read.
  claim if succeeds {
    every holder: Location {
      every target: Location {
        if (old self).points(holder, target) and @is_needed(holder) { @points(holder, target) }
      }
    }
  }

  // No pointer ever comes to point at something else.
  claim if succeeds {
    every holder: Location { @dangles_if_orphaned(old self, holder) }
  }

  plan = @plan_swap(function)
  spec (before, original_plan) = (self, plan)
  proof @extension_is_clear(plan)
  @attempt(plan, :swap)
  proof @keeps_variables(before, original_plan)
  proof @clears_new_words(before, original_plan)
  proof @leaves_orphans_dangling(before, original_plan)
  proof @keeps_needed_targets(before, original_plan)
  proof @resumes_frames(before, original_plan, function)
  proof @frees_words(before, original_plan, function)
  proof @leaves_safe_names(before, original_plan, function)

  // Without this step, the proof takes a long search.
  proof @leaves_arguments(before, original_plan)
}

// Swaps a function and rewinds a frame, as one change that's judged by what it would leave. The
// frame can be any function's, and the line is in the code that it will have afterward.
pub fn Machine.swap_and_rewind(edit self, function: Function, depth: Int, line: Int)
    fails InvalidCode | InvalidRewind | Refusal {
  // It happens whole or not at all.
  claim if fails { identical(self, old self) }
  claim if succeeds {
    @has_installed(old self, function) and @has_rewound(old self, depth, line)
  }

  // If the request is valid, it's refused just if some frame is in the way, and then it lists each
  // one, with true reasons. Otherwise each frame that stays goes to the place that the rules give
  // it.
  claim if (old self).plan_both(function, depth, line) returns planned {
    (old self).has_matching_places(planned)
      and if (old self).is_clear(planned) {
        succeeds and every each, frame in old @frames {
          planned.place_of(each, frame)?.next == @frames.get(each)?.next
        }
      } else {
        fails Refusal(refusal) and (old self).is_refusal_of(planned, :swap, refusal)
      }
  } else {
    fails InvalidCode or fails InvalidRewind
  }

  // The rest is what `swap` claims, of the frames that stay.
  claim @word_count() <= max((old self).word_count(), @max_words)
  claim if succeeds {
    @has_freed_words(old self, function) and @has_safe_names(old self, function)
  }

  claim if succeeds {
    every older in 0..depth { @has_resumed(old self, function, older) }
  }

  claim if succeeds {
    every at: Location {
      if stays(at, depth) and (old self).is_kept_by(function, at) { @variable_at(at) is not none }
    }
  }

  claim if succeeds { @has_kept_values(old self) and @has_safe_pointers(old self) }
  claim if succeeds {
    every each, frame in @frames {
      if each == depth or @symbols.functions.get(function.name)?.index == frame.routine {
        @has_its_arguments(old self, each)
      }
    }
  }

  plan = @plan_both(function, depth, line)
  spec (before, original_plan) = (self, plan)
  @attempt(plan, :swap)
  proof @rewinds_frame(before, original_plan, depth, line)
  proof @resumes_frames(before, original_plan, function)
  proof @frees_words(before, original_plan, function)
  proof @leaves_safe_names(before, original_plan, function)
  proof @keeps_values_and_pointers(before, original_plan)
  proof @leaves_arguments(before, original_plan)
}

// Carries out the plan, unless some frame is in the way.
fn Machine.attempt(edit self, take plan: Plan, change: Change) fails Refusal {
  proved require @can_attempt(plan)
  claim if (old self).is_clear(old plan) {
    succeeds and @has_swapped(old self, old plan)
  } else {
    identical(self, old self)
      and fails Refusal(refusal)
      and (old self).is_refusal_of(old plan, change, refusal)
  }

  claim @word_count() <= max((old self).word_count(), @max_words)

  frames = @blocked_frames(plan)
  if not frames.is_empty() { fail Refusal { function: plan.routine.name, frames, change } }
  proof @clear_plan_suits(plan)
  @carry_out(plan)
}
