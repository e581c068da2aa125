// Sends a frame to a line that the user chooses, and drops the newer ones.

part of machine

// A rewind that names something that isn't there.
pub type InvalidRewind = no_such_frame(depth: Int) | no_such_line(function: Text, line: Int)

InvalidRewind is Shown {
  fn text(self) -> Text {
    match self {
      :no_such_frame(depth) => "there's no frame {depth}"
      :no_such_line(function, line) => "no statement of {function} has line {line}"
    }
  }
}

// Sends the frame at this depth to the start of the first statement that has this line, without its
// operands, and drops every newer frame. Nothing is undone or run.
pub fn Machine.rewind(edit self, depth: Int, line: Int) fails InvalidRewind | Refusal {
  // A failure changes nothing.
  claim if fails { identical(self, old self) }

  // If there's such a frame and line, it's refused just if some frame is in the way, and then it
  // lists each one, with true reasons.
  claim if (old self).plan_rewind(depth, line) returns planned {
    if (old self).is_clear(planned) {
      succeeds
    } else {
      fails Refusal(refusal) and (old self).is_refusal_of(planned, :rewind, refusal)
    }
  } else {
    fails InvalidRewind
  }

  // The chosen frame is the newest, and runs that line next. The older ones haven't moved.
  claim if succeeds {
    @has_rewound(old self, depth, line) and @has_its_arguments(old self, depth)
  }

  claim if succeeds {
    every older in 0..depth { @has_stayed(old self, older) }
  }

  // The code is the same, and only the dropped frames' variables go away.
  claim identical(@routines, old @routines) and identical(@symbols, old @symbols)
  claim (@max_words, @last_key) == (old @max_words, old @last_key)
  claim if succeeds {
    every at: Location {
      if stays(at, depth) { @variable_at(at) == (old self).variable_at(at) }
    }
  }

  claim if succeeds { @has_kept_values(old self) and @has_safe_pointers(old self) }

  plan = @plan_rewind(depth, line)
  spec (before, original_plan) = (self, plan)
  proof @same_code_uses_no_key(plan)
  @attempt(plan, :rewind)

  // This is why the chosen frame is the newest, and is at its line.
  proof @rewinds_frame(before, original_plan, depth, line)
  proof @older_frames_stay(before, original_plan)
  proof @keeps_values_and_pointers(before, original_plan)
  proof @leaves_arguments(before, original_plan)
}
