// The terms in which a swap makes its claims, with or without a rewind. None of this is compiled.

part of machine

// What every swap that succeeds promises of the code, the globals and the frames that stay.
spec fn Machine.keeps_promises_of_swap(
  self,
  before: Machine,
  function: Function,
  rewound: Int?,
) -> Bool {
  @has_installed(before, function)
    and @has_freed_words(before, function)
    and @has_declared_variables(before, function)
    and @has_kept_values(before)
    and @has_safe_pointers(before)
    and @has_safe_names(before, function)
    and every depth, frame in @frames {
      is_swapped = @symbols.functions.get(function.name)?.index == frame.routine
      (depth == rewound or @has_resumed(before, function, depth))
        and if is_swapped or depth == rewound { @has_its_arguments(before, depth) }
    }
}

// Whether just the frames that the plan keeps are there, each at the place that it gives them.
spec fn Machine.has_planned_places(self, before: Machine, plan: Plan) -> Bool {
  every depth, frame in before.frames {
    plan.place_of(depth, frame)?.next == @frames.get(depth)?.next
  }
}

// Whether this function's routine has its new code, and nothing else about the program has changed.
spec fn Machine.has_installed(self, before: Machine, function: Function) -> Bool {
  identical(@symbols, before.symbols)
    and (@max_words, @answer) == (before.max_words, before.answer)
    and @last_key >= before.last_key
    and @routines.size == before.routines.size
    and @symbols.functions.get(function.name) is some(signature)
    and every index, routine in @routines {
      if index == signature.index {
        @symbols.has_linked(function, routine)
      } else {
        identical(routine, before.routines[index])
      }
    }
}

// Whether the words that count toward `max_words` have changed by just as many as each of this
// function's frames has gained or given up, apart from dropped frames and the newest one's
// operands.
spec fn Machine.has_freed_words(self, before: Machine, function: Function) -> Bool {
  index = @symbols.functions.get(function.name)?.index else return false
  old_size = before.routines.get(index)?.layout.size else return false
  new_size = @routines.get(index)?.layout.size else return false
  newest = @frames.size - 1
  if 0 <= newest < before.frames.size {
    growth = (new_size - old_size) * count_frames(index, before.frames[..@frames.size])
    @word_count()
      == before.end_of_variables(newest) + growth + @operand_count(newest) + @frames.size
  }
}

// Whether a variable has only gone if its frame is dropped, or the new code doesn't declare it.
spec fn Machine.has_declared_variables(self, before: Machine, function: Function) -> Bool {
  every at: Location {
    if stays(at, @frames.size - 1) and before.is_kept_by(function, at) {
      @variable_at(at) is not none
    }
  }
}

// Whether the variables that are still there have only lost zeros, their other words have the same
// numbers and the same targets, and the new words are blank.
spec fn Machine.has_kept_values(self, before: Machine) -> Bool {
  (every at: Location { @has_kept(before, at) and @is_blank_if_new(before, at) })
    and every holder: Location {
      every target: Location { @has_kept_pointer(before, holder, target) }
    }
}

// Whether each pointer that may still be read has its target, and each whose target is gone
// dangles.
spec fn Machine.has_safe_pointers(self, before: Machine) -> Bool {
  every holder: Location {
    @dangles_if_orphaned(before, holder) and every target: Location {
      if before.points(holder, target) and @is_needed(holder) { @points(holder, target) }
    }
  }
}

// Whether each parameter that this frame may read is one that it had a value for.
spec fn Machine.has_its_arguments(self, before: Machine, depth: Int) -> Bool {
  every at: Location {
    if at.frame == depth and @is_parameter_at(at) and @is_needed(at) {
      before.variable_at(at) is not none and before.word_at(at) != Word.no_argument
    }
  }
}

// Whether this frame is at a safe place in the new code, or where it was if it's another
// function's. It has its operands too, unless it starts its statement again.
spec fn Machine.has_resumed(self, before: Machine, function: Function, depth: Int) -> Bool {
  old_frame = before.frames.get(depth) else return false
  frame = @frames.get(depth) else return false
  old_routine = before.routines.get(old_frame.routine) else return false
  routine = @routines.get(frame.routine) else return false
  if frame.routine != old_frame.routine { return false }
  keeps_operands = @has_kept_operands(before, depth)
  if @symbols.functions.get(function.name)?.index != frame.routine {
    return frame.next == old_frame.next and keeps_operands
  }

  if not skips_nothing(old_routine, old_frame.next, routine, frame.next) { return false }
  (onward, again) = (Place { next: frame.next }, Place { next: frame.next, restarts: true })
  (is_safe_place(old_routine, old_frame.next, routine, onward) and keeps_operands)
    or (is_safe_place(old_routine, old_frame.next, routine, again) and @operand_count(depth) == 0)
}

spec fn Machine.has_kept_operands(self, before: Machine, depth: Int) -> Bool {
  opaque

  @operand_count(depth) == before.operand_count(depth) and every i in 0..@operand_count(depth) {
    @has_same_value(before, before.end_of_variables(depth) + i, @end_of_variables(depth) + i)
  }
}

spec fn Machine.operand_count(self, depth: Int) -> Int {
  @start_of(depth + 1) - @end_of_variables(depth)
}

// Whether the word at `to` has the number or the target that the one at `from` had, or dangles as
// it did.
spec fn Machine.has_same_value(self, before: Machine, from: Int, to: Int) -> Bool {
  opaque

  old_cell = before.memory.get(from) else return false
  if old_cell.word is not :pointer(_, _) { return @memory.get(to)?.word == old_cell.word }
  (@memory.get(to)?.word is some(:pointer(_, _)))
    and (@target_of(to) is none) == (before.target_of(from) is none)
    and every target: Location {
      if before.points_from(from, target) { @points_from(to, target) }
    }
}

// Whether this is a global, or a variable that its frame may go on to read.
spec fn Machine.is_needed(self, at: Location) -> Bool {
  variable = @variable_at(at) else return false
  depth = at.frame else return true
  frame = @frames.get(depth) else return false
  @routines.get(frame.routine) is some(routine)
    and is_read_later(routine.code, frame.next, variable)
}

// Where a word of a variable is, if there is such a word.
spec fn Machine.address_of(self, at: Location) -> Int? {
  variable = try @variable_at(at)
  base = if at.frame is some(depth) { (try @frames.get(depth)).base } else { 0 }
  if at.index < variable.size { base + variable.slot + at.index } else { none }
}

spec fn Machine.word_at(self, at: Location) -> Word? { @memory.get(try @address_of(at))?.word }

spec fn Machine.is_parameter_at(self, at: Location) -> Bool {
  at.frame is some(depth)
    and @frames.get(depth) is some(frame)
    and @routines.get(frame.routine) is some(routine)
    and is_parameter(at.variable, routine)
}

// What's in a word that has never been given a value. Either of these is shown as 0.
spec fn Machine.blank_at(self, at: Location) -> Word {
  if @is_parameter_at(at) { :no_argument } else { :number(0) }
}

spec fn Machine.variable_at(self, at: Location) -> Placed? {
  depth = at.frame else return @symbols.globals.find(at.variable)
  (try @routines.get((try @frames.get(depth)).routine)).layout.find(at.variable)
}

// Whether this variable exists, and either isn't the function's or is declared by its new version.
spec fn Machine.is_kept_by(self, function: Function, at: Location) -> Bool {
  if @variable_at(at) is none { return false }
  depth = at.frame else return true
  @frames.get(depth)?.routine != @symbols.functions.get(function.name)?.index
    or function.parameters.has(at.variable)
    or function.locals.any(local => local.name == at.variable)
}

// If this word's variable is still there, then so is the word, unless it was 0 and is past the new
// end. A number in it is the same. One that had no argument still has none, unless it has stopped
// being a parameter.
spec fn Machine.has_kept(self, before: Machine, at: Location) -> Bool {
  if before.address_of(at) is some(from) and @variable_at(at) is not none {
    to = @address_of(at) else return before.word_at(at) == Word.number(0)
    before.memory.get(from) is some(old_cell)
      and @memory.get(to) is some(cell)
      and (if old_cell.word is :number(_) { cell.word == old_cell.word })
      and if old_cell.word is :no_argument {
        cell.word == if before.is_parameter_at(at) { @blank_at(at) } else { old_cell.word }
      }
  }
}

spec fn Machine.is_blank_if_new(self, before: Machine, at: Location) -> Bool {
  if before.address_of(at) is none and @address_of(at) is some(address) {
    @memory.get(address)?.word == @blank_at(at)
  }
}

// If one word pointed at another, and its variable and the other word are still there, then it
// still does.
spec fn Machine.has_kept_pointer(
  self,
  before: Machine,
  holder: Location,
  target: Location,
) -> Bool {
  if before.points(holder, target)
      and @variable_at(holder) is not none
      and @address_of(target) is not none {
    @points(holder, target)
  }
}

// If a kept word had a pointer that dangled, or whose target is now gone, then it dangles.
spec fn Machine.dangles_if_orphaned(self, before: Machine, holder: Location) -> Bool {
  opaque

  from = before.address_of(holder) else return true
  to = @address_of(holder) else return true
  is_orphaned = before.target_of(from) is none or any target: Location {
    before.points_from(from, target) and @address_of(target) is none
  }

  if before.memory.get(from)?.word is some(:pointer(_, _)) and is_orphaned {
    @memory.get(to)?.word is some(:pointer(_, _)) and @target_of(to) is none
  }
}

spec fn Machine.points(self, holder: Location, target: Location) -> Bool {
  @address_of(holder) is some(from) and @points_from(from, target)
}

spec fn Machine.points_from(self, holder: Int, target: Location) -> Bool {
  @address_of(target) is some(to) and @target_of(holder) == to
}
