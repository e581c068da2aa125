// The terms in which `Machine.swap` makes its claims. None of this is compiled.

part of machine

// Whether this function's routine has its new code, and nothing else about the program has changed.
spec fn Machine.has_installed(self, before: Machine, function: Function) -> Bool {
  identical(@symbols, before.symbols)
    and (@max_words, @last_key, @answer) == (before.max_words, before.last_key, before.answer)
    and @routines.size == before.routines.size
    and @symbols.functions.get(function.name) is some(signature)
    and every index, routine in @routines {
      if index == signature.index {
        @symbols.has_linked(function, routine)
      } else {
        identical(routine, before.routines[index])
      }
    }
}

// Whether this frame is at a safe place in the new code, or if it's another function's, where it
// was.
spec fn Machine.has_resumed(self, before: Machine, function: Function, depth: Int) -> Bool {
  old_frame = before.frames.get(depth) else return false
  frame = @frames.get(depth) else return false
  old_routine = before.routines.get(old_frame.routine) else return false
  routine = @routines.get(frame.routine) else return false
  if frame.routine != old_frame.routine { return false }
  if @symbols.functions.get(function.name)?.index != frame.routine {
    return frame.next == old_frame.next
  }

  is_safe_place(old_routine, old_frame.next, routine, Place { next: frame.next })
    or is_safe_place(old_routine, old_frame.next, routine, Place {
      next: frame.next,
      restarts: true,
    })
}

// Where a word of a variable is, if there is such a word.
spec fn Machine.address_of(self, at: Location) -> Int? {
  variable = try @variable_at(at)
  base = if at.frame is some(depth) { (try @frames.get(depth)).base } else { 0 }
  if at.index < variable.size { base + variable.slot + at.index } else { none }
}

spec fn Machine.variable_at(self, at: Location) -> Placed? {
  depth = at.frame else return @symbols.globals.find(at.variable)
  (try @routines.get((try @frames.get(depth)).routine)).layout.find(at.variable)
}

// Whether this variable exists, and either isn't the function's or is declared by its new version.
spec fn Machine.is_kept_by(self, function: Function, at: Location) -> Bool {
  if @variable_at(at) is none { return false }
  depth = at.frame else return true
  @frames.get(depth)?.routine != @symbols.functions.get(function.name)?.index
    or function.parameters.has(at.variable)
    or function.locals.any(local => local.name == at.variable)
}

// If this word's variable is still there, then so is the word, and a number in it is the same.
spec fn Machine.has_kept(self, before: Machine, at: Location) -> Bool {
  if before.address_of(at) is some(from) and @variable_at(at) is not none {
    @address_of(at) is some(to)
      and before.memory.get(from) is some(old_cell)
      and @memory.get(to) is some(cell)
      and if old_cell.word is :number(_) { cell.word == old_cell.word }
  }
}

// If one word pointed at another, and both of their variables are still there, then it still does.
spec fn Machine.has_kept_pointer(
  self,
  before: Machine,
  holder: Location,
  target: Location,
) -> Bool {
  if before.points(holder, target)
      and @variable_at(holder) is not none
      and @variable_at(target) is not none {
    @points(holder, target)
  }
}

spec fn Machine.points(self, holder: Location, target: Location) -> Bool {
  @address_of(holder) is some(from)
    and @address_of(target) is some(to)
    and @memory.get(from) is some(cell)
    and @memory.get(to) is some(locked)
    and cell.word is :pointer(address, key)
    and address == to
    and key == locked.lock
}
