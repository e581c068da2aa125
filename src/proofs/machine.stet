// Terms and lemmas for the proof that a machine's frames are always in good order.

part of machine

// Where a frame starts. After the last frame comes the end of memory.
spec fn Machine.start_of(self, depth: Int) -> Int { @frames.get(depth)?.base else @memory.size }

// A frame that waits for a call is one operand short, until it gets the result.
spec fn Machine.is_sound(self, depth: Int) -> Bool {
  frame = @frames.get(depth) else return false
  routine = @routines.get(frame.routine) else return false
  is_waiting = depth < @frames.size - 1
  operands = @start_of(depth + 1) - frame.base - routine.layout.size
  routine.can_pause_at(frame.next)
    and operands >= 0
    and operands == operands_at(routine.code, frame.next) - Int(is_waiting)
    and if is_waiting { routine.code.get(frame.next - 1) is some(:call(_, _)) }
}

// The globals and then each frame's variables come in order, and all are in memory.
spec fn Machine.is_laid_out(self) -> Bool {
  @symbols.globals.size <= @memory.size
    and every depth in 0..@frames.size { @is_placed(depth, @memory.size) }
}

spec fn Machine.is_placed(self, depth: Int, end: Int) -> Bool {
  0 <= depth < @frames.size
    and @frames[depth].routine < @routines.size
    and @symbols.globals.size <= @frames[depth].base
    and @end_of_variables(depth) <= end
    and every older in 0..depth { @end_of_variables(older) <= @frames[depth].base }
}

spec fn Machine.end_of_variables(self, depth: Int) -> Int {
  frame = @frames.get(depth) else return 0
  frame.base + (@routines.get(frame.routine)?.layout.size else 0)
}

proof fn Machine.frames_are_apart(self) {
  claim @is_laid_out()

  @frames_are_in_order()
}

proof fn Machine.frames_are_in_order(self) {
  claim every depth in 0..=@frames.size {
    every older in 0..=depth { @start_of(older) <= @start_of(depth) }
  }
}
