// Carries out a plan that no frame is in the way of. Nothing here can fail.

part of machine

fn Machine.carry_out(edit self, take plan: Plan) {
  proved require @suits(plan) and @has_safe_places(plan) and @can_use(plan)
  claim @has_carried_out(old self, old plan)

  spec before = self
  proof @frames_are_apart()
  proof @places_suit_frames(plan)
  proof @frames_grow(plan)

  if @gains_a_parameter(plan) { @has_gained_a_parameter = true }

  // Only the newest frame that stays can start a statement, because the others wait for calls. The
  // dropped frames' words go with its operands.
  @frames.truncate(plan.frame_count)
  if @frames.last() is some(newest) and plan.place(@frames.size - 1, newest).restarts {
    @memory.truncate(newest.base + @routines[newest.routine].layout.size)
  }

  plan.update_frames(edit @frames)
  uses_spare_key = plan.relocation.apply(edit @memory)
  if uses_spare_key { @last_key = plan.relocation.spare_key }
  @routines[plan.index] = plan.routine
  proof before.swap_keeps_locks(old plan, @memory, @frames, @routines)
  proof before.swap_keeps_keys(old plan, @memory, @frames, @routines, @last_key)
  proof before.swap_keeps_arguments(old plan, @memory)
}

// Adjusts the return addresses, and moves each base by the growth of the frames below it.
fn Plan.update_frames(self, edit frames: [Frame]) {
  proved require lists_frames_of(@depths, @index, frames)
  claim every depth, frame in old frames { @has_moved(depth, frame, frames[depth]) }

  growth = @relocation.new_size - @relocation.old_size
  var swapped = 0
  for depth in 0..frames.size {
    invariant swapped == count_below(@depths, depth)

    edit frame = frames[depth]
    frame.base += swapped * growth
    frame.next = @place(depth, frame).next
    if frame.routine == @index { swapped += 1 }
  }
}

fn Plan.place(self, depth: Size, frame: Frame) -> Place {
  @next_place(depth, frame) else panic("a plan has a place for every frame that stays")
}
