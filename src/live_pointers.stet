// Finds the live pointers that would lose their targets in a swap or a rewind.
//
// A pointer is live if the program could read it afterward. Those in globals and operands are, and
// so is one in a variable that its frame may go on to read, or that a live pointer points into.
//
// A word is *removed* if its whole variable goes, with an edit or with a dropped frame. It's *lost*
// if it's removed, or if its variable shrinks and ends before it.

part of machine

// For each frame that would lose a word that a live pointer points at, returns a reason for
// each such pointer.
fn Machine.lost_targets(self, plan: Plan) -> Map<Size, List<Reason>> {
  proved require @is_planned(plan)
  claim every depth: Size { result.has(depth) == @loses_a_target(plan, depth) }
  claim every depth, reasons in result { @are_lost_targets(plan, depth, reasons) }

  var lost = Map<Size, List<Reason>>()
  proof @relocation_loses_just_those(plan)
  loses_words = not plan.depths.is_empty() and plan.relocation.loses_a_word()
  if not loses_words and plan.frame_count == @frames.size { return lost }

  // It's much cheaper to find that no pointer loses its target than to find which are live.
  staying = @memory[..@start_of_dropped(plan)]
  if not staying.any(cell => @lost_target(cell.word, plan) is not none) { return lost }
  holders = @live_pointers(plan)
  for done, holder in holders {
    invariant every blocked, _ in lost { @loses_a_target(plan, blocked) }
    invariant every blocked, reasons in lost { @are_lost_targets(plan, blocked, reasons) }
    invariant every i in 0..done {
      every blocked in 0..@frames.size {
        if @points_at_lost(plan, holders[i], blocked) { lost.has(blocked) }
      }
    }

    target = @lost_target(@memory[holder].word, plan) else continue
    depth = @depth_at(target) else panic("no global is ever lost")
    at = @locate(target)
    index = if @removes(plan, target) { none } else { some(at.index) }
    prove @is_loss(plan, depth, at.variable, index)
    lost.get_or_insert(depth, []).push(:loses_target(at.variable, @holder(holder), index))
  }

  lost
}

fn Machine.lost_target(self, word: Word, plan: Plan) -> Size? {
  proved require @is_planned(plan)
  claim result
    == if word.target(@memory) is some(address) and @is_lost(plan, address) {
      some(address)
    } else {
      none
    }

  proof @relocation_loses_just_those(plan)
  target = try word.target(@memory)
  if target >= @start_of_dropped(plan) or plan.relocation.loses(target) { target } else { none }
}

// Whether this word is in a frame that's dropped, or in a variable that the edit removes. Pointers
// in a variable that only shrinks are judged as if it kept all of its words.
fn Machine.removes(self, plan: Plan, address: Size) -> Bool {
  proved require @is_planned(plan) and address < @memory.size
  claim result == @is_removed(plan, address)

  proof @relocation_loses_just_those(plan)
  if address >= @start_of_dropped(plan) { return true }
  proof @relocation_loses_word(plan, address)

  plan.relocation.loses(address) and plan.routine.layout.find(@locate(address).variable) is none
}

// Returns the addresses of the words that hold live pointers, in order.
fn Machine.live_pointers(self, plan: Plan) -> List<Size> {
  proved require @is_planned(plan)
  claim every holder in result { holder < @memory.size and @is_live(plan, holder) }
  claim every holder in 0..@memory.size {
    if @is_live(plan, holder) { result.has(holder) }
  }

  var behind_lock = Map<Int, List<Size>>(), live = List<Size>()
  var pending = @group_pointers(plan, edit behind_lock)
  while pending.pop() is some(holder) {
    invariant every each in pending { each < @memory.size and @is_live(plan, each) }
    invariant every each in live { each < @memory.size and @is_live(plan, each) }
    invariant every each in live {
      if @memory[each].word is :pointer(_, used) { not behind_lock.has(used) }
    }

    invariant @has_grouped(plan, @memory.size, live + pending, behind_lock)

    live.push(holder)
    proof @chain_goes_on(plan, holder)
    if @memory[holder].word is :pointer(_, key) and behind_lock.swap_remove(key) is some(reached) {
      pending.extend(reached)
    }
  }

  proof @chains_stay_in(live, plan)
  live.sort_by_int(holder => holder)
  live
}

// Returns the pointers that can be read directly, and files the others by the lock that's on them.
fn Machine.group_pointers(self, plan: Plan, edit behind_lock: Map<Int, List<Size>>) -> List<Size> {
  proved require @is_planned(plan) and behind_lock.is_empty()
  claim every holder in result { holder < @memory.size and @is_live(plan, holder) }
  claim @has_grouped(plan, @memory.size, result, behind_lock)

  var direct = List<Size>(), cache = @read_cache(plan)
  proof @relocation_loses_just_those(plan)
  for holder, cell in @memory[..@start_of_dropped(plan)] {
    invariant @has_grouped(plan, holder, direct, behind_lock)

    if cell.word.target(@memory) is none or @removes(plan, holder) { continue }
    if @may_read_directly(holder, plan, edit cache) {
      proof @chain_starts(plan, holder)
      direct.push(holder)
    } else if cell.lock != unlocked {
      behind_lock.get_or_insert(cell.lock, []).push(holder)
    }
  }

  direct
}

// Whether the program could read this word after the swap, without going through a pointer. A frame
// that has no place in the new code has no future to judge by, so it reads nothing.
fn Machine.may_read_directly(self, address: Size, plan: Plan, edit cache: ReadCache) -> Bool {
  proved require address < @memory.size and @agrees_with(cache, plan)
  claim result == @is_read_directly(plan, address)
  claim @agrees_with(cache, plan)

  depth = @depth_at(address) else return true
  prove @is_read_directly(plan, address) == @frame_reads(plan, depth, address)
  frame = @frames[depth]
  place = plan.next_place(depth, frame) else return false
  if @is_operand(depth, address) { return not place.restarts }

  name = @routines[frame.routine].layout.name_at(address - frame.base)
  @may_read(plan, Position { routine: frame.routine, next: place.next }, name, edit cache)
}

fn Machine.holder(self, address: Size) -> Holder {
  if @depth_at(address) is some(depth) and @is_operand(depth, address) { return :operand(depth) }
  :variable(@locate(address))
}

fn Machine.is_operand(self, depth: Size, address: Size) -> Bool {
  frame = @frames[depth]
  address >= frame.base + @routines[frame.routine].layout.size
}
