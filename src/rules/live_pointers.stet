// README.md's rules for which pointers are live, for claims to use. None of this is compiled. All
// the addresses are those from before the swap.

part of machine

spec fn Machine.loses_a_target(self, plan: Plan, depth: Int) -> Bool {
  any holder in 0..@memory.size {
    @is_live(plan, holder) and @points_at_lost(plan, holder, depth)
  }
}

// Whether a live pointer points into this variable, and either there's no index and the variable
// goes, or it stays and the pointer is at that word, which it loses.
spec fn Machine.is_loss(self, plan: Plan, depth: Int, name: Str, index: Size?) -> Bool {
  opaque

  any holder in 0..@memory.size {
    @is_live(plan, holder)
      and @target_of(holder) is some(target)
      and @is_lost_from(plan, depth, target)
      and @owner(depth, target) is some(variable)
      and variable.name == name
      and (index is none) == @is_removed_from(plan, depth, target)
      and if index is some(word) { target == @start_of(depth) + variable.slot + word }
  }
}

spec fn Machine.points_at_lost(self, plan: Plan, holder: Int, depth: Int) -> Bool {
  @target_of(holder) is some(target) and @is_lost_from(plan, depth, target)
}

spec fn Machine.is_lost_from(self, plan: Plan, depth: Int, address: Int) -> Bool {
  @is_removed_from(plan, depth, address) or @is_cut_from(plan, depth, address)
}

// Whether this word is in one of this frame's variables, and past the end that the new code gives
// it.
spec fn Machine.is_cut_from(self, plan: Plan, depth: Int, address: Int) -> Bool {
  @is_in_frame(depth, address)
    and @frames.get(depth)?.routine == plan.index
    and @owner(depth, address) is some(variable)
    and plan.routine.layout.find(variable.name) is some(successor)
    and address - @start_of(depth) - variable.slot >= successor.size
}

spec fn Machine.is_removed_from(self, plan: Plan, depth: Int, address: Int) -> Bool {
  @is_in_frame(depth, address) and (plan.drops(depth) or @is_undeclared(plan, depth, address))
}

// Whether this word is in one of this frame's variables that the new code doesn't declare.
spec fn Machine.is_undeclared(self, plan: Plan, depth: Int, address: Int) -> Bool {
  @frames.get(depth)?.routine == plan.index
    and @owner(depth, address) is some(variable)
    and plan.routine.layout.find(variable.name) is none
}

// Whether the pointer in this word can be read directly, or through a chain of other pointers.
spec fn Machine.is_live(self, plan: Plan, holder: Int) -> Bool {
  opaque

  any chain: Chain { @is_chain(plan, chain, holder) }
}

spec data Chain { holders: List<Int> }

spec fn Machine.is_chain(self, plan: Plan, chain: Chain, last: Int) -> Bool {
  holders = chain.holders
  holders.last() == last and every i, holder in holders {
    @carries_pointer(plan, holder)
      and if i == 0 { @is_read_directly(plan, holder) } else { @opens(holders[i - 1], holder) }
  }
}

// Whether this word's variable outlasts the swap, and it has a pointer that doesn't dangle.
spec fn Machine.carries_pointer(self, plan: Plan, holder: Int) -> Bool {
  @target_of(holder) is not none and not @is_removed(plan, holder)
}

spec fn Machine.is_removed(self, plan: Plan, address: Int) -> Bool {
  any depth in 0..@frames.size { @is_removed_from(plan, depth, address) }
}

// Whether `offset` could move the pointer in one word to the other word.
spec fn Machine.opens(self, holder: Int, address: Int) -> Bool {
  @memory.get(holder)?.word is some(:pointer(_, key))
    and key != unlocked
    and @memory.get(address)?.lock == key
}

spec fn Machine.is_read_directly(self, plan: Plan, address: Int) -> Bool {
  opaque

  address < @symbols.globals.size or any depth in 0..@frames.size {
    @is_in_frame(depth, address) and @frame_reads(plan, depth, address)
  }
}

spec fn Machine.frame_reads(self, plan: Plan, depth: Int, address: Int) -> Bool {
  frame = @frames.get(depth) else return false
  place = plan.place_of(depth, frame) else return false
  variable = @owner(depth, address) else return not place.restarts  // It's an operand.
  @reads_later(plan, frame.routine, place.next, variable.name)
}

spec fn Machine.target_of(self, holder: Int) -> Int? {
  cell = try @memory.get(holder)
  if cell.word is :pointer(target, key) and @memory.get(target)?.lock == key {
    Int(target)
  } else {
    none
  }
}

spec fn Machine.is_in_frame(self, depth: Int, address: Int) -> Bool {
  0 <= depth < @frames.size and @start_of(depth) <= address < @start_of(depth + 1)
}

// The variable of this frame that has this word.
spec fn Machine.owner(self, depth: Int, address: Int) -> Placed? {
  frame = try @frames.get(depth)
  (try @routines.get(frame.routine)).layout.owner(address - frame.base)
}
