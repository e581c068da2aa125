// Finds the live pointers that would lose their targets in a swap.
//
// A pointer is live if the program could read it afterward. Those in globals and operands are, and
// so is one in a variable that its frame may go on to read, or that a live pointer points into.

part of machine

// What `may_read` answered, by a routine's index, an address in it and a variable's index.
type ReadCache = Map<(Size, Size, Size), Bool>

// Objects to each frame that would lose a variable that a live pointer points at.
fn Machine.check_pointers(self, plan: Plan, edit objections: Objections) {
  if plan.depths.is_empty() or not plan.relocation.removes_a_variable() { return }

  // It's much cheaper to find that no pointer loses its target than to find which are live.
  if not @memory.any(cell => @lost_target(cell.word, plan) is not none) { return }
  for holder in @live_pointers(plan) {
    location = @locate(@lost_target(@memory[holder].word, plan) else continue)
    depth = location.frame else panic("no global is ever removed")
    objections.get_or_insert(depth, []).push(:loses_target(location.variable, @holder(holder)))
  }
}

fn Machine.lost_target(self, word: Word, plan: Plan) -> Size? {
  target = try word.target(@memory)
  if plan.relocation.new_address(target) is none { target } else { none }
}

// Returns the addresses of the words that hold live pointers, in order.
fn Machine.live_pointers(self, plan: Plan) -> List<Size> {
  var pending = List<Size>(), behind_lock = Map<Int, List<Size>>(), cache = ReadCache()
  for holder, cell in @memory {
    if cell.word.target(@memory) is none or plan.relocation.new_address(holder) is none { continue }
    if @may_read_directly(holder, plan, edit cache) {
      pending.push(holder)
    } else if cell.lock != unlocked {
      behind_lock.get_or_insert(cell.lock, []).push(holder)
    }
  }

  var live = List<Size>()
  while pending.pop() is some(holder) {
    live.push(holder)
    if @memory[holder].word is :pointer(_, key) and behind_lock.swap_remove(key) is some(reached) {
      pending.extend(reached)
    }
  }

  live.sort_by_int(holder => holder)
  live
}

// Whether the program could read this word after the swap, without going through a pointer. A frame
// that has no place in the new code has no future to judge by, so it reads nothing.
fn Machine.may_read_directly(self, address: Size, plan: Plan, edit cache: ReadCache) -> Bool {
  depth = @depth_at(address) else return true
  frame = @frames[depth]
  is_swapped = frame.routine == plan.index
  place = if is_swapped {
    plan.places.get(frame.next) else return false
  } else {
    Place { next: frame.next }
  }

  if @is_operand(depth, address) { return not place.restarts }

  routine = @routines[frame.routine]
  index = routine.layout.index_at(address - frame.base)
  cache.get_or_insert_by((frame.routine, place.next, index), () => {
    future = if is_swapped { plan.routine } else { routine }
    variable = future.layout.find(routine.layout.variables[index].name) else panic("it's kept")
    may_read(future.code, place.next, variable)
  })
}

fn Machine.holder(self, address: Size) -> Holder {
  if @depth_at(address) is some(depth) and @is_operand(depth, address) { return :operand(depth) }
  :variable(@locate(address))
}

fn Machine.is_operand(self, depth: Size, address: Size) -> Bool {
  frame = @frames[depth]
  address >= frame.base + @routines[frame.routine].layout.size
}
