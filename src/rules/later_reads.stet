// README.md's rule for what a frame may read, for claims to use. None of this is compiled.

part of machine

spec fn Machine.reads_later(self, plan: Plan, routine: Int, next: Int, name: Str) -> Bool {
  future = @future_of(plan, routine) else return false
  is_name_read_later(name, future, next, @symbols.globals)
}

// Whether some path from here loads this name, or takes its address, before overwriting it.
spec fn is_name_read_later(name: Str, routine: Routine, from: Int, globals: Layout) -> Bool {
  if routine.layout.find(name) is some(local) { return is_read_later(routine.code, from, local) }
  globals.find(name) is some(global) and is_read_later(on_globals(routine.code), from, global)
}

// Code with the same paths, which does to its locals just what this code does to the globals.
spec fn on_globals(code: [Op]) -> [Op] {
  code.map(op => match op {
    :load_global(slot) => Op.load(slot)
    :store_global(slot) => :store(slot)
    :address_global(slot, size) => :address(slot, size)
    :load(_) | :address(_, _) => :push(0)
    :store(_) => :drop
    else => op
  })
}
