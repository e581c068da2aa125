// README.md's rules for names that change scope, for claims to use. None of this is compiled.

part of machine

// Whether no frame of this function may read a name that has changed scope before it stores to it,
// unless it goes on from the first instruction.
spec fn Machine.has_safe_names(self, before: Machine, function: Function) -> Bool {
  index = @symbols.functions.get(function.name)?.index else return false
  old_routine = before.routines.get(index) else return false
  routine = @routines.get(index) else return false
  every frame in @frames {
    every name: Text {
      if frame.routine == index
          and frame.next > 0
          and is_rescoped(name, old_routine, routine, @symbols.globals) {
        not is_name_read_later(name, routine, frame.next, @symbols.globals)
      }
    }
  }
}

spec fn Machine.misreads_a_name(self, plan: Plan, depth: Int) -> Bool {
  any name: Text { @misreads(plan, depth, name) }
}

// Whether this name changes scope, and this frame may read it from its new place.
spec fn Machine.misreads(self, plan: Plan, depth: Int, name: Str) -> Bool {
  frame = @frames.get(depth) else return false
  place = plan.place_of(depth, frame) else return false
  plan.swaps(depth, frame) and @is_rescoped_read(plan, place.next, name)
}

spec fn Machine.is_rescoped_read(self, plan: Plan, next: Int, name: Str) -> Bool {
  before = @routines.get(plan.index) else return false
  next > 0
    and is_rescoped(name, before, plan.routine, @symbols.globals)
    and not is_parameter(name, plan.routine)
    and @reads_later(plan, plan.index, next, name)
}

// Whether both versions' instructions use this name, and it's a global in just one of them.
spec fn is_rescoped(name: Str, before: Routine, after: Routine, globals: Layout) -> Bool {
  globals.find(name) is not none
    and (before.layout.find(name) is none) != (after.layout.find(name) is none)
    and is_name_used(name, before, globals)
    and is_name_used(name, after, globals)
}

spec fn is_name_used(name: Str, routine: Routine, globals: Layout) -> Bool {
  if routine.layout.find(name) is some(local) { return is_slot_used(local.slot, routine.code) }
  globals.find(name) is some(global) and is_slot_used(global.slot, on_globals(routine.code))
}

spec fn is_slot_used(slot: Int, code: [Op]) -> Bool {
  any op in code {
    op is :load(used) | :store(used) | :address(used, _) and used == slot
  }
}
