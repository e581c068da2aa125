// Terms and lemmas for the proof that a shrink is refused just if it would lose more than zeros.

part of machine

spec fn are_tails(tails: [Placed], before: Layout, after: Layout) -> Bool {
  (every tail in tails { tail_of(tail.name, before, after) == tail })
    and every variable in before.variables {
      if tail_of(variable.name, before, after) is some(tail) { tails.has(tail) }
    }
}

spec fn tail_of(name: Str, before: Layout, after: Layout) -> Placed? {
  variable = try before.find(name)
  kept = (try after.find(name)).size
  if kept >= variable.size { return none }
  Placed { name: variable.name, slot: variable.slot + kept, size: variable.size - kept }
}

spec fn Machine.has_tails(self, plan: Plan, tails: [Placed]) -> Bool {
  @is_planned(plan) and are_tails(tails, @routines[plan.index].layout, plan.routine.layout)
}

spec fn Machine.is_in_use(self, depth: Int, tail: Placed) -> Bool {
  opaque

  start = @start_of(depth) + tail.slot
  any address in start..start + tail.size { @memory.get(address)?.word != Word.number(0) }
}

proof fn Machine.tails_decide(self, plan: Plan, depth: Int, tails: [Placed]) {
  require @has_tails(plan, tails), any each in plan.depths { each == depth }
  claim every name: Text {
    @loses_value(plan, depth, name)
      == any tail in tails { tail.name == name and @is_in_use(depth, tail) }
  } by {
    if tail_of(name, @routines[plan.index].layout, plan.routine.layout) is some(own) {
      prove tails.has(own) and @loses_value(plan, depth, name) == @is_in_use(depth, own)
    }
  }
}
