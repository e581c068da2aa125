// Finds the frames in which a variable that shrinks would lose something other than zeros.

part of machine

// Returns the words that each variable loses from its end, in the old layout's order.
fn lost_tails(before: Layout, after: Layout) -> List<Placed> {
  claim are_tails(result, before, after)

  before.variables.filter_map(variable => {
    kept = (try after.find(variable.name)).size
    if kept >= variable.size { return none }
    Placed { name: variable.name, slot: variable.slot + kept, size: variable.size - kept }
  })
}

// Returns the names of the variables whose tails aren't all 0 in this frame, in order.
fn Machine.lost_values(self, plan: Plan, depth: Size, tails: [Placed]) -> List<Text> {
  proved require @has_tails(plan, tails) and plan.depths.has(depth)
  claim every name: Text { result.has(name) == @loses_value(plan, depth, name) }

  proof @tails_decide(plan, depth, tails)
  tails.filter(tail => @has_data_in(depth, tail)).map(tail => tail.name)
}

fn Machine.some_frame_loses_a_value(self, plan: Plan, tails: [Placed]) -> Bool {
  proved require @has_tails(plan, tails)
  claim result == any depth in plan.depths { @loses_a_value(plan, depth) }

  prove every depth in plan.depths {
    @loses_a_value(plan, depth) == any tail in tails { @is_in_use(depth, tail) }
  } by {
    @tails_decide(plan, depth, tails)
  }

  not tails.is_empty() and plan.depths.any(depth => tails.any(tail => @has_data_in(depth, tail)))
}

fn Machine.has_data_in(self, depth: Size, tail: Placed) -> Bool {
  claim result == @is_in_use(depth, tail)

  start = @frames[depth].base + tail.slot
  @memory[start..start + tail.size].any(cell => cell.word is not :number(0))
}
