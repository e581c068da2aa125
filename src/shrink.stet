// Finds the frames in which a variable that shrinks would lose something other than zeros.

part of machine

// Returns the words that each variable loses from its end, in the old layout's order.
fn lost_tails(before: Layout, after: Layout) -> List<Placed> {
  before.variables.filter_map(variable => {
    kept = (try after.find(variable.name)).size
    if kept >= variable.size { return none }
    Placed { name: variable.name, slot: variable.slot + kept, size: variable.size - kept }
  })
}

// Returns the names of the variables whose tails aren't all 0 in this frame, in order.
fn Machine.lost_values(self, depth: Size, tails: [Placed]) -> List<Text> {
  tails.filter(tail => @has_data_in(depth, tail)).map(tail => tail.name)
}

fn Machine.some_frame_loses_a_value(self, plan: Plan, tails: [Placed]) -> Bool {
  not tails.is_empty() and plan.depths.any(depth => tails.any(tail => @has_data_in(depth, tail)))
}

fn Machine.has_data_in(self, depth: Size, tail: Placed) -> Bool {
  start = @frames[depth].base + tail.slot
  @memory[start..start + tail.size].any(cell => cell.word is not :number(0))
}
