// Decides where a frame goes on in the new version of its function.

import ./align { certain_pairs }
import ./link { Op, Routine }
import ./refusal { Reason }

// An address in the new code. A frame that restarts its statement gives up its operands.
pub data Place { next: Size, restarts: Bool = false }

// Two versions of a function, with each old statement's partner among the new ones.
pub type Alignment {
  before: Version,
  after: Version,
  partners: List<Size?>,
  removed: Set<Int>,  // The ids of the old statements that have no partners.
  added: Set<Int>,    // The ids of the new ones that have none.
}

// `shapes` is the routine's code without the details that an edit elsewhere would change: a local
// is known by its name and not its slot, and a jump has no target. Each statement has an id, which
// it shares with those of the same shape.
type Version { routine: read Routine, shapes: List<Op>, ids: List<Int>, jump_targets: Set<Size> }

pub fn Alignment.new(old_routine: Routine, new_routine: Routine) -> Alignment {
  var names = Map<Text, Size>(), statements = Map<List<Op>, Int>()
  before = Version(old_routine, edit names, edit statements)
  after = Version(new_routine, edit names, edit statements)
  partners = certain_pairs(before.ids, after.ids)

  var removed = Set<Int>(), added = Set<Int>(), is_paired = List.filled(after.ids.size, false)
  for statement, partner in partners {
    if partner is some(index) {
      is_paired[index] = true
    } else {
      removed.add(before.ids[statement])
    }
  }

  for statement, id in after.ids {
    if not is_paired[statement] { added.add(id) }
  }

  Alignment { before, after, partners, removed, added }
}

// Returns the place that matches this address in the old code.
pub fn Alignment.place(self, address: Size) -> Place fails Reason {
  require address < @before.routine.code.size

  statement = @before.routine.statement_at(address)
  done = @before.shapes[@before.routine.statements[statement].start..address]
  partner = @partners[statement] else { @rewrite_of(statement) }
  span = @after.routine.statements[partner]
  if @after.shapes[span.start..span.end].starts_with(done) {
    return Place { next: span.start + done.size }
  }

  if not done.all(only_computes) { fail Reason.past_the_change }
  Place { next: span.start, restarts: true }
}

// A statement with no partner is in a run of old ones that a run of new ones replaces. Only the
// starts of the two runs are known to match.
fn Alignment.rewrite_of(self, statement: Size) -> Size {
  start = if statement == 0 {
    0
  } else {
    (@partners[statement - 1] else fail Reason.no_matching_statement) + 1
  }

  end = @next_partner(statement) else @after.routine.statements.size
  if start == end { fail Reason.no_matching_statement }

  // A statement that's removed in one place and added in another has moved. If the frame's has, or
  // the one in its place, then one isn't a rewrite of the other.
  (old_id, new_id) = (@before.ids[statement], @after.ids[start])
  if old_id != new_id and (@added.has(old_id) or @removed.has(new_id)) {
    fail Reason.no_matching_statement
  }

  // A frame that may have come by a jump needs jumps to enter the new run at its start alone.
  // Otherwise it could be sent from inside a loop to a new statement that sets the loop up.
  if @before.is_jumped_to(statement) {
    for index in start..end {
      if @after.is_jumped_to(index) != (index == start) { fail Reason.no_matching_statement }
    }
  }

  start
}

fn Alignment.next_partner(self, statement: Size) -> Size? {
  for partner in @partners[statement..] {
    if partner is not none { return partner }
  }

  none
}

// Whether dropping an instruction's operands undoes all that the program could see of it.
fn only_computes(op: Op) -> Bool {
  match op {
    :push(_) | :drop | :apply(_) | :offset | :read | :jump_unless(_) => true
    :load(_) | :load_global(_) | :address(_, _) | :address_global(_, _) => true
    :store(_) | :store_global(_) | :write | :call(_, _) | :print | :jump(_) | :ret => false
  }
}

// The maps give numbers to locals' names and statements' shapes, and are shared by the two
// versions.
fn Version.new(
  routine: Routine,
  edit names: Map<Text, Size>,
  edit statements: Map<List<Op>, Int>,
) -> Version {
  layout = routine.layout
  locals = layout.variables.map(variable => names.get_or_insert(variable.name, names.size))
  var shapes = List<Op>(), jump_targets = Set<Size>()
  for op in routine.code {
    if op is :jump(target) | :jump_unless(target) { jump_targets.add(target) }
    shapes.push(match op {
      :load(slot) => :load(locals[layout.index_at(slot)])
      :store(slot) => :store(locals[layout.index_at(slot)])
      :address(slot, _) => :address(locals[layout.index_at(slot)], 0)
      :jump(_) => :jump(0)
      :jump_unless(_) => :jump_unless(0)
      else => op
    })
  }

  ids = routine.statements.map(
    span => statements.get_or_insert(shapes[span.start..span.end], statements.size)
  )
  Version { routine, shapes, ids, jump_targets }
}

fn Version.is_jumped_to(self, statement: Size) -> Bool {
  @jump_targets.has(@routine.statements[statement].start)
}
