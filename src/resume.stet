// Decides where a frame goes on in the new version of its function.

part rules/resume, proofs/resume

import ./align { certain_pairs, indexes_in_both, is_pairing, keeps_order }
import ./jumps { is_jump, jumps_by_target, lists_jumps }
import ./link { Op, Routine, operands_at }
import ./refusal { Reason }

// An address in the new code. A frame that restarts its statement gives up its operands.
pub data Place { next: Size, restarts: Bool = false }

// Two versions of a function, with each old statement's partner among the new ones.
pub type Alignment {
  pub readonly before: Version,
  pub readonly after: Version,
  pub readonly partners: List<Size?>,
  // Whether each old statement is the same as a new one that has no partner.
  moves_away: List<Bool>,
  moves_in: List<Bool>,  // Whether each new one is the same as an old one that has none.
  doubts: List<Bool>,    // Whether each old one could have changed places with a twin.
}
  claim is_alignment(@partners, @before.routine, @after.routine)
  claim marks_moves(
    @moves_away,
    @moves_in,
    @partners,
    statements_of(@before.routine),
    statements_of(@after.routine),
  )
  claim marks_doubts(
    @doubts,
    @partners,
    statements_of(@before.routine),
    statements_of(@after.routine),
  )

pub type Version {
  pub readonly routine: read Routine,
  shapes: List<Shape>,
  jumps: Map<Size, List<Size>>,  // By their targets.
}
  claim @shapes == shapes_of(@routine)
  claim lists_jumps(@jumps, @routine.code, @routine.code.size)

// An instruction without the details that an edit elsewhere would change: a local is known by its
// name and not its slot, and a jump has no target.
pub data Shape { op: Op, local: Str = "" }

pub fn Alignment.new(old_routine: Routine, new_routine: Routine) -> Alignment {
  claim identical(result.before.routine, old_routine)
    and identical(result.after.routine, new_routine)

  (before, after) = (Version(old_routine), Version(new_routine))
  (old_ids, new_ids) = number_alike(before.statements(), after.statements())
  partners = certain_pairs(old_ids, new_ids)
  (moves_away, moves_in) = find_moves(partners, old_ids, new_ids)
  doubts = find_doubts(partners, moves_away, old_ids, new_ids)
  proof ids_stand_in(old_ids, new_ids, statements_of(old_routine), statements_of(new_routine))
  proof ids_stand_in(new_ids, old_ids, statements_of(new_routine), statements_of(old_routine))
  Alignment { before, after, partners, moves_away, moves_in, doubts }
}

// Returns the place that matches this address in the old code.
pub fn Alignment.place(self, address: Size) -> Place fails Reason {
  require address < @before.routine.code.size

  spec expected = matching_place(@before.routine, @after.routine, @partners, address)
  claim if succeeds { result == expected }
  claim if fails reason { expected fails reason }

  statement = @before.routine.statement_at(address)
  if @doubts[statement] { fail Reason.no_matching_statement }

  done = @before.shapes[@before.routine.statements[statement].start..address]
  if done.is_empty() and @first_new_above(statement) is some(first) {
    return Place { next: @after.routine.statements[first].start }
  }

  partner = @partners[statement] else {
    @replacement_of(statement) else fail Reason.no_matching_statement
  }

  span = @after.routine.statements[partner]
  if @after.shapes[span.start..span.end].starts_with(done) {
    return Place { next: span.start + done.size }
  }

  if not done.all(shape => only_computes(shape.op)) { fail Reason.past_the_change }
  Place { next: span.start, restarts: true }
}

// Returns the first of any new statements just above this one's partner, if every way that led to
// this one now leads there.
fn Alignment.first_new_above(self, statement: Size) -> Size? {
  require statement < @partners.size
  claim result == first_new_above(@before.routine, @after.routine, @partners, statement)

  (start, end) = (try @start_of_run(statement), try @partners[statement])
  if start >= end or @moves_in[start..end].has(true) { return none }
  if @before.above_has_exit(statement) and not @before.is_jumped_to(statement) { return none }
  if @redirects_all_jumps(statement, start) { start } else { none }
}

// This statement is kept, so its jumps to itself count like any others.
fn Alignment.redirects_all_jumps(self, statement: Size, index: Size) -> Bool {
  spec target = @before.routine.statements[statement].start
  claim result == redirects_all_jumps(@before.routine, @after.routine, @partners, target, index)

  @before.all_jumps_to(statement).all(address => @now_jumps_to(address, index))
}

// Returns the new statement that follows the partner of the one above this one.
fn Alignment.start_of_run(self, statement: Size) -> Size? {
  if statement == 0 { 0 } else { (try @partners[statement - 1]) + 1 }
}

// A statement with no partner is in a run of old ones that a run of new ones replaces. Only the
// starts of the two runs are known to match.
fn Alignment.replacement_of(self, statement: Size) -> Size? {
  require statement < @partners.size
  claim result == replacement_of(@before.routine, @after.routine, @partners, statement)

  start = try @start_of_run(statement)
  end = @end_of_replacement(statement)
  if start >= end { return none }

  // If either statement has moved, then one isn't a rewrite of the other.
  if @moves_away[statement] or @moves_in[start] { return none }

  // A frame that may have come by a jump needs jumps to enter the new run at its start alone.
  // Otherwise it could be sent from inside a loop to a new statement that sets the loop up.
  if @before.is_jumped_to(statement) and not @after.is_entered_at(start, end) { return none }

  // A frame doesn't know how it came to its statement, so every way that it could have come has to
  // lead to the new one. If there's no such way, nothing shows that they're in the same branch.
  if @before.is_cut_off(statement) or not @redirects_jumps_from_others(statement, start) {
    return none
  }

  start
}

// This statement is replaced, so its jumps to itself go with it.
fn Alignment.redirects_jumps_from_others(self, statement: Size, replacement: Size) -> Bool {
  claim result == redirects_jumps_from_others(
    @before.routine, @after.routine, @partners, statement, replacement,
  )

  @before.jumps_from_others(statement).all(address => @now_jumps_to(address, replacement))
}

// Whether the old instruction at this address is kept, as a jump to this new statement.
fn Alignment.now_jumps_to(self, address: Size, statement: Size) -> Bool {
  require address < @before.routine.code.size
  claim result == is_kept_as_jump(@before.routine, @after.routine, @partners, address, statement)

  (before, after) = (@before.routine, @after.routine)
  source = before.statement_at(address)
  partner = @partners[source] else return false
  op = after.code[after.statements[partner].start + (address - before.statements[source].start)]
  op is :jump(target) | :jump_unless(target) and target == after.statements[statement].start
}

fn Alignment.end_of_replacement(self, statement: Size) -> Size {
  require statement < @partners.size
  claim result == (next_partner(@partners, statement) else @after.routine.statements.size)

  for partner in @partners[statement..] {
    if partner is some(index) { return index }
  }

  @after.routine.statements.size
}

// Numbers the statements of both versions, so that those of the same shape get the same id.
fn number_alike(olds: [[Shape]], news: [[Shape]]) -> (List<Int>, List<Int>) {
  claim are_ids(result.0, result.1, olds, news) and are_ids(result.0, result.0, olds, olds)

  all = olds + news
  var firsts = Map<[Shape], Int>(), ids = List<Int>()
  for index, statement in all {
    invariant every shapes, first in firsts { all.get(first) == shapes }
    invariant ids.size == index and every i in 0..index { firsts.get(all[i]) == ids[i] }

    ids.push(firsts.get_or_insert(statement, index))
  }

  new_ids = ids.split_off(olds.size)
  (ids, new_ids)
}

fn find_moves(partners: [Size?], old_ids: [Int], new_ids: [Int]) -> (List<Bool>, List<Bool>) {
  require partners.size == old_ids.size
  claim marks_moves(result.0, result.1, partners, old_ids, new_ids)

  var is_paired = List.filled(new_ids.size, false)
  var removed = List.filled(old_ids.size + new_ids.size, false), added = copy removed  // By id.
  for statement, partner in partners {
    invariant every id, flag in removed {
      flag == any i in 0..statement { partners[i] is none and old_ids[i] == id }
    }

    invariant every index, flag in is_paired {
      flag == any i in 0..statement { partners[i] == index }
    }

    if partner is some(index) {
      is_paired[index] = true
    } else {
      removed[old_ids[statement]] = true
    }
  }

  for statement in 0..new_ids.size {
    invariant every id, flag in added {
      flag == any i in 0..statement { not is_paired[i] and new_ids[i] == id }
    }

    if not is_paired[statement] { added[new_ids[statement]] = true }
  }

  (old_ids.map(id => added[id]), new_ids.map(id => removed[id]))
}

// Twins that change places look as if they'd stayed, so any move at all puts each one in doubt.
fn find_doubts(
  partners: [Size?],
  moves_away: [Bool],
  old_ids: [Int],
  new_ids: [Int],
) -> List<Bool> {
  require partners.size == old_ids.size
  proved require every index, id in old_ids {
    moves_away.get(index) == is_added(id, partners, new_ids)
  }

  claim marks_doubts(result, partners, old_ids, new_ids)

  has_move = any statement, partner in partners { partner is none and moves_away[statement] }
  if not has_move { return List.filled(old_ids.size, false) }
  (old_repeats, new_repeats) = (repeated(old_ids), repeated(new_ids))
  old_ids.map(id => old_repeats.has(id) or new_repeats.has(id))
}

fn repeated(ids: [Int]) -> Set<Int> {
  claim every id: Int { result.has(id) == comes_before(id, id, ids) }

  var seen = Set<Int>(), repeats = Set<Int>()
  for index, id in ids {
    invariant every each: Int { seen.has(each) == ids[..index].has(each) }

    if not seen.add(id) { repeats.add(id) }
  }

  repeats
}

// Whether dropping an instruction's operands undoes all that the program could see of it.
fn only_computes(op: Op) -> Bool {
  match op {
    :push(_) | :drop | :apply(_) | :offset | :read | :jump_unless(_) => true
    :load(_) | :load_global(_) | :address(_, _) | :address_global(_, _) => true
    :store(_) | :store_global(_) | :write | :call(_, _) | :print | :jump(_) | :ret => false
  }
}

fn Version.new(routine: Routine) -> Version {
  claim identical(result.routine, routine)

  layout = routine.layout
  shapes = routine.code.map(op => match op {
    :load(slot) => Shape { op: :load(0), local: layout.name_at(slot) }
    :store(slot) => Shape { op: :store(0), local: layout.name_at(slot) }
    :address(slot, _) => Shape { op: :address(0, 0), local: layout.name_at(slot) }
    :jump(_) => Shape { op: :jump(0) }
    :jump_unless(_) => Shape { op: :jump_unless(0) }
    else => Shape { op }
  })

  Version { routine, shapes, jumps: jumps_by_target(routine.code) }
}

fn Version.statements(self) -> List<[Shape]> {
  claim result == statements_of(@routine)

  @routine.statements.map(span => @shapes[span.start..span.end])
}

fn Version.is_jumped_to(self, statement: Size) -> Bool {
  claim result == jumps_to(@routine, @routine.statements[statement].start)

  @jumps.has(@routine.statements[statement].start)
}

// Whether the statement above ends in an exit, and no other statement jumps to this one. An exit is
// a `ret` or a `jump`.
fn Version.is_cut_off(self, statement: Size) -> Bool {
  claim result == is_cut_off(@routine, statement)

  above_ends_in_exit =
    @routine.code.get(@routine.statements[statement].start - 1) is some(:ret | :jump(_))
  above_ends_in_exit and @jumps_from_others(statement).is_empty()
}

// Unlike `is_cut_off`, this counts an exit anywhere in the statement above.
fn Version.above_has_exit(self, statement: Size) -> Bool {
  claim result == above_has_exit(@routine, statement)

  above = @routine.statements.get(statement - 1) else return false
  @routine.code[above.start..above.end].any(op => op is :ret | :jump(_))
}

fn Version.all_jumps_to(self, statement: Size) -> List<Size> {
  spec start = @routine.statements[statement].start
  claim every address in result { is_jump(@routine.code, address, start) }
  claim every address in 0..@routine.code.size {
    if is_jump(@routine.code, address, start) { result.has(address) }
  }

  @jumps.get(@routine.statements[statement].start) else []
}

// Returns the addresses of the other statements' jumps to this one.
fn Version.jumps_from_others(self, statement: Size) -> List<Size> {
  claim every address in result { jumps_into(@routine, address, statement) }
  claim every address in 0..@routine.code.size {
    if jumps_into(@routine, address, statement) { result.has(address) }
  }

  span = @routine.statements[statement]
  @all_jumps_to(statement).filter(address => not (span.start <= address < span.end))
}

fn Version.is_entered_at(self, start: Size, end: Size) -> Bool {
  claim result == jumps_enter_at(@routine, start, end)

  for index in start..end {
    if @is_jumped_to(index) != (index == start) { return false }
  }

  true
}
