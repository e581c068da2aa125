// README.md's rules for where a frame resumes, for claims to use. None of this is compiled.

part of resume

// What has to be true of a place, whatever the rules are. A frame has run just the instructions
// that lead up to it in a new statement, or else it starts that statement, having had no effect
// yet.
pub spec fn is_safe_place(before: Routine, address: Size, after: Routine, place: Place) -> Bool {
  opaque

  if address >= before.code.size or not after.can_pause_at(place.next) { return false }
  (olds, news) = (statements_of(before), statements_of(after))
  statement = statement_with(before, address)

  // Once an edit has plainly reordered the code, equal statements may have changed places too.
  if is_reordered(olds, news) and has_twin(olds[statement], olds, news) { return false }

  done = done_at(before, address)
  any index, span in after.statements {
    fits = if place.restarts {
      place.next == span.start and not done.any(shape => has_effect(shape.op))
    } else {
      place.next == span.start + done.size and done.is_prefix_of(news[index])
    }

    // A statement that's plainly still there, wherever it has moved, is never taken for another,
    // except that a frame that hasn't begun it may first run new statements above it.
    is_kept = is_plainly_kept(olds, statement, news) or is_plainly_kept(news, index, olds)
    fits
      and if news[index] != olds[statement] {
        is_reached_alike(before, statement, after, index)
          and ((not is_kept and not is_cut_off(before, statement))
            or (done.is_empty() and is_put_above(before, statement, after, index)))
      }
  }
}

// Whether something led to the old statement, and a copy of it is below the new one, with nothing
// from there on that's plainly from elsewhere.
spec fn is_put_above(before: Routine, statement: Int, after: Routine, index: Int) -> Bool {
  opaque

  (olds, news) = (statements_of(before), statements_of(after))
  span = before.statements.get(statement) else return false
  (not above_has_exit(before, statement) or jumps_to(before, span.start))
    and any below in index + 1..news.size {
      news.get(below) == olds[statement]
        and every between in index..below { not is_plainly_kept(news, between, olds) }
    }
}

// A frame that can only just have come from the statement above, or from the function's start, is
// still right after that. So it skips nothing that an edit puts in between.
pub spec fn skips_nothing(before: Routine, address: Size, after: Routine, next: Size) -> Bool {
  opaque

  (olds, news) = (statements_of(before), statements_of(after))
  every statement, span in before.statements {
    are_kept = news.has(olds[statement]) and (statement == 0 or news.has(olds[statement - 1]))
    if span.start == address
        and not above_has_exit(before, statement)
        and not jumps_to(before, address)
        and are_kept
        and keeps_order(olds, news) {
      any index, new_span in after.statements {
        new_span.start == next and news.get(index - 1) == olds.get(statement - 1)
      }
    }
  }
}

// Whether there's a statement above this one, with a `ret` or a `jump` anywhere in it.
spec fn above_has_exit(routine: Routine, statement: Int) -> Bool {
  above = routine.statements.get(statement - 1) else return false
  any address in above.start..above.end { routine.code[address] is :ret | :jump(_) }
}

// Whether the frame would have come to the new statement too, however it came to the old one. So a
// rewrite never puts it in a branch that it didn't take.
spec fn is_reached_alike(before: Routine, statement: Int, after: Routine, index: Int) -> Bool {
  (olds, news) = (statements_of(before), statements_of(after))
  olds.get(statement - 1) == news.get(index - 1) and every source, shapes in olds {
    every offset in 0..shapes.size {
      if source != statement and jumps_between(before, source, offset, statement) {
        any other in 0..news.size {
          news[other] == shapes and jumps_between(after, other, offset, index)
        }
      }
    }
  }
}

// Whether the statement above ends with a `ret` or a `jump`, and no other one jumps to this one.
spec fn is_cut_off(routine: Routine, statement: Int) -> Bool {
  opaque

  span = routine.statements.get(statement) else return true
  routine.code.get(span.start - 1) is some(:ret | :jump(_))
    and every address in 0..routine.code.size { not jumps_into(routine, address, statement) }
}

// Whether the instruction at this address is a jump to this statement from another.
spec fn jumps_into(routine: Routine, address: Int, statement: Int) -> Bool {
  routine.statements.get(statement) is some(span)
    and not (span.start <= address < span.end)
    and is_jump(routine.code, address, span.start)
}

// Whether the instruction at this offset in one statement is a jump to the other.
spec fn jumps_between(routine: Routine, source: Int, offset: Int, target: Int) -> Bool {
  routine.statements.get(source) is some(from)
    and routine.statements.get(target) is some(to)
    and is_jump(routine.code, from.start + offset, to.start)
}

// Whether this statement is like no other in its own version, and the other version has it too.
spec fn is_plainly_kept(own: [[Shape]], index: Int, other: [[Shape]]) -> Bool {
  own.get(index) is some(statement)
    and other.has(statement)
    and every i in 0..own.size { i == index or own[i] != statement }
}

// Whether two statements that both versions have exactly once are now in the other order.
spec fn is_reordered(olds: [[Shape]], news: [[Shape]]) -> Bool {
  opaque

  any second in 0..olds.size {
    any first in 0..second {
      not has_twin(olds[first], olds, news)
        and not has_twin(olds[second], olds, news)
        and comes_before(olds[second], olds[first], news)
    }
  }
}

// Whether either version has this statement more than once.
spec fn has_twin<T: Exact + Equal>(statement: T, olds: [T], news: [T]) -> Bool {
  comes_before(statement, statement, olds) or comes_before(statement, statement, news)
}

spec fn comes_before<T: Exact + Equal>(first: T, second: T, statements: [T]) -> Bool {
  any j in 0..statements.size {
    statements[j] == second and any i in 0..j { statements[i] == first }
  }
}

pub spec fn matching_place(
  before: Routine,
  after: Routine,
  partners: [Size?],
  address: Size,
) -> Place fails Reason {
  require address < before.code.size,
    is_pairing(partners, statements_of(before), statements_of(after))

  claim if fails reason { reason is :no_matching_statement | :past_the_change }

  (olds, news) = (statements_of(before), statements_of(after))
  statement = statement_with(before, address)
  if moves_any(partners, olds, news) and has_twin(olds[statement], olds, news) {
    fail Reason.no_matching_statement
  }

  done = done_at(before, address)
  if done.is_empty() and first_new_above(before, after, partners, statement) is some(first) {
    return Place { next: after.statements[first].start }
  }

  index = partners[statement] else {
    replacement_of(before, after, partners, statement) else fail Reason.no_matching_statement
  }

  start = after.statements[index].start
  if done.is_prefix_of(news[index]) { return Place { next: start + done.size } }
  if done.any(shape => has_effect(shape.op)) { fail Reason.past_the_change }
  Place { next: start, restarts: true }
}

// The first of the new statements that a frame at the start of this one has to run before it.
spec fn first_new_above(
  before: Routine,
  after: Routine,
  partners: [Size?],
  statement: Int,
) -> Size? {
  require 0 <= statement < partners.size,
    is_pairing(partners, statements_of(before), statements_of(after))
  claim if result is some(index) { index < after.statements.size }

  (olds, news) = (statements_of(before), statements_of(after))
  first = if statement == 0 { 0 } else { (try partners[statement - 1]) + 1 }
  partner = try partners[statement]
  has_moved = any index in first..partner { is_removed(news[index], partners, olds) }
  if first >= partner or has_moved { return none }

  start = before.statements[statement].start
  if above_has_exit(before, statement) and not jumps_to(before, start) { return none }
  if redirects_all_jumps(before, after, partners, start, first) { first } else { none }
}

// Whether each jump to this old address is kept, and goes to the new statement.
spec fn redirects_all_jumps(
  before: Routine,
  after: Routine,
  partners: [Size?],
  target: Int,
  index: Int,
) -> Bool {
  opaque

  every address in 0..before.code.size {
    if is_jump(before.code, address, target) {
      is_kept_as_jump(before, after, partners, address, index)
    }
  }
}

// The new statement that stands for an old one that has no partner, if any does.
spec fn replacement_of(
  before: Routine,
  after: Routine,
  partners: [Size?],
  statement: Int,
) -> Size? {
  require 0 <= statement < partners.size,
    is_pairing(partners, statements_of(before), statements_of(after))
  claim if result is some(index) { index < after.statements.size }

  (olds, news) = (statements_of(before), statements_of(after))
  start = if statement == 0 { 0 } else { (try partners[statement - 1]) + 1 }
  end = next_partner(partners, statement) else news.size
  if start >= end { return none }

  has_moved = is_added(olds[statement], partners, news) or is_removed(news[start], partners, olds)
  if has_moved { return none }

  is_jumped_to = jumps_to(before, before.statements[statement].start)
  if is_jumped_to and not jumps_enter_at(after, start, end) { return none }
  if is_cut_off(before, statement) { return none }
  if not redirects_jumps_from_others(before, after, partners, statement, start) { return none }
  start
}

// Whether each jump from another statement to the old one is kept, and goes to the new one.
spec fn redirects_jumps_from_others(
  before: Routine,
  after: Routine,
  partners: [Size?],
  statement: Int,
  index: Int,
) -> Bool {
  opaque

  every address in 0..before.code.size {
    if jumps_into(before, address, statement) {
      is_kept_as_jump(before, after, partners, address, index)
    }
  }
}

spec fn is_kept_as_jump(
  before: Routine,
  after: Routine,
  partners: [Size?],
  address: Int,
  index: Int,
) -> Bool {
  opaque

  require 0 <= address < before.code.size

  source = statement_with(before, address)
  partners.get(source) is some(some(other))
    and jumps_between(after, other, address - before.statements[source].start, index)
}

spec fn next_partner(partners: [Size?], statement: Int) -> Size? {
  require 0 <= statement <= partners.size

  try partners[statement..].first_where(partner => partner is not none)
}

// Whether some jump enters this run of statements at its start, and none does anywhere else.
spec fn jumps_enter_at(routine: Routine, start: Int, end: Int) -> Bool {
  every index in start..end {
    routine.statements.get(index) is some(span)
      and jumps_to(routine, span.start) == (index == start)
  }
}

// Whether both versions have a copy of some statement that has no partner.
spec fn moves_any<T: Exact + Equal>(partners: [Size?], olds: [T], news: [T]) -> Bool {
  any index, partner in partners {
    partner is none and olds.get(index) is some(statement) and is_added(statement, partners, news)
  }
}

spec fn is_added<T: Exact + Equal>(statement: T, partners: [Size?], news: [T]) -> Bool {
  any index in 0..news.size {
    news[index] == statement and every partner in partners { partner != index }
  }
}

spec fn is_removed<T: Exact + Equal>(statement: T, partners: [Size?], olds: [T]) -> Bool {
  any index, partner in partners { partner is none and olds.get(index) == statement }
}

// Partners are the same and in order. If the statements that both versions have are in the same
// order in each, then all of those have partners.
pub spec fn is_alignment(partners: [Size?], before: Routine, after: Routine) -> Bool {
  (olds, news) = (statements_of(before), statements_of(after))
  is_pairing(partners, olds, news)
    and if keeps_order(olds, news) {
      every index, statement in olds {
        if news.has(statement) { partners[index] is not none }
      }
    }
}

// Whether the old statements are all there in their order, and each new one is unlike all of them.
pub spec fn only_adds_statements(before: Routine, after: Routine) -> Bool {
  (olds, news) = (statements_of(before), statements_of(after))
  keeps_order(olds, news) and every statement in olds { news.has(statement) }
}

spec fn has_effect(op: Op) -> Bool {
  op is :store(_) | :store_global(_) | :write | :call(_, _) | :print | :jump(_) | :ret
}

spec fn jumps_to(routine: Routine, address: Int) -> Bool {
  any op in routine.code {
    op is :jump(target) | :jump_unless(target) and target == address
  }
}

spec fn statement_with(routine: Routine, address: Int) -> Int {
  require 0 <= address < routine.code.size
  claim routine.statements.get(result) is some(span) and span.start <= address < span.end

  routine.statements.find_where(span => address < span.end) else 0
}

// What a frame at this address has already run of its statement.
spec fn done_at(routine: Routine, address: Int) -> [Shape] {
  require 0 <= address < routine.code.size

  shapes_of(routine)[routine.statements[statement_with(routine, address)].start..address]
}

pub spec fn statements_of(routine: Routine) -> [[Shape]] {
  routine.statements.map(span => shapes_of(routine)[span.start..span.end])
}

spec fn shapes_of(routine: Routine) -> [Shape] {
  routine.code.map(op => match op {
    :load(slot) => Shape { op: :load(0), local: owner_of(routine, slot) }
    :store(slot) => Shape { op: :store(0), local: owner_of(routine, slot) }
    :address(slot, _) => Shape { op: :address(0, 0), local: owner_of(routine, slot) }
    :jump(_) => Shape { op: :jump(0) }
    :jump_unless(_) => Shape { op: :jump_unless(0) }
    else => Shape { op }
  })
}

spec fn owner_of(routine: Routine, slot: Int) -> Str {
  owner = routine.layout.owner(slot) else return ""
  owner.name
}
