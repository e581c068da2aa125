// Terms and lemmas for the proofs about where a frame resumes.

part of resume

spec fn are_ids(ids: [Int], other_ids: [Int], items: [[Shape]], others: [[Shape]]) -> Bool {
  ids.size == items.size and other_ids.size == others.size and every x, id in ids {
    every y, other_id in other_ids { (id == other_id) == (items[x] == others[y]) }
  }
}

proof fn ids_stand_in(ids: [Int], other_ids: [Int], items: [[Shape]], others: [[Shape]]) {
  require are_ids(ids, other_ids, items, others)
  claim indexes_in_both(ids, other_ids) == indexes_in_both(items, others)

  if ids.size > 0 {
    ids_stand_in(ids[..ids.size - 1], other_ids, items[..items.size - 1], others)
  }
}

spec fn marks_moves<T: Exact + Equal>(
  moves_away: [Bool],
  moves_in: [Bool],
  partners: [Size?],
  olds: [T],
  news: [T],
) -> Bool {
  (every index, statement in olds { moves_away.get(index) == is_added(statement, partners, news) })
    and every index, statement in news {
      moves_in.get(index) == is_removed(statement, partners, olds)
    }
}

spec fn marks_doubts<T: Exact + Equal>(
  doubts: [Bool],
  partners: [Size?],
  olds: [T],
  news: [T],
) -> Bool {
  every index, statement in olds {
    doubts.get(index) == (moves_any(partners, olds, news) and has_twin(statement, olds, news))
  }
}

pub proof fn additions_leave_a_place(
  before: Routine,
  after: Routine,
  partners: [Size?],
  address: Size,
) {
  require address < before.code.size,
    is_alignment(partners, before, after),
    only_adds_statements(before, after)
  claim matching_place(before, after, partners, address) returns place and not place.restarts
}

pub proof fn additions_keep_globals(before: Routine, after: Routine, address: Int) {
  require only_adds_statements(before, after), 0 <= address < before.code.size
  claim if before.code[address] is :load_global(_) | :store_global(_) | :address_global(_, _) {
    after.code.has(before.code[address])
  }

  (olds, news) = (statements_of(before), statements_of(after))
  statement = statement_with(before, address)
  offset = address - before.statements[statement].start
  if news.find(olds[statement]) is some(index) {
    prove shapes_of(after)[after.statements[index].start + offset] == shapes_of(before)[address]
  }
}

pub proof fn same_code_keeps_places(routine: Routine, partners: [Size?], address: Size) {
  require address < routine.code.size, is_alignment(partners, routine, routine)
  claim matching_place(routine, routine, partners, address) returns place
    and place == Place { next: address }

  count = partners.size
  prove every i in 0..count { partners[i] is some(partner) and partner >= i }
  prove every i in 1..=count {
    partners[count - i] is some(partner) and partner <= count - i
  }
}

pub proof fn matching_place_is_safe(
  before: Routine,
  after: Routine,
  partners: [Size?],
  address: Size,
) {
  require before.can_pause_at(address),
    is_pairing(partners, statements_of(before), statements_of(after))
  claim if matching_place(before, after, partners, address) returns place {
    is_safe_place(before, address, after, place)
  }

  reordering_is_a_move(partners, statements_of(before), statements_of(after))
  statement = statement_with(before, address)
  if first_new_above(before, after, partners, statement) is some(first) {
    first_new_is_above(before, after, partners, statement, first)
  }

  if partners[statement] is none
      and replacement_of(before, after, partners, statement) is some(index) {
    replacement_is_alike(before, after, partners, statement, index)
  }
}

proof fn reordering_is_a_move(partners: [Size?], olds: [[Shape]], news: [[Shape]]) {
  require is_pairing(partners, olds, news)
  claim if is_reordered(olds, news) { moves_any(partners, olds, news) }
}

proof fn replacement_is_alike(
  before: Routine,
  after: Routine,
  partners: [Size?],
  statement: Int,
  index: Size,
) {
  spec (olds, news) = (statements_of(before), statements_of(after))

  require 0 <= statement < partners.size, is_pairing(partners, olds, news)
  require partners[statement] is none, replacement_of(before, after, partners, statement) == index

  claim not is_plainly_kept(olds, statement, news) and not is_plainly_kept(news, index, olds)
  claim not is_cut_off(before, statement) and is_reached_alike(before, statement, after, index)
}

proof fn first_new_is_above(
  before: Routine,
  after: Routine,
  partners: [Size?],
  statement: Int,
  first: Size,
) {
  require 0 <= statement < partners.size,
    is_pairing(partners, statements_of(before), statements_of(after))
  require first_new_above(before, after, partners, statement) == first
  claim is_put_above(before, statement, after, first)
  claim is_reached_alike(before, statement, after, first)
}

pub proof fn matching_place_skips_nothing(
  before: Routine,
  after: Routine,
  partners: [Size?],
  address: Size,
) {
  require address < before.code.size, is_alignment(partners, before, after)
  claim if matching_place(before, after, partners, address) returns place {
    skips_nothing(before, address, after, place.next)
  }
}

// Whether a place needs just the operands that the frame has, and follows a call if the old one
// did.
pub spec fn suits_frame(before: Routine, address: Size, after: Routine, place: Place) -> Bool {
  operands = if place.restarts { 0 } else { operands_at(before.code, address) }
  after.can_pause_at(place.next)
    and operands_at(after.code, place.next) == operands
    and if before.code.get(address - 1) is some(:call(_, _)) {
      not place.restarts and after.code.get(place.next - 1) == before.code.get(address - 1)
    }
}

pub proof fn safe_place_suits_frame(before: Routine, address: Size, after: Routine, place: Place) {
  require is_safe_place(before, address, after, place)
  claim suits_frame(before, address, after, place)

  count = done_at(before, address).size
  if not place.restarts {
    same_shapes_leave_same_operands(before, address - count, after, place.next - count, count)
  }
}

proof fn same_shapes_leave_same_operands(a: Routine, from: Int, b: Routine, to: Int, count: Int) {
  require 0 <= from <= from + count <= a.code.size, 0 <= to <= to + count <= b.code.size
  require every i in 0..count { shapes_of(a)[from + i] == shapes_of(b)[to + i] }
  claim operands_at(a.code, from + count) - operands_at(a.code, from)
    == operands_at(b.code, to + count) - operands_at(b.code, to)
  decreases count

  if count > 0 {
    same_shapes_leave_same_operands(a, from, b, to, count - 1)
    prove shapes_of(a)[from + count - 1] == shapes_of(b)[to + count - 1]
  }
}
