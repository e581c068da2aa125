// Aligns two sequences, pairing only the items about which there's no doubt.
//
// An ordinary diff picks any one of the shortest ways to edit a sequence into another. If an edit
// deletes one of two equal statements, that would be a guess at where a frame resumes. So this
// finds the two outermost of the shortest edits, between which all the others lie, and keeps the
// pairs that they share.
//
// The search is that of Wu, Manber, Myers and Miller. A point (x, y) stands for `before[..x]` and
// `after[..y]`, and is on the diagonal x - y. A removal or an insertion steps to the next diagonal,
// and is a *detour* if it leads away from the one where both sequences end. The shortest edits are
// those with the fewest detours, which is the smaller of their numbers of removals and insertions.
// The time is at worst the size of the sequences for each detour.

// The points that some number of detours can reach, as the largest x on each diagonal.
type Frontier { detours: Int, lowest_diagonal: Int = 0, furthest: List<Int> = [] }

// Keeping every frontier would take gigabytes if a long function were all reordered. So only one in
// this many is kept, and the rest are worked out again on the way back.
const default_stride = 256

// For each item of `before`, returns the index in `after` of the item that every longest common
// subsequence pairs it with, if there is one.
pub fn certain_pairs(before: [Int], after: [Int], stride: Size = default_stride) -> List<Size?> {
  require stride > 0
  claim is_pairing(result, before, after)

  // If the items that both sequences have come in the same order and numbers, all are paired.
  // Otherwise it's only tested that the pairs are just the certain ones.
  claim if keeps_order(before, after) {
    every x, item in before {
      if after.has(item) { result[x] is not none }
    }
  }

  // An item that only one side has is never paired. Leaving those out makes a rewrite cheap.
  xs = shared_indexes(before, after)
  ys = shared_indexes(after, before)
  partners = search(xs.map(x => before[x]), ys.map(y => after[y]), stride)
  var pairs = List<Size?>.filled(before.size, none)
  for i, partner in partners {
    invariant every k in 0..i {
      if partners[k] is some(j) { pairs[xs[k]] == ys[j] }
    }

    invariant every x, pair in pairs {
      pair is none or any k in 0..i { xs[k] == x and partners[k] is not none }
    }

    if partner is some(j) { pairs[xs[i]] = ys[j] }
  }

  pairs
}

// Whether each item's partner is equal to it, and the partners are in order.
pub spec fn is_pairing<T: Exact + Equal>(partners: [Size?], before: [T], after: [T]) -> Bool {
  partners.size == before.size and every x, partner in partners {
    if partner is some(y) {
      y < after.size and before[x] == after[y] and every earlier in 0..x {
        if partners[earlier] is some(other) { other < y }
      }
    }
  }
}

// Whether the sequences are the same, apart from items that only one of them has.
pub spec fn keeps_order<T: Exact + Equal>(before: [T], after: [T]) -> Bool {
  (xs, ys) = (indexes_in_both(before, after), indexes_in_both(after, before))
  xs.size == ys.size and every i in 0..xs.size { before[xs[i]] == after[ys[i]] }
}

pub spec fn indexes_in_both<T: Exact + Equal>(items: [T], others: [T]) -> [Int] {
  claim every j, index in result {
    0 <= index < items.size and every i in 0..j { result[i] < index }
  }

  claim every index, item in items {
    if others.has(item) { result.has(index) }
  }

  if items.size == 0 { return [] }
  last = items.size - 1
  earlier = indexes_in_both(items[..last], others)
  if others.has(items[last]) { earlier + [last] } else { earlier }
}

// Returns the indexes of the items that the other sequence has too.
fn shared_indexes(items: [Int], others: [Int]) -> List<Size> {
  claim result == indexes_in_both(items, others)

  known = Set.of(others)
  var indexes = List<Size>()
  for index, item in items {
    if known.has(item) { indexes.push(index) }
  }

  indexes
}

fn search(before: [Int], after: [Int], stride: Size) -> List<Size?> {
  claim is_pairing(result, before, after)
  claim if before == after {
    every partner in result { partner is not none }
  }

  if before == after { return List.filled_by(before.size, x => Size.of(x)) }

  var kept = List<Frontier>(), frontier = Frontier { detours: -1 }
  while not frontier.reaches(before.size, after.size) {
    if (frontier.detours + 1) % stride == 0 { kept.push(frontier) }
    frontier = frontier.next(before, after)
  }

  var upper = Path(before, after, :removal), lower = Path(before, after, :insertion)
  for first in reverse kept {
    invariant upper.is_valid(before, after)

    var block: List<Frontier> = [first]
    for i in 0..min(stride, frontier.detours - first.detours) {
      block.push(block[i].next(before, after))
    }

    for i in reverse 1..block.size {
      upper.undo_detour(block[i], block[i - 1], before, after)
      lower.undo_detour(block[i], block[i - 1], before, after)
    }
  }

  List.filled_by(before.size, x => {
    if upper.partners[x] == lower.partners[x] { upper.partners[x] } else { none }
  })
}

// Returns the frontier for one more detour. It works inward from both sides, since a step toward
// the last diagonal is free.
fn Frontier.next(self, before: [Int], after: [Int]) -> Frontier {
  detours = @detours + 1
  last = before.size - after.size
  (lowest, highest) = (min(0, last) - detours, max(0, last) + detours)
  var furthest = List.filled(highest - lowest + 1, 0), by_removal = 0, by_insertion = 0
  for diagonal in lowest..last {
    x = skip_equal(max(by_removal, @furthest_on(diagonal + 1)), diagonal, before, after)
    furthest[diagonal - lowest] = x
    by_removal = x + 1
  }

  for diagonal in reverse last + 1..highest + 1 {
    x = skip_equal(max(by_insertion, @furthest_on(diagonal - 1) + 1), diagonal, before, after)
    furthest[diagonal - lowest] = x
    by_insertion = x
  }

  furthest[last - lowest] = skip_equal(max(by_removal, by_insertion), last, before, after)
  Frontier { detours, lowest_diagonal: lowest, furthest }
}

// Follows a diagonal from this x for as long as the items are equal.
inline fn skip_equal(start: Int, diagonal: Int, before: [Int], after: [Int]) -> Int {
  var x = start
  while x < before.size and x - diagonal < after.size and before[x] == after[x - diagonal] {
    x += 1
  }

  x
}

// Returns -1 for a diagonal that's out of reach.
fn Frontier.furthest_on(self, diagonal: Int) -> Int {
  @furthest.get(diagonal - @lowest_diagonal) else -1
}

fn Frontier.reaches(self, x: Int, y: Int) -> Bool { y >= 0 and 0 <= x <= @furthest_on(x - y) }

type Edit = removal | insertion

// A shortest edit that's being traced back from the end. It takes its favorite kind of step
// whenever it can, which keeps it on the outside of all the others.
type Path { x: Int, y: Int, favorite: Edit, partners: List<Size?> }

fn Path.new(before: [Int], after: [Int], favorite: Edit) -> Path {
  Path { x: before.size, y: after.size, favorite, partners: List.filled(before.size, none) }
}

// Whether it has only paired items that it has gone back past.
spec fn Path.is_valid(self, before: [Int], after: [Int]) -> Bool {
  is_pairing(@partners, before, after) and every x, partner in @partners {
    if partner is some(y) { x >= @x and y >= @y }
  }
}

// Goes back from a point within `current` to one within `cheaper`, or else to the start, and pairs
// the equal items on the way.
fn Path.undo_detour(edit self, current: Frontier, cheaper: Frontier, before: [Int], after: [Int]) {
  claim if (old self).is_valid(before, after) { @is_valid(before, after) }

  (dx, dy) = if @favorite == :removal { (1, 0) } else { (0, 1) }
  last = before.size - after.size
  while (@x > 0 or @y > 0) and not cheaper.reaches(@x, @y) {
    is_detour = if @favorite == :removal { @x - @y > last } else { @x - @y < last }
    source = if is_detour { cheaper } else { current }
    if source.reaches(@x - dx, @y - dy) {
      (@x, @y) = (@x - dx, @y - dy)
    } else if @x > 0 and @y > 0 and before[@x - 1] == after[@y - 1] {
      (@x, @y) = (@x - 1, @y - 1)
      @partners[@x] = @y
    } else {
      (@x, @y) = (@x - dy, @y - dx)
    }
  }
}
