// Aligns two sequences, pairing only the items about which there's no doubt.
//
// An ordinary diff picks any one of the shortest ways to edit a sequence into another. If an edit
// deletes one of two equal statements, that would be a guess at where a frame resumes. So this
// finds the two outermost of the shortest edits, between which all the others lie, and keeps the
// pairs that they share.
//
// The search is Myers's. A point (x, y) stands for `before[..x]` and `after[..y]`, and its cost is
// the fewest removals and insertions that turn one into the other. The time is at worst the size
// of the sequences times the cost of the whole edit.

// The points that one cost can reach. For a cost of d it has d + 1 items, and item i is the largest
// x on the diagonal where x - y is 2 * i - d.
type Frontier = List<Int>

// Keeping every frontier would take gigabytes if a long function were all reordered. So only one in
// this many is kept, and the rest are worked out again on the way back.
const default_stride = 256

// For each item of `before`, returns the index in `after` of the item that every longest common
// subsequence pairs it with, if there is one.
pub fn certain_pairs(before: [Int], after: [Int], stride: Size = default_stride) -> List<Size?> {
  require stride > 0

  // An item that only one side has is never paired. Leaving those out makes a rewrite cheap.
  xs = shared_indexes(before, after)
  ys = shared_indexes(after, before)
  var pairs = List<Size?>.filled(before.size, none)
  for i, partner in search(xs.map(x => before[x]), ys.map(y => after[y]), stride) {
    if partner is some(j) { pairs[xs[i]] = ys[j] }
  }

  pairs
}

// Returns the indexes of the items that the other sequence has too.
fn shared_indexes(items: [Int], others: [Int]) -> List<Size> {
  known = Set.of(others)
  var indexes = List<Size>()
  for index, item in items {
    if known.has(item) { indexes.push(index) }
  }

  indexes
}

fn search(before: [Int], after: [Int], stride: Size) -> List<Size?> {
  var kept = List<Frontier>(), frontier = advance([], before, after)
  while not reaches(frontier, before.size, after.size) {
    if (frontier.size - 1) % stride == 0 { kept.push(frontier) }
    frontier = advance(frontier, before, after)
  }

  var upper = Path(before, after, :removal), lower = Path(before, after, :insertion)
  for first in reverse kept {
    var block: List<Frontier> = [first]
    for i in 1..min(stride, frontier.size - first.size) {
      block.push(advance(block[i - 1], before, after))
    }

    for cheaper in reverse block {
      upper.undo_one_edit(cheaper, before, after)
      lower.undo_one_edit(cheaper, before, after)
    }
  }

  List.filled_by(before.size, x => if upper.partner(x) == lower.partner(x) {
    upper.partner(x)
  } else {
    none
  })
}

// Returns the frontier whose cost is one higher. The one for a cost of 0 follows an empty list.
fn advance(frontier: [Int], before: [Int], after: [Int]) -> Frontier {
  cost = frontier.size
  List.filled_by(cost + 1, i => {
    by_removal = if i > 0 { frontier[i - 1] + 1 } else { 0 }
    by_insertion = if i < cost { frontier[i] } else { 0 }
    diagonal = 2 * i - cost
    var x = max(by_removal, by_insertion)
    while x < before.size and x - diagonal < after.size and before[x] == after[x - diagonal] {
      x += 1
    }

    x
  })
}

fn reaches(frontier: [Int], x: Int, y: Int) -> Bool {
  doubled_index = x - y + frontier.size - 1
  x >= 0
    and y >= 0
    and doubled_index % 2 == 0
    and frontier.get(doubled_index / 2) is some(furthest)
    and x <= furthest
}

type Edit = removal | insertion

// A shortest edit that's being traced back from the end. It takes its favorite kind of step
// whenever it can, which keeps it on the outside of all the others.
type Path { x: Int, y: Int, favorite: Edit, partners: List<Size?> }

fn Path.new(before: [Int], after: [Int], favorite: Edit) -> Path {
  Path { x: before.size, y: after.size, favorite, partners: List.filled(before.size, none) }
}

// Goes back to a point on the frontier that's one cheaper, and pairs the equal items on the way.
fn Path.undo_one_edit(edit self, cheaper: [Int], before: [Int], after: [Int]) {
  (dx, dy) = if @favorite == :removal { (1, 0) } else { (0, 1) }
  while not reaches(cheaper, @x - dx, @y - dy) {
    if @x == 0 or @y == 0 or before[@x - 1] != after[@y - 1] {
      (@x, @y) = (@x - dy, @y - dx)
      return
    }

    (@x, @y) = (@x - 1, @y - 1)
    @partners[@x] = @y
  }

  (@x, @y) = (@x - dx, @y - dy)
}

// Once every edit has been undone, the items that are left are the same in both sequences.
fn Path.partner(self, x: Size) -> Size? {
  if x < @x { x } else { @partners[x] }
}
