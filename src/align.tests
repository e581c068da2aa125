import random

// Draws each letter of `before` as the index of its partner, or a dash.
fn drawn(before: Str, after: Str) -> Text {
  pairs = certain_pairs(before.bytes.map(c => Int(c)), after.bytes.map(c => Int(c)))
  pairs.map(pair => if pair is some(index) { "{index}" } else { "-" }).join("")
}

test drawn {
  "", "ab"        => ""
  "ab", ""        => "--"
  "aaa", "aaa"    => "012"
  "abc", "xaybc"  => "134"
  "abc", "axc"    => "0-2"
  "abcd", "bcda"  => "-012"
  "axbxc", "abxc" => "0-123"
  "axxb", "axb"   => "0--2"
  "axb", "axyxb"  => "0-4"
  "abcd", "acbd"  => "0--3"
}

// Lists every way to pair equal items in order, from these indexes on.
fn all_pairings(before: [Int], after: [Int], x: Size, y: Size) -> List<List<Size?>> {
  if x == before.size { return [[]] }
  var pairings = List<List<Size?>>()
  for rest in all_pairings(before, after, x + 1, y) { pairings.push([none] + rest) }
  for partner in y..after.size {
    if before[x] != after[partner] { continue }
    for rest in all_pairings(before, after, x + 1, partner + 1) {
      pairings.push([some(partner)] + rest)
    }
  }

  pairings
}

fn plain_certain_pairs(before: [Int], after: [Int]) -> List<Size?> {
  pairings = all_pairings(before, after, 0, 0)
  counts = pairings.map(pairing => pairing.count(pair => pair is not none))
  longest = pairings.filter(pairing => pairing.count(pair => pair is not none) == counts.max())
  List.filled_by(before.size, x => {
    if longest.all(pairing => pairing[x] == longest[0][x]) { longest[0][x] } else { none }
  })
}

// Every sequence of up to four items, of three kinds.
fn short_sequences() -> List<List<Int>> {
  var sequences: List<List<Int>> = [[]]
  for shorter in 0..1 + 3 + 9 + 27 {
    for item in 0..3 { sequences.push(sequences[shorter] + [item]) }
  }

  sequences
}

test "all short sequences are paired as a search of every pairing says" {
  sequences = short_sequences()
  for before in sequences {
    for after in sequences {
      expect certain_pairs(before, after) == plain_certain_pairs(before, after)
    }
  }
}

type Item = Int where 0 <= it < 4
type Items = List<Item> where it.size <= 9
type Stride = Int where 1 <= it <= 4

test "longer ones are too, however few frontiers are kept" (a: Items, b: Items, stride: Stride) {
  before = a.map(item => Int(item))
  after = b.map(item => Int(item))
  expect certain_pairs(before, after, stride) == plain_certain_pairs(before, after)
}

// A search that was quadratic in these would run out of time.
test "a long run of equal items is cut down or built up quickly" {
  long = [1] + List.filled(100_000, 0) + [2]
  short = [1] + List.filled(each(1, 50_000), 0) + [2]
  expect certain_pairs(long, short).filter_map(pair => pair) == [0, short.size - 1]
  expect certain_pairs(short, long).filter_map(pair => pair) == [0, long.size - 1]
}

// The length of the longest common subsequence of `before[..x]` and `after[..y]`, at [x][y].
fn common_lengths(before: [Int], after: [Int]) -> List<List<Int>> {
  var lengths = List.filled(before.size + 1, List.filled(after.size + 1, 0))
  for x, a in before {
    for y, b in after {
      skipping = max(lengths[x][y + 1], lengths[x + 1][y])
      lengths[x + 1][y + 1] = max(skipping, lengths[x][y] + Int(a == b))
    }
  }

  lengths
}

test "sequences that need several strides are paired as a full table says" {
  var rng = random.new(u64(each(0..5)))
  kinds = each(2, 20, 500)
  before = List.filled_by(500 + rng.below(300), _ => rng.below(kinds))
  after = List.filled_by(500 + rng.below(300), _ => rng.below(kinds))
  heads = common_lengths(before, after)
  tails = common_lengths(before.reversed(), after.reversed())
  longest = heads[before.size][after.size]
  for x, pair in certain_pairs(before, after) {
    rest = tails[before.size - x - 1]
    var choices = List<Size?>()
    for y in 0..=after.size {
      if heads[x][y] + rest[after.size - y] == longest { choices.push_unique(none) }
      if after.get(y) == before[x] and heads[x][y] + 1 + rest[after.size - y - 1] == longest {
        choices.push(y)
      }
    }

    expect pair == if choices.size == 1 { choices[0] } else { none }
  }
}
