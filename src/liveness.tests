import random { Rng }
import ./assembler { assemble }
import ./link { Symbols }

fn later_reads(code: [Op], group: [Placed]) -> List<u64> {
  find_later_reads(code, Flow(code), group)
}

// Whether p is live at the label "here". A / separates two statements.
fn is_live(body: Str) -> Bool {
  lines = body.replace("/", "\n")
  program = assemble("fn f(q)\njump here\n{lines}\npush 0; ret")
  routine = Symbols.new(program).link(program.functions[0])
  :jump(here) = routine.code[0] else panic("it starts with a jump")
  is_set(later_reads(routine.code, group_of(routine.layout.variables, 0))[here], 1)
}

test is_live {
  "var p/here: load p; drop"                              => true
  "var p/here: address p; drop"                           => true
  "var p/load p; drop/here: load q; drop"                 => false
  "var p/here: push 0; store p/load p; drop"              => false
  "var p[2]/here: push 0; store p/address p; drop"        => true
  "var p/here: push 0; ret/load p; drop"                  => false
  "var p/here: jump end/load p; drop/end:"                => false
  "var p/here: load q; jump_unless use/push 0; store p/use: load p; drop" => true
  "var p/here: load q; jump_unless end/load p; drop/end:" => true
  "var p/top: load p; drop/here: jump top"                => true
  "var p/here: jump here"                                 => false
}

// This would run out of time if the code after each jump's target were read again.
test "a long function that's full of branches is read once" {
  branches = List.filled_by(300_000, address => Op.jump_unless(address + 1))
  group = [Placed { name: "p", slot: 0, size: 1 }]
  expect later_reads(branches + [Op.ret], group)[0] == 0
  expect later_reads(branches + [Op.load(0), Op.ret], group)[0] == 1
}

// Returns the most times that the search passes back any one address's mask.
fn most_visits(code: [Op]) -> Int {
  group = List.filled_by(group_size, slot => Placed { name: "", slot, size: 1 })
  flow = Flow(code)
  var search = Search(code, flow, group), visits = List.filled(code.size, 0)
  while search.pop() is some(next) {
    visits[next] += 1
    search.pass_back(next, flow.jumps[next], code, group)
  }

  visits.max() else panic("there's some code")
}

// Adds statements that each read a variable and may store to one, and then go one of two ways.
// Their jumps go back or ahead, by a little or a lot, and they may be laid out in any order. One of
// them goes on to the code that's added next.
fn add_tangle(edit code: List<Op>, stores: Bool, edit rng: Rng) {
  (start, count, size) = (code.size, 1 + rng.below(200), 6)
  (back, ahead) = (rng.below(1 << rng.below(8)), rng.below(1 << rng.below(8)))
  var starts = List.filled_by(count, i => start + size * i)
  if rng.below(2) == 0 { rng.shuffle(edit starts) }
  starts.push(start + size * count)
  code.grow_by(size * count, :ret)
  for i in 0..count {
    target = (i - 1 - rng.below(back + 1) + rng.below(ahead + 1)).clamp(0, count)
    statement: List<Op> = [
      :load(i * group_size / count),
      if stores and rng.below(4) == 0 { :store(rng.below(group_size)) } else { :drop },
      :push(0),
      :jump_unless(starts[target]),
      :jump(starts[i + 1]),
      :jump(starts[rng.below(count + 1)]),
    ]

    for offset, op in statement { code[starts[i] + offset] = op }
  }
}

fn tangles(loops_store: Bool, edit rng: Rng) -> List<Op> {
  var code = List<Op>()
  for _ in 0..=rng.below(4) {
    add_tangle(edit code, loops_store, edit rng)
    for _ in 0..rng.below(40) { code.append([:push(0), :store(rng.below(group_size))]) }
  }

  code + [Op.push(0), Op.ret]
}

test "however jumps are laid out, nothing is visited over twice if no loop stores" (seed: u64) {
  var rng = random.new(seed)
  expect most_visits(tangles(false, edit rng)) <= 2
}

test "whatever loops store, nothing is visited over once for each variable" (seed: u64) {
  var rng = random.new(seed)
  expect most_visits(tangles(true, edit rng)) <= group_size
}
