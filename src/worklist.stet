// Chooses the address that a backward search of a routine's code visits next. That never changes
// what the search finds, but a poor order makes it carry each variable around a loop by itself.
//
// A *region* is a largest set of addresses that all lead to each other, so it's a loop along with
// all the loops that overlap it, or else one address. Each is finished before those that lead to it
// are begun. One sweep gathers its variables at its last address in the order. They spread from
// there, the most at a time first, so if nothing stops them, they reach each address together.

import ./jumps { is_jump }
import ./link { Op }

// What every search of one routine's code can share.
pub type Flow {
  pub readonly jumps: List<List<Size>>,  // By their targets.
  order: List<Size>,                     // The addresses, region by region.
  regions: List<Size>,                   // The region at each position in that order.
}
  claim @regions.size == @order.size
  claim every address in 0..@jumps.size { @order.has(address) }

pub fn Flow.new(code: [Op]) -> Flow {
  claim result.is_of(code)

  // A search looks up every address, which is too slow in the Map from `jumps_by_target`.
  var jumps = List.filled(code.size, List<Size>())
  for address, op in code {
    if op is :jump(target) | :jump_unless(target) { jumps[target].push(address) }
  }

  var order = postorder(code)
  region_of = find_regions(code, jumps, order)
  order.sort_by_int(address => region_of[address])
  regions = order.map(address => region_of[address])
  Flow { jumps, order, regions }
}

pub spec fn Flow.is_of(self, code: [Op]) -> Bool {
  @jumps.size == code.size and every to, sources in @jumps {
    every from: Size { sources.has(from) == is_jump(code, from, to) }
  }
}

// Lists the addresses as a depth-first walk leaves them. Each comes after those that it leads to,
// unless the walk came to it through them.
fn postorder(code: [Op]) -> List<Size> {
  claim every address in 0..code.size { result.has(address) }

  var is_seen = List.filled(code.size, false), path = List<Size>(), left = List<Size>()
  for start in 0..code.size {
    invariant path.is_empty() and every each in 0..start { is_seen[each] }
    invariant every each in 0..code.size { not is_seen[each] or left.has(each) }

    if is_seen[start] { continue }
    is_seen[start] = true
    path.push(start)
    while path.last() is some(address) {
      invariant every each in 0..code.size { not is_seen[each] or left.has(each) or path.has(each) }

      if unseen_successor(code[address], address, is_seen) is some(next) {
        is_seen[next] = true
        path.push(next)
      } else {
        left.push(address)
        path.pop()
      }
    }
  }

  left
}

fn unseen_successor(op: Op, address: Size, is_seen: [Bool]) -> Size? {
  if op is :jump(target) | :jump_unless(target) and not is_seen[target] { return target }
  if runs_on(op) and not is_seen[address + 1] { address + 1 } else { none }
}

fn runs_on(op: Op) -> Bool { op is not :ret | :jump(_) }

// Returns each address's region, which is numbered by its last position in the postorder. This is
// Kosaraju's algorithm.
fn find_regions(code: [Op], jumps: [List<Size>], order: [Size]) -> List<Size> {
  unknown = order.size
  var regions = List<Size>.filled(code.size, unknown), reached = List<Size>()
  for region, last in reverse order {
    reached.push(last)
    while reached.pop() is some(address) {
      if regions[address] != unknown { continue }
      regions[address] = region
      reached.extend(jumps[address])
      if address > 0 and runs_on(code[address - 1]) { reached.push(address - 1) }
    }
  }

  regions
}

// Whether a sweep that has come this far has finished each region that it has begun.
fn Flow.is_between_regions(self, position: Size) -> Bool {
  not (0 < position < @regions.size) or @regions[position] != @regions[position - 1]
}

// The addresses that are waiting for a visit.
pub type Worklist {
  flow: read Flow,
  is_waiting: List<Bool>,
  is_swept: List<Bool>,
  position: Size = 0,          // How far the sweep has come in the flow's order.
  revisits: List<List<Size>>,  // The addresses that were added behind it, by their weights.
  weight_bound: Size = 0,      // Each revisit has a smaller weight than this.
}
  // No address can wait forever. It's either ahead of the sweep, or among the revisits.
  claim @is_waiting.size == @is_swept.size and @weight_bound <= @revisits.size
  claim every address, is_swept in @is_swept {
    if not is_swept {
      any ahead in @position..@flow.order.size { @flow.order[ahead] == address }
    } else if @is_waiting[address] {
      any weight in 0..@weight_bound { @revisits[weight].has(address) }
    }
  }

pub fn Worklist.new(flow: Flow, max_weight: Size) -> Worklist {
  claim every address: Int { not result.has(address) }

  Worklist {
    flow,
    is_waiting: List.filled(flow.jumps.size, false),
    is_swept: List.filled(flow.jumps.size, false),
    revisits: List.filled(max_weight + 1, List<Size>()),
  }
}

// The weight is how many variables the address has to pass on.
pub fn Worklist.add(edit self, address: Size, weight: Size) {
  claim every each: Int { @has(each) == ((old self).has(each) or each == address) }

  @is_waiting[address] = true
  if not @is_swept[address] { return }
  @revisits[weight].push(address)
  @weight_bound = max(@weight_bound, weight + 1)
}

pub fn Worklist.pop(edit self) -> Size? {
  claim every address: Int {
    if (old self).has(address) { result is some(next) and (next == address or @has(address)) }
  }

  loop {
    invariant every each: Int { @has(each) == (old self).has(each) }

    address = if @weight_bound > 0 and @flow.is_between_regions(@position) {
      @revisits[@weight_bound - 1].pop() else {
        @weight_bound -= 1
        continue
      }
    } else {
      next = try @flow.order.get(@position)
      @position += 1
      @is_swept[next] = true
      next
    }

    if replace(edit @is_waiting[address], false) { return address }
  }
}

pub spec fn Worklist.has(self, address: Int) -> Bool { @is_waiting.get(address) == true }
