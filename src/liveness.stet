// Works out whether a frame still needs what's in its variables.

part proofs/liveness

import ./jumps { is_jump }
import ./layout { Placed }
import ./link { Op }
import ./worklist { Flow, Worklist }

// Variables are searched for in groups, with one bit of a mask for each.
pub const group_size = 64

pub fn group_of(variables: [Placed], number: Size) -> [Placed] {
  variables[number * group_size..].first_items(group_size)
}

// For each address, returns the mask of the variables that some path from there loads or takes the
// address of before it replaces their values. Reading through a pointer that already exists isn't
// counted here.
pub fn find_later_reads(code: [Op], flow: Flow, group: [Placed]) -> List<u64> {
  proved require is_group(group) and flow.is_of(code)
  claim result.size == code.size
  claim every address, mask in result { marks_later_reads(mask, code, address, group) }

  var search = Search(code, flow, group)
  while search.pop() is some(next) {
    // Every mark is true, every read is marked, and only a pending mark has further to go.
    invariant search.is_sound(code, group) and search.marks_reads(code, code.size, group)
    invariant every address in 0..code.size {
      search.is_pending(address) or search.has_passed_back(address, code, group)
    }

    search.pass_back(next, flow.jumps[next], code, group)
  }

  proof search.is_exact(code, group)
  search.masks
}

// Works back from each read. An address is pending if its mask has grown since it was passed back.
type Search { masks: List<u64>, pending: Worklist }

fn Search.new(code: [Op], flow: Flow, group: [Placed]) -> Search {
  proved require is_group(group)
  claim result.is_sound(code, group) and result.marks_reads(code, code.size, group)
  claim every address in 0..code.size {
    every bit in 0..group.size {
      if result.marks(address, bit) { result.is_pending(address) }
    }
  }

  var search = Search { masks: List.filled(code.size, 0), pending: Worklist(flow, group_size) }
  for address, op in code {
    if op is :load(slot) | :address(slot, _) and bit_of(slot, group) is some(bit) {
      proof read_counts(code, address, group[bit])
      search.add(address, only(bit))
    }
  }

  search
}

// Adds this address's mask to those of the instruction before it, and of the jumps to it.
fn Search.pass_back(edit self, next: Size, jumps: [Size], code: [Op], group: [Placed]) {
  require next < code.size
  proved require is_group(group) and @is_sound(code, group)
  proved require every address: Size { jumps.has(address) == is_jump(code, address, next) }
  claim @is_sound(code, group) and @has_grown_from(old self)
  claim @is_pending(next) or @has_passed_back(next, code, group)

  spec before = self
  mask = @masks[next]
  prove every bit in 0..group.size { has_bit(mask, bit) == before.marks(next, bit) }
  if next > 0 {
    proof reads_count_earlier(code, next - 1, next, group)
    @add(next - 1, survivors(mask, code[next - 1], group))
  }

  spec stepped = self
  for done, jump in jumps {
    invariant @is_sound(code, group) and @has_grown_from(stepped)
    invariant every i in 0..done {
      every bit in 0..group.size {
        if before.marks(next, bit) { @marks(jumps[i], bit) }
      }
    }

    proof reads_count_earlier(code, jump, next, group)
    @add(jump, mask)
  }
}

fn Search.add(edit self, address: Size, mask: u64) {
  claim @has_grown_from(old self)
  claim every each in 0..@masks.size {
    every bit in 0..group_size {
      @marks(each, bit) == ((old self).marks(each, bit) or (each == address and has_bit(mask, bit)))
    }
  }

  grown = either(@masks[address], mask)
  if grown == @masks[address] { return }
  @masks[address] = grown
  @pending.add(address, grown.count_ones())
}

fn Search.pop(edit self) -> Size? {
  claim @masks == old @masks
  claim every address in 0..@masks.size {
    (every bit in 0..group_size { @marks(address, bit) == (old self).marks(address, bit) })
      and if (old self).is_pending(address) {
        result is some(next) and (next == address or @is_pending(address))
      }
  }

  @pending.pop()
}

// Leaves out the variables whose values don't go on from this instruction to the one after it.
fn survivors(mask: u64, op: Op, group: [Placed]) -> u64 {
  proved require is_group(group)
  claim every bit, variable in group {
    has_bit(result, bit) == (has_bit(mask, bit) and falls_through(op, variable))
  }

  match op {
    :ret | :jump(_) => 0
    // A store only replaces the first word of an array.
    :store(slot) if bit_of(slot, group) is some(bit) and group[bit].size == 1 => without(mask, bit)
    else => mask
  }
}

// Returns the position in the group of the variable that starts at this slot.
fn bit_of(slot: Size, group: [Placed]) -> Bit? {
  proved require is_group(group)
  claim if result is some(found) { found < group.size }
  claim every each, variable in group { (result == each) == (variable.slot == slot) }

  bit = group.partition_point(variable => variable.slot < slot)
  if (try group.get(bit)).slot == slot { bit } else { none }
}

pub type Bit = Int where 0 <= it < group_size

pub fn is_set(mask: u64, bit: Bit) -> Bool {
  claim result == has_bit(mask, bit)

  (mask >> bit) & 1 == 1
}

fn only(bit: Bit) -> u64 {
  claim every each in 0..64 { has_bit(result, each) == (each == bit) }

  u64(1) << bit
}

fn without(mask: u64, bit: Bit) -> u64 {
  claim every each in 0..64 {
    has_bit(result, each) == (has_bit(mask, each) and each != bit)
  }

  mask & ~(u64(1) << bit)
}

fn either(a: u64, b: u64) -> u64 {
  claim every bit in 0..64 { has_bit(result, bit) == (has_bit(a, bit) or has_bit(b, bit)) }

  a | b
}

pub spec fn marks_later_reads(mask: u64, code: [Op], from: Int, group: [Placed]) -> Bool {
  every bit, variable in group { has_bit(mask, bit) == is_read_later(code, from, variable) }
}

pub spec fn is_read_later(code: [Op], from: Int, variable: Placed) -> Bool {
  opaque

  any address, op in code {
    reads(op, variable) and survives(code, from, address, variable)
  }
}

spec fn reads(op: Op, variable: Placed) -> Bool {
  op is :load(slot) | :address(slot, _) and slot == variable.slot
}

// Whether the value that the variable has at one address may still be in it at the other.
spec fn survives(code: [Op], from: Int, to: Int, variable: Placed) -> Bool {
  opaque

  any path: Path { is_path(path, code, from, to, variable) }
}

spec data Path { addresses: List<Int> }

spec fn is_path(path: Path, code: [Op], from: Int, to: Int, variable: Placed) -> Bool {
  addresses = path.addresses
  addresses.first() == from
    and addresses.last() == to
    and every i in 1..addresses.size { leads_to(code, addresses[i - 1], addresses[i], variable) }
}

spec fn leads_to(code: [Op], address: Int, next: Int, variable: Placed) -> Bool {
  op = code.get(address) else return false
  (falls_through(op, variable) and next == address + 1)
    or (op is :jump(target) | :jump_unless(target) and next == target)
}

spec fn falls_through(op: Op, variable: Placed) -> Bool {
  is_replaced = variable.size == 1 and op == :store(variable.slot)
  op is not :ret | :jump(_) and not is_replaced
}
