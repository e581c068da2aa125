// Works out whether a frame still needs what's in one of its variables.

part proofs/liveness

import ./layout { Placed }
import ./link { Op }

// Whether some path from this address loads the variable or takes its address before it replaces
// the variable's value. Reading it through a pointer that already exists isn't counted here.
pub fn may_read(code: [Op], from: Size, variable: Placed) -> Bool {
  claim result == is_read_later(code, from, variable)

  var pending: List<Size> = [from], seen = List.filled(code.size, false)
  proof path_starts(code, from, variable)
  while pending.pop() is some(address) {
    invariant every each in pending { survives(code, from, each, variable) }
    invariant seen.get(from) == true or pending.has(from)
    invariant every done, op in code {
      if seen[done] { not reads(op, variable) }
    }

    invariant every done in 0..code.size {
      every next: Int {
        if seen[done] and leads_to(code, done, next, variable) {
          seen.get(next) == true or any each in pending { each == next }
        }
      }
    }

    if seen[address] { continue }
    seen[address] = true
    proof path_goes_on(code, from, address, variable)
    match code[address] {
      :load(slot) | :address(slot, _) if slot == variable.slot => return true
      // A store only replaces the first word of an array.
      :store(slot) if slot == variable.slot and variable.size == 1 => {}
      :ret => {}
      :jump(target) => pending.push(target)
      :jump_unless(target) => pending.extend([target, address + 1])
      else => pending.push(address + 1)
    }
  }

  false
}

pub spec fn is_read_later(code: [Op], from: Int, variable: Placed) -> Bool {
  opaque

  any address, op in code {
    reads(op, variable) and survives(code, from, address, variable)
  }
}

spec fn reads(op: Op, variable: Placed) -> Bool {
  op is :load(slot) | :address(slot, _) and slot == variable.slot
}

// Whether the value that the variable has at one address may still be in it at the other.
spec fn survives(code: [Op], from: Int, to: Int, variable: Placed) -> Bool {
  opaque

  any path: Path { is_path(path, code, from, to, variable) }
}

spec data Path { addresses: List<Int> }

spec fn is_path(path: Path, code: [Op], from: Int, to: Int, variable: Placed) -> Bool {
  addresses = path.addresses
  addresses.first() == from
    and addresses.last() == to
    and every i in 1..addresses.size { leads_to(code, addresses[i - 1], addresses[i], variable) }
}

spec fn leads_to(code: [Op], address: Int, next: Int, variable: Placed) -> Bool {
  op = code.get(address) else return false
  is_replaced = variable.size == 1 and op == :store(variable.slot)
  falls_through = op is not :ret | :jump(_) and not is_replaced
  (falls_through and next == address + 1)
    or (op is :jump(target) | :jump_unless(target) and next == target)
}
