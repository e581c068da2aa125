// Finds the jumps that lead to each address in a routine's code.

import ./link { Op }

// For each address that's jumped to, returns the addresses of those jumps.
pub fn jumps_by_target(code: [Op]) -> Map<Size, List<Size>> {
  claim lists_jumps(result, code, code.size)

  var jumps = Map<Size, List<Size>>()
  for address, op in code {
    invariant lists_jumps(jumps, code, address)

    if op is :jump(target) | :jump_unless(target) { jumps.get_or_insert(target, []).push(address) }
  }

  jumps
}

// Whether these are jumps to their targets, and none that's below `end` is left out.
pub spec fn lists_jumps(jumps: Map<Size, List<Size>>, code: [Op], end: Int) -> Bool {
  (every target, sources in jumps {
    not sources.is_empty() and every source in sources { is_jump(code, source, target) }
  })
    and every address, op in code {
      if address < end and op is :jump(target) | :jump_unless(target) {
        jumps.get(target) is some(sources) and sources.has(address)
      }
    }
}

pub spec fn is_jump(code: [Op], from: Int, to: Int) -> Bool {
  code.get(from) is some(:jump(target) | :jump_unless(target)) and target == to
}
