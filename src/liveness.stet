// Works out whether a frame still needs what's in one of its variables.

import ./layout { Placed }
import ./link { Op }

// Whether some path from this address loads the variable or takes its address before it replaces
// the variable's value. Reading it through a pointer that already exists isn't counted here.
pub fn may_read(code: [Op], from: Size, variable: Placed) -> Bool {
  var pending: List<Size> = [from], seen = Set<Size>()
  while pending.pop() is some(start) {
    for op in code[start..] {
      match op {
        :load(slot) | :address(slot, _) if slot == variable.slot => return true
        // A store only replaces the first word of an array.
        :store(slot) if slot == variable.slot and variable.size == 1 => break
        :ret => break
        :jump(target) | :jump_unless(target) => {
          if seen.add(target) { pending.push(target) }
          if op is :jump(_) { break }
        }
        else => {}
      }
    }
  }

  false
}
