// Terms and lemmas for the proof that `find_later_reads` follows every path, and no others.

part of liveness

pub spec fn is_group(group: [Placed]) -> Bool {
  group.size <= group_size and every j, later in group {
    every i in 0..j { group[i].slot < later.slot }
  }
}

spec fn Search.marks(self, address: Int, bit: Int) -> Bool {
  opaque

  @masks.get(address) is some(mask) and has_bit(mask, bit)
}

spec fn Search.is_pending(self, address: Int) -> Bool {
  opaque

  @pending.has(address)
}

// Whether no mark is lost, and each address that has gained one is pending, as are those that were.
spec fn Search.has_grown_from(self, before: Search) -> Bool {
  @masks.size == before.masks.size and every address in 0..@masks.size {
    (if before.is_pending(address) { @is_pending(address) }) and every bit in 0..group_size {
      if @marks(address, bit) != before.marks(address, bit) {
        @marks(address, bit) and @is_pending(address)
      }
    }
  }
}

// Whether each variable that's marked is read later.
spec fn Search.is_sound(self, code: [Op], group: [Placed]) -> Bool {
  @masks.size == code.size and every address in 0..code.size {
    every bit, variable in group {
      if @marks(address, bit) { is_read_later(code, address, variable) }
    }
  }
}

spec fn Search.marks_reads(self, code: [Op], end: Int, group: [Placed]) -> Bool {
  every address, op in code {
    every bit, variable in group {
      if address < end and reads(op, variable) { @marks(address, bit) }
    }
  }
}

// Whether this address's marks are on all the addresses that lead to it.
spec fn Search.has_passed_back(self, next: Int, code: [Op], group: [Placed]) -> Bool {
  every address in 0..code.size {
    every bit, variable in group {
      if @marks(next, bit) and leads_to(code, address, next, variable) { @marks(address, bit) }
    }
  }
}

proof fn read_counts(code: [Op], address: Int, variable: Placed) {
  require code.get(address) is some(op) and reads(op, variable)
  claim is_read_later(code, address, variable)

  prove is_path(Path { addresses: [address] }, code, address, address, variable)
}

proof fn reads_count_earlier(code: [Op], address: Int, next: Int, group: [Placed]) {
  claim every variable in group {
    if leads_to(code, address, next, variable) and is_read_later(code, next, variable) {
      is_read_later(code, address, variable)
    }
  } by {
    prove every to in 0..code.size {
      if survives(code, next, to, variable) { survives(code, address, to, variable) }
    } by {
      prove every path: Path {
        if is_path(path, code, next, to, variable) { survives(code, address, to, variable) }
      } by {
        prove is_path(Path { addresses: [address] + path.addresses }, code, address, to, variable)
      }
    }
  }
}

proof fn Search.misses_no_read(self, code: [Op], group: [Placed], from: Int, bit: Int) {
  require @marks_reads(code, code.size, group), 0 <= bit < group.size
  require every next in 0..code.size { @has_passed_back(next, code, group) }
  claim if not @marks(from, bit) { not is_read_later(code, from, group[bit]) } by {
    prove every to in 0..code.size {
      if survives(code, from, to, group[bit]) { not @marks(to, bit) }
    } by {
      prove every path: Path {
        if is_path(path, code, from, to, group[bit]) { not @marks(to, bit) }
      } by {
        prove every i in 0..path.addresses.size {
          if 0 <= path.addresses[i] < code.size { not @marks(path.addresses[i], bit) }
        }
      }
    }
  }
}

proof fn Search.is_exact(self, code: [Op], group: [Placed]) {
  require @is_sound(code, group), @marks_reads(code, code.size, group)
  require every next in 0..code.size { @has_passed_back(next, code, group) }
  claim every address, mask in @masks { marks_later_reads(mask, code, address, group) } by {
    prove every bit, variable in group {
      has_bit(mask, bit) == is_read_later(code, address, variable)
    } by {
      @misses_no_read(code, group, address, bit)
    }
  }
}
