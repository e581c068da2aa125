// Terms and lemmas for the proof that a relocation loses nothing.

part of relocate

// How far the words just below this frame move.
pub spec fn Relocation.shift(self, index: Int) -> Int { index * (@new_size - @old_size) }

// Where a frame starts before it's moved. After the last frame comes the end of memory.
spec fn Relocation.start(self, index: Int, end: Int) -> Int {
  if 0 <= index < @bases.size { @bases[index] } else { end }
}

pub spec fn Relocation.fits_in(self, end: Int) -> Bool {
  every base in @bases { base + @old_size <= end }
}

// Whether one frame's kept variables, and the words up to the next frame, are in their new places.
spec fn Relocation.has_moved(self, index: Int, before: [Cell], after: [Cell]) -> Bool {
  base = @start(index, before.size)
  (every kept in @kept {
    every i in 0..kept.size {
      after.get(base + @shift(index) + kept.to + i) == before.get(base + kept.from + i)
    }
  })
    and every a in base + @old_size..@start(index + 1, before.size) {
      after.get(a + @shift(index + 1)) == before.get(a)
    }
}

// Frames stay in order and apart once they've moved.
proof fn Relocation.in_order(self, i: Int, j: Int, end: Int) {
  require 0 <= i < j <= @bases.size, @fits_in(end)
  claim @start(i, end) + @shift(i) + @new_size <= @start(j, end) + @shift(j)
  decreases j

  if i < j - 1 { @in_order(i, j - 1, end) }
}

proof fn Relocation.all_in_order(self, end: Int) {
  require @fits_in(end)
  claim every j in 0..=@bases.size {
    every i in 0..j {
      @start(i, end) + @shift(i) + @new_size <= @start(j, end) + @shift(j)
    }
  } by {
    @in_order(i, j, end)
  }
}

// `new_address` with exact arithmetic, so that it has an answer for any address.
pub spec fn Relocation.destination(self, address: Int) -> Int? {
  frames_below = @bases.partition_point(base => base <= address)
  if frames_below == 0 { return address }
  slot = address - @bases[frames_below - 1]
  if slot >= @old_size { return address + @shift(frames_below) }
  kept = try @kept.get(@kept.partition_point(kept => kept.from <= slot) - 1)
  if slot >= kept.from + kept.size { return none }
  address + @shift(frames_below - 1) + kept.to - kept.from
}

pub spec fn Relocation.goes_to_local(self, address: Int) -> Bool {
  opaque

  any base in @bases {
    any kept in @kept {
      kept.from <= address - base < kept.from + kept.size
        and kept.from < @parameter_count <= kept.to
    }
  }
}

pub spec fn Relocation.keeps(self, variable: Placed, successor: Placed) -> Bool {
  any kept in @kept {
    kept.from == variable.slot
      and kept.to == successor.slot
      and kept.size == min(variable.size, successor.size)
  }
    and variable.slot + variable.size <= @old_size
    and every kept in @kept {
      kept.from <= variable.slot or variable.slot + variable.size <= kept.from
    }
}

// Whether some pointer's target is lost.
pub spec fn Relocation.orphans_a_pointer(self, memory: [Cell]) -> Bool {
  any cell in memory {
    cell.word.target(memory) is some(target) and @destination(target) is none
  }
}

// A word of a kept variable goes to the same word of its successor, in the same frame, if that
// has such a word.
pub proof fn Relocation.moves_variable(
  self,
  index: Int,
  variable: Placed,
  successor: Placed,
  address: Int,
) {
  require 0 <= index < @bases.size, @keeps(variable, successor)
  require 0 <= address - @bases[index] - variable.slot < variable.size
  claim if address - @bases[index] - variable.slot < successor.size {
    @destination(address) is some(moved)
      and moved == address + @shift(index) + successor.slot - variable.slot
      and @goes_to_local(address) == (variable.slot < @parameter_count <= successor.slot)
  } else {
    @destination(address) is none
  }
}

pub spec fn Relocation.removes_variable(self, variable: Placed) -> Bool {
  variable.slot + variable.size <= @old_size and every kept in @kept {
    kept.from + kept.size <= variable.slot or variable.slot + variable.size <= kept.from
  }
}

pub proof fn Relocation.loses_removed_word(self, index: Int, variable: Placed, address: Int) {
  require 0 <= index < @bases.size,
    @removes_variable(variable),
    variable.has(address - @bases[index])
  claim @destination(address) is none
}

// Any other word slides by the growth of the frames below it.
pub proof fn Relocation.slides(self, frames_below: Int, address: Int) {
  require 0 <= frames_below <= @bases.size
  require frames_below == 0 or @bases[frames_below - 1] + @old_size <= address
  require frames_below == @bases.size or address < @bases[frames_below]
  claim @destination(address) is some(moved) and moved == address + @shift(frames_below)
  claim not @goes_to_local(address)
}

spec fn Relocation.has_arrived(self, address: Int, before: [Cell], after: [Cell]) -> Bool {
  if @destination(address) is some(moved) { after.get(moved) == before.get(address) }
}

proof fn Relocation.arrives(self, address: Int, before: [Cell], after: [Cell]) {
  require 0 <= address < before.size, @fits_in(before.size)
  require every a in 0..@start(0, before.size) { after.get(a) == before.get(a) }
  require every index in 0..@bases.size { @has_moved(index, before, after) }
  claim @has_arrived(address, before, after)
}

// Whether all that it keeps is variables that these layouts share.
pub spec fn Relocation.is_between(self, before: Layout, after: Layout) -> Bool {
  opaque

  every kept in @kept {
    any variable in before.variables {
      after.find(variable.name) is some(successor)
        and (kept.from, kept.size) == (variable.slot, min(variable.size, successor.size))
        and (kept.to, kept.new_size) == (successor.slot, successor.size)
    }
  }
}

// A word of a new variable is blank, and so is one that an array has gained.
pub proof fn Relocation.clears_new_word(
  self,
  index: Int,
  old_layout: Layout,
  new_layout: Layout,
  variable: Placed,
  offset: Int,
  before: [Cell],
  after: [Cell],
) {
  require 0 <= index < @bases.size, @has_padded(before, after)
  require @is_between(old_layout, new_layout), @new_size == new_layout.size
  require new_layout.variables.has(variable),
    (old_layout.find(variable.name)?.size else 0) <= offset < variable.size
  claim after.get(@bases[index] + @shift(index) + variable.slot + offset)?.word
    == @blank_at(variable.slot + offset)

  slot = variable.slot + offset
  prove @may_fill(slot, after[@bases[index] + @shift(index) + slot], before, @bases[index])
}

// Whether one word gives its lock to another, by moving there or by being the start of its array.
pub spec fn Relocation.passes_lock(self, from: Int, to: Int) -> Bool {
  opaque

  @destination(from) == to or any index, base in @bases {
    any kept in @kept {
      from == base + kept.from and 0 <= to - base - @shift(index) - kept.to < kept.new_size
    }
  }
}

pub proof fn Relocation.passes_lock_by_sliding(self, frames_below: Int, from: Int, to: Int) {
  require 0 <= frames_below <= @bases.size
  require frames_below == 0 or @bases[frames_below - 1] + @old_size <= from
  require frames_below == @bases.size or from < @bases[frames_below]
  claim @destination(from) is not none
  claim if @passes_lock(from, to) { to == from + @shift(frames_below) }
}

pub proof fn Relocation.passes_lock_to_successor(
  self,
  index: Int,
  before: Layout,
  after: Layout,
  variable: Placed,
  from: Int,
  to: Int,
) {
  require 0 <= index < @bases.size, @is_between(before, after), @old_size == before.size
  require before.variables.has(variable), variable.has(from - @bases[index])
  claim if @passes_lock(from, to) {
    after.find(variable.name) is some(successor)
      and successor.has(to - @bases[index] - @shift(index))
  }
}

// How many of the first `count` frames start at or below this address once they've moved.
spec fn Relocation.moved_below(self, address: Int, count: Int) -> Int {
  require 0 <= count <= @bases.size
  claim 0 <= result <= count
  claim result == 0 or @bases[result - 1] + @shift(result - 1) <= address
  claim result == count or address < @bases[result] + @shift(result)

  if count == 0 or @bases[count - 1] + @shift(count - 1) <= address {
    count
  } else {
    @moved_below(address, count - 1)
  }
}

// The old address of a word, or for one that an array gains, of that array. It's -1 in a new
// variable.
pub spec fn Relocation.origin(self, address: Int) -> Int {
  opaque

  below = @moved_below(address, @bases.size)
  if below == 0 { return address }
  slot = address - @bases[below - 1] - @shift(below - 1)
  if slot >= @new_size { return address - @shift(below) }
  kept = @kept.first_where(each => each.to <= slot < each.to + each.new_size) else return -1
  @bases[below - 1] + kept.from + if slot < kept.to + kept.size { slot - kept.to } else { 0 }
}

// Every lock and every pointer that's in memory after a relocation came from before it. So did
// every missing argument, unless a parameter is new.
pub proof fn Relocation.has_origin(self, address: Int, before: [Cell], after: [Cell]) {
  require @fits_in(before.size), after.size == before.size + @shift(@bases.size)
  require 0 <= address < after.size, @has_delivered(before, after), @has_padded(before, after)

  spec from = @origin(address)
  claim if after[address].lock != unlocked {
    0 <= from < before.size
      and before[from].lock == after[address].lock
      and @passes_lock(from, address)
  }

  claim if after[address].word is :pointer(_, _) {
    0 <= from < before.size and @destination(from) == address
  }

  claim if after[address].word is :no_argument {
    (0 <= from < before.size and @destination(from) == address)
      or (not @bases.is_empty() and any slot in 0..@parameter_count { not @fills(slot) })
  }

  below = @moved_below(address, @bases.size)
  if below > 0 and address < @bases[below - 1] + @shift(below - 1) + @new_size {
    slot = address - @bases[below - 1] - @shift(below - 1)
    prove @may_fill(slot, after[address], before, @bases[below - 1])
    prove @fills(slot) or after[address].word == @blank_at(slot)
    if @kept.first_where(each => each.to <= slot < each.to + each.new_size) is some(kept) {
      prove every each in @kept {
        if each.to <= slot < each.to + each.new_size { each == kept }
      }

      if slot < kept.to + kept.size { prove @destination(from) == address }
    }
  }
}

// Whether a kept word goes to this slot.
pub spec fn Relocation.fills(self, slot: Int) -> Bool {
  opaque

  any kept in @kept { kept.to <= slot < kept.to + kept.size }
}
