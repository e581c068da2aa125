// Gives some frames a new layout, in place. The words above each one slide up or down to fit, and
// the pointers to everything that moves are adjusted. A word is *lost* if it has nowhere to go,
// because its variable is removed, or shrinks and ends before it.

part proofs/relocate

import ./code { WordCount }
import ./layout { Layout, Placed }
import ./memory { Cell, Word, unlocked }

// A variable that both layouts have. `size` counts the words that it keeps, which are its first.
type Kept { from: Size, to: Size, size: WordCount, new_size: WordCount } where size <= new_size

pub type Relocation {
  pub readonly bases: List<Size>,  // Where the frames start before they're moved, in order.
  pub readonly old_size: Size,
  pub readonly new_size: Size,
  pub readonly parameter_count: Size,  // These are the first words of both layouts.
  // No lock has this, and it's given to pointers that lose their targets.
  pub readonly spare_key: Int,
  kept: List<Kept>,  // In the order of the old layout.
}
  claim every j in 0..@bases.size {
    every i in 0..j { @bases[i] + @old_size <= @bases[j] }
  }
  claim every kept in @kept {
    kept.from + kept.size <= @old_size and kept.to + kept.new_size <= @new_size
  }
  claim every j, later in @kept {
    every i in 0..j { are_apart(@kept[i], later) }
  }

spec fn are_apart(a: Kept, b: Kept) -> Bool {
  a.from + a.size <= b.from and (a.to + a.new_size <= b.to or b.to + b.new_size <= a.to)
}

// A variable is kept if the new layout has its name. If it's smaller there, it loses its last
// words.
pub fn Relocation.new(
  before: Layout,
  after: Layout,
  take bases: List<Size>,
  spare_key: Int,
  parameter_count: Size = 0,
) -> Relocation {
  require every i in 1..bases.size { bases[i - 1] + before.size <= bases[i] }
  claim result.bases == old bases
    and result.old_size == before.size
    and result.new_size == after.size
    and result.parameter_count == parameter_count
    and result.spare_key == spare_key
  claim every variable in before.variables {
    if after.find(variable.name) is some(successor) { result.keeps(variable, successor) }
  }

  claim every variable in before.variables {
    if after.find(variable.name) is none { result.removes_variable(variable) }
  }

  claim result.is_between(before, after)

  var kept = List<Kept>()
  for at, variable in before.variables {
    invariant every each in kept {
      any i in 0..at {
        before.variables[i].slot == each.from
          and after.find(before.variables[i].name) is some(new)
          and min(before.variables[i].size, new.size) == each.size
          and new.slot == each.to
          and new.size == each.new_size
      }
    }

    successor = after.find(variable.name) else continue
    kept.push(Kept {
      from: variable.slot,
      to: successor.slot,
      size: min(variable.size, successor.size),
      new_size: successor.size,
    })
  }

  Relocation {
    bases,
    old_size: before.size,
    new_size: after.size,
    parameter_count,
    spare_key,
    kept,
  }
}

pub fn Relocation.loses_a_word(self) -> Bool {
  claim if not result {
    every address: Size { @destination(address) is not none }
  }

  var end = 0
  for done, kept in @kept {
    invariant end == if done == 0 { 0 } else { @kept[done - 1].from + @kept[done - 1].size }
    invariant every i in 0..done {
      @kept[i].from == if i == 0 { 0 } else { @kept[i - 1].from + @kept[i - 1].size }
    }

    if kept.from != end { return true }
    end += kept.size
  }

  end < @old_size
}

// Unlike `new_address`, this can be asked even if the new frames would be far too large.
pub fn Relocation.loses(self, address: Size) -> Bool {
  claim result == (@destination(address) is none)

  base = @bases.get(@bases.partition_point(base => base <= address) - 1) else return false
  address - base < @old_size and @kept_at(address - base) is none
}

// Whether the word at this address is a parameter that the new layout has as a local.
fn Relocation.makes_local(self, address: Size) -> Bool {
  claim result == @goes_to_local(address)

  base = @bases.get(@bases.partition_point(base => base <= address) - 1) else return false
  @kept_at(address - base) is some(kept) and kept.from < @parameter_count <= kept.to
}

inline fn Relocation.kept_at(self, slot: Int) -> Kept? {
  kept = try @kept.get(@kept.partition_point(kept => kept.from <= slot) - 1)
  if slot < kept.from + kept.size { kept } else { none }
}

// Returns where the word at this address goes, or none if it's lost.
pub fn Relocation.new_address(self, address: Size) -> Size? {
  claim result == @destination(address)

  frames_below = @bases.partition_point(base => base <= address)
  if frames_below == 0 { return address }
  index = frames_below - 1
  slot = address - @bases[index]
  if slot >= @old_size { return @new_base(index) + @new_size + (slot - @old_size) }
  kept = try @kept_at(slot)
  @new_base(index) + kept.to + (slot - kept.from)
}

// A pointer to a word that's kept has that word's new address and the same key, and one to a word
// that's lost has the spare key. A parameter that had no argument is 0 once it's a local.
// Nothing else changes.
pub spec fn Relocation.is_adjusted(self, address: Int, after: Word, memory: [Cell]) -> Bool {
  before = memory.get(address)?.word else return false
  if before is :pointer(target, key) and target < memory.size and memory[target].lock == key {
    if @destination(target) is some(moved) {
      after is :pointer(new_target, new_key) and new_target == moved and new_key == key
    } else {
      after == :pointer(target, @spare_key)
    }
  } else if before is :no_argument and @goes_to_local(address) {
    after == :number(0)
  } else {
    after == before
  }
}

// Every word that isn't lost arrives, with its lock, at the address that's given to pointers.
pub spec fn Relocation.has_delivered(self, before: [Cell], after: [Cell]) -> Bool {
  every address, cell in before {
    if @destination(address) is some(moved) {
      0 <= moved < after.size
        and after[moved].lock == cell.lock
        and @is_adjusted(address, after[moved].word, before)
    }
  }
}

pub spec fn Relocation.has_padded(self, before: [Cell], after: [Cell]) -> Bool {
  opaque

  every index, base in @bases { @is_padded(before, base, after, base + @shift(index)) }
}

spec fn Relocation.is_padded(
  self,
  before: [Cell],
  base: Int,
  after: [Cell],
  new_base: Int,
) -> Bool {
  every address in new_base..new_base + @new_size {
    after.get(address) is some(cell) and @may_fill(address - new_base, cell, before, base)
  }
}

// A word that a frame gains is blank. It has no lock, or else that of the array that it extends.
spec fn Relocation.may_fill(self, slot: Int, cell: Cell, before: [Cell], base: Int) -> Bool {
  opaque

  is_kept = any kept in @kept { kept.to <= slot < kept.to + kept.size }
  extends_array = any kept in @kept {
    kept.to <= slot < kept.to + kept.new_size and before.get(base + kept.from)?.lock == cell.lock
  }

  is_kept or (cell.word == @blank_at(slot) and (cell.lock == unlocked or extends_array))
}

pub spec fn Relocation.blank_at(self, slot: Int) -> Word {
  if slot < @parameter_count { :no_argument } else { :number(0) }
}

// Moves the frames, and adjusts the pointers. Returns whether any was given the spare key.
pub fn Relocation.apply(self, edit memory: List<Cell>) -> Bool {
  require @bases.is_empty() or @bases[@bases.size - 1] + @old_size <= memory.size

  claim memory.size == (old memory).size + @shift(@bases.size)
  claim @has_delivered(old memory, memory) and @has_padded(old memory, memory)
  claim result == @orphans_a_pointer(old memory)

  if @changes_nothing() { return false }
  uses_spare_key = @adjust_words(edit memory)
  spec adjusted = memory
  @move_frames(edit memory)
  prove every address in 0..adjusted.size { @has_arrived(address, adjusted, memory) } by {
    @arrives(address, adjusted, memory)
  }

  uses_spare_key
}

// Most fixes leave the variables alone, and then there's no need to look at memory at all.
fn Relocation.changes_nothing(self) -> Bool {
  @bases.is_empty()
    or (@old_size == @new_size and not @loses_a_word() and @kept.all(kept => kept.from == kept.to))
}

fn Relocation.new_base(self, index: Size) -> Size {
  @bases[index] + index * (@new_size - @old_size)
}

// This has to come before the move, while each pointer still opens its target's lock.
fn Relocation.adjust_words(self, edit memory: [Cell]) -> Bool {
  claim every address, cell in old memory {
    memory[address].lock == cell.lock and @is_adjusted(address, memory[address].word, old memory)
  }

  claim result == @orphans_a_pointer(old memory)

  var uses_spare_key = false
  for holder in 0..memory.size {
    if memory[holder].word is :no_argument and @makes_local(holder) {
      memory[holder].word = :number(0)
    }

    target = memory[holder].word.target(memory) else continue
    moved = @new_address(target) else {
      // The rest of its array may keep the lock, and come to cover this address.
      memory[holder].word = :pointer(u32(target), @spare_key)
      uses_spare_key = true
      continue
    }

    if moved != target {
      memory[holder].word = :pointer(u32(moved), memory[target].lock)
    }
  }

  uses_spare_key
}

// The order of the moves keeps each from overwriting a word that hasn't moved yet.
fn Relocation.move_frames(self, edit memory: List<Cell>) {
  proved require @fits_in(memory.size)
  claim memory.size == (old memory).size + @shift(@bases.size)
  claim every a in 0..@start(0, (old memory).size) { memory[a] == (old memory)[a] }
  claim every index in 0..@bases.size { @has_moved(index, old memory, memory) }

  claim @has_padded(old memory, memory)

  spec original = memory
  old_end = memory.size
  proof @all_in_order(old_end)
  new_end = old_end + @bases.size * (@new_size - @old_size)
  var saved = List.filled(@old_size, Cell {})
  if new_end > old_end {
    memory.grow_to(new_end, Cell {})
    for index in reverse 0..@bases.size {
      invariant every a in 0..@start(index, old_end) { memory[a] == original[a] }
      invariant every done in index..@bases.size { @has_moved(done, original, memory) }
      invariant every done in index..@bases.size {
        @is_padded(original, @bases[done], memory, @bases[done] + @shift(done))
      }

      @move_frame(index, old_end, edit memory, edit saved)
    }
  } else {
    for index in 0..@bases.size {
      invariant every a in @start(index, old_end)..old_end { memory[a] == original[a] }

      // This mirrors the loop above: the frames that are done stay done.
      invariant every done in 0..index { @has_moved(done, original, memory) }
      invariant every done in 0..index {
        @is_padded(original, @bases[done], memory, @bases[done] + @shift(done))
      }

      @move_frame(index, old_end, edit memory, edit saved)
    }

    memory.truncate(new_end)
  }
}

// Moves one frame's variables, and all that's between them and the next frame that has to change.
fn Relocation.move_frame(
  self,
  index: Size,
  old_end: Size,
  edit memory: [Cell],
  edit saved: [Cell],
) {
  spec end = @start(index + 1, old_end)

  proved require index < @bases.size and @fits_in(old_end) and old_end <= memory.size
  claim every kept in @kept {
    every i in 0..kept.size {
      memory[@bases[index] + @shift(index) + kept.to + i]
        == (old memory)[@bases[index] + kept.from + i]
    }
  }

  claim end + @shift(index + 1) <= memory.size or @shift(index + 1) == 0
  claim every a in @bases[index] + @old_size..end {
    memory[a + @shift(index + 1)] == (old memory)[a]
  }

  claim every a in 0..memory.size {
    @bases[index] + @shift(index) <= a < end + @shift(index + 1) or memory[a] == (old memory)[a]
  }

  claim @is_padded(old memory, @bases[index], memory, @bases[index] + @shift(index))

  base = @bases[index]
  new_base = @new_base(index)
  rest = base + @old_size
  new_rest = new_base + @new_size
  saved.copy_from(memory[base..rest])
  if new_rest != rest {
    memory.copy_items(rest, new_rest, (@bases.get(index + 1) else old_end) - rest)
  }

  @rebuild(saved, edit memory[new_base..new_rest])
  prove every a in new_base..new_rest { @may_fill(a - new_base, memory[a], saved, 0) }
}

fn Relocation.rebuild(self, old_frame: [Cell], edit frame: [Cell]) {
  require old_frame.size == @old_size, frame.size == @new_size
  claim every kept in @kept {
    every i in 0..kept.size { frame[kept.to + i] == old_frame[kept.from + i] }
  }

  claim @is_padded(old_frame, 0, frame, 0)

  frame[..@parameter_count].fill(Cell { word: :no_argument })
  frame[@parameter_count..].fill(Cell {})
  for kept in @kept {
    for i in 0..kept.size { frame[kept.to + i] = old_frame[kept.from + i] }

    // A pointer into an array can reach the words that the array gains.
    for i in kept.size..kept.new_size { frame[kept.to + i].lock = old_frame[kept.from].lock }
  }
}
