// Terms and lemmas for the proof that a relocation loses nothing.

part of relocate

// How far the words just below this frame move.
spec fn Relocation.shift(self, index: Int) -> Int { index * (@new_size - @old_size) }

// Where a frame starts before it's moved. After the last frame comes the end of memory.
spec fn Relocation.start(self, index: Int, end: Int) -> Int {
  if 0 <= index < @bases.size { @bases[index] } else { end }
}

spec fn Relocation.fits_in(self, end: Int) -> Bool {
  every base in @bases { base + @old_size <= end }
}

// Whether one frame's kept variables, and the words up to the next frame, are in their new places.
spec fn Relocation.has_moved(self, index: Int, before: [Cell], after: [Cell]) -> Bool {
  base = @start(index, before.size)
  (every kept in @kept {
    every i in 0..kept.size {
      after.get(base + @shift(index) + kept.to + i) == before.get(base + kept.from + i)
    }
  })
    and every a in base + @old_size..@start(index + 1, before.size) {
      after.get(a + @shift(index + 1)) == before.get(a)
    }
}

// Frames stay in order and apart once they've moved.
proof fn Relocation.in_order(self, i: Int, j: Int, end: Int) {
  require 0 <= i < j <= @bases.size, @fits_in(end)
  claim @start(i, end) + @shift(i) + @new_size <= @start(j, end) + @shift(j)
  decreases j

  if i < j - 1 { @in_order(i, j - 1, end) }
}

proof fn Relocation.all_in_order(self, end: Int) {
  require @fits_in(end)
  claim every j in 0..=@bases.size {
    every i in 0..j {
      @start(i, end) + @shift(i) + @new_size <= @start(j, end) + @shift(j)
    }
  } by {
    @in_order(i, j, end)
  }
}
