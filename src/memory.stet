// The machine's memory. The globals come first, and the stack grows upward from them. Each frame
// is its function's variables, followed by the operands of its unfinished statement.
//
// A variable gets a lock when its address is first taken, and each pointer to it carries the same
// number as a key. No number is used twice, so a pointer that has outlived its variable never opens
// whatever has that address next.

// The cases say which words are pointers, so a swap never mistakes a number for one.
pub type Word =
  | number(Int)
  | pointer(address: u32, key: Int)
  // What's in a parameter that a swap brought. It's never read, and a store replaces it like any
  // word, so running needs no test for it.
  | no_argument

pub const unlocked = 0

// All the cells of a variable have the same lock.
pub data Cell { word: Word = :number(0), lock: Int = unlocked }

// An active call. `next` is where it goes on in its routine's code, so for every frame but the
// newest, that's the return address of the call that it's waiting for.
pub data Frame { routine: Size, next: Size, base: Size }

// Returns the address that a word points at, or none if it's a number or its target is gone.
pub fn Word.target(self, memory: [Cell]) -> Size? {
  :pointer(address, key) = self else return none
  if (try memory.get(address)).lock == key { address } else { none }
}

// A pointer's key has been given out. If it still opens any word, it opens the one that it points
// at.
pub spec fn Word.is_sound(self, memory: [Cell], last_key: Int) -> Bool {
  if self is :pointer(address, key) {
    unlocked < key <= last_key and every cell in memory {
      if cell.lock == key { memory.get(address)?.lock == key }
    }
  }
}

pub fn push(edit memory: List<Cell>, word: Word) { memory.push(Cell { word }) }

pub fn pop(edit memory: List<Cell>) -> Word {
  memory.pop()?.word else panic("linking counts operands")
}

pub fn replace_operands(edit memory: List<Cell>, count: Size, word: Word) {
  memory.truncate(memory.size - count + 1)
  memory[memory.size - 1].word = word
}

pub fn load(edit memory: List<Cell>, address: Size) { push(edit memory, memory[address].word) }

pub fn store(edit memory: List<Cell>, address: Size) {
  word = pop(edit memory)
  memory[address].word = word
}

pub fn lock(edit variable: [Cell], key: Int) {
  claim every index, cell in old variable { variable[index] == Cell { ..cell, lock: key } }

  for edit cell in variable { cell.lock = key }
}
