// The machine's memory. The globals come first, and the stack grows upward from them. Each frame
// is its function's variables, followed by the operands of its unfinished statement.
//
// A variable gets a lock when its address is first taken, and each pointer to it carries the same
// number as a key. No number is used twice, so a pointer that has outlived its variable never opens
// whatever has that address next.

// The cases say which words are pointers, so a swap never mistakes a number for one.
pub type Word = number(Int) | pointer(address: u32, key: Int)

pub const unlocked = 0

// All the cells of a variable have the same lock.
pub data Cell { word: Word = :number(0), lock: Int = unlocked }

// An active call. `next` is where it goes on in its routine's code, so for every frame but the
// newest, that's the return address of the call that it's waiting for.
pub data Frame { routine: Size, next: Size, base: Size }

// Returns the address that a word points at, or none if it's a number or its target is gone.
pub fn Word.target(self, memory: [Cell]) -> Size? {
  :pointer(address, key) = self else return none
  if (try memory.get(address)).lock == key { address } else { none }
}

pub fn push(edit memory: List<Cell>, word: Word) { memory.push(Cell { word }) }

pub fn pop(edit memory: List<Cell>) -> Word {
  memory.pop()?.word else panic("linking counts operands")
}

pub fn replace_operands(edit memory: List<Cell>, count: Size, word: Word) {
  memory.truncate(memory.size - count + 1)
  memory[memory.size - 1].word = word
}

pub fn load(edit memory: List<Cell>, address: Size) { push(edit memory, memory[address].word) }

pub fn store(edit memory: List<Cell>, address: Size) {
  word = pop(edit memory)
  memory[address].word = word
}

pub fn push_address(edit memory: List<Cell>, address: Size, size: u32, edit last_key: Int) {
  claim memory.size == (old memory).size + 1

  if memory[address].lock == unlocked {
    last_key += 1
    for edit cell in memory[address..address + size] { cell.lock = last_key }
  }

  push(edit memory, :pointer(u32(address), memory[address].lock))
}
