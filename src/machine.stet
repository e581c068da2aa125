// The simulated machine. It's paused whenever `run` isn't running.

// Looking at a machine, and the steps of changing one.
part inspect, swap, rewind, plan, judge, carry_out

// The rules that can put a frame in the way, and the search that three of them share.
part arguments, live_pointers, scope, shrink, later_reads

// The terms that the claims use, and their proofs.
part rules/later_reads, rules/live_pointers, rules/plan, rules/refusal, rules/rewind, rules/scope
part rules/swap
part proofs/arguments, proofs/carry_out, proofs/judge, proofs/later_reads, proofs/live_pointers
part proofs/locks, proofs/machine, proofs/plan, proofs/rewind, proofs/scope, proofs/shrink
part proofs/swap, proofs/values

import ./code { Function, Operator, Program, WordCount }
import ./layout { Layout, Placed }
import ./link { InvalidCode, Op, Routine, Symbols, operands_at, starts_at }
import ./liveness {
  find_later_reads, group_of, group_size, is_read_later, is_set, marks_later_reads,
}
import ./memory { Cell, Frame, Word, load, lock, pop, push, replace_operands, store, unlocked }
import ./refusal { BlockedFrame, Change, Holder, Reason, Refusal }
import ./relocate { Relocation }
import ./worklist { Flow }
import ./resume {
  Alignment, Place, additions_keep_globals, additions_leave_a_place, is_alignment, is_safe_place,
  matching_place, matching_place_is_safe, matching_place_skips_nothing, only_adds_statements,
  safe_place_suits_frame, same_code_keeps_places, skips_nothing, suits_frame,
}

pub type Machine {
  symbols: Symbols,
  routines: List<Routine>,
  memory: List<Cell>,
  frames: List<Frame>,  // The oldest is first.
  max_words: WordCount,
  last_key: Int = unlocked,
  answer: Int = 0,                       // What main returned, once there are no frames.
  has_gained_a_parameter: Bool = false,  // Whether a swap has ever brought one to an active frame.
}
  // Memory is the globals and then the frames, with no gap or overlap. Each frame is at a place in
  // its routine's code, and has its variables and just the operands that the code expects there.
  claim @start_of(0) == @symbols.globals.size
  claim every depth in 0..@frames.size { @is_sound(depth) }

  // A lock is only ever on one variable, so a pointer that dangles can never open another.
  claim @last_key >= unlocked
  claim every cell in @memory {
    unlocked <= cell.lock <= @last_key and cell.word.is_sound(@memory, @last_key)
  }
  claim locks_fit(@memory, @frames, @routines, @symbols.globals)
  claim every routine in @routines { @symbols.knows_addresses_in(routine.code, routine.layout) }

  // Until a frame has gained a parameter, a swap needn't search memory for missing arguments.
  claim every cell in @memory { @has_gained_a_parameter or cell.word is not :no_argument }

  // Every call is of a routine that exists, and passes as many arguments as that takes.
  claim @symbols.describes(@routines)
  claim every routine in @routines { @symbols.knows_calls_in(routine.code) }

Machine is Equal

// Why `run` returned. An instruction that faults has no effect, and the next run tries it again.
pub type Stop = printed(Int) | finished(Int) | out_of_steps | fault(Fault)

pub type Fault =
  | overflow
  | division_by_zero
  | not_a_number
  | not_a_pointer
  | dangling_pointer
  | out_of_bounds
  | stack_overflow

// Returns a machine that's paused at the start of main. A call faults if it would need more than
// `max_words` in all, counting one word for each frame as well as the variables and operands.
pub fn Machine.new(program: Program, max_words: WordCount = 1 << 22) -> Machine fails InvalidCode {
  symbols = Symbols.new(program)
  routines = program.functions.map(function => symbols.link(function))
  main = symbols.index_of_main()
  size = symbols.globals.size + routines[main].layout.size
  if size + 1 > max_words { fail InvalidCode { flaw: :exceeds_max_words(max_words) } }

  frames = [Frame { routine: main, next: 0, base: symbols.globals.size }]
  Machine { symbols, routines, memory: List.filled(size, Cell {}), frames, max_words }
}

// Runs until the program prints, finishes or faults, or has run this many instructions.
pub fn Machine.run(edit self, max_steps: Int = Int.max_value()) -> Stop {
  // A pointer that dangles never points at anything again, wherever it's copied to.
  claim every word: Word {
    if word.is_sound(old @memory, old @last_key) and word.target(old @memory) is none {
      word.target(@memory) is none
    }
  }

  var steps_left = max_steps
  while @frames.size > 0 {
    if steps_left <= 0 { return :out_of_steps }
    steps_left -= 1
    printed = @step() catch fault { return :fault(fault) }
    if printed is some(number) { return :printed(number) }
  }

  :finished(@answer)
}

// Runs one instruction, and returns the number that it printed, if any. Each makes all of its
// tests before it changes anything.
inline fn Machine.step(edit self) -> Int? {
  claim @reuses_no_key(old self)

  depth = @frames.size - 1
  frame = @frames[depth]
  prove @is_sound(depth)
  proof @newest_frame_owns_its_locks()
  spec var before = self
  proof @routines[frame.routine].goes_on_from(frame.next)
  var next = frame.next + 1, printed: Int? = none
  match @routines[frame.routine].code[frame.next] {
    :push(number) => push(edit @memory, :number(number))
    :drop => _ = pop(edit @memory)
    :apply(operator) => {
      number = apply(operator, @operand(1), @operand(0))
      replace_operands(edit @memory, 2, :number(number))
    }
    :load(slot) => load(edit @memory, frame.base + slot)
    :store(slot) => store(edit @memory, frame.base + slot)
    :address(slot, size) => {
      pointer = @pointer_to(frame.base + slot, size)
      spec before = self
      push(edit @memory, pointer)
    }
    :load_global(address) => load(edit @memory, address)
    :store_global(address) => store(edit @memory, address)
    :address_global(address, size) => {
      pointer = @pointer_to(address, size)
      spec before = self
      push(edit @memory, pointer)
    }
    :offset => {
      pointer = @offset(@operand(1), as_number(@operand(0)))
      replace_operands(edit @memory, 2, pointer)
    }
    :read => {
      word = @memory[@follow(@operand(0))].word
      replace_operands(edit @memory, 1, word)
    }
    :write => {
      address = @follow(@operand(1))
      store(edit @memory, address)
      _ = pop(edit @memory)
    }
    :jump(address) => next = address
    :jump_unless(address) => if pop(edit @memory) is :number(0) { next = address }
    :call(routine, _) => {
      // The arguments stay where they are, and become the new frame's first variables.
      base = @memory.size - @routines[routine].parameter_count
      end = base + @routines[routine].layout.size
      if end + @frames.size + 1 > @max_words { fail Fault.stack_overflow }
      @memory.grow_to(end, Cell {})
      @frames.push(Frame { routine, next: 0, base })
    }
    :ret => {
      @return_from(frame)
      return none
    }
    :print => {
      printed = as_number(@operand(0))
      _ = pop(edit @memory)
    }
  }

  @frames[depth].next = next
  proof before.locks_still_fit(@memory, @frames)
  printed
}

fn Machine.return_from(edit self, frame: Frame) {
  proved require @frames.last() == frame

  proof @newest_frame_owns_its_locks()
  word = @operand(0)
  if @frames.size == 1 { @answer = as_number(word) }
  @frames.pop()
  @memory.truncate(frame.base)
  if @frames.size > 0 { push(edit @memory, word) }
}

// Returns the operand that has this many others above it.
fn Machine.operand(self, above: Size) -> Word { @memory[@memory.size - 1 - above].word }

// Returns a pointer to the variable at this address, which is given a lock if it has none.
fn Machine.pointer_to(edit self, address: Size, size: u32) -> Word {
  proved require is_variable(address, size, @frames, @routines, @symbols.globals)
  claim identical(@frames, old @frames) and @memory.size == old @memory.size
  claim result.is_sound(@memory, @last_key) and @reuses_no_key(old self)

  proof @variable_owns_its_locks(address, size)
  if @memory[address].lock == unlocked {
    @last_key += 1
    lock(edit @memory[address..address + size], @last_key)
  }

  :pointer(u32(address), @memory[address].lock)
}

fn Machine.follow(self, word: Word) -> Size {
  if word is :number(_) { fail Fault.not_a_pointer }
  word.target(@memory) else fail Fault.dangling_pointer
}

// A pointer can't leave its variable, even by one word. If it could, a swap that moved the
// variables apart would have to guess which of them it belonged to.
fn Machine.offset(self, pointer: Word, count: Int) -> Word {
  address = @follow(pointer)
  moved = u32.of(i128(address) + count) else fail Fault.out_of_bounds
  word = Word.pointer(moved, @memory[address].lock)
  if word.target(@memory) is none { fail Fault.out_of_bounds }
  word
}

fn as_number(word: Word) -> Int {
  :number(number) = word else fail Fault.not_a_number
  number
}

// Only `equal` accepts pointers. Nothing else could hide the fact that a swap has moved one.
inline fn apply(operator: Operator, left: Word, right: Word) -> Int {
  if operator == :equal { return Int(left == right) }
  a = as_number(left)
  b = as_number(right)
  if b == 0 and operator is :divide | :remainder { fail Fault.division_by_zero }
  exact: Int? = match operator {
    :add => a.checked_add(b)
    :subtract => a.checked_sub(b)
    :multiply => a.checked_mul(b)
    :divide => a.checked_div(b)
    :remainder => if b == -1 { 0 } else { a % b }
    :equal => Int(a == b)
    :less => Int(a < b)
  }

  exact else fail Fault.overflow
}
