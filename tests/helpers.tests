// What the tests share. In the code that any of these is given, a / also separates two lines.

import hotswap {
  BlockedFrame, Function, InvalidCode, InvalidRewind, Machine, Refusal, Stop, Value, WordCount,
  assemble, assemble_function,
}

fn with_line_breaks(source: Str) -> Text { source.replace("/", "\n") }

pub fn function_of(source: Str) -> Function { assemble_function(with_line_breaks(source)) }

pub fn start(source: Str, max_words: WordCount? = none) -> Machine {
  program = assemble(with_line_breaks(source))
  if max_words is some(limit) { Machine(program, limit) } else { Machine(program) }
}

// Returns a machine that has run to its first stop, which has to be this one.
pub fn paused(source: Str, stop: Stop, max_words: WordCount? = none) -> Machine {
  var machine = start(source, max_words)
  expect machine.run() == stop
  machine
}

// Runs until the machine stops for any reason but to print, and returns all of its stops.
pub fn run_on(edit machine: Machine) -> List<Stop> {
  var stops = List<Stop>()
  loop {
    stop = machine.run()
    stops.push(stop)
    if stop is not :printed(_) { return stops }
  }
}

pub fn value_of(machine: Machine, depth: Int, name: Str) -> Value? {
  (try (try machine.frame(depth)).variables.get(name)).first()
}

pub data Rewind { depth: Int, line: Int }

// Asks for a swap, a rewind or both, and checks that any failure changes nothing. It returns a
// refusal, but fails if the request is invalid.
fn refusal_of(edit machine: Machine, edited: Function?, rewind: Rewind?) -> Refusal? {
  before = machine
  match (edited, rewind) {
    (some(function), some(to)) => machine.swap_and_rewind(function, to.depth, to.line)
    (some(function), none) => machine.swap(function)
    (none, some(to)) => machine.rewind(to.depth, to.line)
    (none, none) => panic("there's nothing to ask for")
  } catch error {
    expect machine == before
    match error {
      Refusal(refusal) => return refusal
      InvalidCode(invalid) => fail invalid
      InvalidRewind(invalid) => fail invalid
    }
  }

  none
}

// Makes the change, or else returns the frames that are in the way.
pub fn try_change(
  edit machine: Machine,
  edited: Function?,
  rewind: Rewind? = none,
) -> List<BlockedFrame> {
  refusal_of(edit machine, edited, rewind)?.frames else []
}

// These three return "accepted", or else the refusal as a user would read it.
pub fn try_swap(edit machine: Machine, source: Str) -> Text {
  verdict(refusal_of(edit machine, function_of(source), none))
}

pub fn try_rewind(edit machine: Machine, depth: Int, line: Int) -> Text {
  verdict(refusal_of(edit machine, none, Rewind { depth, line }))
}

pub fn try_swap_and_rewind(edit machine: Machine, source: Str, depth: Int, line: Int) -> Text {
  verdict(refusal_of(edit machine, function_of(source), Rewind { depth, line }))
}

fn verdict(refusal: Refusal?) -> Text {
  if refusal is some(refused) { "{refused}" } else { "accepted" }
}

// Returns what a user would read about a request that's invalid.
pub fn error_of<E: Shown>(request: fn() -> Text fails E) -> Text {
  request() catch error { "{error}" }
}
