import hotswap { Machine, Refusal, Stop, assemble, assemble_function }

pub fn start(source: Str) -> Machine { Machine(assemble(source)) }

// Runs until the machine stops for any reason but to print, and returns all of its stops.
pub fn run_on(edit machine: Machine) -> List<Stop> {
  var stops = List<Stop>()
  loop {
    stop = machine.run()
    stops.push(stop)
    if stop is not :printed(_) { return stops }
  }
}

// Returns the explanation for a swap that has to be refused, and checks that it changed nothing.
pub fn refusal_of(edit machine: Machine, source: Str) -> Text {
  before = machine
  machine.swap(assemble_function(source)) catch Refusal(refusal) {
    expect machine == before
    return "{refusal}"
  }

  "accepted"
}
