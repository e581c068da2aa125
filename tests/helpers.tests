import hotswap { Machine, Stop, assemble }

pub fn start(source: Str) -> Machine { Machine(assemble(source)) }

// Runs until the machine stops for any reason but to print, and returns all of its stops.
pub fn run_on(edit machine: Machine) -> List<Stop> {
  var stops = List<Stop>()
  loop {
    stop = machine.run()
    stops.push(stop)
    if stop is not :printed(_) { return stops }
  }
}
