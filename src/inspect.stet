// Shows a paused machine in the program's own terms, which stay the same when a swap moves things.

part of machine

// One word of a variable. A frame is named by its depth, where main's is 0. A global has no frame.
pub data Location { frame: Size?, variable: Text, index: Size = 0 }

// A pointer dangles once its variable's frame has returned or been dropped, or a swap has removed
// the variable, or has shrunk it so that it ends before the word that's pointed at.
pub type Value = number(Int) | pointer(Location) | dangling

// The line is that of the statement that the frame is in, or is about to start.
pub data FrameView {
  function: Text,
  line: Int,
  variables: Map<Text, List<Value>>,
  operands: List<Value>,
}

Location is Shown {
  fn text(self) -> Text {
    word = if @index == 0 { @variable } else { "{@variable}[{@index}]" }
    if @frame is some(depth) { "{word} in frame {depth}" } else { "the global {word}" }
  }
}

// Returns the number of active frames, which is 0 once the program has finished.
pub fn Machine.frame_count(self) -> Size { @frames.size }

// Describes the frame at this depth. Main's is at 0, and the newest is at `frame_count() - 1`.
pub fn Machine.frame(self, depth: Int) -> FrameView? {
  frame = try @frames.get(depth)
  routine = @routines[frame.routine]
  FrameView {
    function: routine.name,
    line: routine.line_at(frame.next),
    variables: @variables(routine.layout, frame.base),
    operands: @values(frame.base + routine.layout.size, @frame_end(depth)),
  }
}

pub fn Machine.globals(self) -> Map<Text, List<Value>> { @variables(@symbols.globals, 0) }

fn Machine.frame_end(self, depth: Size) -> Size { @frames.get(depth + 1)?.base else @memory.size }

fn Machine.variables(self, layout: Layout, base: Size) -> Map<Text, List<Value>> {
  Map.of(layout.variables, variable => {
    start = base + variable.slot
    (variable.name, @values(start, start + variable.size))
  })
}

fn Machine.values(self, start: Size, end: Size) -> List<Value> {
  @memory[start..end].map(cell => match cell.word {
    :number(number) => Value.number(number)
    :pointer(_, _) if cell.word.target(@memory) is some(address) => :pointer(@locate(address))
    :pointer(_, _) => :dangling
    :no_argument => :number(0)
  })
}

// Returns the depth of the frame that has this address, or none if it's a global's.
fn Machine.depth_at(self, address: Size) -> Size? {
  require address < @memory.size
  claim (result is none) == (address < @symbols.globals.size)
  claim if result is some(depth) { depth < @frames.size }
  claim every depth in 0..@frames.size { (result == depth) == @is_in_frame(depth, address) }

  proof @frames_are_in_order()
  Size.of(@frames.partition_point(frame => frame.base <= address) - 1)
}

// Names the word at this address, which has to be in a variable.
fn Machine.locate(self, address: Size) -> Location {
  claim every depth in 0..@frames.size {
    if @is_in_frame(depth, address) {
      @owner(depth, address) is some(owner)
        and owner.name == result.variable
        and address == @start_of(depth) + owner.slot + result.index
    }
  }

  depth = @depth_at(address) else return location_in(@symbols.globals, none, address)
  frame = @frames[depth]
  location_in(@routines[frame.routine].layout, depth, address - frame.base)
}

fn location_in(layout: Layout, frame: Size?, slot: Size) -> Location {
  variable = layout.variables[layout.index_at(slot)]
  Location { frame, variable: variable.name, index: slot - variable.slot }
}
