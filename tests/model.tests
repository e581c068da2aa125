// A slow, plain machine that has no addresses. Variables are known by identity and code by name, so
// a swap has nothing to move. It shares no code with the real one.

import hotswap {
  Fault, FrameView, Function, Instruction, Location, Operator, Program, Stop, Value, Variable,
}

pub type Item = number(Int) | pointer(id: Int, index: Int)

// `done` counts the instructions of the statement that have been run.
pub data Call {
  function: Text,
  statement: Int = 0,
  done: Int = 0,
  variables: Map<Text, Int>,
  operands: List<Item> = [],
  unpassed: List<Text> = [],  // The parameters that it has no argument for.
}

pub data Model {
  functions: Map<Text, Function>,
  max_words: Int,
  storage: Map<Int, List<Item>> = Map(),  // The variables that exist, by their ids.
  last_id: Int = 0,
  globals: Map<Text, Int> = Map(),
  calls: List<Call> = [],
  answer: Int = 0,
}

pub fn Model.new(program: Program, max_words: Int) -> Model {
  functions = Map.of(program.functions, function => (function.name, function))
  var model = Model { functions, max_words }
  for global in program.globals { model.globals[global.name] = model.create(global.size) }
  model.enter("main", [])
  model
}

pub fn variables_of(function: Function) -> List<Variable> {
  function.parameters.map(name => Variable { name }) + function.locals
}

pub fn Model.create(edit self, size: Size) -> Int {
  @last_id += 1
  @storage[@last_id] = List.filled(size, Item.number(0))
  @last_id
}

pub fn Model.function(self, name: Str) -> read Function {
  @functions.get(name) else panic("it's linked")
}

pub fn Model.items(self, id: Int) -> edit List<Item> { @storage.get(id) else panic("it exists") }

pub fn Model.word_count(self) -> Int {
  @storage.values().sum(items => items.size) + @calls.sum(call => 1 + call.operands.size)
}

fn Model.enter(edit self, name: Str, arguments: [Item]) {
  var variables = Map<Text, Int>()
  for index, variable in variables_of(@function(name)) {
    id = @create(variable.size)
    variables[variable.name] = id
    if index < arguments.size { @items(id)[0] = arguments[index] }
  }

  @calls.push(Call { function: name, variables })
}

pub fn Model.run(edit self, steps: Int) -> Stop {
  for _ in 0..steps {
    if @calls.is_empty() { break }
    before = self
    printed = @step() catch fault {
      self = before
      return :fault(fault)
    }

    if printed is some(number) { return :printed(number) }
  }

  if @calls.is_empty() { :finished(@answer) } else { :out_of_steps }
}

fn Model.step(edit self) -> Int? {
  top = @calls.size - 1
  code = copy @function(@calls[top].function).statements[@calls[top].statement].code
  edit call = @calls[top]
  instruction = code[call.done]
  call.done += 1
  if call.done == code.size { (call.statement, call.done) = (call.statement + 1, 0) }
  if instruction == :print { return number_in(@pop()) }
  @execute(instruction)
  none
}

fn Model.execute(edit self, instruction: Instruction) {
  top = @calls.size - 1
  match instruction {
    :push(number) => @push(:number(number))
    :drop | :print => _ = @pop()
    :apply(operator) => {
      right = @pop()
      @push(:number(calculate(operator, @pop(), right)))
    }
    :load(name) => @push(@items(@id_of(name))[0])
    :store(name) => {
      @set(@id_of(name), 0, @pop())
      @calls[top].unpassed.retain(parameter => parameter != name)
    }
    :address(name) => @push(:pointer(@id_of(name), 0))
    :offset => {
      count = number_in(@pop())
      (id, index) = @pop_pointer()
      if not (-index <= count < @items(id).size - index) { fail Fault.out_of_bounds }
      @push(:pointer(id, index + count))
    }
    :read => {
      (id, index) = @pop_pointer()
      @push(@items(id)[index])
    }
    :write => {
      item = @pop()
      (id, index) = @pop_pointer()
      @set(id, index, item)
    }
    :jump(target) => (@calls[top].statement, @calls[top].done) = (target, 0)
    :jump_unless(target) => if @pop() == :number(0) { @execute(:jump(target)) }
    :call(name) => {
      kept = @calls[top].operands.size - @function(name).parameters.size
      arguments = @calls[top].operands.split_off(kept)
      @enter(name, arguments)
      if @word_count() > @max_words { fail Fault.stack_overflow }
    }
    :ret => {
      item = @pop()
      for _, id in @calls.remove(top).variables { _ = @storage.swap_remove(id) }
      if top == 0 { @answer = number_in(item) } else { @push(item) }
    }
  }
}

fn Model.set(edit self, id: Int, index: Int, item: Item) { @items(id)[index] = item }

fn Model.push(edit self, item: Item) { @calls[@calls.size - 1].operands.push(item) }

fn Model.pop(edit self) -> Item {
  @calls[@calls.size - 1].operands.pop() else panic("it's linked")
}

fn Model.pop_pointer(edit self) -> (Int, Int) {
  :pointer(id, index) = @pop() else fail Fault.not_a_pointer
  if not @storage.has(id) { fail Fault.dangling_pointer }
  (id, index)
}

fn Model.id_of(self, name: Str) -> Int {
  @calls[@calls.size - 1].variables.get(name) else @globals.get(name) else panic("it's linked")
}

fn number_in(item: Item) -> Int {
  :number(number) = item else fail Fault.not_a_number
  number
}

fn calculate(operator: Operator, left: Item, right: Item) -> Int {
  if operator == :equal { return Int(left == right) }
  (a, b) = (i128(number_in(left)), i128(number_in(right)))
  exact: i128 = match operator {
    :add => a + b
    :subtract => a - b
    :multiply => a * b
    :divide | :remainder if b == 0 => fail Fault.division_by_zero
    :divide => a / b
    :remainder => a % b
    :less | :equal => if a < b { 1 } else { 0 }
  }

  Int.of(exact) else fail Fault.overflow
}

pub fn Model.frame(self, depth: Size) -> FrameView {
  call = @calls[depth]
  FrameView {
    function: call.function,
    line: @function(call.function).statements[call.statement].line,
    variables: @view(call.variables),
    operands: call.operands.map(item => @value(item)),
  }
}

pub fn Model.view(self, variables: Map<Text, Int>) -> Map<Text, List<Value>> {
  Map.of_pairs(variables.map((name, id) => (name, @items(id).map(item => @value(item)))))
}

fn Model.value(self, item: Item) -> Value {
  match item {
    :number(number) => :number(number)
    :pointer(id, index) => if @locate(id, index) is some(at) { :pointer(at) } else { :dangling }
  }
}

pub fn Model.locate(self, id: Int, index: Size) -> Location? {
  for variable, other in @globals {
    if other == id { return Location { frame: none, variable, index } }
  }

  for depth, call in @calls {
    for variable, other in call.variables {
      if other == id { return Location { frame: depth, variable, index } }
    }
  }

  none
}
