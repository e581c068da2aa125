// Checks a function, and replaces its names with slots and addresses. Code that passes can't run
// off its end or take an operand that isn't there, so the machine doesn't test for either.

part rules/link, proofs/link

import ./code { Function, Instruction, Operator, Program, Statement, Variable }
import ./layout { Layout, Placed }

// An instruction as the machine runs it. A jump has an address in its own routine's code.
pub type Op =
  | push(Int)
  | drop
  | apply(Operator)
  | load(slot: Size)
  | store(slot: Size)
  | address(slot: Size, size: u32)
  | load_global(address: Size)
  | store_global(address: Size)
  | address_global(address: Size, size: u32)
  | offset
  | read
  | write
  | jump(Size)
  | jump_unless(Size)
  | call(routine: Size, argument_count: u32)
  | ret
  | print

// The addresses of a statement's code.
pub data Span { start: Size, end: Size, line: Int }

// A function that's ready to run. Its parameters are the first variables of its layout.
pub type Routine {
  pub readonly name: Text,
  pub readonly parameter_count: Size,
  pub readonly layout: Layout,
  pub readonly code: List<Op>,
  pub readonly statements: List<Span>,
}
  claim @parameter_count <= @layout.size and starts_with_words(@layout, @parameter_count)
  claim divides(@statements, @code.size)
  claim @code.last() is some(:ret | :jump(_))
  claim every span in @statements {
    span.start < span.end and operands_at(@code, span.start) == 0
  }
  claim every address in 0..@code.size { has_its_operands(@code, address) }
  claim every op in @code {
    if op is :jump(target) | :jump_unless(target) { starts_at(@statements, target) }
  }

Routine is Equal

pub data Signature { index: Size, parameter_count: Size }

// The names that every function can use. No swap changes them.
pub data Symbols { globals: Layout, functions: Map<Text, Signature> }

pub type Flaw =
  | duplicate_name(Text)
  | unknown_variable(Text)
  | unknown_function(Text)
  | unknown_statement(Size)
  | wrong_parameter_count(expected: Size)
  | empty_statement
  | missing_operand
  | leftover_operand
  | runs_off_the_end
  | exceeds_max_words(Size)
  | too_many_words

// There's no function for a flaw in the program as a whole, and no line for one in no statement.
pub data InvalidCode { flaw: Flaw, function: Text? = none, line: Int? = none }

InvalidCode is Shown {
  fn text(self) -> Text {
    function = @function else return describe(@flaw)
    line = @line else return "{function}: {describe(@flaw)}"
    "{function}, line {line}: {describe(@flaw)}"
  }
}

fn describe(flaw: Flaw) -> Text {
  match flaw {
    :duplicate_name(name) => "{name} is declared twice"
    :unknown_variable(name) => "there's no variable named {name}"
    :unknown_function(name) => "there's no function named {name}"
    :unknown_statement(index) => "there's no statement {index} to jump to"
    :wrong_parameter_count(count) => "it has to take {count.with_noun("parameter", "parameters")}"
    :empty_statement => "the statement has no code"
    :missing_operand => "an instruction needs more operands than there are"
    :leftover_operand => "the statement leaves an operand on the stack"
    :runs_off_the_end => "it has to end with ret or jump"
    :exceeds_max_words(limit) => "the globals and main don't fit in max_words, which is {limit}"
    :too_many_words => "the variables have more words than can be counted"
  }
}

pub fn Symbols.new(program: Program) -> Symbols {
  claim if succeeds {
    every name, signature in result.functions {
      program.functions.get(signature.index) is some(function)
        and function.name == name
        and function.parameters.size == signature.parameter_count
    }
  }

  var functions = Map<Text, Signature>()
  for index, function in program.functions {
    if functions.has(function.name) { fail InvalidCode { flaw: :duplicate_name(function.name) } }
    functions[function.name] = Signature { index, parameter_count: function.parameters.size }
  }

  globals = lay_out(program.globals) catch flaw { fail InvalidCode { flaw } }
  Symbols { globals, functions }
}

pub fn Symbols.index_of_main(self) -> Size {
  main = @signature("main") catch flaw { fail InvalidCode { flaw } }
  if main.parameter_count > 0 {
    fail InvalidCode { flaw: :wrong_parameter_count(0), function: "main" }
  }

  main.index
}

// Returns the index of the function that this one can stand in for.
pub fn Symbols.index_of_replaced(self, function: Function) -> Size {
  replaced = @signature(function.name) catch flaw { fail InvalidCode { flaw } }
  if function.parameters.size != replaced.parameter_count {
    flaw = Flaw.wrong_parameter_count(replaced.parameter_count)
    fail InvalidCode { flaw, function: function.name }
  }

  replaced.index
}

pub fn Symbols.link(self, function: Function) -> Routine {
  claim if succeeds {
    @has_linked(function, result) and @knows_calls_in(result.code)
  }

  claim if succeeds { @knows_addresses_in(result.code, result.layout) }
  claim if succeeds { @uses_no_hidden_global(result.code, result.layout) }

  name = function.name
  variables = function.parameters.map(parameter => Variable { name: parameter }) + function.locals
  layout = lay_out(variables) catch flaw { fail InvalidCode { flaw, function: name } }
  statements = spans_of(function.statements)

  var code = List<Op>()
  for index, statement in function.statements {
    invariant code.size == if index == 0 { 0 } else { statements[index - 1].end }

    // Each statement leaves no operands, which is why they can be checked one at a time.
    invariant is_balanced(code)
    invariant every i in 0..index {
      @translates(
        function.statements[i],
        code[statements[i].start..statements[i].end],
        layout,
        statements,
      )
    }

    ops = @link_statement(statement, layout, statements) catch flaw {
      fail InvalidCode { flaw, function: name, line: statement.line }
    }

    proof joins_balanced(code, ops)
    code.append(ops)
  }

  if code.last() is not some(:ret | :jump(_)) {
    fail InvalidCode { flaw: :runs_off_the_end, function: name }
  }

  proof words_come_first(layout, function.parameters.size)
  Routine { name, parameter_count: function.parameters.size, layout, code, statements }
}

// Returns the index of the statement that has this address in its code.
pub fn Routine.statement_at(self, address: Size) -> Size {
  require address < @code.size
  claim result < @statements.size and @statements[result].start <= address < @statements[result].end

  @statements.partition_point(span => span.end <= address)
}

pub fn Routine.line_at(self, address: Size) -> Int { @statements[@statement_at(address)].line }

fn lay_out(variables: [Variable]) -> Layout {
  claim if succeeds {
    result.variables.size == variables.size and every index, placed in result.variables {
      placed.name == variables[index].name and placed.size == variables[index].size
    }
  }

  claim if succeeds { result.size >= variables.size }
  claim never panics

  var layout = Layout.empty()
  for variable in variables {
    if layout.size + variable.size > Size.largest() { fail Flaw.too_many_words }
    if not layout.add(variable) { fail Flaw.duplicate_name(variable.name) }
  }

  layout
}

fn spans_of(statements: [Statement]) -> List<Span> {
  claim result.size == statements.size and divides(result, result.last()?.end else 0)
  claim every index, statement in statements {
    result[index].line == statement.line
      and result[index].end == result[index].start + statement.code.size
  }

  var spans = List<Span>(), start = 0
  for statement in statements {
    spans.push(Span { start, end: start + statement.code.size, line: statement.line })
    start += statement.code.size
  }

  spans
}

fn Symbols.link_statement(
  self,
  statement: Statement,
  locals: Layout,
  statements: [Span],
) -> List<Op> {
  claim if succeeds {
    result.size == statement.code.size and result.size > 0 and is_balanced(result)
  }

  claim if succeeds {
    every op in result {
      if op is :jump(target) | :jump_unless(target) { starts_at(statements, target) }
    }
  }

  claim if succeeds {
    @knows_calls_in(result)
      and @knows_addresses_in(result, locals)
      and @translates(statement, result, locals, statements)
  }

  claim if succeeds { @uses_no_hidden_global(result, locals) }

  ops = statement.code.map(instruction => @resolve(instruction, locals, statements))
  check_operands(ops)
  ops
}

fn Symbols.resolve(self, instruction: Instruction, locals: Layout, statements: [Span]) -> Op {
  claim if succeeds { @stands_for(result, instruction, locals, statements) }

  match instruction {
    :push(number) => :push(number)
    :drop => :drop
    :apply(operator) => :apply(operator)
    :load(name) if locals.find(name) is some(local) => :load(local.slot)
    :store(name) if locals.find(name) is some(local) => :store(local.slot)
    :address(name) if locals.find(name) is some(local) => :address(local.slot, u32(local.size))
    :load(name) => :load_global(@global(name).slot)
    :store(name) => :store_global(@global(name).slot)
    :address(name) => :address_global(@global(name).slot, u32(@global(name).size))
    :offset => :offset
    :read => :read
    :write => :write
    :jump(index) => :jump(start_of(index, statements))
    :jump_unless(index) => :jump_unless(start_of(index, statements))
    :call(name) => :call(@signature(name).index, u32(@signature(name).parameter_count))
    :ret => :ret
    :print => :print
  }
}

fn check_operands(code: [Op]) {
  claim if succeeds { not code.is_empty() and is_balanced(code) }

  if code.is_empty() { fail Flaw.empty_statement }
  var count = 0
  for op in code {
    (popped, pushed) = op.operand_use()
    if count < popped { fail Flaw.missing_operand }
    count += pushed - popped
    if count > 0 and op is :jump(_) | :jump_unless(_) | :ret { fail Flaw.leftover_operand }
  }

  if count > 0 { fail Flaw.leftover_operand }
}

// Returns how many operands an instruction pops, and how many it then pushes.
pub fn Op.operand_use(self) -> (Size, Size) {
  match self {
    :jump(_) => (0, 0)
    :push(_) | :load(_) | :load_global(_) | :address(_, _) | :address_global(_, _) => (0, 1)
    :drop | :store(_) | :store_global(_) | :jump_unless(_) | :ret | :print => (1, 0)
    :read => (1, 1)
    :write => (2, 0)
    :apply(_) | :offset => (2, 1)
    :call(_, argument_count) => (argument_count, 1)
  }
}

fn Symbols.global(self, name: Str) -> read Placed {
  @globals.find(name) else fail Flaw.unknown_variable(name)
}

fn Symbols.signature(self, name: Str) -> Signature {
  @functions.get(name) else fail Flaw.unknown_function(name)
}

fn start_of(index: Size, statements: [Span]) -> Size {
  statements.get(index)?.start else fail Flaw.unknown_statement(index)
}
