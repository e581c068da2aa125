// Reads code from text, with one statement on each line:
//
//     global calls, table[8]
//     fn count_down(n)
//       var scratch[2]
//       top: load n; jump_unless done  # A comment runs to the end of its line.
//       load n; push 1; subtract; store n
//       jump top
//       done: push 0; ret

import ./code { Function, Instruction, Operator, Program, Statement, Variable, WordCount }

pub data SyntaxError { line: Int, message: Text }

SyntaxError is Shown {
  fn text(self) -> Text { "line {@line}: {@message}" }
}

// A line that isn't blank, without its comment.
type Line { number: Int, text: Str }

// Reads a whole program. Its globals come before its first function.
pub fn assemble(source: Str) -> Program {
  lines = significant_lines(source)
  var program = Program { functions: [] }, start = 0
  while start < lines.size and lines[start].after("global") is some(list) {
    decreases lines.size - start

    program.globals.append(lines[start].variables(list))
    start += 1
  }

  for end in start + 1..=lines.size {
    if end == lines.size or lines[end].after("fn") is not none {
      program.functions.push(read_function(lines[start], lines[start + 1..end]))
      start = end
    }
  }

  program
}

// Reads one function, such as the new code for a swap.
pub fn assemble_function(source: Str) -> Function {
  lines = significant_lines(source)
  heading = lines.first() else fail SyntaxError { line: 1, message: "expected a function" }
  read_function(heading, lines[1..])
}

fn significant_lines(source: Str) -> List<Line> {
  var lines = List<Line>()
  for index, whole in source.lines() {
    text = whole.cut('#').0.trim()
    if not text.is_empty() { lines.push(Line { number: index + 1, text }) }
  }

  lines
}

fn read_function(heading: Line, body: [Line]) -> Function {
  (name, parameters) = signature(heading) else fail heading.error("expected fn NAME(PARAMETERS)")
  var function = Function { name: heading.name(name), statements: [] }
  if not parameters.is_blank() {
    for parameter in parameters.split(',') { function.parameters.push(heading.name(parameter)) }
  }

  // A jump may come before its label, so the instructions wait until all the labels are known.
  var labels = Map<Text, Size>(), statements = List<Line>()
  for line in body {
    if line.after("var") is some(list) {
      function.locals.append(line.variables(list))
    } else if line.text.cut(':') is (before, some(text)) {
      label = line.name(before)
      if labels.has(label) { fail line.error("there's already a label named {label}") }
      labels[label] = statements.size
      if not text.is_blank() { statements.push(Line { number: line.number, text }) }
    } else {
      statements.push(line)
    }
  }

  for line in statements {
    code = line.text.split(';').map(text => line.instruction(text, labels))
    function.statements.push(Statement { line: line.number, code })
  }

  function
}

// Returns the name in a function's heading, and the text between its parentheses.
fn signature(heading: Line) -> (Str, Str)? {
  (name, rest) = (try heading.after("fn")).cut('(')
  (name, try (try rest).strip_suffix(")"))
}

// Returns the rest of the line, if its first word is this keyword.
fn Line.after(self, keyword: Str) -> Str? {
  rest = try @text.strip_prefix(keyword)
  if (try rest.get(0)).is_space() { rest } else { none }
}

// Reads a list such as "total, table[8]".
fn Line.variables(self, list: Str) -> List<Variable> {
  list.split(',').map(item => {
    (name, rest) = item.trim().cut('[')
    brackets = rest else return Variable { name: @name(name) }
    size = array_size(brackets) else fail @error("expected an array's size in \"{item.trim()}\"")
    Variable { name: @name(name), size }
  })
}

fn array_size(text: Str) -> WordCount? {
  WordCount.of(try (try text.strip_suffix("]")).trim().to_int())
}

fn Line.instruction(self, text: Str, labels: Map<Text, Size>) -> Instruction {
  match text.words().list() {
    ["push", number] => :push(number.to_int() else fail @error("{number} isn't a 64-bit integer"))
    ["drop"] => :drop
    ["load", name] => :load(@name(name))
    ["store", name] => :store(@name(name))
    ["address", name] => :address(@name(name))
    ["offset"] => :offset
    ["read"] => :read
    ["write"] => :write
    ["jump", label] => :jump(@target(label, labels))
    ["jump_unless", label] => :jump_unless(@target(label, labels))
    ["call", name] => :call(@name(name))
    ["ret"] => :ret
    ["print"] => :print
    [word] if Operator.from_name(word) is some(operator) => :apply(operator)
    else => fail @error("\"{text.trim()}\" isn't an instruction")
  }
}

fn Line.target(self, label: Str, labels: Map<Text, Size>) -> Size {
  labels.get(label) else fail @error("there's no label named {label}")
}

fn Line.name(self, text: Str) -> Text {
  name = text.trim()
  if name.is_empty() or not name.bytes.all(c => c.is_letter() or c.is_digit() or c == '_') {
    fail @error("\"{name}\" isn't a name")
  }

  name
}

fn Line.error(self, message: Str) -> SyntaxError { SyntaxError { line: @number, message } }
