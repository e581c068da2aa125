// Random programs that are full of recursion, loops and pointers.

import hotswap { Function, Program, Variable, assemble_function }
import random { Rng }

// A function's source. A label has a line of its own, so statements can go on either side of it.
pub data Draft {
  name: Text,
  parameters: List<Text>,
  locals: List<Variable>,
  lines: List<Text>,
  returned: Text = "n",
}

pub fn Draft.function(self) -> Function {
  var source = "fn {@name}({@parameters.join(", ")})\n"
  for local in @locals { source.add("var {local.name}[{local.size}]\n") }
  assemble_function("{source}{@lines.join("\n")}\nload {@returned}; ret")
}

pub fn program_of(drafts: [Draft]) -> Program {
  globals = [Variable { name: "count", size: 2 }, Variable { name: "link" }]
  Program { globals, functions: drafts.map(draft => draft.function()) }
}

pub fn random_drafts(edit rng: Rng) -> List<Draft> {
  var main = random_draft("main", edit rng)
  main.locals.append(main.parameters.map(name => Variable { name }))
  main.parameters.clear()
  main.lines = [
    "address n; store link",
    "address y; store p",
    "push 4; address count; call f; store n",
  ] + main.lines

  [random_draft("f", edit rng), random_draft("g", edit rng), main]
}

fn random_draft(name: Str, edit rng: Rng) -> Draft {
  var locals = ["x", "y", "q"].map(local => Variable { name: local, size: 1 + rng.below(2) })
  var lines: List<Text> = ["first:", "second:", recursion(edit rng)]
  for _ in 0..2 + rng.below(6) { lines.push(random_statement(edit rng)) }
  rng.shuffle(edit lines)
  lines.insert(0, "address x; store q")
  if rng.below(2) == 0 {
    locals.push(Variable { name: "row", size: 3 })
    for _ in 0..=rng.below(2) { lines.insert(1, use_of_row(edit rng)) }
  }

  lines.push("last:")
  Draft { name, parameters: ["n", "p"], locals, lines }
}

// Most statements keep numbers and pointers in their own variables, so that a run gets somewhere.
pub fn random_statement(edit rng: Rng) -> Text {
  number = pick(["x", "y", "count"], edit rng)
  pointer = pick(["p", "q", "link"], edit rng)
  other = pick(["p", "q", "link"], edit rng)
  match rng.below(12) {
    0 => "load {number}; push 3; {pick(["add", "subtract", "multiply"], edit rng)}; store {number}"
    1 => "load {number}; print"
    2 => "address {number}; store {pointer}"
    3 => "load {pointer}; push {rng.below(3) / 2}; offset; store {other}"
    4 => "address {pointer}; store {other}"
    5 => "load {pointer}; read; store {number}"
    6 => "load {pointer}; push {rng.below(9)}; write"
    7 => "load {pointer}; load {other}; equal; print"
    8 => "load {number}; jump_unless {pick(["first", "second"], edit rng)}"
    9 => "push 9; load {number}; {pick(["less", "divide", "remainder"], edit rng)}; print"
    else => recursion(edit rng)
  }
}

// Writes to one of an array's later words, or keeps a pointer to it, which may stop it shrinking.
fn use_of_row(edit rng: Rng) -> Text {
  word = "address row; push {1 + rng.below(2)}; offset"
  if rng.below(2) == 0 { return "{word}; store {pick(["p", "q", "link"], edit rng)}" }
  "{word}; {pick(["push 0", "load n", "load p", "load q"], edit rng)}; write"
}

fn recursion(edit rng: Rng) -> Text {
  pointer = pick(["load p", "load q", "address x", "address y", "address q"], edit rng)
  call = "load n; push 1; subtract; {pointer}; call {pick(["f", "f", "g"], edit rng)}"
  "load n; jump_unless last; " + match rng.below(3) {
    0 => "{call}; store y"
    1 => "load n; {call}; add; print"
    else => "address x; {call}; write"
  }
}

pub fn pick(choices: [Str], edit rng: Rng) -> Text { choices[rng.below(choices.size)] }

// Makes one change to the statements, locals or parameters. The result may use an undeclared name.
pub fn Draft.change(edit self, edit rng: Rng) {
  at = rng.below(@lines.size)
  is_label = @lines[at].ends_with(":")
  local = rng.below(@locals.size)
  name = copy @locals[local].name
  match rng.below(15) {
    0 => @lines.insert(at, random_statement(edit rng))
    1 if not is_label => @lines[at] = random_statement(edit rng)
    2 if not is_label => _ = @lines.remove(at)
    3 if not is_label => @lines.insert(rng.below(@lines.size), copy @lines[at])
    4 => @lines.swap(at, rng.below(@lines.size))
    5 => @locals[local].size = 1 + rng.below(4)
    6 => @locals.push(Variable { name: pick(["link", "count", "x", "y"], edit rng) })
    7 if @locals.size > 1 => {
      _ = @locals.remove(local)
      @lines.retain(line => not line.contains(" {name}"))
    }
    8 => @locals[local].name = @rename_uses(name)
    9 | 10 | 11 if not @parameters.is_empty() => @change_parameters(local, edit rng)
    12 => for edit each in @locals { each.size = 1 + rng.below(each.size) }
    13 => @locals.retain(each => each.name != "link" and each.name != "count" or each.name == name)
    else => rng.shuffle(edit @locals)
  }
}

// Reorders the parameters, renames one, or has one change places with this local.
pub fn Draft.change_parameters(edit self, local: Size, edit rng: Rng) {
  at = rng.below(@parameters.size)
  match rng.below(3) {
    0 => @parameters.reverse()
    1 => @parameters[at] = @rename_uses(@parameters[at])
    else => swap(edit @parameters[at], edit @locals[local].name)
  }
}

// Returns the new name, for the caller to declare.
fn Draft.rename_uses(edit self, name: Str) -> Text {
  renamed = "{name}2"
  for edit line in @lines {
    line = "{line};".replace(" {name};", " {renamed};").trim_suffix(";")
  }

  if @returned == name { @returned = renamed }
  renamed
}
