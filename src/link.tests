import ./assembler { assemble }
import ./code { Statement }

fn link_first(program: Program) -> Routine { Symbols.new(program).link(program.functions[0]) }

test "names become slots and addresses, and a local hides a global" {
  routine = link_first(assemble("""
    global row[3], x, y
    fn f(n)
      var cells[2], x
      load x; store y
      top: address cells; load n; call g; jump_unless top
      address row; ret
    fn g(a, b)
    """))

  expect routine.layout.size == 4
  expect routine.code == [
    :load(3),
    :store_global(4),
    :address(1, 2),
    :load(0),
    :call(1, 2),
    :jump_unless(2),
    :address_global(0, 3),
    :ret,
  ]

  expect [0, 1, 2, 5, 6, 7].map(address => routine.line_at(address)) == [4, 4, 5, 5, 6, 6]
  expect [0, 1, 2, 3].map(slot => routine.layout.index_at(slot)) == [0, 1, 1, 2]
}

fn complaint(source: Str) -> Text {
  _ = link_first(assemble(source)) catch error { return "{error}" }
  "accepted"
}

test complaint {
  "global a, a\nfn f()"              => "a is declared twice"
  "fn f()\nfn f()"                   => "f is declared twice"
  "fn f(a)\nvar a"                   => "f: a is declared twice"
  "fn f()\nload a; ret"              => "f, line 2: there's no variable named a"
  "fn f()\ncall g; ret"              => "f, line 2: there's no function named g"
  "fn f()\njump end\nend:"           => "f, line 2: there's no statement 1 to jump to"
  "fn f(a)\ncall f; ret"             => "f, line 2: an instruction needs more operands than there are"
  "fn f()\npush 1\nret"              => "f, line 2: the statement leaves an operand on the stack"
  "fn f()\na: push 1; jump a; ret"   => "f, line 2: the statement leaves an operand on the stack"
  "fn f()\npush 1; push 2; ret; ret" => "f, line 2: the statement leaves an operand on the stack"
  "fn f()\npush 1; print"            => "f: it has to end with ret or jump"
  "fn f()"                           => "f: it has to end with ret or jump"
  "fn f()\na: jump a"                => "accepted"
}

test "a statement has to have some code" {
  function = Function { name: "f", statements: [Statement { line: 7, code: [] }] }
  expect link_first(Program { functions: [function] }) fails InvalidCode {
    flaw: :empty_statement,
    line: some(7),
    ..,
  }
}
