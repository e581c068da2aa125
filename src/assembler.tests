test "a program is read with its variables, labels and line numbers" {
  program = assemble("""
    global calls, table[8]

    fn count_down(n, step)
      var scratch[2]  # This isn't used.
      top: load n; jump_unless done
      load n; push -1; add; store n
      jump top
      done:
      address table; read; ret
    fn main()
      push 3; push 1; call count_down; ret
    """)

  expect program.globals == [Variable { name: "calls" }, Variable { name: "table", size: 8 }]
  expect program.functions.map(function => function.name) == ["count_down", "main"]
  expect program.functions[0] == Function {
    name: "count_down",
    parameters: ["n", "step"],
    locals: [Variable { name: "scratch", size: 2 }],
    statements: [
      Statement { line: 5, code: [:load("n"), :jump_unless(3)] },
      Statement { line: 6, code: [:load("n"), :push(-1), :apply(:add), :store("n")] },
      Statement { line: 7, code: [:jump(0)] },
      Statement { line: 9, code: [:address("table"), :read, :ret] },
    ],
  }
}

fn complaint(source: Str) -> Text {
  _ = assemble_function(source) catch error { return "{error}" }
  "accepted"
}

test complaint {
  ""                          => "line 1: expected a function"
  "fn f"                      => "line 1: expected fn NAME(PARAMETERS)"
  "fn f(a,)"                  => "line 1: \"\" isn't a name"
  "fn f()\nvar a[0]"          => "line 2: expected an array's size in \"a[0]\""
  "fn f()\nvar a[4294967296]" => "line 2: expected an array's size in \"a[4294967296]\""
  "fn f()\n\npush x"          => "line 3: x isn't a 64-bit integer"
  "fn f()\njump away"         => "line 2: there's no label named away"
  "fn f()\na: ret\na: ret"    => "line 3: there's already a label named a"
  "fn f()\npush 1; ret 1"     => "line 2: \"ret 1\" isn't an instruction"
  "fn f()\nret\nfn g()\nret"  => "line 3: \"fn g()\" isn't an instruction"
}

test "a statement outside any function is an error" {
  expect assemble("global a\npush 1\nfn main()") fails SyntaxError { line: 2, .. }
}
