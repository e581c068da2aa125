import ./assembler { assemble }
import ./link { Symbols }

// Whether p is live at the label "here". A / separates two statements.
fn is_live(body: Str) -> Bool {
  lines = body.replace("/", "\n")
  program = assemble("fn f(q)\njump here\n{lines}\npush 0; ret")
  routine = Symbols.new(program).link(program.functions[0])
  :jump(here) = routine.code[0] else panic("it starts with a jump")
  is_set(find_later_reads(routine.code, group_of(routine.layout.variables, 0))[here], 1)
}

test is_live {
  "var p/here: load p; drop"                              => true
  "var p/here: address p; drop"                           => true
  "var p/load p; drop/here: load q; drop"                 => false
  "var p/here: push 0; store p/load p; drop"              => false
  "var p[2]/here: push 0; store p/address p; drop"        => true
  "var p/here: push 0; ret/load p; drop"                  => false
  "var p/here: jump end/load p; drop/end:"                => false
  "var p/here: load q; jump_unless use/push 0; store p/use: load p; drop" => true
  "var p/here: load q; jump_unless end/load p; drop/end:" => true
  "var p/top: load p; drop/here: jump top"                => true
  "var p/here: jump here"                                 => false
}

// This would run out of time if the code after each jump's target were read again.
test "a long function that's full of branches is read once" {
  branches = List.filled_by(300_000, address => Op.jump_unless(address + 1))
  group = [Placed { name: "p", slot: 0, size: 1 }]
  expect find_later_reads(branches + [Op.ret], group)[0] == 0
  expect find_later_reads(branches + [Op.load(0), Op.ret], group)[0] == 1
}
