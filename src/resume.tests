import ./assembler { assemble }
import ./link { Symbols }

// In these bodies a / separates two statements, and a capital letter is a statement of its own.
fn routine_of(body: Str) -> Routine {
  var lines = body.replace("/", "\n")
  for index, letter in ["A", "B", "C", "D"] { lines = lines.replace(letter, "push {index}; print") }
  program = assemble("global g\nfn f()\n{lines}\npush 0; ret")
  Symbols.new(program).link(program.functions[0])
}

// Says where a frame goes on if it has run `done` instructions of a statement, as "statement+done".
fn moved(old_body: Str, statement: Size, done: Size, new_body: Str) -> Text {
  before = routine_of(old_body)
  after = routine_of(new_body)
  address = before.statements[statement].start + done
  place = Alignment(before, after).place(address) catch reason {
    if reason == :past_the_change { return "past_the_change" }
    expect reason == :no_matching_statement
    return "no_matching_statement"
  }

  index = after.statement_at(place.next)
  "{index}+{place.next - after.statements[index].start}{if place.restarts { " again" } else { "" }}"
}

test "an unchanged statement is found, wherever its variables and jump targets have gone" {
  expect moved("A/B", 1, 1, "C/A/D/B") == "3+1"
  expect moved("A/B", 1, 0, "B") == "0+0"
  expect moved("var x, y/A/load y; call f; add; drop", 1, 2, "var y[2]/load y; call f; add; drop")
    == "0+2"

  expect moved("l: A/call f; jump_unless l", 1, 1, "B/C/call f; jump_unless l/l: D") == "2+1"
}

test "new statements are run if the frame is between two kept ones, and none of them has moved" {
  expect moved("A/B", 1, 0, "A/C/D/B") == "1+0"
  expect moved("A/B", 0, 0, "C/A/B") == "0+0"
  expect moved("A/B", 1, 1, "A/C/B") == "2+1"
  expect moved("A/B", 1, 0, "D/C/B") == "2+0"
  expect moved("A/B/C/D", 1, 0, "A/load g; drop/D/B/C") == "3+0"

  // A copy of a statement that stays hasn't moved.
  expect moved("A/B/C/D", 1, 0, "A/D/B/C/D") == "1+0"
}

test "new statements are run only if every jump to the frame's own now goes to the first" {
  expect moved("A/l: B/jump l", 1, 0, "A/l: C/D/B/jump l") == "1+0"
  expect moved("A/l: B/jump l", 1, 0, "A/C/l: D/B/jump l") == "3+0"
  expect moved("A/l: B/jump l", 1, 0, "A/l: C/B/D; jump l") == "2+0"
  expect moved("A/l: B; jump l", 1, 0, "A/l: C/B; jump l") == "1+0"
  expect moved("A/l: B; jump l", 1, 0, "A/C/l: B; jump l") == "2+0"

  twice = "load g; jump_unless l; jump"
  expect moved("l: A/{twice} l", 0, 0, "l: B/m: A/{twice} m") == "1+0"
}

test "new statements are run only if something led to the frame's own" {
  above = each("push 1; ret", "push 1; ret; A")
  expect moved("{above}/B", 1, 0, "{above}/C/B") == "2+0"
  expect moved("{above}/l: B; jump l", 1, 0, "{above}/l: C/B; jump l") == "1+0"
}

test "a twin that's in doubt has no place, even below new statements" {
  expect moved("A/B/C/D/B", 1, 0, "A/load g; drop/B/D/C/B") == "no_matching_statement"
}

test "a rewritten statement is entered where the frame was, if that part of it is the same" {
  expect moved("A/B/C", 1, 0, "A/D/D/C") == "1+0"
  expect moved("A/B", 0, 0, "C/D") == "0+0"
  expect moved("A/call f; print", 1, 1, "A/call f; push 2; add; print") == "1+1"
  expect moved("call f; print; A/B", 0, 2, "call f; print/B") == "1+0"
}

test "a rewritten statement starts again if the frame has only computed in it" {
  expect moved("A/push 1; load g; divide; print", 1, 2, "A/push 1; push 2; divide; print")
    == "1+0 again"

  // These are spelled alike, but the new g is a local.
  expect moved("load g; print", 0, 1, "var g/load g; print") == "0+0 again"
}

test "an effect is never repeated or passed off as another" {
  effect = each("call f; drop", "push 1; store g", "push 9; print", "address g; push 1; write")
  expect moved("{effect}; A", 0, effect.count(";") + 1, "B; {effect}; A") == "past_the_change"
}

test "there's no place in a statement that's deleted, moved or in doubt" {
  expect moved("A/B/C", 1, 0, "A/C") == "no_matching_statement"
  expect moved("A/B/C", 0, 1, "B/C/A") == "no_matching_statement"
  expect moved("A/B/B/C", 2, 0, "A/B/C") == "no_matching_statement"
  expect moved("A/B/C", 2, 0, "A/D/D") == "no_matching_statement"
}

test "a move isn't taken for a rewrite" {
  // The frame's statement moves away, or another moves into its place, or both.
  expect moved("A/B/C", 2, each(0, 1), "C/A/B/D") == "no_matching_statement"
  expect moved("A/B/C/D", 3, 0, "B/C/A") == "no_matching_statement"
  expect moved("A/B/C/D", 3, 0, "D/B/C/A") == "no_matching_statement"
  expect moved("A/B/C/D", 1, 0, "A/C/B/D") == "no_matching_statement"
}

test "nor is a rewrite taken for a move, just because a statement has a twin that stays" {
  expect moved("A/B/A/C", 2, 0, "A/B/D/C") == "2+0"
  expect moved("A/B/D/C", 2, 0, "A/B/A/C") == "2+0"
}

test "when a run of equal statements changes in length, they count as moved" {
  expect moved("A/B/B/C", 1, 1, "A/B/C") == "no_matching_statement"
  expect moved("A/B/C", 1, 1, "A/B/B/C") == "no_matching_statement"
}

test "a move anywhere leaves no place in a statement that either version has twice" {
  (before, after) = each(("A/B/A", "A/B/A"), ("A/B/A", "A/B"), ("A/B", "A/B/A"))
  expect moved("{before}/C/D", 0, 1, "{after}/D/C") == "no_matching_statement"
  expect moved("{before}/C/D", 1, 1, "{after}/D/C") == "1+1"
  expect moved("{before}/C/D", 0, 1, "{after}/C/D") == "0+1"
}

test "it's the frame's old statement that mustn't have a twin, and not its replacement" {
  expect moved("A/B/A/jump l/l: C/D", 2, 0, "A/B/load g; drop/jump l/l: D/C")
    == "no_matching_statement"
  expect moved("A/B/load g; drop/jump l/l: C/D", 2, 0, "A/B/A/jump l/l: D/C") == "2+0"
}

test "a frame at the top of a loop isn't sent to new code above the loop" {
  expect moved("l: A/B/jump l", 0, 0, "l: C/D/B/jump l") == "0+0"
  expect moved("l: A/B/jump l", 0, 0, "C/l: D/B/jump l") == "no_matching_statement"
  expect moved("l: A/B/jump l", 0, 0, "C/l: B/jump l") == "no_matching_statement"
}

test "a jump to a rewritten statement has to be kept, and go to its replacement" {
  expect moved("l: A/B/jump l", 0, 0, "m: load g; jump_unless m/l: B/jump l")
    == "no_matching_statement"
  expect moved("l: A/B/C; jump l", 0, 0, "l: D/B/D; jump l") == "no_matching_statement"

  // The statement's own jumps are rewritten along with it.
  expect moved("l: A; jump l", 0, 0, "l: B; jump l") == "0+0"
}

test "a statement that an earlier edit has cut off has no replacement" {
  expect moved("jump l/A/l: B", 1, 0, "jump l/l: C") == "no_matching_statement"
}
