import hotswap { Machine }
import random { Rng }
import ./helpers { paused, run_on, start, try_swap }

test "a frame in a deleted branch isn't sent into the next branch" {
  var machine = start("""
    fn work()
      push 0; print
      push 0; ret
    fn main()
      var action
      load action; jump_unless save
      jump erase
      save: call work; drop
      push 1; ret
      erase: call work; drop
      push 2; ret
    """)

  expect machine.run() == :printed(0)
  erase = each("call work; drop", "call work; print")
  expect try_swap(edit machine, "fn main()\njump erase\nerase: {erase}\npush 2; ret") == """
    can't swap main:
      frame 0, line 8: no new statement matches the one that it's in
    """

  expect run_on(edit machine) == [:finished(1)]
}

// One arm of a switch. However it's rewritten, it returns its own id.
type Branch { id: Int, has_new_test: Bool = false, has_new_body: Bool = false }

// Each branch starts with `opening`, and one whose id is the global's value is taken.
fn switch(branches: [Branch], opening: Str) -> Text {
  var tests = "", bodies = ""
  for branch in branches {
    id = branch.id
    tests.add("load choice; {pushing(id, branch.has_new_test)}; subtract; jump_unless case{id}\n")
    bodies.add("case{id}: {opening}{pushing(id, branch.has_new_body)}; ret\n")
  }

  "fn switch()\n{tests}push -1; ret\n{bodies}"
}

fn pushing(number: Int, is_rewritten: Bool) -> Text {
  if is_rewritten { "push 0; push {number}; add" } else { "push {number}" }
}

fn edited(branches: [Branch], edit rng: Rng) -> List<Branch> {
  var kept = List<Branch>()
  for branch in branches {
    if rng.below(3) == 0 { continue }
    kept.push(Branch { ..branch, has_new_test: rng.below(3) == 0, has_new_body: rng.below(2) == 0 })
  }

  kept
}

// Pauses in the call that the chosen branch opens with.
fn paused_in(choice: Int, source: Str) -> Machine {
  program = """
    global choice
    {source}
    fn pause()
      push 0; print
      push 0; ret
    fn main()
      push {choice}; store choice
      call switch; ret
    """

  paused(program, :printed(0))
}

fn expect_own_branch(before: [Branch], after: [Branch], opening: Str) {
  for choice in 0..before.size {
    var machine = paused_in(choice, switch(before, opening))
    _ = try_swap(edit machine, switch(after, opening))
    expect machine.run() == :finished(choice)
  }
}

test "whatever happens to the branches, a frame stays in its own or is in the way" (seed: u64) {
  var rng = random.new(seed)
  branches = List.filled_by(2 + rng.below(3), id => Branch { id })
  var after = edited(branches, edit rng)

  // A move can't be seen if all that tells two branches apart is rewritten, so those that start
  // alike are only reordered in the next test.
  start_alike = rng.below(2) == 0
  opening = if start_alike { "call pause; drop\n" } else { "call pause; drop; " }
  if not start_alike { rng.shuffle(edit after) }
  expect_own_branch(branches, after, opening)
}

test "however branches that start alike are reordered, a frame stays in its own or is in the way" (
  seed: u64,
) {
  var rng = random.new(seed)
  branches = List.filled_by(2 + rng.below(3), id => Branch { id })
  var after = edited(branches, edit rng).map(branch => Branch { ..branch, has_new_body: false })
  rng.shuffle(edit after)
  opening = "call pause; drop\n" + "push 0; drop\n".repeat(rng.below(3))
  expect_own_branch(branches, after, opening)
}

test "the first statement of any one branch can be fixed while a frame is in it" {
  var branches = List.filled_by(3, id => Branch { id })
  choice = each(0..3)
  var machine = paused_in(choice, switch(branches, "call pause; drop; "))
  branches[choice].has_new_body = true
  expect try_swap(edit machine, switch(branches, "call pause; drop; ")) == "accepted"
  expect machine.run() == :finished(choice)
}
