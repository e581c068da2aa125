import hotswap { BlockedFrame, Machine }
import random
import ./comparison { Round, compare_changes, expect_same, random_limit }
import ./drafts { Draft, program_of, random_drafts }
import ./model { Model }

test "the machine runs as the model does" (seed: u64) {
  var rng = random.new(seed)
  program = program_of(random_drafts(edit rng))
  max_words = random_limit(edit rng)
  var machine = Machine(program, max_words), model = Model(program, max_words)
  for _ in 0..30 {
    steps = rng.below(20)
    expect machine.run(steps) == model.run(steps)
    expect_same(machine, model)
  }
}

// Runs and edits a random program on both machines, and returns the cases that came up.
fn compare_swaps(seed: u64) -> Set<Text> {
  var seen = Set<Text>()
  compare_changes(
    seed,
    rounds: 40,
    has_rewinds: false,
    observe: round => seen.extend(cases_in(round)),
  )
  seen
}

fn cases_in(round: Round) -> List<Text> {
  (before, after, blocked) = (round.old_draft, round.new_draft, round.blocked)
  active_frames = round.after.calls.count(call => call.function == after.name)
  var cases: List<Text> = [
    "{if after.name == "main" { "main: " } else { "" }}{ending(blocked, active_frames)}",
  ]
  if round.stop == :fault(:stack_overflow) { cases.push("stack overflow") }
  if active_frames == 0 { return cases }
  cases.append(shrinking_cases(before, after, blocked))
  if blocked.is_empty() { cases.append(accepted_cases(before, after, round.after)) }
  cases
}

fn accepted_cases(before: Draft, after: Draft, model: Model) -> List<Text> {
  var cases = List<Text>()
  for index, name in after.parameters {
    if name == before.parameters[index] { continue }
    if before.parameters.has(name) {
      cases.push("reordered parameter")
    } else if before.locals.any(local => local.name == name) {
      cases.push("local to parameter")
    } else {
      cases.push("renamed parameter")
    }
  }

  has_grown = after.locals.sum(local => local.size) > before.locals.sum(local => local.size)
  if has_grown and model.word_count() == model.max_words { cases.push("exact fit") }
  cases
}

fn shrinking_cases(before: Draft, after: Draft, blocked: [BlockedFrame]) -> List<Text> {
  shrunk = before.locals.filter(local => {
    after.parameters.has(local.name) and local.size > 1
      or after.locals.any(new => new.name == local.name and new.size < local.size)
  })

  if shrunk.is_empty() { return [] }
  if blocked.is_empty() { return ["loses zeros"] }
  points_at_lost_word = blocked.any(frame => frame.reasons.any(reason => {
    reason is :loses_target(name, _, _) and shrunk.any(local => local.name == name)
  }))

  if points_at_lost_word { ["points at a lost word"] } else { [] }
}

fn ending(blocked: [BlockedFrame], active_frames: Int) -> Text {
  first = blocked.first() else return "accepted with {min(active_frames, 3)}"
  match first.reasons[0] {
    :no_matching_statement => "no match"
    :past_the_change => "past"
    :variable_shrinks(_) => "shrinks"
    :missing_argument(_) => if blocked.size < active_frames {
      "some lack an argument"
    } else {
      "all lack an argument"
    }
    :changes_scope(_) => "scope"
    :loses_target(_, :operand(_), _) => "operand"
    :loses_target(_, :variable(holder), _) => if holder.frame is none { "global" } else { "local" }
    :exceeds_max_words => if blocked.size < active_frames { "room for some" } else { "no room" }
  }
}

test "random edits are made or refused as the model says" (seed: u64) { _ = compare_swaps(seed) }

test "those edits end in every way that the model knows" {
  set_time_limit(120s)
  var seen = Set<Text>()
  for seed in 0..200 { seen.add_all(compare_swaps(u64(seed))) }
  cases = [
    "accepted with 3",
    "no match",
    "past",
    "shrinks",
    "scope",
    "operand",
    "global",
    "local",
    "main: accepted with 1",
    "main: no match",
    "main: past",
    "main: scope",
    "main: shrinks",
    "main: global",
    "main: local",
    "main: no room",
    "reordered parameter",
    "renamed parameter",
    "some lack an argument",
    "all lack an argument",
    "local to parameter",
    "stack overflow",
    "no room",
    "room for some",
    "exact fit",
    "loses zeros",
    "points at a lost word",
  ]

  expect cases.filter(case => not seen.has(case)) == []
}
