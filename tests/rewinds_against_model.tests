import hotswap { BlockedFrame, Function, InvalidCode, Machine }
import random { Rng }
import ./against_model { expect_same, expect_true_losses, listed, random_limit }
import ./drafts { program_of, random_drafts }
import ./helpers { Rewind, try_change }
import ./model { Model }
import ./model_swap

fn random_rewind(model: Model, edited: Function?, edit rng: Rng) -> Rewind {
  // Half of them drop at most one frame, so that the stack gets deep.
  most_dropped = if rng.below(2) == 0 { min(2, model.calls.size) } else { model.calls.size }
  depth = model.calls.size - 1 - rng.below(most_dropped)
  name = model.calls[depth].function
  function = if edited is some(new) and new.name == name { new } else { model.function(name) }

  // A third go to the very start, so that the program doesn't soon finish.
  statement = if rng.below(3) == 0 { 0 } else { rng.below(function.statements.size) }
  Rewind { depth, line: function.statements[statement].line }
}

// Runs, edits and rewinds a random program on both machines, and notes which cases came up.
fn compare_changes(seed: u64, edit seen: Set<Text>) {
  var rng = random.new(seed), drafts = random_drafts(edit rng)

  // In half of the programs, parameters change often, and stores let those changes be accepted.
  stresses_parameters = rng.below(2) == 0
  for edit draft in drafts {
    if stresses_parameters {
      draft.lines.append(["push 2; store n", "address count; store p"])
    }
  }

  program = program_of(drafts)
  max_words = random_limit(edit rng)
  var machine = Machine(program, max_words), model = Model(program, max_words)
  for _ in 0..60 {
    steps = rng.below(40)
    expect machine.run(steps) == model.run(steps)
    if machine.frame_count() == 0 { return }

    which = rng.below(drafts.size)
    var draft = drafts[which], edited: Function? = none
    if rng.below(3) > 0 {
      if stresses_parameters and draft.name != "main" and rng.below(3) > 0 {
        draft.change_parameters(rng.below(draft.locals.size), edit rng)
      } else {
        for _ in 0..=rng.below(3) { draft.change(edit rng) }
      }

      edited = draft.function()
    }

    var rewind: Rewind? = none
    if edited is none or rng.below(2) == 0 { rewind = random_rewind(model, edited, edit rng) }

    before = machine
    blocked = try_change(edit machine, edited, rewind) catch InvalidCode(invalid) {
      expect invalid.flaw is :unknown_variable(_) | :duplicate_name(_)
      continue
    }

    staying = if rewind is some(chosen) { chosen.depth + 1 } else { before.frame_count() }
    expect_true_losses(before, blocked, edited, staying)
    expect listed(blocked) == listed(model_swap.change(edit model, edited, rewind))
    expect_same(machine, model)
    if blocked.is_empty() { drafts[which] = draft }
    if rewind is some(chosen) { seen.extend(endings(before, edited, chosen.depth, blocked)) }
  }
}

fn endings(before: Machine, edited: Function?, depth: Int, blocked: [BlockedFrame]) -> List<Text> {
  kind = match edited {
    none => "alone"
    some(function) => if before.frame(depth)?.function == function.name { "own" } else { "other" }
  }

  if blocked.is_empty() {
    return ["{kind}: drops {min(before.frame_count() - depth - 1, 2)}"]
  }

  var cases = blocked.flat_map(frame => {
    role = if frame.depth < depth {
      "older"
    } else if frame.depth == depth {
      "rewound"
    } else {
      "dropped"
    }

    frame.reasons.map(
      reason => "{kind}: {role} " + match reason {
        :no_matching_statement | :past_the_change => "has no place"
        :variable_shrinks(_) => "shrinks"
        :missing_argument(_) => "lacks an argument"
        :changes_scope(_) => "changes scope"
        :exceeds_max_words => "has no room"
        :loses_target(_, _, _) => "loses a target"
      }
    )
  })

  if cases.any(case => case.ends_with("shrinks")) and cases.any(case => case.contains("dropped")) {
    cases.push("shrinks, and a dropped frame loses a target")
  }

  cases
}

test "random rewinds are made or refused as the model says" (seed: u64) {
  var seen = Set<Text>()
  compare_changes(seed, edit seen)
}

test "those rewinds end in every way that the model knows" {
  set_time_limit(120s)
  var seen = Set<Text>()
  for seed in 0..1000 { compare_changes(u64(seed), edit seen) }
  var cases: List<Text> = ["shrinks, and a dropped frame loses a target"]
  for kind in ["alone", "own", "other"] {
    for ending in ["drops 0", "drops 2", "rewound lacks an argument", "dropped loses a target"] {
      cases.push("{kind}: {ending}")
    }
  }

  reasons = [
    "has no place", "shrinks", "lacks an argument", "changes scope", "has no room",
    "loses a target",
  ]
  for reason in reasons {
    cases.append(["own: older {reason}", "other: older {reason}"])
    if reason != "has no place" { cases.push("own: rewound {reason}") }
  }

  expect cases.filter(case => not seen.has(case)) == []
}
