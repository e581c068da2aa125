import hotswap { BlockedFrame, Function, Machine }
import ./comparison { compare_changes }

// Runs, edits and rewinds a random program on both machines, and returns the cases that came up.
fn compare_rewinds(seed: u64) -> Set<Text> {
  var seen = Set<Text>()
  compare_changes(seed, rounds: 60, has_rewinds: true, observe: round => {
    if round.rewind is some(chosen) {
      seen.extend(endings(round.before, round.edited, chosen.depth, round.blocked))
    }
  })

  seen
}

fn endings(before: Machine, edited: Function?, depth: Int, blocked: [BlockedFrame]) -> List<Text> {
  kind = match edited {
    none => "alone"
    some(function) => if before.frame(depth)?.function == function.name { "own" } else { "other" }
  }

  if blocked.is_empty() {
    return ["{kind}: drops {min(before.frame_count() - depth - 1, 2)}"]
  }

  var cases = blocked.flat_map(frame => {
    role = if frame.depth < depth {
      "older"
    } else if frame.depth == depth {
      "rewound"
    } else {
      "dropped"
    }

    frame.reasons.map(
      reason => "{kind}: {role} " + match reason {
        :no_matching_statement | :past_the_change => "has no place"
        :variable_shrinks(_) => "shrinks"
        :missing_argument(_) => "lacks an argument"
        :changes_scope(_) => "changes scope"
        :exceeds_max_words => "has no room"
        :loses_target(_, _, _) => "loses a target"
      }
    )
  })

  if cases.any(case => case.ends_with("shrinks")) and cases.any(case => case.contains("dropped")) {
    cases.push("shrinks, and a dropped frame loses a target")
  }

  cases
}

test "random rewinds are made or refused as the model says" (seed: u64) {
  _ = compare_rewinds(seed)
}

test "those rewinds end in every way that the model knows" {
  set_time_limit(120s)
  var seen = Set<Text>()
  for seed in 0..1000 { seen.add_all(compare_rewinds(u64(seed))) }
  var cases: List<Text> = ["shrinks, and a dropped frame loses a target"]
  for kind in ["alone", "own", "other"] {
    for ending in ["drops 0", "drops 2", "rewound lacks an argument", "dropped loses a target"] {
      cases.push("{kind}: {ending}")
    }
  }

  reasons = [
    "has no place", "shrinks", "lacks an argument", "changes scope", "has no room",
    "loses a target",
  ]
  for reason in reasons {
    cases.append(["own: older {reason}", "other: older {reason}"])
    if reason != "has no place" { cases.push("own: rewound {reason}") }
  }

  expect cases.filter(case => not seen.has(case)) == []
}
