import ./brute_force { SmallCount }

fn unaided(weights: Weights, margin: Margin) -> Outcome {
  judge(weights, brute_force.decisions_for(weights, []), margin)
}

test "a sheet is held at the margin, and matched just beyond it" {
  expect unaided(Weights([[60, 39]], 2), 20) == Outcome { verdicts: [:matched(0)], absent: [1] }
  expect unaided(Weights([[60, 40]], 2), 20) == Outcome {
    verdicts: [:held([Candidate { owner: 0, behind: 0 }, Candidate { owner: 1, behind: 20 }])],
    absent: [],
  }
}

test "two sheets that claim one student equally are both held" {
  either: Verdict = :held([Candidate { owner: none, behind: 0 }, Candidate { owner: 0, behind: 0 }])
  expect unaided(Weights([[60], [60]], 1), 0).verdicts == [either, either]
}

test "a sheet that fits nobody is held" {
  expect unaided(Weights([[-40]], 1), 20)
    == Outcome { verdicts: [:held([Candidate { owner: none, behind: 0 }])], absent: [0] }
}

test "just what all nearly as good assignments agree on is settled" (
  sheets: SmallCount,
  students: SmallCount,
  seed: u32,
  decision_seed: u32,
) {
  weights = brute_force.random_weights(sheets, students, seed)
  rows = if each(false, true) {
    brute_force.random_rows(sheets, students, decision_seed)
  } else {
    []
  }

  margin = Margin(seed % 6)
  obedient = brute_force.obeying(weights, rows)
  least = brute_force.greatest_among(weights, obedient) - margin
  rivals = obedient.filter(owners => brute_force.total_of(weights, owners) >= least)
  outcome = judge(weights, brute_force.decisions_for(weights, rows), margin)
  for student in 0..students {
    expect outcome.absent.has(student) == rivals.all(owners => not owners.has(student))
  }

  for sheet, verdict in outcome.verdicts {
    if rows.first_where(row => row.sheet == sheet) is some(row) {
      expect verdict == :decided(row.student)
    } else if rivals[0][sheet] is some(student) and rivals.all(owners => owners[sheet] == student) {
      expect verdict == :matched(student)
    } else {
      expect verdict is :held(_)
    }
  }
}
