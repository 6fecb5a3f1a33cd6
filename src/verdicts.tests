import ./brute_force { SmallCount }

test "a sheet is held at the margin, and matched just beyond it" {
  expect decide(Weights([[60, 39]], 2), 20) == Decision { verdicts: [:matched(0)], absent: [1] }
  expect decide(Weights([[60, 40]], 2), 20) == Decision {
    verdicts: [:held([Contender { owner: 0, behind: 0 }, Contender { owner: 1, behind: 20 }])],
    absent: [],
  }
}

test "two sheets that claim one student equally are both held" {
  either: Verdict = :held([Contender { owner: none, behind: 0 }, Contender { owner: 0, behind: 0 }])
  expect decide(Weights([[60], [60]], 1), 0).verdicts == [either, either]
}

test "a sheet that fits nobody is held" {
  expect decide(Weights([[-40]], 1), 20)
    == Decision { verdicts: [:held([Contender { owner: none, behind: 0 }])], absent: [0] }
}

test "just what all nearly as good assignments agree on is decided" (
  sheets: SmallCount,
  students: SmallCount,
  seed: u32,
) {
  weights = brute_force.random_weights(sheets, students, seed)
  margin = Margin(seed % 6)
  least = brute_force.greatest_total(weights) - margin
  rivals = brute_force.all_assignments(weights)
    .filter(owners => brute_force.total_of(weights, owners) >= least)
  decision = decide(weights, margin)
  for student in 0..students {
    expect decision.absent.has(student) == rivals.all(owners => not owners.has(student))
    for sheet, verdict in decision.verdicts {
      expect (verdict == :matched(student)) == rivals.all(owners => owners[sheet] == student)
    }
  }
}
