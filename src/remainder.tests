import ./brute_force { Row, SmallCount }

fn owners_left(weights: Weights, rows: [Row], margin: Margin) -> List<List<Owner>> {
  candidates_by_sheet(weights, brute_force.decisions_for(weights, rows), margin)
    .map(found => found.map(candidate => candidate.owner))
}

test "settling one sheet settles its rival" {
  weights = Weights([[60, 60], [60, 60]], 2)
  expect owners_left(weights, [], 25) == [[0, 1], [0, 1]]
  expect owners_left(weights, [Row { sheet: 0, student: 1 }], 25) == [[1], [0]]
}

test "no margin is wide enough to undo a decision" {
  weights = Weights([[90, -70, 90], [90, 90, 90], [90, 90, 90]], 3)
  rows = [
    Row { sheet: 0, student: 1 },
    Row { sheet: 1, student: none },
    Row { sheet: none, student: 2 },
  ]
  expect owners_left(weights, rows, 65535) == [[1], [none], [none, 0]]
}

test "the candidates are just those that trying every obedient assignment finds" (
  sheets: SmallCount,
  students: SmallCount,
  seed: u32,
  decision_seed: u32,
) {
  weights = brute_force.random_weights(sheets, students, seed)
  rows = brute_force.random_rows(sheets, students, decision_seed)
  rivals = brute_force.obeying(weights, rows)
  decisions = brute_force.decisions_for(weights, rows)
  for margin in [Margin(0), 1, 3, 8, 100, 65535] {
    expect brute_force.gaps_of(candidates_by_sheet(weights, decisions, margin))
      == brute_force.least_behind(weights, rivals, margin)
  }
}
