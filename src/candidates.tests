import sim
import tasks
import ./brute_force { SmallCount }

test "a sheet's second choice is no candidate if another sheet needs that student" {
  found = standings(Weights([[50, 49], [-10, 60]], 2), 20).candidates
  expect found == [[Candidate { owner: 0, behind: 0 }], [Candidate { owner: 1, behind: 0 }]]
}

test "three sheets that could all move round are in doubt, up to the margin exactly" {
  weights = Weights([[90, 83, 0], [0, 90, 83], [83, 0, 90]], 3)
  expect standings(weights, 20).candidates.all(found => found.size == 1)
  expect standings(weights, 21).candidates[0]
    == [Candidate { owner: 0, behind: 0 }, Candidate { owner: 1, behind: 21 }]
}

test "a solver's answer that isn't the best stops the program" {
  weights = Weights([[50, 40, 30], [45, -10, -10]], 3)
  expect confirm_best(weights, [1, 0]).ceiling == 85

  // The first has prices that keep both sheets content, but only by charging for a free student.
  worse: List<Owner> = each([2, 0], [0, none], [none, none], [0, 1])
  sim.allow_panics(1)
  expect tasks.isolated(() => confirm_best(weights, worse).ceiling) fails tasks.StopReport { .. }
}

test "the candidates are just those that trying every assignment finds" (
  sheets: SmallCount,
  students: SmallCount,
  seed: u32,
) {
  weights = brute_force.random_weights(sheets, students, seed)
  rivals = brute_force.all_assignments(weights)
  for margin in [Margin(0), 1, 3, 8, 100] {
    expect brute_force.gaps_of(standings(weights, margin).candidates)
      == brute_force.least_behind(weights, rivals, margin)
  }
}
