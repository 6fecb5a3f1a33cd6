import ./brute_force { SmallCount }

test "a sheet gives up its favorite when another sheet has no other choice" {
  expect best_assignment(Weights([[50, 40], [45, -10]], 2)) == [1, 0]
}

test "a sheet that fits no free student goes to nobody" {
  expect best_assignment(Weights([[50, -10], [45, -10]], 2)) == [0, none]
}

test "no assignment has a greater total" (sheets: SmallCount, students: SmallCount, seed: u32) {
  weights = brute_force.random_weights(sheets, students, seed)
  best = best_assignment(weights)
  expect brute_force.all_assignments(weights).has(best)
  expect brute_force.total_of(weights, best) == brute_force.greatest_total(weights)
}
