import random
import ./brute_force { SmallCount }

test "a price on a contested student brings the ceiling down to the best total" {
  weights = Weights([[50, 40], [45, -10]], 2)
  expect Market(weights, [0, 0]).ceiling == 95
  expect Market(weights, [10, 0]).ceiling == 85
  expect Market(weights, [45, 0]).ceiling_with(weights, 0, 0) == 50
}

test "no assignment beats a ceiling, whatever the prices" (
  sheets: SmallCount,
  students: SmallCount,
  seed: u32,
) {
  weights = brute_force.random_weights(sheets, students, seed)
  var rng = random.stream(seed, 1)
  market = Market(weights, List.filled_by(students, _ => i16(rng.below(10))))
  for owners in brute_force.all_assignments(weights) {
    for sheet, owner in owners {
      expect brute_force.total_of(weights, owners) <= market.ceiling_with(weights, sheet, owner)
    }
  }
}
