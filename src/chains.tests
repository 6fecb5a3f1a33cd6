import ./prices

test "a place is freed by the cheapest chain of moves, up to the limit" {
  weights = Weights([[90, 0, 0], [83, 90, 0], [0, 85, 90]], 3)
  best: List<Owner> = [0, 1, 2]
  clearing = Market(weights, prices.clearing_prices(weights, best))
  expect losses_to_make_room(weights, best, clearing, 0, 100) == [0, 7, 12, 0]
  expect losses_to_make_room(weights, best, clearing, 0, 10) == [0, 7, 10, 0]
}
