// Finds prices that make the ceilings exact. Poor prices could never let a doubtful sheet through,
// but would hold others needlessly.
part proofs/prices

import ./assignment { Owner, Weights, earned, is_one_to_one, is_reached }
import ./ceilings { Market, is_at_most_best }
import ./chains { Vacancy }

// The lowest prices at which every sheet is content with its owner in the best assignment. At these
// prices, the ceiling is that assignment's total.
pub fn clearing_prices(weights: Weights, best: [Owner]) -> List<i16> {
  var prices = List.filled(weights.student_count, i16(0)), has_risen = true
  while has_risen {
    has_risen = false
    for sheet, row in weights.rows {
      surplus = if best[sheet] is some(owner) { Int(row[owner]) - prices[owner] } else { 0 }
      if surplus < 0 {
        panic("only an assignment that isn't the best has no clearing prices")
      }

      for student, points in row {
        if points - surplus > prices[student] {
          prices[student] = i16(points - surplus)
          has_risen = true
        }
      }
    }
  }

  prices
}

// Adds to each clearing price what the other sheets would lose by making room there for this one.
// That makes this sheet's ceilings exact, wherever they're less than `limit` below the best total.
pub fn market_against(
  weights: Weights,
  best: [Owner],
  clearing: Market,
  sheet: Size,
  limit: Int,
) -> Market {
  proved require Vacancy { weights, best, clearing, leaving: sheet }.is_valid() and limit > 0
  claim result.covers(weights) and result.is_exact_above(weights, sheet, clearing.ceiling - limit)

  losses = chains.losses_to_make_room(weights, best, clearing, sheet, limit)
  nobody = weights.student_count
  raised = List.filled_by(
    nobody,
    student => i16(clearing.prices[student] + losses[student] - losses[nobody]),
  )
  market = Market(weights, raised)
  proof raising_is_exact(Vacancy { weights, best, clearing, leaving: sheet }, losses, limit, market)
  market
}
