// Finds prices that make the ceilings exact. Nothing is proved about them, and nothing has to be:
// poor prices would hold more sheets, but could never let a doubtful one through.
import ./assignment { Owner, Weights }
import ./ceilings { Market }
import ./chains { Vacancy }

// The lowest prices at which every sheet is content with its owner in the best assignment. At these
// prices, the ceiling is that assignment's total.
pub fn clearing_prices(weights: Weights, best: [Owner]) -> List<i16> {
  var prices = List.filled(weights.student_count, i16(0)), has_risen = true
  while has_risen {
    has_risen = false
    for sheet, row in weights.rows {
      surplus = if best[sheet] is some(owner) { Int(row[owner]) - prices[owner] } else { 0 }
      if surplus < 0 {
        panic("only an assignment that isn't the best has no clearing prices")
      }

      for student, points in row {
        if points - surplus > prices[student] {
          prices[student] = i16(points - surplus)
          has_risen = true
        }
      }
    }
  }

  prices
}

// Adds to each clearing price what the other sheets would lose by making room there for this one.
// That makes this sheet's ceilings exact, wherever they're less than `limit` below the best total.
pub fn prices_against(
  weights: Weights,
  best: [Owner],
  clearing: Market,
  sheet: Size,
  limit: Int,
) -> List<i16> {
  proved require Vacancy { weights, best, clearing, leaving: sheet }.is_valid() and limit > 0

  losses = chains.losses_to_make_room(weights, best, clearing, sheet, limit)
  nobody = weights.student_count
  List.filled_by(
    nobody,
    student => i16(clearing.prices[student] + losses[student] - losses[nobody]),
  )
}
