// Finds prices that make the ceilings exact. Nothing is proved about them, and nothing has to be:
// poor prices would hold more sheets, but could never let a doubtful one through.
import ./assignment { Owner, Weights }
import ./ceilings { Market }

// The lowest prices at which every sheet is content with its owner in the best assignment. At these
// prices, the ceiling is that assignment's total.
pub fn clearing_prices(weights: Weights, best: [Owner]) -> List<i16> {
  var prices = List.filled(weights.student_count, i16(0)), has_risen = true
  while has_risen {
    has_risen = false
    for sheet, row in weights.rows {
      surplus = if best[sheet] is some(owner) { Int(row[owner]) - prices[owner] } else { 0 }
      if surplus < 0 {
        panic("only an assignment that isn't the best has no clearing prices")
      }

      for student, points in row {
        if points - surplus > prices[student] {
          prices[student] = i16(points - surplus)
          has_risen = true
        }
      }
    }
  }

  prices
}

// Adds to each clearing price what the other sheets would lose by making room there for this one.
// That makes this sheet's ceilings exact, wherever they're less than `limit` below the best total.
pub fn prices_against(
  weights: Weights,
  best: [Owner],
  clearing: Market,
  sheet: Size,
  limit: Int,
) -> List<i16> {
  losses = losses_to_make_room(weights, best, clearing, sheet, limit)
  nobody = weights.student_count
  List.filled_by(
    nobody,
    student => i16(clearing.prices[student] + losses[student] - losses[nobody]),
  )
}

// When a sheet leaves its owner, a second can move there, a third can take the second's place, and
// so on. This is Dijkstra's search for the cheapest such chain that frees each place, up to
// `limit`. There's a place for each student, and a last one for nobody.
fn losses_to_make_room(
  weights: Weights,
  best: [Owner],
  clearing: Market,
  leaving: Size,
  limit: Int,
) -> List<Int> {
  nobody = weights.student_count
  places = best.map(owner => owner else nobody)
  var has_sheet = List.filled(nobody + 1, false)
  for place in places { has_sheet[place] = true }

  var losses = List.filled(nobody + 1, limit), is_done = List.filled(nobody + 1, false)
  losses[places[leaving]] = 0
  while cheapest_open(losses, is_done, limit) is some(place) {
    is_done[place] = true
    loss = losses[place]
    owner: Owner = if place == nobody { none } else { place }

    // Any sheet can move here, which frees its own place.
    for sheet, freed in places {
      losses[freed] = min(losses[freed], loss + clearing.regret(weights, sheet, owner))
    }

    if owner is some(student) {
      // Or this student goes without a sheet, and their price is lost.
      losses[nobody] = min(losses[nobody], loss + clearing.prices[student])
    } else {
      // A student who had no sheet is as free as nobody is.
      for student in 0..nobody {
        if not has_sheet[student] { losses[student] = loss }
      }
    }
  }

  losses
}

fn cheapest_open(losses: [Int], is_done: [Bool], limit: Int) -> Size? {
  var cheapest: Size? = none, least = limit
  for place, loss in losses {
    if loss < least and not is_done[place] {
      cheapest = place
      least = loss
    }
  }

  cheapest
}
