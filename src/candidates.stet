// Finds every owner that each sheet has in an assignment that's nearly as good as the best.
import ./assignment {
  Owner, Weights, best_assignment, is_assignment, is_reached, is_unbeaten, total,
}
import ./ceilings { Market }
import ./prices

// An assignment is nearly as good if it's at most this many points behind the best.
pub type Margin = u16

// `behind` is what the whole class loses, at the least, if the sheet goes to this owner.
pub data Candidate { owner: Owner, behind: Int }

// Where there are ties, `best` depends on the order of the input. The candidates don't.
pub data Standings { best: List<Owner>, candidates: List<List<Candidate>> }

pub spec fn is_nearly_as_good(
  weights: Weights,
  rival: [Owner],
  best: [Owner],
  margin: Margin,
) -> Bool {
  is_assignment(weights, rival) and total(weights.rows, rival) >= total(weights.rows, best) - margin
}

pub spec fn includes(candidates: [Candidate], owner: Owner) -> Bool {
  any candidate in candidates { candidate.owner == owner }
}

pub fn standings(weights: Weights, margin: Margin) -> Standings {
  claim is_assignment(weights, result.best) and result.candidates.size == weights.rows.size
  claim is_unbeaten(weights, total(weights.rows, result.best))
  claim every sheet in 0..weights.rows.size {
    misses_none(result.candidates[sheet], weights, result.best, sheet, margin)
  }

  claim every sheet in 0..weights.rows.size {
    invents_none(result.candidates[sheet], weights, result.best, sheet, margin)
  }

  best = best_assignment(weights)
  clearing = confirm_best(weights, best)
  best_total = clearing.ceiling
  var candidates = List<List<Candidate>>()
  for sheet in 0..weights.rows.size {
    invariant candidates.size == sheet

    // The clearing prices settle most sheets, and the rest get prices of their own.
    var found = not_ruled_out(clearing, weights, best, best_total, sheet, margin)
    if found.size > 1 {
      exact = prices.market_against(weights, best, clearing, sheet, Int(margin) + 1)
      found = not_ruled_out(exact, weights, best, best_total, sheet, margin)
    } else {
      // The one that's left is the sheet's owner in the best assignment.
      proof ceilings.total_is_under_ceiling(clearing, weights, best, sheet)
    }

    prove invents_none(found, weights, best, sheet, margin)
    candidates.push(found)
  }

  Standings { best, candidates }
}

// The solver is a library's, and promises nothing about its total. An assignment that reaches a
// ceiling has to be the best, so this checks that it does, and returns the market that shows it.
fn confirm_best(weights: Weights, best: [Owner]) -> Market {
  proved require is_assignment(weights, best)
  claim result.covers(weights) and result.ceiling == total(weights.rows, best)
  claim is_unbeaten(weights, result.ceiling)

  clearing = Market(weights, prices.clearing_prices(weights, best))
  if clearing.ceiling != add_up(weights, best) { panic("the solver finds the best assignment") }
  proof ceilings.ceiling_is_unbeaten(clearing, weights)
  clearing
}

// Whoever gets this sheet in a nearly as good assignment is among the candidates.
pub spec fn misses_none(
  candidates: [Candidate],
  weights: Weights,
  best: [Owner],
  sheet: Size,
  margin: Margin,
) -> Bool {
  every rival: [Owner] {
    if is_nearly_as_good(weights, rival, best, margin) and sheet < rival.size {
      includes(candidates, rival[sheet])
    }
  }
}

// Each candidate is listed once, and gets this sheet in a nearly as good assignment.
pub spec fn invents_none(
  candidates: [Candidate],
  weights: Weights,
  best: [Owner],
  sheet: Size,
  margin: Margin,
) -> Bool {
  candidates.all_distinct(candidate => candidate.owner) and every candidate in candidates {
    candidate.behind <= margin
      and is_reached(weights, sheet, candidate.owner, total(weights.rows, best) - candidate.behind)
  }
}

fn not_ruled_out(
  market: Market,
  weights: Weights,
  best: [Owner],
  best_total: Int,
  sheet: Size,
  margin: Margin,
) -> List<Candidate> {
  proved require market.covers(weights) and sheet < weights.rows.size
  proved require best_total == total(weights.rows, best)
  claim misses_none(result, weights, best, sheet, margin)
  claim result.all_distinct(candidate => candidate.owner)
  claim every candidate in result {
    weights.knows(candidate.owner)
      and candidate.behind == best_total - market.bound(weights, sheet, candidate.owner)
      and candidate.behind <= margin
  }

  var found = List<Candidate>()
  behind_with_nobody = best_total - market.ceiling_with(weights, sheet, none)
  if behind_with_nobody <= margin {
    found.push(Candidate { owner: none, behind: behind_with_nobody })
  }

  for student in 0..weights.student_count {
    invariant every candidate in found {
      if candidate.owner is some(earlier) { earlier < student }
    }

    invariant every rival: [Owner] {
      if is_nearly_as_good(weights, rival, best, margin) {
        includes(found, rival[sheet]) or rival[sheet] is some(later) and later >= student
      }
    }

    behind = best_total - market.ceiling_with(weights, sheet, student)
    if behind <= margin { found.push(Candidate { owner: student, behind }) }
  }

  found
}

fn add_up(weights: Weights, owners: [Owner]) -> Int {
  proved require is_assignment(weights, owners)
  claim result == total(weights.rows, owners)

  var sum = 0
  for sheet, owner in owners { sum += weights.points(sheet, owner) }

  sum
}
