// Finds each sheet's candidates among just the assignments that obey the decisions.
//
// The decided sheets earn the same in all of those, so what's left is a contest between the open
// sheets for the free students.
part proofs/remainder

import ./assignment { Owner, Weights, earned, is_assignment, is_unbeaten, total }
import ./candidates { Candidate, Margin, includes, invents_none, is_nearly_as_good, misses_none }
import ./decisions { Decisions, obeys }

// What a pair earns once its sheet or its student is decided. It only has to be no more than going
// to nobody earns, but the lower it is, the sooner it's ruled out.
const barred = i16.min_value()

// This assignment obeys the decisions, and no other that does beats it by more than the margin.
pub spec fn is_nearly_best(
  weights: Weights,
  decisions: Decisions,
  rival: [Owner],
  margin: Margin,
) -> Bool {
  obeys(weights, decisions, rival) and every other: [Owner] {
    if obeys(weights, decisions, other) {
      total(weights.rows, other) - margin <= total(weights.rows, rival)
    }
  }
}

// Some nearly as good assignment gives this sheet to this owner.
pub spec fn may_go_to(
  weights: Weights,
  decisions: Decisions,
  margin: Margin,
  sheet: Size,
  owner: Owner,
) -> Bool {
  any rival: [Owner] {
    is_nearly_best(weights, decisions, rival, margin)
      and sheet < rival.size
      and rival[sheet] == owner
  }
}

// A decided sheet's only candidate is the owner that it was given.
pub fn candidates_by_sheet(
  weights: Weights,
  decisions: Decisions,
  margin: Margin,
) -> List<List<Candidate>> {
  proved require decisions.fits(weights.rows.size, weights.student_count)
  claim result.size == weights.rows.size
  claim any best: [Owner] { is_nearly_best(weights, decisions, best, 0) }
  claim every sheet, found in result {
    found.all_distinct(candidate => candidate.owner) and every owner: Owner {
      includes(found, owner) == may_go_to(weights, decisions, margin, sheet, owner)
    }
  }

  open = open_weights(weights, decisions)
  standings = candidates.standings(open, margin)
  proof completed_is_nearly_best(open, weights, decisions, standings.best, standings.best, 0)
  List.filled_by(weights.rows.size, sheet => {
    found = standings.candidates[sheet]
    left = permitted(found, decisions, sheet)
    prove every owner: Owner {
      includes(left, owner) == may_go_to(weights, decisions, margin, sheet, owner)
    } by {
      left_is_exact(open, weights, decisions, standings.best, margin, found, sheet, owner)
    }

    left
  })
}

// A margin can be wide enough to let a barred pair through, so those are dropped here.
fn permitted(found: [Candidate], decisions: Decisions, sheet: Size) -> List<Candidate> {
  proved require found.all_distinct(candidate => candidate.owner)
  claim result.all_distinct(candidate => candidate.owner)
  claim every owner: Owner {
    includes(result, owner) == is_left(found, decisions, sheet, owner)
  }

  match decisions.sheets[sheet] {
    :decided(owner) => [Candidate { owner, behind: 0 }]
    :open => found.filter(candidate => decisions.is_free(candidate.owner))
  }
}

fn open_weights(weights: Weights, decisions: Decisions) -> Weights {
  proved require decisions.fits(weights.rows.size, weights.student_count)
  claim is_open_part(result, weights, decisions)

  rows = List.filled_by(weights.rows.size, sheet => {
    List.filled_by(weights.student_count, student => {
      is_open = decisions.sheets[sheet] is :open and decisions.is_free(student)
      if is_open { weights.rows[sheet][student] } else { barred }
    })
  })

  Weights(rows, weights.student_count)
}
