// Finds each sheet's contenders among just the assignments that obey the rulings.
//
// The decided sheets earn the same in all of those, so what's left is a contest between the open
// sheets for the free students.
import ./assignment { Owner, Weights, total }
import ./contenders { Contender, Margin, includes }
import ./rulings { Rulings, obeys }

// What a pair earns once its sheet or its student is decided. It only has to be no more than going
// to nobody earns, but the lower it is, the sooner it's ruled out.
const barred = i16.min_value()

// This assignment obeys the rulings, and no other that does beats it by more than the margin.
pub spec fn is_nearly_best(
  weights: Weights,
  rulings: Rulings,
  rival: [Owner],
  margin: Margin,
) -> Bool {
  obeys(weights, rulings, rival) and every other: [Owner] {
    if obeys(weights, rulings, other) {
      total(weights.rows, other) - margin <= total(weights.rows, rival)
    }
  }
}

// Some nearly as good assignment gives this sheet to this owner.
pub spec fn may_go_to(
  weights: Weights,
  rulings: Rulings,
  margin: Margin,
  sheet: Size,
  owner: Owner,
) -> Bool {
  any rival: [Owner] {
    is_nearly_best(weights, rulings, rival, margin) and sheet < rival.size and rival[sheet] == owner
  }
}

// A decided sheet's only contender is the owner that it was given.
pub fn contenders_by_sheet(
  weights: Weights,
  rulings: Rulings,
  margin: Margin,
) -> List<List<Contender>> {
  proved require rulings.fits(weights.rows.size, weights.student_count)
  claim result.size == weights.rows.size
  claim every sheet, found in result {
    found.all_distinct(contender => contender.owner) and every owner: Owner {
      includes(found, owner) == may_go_to(weights, rulings, margin, sheet, owner)
    }
  }

  var by_sheet = contenders.standings(open_weights(weights, rulings), margin).contenders
  for sheet, ruling in rulings.sheets {
    match ruling {
      :given(owner) => by_sheet[sheet] = [Contender { owner, behind: 0 }]

      // A margin can be wide enough to let a barred pair through.
      :open => by_sheet[sheet].retain(contender => rulings.is_free(contender.owner))
    }
  }

  by_sheet
}

fn open_weights(weights: Weights, rulings: Rulings) -> Weights {
  rows = List.filled_by(weights.rows.size, sheet => {
    List.filled_by(weights.student_count, student => {
      is_open = rulings.sheets[sheet] is :open and rulings.is_free(student)
      if is_open { weights.rows[sheet][student] } else { barred }
    })
  })

  Weights(rows, weights.student_count)
}
