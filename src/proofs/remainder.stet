// Why the contest between the open sheets has the same candidates as the obedient assignments. Each
// of its assignments can be completed to an obedient one, and each obedient one stripped back to
// one of its. The totals differ by what the decided sheets earn, and by any barred pairs that are
// dropped.
part of remainder

spec fn is_open_part(open: Weights, weights: Weights, rulings: Rulings) -> Bool {
  rulings.fits(weights.rows.size, weights.student_count)
    and open.rows.size == weights.rows.size
    and open.student_count == weights.student_count
    and every sheet in 0..weights.rows.size {
      every student in 0..weights.student_count {
        if rulings.sheets[sheet] is :open and not rulings.is_decided[student] {
          open.rows[sheet][student] == weights.rows[sheet][student]
        } else {
          open.rows[sheet][student] <= 0
        }
      }
    }
}

// What the decided sheets earn, among this many at the start.
spec fn settled(rows: [List<i16>], rulings: Rulings, count: Int) -> Int {
  if count <= 0 or count > min(rows.size, rulings.sheets.size) { return 0 }
  last = count - 1
  settled(rows, rulings, last)
    + if rulings.sheets[last] is :given(owner) { earned(rows[last], owner) } else { 0 }
}

spec fn completed_owner(rulings: Rulings, sheet: Int, owner: Owner) -> Owner {
  if 0 <= sheet < rulings.sheets.size and rulings.sheets[sheet] is :given(chosen) { return chosen }
  if rulings.permits(sheet, owner) { owner } else { none }
}

spec fn completed(rulings: Rulings, owners: [Owner]) -> [Owner] {
  claim result.size == owners.size
  claim every sheet, owner in result { owner == completed_owner(rulings, sheet, owners[sheet]) }

  range_list(0, owners.size).map(sheet => completed_owner(rulings, sheet, owners[sheet]))
}

spec fn stripped_owner(rulings: Rulings, sheet: Int, owner: Owner) -> Owner {
  if 0 <= sheet < rulings.sheets.size and rulings.sheets[sheet] is :open { owner } else { none }
}

spec fn stripped(rulings: Rulings, owners: [Owner]) -> [Owner] {
  claim result.size == owners.size
  claim every sheet, owner in result { owner == stripped_owner(rulings, sheet, owners[sheet]) }

  range_list(0, owners.size).map(sheet => stripped_owner(rulings, sheet, owners[sheet]))
}

proof fn completing_loses_nothing(
  open: Weights,
  weights: Weights,
  rulings: Rulings,
  owners: [Owner],
) {
  require is_open_part(open, weights, rulings), is_assignment(open, owners)
  claim obeys(weights, rulings, completed(rulings, owners))
  claim total(weights.rows, completed(rulings, owners))
    >= total(open.rows, owners) + settled(weights.rows, rulings, owners.size)
}

proof fn stripping_keeps_the_rest(
  open: Weights,
  weights: Weights,
  rulings: Rulings,
  full: [Owner],
) {
  require is_open_part(open, weights, rulings), obeys(weights, rulings, full)
  claim is_assignment(open, stripped(rulings, full))
  claim total(weights.rows, full)
    == total(open.rows, stripped(rulings, full)) + settled(weights.rows, rulings, full.size)

  stripped_total(open, weights, rulings, stripped(rulings, full), full)
}

proof fn stripped_total(
  open: Weights,
  weights: Weights,
  rulings: Rulings,
  owners: [Owner],
  full: [Owner],
) {
  require is_open_part(open, weights, rulings), full.size == owners.size <= weights.rows.size
  require every sheet, owner in full {
    rulings.permits(sheet, owner) and owners[sheet] == stripped_owner(rulings, sheet, owner)
  }

  claim total(weights.rows, full)
    == total(open.rows, owners) + settled(weights.rows, rulings, owners.size)

  if owners.size > 0 {
    stripped_total(open, weights, rulings, owners[..owners.size - 1], full[..full.size - 1])
  }
}

spec fn is_best(open: Weights, best: [Owner]) -> Bool {
  is_assignment(open, best) and is_unbeaten(open, total(open.rows, best))
}

proof fn completed_is_nearly_best(
  open: Weights,
  weights: Weights,
  rulings: Rulings,
  best: [Owner],
  rival: [Owner],
  margin: Margin,
) {
  require is_open_part(open, weights, rulings), is_best(open, best)
  require is_nearly_as_good(open, rival, best, margin)
  claim is_nearly_best(weights, rulings, completed(rulings, rival), margin)

  completing_loses_nothing(open, weights, rulings, rival)
  prove every other: [Owner] {
    if obeys(weights, rulings, other) {
      total(weights.rows, other)
        <= total(open.rows, best) + settled(weights.rows, rulings, best.size)
    }
  } by {
    stripping_keeps_the_rest(open, weights, rulings, other)
  }
}

proof fn stripped_is_nearly_as_good(
  open: Weights,
  weights: Weights,
  rulings: Rulings,
  best: [Owner],
  rival: [Owner],
  margin: Margin,
) {
  require is_open_part(open, weights, rulings), is_best(open, best)
  require is_nearly_best(weights, rulings, rival, margin)
  claim is_nearly_as_good(open, stripped(rulings, rival), best, margin)

  completing_loses_nothing(open, weights, rulings, best)
  stripping_keeps_the_rest(open, weights, rulings, rival)
}

// This owner is left, of those that the contest between the open sheets found.
spec fn is_left(found: [Candidate], rulings: Rulings, sheet: Size, owner: Owner) -> Bool {
  rulings.permits(sheet, owner) and (rulings.sheets[sheet] is :given(_) or includes(found, owner))
}

proof fn left_is_exact(
  open: Weights,
  weights: Weights,
  rulings: Rulings,
  best: [Owner],
  margin: Margin,
  found: [Candidate],
  sheet: Size,
  owner: Owner,
) {
  require is_open_part(open, weights, rulings), is_best(open, best), sheet < weights.rows.size
  require misses_none(found, open, best, sheet, margin),
    invents_none(found, open, best, sheet, margin)
  claim is_left(found, rulings, sheet, owner) == may_go_to(weights, rulings, margin, sheet, owner)

  completed_is_nearly_best(open, weights, rulings, best, best, margin)
  prove every rival: [Owner] {
    if is_nearly_as_good(open, rival, best, margin) {
      may_go_to(weights, rulings, margin, sheet, completed_owner(rulings, sheet, rival[sheet]))
    }
  } by {
    completed_is_nearly_best(open, weights, rulings, best, rival, margin)
  }

  prove every rival: [Owner] {
    if is_nearly_best(weights, rulings, rival, margin) {
      is_left(found, rulings, sheet, rival[sheet])
    }
  } by {
    stripped_is_nearly_as_good(open, weights, rulings, best, rival, margin)
  }
}
