// Why the contest between the open sheets has the same candidates as the obedient assignments. Each
// of its assignments can be completed to an obedient one, and each obedient one stripped back to
// one of its. The totals differ by what the decided sheets earn, and by any barred pairs that are
// dropped.
part of remainder

spec fn is_open_part(open: Weights, weights: Weights, decisions: Decisions) -> Bool {
  decisions.fits(weights.rows.size, weights.student_count)
    and open.rows.size == weights.rows.size
    and open.student_count == weights.student_count
    and every sheet in 0..weights.rows.size {
      every student in 0..weights.student_count {
        if decisions.sheets[sheet] is :open and not decisions.is_decided[student] {
          open.rows[sheet][student] == weights.rows[sheet][student]
        } else {
          open.rows[sheet][student] <= 0
        }
      }
    }
}

// What the decided sheets earn, among this many at the start.
spec fn settled(rows: [List<i16>], decisions: Decisions, count: Int) -> Int {
  if count <= 0 or count > min(rows.size, decisions.sheets.size) { return 0 }
  last = count - 1
  settled(rows, decisions, last)
    + if decisions.sheets[last] is :decided(owner) { earned(rows[last], owner) } else { 0 }
}

spec fn completed_owner(decisions: Decisions, sheet: Int, owner: Owner) -> Owner {
  if 0 <= sheet < decisions.sheets.size and decisions.sheets[sheet] is :decided(chosen) {
    return chosen
  }

  if decisions.permits(sheet, owner) { owner } else { none }
}

spec fn completed(decisions: Decisions, owners: [Owner]) -> [Owner] {
  claim result.size == owners.size
  claim every sheet, owner in result { owner == completed_owner(decisions, sheet, owners[sheet]) }

  range_list(0, owners.size).map(sheet => completed_owner(decisions, sheet, owners[sheet]))
}

spec fn stripped_owner(decisions: Decisions, sheet: Int, owner: Owner) -> Owner {
  if 0 <= sheet < decisions.sheets.size and decisions.sheets[sheet] is :open { owner } else { none }
}

spec fn stripped(decisions: Decisions, owners: [Owner]) -> [Owner] {
  claim result.size == owners.size
  claim every sheet, owner in result { owner == stripped_owner(decisions, sheet, owners[sheet]) }

  range_list(0, owners.size).map(sheet => stripped_owner(decisions, sheet, owners[sheet]))
}

proof fn completing_loses_nothing(
  open: Weights,
  weights: Weights,
  decisions: Decisions,
  owners: [Owner],
) {
  require is_open_part(open, weights, decisions), is_assignment(open, owners)
  claim obeys(weights, decisions, completed(decisions, owners))
  claim total(weights.rows, completed(decisions, owners))
    >= total(open.rows, owners) + settled(weights.rows, decisions, owners.size)
}

proof fn stripping_keeps_the_rest(
  open: Weights,
  weights: Weights,
  decisions: Decisions,
  full: [Owner],
) {
  require is_open_part(open, weights, decisions), obeys(weights, decisions, full)
  claim is_assignment(open, stripped(decisions, full))
  claim total(weights.rows, full)
    == total(open.rows, stripped(decisions, full)) + settled(weights.rows, decisions, full.size)

  stripped_total(open, weights, decisions, stripped(decisions, full), full)
}

proof fn stripped_total(
  open: Weights,
  weights: Weights,
  decisions: Decisions,
  owners: [Owner],
  full: [Owner],
) {
  require is_open_part(open, weights, decisions), full.size == owners.size <= weights.rows.size
  require every sheet, owner in full {
    decisions.permits(sheet, owner) and owners[sheet] == stripped_owner(decisions, sheet, owner)
  }

  claim total(weights.rows, full)
    == total(open.rows, owners) + settled(weights.rows, decisions, owners.size)

  if owners.size > 0 {
    stripped_total(open, weights, decisions, owners[..owners.size - 1], full[..full.size - 1])
  }
}

spec fn is_best(open: Weights, best: [Owner]) -> Bool {
  is_assignment(open, best) and is_unbeaten(open, total(open.rows, best))
}

proof fn completed_is_nearly_best(
  open: Weights,
  weights: Weights,
  decisions: Decisions,
  best: [Owner],
  rival: [Owner],
  margin: Margin,
) {
  require is_open_part(open, weights, decisions), is_best(open, best)
  require is_nearly_as_good(open, rival, best, margin)
  claim is_nearly_best(weights, decisions, completed(decisions, rival), margin)

  completing_loses_nothing(open, weights, decisions, rival)
  prove every other: [Owner] {
    if obeys(weights, decisions, other) {
      total(weights.rows, other)
        <= total(open.rows, best) + settled(weights.rows, decisions, best.size)
    }
  } by {
    stripping_keeps_the_rest(open, weights, decisions, other)
  }
}

proof fn stripped_is_nearly_as_good(
  open: Weights,
  weights: Weights,
  decisions: Decisions,
  best: [Owner],
  rival: [Owner],
  margin: Margin,
) {
  require is_open_part(open, weights, decisions), is_best(open, best)
  require is_nearly_best(weights, decisions, rival, margin)
  claim is_nearly_as_good(open, stripped(decisions, rival), best, margin)

  completing_loses_nothing(open, weights, decisions, best)
  stripping_keeps_the_rest(open, weights, decisions, rival)
}

// This owner is left, of those that the contest between the open sheets found.
spec fn is_left(found: [Candidate], decisions: Decisions, sheet: Size, owner: Owner) -> Bool {
  decisions.permits(sheet, owner)
    and (decisions.sheets[sheet] is :decided(_) or includes(found, owner))
}

proof fn left_is_exact(
  open: Weights,
  weights: Weights,
  decisions: Decisions,
  best: [Owner],
  margin: Margin,
  found: [Candidate],
  sheet: Size,
  owner: Owner,
) {
  require is_open_part(open, weights, decisions), is_best(open, best), sheet < weights.rows.size
  require misses_none(found, open, best, sheet, margin),
    invents_none(found, open, best, sheet, margin)
  claim is_left(found, decisions, sheet, owner)
    == may_go_to(weights, decisions, margin, sheet, owner)

  completed_is_nearly_best(open, weights, decisions, best, best, margin)
  prove every rival: [Owner] {
    if is_nearly_as_good(open, rival, best, margin) {
      may_go_to(weights, decisions, margin, sheet, completed_owner(decisions, sheet, rival[sheet]))
    }
  } by {
    completed_is_nearly_best(open, weights, decisions, best, rival, margin)
  }

  prove every rival: [Owner] {
    if is_nearly_best(weights, decisions, rival, margin) {
      is_left(found, decisions, sheet, rival[sheet])
    }
  } by {
    stripped_is_nearly_as_good(open, weights, decisions, best, rival, margin)
  }
}
