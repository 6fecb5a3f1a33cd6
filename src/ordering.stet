// A scanner may sort its file by score, so the order of the sheets mustn't break a tie. The solver
// does break ties by order, but only what all nearly as good assignments agree on is settled.
import ./assignment { Owner, Weights, total }
import ./candidates { Margin, includes }
import ./decisions { Decisions, obeys }
import ./matching { Findings, match_sheets }
import ./remainder { is_nearly_best, may_go_to }
import ./roster { Roster }
import ./scan { Scan }
import ./verdicts { Outcome, must_go_to }

// Any order can be reached by swapping two sheets at a time. Their decisions go with them.
pub proof fn order_is_ignored(
  roster: Roster,
  scan: Scan,
  other: Scan,
  decisions: Decisions,
  moved: Decisions,
  margin: Margin,
  a: Size,
  b: Size,
) {
  require is_swap(other.sheets, scan.sheets, a, b), are_swapped(moved, decisions, a, b)
  require decisions.fits(scan.sheets.size, roster.students.size)
  claim if match_sheets(roster, scan, decisions, margin) returns first
      and match_sheets(roster, other, moved, margin) returns second {
    agree(first.outcome, second.outcome, roster.students.size, a, b)
  }

  if match_sheets(roster, scan, decisions, margin) returns first
      and match_sheets(roster, other, moved, margin) returns second {
    rows_follow_evidence(first, second, a, b)
    outcomes_agree(
      first.weights, second.weights, decisions, moved, first.outcome, second.outcome, margin, a, b,
    )
  }
}

// A sheet that was scanned twice is held both times, unless one of them is decided by hand.
pub proof fn twins_are_held(
  roster: Roster,
  scan: Scan,
  decisions: Decisions,
  margin: Margin,
  a: Size,
  b: Size,
) {
  require a < b < scan.sheets.size, decisions.fits(scan.sheets.size, roster.students.size)
  require decisions.sheets[a] is :open, decisions.sheets[b] is :open
  require scan.sheets[a].name == scan.sheets[b].name, scan.sheets[a].room == scan.sheets[b].room
  require scan.sheets[a].columns == scan.sheets[b].columns
  claim if match_sheets(roster, scan, decisions, margin) returns found {
    found.outcome.verdicts[a] is :held(_) and found.outcome.verdicts[b] is :held(_)
  }

  if match_sheets(roster, scan, decisions, margin) returns found {
    // Swapping the two changes nothing. So if one were matched, the other would have its student.
    prove found.evidence[a] == found.evidence[b]
    outcomes_agree(
      found.weights, found.weights, decisions, decisions, found.outcome, found.outcome, margin, a,
      b,
    )
  }
}

// The same students are absent, and each sheet has the same match or the same candidates.
spec fn agree(first: Outcome, second: Outcome, student_count: Size, a: Size, b: Size) -> Bool {
  second.verdicts.size == first.verdicts.size
    and max(a, b) < first.verdicts.size
    and (every student in 0..student_count {
      first.absent.has(student) == second.absent.has(student)
    })
    and every sheet, verdict in first.verdicts {
      is_alike(verdict, second.verdicts[swapped(sheet, a, b)])
    }
}

spec fn is_alike(first: verdicts.Verdict, second: verdicts.Verdict) -> Bool {
  match first {
    :matched(_) | :decided(_) => second == first
    :held(found) => second is :held(others)
      and every owner: Owner { includes(found, owner) == includes(others, owner) }
  }
}

spec fn swapped(at: Size, a: Size, b: Size) -> Size {
  if at == a { b } else if at == b { a } else { at }
}

spec fn is_swap<T: Exact + Equal>(after: [T], before: [T], a: Size, b: Size) -> Bool {
  after.size == before.size
    and max(a, b) < before.size
    and after[a] == before[b]
    and after[b] == before[a]
    and every at in 0..before.size { at == a or at == b or after[at] == before[at] }
}

spec fn are_swapped(after: Decisions, before: Decisions, a: Size, b: Size) -> Bool {
  is_swap(after.sheets, before.sheets, a, b) and after.is_decided == before.is_decided
}

proof fn rows_follow_evidence(first: Findings, second: Findings, a: Size, b: Size) {
  require is_swap(second.evidence, first.evidence, a, b)
  claim is_swap(second.weights.rows, first.weights.rows, a, b)
}

proof fn outcomes_agree(
  weights: Weights,
  other: Weights,
  decisions: Decisions,
  moved: Decisions,
  first: Outcome,
  second: Outcome,
  margin: Margin,
  a: Size,
  b: Size,
) {
  require is_swap(other.rows, weights.rows, a, b), other.student_count == weights.student_count
  require are_swapped(moved, decisions, a, b)
  require first.is_exact(weights, decisions, margin), second.is_exact(other, moved, margin)
  claim agree(first, second, weights.student_count, a, b)

  prove every student in 0..weights.student_count {
    first.absent.has(student) == second.absent.has(student)
  } by {
    absence_carries_over(weights, other, decisions, moved, first, second, margin, a, b, student)
    absence_carries_over(other, weights, moved, decisions, second, first, margin, a, b, student)
  }

  prove every sheet, verdict in first.verdicts {
    is_alike(verdict, second.verdicts[swapped(sheet, a, b)])
  } by {
    chances_carry_over(weights, other, decisions, moved, margin, a, b, sheet)
    chances_carry_over(other, weights, moved, decisions, margin, a, b, swapped(sheet, a, b))
  }
}

proof fn absence_carries_over(
  weights: Weights,
  other: Weights,
  decisions: Decisions,
  moved: Decisions,
  first: Outcome,
  second: Outcome,
  margin: Margin,
  a: Size,
  b: Size,
  student: Size,
) {
  require is_swap(other.rows, weights.rows, a, b), other.student_count == weights.student_count
  require are_swapped(moved, decisions, a, b)
  require first.is_exact(weights, decisions, margin), second.is_exact(other, moved, margin)
  require student < weights.student_count
  claim if second.absent.has(student) { first.absent.has(student) }

  if second.absent.has(student) {
    prove every sheet in 0..weights.rows.size {
      not may_go_to(weights, decisions, margin, sheet, student)
    } by {
      chances_carry_over(weights, other, decisions, moved, margin, a, b, sheet)
    }
  }
}

proof fn chances_carry_over(
  weights: Weights,
  other: Weights,
  decisions: Decisions,
  moved: Decisions,
  margin: Margin,
  a: Size,
  b: Size,
  sheet: Size,
) {
  require is_swap(other.rows, weights.rows, a, b), other.student_count == weights.student_count
  require are_swapped(moved, decisions, a, b)
  require sheet < weights.rows.size
  claim every owner: Owner {
    if may_go_to(weights, decisions, margin, sheet, owner) {
      may_go_to(other, moved, margin, swapped(sheet, a, b), owner)
    }
  }

  claim every student: Size {
    if must_go_to(other, moved, margin, swapped(sheet, a, b), student) {
      must_go_to(weights, decisions, margin, sheet, student)
    }
  }

  prove every rival: [Owner] {
    if is_nearly_best(weights, decisions, rival, margin) {
      may_go_to(other, moved, margin, swapped(sheet, a, b), rival[sheet])
    }
  } by {
    rival_carries_over(weights, other, decisions, moved, margin, rival, a, b)
  }
}

spec fn exchanged(owners: [Owner], a: Size, b: Size) -> [Owner] {
  if max(a, b) >= owners.size { return owners }
  owners.with_item_at(a, owners[b]).with_item_at(b, owners[a])
}

proof fn rival_carries_over(
  weights: Weights,
  other: Weights,
  decisions: Decisions,
  moved: Decisions,
  margin: Margin,
  rival: [Owner],
  a: Size,
  b: Size,
) {
  require is_swap(other.rows, weights.rows, a, b), other.student_count == weights.student_count
  require are_swapped(moved, decisions, a, b)
  require is_nearly_best(weights, decisions, rival, margin)
  claim is_nearly_best(other, moved, exchanged(rival, a, b), margin)

  assignment_carries_over(weights, other, decisions, moved, rival, a, b)
  prove every owners: [Owner] {
    if obeys(other, moved, owners) {
      total(other.rows, owners) - margin <= total(weights.rows, rival)
    }
  } by {
    assignment_carries_over(other, weights, moved, decisions, owners, a, b)
  }
}

proof fn assignment_carries_over(
  weights: Weights,
  other: Weights,
  decisions: Decisions,
  moved: Decisions,
  owners: [Owner],
  a: Size,
  b: Size,
) {
  require is_swap(other.rows, weights.rows, a, b), other.student_count == weights.student_count
  require are_swapped(moved, decisions, a, b)
  require obeys(weights, decisions, owners)
  claim obeys(other, moved, exchanged(owners, a, b))
  claim total(other.rows, exchanged(owners, a, b)) == total(weights.rows, owners)

  rest = owners.with_item_at(a, none).with_item_at(b, none)
  assignment.moving_changes_total(weights, owners, a, none)
  assignment.moving_changes_total(weights, owners.with_item_at(a, none), b, none)
  assignment.moving_changes_total(other, rest.with_item_at(a, owners[b]), b, owners[a])
  prove rest.with_item_at(a, owners[b]).with_item_at(b, owners[a]) == exchanged(owners, a, b)
}
