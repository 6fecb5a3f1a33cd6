// Decides which sheets are matched, which are held, and who was absent.
import ./assignment { Owner, Weights, is_assignment, total }
import ./contenders {
  Contender, Margin, Standings, includes, invents_none, is_nearly_as_good, misses_none,
}

pub type Verdict = matched(student: Size) | held(List<Contender>)

// Whether the sheet is this student's, or may be.
pub fn Verdict.leaves_room_for(self, student: Size) -> Bool {
  match self {
    :matched(owner) => owner == student
    :held(found) => found.any(contender => contender.owner == student)
  }
}

// There's one verdict for each sheet.
pub data Decision { verdicts: List<Verdict>, absent: List<Size> }

// Each sheet has a verdict, no student has two sheets, and nobody who has one is absent.
pub spec fn Decision.is_consistent(self, sheet_count: Int, student_count: Int) -> Bool {
  @verdicts.size == sheet_count and every sheet, verdict in @verdicts {
    if verdict is :matched(student) {
      student < student_count
        and not @absent.has(student)
        and every other in 0..sheet { @verdicts[other] != verdict }
    }
  }
}

// No assignment beats this one by more than the margin.
pub spec fn is_nearly_best(weights: Weights, rival: [Owner], margin: Margin) -> Bool {
  is_assignment(weights, rival) and every other: [Owner] {
    if is_assignment(weights, other) {
      total(weights.rows, other) - margin <= total(weights.rows, rival)
    }
  }
}

// This assignment agrees with every match, and gives no sheet to anyone who's listed as absent.
pub spec fn Decision.allows(self, owners: [Owner]) -> Bool {
  owners.size == @verdicts.size
    and (every sheet, verdict in @verdicts {
      if verdict is :matched(student) { owners[sheet] == student }
    })
    and every student in @absent { not owners.has(student) }
}

// Some nearly as good assignment gives this sheet to this owner.
pub spec fn may_go_to(weights: Weights, margin: Margin, sheet: Size, owner: Owner) -> Bool {
  any rival: [Owner] {
    is_nearly_best(weights, rival, margin) and sheet < rival.size and rival[sheet] == owner
  }
}

// They all give it to this student.
pub spec fn must_go_to(weights: Weights, margin: Margin, sheet: Size, student: Size) -> Bool {
  every rival: [Owner] {
    if is_nearly_best(weights, rival, margin) { sheet < rival.size and rival[sheet] == student }
  }
}

// All that the nearly as good assignments agree on is decided, and nothing else is. A held sheet's
// contenders are just the owners that they give it.
pub spec fn Decision.is_exact(self, weights: Weights, margin: Margin) -> Bool {
  @verdicts.size == weights.rows.size
    and (every sheet, verdict in @verdicts { verdict.is_exact(weights, margin, sheet) })
    and every student in 0..weights.student_count {
      @absent.has(student)
        == every sheet in 0..@verdicts.size { not may_go_to(weights, margin, sheet, student) }
    }
}

pub spec fn Verdict.is_exact(self, weights: Weights, margin: Margin, sheet: Size) -> Bool {
  (every student: Size {
    (self == :matched(student)) == must_go_to(weights, margin, sheet, student)
  })
    and if self is :held(found) {
      every owner: Owner {
        includes(found, owner) == may_go_to(weights, margin, sheet, owner)
      }
    }
}

pub fn decide(weights: Weights, margin: Margin) -> Decision {
  claim result.is_consistent(weights.rows.size, weights.student_count)

  // Nothing is decided that a nearly as good assignment would have otherwise.
  claim every rival: [Owner] {
    if is_nearly_best(weights, rival, margin) { result.allows(rival) }
  }

  // No sheet is held needlessly, and no absence is overlooked.
  claim result.is_exact(weights, margin)

  // A sheet is never matched only because the student is the last one left.
  claim every sheet, verdict in result.verdicts {
    if verdict is :matched(student) { weights.rows[sheet][student] > margin }
  }

  standings = contenders.standings(weights, margin)
  verdicts = List.filled_by(weights.rows.size, sheet => verdict_for(standings.contenders[sheet]))
  decision = Decision { verdicts, absent: uncontested(standings.contenders, weights.student_count) }

  // The contenders miss no owner, so no rival can disagree with a match or an absence.
  prove every rival: [Owner] {
    if is_nearly_as_good(weights, rival, standings.best, margin) { decision.allows(rival) }
  }

  // Giving the sheet to nobody is a rival too, and it's behind by just that sheet's points.
  prove every sheet, verdict in decision.verdicts {
    if verdict is :matched(student) { weights.rows[sheet][student] > margin }
  } by {
    assignment.moving_changes_total(weights, standings.best, sheet, none)
  }

  // The best assignment is one of the rivals, so no sheet is without a contender.
  prove is_nearly_best(weights, standings.best, margin)
  prove every sheet, verdict in decision.verdicts { verdict.is_exact(weights, margin, sheet) } by {
    verdict_is_exact(verdict, standings.contenders[sheet], weights, standings.best, sheet, margin)
  }

  decision
}

fn verdict_for(found: [Contender]) -> Verdict {
  claim follows_from(result, found)

  if found is [only] and only.owner is some(student) { :matched(student) } else { :held(found) }
}

spec fn follows_from(verdict: Verdict, found: [Contender]) -> Bool {
  match verdict {
    :matched(student) => found.size == 1 and found[0].owner == student
    :held(listed) => listed == found and (found.size != 1 or found[0].owner is none)
  }
}

// The students who are a contender for no sheet.
fn uncontested(by_sheet: [List<Contender>], student_count: Size) -> List<Size> {
  claim every student in result { student < student_count }
  claim every student in 0..student_count {
    result.has(student) == every found in by_sheet { not includes(found, student) }
  }

  var students = List<Size>()
  for student in 0..student_count {
    if by_sheet.all(found => found.all(contender => contender.owner != student)) {
      students.push(student)
    }
  }

  students
}

proof fn verdict_is_exact(
  verdict: Verdict,
  found: [Contender],
  weights: Weights,
  best: [Owner],
  sheet: Size,
  margin: Margin,
) {
  require is_nearly_best(weights, best, margin), sheet < weights.rows.size
  require follows_from(verdict, found), found.all_distinct(contender => contender.owner)
  require every owner: Owner {
    includes(found, owner) == may_go_to(weights, margin, sheet, owner)
  }

  claim verdict.is_exact(weights, margin, sheet)

  prove every contender in found { may_go_to(weights, margin, sheet, contender.owner) }

  // Every rival picks one of the contenders, so if there's just one, they all agree.
  prove every rival: [Owner] {
    if is_nearly_best(weights, rival, margin) { includes(found, rival[sheet]) }
  }
}
