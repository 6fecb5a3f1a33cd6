// Decides which sheets are matched, which are held, and who was absent.
import ./assignment { Owner, Weights, is_assignment, total }
import ./contenders { Contender, Margin, Standings, includes, is_nearly_as_good, misses_none }

pub type Verdict = matched(student: Size) | held(List<Contender>)

// Whether the sheet is this student's, or may be.
pub fn Verdict.leaves_room_for(self, student: Size) -> Bool {
  match self {
    :matched(owner) => owner == student
    :held(found) => found.any(contender => contender.owner == student)
  }
}

// There's one verdict for each sheet.
pub data Decision { verdicts: List<Verdict>, absent: List<Size> }

// No assignment beats this one by more than the margin.
pub spec fn is_nearly_best(weights: Weights, rival: [Owner], margin: Margin) -> Bool {
  is_assignment(weights, rival) and every other: [Owner] {
    if is_assignment(weights, other) {
      total(weights.rows, other) - margin <= total(weights.rows, rival)
    }
  }
}

// This assignment agrees with every match, and gives no sheet to anyone who's listed as absent.
pub spec fn Decision.allows(self, owners: [Owner]) -> Bool {
  owners.size == @verdicts.size
    and (every sheet, verdict in @verdicts {
      if verdict is :matched(student) { owners[sheet] == student }
    })
    and every student in @absent { not owners.has(student) }
}

pub fn decide(weights: Weights, margin: Margin) -> Decision {
  claim result.verdicts.size == weights.rows.size

  // No student receives two sheets.
  claim every sheet, verdict in result.verdicts {
    if verdict is :matched(student) {
      student < weights.student_count
        and every other in 0..sheet { result.verdicts[other] != verdict }
    }
  }

  // Nothing is decided that a nearly as good assignment would have otherwise.
  claim every rival: [Owner] {
    if is_nearly_best(weights, rival, margin) { result.allows(rival) }
  }

  // A sheet is never matched only because the student is the last one left.
  claim every sheet, verdict in result.verdicts {
    if verdict is :matched(student) { weights.rows[sheet][student] > margin }
  }

  standings = contenders.standings(weights, margin)
  verdicts = List.filled_by(weights.rows.size, sheet => verdict_for(standings.contenders[sheet]))
  decision = Decision { verdicts, absent: uncontested(standings.contenders, weights.student_count) }
  prove every rival: [Owner] {
    if is_nearly_as_good(weights, rival, standings.best, margin) { decision.allows(rival) }
  }

  // Giving the sheet to nobody is a rival too, and it's behind by just that sheet's points.
  prove every sheet, verdict in decision.verdicts {
    if verdict is :matched(student) { weights.rows[sheet][student] > margin }
  } by {
    assignment.moving_changes_total(weights, standings.best, sheet, none)
  }

  decision
}

fn verdict_for(found: [Contender]) -> Verdict {
  claim if result is :matched(student) {
    every contender in found { contender.owner == student }
  }

  if found is [only] and only.owner is some(student) { :matched(student) } else { :held(found) }
}

// The students who are a contender for no sheet.
fn uncontested(by_sheet: [List<Contender>], student_count: Size) -> List<Size> {
  claim every student in result {
    every found in by_sheet { not includes(found, student) }
  }

  var students = List<Size>()
  for student in 0..student_count {
    if by_sheet.all(found => found.all(contender => contender.owner != student)) {
      students.push(student)
    }
  }

  students
}
