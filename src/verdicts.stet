// Judges which sheets are matched, which are held, and who was absent.
part proofs/verdicts

import ./assignment { Owner, Weights }
import ./candidates { Candidate, Margin, includes }
import ./decisions { Decisions }
import ./remainder { is_nearly_best, may_go_to }

// `matched` is the program's own match. A sheet that's set aside goes to nobody, by hand.
pub type Verdict = matched(student: Size) | held(List<Candidate>) | decided(Owner)

// The student who has the sheet, by hand or not.
pub fn Verdict.owner(self) -> Owner {
  match self {
    :matched(student) => student
    :held(_) => none
    :decided(owner) => owner
  }
}

// Whether the sheet is this student's, or may be.
pub fn Verdict.leaves_room_for(self, student: Size) -> Bool {
  match self {
    :matched(owner) => owner == student
    :held(found) => found.any(candidate => candidate.owner == student)
    :decided(owner) => owner == student
  }
}

// There's one verdict for each sheet. `absent` includes those who are absent by hand.
pub data Outcome { verdicts: List<Verdict>, absent: List<Size> }

pub fn Outcome.owners(self) -> List<Owner> { @verdicts.map(verdict => verdict.owner()) }

pub fn Outcome.has_sheet(self, student: Size) -> Bool {
  @verdicts.has(:matched(student)) or @verdicts.has(:decided(student))
}

// Each sheet has a verdict, no student has two sheets, and nobody who has one is absent.
pub spec fn Outcome.is_consistent(self, sheet_count: Int, student_count: Int) -> Bool {
  @verdicts.size == sheet_count and every sheet, verdict in @verdicts {
    if verdict.owner() is some(student) {
      student < student_count
        and not @absent.has(student)
        and every other in 0..sheet { @verdicts[other].owner() != student }
    }
  }
}

// Every decision stands, and is told apart from the program's own verdicts. No other sheet is, or
// may be, a decided student's.
pub spec fn Outcome.follows(self, decisions: Decisions) -> Bool {
  @verdicts.size == decisions.sheets.size
    and (every sheet, verdict in @verdicts {
      match verdict {
        :decided(owner) => decisions.sheets[sheet] == :decided(owner)
        else => decisions.sheets[sheet] is :open
          and every student, is_decided in decisions.is_decided {
            not (is_decided and verdict.leaves_room_for(student))
          }
      }
    })
    and every student, is_decided in decisions.is_decided {
      if is_decided { @absent.has(student) != @verdicts.has(:decided(student)) }
    }
}

// This assignment agrees with every match, and gives no sheet to anyone who's listed as absent.
pub spec fn Outcome.allows(self, owners: [Owner]) -> Bool {
  owners.size == @verdicts.size
    and (every sheet, verdict in @verdicts {
      verdict is :held(_) or owners[sheet] == verdict.owner()
    })
    and every student in @absent { not owners.has(student) }
}

// All the nearly as good assignments give this sheet to this student.
pub spec fn must_go_to(
  weights: Weights,
  decisions: Decisions,
  margin: Margin,
  sheet: Size,
  student: Size,
) -> Bool {
  every rival: [Owner] {
    if is_nearly_best(weights, decisions, rival, margin) {
      sheet < rival.size and rival[sheet] == student
    }
  }
}

// All that the nearly as good assignments agree on is settled, and nothing else is. A held sheet's
// candidates are just the owners that they give it.
pub spec fn Outcome.is_exact(self, weights: Weights, decisions: Decisions, margin: Margin) -> Bool {
  @verdicts.size == weights.rows.size
    and (every sheet, verdict in @verdicts { verdict.is_exact(weights, decisions, margin, sheet) })
    and every student in 0..weights.student_count {
      @absent.has(student) == every sheet in 0..@verdicts.size {
        not may_go_to(weights, decisions, margin, sheet, student)
      }
    }
}

pub spec fn Verdict.is_exact(
  self,
  weights: Weights,
  decisions: Decisions,
  margin: Margin,
  sheet: Size,
) -> Bool {
  if sheet >= decisions.sheets.size { return false }
  if decisions.sheets[sheet] is :decided(owner) { return self == :decided(owner) }
  self is not :decided(_)
    and (every student: Size {
      (self == :matched(student)) == must_go_to(weights, decisions, margin, sheet, student)
    })
    and if self is :held(found) {
      every owner: Owner {
        includes(found, owner) == may_go_to(weights, decisions, margin, sheet, owner)
      }
    }
}

pub fn judge(weights: Weights, decisions: Decisions, margin: Margin) -> Outcome {
  proved require decisions.fits(weights.rows.size, weights.student_count)
  claim result.is_consistent(weights.rows.size, weights.student_count)
  claim result.follows(decisions)

  // Nothing is settled that a nearly as good assignment would have otherwise.
  claim every rival: [Owner] {
    if is_nearly_best(weights, decisions, rival, margin) { result.allows(rival) }
  }

  // No sheet is held needlessly, and no absence is overlooked.
  claim result.is_exact(weights, decisions, margin)

  // A sheet is never matched only because the student is the last one left.
  claim every sheet, verdict in result.verdicts {
    if verdict is :matched(student) { weights.rows[sheet][student] > margin }
  }

  by_sheet = remainder.candidates_by_sheet(weights, decisions, margin)
  verdicts = List.filled_by(weights.rows.size, sheet => match decisions.sheets[sheet] {
    :decided(owner) => Verdict.decided(owner)
    :open => verdict_for(by_sheet[sheet])
  })

  outcome = Outcome { verdicts, absent: never_candidates(by_sheet, weights.student_count) }
  prove every sheet, verdict in outcome.verdicts {
    verdict.is_exact(weights, decisions, margin, sheet)
  } by {
    if decisions.sheets[sheet] is :open {
      verdict_is_exact(verdict, by_sheet[sheet], weights, decisions, sheet, margin)
    }
  }

  // All the other claims follow from being exact.
  proof exact_is_sound(outcome, weights, decisions, margin)
  outcome
}

fn verdict_for(found: [Candidate]) -> Verdict {
  claim follows_from(result, found)

  if found is [only] and only.owner is some(student) { :matched(student) } else { :held(found) }
}

spec fn follows_from(verdict: Verdict, found: [Candidate]) -> Bool {
  match verdict {
    :matched(student) => found.size == 1 and found[0].owner == student
    :held(listed) => listed == found and (found.size != 1 or found[0].owner is none)
    :decided(_) => false
  }
}

// The students who are a candidate for no sheet.
fn never_candidates(by_sheet: [List<Candidate>], student_count: Size) -> List<Size> {
  claim every student in result { student < student_count }
  claim every student in 0..student_count {
    result.has(student) == every found in by_sheet { not includes(found, student) }
  }

  var students = List<Size>()
  for student in 0..student_count {
    if by_sheet.all(found => found.all(candidate => candidate.owner != student)) {
      students.push(student)
    }
  }

  students
}
