// Takes a roster, a scan and the instructor's decisions to an outcome.
import ./assignment { Owner, Weights }
import ./candidates { Margin }
import ./decisions { Decisions }
import ./evidence { Class, Evidence, contradicts }
import ./remainder { is_nearly_best }
import ./roster { Roster }
import ./scan { Scan }
import ./verdicts { Outcome }

// This stands for odds of about 300 to 1, and is just enough to allow for two swapped digits.
pub const default_margin: Margin = 25

// The claims below about conflicts and empty sheets need this much.
claim default_margin >= 20

// `evidence` and `weights` have a row for each sheet and a column for each student. `unaided` has
// each sheet's confident match, as it would be with nothing decided by hand.
pub type Findings {
  pub readonly roster: Roster,
  pub readonly scan: Scan,
  pub readonly decisions: Decisions,
  pub readonly margin: Margin,
  pub readonly class: Class,
  pub readonly evidence: List<List<Evidence>>,
  pub readonly weights: Weights,
  pub readonly outcome: Outcome,
  pub readonly unaided: List<Owner>,
}
  claim @weights.rows.size == @scan.sheets.size and @weights.student_count == @roster.students.size
  claim @outcome.is_consistent(@scan.sheets.size, @roster.students.size)
  claim @decisions.fits(@scan.sheets.size, @roster.students.size) and @outcome.follows(@decisions)

  // The outcome rests on the same evidence that the reasons describe.
  claim are_sums(@weights, @evidence)

pub spec fn are_sums(weights: Weights, evidence: [List<Evidence>]) -> Bool {
  evidence.size == weights.rows.size and every sheet, row in weights.rows {
    evidence[sheet].size == row.size
      and every student, points in row { points == evidence[sheet][student].sum() }
  }
}

// Whether a decision on this sheet, this student or both takes either from a confident match.
pub fn Findings.overrules(self, sheet: Size?, student: Size?) -> Bool {
  claim result
    == any at, owner in @unaided { owner is not none and (sheet == at) != (student == owner) }

  for at, owner in @unaided {
    if owner is not none and (sheet == at) != (student == owner) { return true }
  }

  false
}

pub fn match_sheets(roster: Roster, scan: Scan, decisions: Decisions, margin: Margin) -> Findings {
  proved require decisions.fits(scan.sheets.size, roster.students.size)
  claim result.roster == roster and result.scan == scan
  claim result.decisions == decisions and result.margin == margin

  // Each sheet is weighed by itself, against this whole roster, whatever the decisions are.
  claim identical(result.class, Class(roster))
  claim every at, sheet in scan.sheets { result.evidence[at] == result.class.weigh(sheet) }

  // Each sheet has just one verdict.
  claim result.outcome.verdicts.size == scan.sheets.size

  // No student number is on two matches.
  claim every sheet, verdict in result.outcome.verdicts {
    every other in 0..sheet {
      if verdict.owner() is some(student)
          and result.outcome.verdicts[other].owner() is some(rival) {
        roster.students[student].number != roster.students[rival].number
      }
    }
  }

  // Every nearly as good assignment agrees with the matches and the absences.
  claim every rival: [Owner] {
    if is_nearly_best(result.weights, decisions, rival, margin) { result.outcome.allows(rival) }
  }

  // And all that they agree on is settled.
  claim result.outcome.is_exact(result.weights, decisions, margin)

  // What the decisions may overrule is judged on the same points, at the same margin.
  claim if Decisions(scan.sheets.size, roster.students.size) returns blank
      and verdicts.judge(result.weights, blank, margin) returns without {
    result.unaided == without.owners()
  }

  // The program matches no sheet on its room alone, unless the margin was narrowed.
  claim every sheet, verdict in result.outcome.verdicts {
    if margin >= 20 and verdict is :matched(student) {
      result.evidence[sheet][student].name > 0 or result.evidence[sheet][student].number > 0
    }
  }

  // Nor does it give anyone a sheet whose name or number contradicts theirs.
  claim every sheet, verdict in result.outcome.verdicts {
    if margin >= 20 and verdict is :matched(student) {
      not contradicts(result.evidence[sheet][student].name)
        and not contradicts(result.evidence[sheet][student].number)
    }
  }

  class = Class(roster)
  found = scan.sheets.map(sheet => class.weigh(sheet))
  weights = Weights(found.map(row => row.map(each => each.weight())), roster.students.size)
  outcome = verdicts.judge(weights, decisions, margin)
  blank = Decisions(scan.sheets.size, roster.students.size)
  unaided = if decisions == blank {
    outcome.owners()
  } else {
    verdicts.judge(weights, blank, margin).owners()
  }

  Findings { roster, scan, decisions, margin, class, evidence: found, weights, outcome, unaided }
}

// A decision overrules just if, with no decisions and at the same margin, its sheet or its student
// would have some other confident match.
pub proof fn overruling_is_exact(
  roster: Roster,
  scan: Scan,
  decisions: Decisions,
  margin: Margin,
  sheet: Size?,
  student: Size?,
) {
  require decisions.fits(scan.sheets.size, roster.students.size)
  claim if match_sheets(roster, scan, decisions, margin) returns aided
      and Decisions(scan.sheets.size, roster.students.size) returns blank
      and match_sheets(roster, scan, blank, margin) returns without {
    aided.overrules(sheet, student) == any at, verdict in without.outcome.verdicts {
      verdict is :matched(owner)
        and ((sheet == at and student != owner) or (student == owner and sheet != at))
    }
  }
}
