// Takes a roster and a scan to a decision.
import ./assignment { Owner, Weights }
import ./contenders { Margin }
import ./evidence { Class, Evidence, contradicts }
import ./roster { Roster }
import ./scan { Scan }
import ./verdicts { Decision, is_nearly_best }

// This stands for odds of 100 to 1.
pub const default_margin: Margin = 20

// `evidence` and `weights` have a row for each sheet and a column for each student.
pub data Findings {
  roster: Roster,
  scan: Scan,
  margin: Margin,
  class: Class,
  evidence: List<List<Evidence>>,
  weights: Weights,
  decision: Decision,
}

pub fn match_sheets(roster: Roster, scan: Scan, margin: Margin) -> Findings {
  // Each sheet has just one verdict.
  claim result.decision.verdicts.size == scan.sheets.size

  // No student number is on two matches.
  claim every sheet, verdict in result.decision.verdicts {
    every other in 0..sheet {
      if verdict is :matched(student) and result.decision.verdicts[other] is :matched(rival) {
        roster.students[student].number != roster.students[rival].number
      }
    }
  }

  // Every nearly as good assignment agrees with the matches and the absences.
  claim every rival: [Owner] {
    if is_nearly_best(result.weights, rival, margin) { result.decision.allows(rival) }
  }

  // Nobody gets a sheet whose name or number contradicts theirs, unless the margin was narrowed.
  claim every sheet, verdict in result.decision.verdicts {
    if margin >= 20 and verdict is :matched(student) {
      not contradicts(result.evidence[sheet][student].name)
        and not contradicts(result.evidence[sheet][student].number)
    }
  }

  class = Class(roster)
  found = scan.sheets.map(sheet => class.weigh(sheet))
  weights = Weights(found.map(row => row.map(each => each.weight())), roster.students.size)
  decision = verdicts.decide(weights, margin)
  Findings { roster, scan, margin, class, evidence: found, weights, decision }
}
