// Where each student stands, once each sheet has its verdict.
import ./assignment { Owner }
import ./candidates { Margin, includes }
import ./decisions { Decisions }
import ./listings { are_unexplained, is_in_scope }
import ./matching { Findings, match_sheets }
import ./remainder { is_nearly_best }
import ./roster { Roster }
import ./scan { Scan }
import ./scope { Scope }

pub table Status | words: Str {
  matched        | "matched"
  absent         | "absent"
  decided_absent | "absent"
  likely_absent  | "likely absent"
  undecided      | "undecided"
}

// A sheet points to a student if either its number or its name earns this much.
const clue_points = 10

// One empty sheet could belong to any of forty missing students. That keeps them all from being
// called absent, so they're told apart from those whom a held sheet really points to.
pub fn status(findings: Findings, student: Size) -> Status {
  require student < findings.roster.students.size
  claim (result is :absent | :decided_absent) == findings.outcome.absent.has(student)
  claim (result == :decided_absent) == findings.decisions.is_absent(student)
  claim (result == :matched) == findings.outcome.has_sheet(student)
  claim if result == :undecided or result == :likely_absent {
    (result == :undecided) == any sheet, verdict in findings.outcome.verdicts {
      verdict.leaves_room_for(student)
        and (findings.evidence[sheet][student].number >= 10
          or findings.evidence[sheet][student].name >= 10)
    }
  }

  if findings.outcome.absent.has(student) {
    return if findings.decisions.is_decided[student] { :decided_absent } else { :absent }
  }

  if findings.outcome.has_sheet(student) { return :matched }
  is_pointed_to = possible_sheets(findings, student).any(sheet => {
    found = findings.evidence[sheet][student]
    max(found.number, found.name) >= clue_points
  })

  if is_pointed_to { :undecided } else { :likely_absent }
}

// The labels of the sheets that may be this student's, those that fit them best first.
pub fn possible_labels(findings: Findings, student: Size) -> List<Text> {
  ranked = possible_sheets(findings, student).map(sheet => {
    (-findings.weights.points(sheet, student), findings.scan.sheets[sheet].label)
  })

  ranked.sorted().map(((_, label)) => label)
}

// A sheet that may be nobody's may also be that of an absent student, whom the points failed to
// recognize. So these labels go with every absence, likely or not, but those by hand. They're those
// of the whole class, and the scope only says which come first.
pub fn unexplained_labels(findings: Findings, scope: Scope) -> List<Text> {
  claim are_unexplained(findings, scope, result)

  verdicts = findings.outcome.verdicts
  var own = List<Text>(), others = List<Text>()
  for sheet, verdict in verdicts {
    invariant every label in own { is_in_scope(findings, scope, label) }
    invariant every label in others { not is_in_scope(findings, scope, label) }
    invariant every at, each in findings.scan.sheets {
      own.count(label => label == each.label) + others.count(label => label == each.label)
        == Int(at < sheet and verdicts[at] is :held(found) and includes(found, none))
    }

    if verdict is :held(found) and found.any(candidate => candidate.owner is none) {
      paper = findings.scan.sheets[sheet]
      if scope.covers(paper.room) { own.push(paper.label) } else { others.push(paper.label) }
    }
  }

  own.sorted() + others.sorted()
}

// An absent student gets a zero. So each sheet that the warning leaves out has to be accounted for:
// it was set aside, or every nearly as good assignment gives it to a student who isn't absent.
pub proof fn no_sheet_is_overlooked(
  roster: Roster,
  scan: Scan,
  decisions: Decisions,
  margin: Margin,
  scope: Scope,
  rival: [Owner],
) {
  require decisions.fits(scan.sheets.size, roster.students.size)
  claim if match_sheets(roster, scan, decisions, margin) returns findings
      and unexplained_labels(findings, scope) returns labels
      and is_nearly_best(findings.weights, decisions, rival, margin) {
    every at, sheet in scan.sheets {
      labels.has(sheet.label)
        or decisions.sheets[at] == :decided(none)
        or (rival[at] is some(student) and not findings.outcome.absent.has(student))
    }
  }
}

fn possible_sheets(findings: Findings, student: Size) -> List<Size> {
  claim every sheet in result { sheet < findings.outcome.verdicts.size }
  claim every sheet, verdict in findings.outcome.verdicts {
    result.has(sheet) == verdict.leaves_room_for(student)
  }

  var sheets = List<Size>()
  for sheet, verdict in findings.outcome.verdicts {
    if verdict.leaves_room_for(student) { sheets.push(sheet) }
  }

  sheets
}
