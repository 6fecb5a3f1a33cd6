// Terms for the claims about what the report and the CSV list.
import ./attendance { Status }
import ./candidates { includes }
import ./matching { Findings }
import ./scope { Scope }

// How many of these rows have this text in this column.
pub spec fn times_listed(rows: [List<Text>], column: Size, cell: Str) -> Int {
  rows.count(row => column < row.size and row[column] == cell)
}

// The sheet is in the scope, or it's that of a student who is.
pub spec fn lists_sheet(findings: Findings, scope: Scope, sheet: Int) -> Bool {
  0 <= sheet < findings.scan.sheets.size
    and (scope.covers(findings.scan.sheets[sheet].room)
      or any at, student in findings.roster.students {
        findings.outcome.verdicts[sheet].owner() == at and scope.covers(student.room)
      })
}

// The student is in the scope, or has a sheet that is.
pub spec fn lists_student(findings: Findings, scope: Scope, student: Int) -> Bool {
  0 <= student < findings.roster.students.size
    and (scope.covers(findings.roster.students[student].room)
      or any at, sheet in findings.scan.sheets {
        findings.outcome.verdicts[at].owner() == student and scope.covers(sheet.room)
      })
}

// The sheet is in the scope itself, and has a student, by hand or not.
pub spec fn is_matched_sheet(findings: Findings, scope: Scope, sheet: Int) -> Bool {
  0 <= sheet < findings.scan.sheets.size
    and scope.covers(findings.scan.sheets[sheet].room)
    and findings.outcome.verdicts[sheet].owner() is not none
}

// The student is in the scope themselves, and has a sheet, by hand or not.
pub spec fn is_matched_student(findings: Findings, scope: Scope, student: Int) -> Bool {
  0 <= student < findings.roster.students.size
    and scope.covers(findings.roster.students[student].room)
    and findings.outcome.has_sheet(student)
}

// These cells are the label of a sheet, and the number and name of the student whom the
// program matched it to.
pub spec fn is_match(findings: Findings, label: Str, number: Str, name: Str) -> Bool {
  any sheet, verdict in findings.outcome.verdicts {
    verdict is :matched(student)
      and label == findings.scan.sheets[sheet].label
      and number == findings.roster.students[student].number
      and name == findings.roster.students[student].name
  }
}

// These cells are the label of a sheet that was decided by hand, and the number and name of the
// student it was given to. Those are empty if it was set aside. It's flagged just if it overrules.
pub spec fn is_decided_sheet(
  findings: Findings,
  label: Str,
  number: Str,
  name: Str,
  is_flagged: Bool,
) -> Bool {
  any sheet, decision in findings.decisions.sheets {
    decision is :decided(owner)
      and label == findings.scan.sheets[sheet].label
      and is_flagged == findings.overrules(sheet, owner)
      and match owner {
        some(student) => number == findings.roster.students[student].number
          and name == findings.roster.students[student].name
        none => number == "" and name == ""
      }
  }
}

// This is the number of a student who's absent by hand, which is flagged just if it overrules.
pub spec fn is_decided_absent(findings: Findings, number: Str, is_flagged: Bool) -> Bool {
  any at, student in findings.roster.students {
    number == student.number
      and findings.decisions.is_absent(at)
      and is_flagged == findings.overrules(none, at)
  }
}

// The status agrees with the outcome and the decisions. It may be undecided or likely absent alike.
pub spec fn is_status(findings: Findings, student: Size, status: Status) -> Bool {
  (status == :matched) == findings.outcome.has_sheet(student)
    and (status is :absent | :decided_absent) == findings.outcome.absent.has(student)
    and (status == :decided_absent) == findings.decisions.is_absent(student)
}

pub spec fn is_held(findings: Findings, label: Str) -> Bool {
  any sheet, verdict in findings.outcome.verdicts {
    verdict is :held(_) and label == findings.scan.sheets[sheet].label
  }
}

// These are the labels of just the held sheets that have nobody on the roster as a candidate. Each
// is there once. Those in the scope come before the others, and each group is sorted as text.
pub spec fn are_unexplained(findings: Findings, scope: Scope, labels: [Text]) -> Bool {
  (every at, label in labels {
    every earlier in labels[..at] { may_precede(findings, scope, earlier, label) }
  })
    and (every label in labels { is_held(findings, label) })
    and every sheet, verdict in findings.outcome.verdicts {
      labels.count(label => label == findings.scan.sheets[sheet].label)
        == Int(verdict is :held(found) and includes(found, none))
    }
}

spec fn may_precede(findings: Findings, scope: Scope, earlier: Str, later: Str) -> Bool {
  if is_in_scope(findings, scope, earlier) == is_in_scope(findings, scope, later) {
    earlier <= later
  } else {
    is_in_scope(findings, scope, earlier)
  }
}

// This is the label of a sheet that's in the scope itself.
pub spec fn is_in_scope(findings: Findings, scope: Scope, label: Str) -> Bool {
  any sheet in findings.scan.sheets { label == sheet.label and scope.covers(sheet.room) }
}

pub spec fn is_student(findings: Findings, number: Str, name: Str) -> Bool {
  any student in findings.roster.students { number == student.number and name == student.name }
}
