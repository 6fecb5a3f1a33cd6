// Chooses what the report and the CSV list: a row for each sheet, and one for each student who has
// no sheet. A student who has one is on its row.
import ./attendance { Status }
import ./candidates { Candidate }
import ./listings { is_decided_sheet, is_held, is_match, is_status, lists_sheet, lists_student }
import ./matching { Findings }
import ./reasons
import ./roster { Student }
import ./scope { Scope }

pub type SheetRow = matched(Match) | held(HeldSheet) | decided(DecidedSheet)

// One of the program's own confident matches.
pub data Match { label: Text, student: Student, reasons: Text }

// `position` is the sheet's in the scan. The likeliest candidates come first.
pub data HeldSheet { position: Size, label: Text, reasons: Text, candidates: List<Candidate> }

// There's no student if the sheet was set aside.
pub data DecidedSheet { label: Text, student: Student?, overrules: Bool }

// `position` is the student's on the roster. Only an absence by hand can overrule a match.
pub data StudentRow { position: Size, student: Student, status: Status, overrules: Bool }

pub spec fn SheetRow.has_label(self, label: Str) -> Bool {
  match self {
    :matched(row) => row.label == label
    :held(row) => row.label == label
    :decided(row) => row.label == label
  }
}

pub spec fn SheetRow.has_number(self, number: Str) -> Bool {
  match self {
    :matched(row) => row.student.number == number
    :held(_) => false
    :decided(row) => row.has_number(number)
  }
}

pub spec fn DecidedSheet.has_number(self, number: Str) -> Bool {
  @student is some(student) and student.number == number
}

pub spec fn SheetRow.is_true(self, findings: Findings) -> Bool {
  match self {
    :matched(row) => is_match(findings, row.label, row.student.number, row.student.name)
    :held(row) => is_held(findings, row.label)
    :decided(row) => row.is_true(findings)
  }
}

pub spec fn DecidedSheet.is_true(self, findings: Findings) -> Bool {
  match @student {
    some(student) => is_decided_sheet(findings, @label, student.number, student.name, @overrules)
    none => is_decided_sheet(findings, @label, "", "", @overrules)
  }
}

pub spec fn StudentRow.is_true(self, findings: Findings) -> Bool {
  @position < findings.roster.students.size
    and @student == findings.roster.students[@position]
    and @status != :matched
    and is_status(findings, @position, @status)
    and @overrules == (@status == :decided_absent and findings.overrules(none, @position))
}

// These are in the scan's order.
pub fn of_sheets(findings: Findings, scope: Scope) -> List<SheetRow> {
  claim every row in result { row.is_true(findings) }

  // Each sheet in the scope is listed once, and so is each student there who has a sheet. No others
  // are, but for their matches.
  claim result.size
    == range_list(0, findings.scan.sheets.size).count(at => lists_sheet(findings, scope, at))
  claim every at, sheet in findings.scan.sheets {
    result.count(row => row.has_label(sheet.label)) == Int(lists_sheet(findings, scope, at))
  }

  claim every at, student in findings.roster.students {
    result.count(row => row.has_number(student.number))
      == Int(findings.outcome.has_sheet(at) and lists_student(findings, scope, at))
  }

  var rows = List<SheetRow>()
  for sheet in 0..findings.scan.sheets.size {
    invariant every row in rows { row.is_true(findings) }
    invariant rows.size == range_list(0, sheet).count(at => lists_sheet(findings, scope, at))
    invariant every at, each in findings.scan.sheets {
      rows.count(row => row.has_label(each.label))
        == Int(at < sheet and lists_sheet(findings, scope, at))
    }

    invariant every at, student in findings.roster.students {
      rows.count(row => row.has_number(student.number)) == Int(
        findings.outcome.verdicts[..sheet].any(verdict => verdict.owner() == at)
          and lists_student(findings, scope, at)
      )
    }

    if scope.shows_sheet(findings, sheet) { rows.push(sheet_row(findings, sheet)) }
  }

  rows
}

fn sheet_row(findings: Findings, sheet: Size) -> SheetRow {
  label = findings.scan.sheets[sheet].label
  students = findings.roster.students
  match findings.outcome.verdicts[sheet] {
    :matched(student) => :matched(Match {
      label,
      student: students[student],
      reasons: reasons.for_match(findings, sheet, student),
    })
    :held(found) => :held(HeldSheet {
      position: sheet,
      label,
      reasons: reasons.for_holding(findings, sheet, found),
      candidates: reasons.ranked(findings, found),
    })
    :decided(owner) => :decided(DecidedSheet {
      label,
      student: owner.map(student => students[student]),
      overrules: findings.overrules(sheet, owner),
    })
  }
}

// These are in the roster's order.
pub fn of_students(findings: Findings, scope: Scope) -> List<StudentRow> {
  claim every row in result { row.is_true(findings) }

  // Each student in the scope who has no sheet is listed once, and no others are.
  claim every at, student in findings.roster.students {
    result.count(row => row.student.number == student.number)
      == Int(not findings.outcome.has_sheet(at) and scope.covers(student.room))
  }

  var rows = List<StudentRow>()
  for position, student in findings.roster.students {
    invariant every at, each in findings.roster.students {
      rows.count(row => row.student.number == each.number)
        == Int(at < position and not findings.outcome.has_sheet(at) and scope.covers(each.room))
    }

    if not scope.covers(student.room) { continue }
    status = attendance.status(findings, position)
    if status == :matched { continue }
    overrules = status == :decided_absent and findings.overrules(none, position)
    rows.push(StudentRow { position, student, status, overrules })
  }

  rows
}
