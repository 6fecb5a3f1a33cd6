// The findings as CSV, to join with the scores by sheet or with a gradebook by student number.
import ./attendance
import ./candidates { Candidate }
import ./listings {
  are_unexplained, is_decided_absent, is_decided_sheet, is_held, is_match, lists_sheet,
  lists_student, times_listed,
}
import ./matching { Findings }
import ./reasons
import ./rows { SheetRow, StudentRow }
import ./scope { Scope }
import ./spreadsheet

const header: List<Text> = ["status", "sheet", "number", "name", "reasons", "candidates"]

pub fn render(findings: Findings, scope: Scope = :whole_class) -> Text {
  claim spreadsheet.reads_back_as(result, all_lines(findings, scope))
  claim spreadsheet.has_no_formula(result)

  spreadsheet.write(all_lines(findings, scope))
}

// The cells of each line: the header, the sheets, and then the students who have no sheet.
fn all_lines(findings: Findings, scope: Scope) -> List<List<Text>> {
  claim result.size > 0 and result[0] == header
  claim every row in result { row.size == header.size }
  claim every row in result[1..] { is_true(findings, row) }

  // Each sheet in the scope is listed once, and so is each student. No others are, but for their
  // matches.
  claim every at, sheet in findings.scan.sheets {
    times_listed(result[1..], 1, sheet.label) == Int(lists_sheet(findings, scope, at))
  }

  claim every at, student in findings.roster.students {
    times_listed(result[1..], 2, student.number) == Int(lists_student(findings, scope, at))
  }

  warning = absence_warning(findings)
  sheets = rows.of_sheets(findings, scope)
  students = rows.of_students(findings, scope)
  sheet_lines = sheets.map(row => sheet_cells(findings, row))
  student_lines = students.map(row => student_cells(findings, row, warning))

  // The lines list a label or a number as often as the rows do.
  prove every sheet in findings.scan.sheets {
    times_listed(sheet_lines, 1, sheet.label) == sheets.count(row => row.has_label(sheet.label))
  }

  prove every sheet in findings.scan.sheets { times_listed(student_lines, 1, sheet.label) == 0 }
  prove every student in findings.roster.students {
    times_listed(sheet_lines, 2, student.number)
      == sheets.count(row => row.has_number(student.number))
  }

  prove every student in findings.roster.students {
    times_listed(student_lines, 2, student.number)
      == students.count(row => row.student.number == student.number)
  }

  var lines: List<List<Text>> = [header]
  lines.append(sheet_lines)
  lines.append(student_lines)
  lines
}

// Only a match has both a sheet and a number, so a join can't credit anyone with a held sheet.
spec fn is_true(findings: Findings, row: [Text]) -> Bool {
  [status, label, number, name, why, candidates] = row else return false
  is_flagged = why == "decided by hand (overrules a confident match)"
  is_decided = (is_flagged or why == "decided by hand") and candidates == ""
  if status == "inspect" { return number == "" and is_held(findings, label) }
  if status == "matched" and is_match(findings, label, number, name) { return true }
  if status == "matched" or status == "set aside" {
    return is_decided
      and is_decided_sheet(findings, label, number, name, is_flagged)
      and (status == "set aside") == (number == "")
  }

  label == "" and any at, student in findings.roster.students {
    number == student.number
      and name == student.name
      and not findings.outcome.has_sheet(at)
      and (status == "absent") == findings.outcome.absent.has(at)
      and if findings.decisions.is_absent(at) {
        is_decided and is_decided_absent(findings, number, is_flagged)
      } else if status == "undecided" {
        why == ""
      } else {
        is_warning(findings, why)  // Any other status may earn the student a zero.
      }
  }
}

// The cell names every unexplained sheet, and is empty only if there's none.
spec fn is_warning(findings: Findings, cell: Str) -> Bool {
  any labels: [Text] {
    are_unexplained(findings, :whole_class, labels)
      and if labels.is_empty() {
        cell == ""
      } else {
        cell == "unless one of these sheets is theirs: {labels.join(", ")}"
      }
  }
}

fn sheet_cells(findings: Findings, row: SheetRow) -> List<Text> {
  proved require row.is_true(findings)
  claim is_true(findings, result)
  claim every sheet in findings.scan.sheets {
    (result[1] == sheet.label) == row.has_label(sheet.label)
  }

  claim every student in findings.roster.students {
    (result[2] == student.number) == row.has_number(student.number)
  }

  match row {
    :matched(sheet) => {
      student = sheet.student
      ["matched", sheet.label, student.number, student.name, sheet.reasons, ""]
    }
    :held(sheet) => {
      candidates = numbers_of(findings, sheet.candidates)
      ["inspect", sheet.label, "", "", sheet.reasons, candidates]
    }
    :decided(sheet) => {
      why = decision_words(sheet.overrules)
      student = sheet.student else return ["set aside", sheet.label, "", "", why, ""]
      ["matched", sheet.label, student.number, student.name, why, ""]
    }
  }
}

fn numbers_of(findings: Findings, candidates: [Candidate]) -> Text {
  students = findings.roster.students
  numbers = candidates.map(candidate => {
    if candidate.owner is some(student) { Text(students[student].number) } else { "nobody" }
  })

  numbers.join("; ")
}

fn student_cells(findings: Findings, row: StudentRow, warning: Str) -> List<Text> {
  proved require row.is_true(findings) and is_warning(findings, warning)
  claim is_true(findings, result) and result[1] == "" and result[2] == row.student.number

  why = match row.status {
    :absent | :likely_absent => Text(warning)
    :decided_absent => decision_words(row.overrules)
    else => ""
  }

  candidates = attendance.possible_labels(findings, row.position).join("; ")
  [row.status.words, "", row.student.number, row.student.name, why, candidates]
}

fn decision_words(overrules: Bool) -> Text { "decided by hand{reasons.overruling(overrules)}" }

fn absence_warning(findings: Findings) -> Text {
  claim is_warning(findings, result)

  labels = attendance.unexplained_labels(findings, :whole_class)
  if labels.is_empty() { "" } else { "unless one of these sheets is theirs: {labels.join(", ")}" }
}
