// The findings as CSV, to join with the scores by sheet or with a gradebook by student number.
import csv
import ./attendance
import ./listings {
  are_unexplained, is_decided_sheet, is_held, is_match, is_decided_absent, lists_sheet,
  lists_student, times_listed,
}
import ./matching { Findings }
import ./reasons
import ./scope { Scope }
import ./spreadsheet

const header: List<Text> = ["status", "sheet", "number", "name", "reasons", "candidates"]

pub fn render(findings: Findings, scope: Scope = :whole_class) -> Text {
  // A CSV reader gets just these rows back, whatever is in their cells, but for ' marks.
  claim csv.is_written_table(
    result,
    all_rows(findings, scope).map(row => spreadsheet.unmarked(row)),
    ',',
    true,
  )
  claim spreadsheet.has_no_formula(result)

  spreadsheet.write(all_rows(findings, scope))
}

// There's a row for each sheet, and then one for each student without a match.
fn all_rows(findings: Findings, scope: Scope) -> List<List<Text>> {
  claim result.size > 0 and result[0] == header
  claim every row in result { row.size == header.size }
  claim every row in result[1..] { is_true(findings, row) }

  // Each sheet in the scope is listed once, and so is each student. No others are, but for their
  // matches.
  claim every at, sheet in findings.scan.sheets {
    times_listed(result[1..], 1, sheet.label) == Int(lists_sheet(findings, scope, at))
  }

  claim every at, student in findings.roster.students {
    times_listed(result[1..], 2, student.number) == Int(lists_student(findings, scope, at))
  }

  var rows: List<List<Text>> = [header]
  rows.append(sheet_rows(findings, scope))
  rows.append(student_rows(findings, scope))
  rows
}

// Only a match has both a sheet and a number, so a join can't credit anyone with a held sheet.
spec fn is_true(findings: Findings, row: [Text]) -> Bool {
  [status, label, number, name, why, candidates] = row else return false
  is_flagged = why == "decided by hand (overrules a confident match)"
  is_decided = (is_flagged or why == "decided by hand") and candidates == ""
  if status == "inspect" { return number == "" and is_held(findings, label) }
  if status == "matched" and is_match(findings, label, number, name) { return true }
  if status == "matched" or status == "set aside" {
    return is_decided
      and is_decided_sheet(findings, label, number, name, is_flagged)
      and (status == "set aside") == (number == "")
  }

  label == "" and any at, student in findings.roster.students {
    number == student.number
      and name == student.name
      and not findings.outcome.has_sheet(at)
      and (status == "absent") == findings.outcome.absent.has(at)
      and if findings.decisions.is_absent(at) {
        is_decided and is_decided_absent(findings, number, is_flagged)
      } else if status == "undecided" {
        why == ""
      } else {
        is_warning(findings, why)  // Any other status may earn the student a zero.
      }
  }
}

// The cell names every unexplained sheet, and is empty only if there's none.
spec fn is_warning(findings: Findings, cell: Str) -> Bool {
  any labels: [Text] {
    are_unexplained(findings, :whole_class, labels)
      and if labels.is_empty() {
        cell == ""
      } else {
        cell == "unless one of these sheets is theirs: {labels.join(", ")}"
      }
  }
}

fn sheet_rows(findings: Findings, scope: Scope) -> List<List<Text>> {
  claim every row in result { is_true(findings, row) }
  claim every at, sheet in findings.scan.sheets {
    times_listed(result, 1, sheet.label) == Int(lists_sheet(findings, scope, at))
  }

  claim every at, student in findings.roster.students {
    times_listed(result, 2, student.number)
      == Int(findings.outcome.has_sheet(at) and lists_student(findings, scope, at))
  }

  students = findings.roster.students
  var rows = List<List<Text>>()
  for sheet, verdict in findings.outcome.verdicts {
    invariant every row in rows { is_true(findings, row) }
    invariant every at, each in findings.scan.sheets {
      times_listed(rows, 1, each.label) == Int(at < sheet and lists_sheet(findings, scope, at))
    }

    invariant every at, student in students {
      times_listed(rows, 2, student.number) == Int(
        findings.outcome.verdicts[..sheet].any(each => each.owner() == at)
          and lists_student(findings, scope, at)
      )
    }

    if not scope.shows_sheet(findings, sheet) { continue }
    label = findings.scan.sheets[sheet].label
    match verdict {
      :matched(student) => {
        why = reasons.for_match(findings, sheet, student)
        rows.push(["matched", label, students[student].number, students[student].name, why, ""])
      }
      :held(candidates) => {
        why = reasons.for_holding(findings, sheet, candidates)
        numbers = reasons.ranked(findings, candidates).map(candidate => {
          if candidate.owner is some(student) { Text(students[student].number) } else { "nobody" }
        })

        rows.push(["inspect", label, "", "", why, numbers.join("; ")])
      }
      :decided(some(student)) => {
        why = decision_words(findings, sheet, student)
        rows.push(["matched", label, students[student].number, students[student].name, why, ""])
      }
      :decided(none) =>
        rows.push(["set aside", label, "", "", decision_words(findings, sheet, none), ""])
    }
  }

  rows
}

fn student_rows(findings: Findings, scope: Scope) -> List<List<Text>> {
  claim every row in result { is_true(findings, row) }
  claim every sheet in findings.scan.sheets { times_listed(result, 1, sheet.label) == 0 }
  claim every at, student in findings.roster.students {
    times_listed(result, 2, student.number)
      == Int(not findings.outcome.has_sheet(at) and scope.covers(student.room))
  }

  warning = absence_warning(findings)
  var rows = List<List<Text>>()
  for at, student in findings.roster.students {
    invariant every other, each in findings.roster.students {
      times_listed(rows, 2, each.number)
        == Int(other < at and not findings.outcome.has_sheet(other) and scope.covers(each.room))
    }

    if not scope.covers(student.room) { continue }
    status = attendance.status(findings, at)
    if status == :matched { continue }
    why = match status {
      :absent | :likely_absent => warning
      :decided_absent => decision_words(findings, none, at)
      else => ""
    }

    candidates = attendance.possible_labels(findings, at).join("; ")
    rows.push([status.words, "", student.number, student.name, why, candidates])
  }

  rows
}

fn decision_words(findings: Findings, sheet: Size?, student: Size?) -> Text {
  "decided by hand{reasons.overruling(findings, sheet, student)}"
}

fn absence_warning(findings: Findings) -> Text {
  claim is_warning(findings, result)

  labels = attendance.unexplained_labels(findings, :whole_class)
  if labels.is_empty() { "" } else { "unless one of these sheets is theirs: {labels.join(", ")}" }
}
