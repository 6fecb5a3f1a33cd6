// The findings as CSV, to join with the scores by sheet or with a gradebook by student number.
import csv
import ./attendance
import ./matching { Findings }
import ./reasons

// There's a row for each sheet, and then one for each student without a match. Only a match has
// both a sheet and a number, so a join can't credit anyone with a held sheet.
pub fn render(findings: Findings) -> Text {
  students = findings.roster.students
  var out = csv.Writer.for_people(',', line_ending: :lf)
  out.write_row(["status", "sheet", "number", "name", "reasons", "candidates"])
  for sheet, verdict in findings.decision.verdicts {
    label = findings.scan.sheets[sheet].label
    match verdict {
      :matched(student) => {
        why = reasons.for_match(findings, sheet, student)
        out.write_row(["matched", label, students[student].number, students[student].name, why, ""])
      }
      :held(contenders) => {
        why = reasons.for_holding(findings, sheet, contenders)
        candidates = reasons.ranked(findings, contenders).map(contender => {
          if contender.owner is some(student) { Text(students[student].number) } else { "nobody" }
        })

        out.write_row(["inspect", label, "", "", why, candidates.join("; ")])
      }
    }
  }

  for at, student in students {
    status = attendance.status(findings, at)
    if status == :matched { continue }
    candidates = attendance.possible_labels(findings, at).join("; ")
    out.write_row([status.words, "", student.number, student.name, "", candidates])
  }

  out.take_text()
}
