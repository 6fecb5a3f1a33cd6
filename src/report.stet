// Lays out the instructor's report, with what needs attention first.
import printf
import unicode
import ./attendance
import ./candidates { Candidate }
import ./matching { Findings }
import ./reasons
import ./rows { DecidedSheet, HeldSheet, Match, StudentRow }
import ./scope { Scope }
import ./sections { SheetSections, StudentSections }

// An empty sheet could be that of any absent student, so long lists are cut short.
const most_listed = 5

pub fn render(findings: Findings, scope: Scope = :whole_class) -> Text {
  sheets = sections.of_sheets(findings, scope)
  students = sections.of_students(findings, scope)
  [
    if scope is :room(typed) { line("Room {typed}") } else { "" },
    counts(sheets, students),
    section("INSPECT BY HAND", sheets.held.map(row => held_entry(findings, row)).join("\n")),
    section("UNDECIDED: A HELD SHEET POINTS TO THEM", student_table(findings, students.undecided)),
    section(
      "LIKELY ABSENT: A HELD SHEET COULD BE THEIRS, BUT NONE POINTS TO THEM",
      absences(findings, students.likely_absent, students.unexplained),
    ),
    section("APPEAR TO BE ABSENT", absences(findings, students.absent, students.unexplained)),
    section("DECIDED BY HAND", decided_lines(sheets.decided, students.decided_absent)),
    section("CONFIDENT MATCHES", match_table(sheets.matched)),
  ].join("")
}

fn counts(sheets: SheetSections, students: StudentSections) -> Text {
  set_aside = sheets.decided.count(row => row.student is none)
  set_aside_words = if set_aside == 0 { "" } else { ", {set_aside} set aside" }
  absent = students.absent.size + students.decided_absent.size
  "Sheets: {sheets.match_count} matched, {sheets.held.size} to inspect{set_aside_words}\n"
    + "Students: {students.match_count} matched, {students.undecided.size} undecided, "
    + "{students.likely_absent.size} likely absent, {absent} absent\n"
}

fn section(title: Str, body: Str) -> Text {
  if body.is_empty() { "" } else { "\n{title}\n{body}" }
}

fn held_entry(findings: Findings, sheet: HeldSheet) -> Text {
  shown = sheet.candidates.first_items(most_listed)
  cells = shown.map(candidate => candidate_cells(findings, sheet.position, candidate))
  left_out = sheet.candidates.size - shown.size
  more = if left_out > 0 { "  and {left_out} more\n" } else { "" }
  line("{sheet.label}: {sheet.reasons}") + aligned(cells) + more
}

// The empty first cell indents the row.
fn candidate_cells(findings: Findings, sheet: Size, candidate: Candidate) -> List<Text> {
  standing = if candidate.behind == 0 { "best" } else { "{candidate.behind} behind" }
  student = candidate.owner else return ["", standing, "nobody on the roster"]
  [
    "",
    standing,
    reasons.introduce(findings.roster.students[student]),
    reasons.compare(findings, sheet, student),
  ]
}

fn absences(findings: Findings, students: [StudentRow], unexplained: [Text]) -> Text {
  listing = student_table(findings, students)
  if students.is_empty() or unexplained.is_empty() { return listing }
  line("Unless one of these sheets is theirs: {abridge(unexplained)}") + listing
}

fn student_table(findings: Findings, students: [StudentRow]) -> Text {
  aligned(students.map(row => student_cells(findings, row)))
}

fn student_cells(findings: Findings, row: StudentRow) -> List<Text> {
  if row.status == :absent { return [row.student.number, row.student.name] }
  labels = attendance.possible_labels(findings, row.position)
  [row.student.number, row.student.name, "see {abridge(labels)}"]
}

fn decided_lines(sheets: [DecidedSheet], absent: [StudentRow]) -> Text {
  sheet_lines = sheets.map(row => {
    owner = if row.student is some(student) { reasons.introduce(student) } else { "set aside" }
    line("{row.label}: {owner}{reasons.overruling(row.overrules)}")
  })

  student_lines = absent.map(row => {
    line("{reasons.introduce(row.student)}: absent{reasons.overruling(row.overrules)}")
  })

  (sheet_lines + student_lines).join("")
}

fn match_table(matches: [Match]) -> Text {
  aligned(matches.map(row => [row.label, row.student.number, row.student.name, row.reasons]))
}

// What comes from the files or the options is printed by `line` or `aligned`, which both make its
// control characters harmless.
fn line(text: Str) -> Text { "{printf.replace_control_chars(text)}\n" }

fn aligned(cells: [List<Text>]) -> Text { unicode.format_table(cells, []) }

fn abridge(items: [Text]) -> Text {
  shown = items.first_items(most_listed).join(", ")
  if items.size > most_listed { "{shown} and {items.size - most_listed} more" } else { shown }
}
