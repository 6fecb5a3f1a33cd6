// The instructor's report, with what needs attention first.
import printf
import unicode
import ./attendance { Status }
import ./contenders { Contender }
import ./matching { Findings }
import ./reasons

// An empty sheet could be that of any absent student, so long lists are cut short.
const most_listed = 5

pub fn render(findings: Findings) -> Text {
  var held = List<Text>(), matched = List<List<Text>>()
  for sheet, verdict in findings.decision.verdicts {
    match verdict {
      :matched(student) => matched.push(match_row(findings, sheet, student))
      :held(contenders) => held.push(held_entry(findings, sheet, contenders))
    }
  }

  absent = student_rows(findings, :absent)
  likely_absent = student_rows(findings, :likely_absent)
  undecided = student_rows(findings, :undecided)
  [
    "Sheets: {matched.size} matched, {held.size} to inspect\n",
    "Students: {matched.size} matched, {undecided.size} undecided, ",
    "{likely_absent.size} likely absent, {absent.size} absent\n",
    section("INSPECT BY HAND", held.join("\n")),
    section("UNDECIDED: A HELD SHEET POINTS TO THEM", aligned(undecided)),
    section(
      "LIKELY ABSENT: A HELD SHEET COULD BE THEIRS, BUT NONE POINTS TO THEM",
      aligned(likely_absent),
    ),
    section("APPEAR TO BE ABSENT", aligned(absent)),
    section("CONFIDENT MATCHES", aligned(matched)),
  ].join("")
}

fn section(title: Str, body: Str) -> Text {
  if body.is_empty() { "" } else { "\n{title}\n{body}" }
}

fn aligned(rows: [List<Text>]) -> Text { unicode.format_table(rows, []) }

fn student_rows(findings: Findings, status: Status) -> List<List<Text>> {
  var rows = List<List<Text>>()
  for at, student in findings.roster.students {
    if attendance.status(findings, at) != status { continue }
    var row: List<Text> = [student.number, student.name]
    if status != :absent {
      row.push("see {abridge(attendance.possible_labels(findings, at))}")
    }

    rows.push(row)
  }

  rows
}

fn match_row(findings: Findings, sheet: Size, student: Size) -> List<Text> {
  owner = findings.roster.students[student]
  [
    findings.scan.sheets[sheet].label,
    owner.number,
    owner.name,
    reasons.for_match(findings, sheet, student),
  ]
}

fn held_entry(findings: Findings, sheet: Size, contenders: [Contender]) -> Text {
  written = findings.scan.sheets[sheet]
  heading = "{written.label}: {reasons.for_holding(findings, sheet, contenders)}"
  rows = reasons.ranked(findings, contenders)
    .first_items(most_listed)
    .map(contender => contender_row(findings, sheet, contender))
  more = if contenders.size > most_listed {
    "  and {contenders.size - most_listed} more\n"
  } else {
    ""
  }

  "{printf.replace_control_chars(heading)}\n{aligned(rows)}{more}"
}

// The empty first cell indents the row.
fn contender_row(findings: Findings, sheet: Size, contender: Contender) -> List<Text> {
  standing = if contender.behind == 0 { "best" } else { "{contender.behind} behind" }
  student = contender.owner else return ["", standing, "nobody on the roster"]
  [
    "",
    standing,
    reasons.introduce(findings.roster.students[student]),
    reasons.compare(findings, sheet, student),
  ]
}

fn abridge(items: [Text]) -> Text {
  shown = items.first_items(most_listed).join(", ")
  if items.size > most_listed { "{shown} and {items.size - most_listed} more" } else { shown }
}
