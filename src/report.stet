// The instructor's report, with what needs attention first.
import printf
import unicode
import ./contenders { Contender }
import ./matching { Findings }
import ./reasons

// An empty sheet could be that of any absent student, so long lists are cut short.
const most_listed = 5

pub fn render(findings: Findings) -> Text {
  var held = List<Text>(), matched = List<List<Text>>()
  for sheet, verdict in findings.decision.verdicts {
    match verdict {
      :matched(student) => matched.push(match_row(findings, sheet, student))
      :held(contenders) => held.push(held_entry(findings, sheet, contenders))
    }
  }

  var absent = List<List<Text>>(), undecided = List<List<Text>>()
  for at, student in findings.roster.students {
    if findings.decision.absent.has(at) {
      absent.push([student.number, student.name])
    } else if not findings.decision.verdicts.has(:matched(at)) {
      undecided.push([
        student.number,
        student.name,
        "see {abridge(reasons.possible_sheets(findings, at))}",
      ])
    }
  }

  [
    "Sheets: {matched.size} matched, {held.size} to inspect\n",
    "Students: {matched.size} matched, {absent.size} absent, {undecided.size} undecided\n",
    section("INSPECT BY HAND", held.join("\n")),
    section("APPEAR TO BE ABSENT", aligned(absent)),
    section("UNDECIDED: ABSENT UNLESS A HELD SHEET IS THEIRS", aligned(undecided)),
    section("CONFIDENT MATCHES", aligned(matched)),
  ].join("")
}

fn section(title: Str, body: Str) -> Text {
  if body.is_empty() { "" } else { "\n{title}\n{body}" }
}

fn aligned(rows: [List<Text>]) -> Text { unicode.format_table(rows, []) }

fn match_row(findings: Findings, sheet: Size, student: Size) -> List<Text> {
  owner = findings.roster.students[student]
  [
    findings.scan.sheets[sheet].label,
    owner.number,
    owner.name,
    reasons.for_match(findings, sheet, student),
  ]
}

fn held_entry(findings: Findings, sheet: Size, contenders: [Contender]) -> Text {
  written = findings.scan.sheets[sheet]
  heading = "{written.label}: {reasons.for_holding(findings, sheet, contenders)}"
  rows = reasons.ranked(findings, contenders)
    .first_items(most_listed)
    .map(contender => contender_row(findings, sheet, contender))
  more = if contenders.size > most_listed {
    "  and {contenders.size - most_listed} more\n"
  } else {
    ""
  }

  "{printf.replace_control_chars(heading)}\n{aligned(rows)}{more}"
}

// The empty first cell indents the row.
fn contender_row(findings: Findings, sheet: Size, contender: Contender) -> List<Text> {
  standing = if contender.behind == 0 { "best" } else { "{contender.behind} behind" }
  student = contender.owner else return ["", standing, "nobody on the roster"]
  [
    "",
    standing,
    reasons.introduce(findings.roster.students[student]),
    reasons.compare(findings, sheet, student),
  ]
}

fn abridge(items: [Text]) -> Text {
  shown = items.first_items(most_listed).join(", ")
  if items.size > most_listed { "{shown} and {items.size - most_listed} more" } else { shown }
}
