// The instructor's report, with what needs attention first.
import printf
import unicode
import ./attendance { Status }
import ./candidates { Candidate }
import ./listings {
  are_unexplained, is_decided_sheet, is_held, is_match, is_matched_sheet, is_matched_student,
  is_decided_absent, is_student, lists_sheet, lists_student, times_listed,
}
import ./matching { Findings }
import ./reasons
import ./scope { Scope }

// An empty sheet could be that of any absent student, so long lists are cut short.
const most_listed = 5

// What goes in each section of the report.
data Contents {
  held: List<Entry>,
  undecided: List<List<Text>>,
  likely_absent: List<List<Text>>,
  absent: List<List<Text>>,
  unexplained: List<Text>,    // the labels for the warning above the absences
  decided: List<List<Text>>,  // the sheets decided by hand, with no number if they're set aside
  decided_absent: List<List<Text>>,
  matched: List<List<Text>>,

  // A match across two rooms is listed in both, but counts for its sheet in one and its student in
  // the other.
  matched_sheets: Size,
  matched_students: Size,
}

// A held sheet, with a table of its candidates.
data Entry { label: Text, cause: Text, candidates: Text }

pub fn render(findings: Findings, scope: Scope = :whole_class) -> Text {
  body = lay_out(contents(findings, scope))
  if scope is :room(typed) { "Room {printf.replace_control_chars(typed)}\n{body}" } else { body }
}

fn contents(findings: Findings, scope: Scope) -> Contents {
  // Each sheet in the scope is listed once, and so is each student. No others are, but for their
  // matches.
  claim every at, sheet in findings.scan.sheets {
    times_listed(result.matched, 0, sheet.label)
        + times_listed(result.decided, 0, sheet.label)
        + result.held.count(entry => entry.label == sheet.label)
      == Int(lists_sheet(findings, scope, at))
  }

  claim every at, student in findings.roster.students {
    times_listed(result.matched, 1, student.number)
        + times_listed(result.undecided, 0, student.number)
        + times_listed(result.likely_absent, 0, student.number)
        + times_listed(result.absent, 0, student.number)
        + times_listed(result.decided, 1, student.number)
        + times_listed(result.decided_absent, 0, student.number)
      == Int(lists_student(findings, scope, at))
  }

  // The matches, the held sheets and the absences are those of the outcome.
  claim every row in result.matched { row.size >= 3 and is_match(findings, row[0], row[1], row[2]) }
  claim every entry in result.held { is_held(findings, entry.label) }
  claim every at, student in findings.roster.students {
    times_listed(result.absent, 0, student.number) == Int(
      findings.outcome.absent.has(at)
        and not findings.decisions.is_absent(at)
        and scope.covers(student.room)
    )
  }

  // What was decided by hand is listed as such, and so nowhere else.
  claim every row in result.decided {
    row.size == 4 and is_decided_sheet(findings, row[0], row[1], row[2], row[3] != "")
  }

  claim every at, sheet in findings.scan.sheets {
    times_listed(result.decided, 0, sheet.label)
      == Int(findings.decisions.sheets[at] is :decided(_) and lists_sheet(findings, scope, at))
  }

  claim every at, student in findings.roster.students {
    times_listed(result.decided_absent, 0, student.number)
      == Int(findings.decisions.is_absent(at) and scope.covers(student.room))
  }

  claim every row in result.decided_absent {
    row.size == 3 and is_decided_absent(findings, row[0], row[2] != "")
  }

  // The warning has the labels of just the unexplained sheets, whatever the scope. Its own come
  // first, so they're the last to be cut off.
  claim are_unexplained(findings, scope, result.unexplained)

  // There's nobody else, so the counts at the top add up.
  claim result.matched.size + result.held.size + result.decided.size
    == range_list(0, findings.scan.sheets.size).count(at => lists_sheet(findings, scope, at))
  claim every row in result.undecided
      + result.likely_absent
      + result.absent
      + result.decided_absent {
    row.size >= 2 and is_student(findings, row[0], row[1])
  }

  // Just the scope's own sheets and students are counted as matched.
  claim result.matched_sheets
    == range_list(0, findings.scan.sheets.size).count(at => is_matched_sheet(findings, scope, at))
  claim result.matched_students == range_list(0, findings.roster.students.size)
    .count(at => is_matched_student(findings, scope, at))

  statuses = List.filled_by(findings.roster.students.size, at => attendance.status(findings, at))
  Contents {
    held: held_entries(findings, scope),
    undecided: student_rows(findings, scope, statuses, :undecided),
    likely_absent: student_rows(findings, scope, statuses, :likely_absent),
    absent: student_rows(findings, scope, statuses, :absent),
    unexplained: attendance.unexplained_labels(findings, scope),
    decided: decided_rows(findings, scope),
    decided_absent: student_rows(findings, scope, statuses, :decided_absent),
    matched: match_rows(findings, scope),
    matched_sheets: count_matched_sheets(findings, scope),
    matched_students: count_matched_students(findings, scope),
  }
}

fn count_matched_sheets(findings: Findings, scope: Scope) -> Size {
  claim result
    == range_list(0, findings.scan.sheets.size).count(at => is_matched_sheet(findings, scope, at))

  var count = 0
  for at, sheet in findings.scan.sheets {
    invariant count == range_list(0, at).count(each => is_matched_sheet(findings, scope, each))

    if findings.outcome.verdicts[at].owner() is not none and scope.covers(sheet.room) { count += 1 }
  }

  count
}

fn count_matched_students(findings: Findings, scope: Scope) -> Size {
  claim result == range_list(0, findings.roster.students.size)
    .count(at => is_matched_student(findings, scope, at))

  var count = 0
  for at, student in findings.roster.students {
    invariant count == range_list(0, at).count(each => is_matched_student(findings, scope, each))

    if findings.outcome.has_sheet(at) and scope.covers(student.room) { count += 1 }
  }

  count
}

fn lay_out(listed: Contents) -> Text {
  Contents {
    held,
    undecided,
    likely_absent,
    absent,
    unexplained,
    decided,
    decided_absent,
    matched,
    ..,
  } = listed

  set_aside = decided.count(row => row[1].is_empty())
  set_aside_words = if set_aside == 0 { "" } else { ", {set_aside} set aside" }
  entries = held.map(entry => {
    "{printf.replace_control_chars("{entry.label}: {entry.cause}")}\n{entry.candidates}"
  })

  [
    "Sheets: {listed.matched_sheets} matched, {held.size} to inspect{set_aside_words}\n",
    "Students: {listed.matched_students} matched, {undecided.size} undecided, ",
    "{likely_absent.size} likely absent, {absent.size + decided_absent.size} absent\n",
    section("INSPECT BY HAND", entries.join("\n")),
    section("UNDECIDED: A HELD SHEET POINTS TO THEM", aligned(undecided)),
    section(
      "LIKELY ABSENT: A HELD SHEET COULD BE THEIRS, BUT NONE POINTS TO THEM",
      absences(likely_absent, unexplained),
    ),
    section("APPEAR TO BE ABSENT", absences(absent, unexplained)),
    section("DECIDED BY HAND", decided_lines(decided, decided_absent)),
    section("CONFIDENT MATCHES", aligned(matched)),
  ].join("")
}

fn section(title: Str, body: Str) -> Text {
  if body.is_empty() { "" } else { "\n{title}\n{body}" }
}

fn absences(rows: [List<Text>], unexplained: [Text]) -> Text {
  if rows.is_empty() or unexplained.is_empty() { return aligned(rows) }
  labels = printf.replace_control_chars(abridge(unexplained))
  "Unless one of these sheets is theirs: {labels}\n{aligned(rows)}"
}

fn decided_lines(decided: [List<Text>], absent: [List<Text>]) -> Text {
  sheets = decided.map(row => {
    [label, number, name, flag] = row else panic("a decided sheet has four cells")
    if number.is_empty() { "{label}: set aside{flag}" } else { "{label}: {number} {name}{flag}" }
  })

  students = absent.map(row => {
    [number, name, flag] = row else panic("an absence by hand has three cells")
    "{number} {name}: absent{flag}"
  })

  (sheets + students).map(line => "{printf.replace_control_chars(line)}\n").join("")
}

fn aligned(rows: [List<Text>]) -> Text { unicode.format_table(rows, []) }

fn student_rows(
  findings: Findings,
  scope: Scope,
  statuses: [Status],
  status: Status,
) -> List<List<Text>> {
  proved require statuses.size == findings.roster.students.size
  proved require every at, each in statuses {
    (each == :decided_absent) == findings.decisions.is_absent(at)
  }

  claim every row in result { row.size >= 2 and is_student(findings, row[0], row[1]) }
  claim every at, student in findings.roster.students {
    times_listed(result, 0, student.number)
      == Int(statuses[at] == status and scope.covers(student.room))
  }

  claim if status == :decided_absent {
    every row in result {
      row.size == 3 and is_decided_absent(findings, row[0], row[2] != "")
    }
  }

  var rows = List<List<Text>>()
  for at, student in findings.roster.students {
    invariant every other, each in findings.roster.students {
      times_listed(rows, 0, each.number)
        == Int(other < at and statuses[other] == status and scope.covers(each.room))
    }

    if statuses[at] != status or not scope.covers(student.room) { continue }
    var row: List<Text> = [student.number, student.name]
    if status is :undecided | :likely_absent {
      row.push("see {abridge(attendance.possible_labels(findings, at))}")
    } else if status == :decided_absent {
      row.push(reasons.overruling(findings.overrules(none, at)))
    }

    rows.push(row)
  }

  rows
}

fn match_rows(findings: Findings, scope: Scope) -> List<List<Text>> {
  claim result.size == range_list(0, findings.scan.sheets.size).count(at => {
    findings.outcome.verdicts[at] is :matched(_) and lists_sheet(findings, scope, at)
  })

  claim every row in result { row.size >= 3 and is_match(findings, row[0], row[1], row[2]) }
  claim every at, sheet in findings.scan.sheets {
    times_listed(result, 0, sheet.label)
      == Int(findings.outcome.verdicts[at] is :matched(_) and lists_sheet(findings, scope, at))
  }

  claim every at, student in findings.roster.students {
    times_listed(result, 1, student.number)
      == Int(findings.outcome.verdicts.has(:matched(at)) and lists_student(findings, scope, at))
  }

  verdicts = findings.outcome.verdicts
  var rows = List<List<Text>>()
  for sheet, verdict in verdicts {
    invariant rows.size == range_list(0, sheet).count(at => {
      verdicts[at] is :matched(_) and lists_sheet(findings, scope, at)
    })

    invariant every at, each in findings.scan.sheets {
      times_listed(rows, 0, each.label)
        == Int(at < sheet and verdicts[at] is :matched(_) and lists_sheet(findings, scope, at))
    }

    invariant every at, each in findings.roster.students {
      times_listed(rows, 1, each.number)
        == Int(verdicts[..sheet].has(:matched(at)) and lists_student(findings, scope, at))
    }

    :matched(student) = verdict else continue
    if not scope.shows_sheet(findings, sheet) { continue }
    owner = findings.roster.students[student]
    why = reasons.for_match(findings, sheet, student)
    rows.push([findings.scan.sheets[sheet].label, owner.number, owner.name, why])
  }

  rows
}

fn decided_rows(findings: Findings, scope: Scope) -> List<List<Text>> {
  claim result.size == range_list(0, findings.scan.sheets.size).count(at => {
    findings.outcome.verdicts[at] is :decided(_) and lists_sheet(findings, scope, at)
  })

  claim every row in result {
    row.size == 4 and is_decided_sheet(findings, row[0], row[1], row[2], row[3] != "")
  }

  claim every at, sheet in findings.scan.sheets {
    times_listed(result, 0, sheet.label)
      == Int(findings.outcome.verdicts[at] is :decided(_) and lists_sheet(findings, scope, at))
  }

  claim every at, student in findings.roster.students {
    times_listed(result, 1, student.number)
      == Int(findings.outcome.verdicts.has(:decided(at)) and lists_student(findings, scope, at))
  }

  verdicts = findings.outcome.verdicts
  students = findings.roster.students
  var rows = List<List<Text>>()
  for sheet, verdict in verdicts {
    invariant rows.size == range_list(0, sheet).count(at => {
      verdicts[at] is :decided(_) and lists_sheet(findings, scope, at)
    })

    invariant every at, each in findings.scan.sheets {
      times_listed(rows, 0, each.label)
        == Int(at < sheet and verdicts[at] is :decided(_) and lists_sheet(findings, scope, at))
    }

    invariant every at, each in students {
      times_listed(rows, 1, each.number)
        == Int(verdicts[..sheet].has(:decided(at)) and lists_student(findings, scope, at))
    }

    :decided(owner) = verdict else continue
    if not scope.shows_sheet(findings, sheet) { continue }
    label = findings.scan.sheets[sheet].label
    flag = reasons.overruling(findings.overrules(sheet, owner))
    if owner is some(student) {
      rows.push([label, students[student].number, students[student].name, flag])
    } else {
      rows.push([label, "", "", flag])
    }
  }

  rows
}

fn held_entries(findings: Findings, scope: Scope) -> List<Entry> {
  claim result.size == range_list(0, findings.scan.sheets.size).count(at => {
    findings.outcome.verdicts[at] is :held(_) and lists_sheet(findings, scope, at)
  })

  claim every entry in result { is_held(findings, entry.label) }
  claim every at, sheet in findings.scan.sheets {
    result.count(entry => entry.label == sheet.label)
      == Int(findings.outcome.verdicts[at] is :held(_) and lists_sheet(findings, scope, at))
  }

  verdicts = findings.outcome.verdicts
  var entries = List<Entry>()
  for sheet, verdict in verdicts {
    invariant entries.size == range_list(0, sheet).count(at => {
      verdicts[at] is :held(_) and lists_sheet(findings, scope, at)
    })

    invariant every at, each in findings.scan.sheets {
      entries.count(entry => entry.label == each.label)
        == Int(at < sheet and verdicts[at] is :held(_) and lists_sheet(findings, scope, at))
    }

    :held(candidates) = verdict else continue
    if not scope.shows_sheet(findings, sheet) { continue }
    entries.push(Entry {
      label: findings.scan.sheets[sheet].label,
      cause: reasons.for_holding(findings, sheet, candidates),
      candidates: candidate_table(findings, sheet, candidates),
    })
  }

  entries
}

fn candidate_table(findings: Findings, sheet: Size, candidates: [Candidate]) -> Text {
  rows = reasons.ranked(findings, candidates)
    .first_items(most_listed)
    .map(candidate => candidate_row(findings, sheet, candidate))
  more = if candidates.size > most_listed {
    "  and {candidates.size - most_listed} more\n"
  } else {
    ""
  }

  "{aligned(rows)}{more}"
}

// The empty first cell indents the row.
fn candidate_row(findings: Findings, sheet: Size, candidate: Candidate) -> List<Text> {
  standing = if candidate.behind == 0 { "best" } else { "{candidate.behind} behind" }
  student = candidate.owner else return ["", standing, "nobody on the roster"]
  [
    "",
    standing,
    reasons.introduce(findings.roster.students[student]),
    reasons.compare(findings, sheet, student),
  ]
}

fn abridge(items: [Text]) -> Text {
  shown = items.first_items(most_listed).join(", ")
  if items.size > most_listed { "{shown} and {items.size - most_listed} more" } else { shown }
}
