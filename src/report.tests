import ./attendance { Status }
import ./brute_force
import ./matching
import ./roster
import ./samples { Seat, Written }
import ./verdicts { Verdict }

test "a sheet that fits nobody is held, and says whose number it bears" {
  expect render(samples.findings(["p1,729438,EVE TANAKA,", "p2,729438,MAX POWER,"])).contains("""
    p2: fits no student who is free (read: number 729438, name MAX POWER); bears the number of Eve Tanaka, who has sheet p1
      best  nobody on the roster
    """)
}

test "long lists of candidates and of sheets are cut short" {
  class_list = "number,name\n" + List.filled_by(8, at => "10000{at},Al\n").join("")
  sheets = samples.scan_csv(List.filled_by(7, at => "p{at},______,,"))
  text = render(samples.from_files(class_list, sheets))
  expect text.contains("  best  100004 Al  no clear number; no name\n  and 4 more\n")
  expect text.contains("100007  Al  see p0, p1, p2, p3, p4 and 2 more\n")
}

test "a list is cut short only when it has more than five" {
  expect abridge(["a", "b", "c", "d", "e"]) == "a, b, c, d, e"
  expect abridge(["a", "b", "c", "d", "e", "f"]) == "a, b, c, d, e and 1 more"

  // An empty sheet could be nobody's, or that of any student who has none.
  expect render(samples.findings(["p1,______,,"])).contains("\n  and 1 more\n")
  expect not render(samples.findings(["p1,______,,", "p2,305179,ANN LEE,"])).contains(" more\n")
}

// The first words of each line under the title that begins so, leaving out the indented lines and
// the warning.
fn read_back(text: Str, title: Str, word_count: Size) -> List<Text> {
  var found = List<Text>(), is_inside = false
  for line in text.lines() {
    if line.is_empty() or line.starts_with(" ") or line.starts_with("Unless ") { continue }
    if line[0] is 'A'..='Z' {
      is_inside = line.starts_with(title)
    } else if is_inside {
      found.push(line.words().list().first_items(word_count).join(" "))
    }
  }

  found
}

// Without the file, its sheet or its student would have a confident match other than this one.
fn flag_for(row: brute_force.Row, without: [Verdict]) -> Text {
  moves_sheet =
    row.sheet is some(sheet) and without[sheet] is :matched(owner) and row.student != owner
  moves_student =
    row.student is some(student) and without.find(:matched(student)) is some(at) and row.sheet != at
  if moves_sheet or moves_student { " (overrules a confident match)" } else { "" }
}

// The claims stop at the sections, so this covers laying them out.
test "the printed report reads back as the outcome" (sheets: List<Written>, seed: u32) {
  class_list = roster.parse(samples.roster_csv).students
  students = class_list.map(student => "{student.number} {student.name}")
  rows = if each(false, true) { brute_force.random_rows(sheets.size, 5, seed) } else { [] }
  lines = List.filled_by(sheets.size, at => "p{at},{sheets[at].text}")
  findings = samples.decided(lines, rows.map(row => samples.decision_line(row, class_list)))
  without = samples.findings(lines).outcome.verdicts
  var matched = List<Text>(), held = List<Text>(), decided = List<Text>()
  for sheet, verdict in findings.outcome.verdicts {
    match verdict {
      :matched(student) => matched.push("p{sheet} {students[student]}")
      :held(_) => held.push("p{sheet}:")
      :decided(_) => {}
    }

    if rows.first_where(row => row.sheet == sheet) is some(row) {
      owner = if row.student is some(at) { students[at] } else { "set aside" }
      decided.push("p{sheet}: {owner}{flag_for(row, without)}")
    }
  }

  var by_status = Status.all.map(_ => List<Text>())
  for at, student in students {
    by_status[Int(attendance.status(findings, at))].push(student)
    if rows.first_where(row => row.sheet is none and row.student == at) is some(row) {
      decided.push("{student}: absent{flag_for(row, without)}")
    }
  }

  undecided = by_status[Int(Status.undecided)]
  likely_absent = by_status[Int(Status.likely_absent)]
  absent = by_status[Int(Status.absent)]

  text = render(findings)
  expect read_back(text, "CONFIDENT MATCHES", 4) == matched
  expect read_back(text, "INSPECT BY HAND", 1) == held
  expect read_back(text, "UNDECIDED", 3) == undecided
  expect read_back(text, "LIKELY ABSENT", 3) == likely_absent
  expect read_back(text, "APPEAR TO BE ABSENT", 3) == absent
  expect read_back(text, "DECIDED BY HAND", 8) == decided
  expect text.contains("DECIDED BY HAND") == not rows.is_empty()

  matches = matched.size + rows.count(row => row.sheet is not none and row.student is not none)
  absences = absent.size + rows.count(row => row.sheet is none)
  set_aside = rows.count(row => row.student is none)
  expect text.lines()[..2].map(line => Text(line)) == [
    "Sheets: {matches} matched, {held.size} to inspect"
      + if set_aside > 0 { ", {set_aside} set aside" } else { "" },
    "Students: {matches} matched, {undecided.size} undecided, {likely_absent.size} likely absent, {absences} absent",
  ]
}

test "there's no warning if every absence is by hand" {
  absences = ["305179", "301579", "846201", "846202", "729438"].map(number => "absent,,{number}")
  text = render(samples.decided(["p1,______,MAX POWER,102"], absences))
  expect text.contains("nobody on the roster\n\nDECIDED BY HAND\n305179 Ann Lee: absent\n")
  expect not text.contains("Unless")
}

test "control characters in a decided sheet's label are made harmless" {
  label = "\"\u{1b}a\nb\""
  expect render(samples.decided(["{label},______,,"], ["set aside,{label},"]))
    .ends_with("\nDECIDED BY HAND\n\u{fffd}a\u{fffd}b: set aside\n")
}

// The labels begin with a drawn number, so that their order isn't that of the scan.
test "every section of absences begins with a warning that covers every unexplained sheet" (
  sheets: List<(u8, Written)>,
  margin: u8,
) {
  lines = List.filled_by(sheets.size, at => "p{sheets[at].0}.{at},{sheets[at].1.text}")
  findings = samples.findings(lines, each(matching.default_margin, margin))
  var labels = List<Text>()
  for sheet, verdict in findings.outcome.verdicts {
    if verdict is :held(found) and found.any(candidate => candidate.owner is none) {
      labels.push(findings.scan.sheets[sheet].label)
    }
  }

  text = render(findings)
  headings = text.lines().filter(line => line.contains("ABSENT"))
  expect headings.has("APPEAR TO BE ABSENT") == not findings.outcome.absent.is_empty()
  if labels.is_empty() {
    expect not text.contains("Unless")
  } else {
    shown = labels.sorted().first_items(5).join(", ")
    more = if labels.size > 5 { " and {labels.size - 5} more" } else { "" }
    for heading in headings {
      expect text.contains("\n{heading}\nUnless one of these sheets is theirs: {shown}{more}\n")
    }

    expect text.count("Unless") == headings.size
  }
}

test "the warning's labels are sorted as they were written, and then made harmless" {
  findings = samples.findings(["a,______,MAX POWER,102", "\"\u{1b}b\nc\",______,MAX POWER,102"])
  expect render(findings).contains("theirs: \u{fffd}b\u{fffd}c, a\n305179  Ann Lee\n")
}

test "a sheet is in the warning even if nobody is among the candidates that aren't printed" {
  students = List.filled_by(6, at => "10000{at},Al,101\n").join("")
  class_list = "number,name,room\n{students}729438,Eve Tanaka,102"
  sheets = samples.scan_csv(["p1,______,AL,101"])
  text = render(samples.from_files(class_list, sheets))
  expect not text.contains("nobody on the roster")
  expect text.ends_with("\nUnless one of these sheets is theirs: p1\n729438  Eve Tanaka\n")
}

test "a match across two rooms is listed in both, and each counts its own side of it" {
  findings = samples.decided(
    ["p1,305179,ANN LEE,102", "p2,301579,BO OKAFOR,204", "p3,______,,101"],
    ["match,p3,729438"],
  )
  expect render(findings, :room("101")) == """
    Room 101
    Sheets: 1 matched, 0 to inspect
    Students: 2 matched, 0 undecided, 0 likely absent, 0 absent

    DECIDED BY HAND
    p3: 729438 Eve Tanaka

    CONFIDENT MATCHES
    p1  305179  Ann Lee    exact number; name ANN LEE fits; room 102 instead of 101
    p2  301579  Bo Okafor  exact number; name BO OKAFOR fits; room 204 instead of 101

    """
  expect render(findings, :room("102")) == """
    Room 102
    Sheets: 1 matched, 0 to inspect
    Students: 1 matched, 0 undecided, 0 likely absent, 2 absent

    APPEAR TO BE ABSENT
    846201  Cy Novak
    846202  Di Haddad

    DECIDED BY HAND
    p3: 729438 Eve Tanaka

    CONFIDENT MATCHES
    p1  305179  Ann Lee  exact number; name ANN LEE fits; room 102 instead of 101

    """
}

test "a room's absences are warned of the unexplained sheets of every room" {
  findings = samples.findings(["p1,______,MAX POWER,204", "p2,160584,MAX POWER,"])
  expect render(findings, :room("101")) == """
    Room 101
    Sheets: 0 matched, 0 to inspect
    Students: 0 matched, 0 undecided, 0 likely absent, 2 absent

    APPEAR TO BE ABSENT
    Unless one of these sheets is theirs: p1, p2
    305179  Ann Lee
    301579  Bo Okafor

    """
}

// No sheet fits anyone, so they're all unexplained and everyone is absent.
test "a room's warning shows its own sheets before any other" (sheets: List<(u8, Seat)>) {
  seated = List.filled_by(sheets.size, at => ("p{sheets[at].0}.{at}", Text(sheets[at].1.room)))
  findings = samples.findings(seated.map(((label, room)) => "{label},999999,MAX POWER,{room}"))
  for room in ["101", "102"] {
    labels =
      seated.sorted_by(((label, seat)) => (seat != room, label[..])).map(((label, _)) => label)
    expect render(findings, :room(room))
        .contains("\nUnless one of these sheets is theirs: {abridge(labels)}\n")
      == not labels.is_empty()
  }
}

test "a held sheet keeps its candidates from another room, and they still point to it" {
  findings = samples.findings(["p1,84620_,,101"])
  expect render(findings, :room("101")).contains("  best  846201 Cy Novak   number 84620_")
  expect render(findings, :room("102")).contains("\n846201  Cy Novak   see p1\n")
}

test "control characters in the room are made harmless" {
  expect render(samples.findings([]), :room("1\n01")).starts_with("Room 1\u{fffd}01\nSheets: ")
}

test "a room's report is its part of the whole one, and counts just its own" (
  sheets: List<(Written, Seat)>,
  seed: u32,
) {
  students = roster.parse(samples.roster_csv).students
  rows = if each(false, true) { brute_force.random_rows(sheets.size, 5, seed) } else { [] }
  findings =
    samples.decided(samples.seated(sheets), rows.map(row => samples.decision_line(row, students)))
  whole = render(findings)
  for room in ["101", "102", "204"] {
    labels =
      findings.scan.sheets.filter(sheet => sheet.room == room).map(sheet => Text(sheet.label))
    numbers = students.filter(student => student.room == room).map(student => Text(student.number))
    text = render(findings, :room(room))
    for title in ["INSPECT", "UNDECIDED", "LIKELY", "APPEAR", "DECIDED", "CONFIDENT"] {
      expect read_back(text, title, 99)
        == read_back(whole, title, 99).filter(line => is_about(line, labels + numbers))
    }

    matches = read_back(whole, "CONFIDENT", 2) + read_back(whole, "DECIDED", 2)
      .filter(line => { line.starts_with("p") and not line.ends_with(": set") })

    held = read_back(text, "INSPECT", 1).size
    set_aside = text.count(": set aside")
    absent = read_back(text, "APPEAR", 1).size + text.count(": absent")
    expect text.lines()[..3].map(line => Text(line)) == [
      "Room {room}",
      "Sheets: {matches.count(line => is_about(line, labels))} matched, {held} to inspect"
        + if set_aside > 0 { ", {set_aside} set aside" } else { "" },
      "Students: {matches.count(line => is_about(line, numbers))} matched, "
        + "{read_back(text, "UNDECIDED", 1).size} undecided, "
        + "{read_back(text, "LIKELY", 1).size} likely absent, {absent} absent",
    ]
  }
}

// A line begins with the label or the number that it lists, or with both.
fn is_about(line: Str, labels_or_numbers: [Text]) -> Bool {
  line.words().list().first_items(2).any(word => labels_or_numbers.has(word.trim_suffix(":")))
}
