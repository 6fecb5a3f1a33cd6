// Puts the evidence into words for the instructor.
import ./candidates { Candidate }
import ./evidence { contradicts }
import ./matching { Findings }
import ./names
import ./numbers { Slip }
import ./roster { Student }
import ./scan { Sheet }

// Faint marks that earn more than this could match a sheet with no name, so they're described.
const smudge_points = 7

// The number as it was bubbled, with _ for a blank column and * for a double mark.
fn bubbled(sheet: Sheet) -> Text { sheet.columns.map(column => column.symbol()).join("") }

pub fn introduce(student: Student) -> Text { "{student.number} {student.name}" }

pub fn for_match(findings: Findings, sheet: Size, student: Size) -> Text {
  ([compare(findings, sheet, student)] + passed_over(findings, sheet)).join("; ")
}

pub fn for_holding(findings: Findings, sheet: Size, candidates: [Candidate]) -> Text {
  written = findings.scan.sheets[sheet]
  cause = if candidates.size > 1 {
    "another assignment is nearly as good"
  } else {
    "fits no student who is free"
  }

  var readings: List<Text> = ["number {bubbled(written)}"]
  if not written.name.is_empty() { readings.push("name {written.name}") }
  if not written.room.is_empty() { readings.push("room {written.room}") }
  (["{cause} (read: {readings.join(", ")})"] + passed_over(findings, sheet)).join("; ")
}

// What's added to a decision by hand.
pub fn overruling(overrules: Bool) -> Text {
  claim (result != "") == overrules

  if overrules { " (overrules a confident match)" } else { "" }
}

// The likeliest come first, and ties are in the order of their numbers.
pub fn ranked(findings: Findings, candidates: [Candidate]) -> List<Candidate> {
  candidates.sorted_by(candidate => {
    number = if candidate.owner is some(student) {
      findings.roster.students[student].number[..]
    } else {
      ""
    }

    (candidate.behind, number)
  })
}

// How this sheet's number, name and room compare with this student's.
pub fn compare(findings: Findings, sheet: Size, student: Size) -> Text {
  found = findings.evidence[sheet][student]
  written = findings.scan.sheets[sheet]
  var parts: List<Text> = [
    number_words(findings, sheet, student),
    name_words(written.name, findings.roster.students[student], found.name),
  ]
  match found.room {
    :same => parts.push("right room")
    :different =>
      parts.push("room {written.room} instead of {findings.roster.students[student].room}")
    :unknown => {}
  }

  parts.join("; ")
}

fn number_words(findings: Findings, sheet: Size, student: Size) -> Text {
  written = findings.scan.sheets[sheet]
  points = findings.evidence[sheet][student].number
  if points <= smudge_points and written.columns.all(column => column.is_unmarked()) {
    return "no clear number"
  }

  if contradicts(points) { return "number {bubbled(written)} conflicts" }
  slips = findings.class.numbers.slips(written.columns, student)
  if slips.is_empty() { return "exact number" }
  "number {bubbled(written)} ({slips.map(slip => slip_words(slip)).join(", ")})"
}

fn slip_words(slip: Slip) -> Text {
  match slip {
    :swapped(column) => "digits {column + 1} and {column + 2} swapped"
    :shifted_right(from, places) => shift_words("right", from, places)
    :shifted_left(from, places) => shift_words("left", from, places)
    :in_column(column, kind) => "{kind.words} in column {column + 1}"
  }
}

fn shift_words(direction: Str, from: Size, places: Size) -> Text {
  start = if from == 0 { "" } else { " from column {from + 1}" }
  "shifted {direction} by {places}{start}"
}

fn name_words(name: Str, student: Student, points: evidence.Points) -> Text {
  if names.read(name) is none { return "no name" }
  if student.name.is_empty() { return "name {name}, but the roster has none" }
  judgment = if contradicts(points) {
    "conflicts"
  } else if points > 0 {
    "fits"
  } else {
    "fits poorly"
  }

  "name {name} {judgment}"
}

// Names the students whom someone who saw only this sheet might have picked, and says why they
// weren't: the one whose number it bears, and the one who fits it best among the rest.
fn passed_over(findings: Findings, sheet: Size) -> List<Text> {
  students = findings.roster.students
  verdict = findings.outcome.verdicts[sheet]
  number = bubbled(findings.scan.sheets[sheet])
  var notes = List<Text>(), others = List<Size>()
  for at, student in students {
    if verdict.leaves_room_for(at) { continue }
    if student.number == number {
      who = if student.name.is_empty() { "student {number}" } else { student.name }
      notes.push("bears the number of {who}{whereabouts(findings, at)}")
    } else {
      others.push(at)
    }
  }

  points = findings.weights.rows[sheet]
  if others.min_by(at => (-points[at], students[at].number[..])) is some(closest) {
    best = points.max() else panic("there's a student")
    if points[closest] > findings.margin and best - points[closest] <= Int(findings.margin) {
      notes.push("also fits {introduce(students[closest])}{whereabouts(findings, closest)}")
    }
  }

  notes
}

fn whereabouts(findings: Findings, student: Size) -> Text {
  if findings.outcome.verdicts.find_where(verdict => verdict.owner() == student) is some(sheet) {
    return ", who has sheet {findings.scan.sheets[sheet].label}"
  }

  if findings.outcome.absent.has(student) {
    ", who appears absent"
  } else {
    ", who may have another sheet"
  }
}
