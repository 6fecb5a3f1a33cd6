// What the instructor decided by hand, and the file that has a row for each decision.
import ./assignment { Owner, Weights, is_assignment }
import ./records { Record, Table }
import ./roster { Roster }
import ./scan { Scan }

// A sheet that's set aside is given to nobody.
pub type SheetDecision = open | decided(Owner)

// `sheets` has an item for each sheet, and `is_decided` for each student. A decided student who was
// given no sheet is absent. They're kept by position, so the order they were made in is forgotten.
pub type Decisions { pub readonly sheets: List<SheetDecision>, pub readonly is_decided: List<Bool> }
  // Whoever is given a sheet is decided, and is given no other.
  claim every sheet, decision in @sheets {
    if decision is :decided(some(student)) {
      student < @is_decided.size
        and @is_decided[student]
        and every other in 0..sheet { @sheets[other] != decision }
    }
  }

pub spec fn Decisions.fits(self, sheet_count: Int, student_count: Int) -> Bool {
  @sheets.size == sheet_count and @is_decided.size == student_count
}

pub spec fn Decisions.is_blank(self) -> Bool {
  (every decision in @sheets { decision is :open }) and not @is_decided.has(true)
}

pub spec fn Decisions.is_absent(self, student: Size) -> Bool {
  student < @is_decided.size and @is_decided[student] and not @sheets.has(:decided(student))
}

pub fn Decisions.new(sheet_count: Size, student_count: Size) -> Decisions {
  claim result.fits(sheet_count, student_count) and result.is_blank()

  Decisions {
    sheets: List.filled(sheet_count, SheetDecision.open),
    is_decided: List.filled(student_count, false),
  }
}

// Both make a match. A sheet by itself is set aside, and a student by themselves is absent.
pub fn Decisions.add(edit self, sheet: Size?, student: Size?) {
  require if sheet is some(at) { @sheets[at] is :open }
  require @is_free(student)

  if student is some(at) { @is_decided[at] = true }
  if sheet is some(at) { @sheets[at] = :decided(student) }
}

// Whether an open sheet may go to this owner.
pub fn Decisions.is_free(self, owner: Owner) -> Bool {
  if owner is some(student) { not @is_decided[student] } else { true }
}

// A decided sheet goes where it was given, and no other sheet goes to a decided student.
pub spec fn Decisions.permits(self, sheet: Int, owner: Owner) -> Bool {
  0 <= sheet < @sheets.size and match @sheets[sheet] {
    :decided(chosen) => owner == chosen
    :open => if owner is some(student) { student < @is_decided.size and not @is_decided[student] }
  }
}

// This is an assignment, and it obeys every decision.
pub spec fn obeys(weights: Weights, decisions: Decisions, owners: [Owner]) -> Bool {
  is_assignment(weights, owners)
    and every sheet, owner in owners { decisions.permits(sheet, owner) }
}

table Kind  | word: Str   | has_sheet: Bool | has_number: Bool {
  matched   | "match"     | true            | true
  set_aside | "set aside" | true            | false
  absent    | "absent"    | false           | true
}

// The decisions do what a row with these cells says.
spec fn carries_out(decisions: Decisions, roster: Roster, scan: Scan, cells: [Text]) -> Bool {
  [word, label, number] = cells else return false
  kind = word.lower_ascii()
  if kind == "absent" {
    return label == "" and any at, student in roster.students {
      student.number == number and decisions.is_absent(at)
    }
  }

  any at, sheet in scan.sheets {
    sheet.label == label and decisions.sheets[at] is :decided(owner) and match owner {
      some(student) => kind == "match" and roster.students[student].number == number
      none => kind == "set aside" and number == ""
    }
  }
}

// Every row is carried out, and no sheet or student is decided unless a row names them.
spec fn are_from(decisions: Decisions, roster: Roster, scan: Scan, rows: [Record]) -> Bool {
  decisions.fits(scan.sheets.size, roster.students.size)
    and (every row in rows {
      row.cells.size == 3 and carries_out(decisions, roster, scan, row.cells)
    })
    and (every at, sheet in scan.sheets {
      decisions.sheets[at] is :open or any row in rows { row.cells[1] == sheet.label }
    })
    and every at, student in roster.students {
      not decisions.is_decided[at] or any row in rows { row.cells[2] == student.number }
    }
}

const columns: List<Text> = ["decision", "sheet", "number"]

pub fn parse(text: Str, roster: Roster, scan: Scan) -> Decisions {
  claim if succeeds { result.fits(scan.sheets.size, roster.students.size) }
  claim if succeeds {
    records.parse(text) returns file
      and file.select(columns, []) returns rows
      and are_from(result, roster, scan, rows)
  }

  (file, malformed) = records.parse_until_malformed(text)
  var decisions = Decisions(scan.sheets.size, roster.students.size)
  rows = file.select(columns, optional: [])
  for at, row in rows {
    invariant are_from(decisions, roster, scan, rows[..at])

    [word, label, number] = row.cells else panic("three columns were selected")
    check_cells(row, word, label, number)
    decisions.add(
      open_sheet(row, label, scan, decisions),
      free_student(row, number, roster, decisions),
    )
  }

  if malformed is some(problem) { fail problem }
  decisions
}

// The row has just the cells that its decision calls for, so they say all that it means.
fn check_cells(row: Record, word: Str, label: Str, number: Str) {
  kind = Kind.all.first_where(each => each.word == word.lower_ascii())
    else fail row.problem("expected the decision to be match, set aside or absent")
  if kind.has_sheet == label.is_empty() {
    fail row.problem("\"{kind.word}\" {if kind.has_sheet { "needs a" } else { "takes no" }} sheet")
  }

  if kind.has_number == number.is_empty() {
    fail row.problem(
      "\"{kind.word}\" {if kind.has_number { "needs a" } else { "takes no" }} number"
    )
  }
}

fn open_sheet(row: Record, label: Str, scan: Scan, decisions: Decisions) -> Size? {
  if label.is_empty() { return none }
  sheet = scan.sheets.find_where(each => each.label == label)
    else fail row.problem("the sheet {label} isn't in the scan")
  if decisions.sheets[sheet] is :decided(_) {
    fail row.problem("the sheet {label} is listed twice")
  }

  sheet
}

fn free_student(row: Record, number: Str, roster: Roster, decisions: Decisions) -> Size? {
  if number.is_empty() { return none }
  student = roster.students.find_where(each => each.number == number)
    else fail row.problem("the number {number} isn't on the roster")
  if decisions.is_decided[student] { fail row.problem("the number {number} is listed twice") }
  student
}

// Two files with the same rows give the same decisions, in whatever order the rows are.
pub proof fn order_is_ignored(text: Str, other_text: Str, roster: Roster, scan: Scan) {
  claim if records.parse(text) returns file
      and records.parse(other_text) returns other_file
      and file.select(columns, []) returns rows
      and other_file.select(columns, []) returns other_rows
      and are_among(rows, other_rows)
      and are_among(other_rows, rows)
      and parse(text, roster, scan) returns decisions
      and parse(other_text, roster, scan) returns other_decisions {
    decisions == other_decisions
  }
}

spec fn are_among(rows: [Record], others: [Record]) -> Bool {
  every row in rows {
    any other in others { other.cells == row.cells }
  }
}
