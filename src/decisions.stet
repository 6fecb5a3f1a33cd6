// The instructor's file, which has a row for each thing that was decided by hand.
import ./records { Record, Table }
import ./roster { Roster }
import ./rulings { Rulings }
import ./scan { Scan }

table Kind  | word: Str   | has_sheet: Bool | has_number: Bool {
  matched   | "match"     | true            | true
  set_aside | "set aside" | true            | false
  absent    | "absent"    | false           | true
}

pub fn parse(text: Str, roster: Roster, scan: Scan) -> Rulings {
  claim if succeeds { result.fits(scan.sheets.size, roster.students.size) }

  (file, malformed) = records.parse_until_malformed(text)
  var rulings = Rulings(scan.sheets.size, roster.students.size)
  for row in file.select(["decision", "sheet", "number"], optional: []) {
    [word, label, number] = row.cells else panic("three columns were selected")
    check_cells(row, word, label, number)
    rulings.add(open_sheet(row, label, scan, rulings), free_student(row, number, roster, rulings))
  }

  if malformed is some(problem) { fail problem }
  rulings
}

// The row has just the cells that its decision calls for, so they say all that it means.
fn check_cells(row: Record, word: Str, label: Str, number: Str) {
  kind = Kind.all.first_where(each => each.word == word.lower_ascii())
    else fail row.problem("expected the decision to be match, set aside or absent")
  if kind.has_sheet == label.is_empty() {
    fail row.problem("\"{kind.word}\" {if kind.has_sheet { "needs a" } else { "takes no" }} sheet")
  }

  if kind.has_number == number.is_empty() {
    fail row.problem(
      "\"{kind.word}\" {if kind.has_number { "needs a" } else { "takes no" }} number"
    )
  }
}

fn open_sheet(row: Record, label: Str, scan: Scan, rulings: Rulings) -> Size? {
  if label.is_empty() { return none }
  sheet = scan.sheets.find_where(each => each.label == label)
    else fail row.problem("the sheet {label} isn't in the scan")
  if rulings.sheets[sheet] is :given(_) { fail row.problem("the sheet {label} is listed twice") }
  sheet
}

fn free_student(row: Record, number: Str, roster: Roster, rulings: Rulings) -> Size? {
  if number.is_empty() { return none }
  student = roster.students.find_where(each => each.number == number)
    else fail row.problem("the number {number} isn't on the roster")
  if rulings.is_decided[student] { fail row.problem("the number {number} is listed twice") }
  student
}
