// Builds test data from short descriptions.
import ./brute_force { Row }
import ./bubbles { Column, Darkness, Digit }
import ./candidates { Margin }
import ./decisions { Decisions }
import ./matching { Findings }
import ./records { Problem }
import ./roster { Student }
import ./scan

pub fn digits(number: Str) -> List<Digit> { number.bytes.map(byte => Digit(byte - '0')) }

// Each character is a column: a digit is a clean mark, _ is a blank, and * marks both 1 and 2.
pub fn readings(marks: Str) -> List<[Darkness; 10]> {
  marks.bytes.map(mark => {
    var column: [Darkness; 10] = [4; 10]
    match mark {
      '_' => {}
      '*' => for digit in [1, 2] { column[digit] = 90 }
      else => column[mark - '0'] = 90
    }

    column
  })
}

pub fn columns(marks: Str) -> List<Column> { readings(marks).map(column => Column(column)) }

// A scanner's file. Each line of the description is "label,marks,name,room", with six marks.
pub fn scan_csv(lines: [Text]) -> Text {
  var text = "sheet,name,room,digit1,digit2,digit3,digit4,digit5,digit6\n"
  for line in lines {
    parts = line.split(',').list()
    [marks, name, room] = parts.last_items(3) else panic("a line has four parts")
    label = parts[..parts.size - 3].join(",")  // A quoted label may have commas.
    cells = readings(marks).map(column => column[..].map(darkness => "{darkness}").join(" "))
    text.add("{label},{name},{room},{cells.join(",")}\n")
  }

  text
}

// The line and the message with which the text is refused.
pub fn problem_in<T>(parse: fn(Str) -> T fails Problem, text: Str) -> Text {
  _ = parse(text) catch problem { return "{problem.line}: {problem.message}" }
  "none"
}

// Ann's and Bo's numbers are one swap apart, and Cy's and Di's differ in one digit.
pub const roster_csv = """
  number,name,room
  305179,Ann Lee,101
  301579,Bo Okafor,101
  846201,Cy Novak,102
  846202,Di Haddad,102
  729438,Eve Tanaka,102
  """

// Sheets that compete for the same few students, so that ties are common.
pub table Written | text: Str {
  ann             | "305179,ANN LEE,101"
  bo_or_ann       | "301579,,101"
  bo              | "301579,BO OKAFOR,"
  cy_or_di        | "84620_,,102"
  cy              | "846201,,"
  empty           | "______,,"
}

// The rooms of the roster, one that it lacks, and two readings that are no room.
pub table Seat | room: Str {
  first        | "101"
  second       | "102"
  other        | "204"
  blank        | ""
  unread       | "10?"
}

// The sheets are labeled p0, p1 and so on, and have these rooms in place of their own.
pub fn seated(sheets: [(Written, Seat)]) -> List<Text> {
  List.filled_by(sheets.size, at => {
    (written, seat) = sheets[at]
    "p{at},{written.text.cut_last(',').0},{seat.room}"
  })
}

// The promises about conflicts, empty sheets and faint marks hold from this margin up, so it's the
// hardest test of them. A test that doesn't depend on the margin leaves it at the default.
pub const least_safe_margin: Margin = 20

pub fn findings(lines: [Text], margin: Margin = matching.default_margin) -> Findings {
  from_files(roster_csv, scan_csv(lines), margin)
}

// Matches the texts of a roster and a scan, with nothing decided by hand.
pub fn from_files(
  roster_text: Str,
  scan_text: Str,
  margin: Margin = matching.default_margin,
) -> Findings {
  class_list = roster.parse(roster_text)
  sheets = scan.parse(scan_text, class_list.width)
  decided = Decisions(sheets.sheets.size, class_list.students.size)
  matching.match_sheets(class_list, sheets, decided, margin)
}

// Each row is "decision,sheet,number".
pub fn decided(lines: [Text], rows: [Text], margin: Margin = matching.default_margin) -> Findings {
  class_list = roster.parse(roster_csv)
  sheets = scan.parse(scan_csv(lines), 6)
  decided = decisions.parse("decision,sheet,number\n{rows.join("\n")}", class_list, sheets)
  matching.match_sheets(class_list, sheets, decided, margin)
}

// The sheets are labeled p0, p1 and so on.
pub fn decision_line(row: Row, students: [Student]) -> Text {
  number = if row.student is some(student) { students[student].number[..] } else { "" }
  sheet = row.sheet else return "absent,,{number}"
  "{if row.student is none { "set aside" } else { "match" }},p{sheet},{number}"
}
