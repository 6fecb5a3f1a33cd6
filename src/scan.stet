// The scanner's file, which has a row for each sheet.
import ./bubbles { Column, Darkness }
import ./records { Record, Table }

pub type Label = Text where it.size > 0

// All that's known of a sheet. It has no score, so a score can't influence a match.
pub data Sheet { label: Label, name: Text, room: Text, columns: List<Column> }

pub type Scan { pub readonly sheets: List<Sheet> }
  // No sheet is listed twice, or it could go to two students.
  claim @sheets.all_distinct(sheet => sheet.label)

// The sheet is made from these cells of this row, and from no others.
pub spec fn Sheet.is_from(self, file: Table, row: Int, width: Size) -> Bool {
  @label == file.cell(row, "sheet")
    and @name == file.cell(row, "name")
    and @room == file.cell(row, "room")
    and @columns.size == width
    and every at, column in @columns { is_read_from(column, file.cell(row, "digit{at + 1}")) }
}

// The cell has a darkness for each of the bubbles 0 to 9, in that order.
spec fn is_read_from(column: Column, cell: [u8]) -> Bool {
  words = cell.word_list()
  words.size == 10 and any readings: [Darkness; 10] {
    column == Column(readings)
      and every digit in 0..10 { parsed_int(words[digit]) == readings[digit] }
  }
}

// `width` is how many digits the roster's numbers have.
pub fn parse(text: Str, width: Size) -> Scan {
  claim if succeeds and records.parse(text) returns file {
    result.sheets.size == file.rows.size
      and every at, sheet in result.sheets { sheet.is_from(file, at, width) }
  }

  file = records.parse(text)
  var headings: List<Text> = ["sheet", "name", "room"]
  for column in 0..width {
    invariant headings.size == 3 + column
    invariant every at in 0..column { headings[3 + at] == "digit{at + 1}" }

    headings.push(digit_heading(column))
  }

  for heading in file.header.cells {
    if is_digit_heading(heading) and not headings.has(heading) {
      fail file.header.problem(
        "there's a column called {heading}, but the roster's numbers begin at digit 1 and end at digit {width}"
      )
    }
  }

  var sheets = List<Sheet>()
  for row in file.select(headings, optional: ["room"]) {
    sheet = parse_sheet(row)
    if sheets.any(earlier => earlier.label == sheet.label) {
      fail row.problem("the sheet {sheet.label} is listed twice")
    }

    sheets.push(sheet)
  }

  Scan { sheets }
}

fn digit_heading(column: Size) -> Text { "digit{column + 1}" }

fn is_digit_heading(heading: Str) -> Bool {
  heading.strip_prefix("digit") is some(number) and number.parse_digits(10) is not none
}

fn parse_sheet(row: Record) -> Sheet {
  claim if succeeds {
    row.cells.size == 3 + result.columns.size
      and result.label == row.cells[0]
      and result.name == row.cells[1]
      and result.room == row.cells[2]
      and every at, column in result.columns { is_read_from(column, row.cells[3 + at]) }
  }

  [written, name, room, ..] = row.cells else panic("these columns were selected")
  label = Label.of(written) else fail row.problem("the sheet has no label")
  var columns = List<Column>()
  for at, cell in row.cells[3..] {
    column = parse_column(cell) else fail row.problem(
      "{digit_heading(at)} needs ten whole numbers from 0 to 100, with spaces between"
    )
    columns.push(column)
  }

  Sheet { label, name, room, columns }
}

fn parse_column(cell: Str) -> Column? {
  claim if result is some(column) { is_read_from(column, cell) }

  words = cell.words().list()
  if words.size != 10 { return none }
  var readings: [Darkness; 10] = [0; 10]
  for digit, word in words { readings[digit] = try Darkness.of(try word.to_int()) }
  Column(readings)
}

// Two files give the same sheets if they have the same labels, names, rooms and bubbles. So it
// makes no difference what scores they have, in what columns, or whether they have any.
pub proof fn scores_are_ignored(text: Str, other_text: Str, width: Size) {
  claim if records.parse(text) returns file
      and records.parse(other_text) returns other_file
      and agree_but_for_scores(file, other_file, width)
      and parse(text, width) returns scan
      and parse(other_text, width) returns other_scan {
    scan.sheets == other_scan.sheets
  }

  if records.parse(text) returns file
      and records.parse(other_text) returns other_file
      and agree_but_for_scores(file, other_file, width)
      and parse(text, width) returns scan
      and parse(other_text, width) returns other_scan {
    prove every row, sheet in scan.sheets { sheet == other_scan.sheets[row] } by {
      prove sheet.is_from(file, row, width)
        and other_scan.sheets[row].is_from(other_file, row, width)
      prove every at, column in sheet.columns { column == other_scan.sheets[row].columns[at] } by {
        cell_decides_column(
          column,
          other_scan.sheets[row].columns[at],
          file.cell(row, "digit{at + 1}"),
        )
      }
    }
  }
}

spec fn agree_but_for_scores(file: Table, other: Table, width: Size) -> Bool {
  file.rows.size == other.rows.size and every row in 0..file.rows.size {
    file.cell(row, "sheet") == other.cell(row, "sheet")
      and file.cell(row, "name") == other.cell(row, "name")
      and file.cell(row, "room") == other.cell(row, "room")
      and every at in 0..width {
        file.cell(row, "digit{at + 1}") == other.cell(row, "digit{at + 1}")
      }
  }
}

proof fn cell_decides_column(column: Column, other: Column, cell: [u8]) {
  require is_read_from(column, cell), is_read_from(other, cell)
  claim column == other
}
