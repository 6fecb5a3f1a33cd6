// The scanner's file, which has a row for each sheet.
import ./bubbles { Column, Darkness }
import ./records { Record }

pub type Label = Text where it.size > 0

// All that's known of a sheet. It has no score, so a score can't influence a match.
pub data Sheet { label: Label, name: Text, room: Text, columns: List<Column> }

pub type Scan { pub readonly sheets: List<Sheet> }
  // No sheet is listed twice, or it could go to two students.
  claim @sheets.all_distinct(sheet => sheet.label)

// `width` is how many digits the roster's numbers have.
pub fn parse(text: Str, width: Size) -> Scan {
  file = records.parse(text)
  if file.has_column(digit_heading(width)) {
    fail file.header.problem(
      "there's a column called {digit_heading(width)}, but the roster's numbers end at digit {width}"
    )
  }

  var headings: List<Text> = ["sheet", "name", "room"]
  for column in 0..width { headings.push(digit_heading(column)) }

  var sheets = List<Sheet>()
  for row in file.select(headings, optional: ["room"]) {
    sheet = parse_sheet(row)
    if sheets.any(earlier => earlier.label == sheet.label) {
      fail row.problem("the sheet {sheet.label} is listed twice")
    }

    sheets.push(sheet)
  }

  Scan { sheets }
}

fn digit_heading(column: Size) -> Text { "digit{column + 1}" }

fn parse_sheet(row: Record) -> Sheet {
  [written, name, room, ..] = row.cells else panic("these columns were selected")
  label = Label.of(written) else fail row.problem("the sheet has no label")
  var columns = List<Column>()
  for at, cell in row.cells[3..] {
    column = parse_column(cell) else fail row.problem(
      "{digit_heading(at)} needs ten whole numbers from 0 to 100, with spaces between"
    )
    columns.push(column)
  }

  Sheet { label, name, room, columns }
}

fn parse_column(cell: Str) -> Column? {
  words = cell.words().list()
  if words.size != 10 { return none }
  var readings: [Darkness; 10] = [0; 10]
  for digit, word in words { readings[digit] = try Darkness.of(try word.to_int()) }
  Column(readings)
}
