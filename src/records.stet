// Reads the named columns of a CSV file. All others, such as test scores, are dropped here.
import csv
import unicode

// A mistake in an input file.
pub data Problem { line: Size, message: Text }

// `cells` has one cell for each column that was asked for.
pub data Record { line: Size, cells: List<Text> }

pub type Table { pub readonly header: Record, pub readonly rows: List<Record> }
  claim every row in @rows { row.cells.size == @header.cells.size }

// What this row has under this heading, or nothing if there's no such column.
pub spec fn Table.cell(self, row: Int, heading: [u8]) -> Str {
  column = @header.cells.find_where(each => each.bytes == heading) else return ""
  if 0 <= row < @rows.size and column < @rows[row].cells.size {
    @rows[row].cells[column]
  } else {
    ""
  }
}

spec fn filled_rows(written: [Record]) -> [Record] {
  written.map(row => trimmed(row)).filter(row => any cell in row.cells { cell != "" })
}

// Rows of empty cells, which spreadsheets leave at the end of a file, are skipped. Invalid CSV is
// named before a malformed row, even one on an earlier line.
pub fn parse(text: Str) -> Table {
  // No other row is lost, and each cell stays in its column.
  claim if succeeds and read_rows(text) returns (written, broken) {
    filled = filled_rows(written)
    broken is none
      and filled.size > 0
      and result.rows == filled[1..]
      and result.header.cells == filled[0].cells.map(cell => cell.lower_ascii())
  }

  // Nor is one hidden in a cell, where it would bring a line break and all of a row's commas.
  claim if succeeds and read_rows(text) returns (written, _) {
    every row in written {
      every cell in row.cells {
        if cell.has('\n') or cell.has('\r') {
          cell.bytes.count(byte => byte == ',') + 1 < result.header.cells.size
        }
      }
    }
  }

  (written, broken) = read_rows(text)
  (rows, malformed) = rows_until_malformed(written)
  if (broken else malformed) is some(problem) { fail problem }
  tabulate(rows)
}

// Returns the table above the first line at fault, and what's wrong with that line if there is one.
// So the caller can look for a mistake of its own on an earlier line.
pub fn parse_until_malformed(text: Str) -> (Table, Problem?) {
  claim if succeeds and result.1 is none { parse(text) returns file and file == result.0 }

  (written, broken) = read_rows(text)
  (rows, malformed) = rows_until_malformed(written)
  first = malformed else broken  // Only rows above the invalid CSV were read.
  if rows.is_empty() and first is some(problem) { fail problem }
  (tabulate(rows), first)
}

// Returns the header and the filled rows, trimmed, as far as the first row that's at fault, and
// what's wrong with that one.
fn rows_until_malformed(written: [Record]) -> (List<Record>, Problem?) {
  claim every row in result.0 { row.cells.size == result.0[0].cells.size }
  claim if result.1 is none { result.0 == filled_rows(written) }
  claim if result.1 is none and result.0.size > 0 {
    every row in written { fault_in(row, result.0[0].cells.size) is none }
  }

  header = written.first_where(row => is_filled(row)) else return ([], none)
  var rows = List<Record>()
  for at, row in written {
    invariant rows == filled_rows(written[..at])
    invariant every kept in rows { kept.cells.size == header.cells.size }

    if fault_in(row, header.cells.size) is some(problem) { return (rows, problem) }
    if is_filled(row) { rows.push(trimmed(row)) }
  }

  (rows, none)
}

fn fault_in(row: Record, column_count: Size) -> Problem? {
  if row.cells.any(cell => may_hide_rows(cell, column_count)) {
    row.problem("a stray quote may be hiding rows in a cell of several lines")
  } else if row.cells.size != column_count and is_filled(row) {
    row.problem("expected {column_count} cells, as in the header, but found {row.cells.size}")
  } else {
    none
  }
}

// Two stray quotes in one column make a single cell of all that's between them, and leave the row
// with the right number of cells. Trimming could drop the line break, so this needs the whole cell.
fn may_hide_rows(cell: Str, column_count: Size) -> Bool {
  (cell.has('\n') or cell.has('\r')) and cell.bytes.count(byte => byte == ',') >= column_count - 1
}

fn trimmed(row: Record) -> Record {
  claim result.cells.size == row.cells.size
  claim every column, cell in row.cells { result.cells[column] == unicode.trim(cell) }

  Record { ..row, cells: row.cells.map(cell => Text(unicode.trim(cell))) }
}

fn is_filled(row: Record) -> Bool {
  claim result == any cell in row.cells { unicode.trim(cell) != "" }

  row.cells.any(cell => not unicode.trim(cell).is_empty())
}

fn tabulate(take rows: List<Record>) -> Table {
  proved require every row in rows { row.cells.size == rows[0].cells.size }

  if rows.is_empty() { fail Problem { line: 1, message: "the file is empty" } }
  first = rows.remove(0)
  Table { header: Record { ..first, cells: first.cells.map(cell => cell.lower_ascii()) }, rows }
}

// Reads as far as the text is valid CSV, and says what stopped it.
fn read_rows(text: Str) -> (List<Record>, Problem?) {
  claim if result.1 is none {
    csv.has_same_cells(
      result.0.map(row => row.cells),
      csv.table_of(csv.without_bom(text, true), ','),
    )
  }

  spec whole = csv.table_of(csv.without_bom(text, true), ',')
  var reader = csv.reader(text, ','), rows = List<Record>()
  while (reader.next() catch e {
    return (rows, Problem { line: e.line, message: "{e.kind.message()}" })
  }) {
    invariant rows.size <= whole.size
      and csv.has_same_cells(rows.map(row => row.cells), whole[..rows.size])
    invariant whole[rows.size..] == csv.table_of(reader.remaining(), ',')

    rows.push(Record { line: reader.line, cells: reader.row })
  }

  (rows, none)
}

pub fn Record.problem(self, message: Str) -> Problem { Problem { line: @line, message } }

// Returns the rows with just these columns. An optional one that's missing has empty cells.
pub fn Table.select(self, names: [Text], optional: [Text]) -> List<Record> {
  claim if succeeds {
    result.size == @rows.size and every at, row in result {
      row.cells.size == names.size
        and every column, name in names { row.cells[column] == @cell(at, name) }
    }
  }

  for name in names {
    count = @header.cells.count(heading => heading == name)
    if count > 1 { fail @header.problem("there are two columns called {name}") }
    if count == 0 and not optional.has(name) {
      fail @header.problem("there's no column called {name}")
    }
  }

  @rows.map(row => Record { line: row.line, cells: pick(@header.cells, row.cells, names) })
}

fn pick(headings: [Text], cells: [Text], names: [Text]) -> List<Text> {
  require cells.size == headings.size

  // Nothing from any other column gets through.
  claim result.size == names.size
  claim every at, cell in result {
    cell.is_empty()
      or any column, heading in headings { heading == names[at] and cells[column] == cell }
  }

  names.map(name => if headings.find(name) is some(column) { cells[column] } else { "" })
}
