// Reads the named columns of a CSV file. All others, such as test scores, are dropped here.
import csv
import unicode

// A mistake in an input file.
pub data Problem { line: Size, message: Text }

// `cells` has one cell for each column that was asked for.
pub data Record { line: Size, cells: List<Text> }

pub type Table { pub readonly header: Record, rows: List<Record> }

// Rows of empty cells, which spreadsheets leave at the end of a file, are skipped.
pub fn parse(text: Str) -> Table {
  var reader = csv.reader(text, ','), rows = List<Record>()
  while (reader.next() catch e { fail Problem { line: e.line, message: "{e.kind.message()}" } }) {
    cells = reader.row.map(cell => Text(unicode.trim(cell)))
    if cells.any(cell => not cell.is_empty()) { rows.push(Record { line: reader.line, cells }) }
  }

  if rows.is_empty() { fail Problem { line: 1, message: "the file is empty" } }
  first = rows.remove(0)
  for row in rows {
    if row.cells.size != first.cells.size {
      fail row.problem(
        "expected {first.cells.size} cells, as in the header, but found {row.cells.size}"
      )
    }
  }

  Table { header: Record { ..first, cells: first.cells.map(cell => cell.lower_ascii()) }, rows }
}

pub fn Record.problem(self, message: Str) -> Problem { Problem { line: @line, message } }

pub fn Table.has_column(self, name: Str) -> Bool { @header.cells.has(name) }

// Returns the rows with just these columns. An optional one that's missing has empty cells.
pub fn Table.select(self, names: [Text], optional: [Text]) -> List<Record> {
  for name in names {
    count = @header.cells.count(heading => heading == name)
    if count > 1 { fail @header.problem("there are two columns called {name}") }
    if count == 0 and not optional.has(name) {
      fail @header.problem("there's no column called {name}")
    }
  }

  @rows.map(row => Record { line: row.line, cells: pick(@header.cells, row.cells, names) })
}

fn pick(headings: [Text], cells: [Text], names: [Text]) -> List<Text> {
  require cells.size == headings.size

  // Nothing from any other column gets through.
  claim result.size == names.size
  claim every at, cell in result {
    cell.is_empty()
      or any column, heading in headings { heading == names[at] and cells[column] == cell }
  }

  names.map(name => if headings.find(name) is some(column) { cells[column] } else { "" })
}
