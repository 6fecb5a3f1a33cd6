// Writes CSV that a spreadsheet can open safely, and that still joins with other files.
import csv

// The text is made of lines in which a spreadsheet would find no formula, whatever its separator.
pub spec fn has_no_formula(text: Str) -> Bool {
  any lines: [Text] { are_safe_lines(text, lines) }
}

spec fn are_safe_lines(text: Str, lines: [Text]) -> Bool {
  text == lines.join("")
    and every line in lines { csv.is_formula_free(line) and line.ends_with("\n") }
}

// The library's writer puts a ' before a formula. It also doubles the ' of a cell such as '0012,
// to tell it from 0012 in a column of codes. So that cell is passed as just such a code, and the
// writer puts the one ' back.
pub fn write(rows: [List<Text>]) -> Text {
  proved require every row in rows { row.size > 0 }
  claim has_no_formula(result)

  // A CSV reader gets just these rows back, whatever is in their cells, but for ' marks.
  claim csv.is_written_table(result, rows.map(row => unmarked(row)), ',', true)

  spec passed = rows.map(row => unmarked(row))
  spec var lines = List<Text>()
  var text = ""
  for at, row in rows {
    invariant lines.size == at and are_safe_lines(text, lines)
    invariant every line in lines { line.size <= text.size }

    // Each row has a writer of its own, but their lines make up one table.
    invariant csv.is_written_table(text, passed[..at], ',', true)

    formats = row.map(cell => if is_marked_code(cell) { csv.ColumnFormat.codes } else { :general })
    var out = csv.Writer.for_people(',', formats, line_ending: :lf)
    out.write_row(unmarked(row))
    line = out.take_text()
    spec before = text
    text.add(line)
    spec lines = lines + [line]
    proof csv.written_table_grows(text, before, passed, at, out)
  }

  text
}

// The cells as they're passed to the writer, each with one ' less at most.
pub fn unmarked(row: [Text]) -> List<Text> {
  claim result.size == row.size
  claim every at, cell in row { result[at] == cell or "'{result[at]}" == cell }

  row.map(cell => if is_marked_code(cell) { Text(cell[1..]) } else { cell })
}

// The cell is what the writer makes of a code, and what follows its ' marks is no formula.
fn is_marked_code(cell: Str) -> Bool {
  claim if result { cell.starts_with("'") }

  code = cell.strip_prefix("'") else return false
  gets_mark(code, :codes) and not gets_mark(code[leading_marks(code)..], :general)
}

// The library doesn't give out its rules, so this tries them.
fn gets_mark(cell: Str, format: csv.ColumnFormat) -> Bool {
  var out = csv.Writer.for_people(',', [format])
  out.write_row([cell])
  rows = csv.rows(out.take_text(), ',') catch _ { panic("the writer writes valid CSV") }
  leading_marks(rows[0][0]) > leading_marks(cell)
}

fn leading_marks(cell: Str) -> Size { cell.skip(0, "'") }
