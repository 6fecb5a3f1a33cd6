// Writes CSV that a spreadsheet can open safely, and that still joins with other files.
import csv

// Which cells get a ' in front: a formula such as =A1, and also '=A1, to keep the two apart. Any
// other cell keeps its beginning, as '0012 and -1 do. The library's writer also marks a formula
// that's further on in a cell, as in a,'=b.
fn needs_mark(cell: Str) -> Bool {
  text = cell[leading_marks(cell)..]
  first = text.chars.first() else return false
  match first {
    '=' | '@' | '＝' | '＠' | '＋' | '－' | '\t' | '\n' | '\r' => true
    '+' | '-' => not is_signed_number(text)
    else => text.starts_with_no_case_ascii("sep=")  // This could change the separator.
  }
}

// Such as -1, -£5 or +1 (555) 0100. The library knows the many forms, and after a comma it takes a
// ' for one of its own marks only if what follows is none of them.
fn is_signed_number(text: Str) -> Bool { csv.unescape_formula(",'{text}").starts_with(",'") }

fn leading_marks(cell: Str) -> Size { cell.skip(0, "'") }

// The text is made of lines in which a spreadsheet would find no formula, whatever its separator.
pub spec fn has_no_formula(text: Str) -> Bool {
  any lines: [Text] { are_safe_lines(text, lines) }
}

spec fn are_safe_lines(text: Str, lines: [Text]) -> Bool {
  text == lines.join("")
    and every line in lines { csv.is_formula_free(line) and line.ends_with("\n") }
}

// A CSV reader gets just these rows back, whatever is in their cells, if it takes off the marks as
// `csv.unescape_formula` does. But that may cost a cell that needed no mark a ' of its own.
pub spec fn reads_back_as(text: Str, rows: [List<Text>]) -> Bool {
  any found: [List<Text>] {
    csv.is_written_table(text, found, ',', true) and are_alike(found, rows)
  }
}

spec fn are_alike(found: [List<Text>], rows: [List<Text>]) -> Bool {
  found.size == rows.size and every at, row in rows {
    found[at].size == row.size and every column, cell in row {
      found[at][column] == cell or ("'{found[at][column]}" == cell and not needs_mark(cell))
    }
  }
}

pub fn write(rows: [List<Text>]) -> Text {
  proved require every row in rows { row.size > 0 }
  claim has_no_formula(result)
  claim reads_back_as(result, rows)

  spec values = rows.map(row => values_of(row))
  spec var lines = List<Text>()
  var text = ""
  for at, row in rows {
    invariant lines.size == at and are_safe_lines(text, lines)
    invariant every line in lines { line.size <= text.size }

    // Each row has a writer of its own, but their lines make up one table.
    invariant csv.is_written_table(text, values[..at], ',', true)

    formats = row.map(cell => if code_in(cell) is none { csv.ColumnFormat.general } else { :codes })
    var out = csv.Writer.for_people(',', formats, line_ending: :lf)
    out.write_row(values_of(row))
    line = out.take_text()
    spec before = text
    text.add(line)
    spec lines = lines + [line]
    proof csv.written_table_grows(text, before, values, at, out)
  }

  prove are_alike(values, rows)
  text
}

// The writer follows `needs_mark` but for one kind of cell. '0012 is how it writes the code 0012,
// so it would print that text as ''0012. Returns the code that such a cell stands for.
fn code_in(cell: Str) -> Str? {
  claim if result is some(code) { "'{code}" == cell and not needs_mark(cell) }

  code = try cell.strip_prefix("'")
  if needs_mark(cell) { return none }
  if leading_marks(csv.unescape_formula(cell)) < leading_marks(cell) { code } else { none }
}

fn values_of(row: [Text]) -> List<Text> { row.map(cell => Text(code_in(cell) else cell)) }
