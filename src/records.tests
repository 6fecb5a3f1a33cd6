import ./samples { problem_in }

const stray_quote = "a stray quote may be hiding rows in a cell of several lines"

type Width = Int where 2 <= it <= 6
type Line = Int where 0 <= it <= 3

// Any cell of the first four lines, even a heading, may open a quote, and any may close it.
test "two stray quotes never hide a line" (width: Width, opens: (Line, u8), closes: (Line, u8)) {
  filler = each("x", "")
  var lines = List.filled_by(5, at => {
    List.filled_by(width, column => if column == 0 { "line {at}" } else { Text(filler) })
  })

  lines[opens.0][Int(opens.1) % width].insert(0, "\"")
  lines[closes.0][Int(closes.1) % width].add("\"")
  file = parse(lines.map(cells => cells.join(",")).join(each("\n", "\r\n"))) catch _ { return }
  expect file.rows.map(row => row.line) == [2, 3, 4, 5]
}

test "a cell is refused just if it has a line break and as many commas as the header" {
  line_break = each("", "\n", "\r\n", "\r")
  commas = ",".repeat(each(0..5))
  cell = each("{line_break}{commas}", "{commas}{line_break}", "a{line_break}{commas}b")
  is_refused = line_break != "" and commas.size >= 3

  // A comma within a heading doesn't separate two cells.
  expect problem_in(parse, "a,b,c,\"d,e\"\n1,2,3,\"\n\"\n\n1,\"\n\",3,\"{cell}\"\n")
    == if is_refused { "5: {stray_quote}" } else { "none" }
  expect problem_in(parse, "\n,,\na,b,c,\"{cell}\"\n1,2,3,4\n")
    == if is_refused { "3: {stray_quote}" } else { "none" }
}

test "a stray quote is named even if it leaves its row with too few cells" {
  expect problem_in(parse, "a,b,c\n\"1,2,3\n4,5,6\"\n") == "2: {stray_quote}"
}

test "of a short row and a stray quote, the one that comes first is named" {
  expect problem_in(parse, "a,b\n1\n2,\"\n3,\"\n")
    == "2: expected 2 cells, as in the header, but found 1"
  expect problem_in(parse, "a,b\n2,\"\n3,\"\n1\n") == "2: {stray_quote}"
}

// The lines of the rows that are returned, and the problem that's named after them.
fn read_until_malformed(text: Str) -> Text {
  (file, malformed) = parse_until_malformed(text) catch problem {
    return "no table, {problem.line}: {problem.message}"
  }

  named = if malformed is some(problem) { "{problem.line}: {problem.message}" } else { "none" }
  "{file.rows.map(row => row.line)}, {named}"
}

const unclosed = "a quote isn't closed"

test "invalid CSV is named before a malformed row above it, unless the first line is wanted" {
  short_row = "a,b\n1,2\n3\n4,5\n6,\"7"
  expect problem_in(parse, short_row) == "5: {unclosed}"
  expect read_until_malformed(short_row)
    == "[2], 3: expected 2 cells, as in the header, but found 1"

  bad_header = "a,\"\n,\"\n1,\"2"
  expect problem_in(parse, bad_header) == "3: {unclosed}"
  expect read_until_malformed(bad_header) == "no table, 1: {stray_quote}"
}

test "a file with no header is called empty only if it's valid CSV" {
  blanks = each("", " ,\n", "\"\n\"\n")
  expect problem_in(parse, blanks) == "1: the file is empty"
  expect read_until_malformed(blanks) == "no table, 1: the file is empty"

  line = blanks.count("\n") + 1
  expect problem_in(parse, "{blanks}\"a") == "{line}: {unclosed}"
  expect read_until_malformed("{blanks}\"a") == "no table, {line}: {unclosed}"
}

test "an empty row may have any number of cells, but is judged for hiding rows before it's trimmed" {
  expect read_until_malformed("a,b\n \n,\u{a0},\n1,2") == "[4], none"
  expect read_until_malformed("a\n1\n\"\n\"\n2") == "[2], 3: {stray_quote}"
  expect read_until_malformed("\"\n\"\na\n1") == "no table, 1: {stray_quote}"
}
