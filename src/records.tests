import ./samples { problem_in }

const stray_quote = "a stray quote may be hiding rows in a cell of several lines"

type Width = Int where 2 <= it <= 6
type Line = Int where 0 <= it <= 3

// Any cell of the first four lines, even a heading, may open a quote, and any may close it.
test "two stray quotes never hide a line" (width: Width, opens: (Line, u8), closes: (Line, u8)) {
  filler = each("x", "")
  var lines = List.filled_by(5, at => {
    List.filled_by(width, column => if column == 0 { "line {at}" } else { Text(filler) })
  })

  lines[opens.0][Int(opens.1) % width].insert(0, "\"")
  lines[closes.0][Int(closes.1) % width].add("\"")
  file = parse(lines.map(cells => cells.join(",")).join(each("\n", "\r\n"))) catch _ { return }
  expect file.rows.map(row => row.line) == [2, 3, 4, 5]
}

test "a cell is refused just if it has a line break and as many commas as the header" {
  line_break = each("", "\n", "\r\n", "\r")
  commas = ",".repeat(each(0..5))
  cell = each("{line_break}{commas}", "{commas}{line_break}", "a{line_break}{commas}b")
  is_refused = line_break != "" and commas.size >= 3

  // A comma within a heading doesn't separate two cells.
  expect problem_in(parse, "a,b,c,\"d,e\"\n1,2,3,\"\n\"\n\n1,\"\n\",3,\"{cell}\"\n")
    == if is_refused { "5: {stray_quote}" } else { "none" }
  expect problem_in(parse, "\n,,\na,b,c,\"{cell}\"\n1,2,3,4\n")
    == if is_refused { "3: {stray_quote}" } else { "none" }
}

test "a stray quote is named even if it leaves its row with too few cells" {
  expect problem_in(parse, "a,b,c\n\"1,2,3\n4,5,6\"\n") == "2: {stray_quote}"
}

test "of a short row and a stray quote, the one that comes first is named" {
  expect problem_in(parse, "a,b\n1\n2,\"\n3,\"\n")
    == "2: expected 2 cells, as in the header, but found 1"
  expect problem_in(parse, "a,b\n2,\"\n3,\"\n1\n") == "2: {stray_quote}"
}
