fn problem_in(text: Str) -> Problem? {
  _ = parse(text) catch problem { return problem }
  none
}

type Width = Int where 2 <= it <= 6
type Line = Int where 0 <= it <= 3

// Any cell of the first four lines, even a heading, may open a quote, and any may close it.
test "two stray quotes never hide a line" (width: Width, opens: (Line, u8), closes: (Line, u8)) {
  filler = each("x", "")
  var lines = List.filled_by(5, at => {
    List.filled_by(width, column => if column == 0 { "line {at}" } else { Text(filler) })
  })

  lines[opens.0][Int(opens.1) % width].insert(0, "\"")
  lines[closes.0][Int(closes.1) % width].add("\"")
  file = parse(lines.map(cells => cells.join(",")).join(each("\n", "\r\n"))) catch _ { return }
  expect file.rows.map(row => row.line) == [2, 3, 4, 5]
}
