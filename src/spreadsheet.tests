test "a formula needs a mark, however many it has, and no other cell does" {
  marks = each("", "'", "''")
  for text in ["=A1", "@A1", "+A1", "-x", "＝A1", "\t1", "\n1", "sep=;", "SEP=;"] {
    expect needs_mark("{marks}{text}")
  }

  for text in ["", "0012", "p1", "true", "t Hart", "-1", "-£5", "+1 (555) 0100", " =A1", "a,=b"] {
    expect not needs_mark("{marks}{text}")
  }
}

// It's the library's writer that adds the marks, so this shows that it follows the rule.
test "a cell is printed with a ' in front just if it needs one" {
  signs: List<Text> = ["=", "@", "+", "-", "＝", "＠", "＋", "－", "\t", "\n", "\r", "sep="]
  pieces = signs + ["", "'", "0", "1", "e", "true", "£", " ", "(", ",", "\""]
  start = each("", "'", "''") + each(pieces)
  cells = pieces.flat_map(second => pieces.map(third => start + second + third))
  for at, row in csv.rows(write(cells.map(cell => ["x", cell])), ',') {
    expect leading_marks(row[1]) == leading_marks(cells[at]) + Int(needs_mark(cells[at]))
  }
}
