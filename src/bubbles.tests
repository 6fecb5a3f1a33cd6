fn column_with(marks: [(Digit, Darkness)], paper: Darkness = 4) -> Column {
  var readings: [Darkness; 10] = [paper; 10]
  for (digit, darkness) in marks { readings[digit] = darkness }
  Column(readings)
}

test "a clean mark fits its own digit and no other" {
  column = column_with([(3, 90)])
  expect (column.symbol(), column.penalty(3), column.slip(3)) == ("3", 0, none)
  expect (column.penalty(4), column.slip(4)) == (30, :wrong_digit)
}

test "a blank column fits all digits alike, on white, gray or struck-out paper" {
  column = column_with([], paper: each(Darkness(0), 40, 100))
  digit = each(0..10)
  expect column.is_unmarked()
  expect (column.symbol(), column.penalty(digit), column.slip(digit)) == ("_", 18, :blank)
}

test "a mark is read on any paper that's less than half black" {
  expect column_with([(3, 90)], paper: Darkness(each(0..50))).symbol() == "3"
}

test "a double mark fits both of its digits better than the rest" {
  column = column_with([(3, 90), (8, 90)])
  expect (column.symbol(), column.slip(3), column.slip(8)) == ("*", :double_mark, :double_mark)
  expect (column.penalty(3), column.penalty(8), column.penalty(5)) == (20, 20, 30)
}

test "an erasure loses to the darker mark, but fits better than an untouched bubble" {
  column = column_with([(3, 90), (8, 45)])
  expect (column.symbol(), column.slip(3)) == ("3", none)
  expect column.penalty(3) < column.penalty(8) < column.penalty(5)
}

test "a faint mark still favors its digit" {
  column = column_with([(3, 33)])
  expect (column.symbol(), column.slip(3), column.slip(4)) == ("_", :faint, :blank)
  expect column.penalty(3) < column.penalty(4)
}

test "a bubble is called marked from half strength up" {
  expect column_with([(3, 38)]).symbol() == "_" and column_with([(3, 39)]).symbol() == "3"
}

test "a darker bubble never fits worse than a lighter one" (
  readings: [Darkness; 10],
  a: Digit,
  b: Digit,
) {
  column = Column(readings)
  if readings[a] >= readings[b] { expect column.penalty(a) <= column.penalty(b) }
}
