import ./samples { problem_in }

const seven = "3 4 2 5 3 4 6 91 3 2"

fn read(text: Str) -> Scan { parse(text, 1) }

test "a sheet is read without its score" {
  [sheet] =
    read("score,sheet,digit1,name,room\n88,p1,{seven},A?N,B2").sheets else panic("there's one")
  expect (sheet.label, sheet.name, sheet.room) == ("p1", "A?N", "B2")
  expect sheet.columns.map(column => column.symbol()) == ["7"]
}

test "a scan may have no sheets" { expect read("sheet,name,digit1\n").sheets.is_empty() }

test "a mistake is reported with its line" {
  expect problem_in(read, "sheet,name\n") == "1: there's no column called digit1"
  expect problem_in(read, "sheet,name,digit1,digit2\n")
    == "1: there's a column called digit2, but the roster's numbers begin at digit 1 and end at digit 1"
  expect problem_in(read, "sheet,name,digit1\n,ANN,{seven}") == "2: the sheet has no label"
  expect problem_in(read, "sheet,name,digit1\np1,ANN,{seven}\np1,BO,{seven}")
    == "3: the sheet p1 is listed twice"
}

test "readings that are missing, extra or out of range are refused" {
  last = each("", "0 0", "101", "-1", "0.5", "x", "99999999999999999999")
  expect problem_in(read, "sheet,name,digit1\np1,ANN,0 0 0 0 0 0 0 0 0 {last}")
    == "2: digit1 needs ten whole numbers from 0 to 100, with spaces between"
}

test "a row with nothing but a score is refused, and doesn't shift the others" {
  expect problem_in(read, "sheet,name,digit1,score\n,,,88\np1,ANN,{seven},70")
    == "2: the sheet has no label"
}

test "a column of bubbles that's numbered from 0 isn't dropped" {
  expect problem_in(read, "sheet,name,digit0,digit1\np1,ANN,{seven},{seven}")
    .starts_with("1: there's a column called digit0")
}

test "a scan is accepted just when it has a digit column for each digit, and no others" {
  width = each(1..=3)
  present = each(0..64)
  columns = [0, 1, 2, 3, 4, 5].filter(column => (present >> column) % 2 == 1)
  header = columns.map(column => ",Digit{column}").join("")
  var is_accepted = true
  _ = parse("sheet,name,digits,digit1 score{header}", width) catch _ { is_accepted = false }
  expect is_accepted == (columns == List.filled_by(width, at => at + 1))
}
