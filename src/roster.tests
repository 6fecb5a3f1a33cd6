import ./samples { problem_in }

test "a spreadsheet's export is read, whatever its column order and extra columns" {
  roster = parse("\u{feff}Name, Email ,NUMBER,Room\r\n\"Lee, Ann\",a@b.example, 007 ,B2\r\n,,,\r\n")
  expect roster.students == [Student { number: "007", name: "Lee, Ann", room: "B2" }]
  expect roster.width == 3 and roster.students[0].digits() == [0, 0, 7]
}

test "rooms are optional" { expect parse("number,name\n1,Ann").students[0].room == "" }

test "a mistake is reported with its line" {
  expect problem_in(parse, "") == "1: the file is empty"
  expect problem_in(parse, "number,name\n") == "1: the roster has no students"
  expect problem_in(parse, "id,name\n1,Ann") == "1: there's no column called number"
  expect problem_in(parse, "number,name,Name\n1,Ann,Bo") == "1: there are two columns called name"
  expect problem_in(parse, "number,name\n1,Lee, Ann")
    == "2: expected 2 cells, as in the header, but found 3"
  expect problem_in(parse, "number,name\n1,Ann\n\n1,Bo") == "4: the number 1 is listed twice"
  expect problem_in(parse, "number,name\n{each("", "A1", "-1")},Ann")
    == "2: expected a student number, in digits only"
  expect problem_in(parse, "number,name\n123,Ann\n45,Bo")
    == "3: 45 has 2 digits, but the first number has 3. Were leading zeros dropped?"
  expect problem_in(parse, "number,name\n1,\"Ann") == "2: a quote isn't closed"
}
