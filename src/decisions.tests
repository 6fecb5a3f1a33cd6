import ./samples { problem_in }

const header = "decision,sheet,number\n"

fn read(text: Str) -> Decisions {
  sheets = scan.parse(samples.scan_csv(["p1,______,,", "p2,______,,", "p3,______,,"]), 6)
  parse(text, roster.parse(samples.roster_csv), sheets)
}

test "each kind of decision is read" {
  decisions = read("{header}absent,,729438\nset aside,p3,\nmatch,p1,301579")
  expect decisions.sheets == [:decided(1), :open, :decided(none)]
  expect decisions.is_decided == [false, true, false, false, true]
}

test "a spreadsheet's export is read, whatever its case, column order and extra columns" {
  expect read(
    "\u{feff}Number,Note, SHEET ,Decision\r\n 301579 ,asked,p1,MATCH\r\n,,,\r\n,,p3,Set Aside"
  ) == read("{header}match,p1,301579\nset aside,p3,")
}

test "a header by itself decides nothing" { expect read(header) == Decisions(3, 5) }

test "each column is needed, once" {
  expect problem_in(read, "") == "1: the file is empty"
  expect problem_in(read, "sheet,number\n") == "1: there's no column called decision"
  expect problem_in(read, "decision,number\nabsent,305179") == "1: there's no column called sheet"
  expect problem_in(read, "decision,sheet\nset aside,p1") == "1: there's no column called number"
  expect problem_in(read, "decision,sheet,number,Sheet\n")
    == "1: there are two columns called sheet"
}

test "an unknown decision is refused" {
  word = each("", "matched", "setaside", "set_aside", "set  aside")
  expect problem_in(read, "{header}{word},p1,305179")
    == "2: expected the decision to be match, set aside or absent"
}

test "a decision has just the cells that it calls for" {
  expect problem_in(read, "{header}match,,{each("", "305179")}") == `2: "match" needs a sheet`
  expect problem_in(read, "{header}match,p1,") == `2: "match" needs a number`
  expect problem_in(read, "{header}set aside,,{each("", "305179")}")
    == `2: "set aside" needs a sheet`
  expect problem_in(read, "{header}set aside,p1,305179") == `2: "set aside" takes no number`
  expect problem_in(read, "{header}absent,p1,{each("", "305179")}") == `2: "absent" takes no sheet`
  expect problem_in(read, "{header}absent,,") == `2: "absent" needs a number`
}

test "labels and numbers have to be exact" {
  label = each("P1", "p01", "p4")
  expect problem_in(read, "{header}set aside,{label},") == "2: the sheet {label} isn't in the scan"
  number = each("0305179", "30517", "Ann Lee")
  expect problem_in(read, "{header}match,p1,{number}")
    == "2: the number {number} isn't on the roster"
}

test "no sheet is named twice, even with the same decision" {
  first = each("match,p1,305179", "set aside,p1,")
  second = each("match,p1,305179", "match,p1,301579", "set aside,p1,")
  expect problem_in(read, "{header}{first}\n,,\n{second}\nnonsense,,")
    == "4: the sheet p1 is listed twice"
}

test "no student is named twice, even with the same decision" {
  first = each("match,p1,305179", "absent,,305179")
  second = each("match,p2,305179", "absent,,305179")
  expect problem_in(read, "{header}{first}\n{second}") == "3: the number 305179 is listed twice"
}

test "the first line at fault is named, whatever is wrong with it and with those below" {
  faults: List<Text> = [
    "guess,p1,",
    "absent,,1",
    "absent,305179",
    "match,p1,305179,",
    "a,\"b\"c,",
    "set aside,p1,\"\nset aside,p3,\"",
  ]
  first = faults[each(0..6)]
  later = (faults + ["absent,,\"305179"])[each(0..7)]
  alone = problem_in(read, "{header}set aside,p2,\n{first}\n")
  expect alone.starts_with("3: ")
  expect problem_in(read, "{header}set aside,p2,\n{first}\n{later}\n") == alone
  expect problem_in(read, "decision,sheet\n{later}\n") == "1: there's no column called number"
  expect problem_in(read, "decision,sheet,number,\"\nset aside,p2,,\"\n{later}\n")
    .starts_with("1: a stray quote")
}

test "a malformed row is refused, though the rows above it are sound" {
  expect problem_in(read, "{header}set aside,p2,\nset aside,p1")
    == "3: expected 3 cells, as in the header, but found 2"
  expect problem_in(read, "{header}set aside,p2,\nabsent,,\"305179") == "3: a quote isn't closed"
  expect problem_in(read, "decision,\"sheet,number\n") == "1: a quote isn't closed"
}
