import ./samples

fn exported(lines: [Text]) -> List<List<Text>> { csv.rows(render(samples.findings(lines)), ',') }

test "every sheet and every student has a row" {
  expect exported(["p1,305179,ANN LEE,", "p2,84620_,,"]).map(cells => cells.join("|")) == [
    "status|sheet|number|name|reasons|candidates",
    "matched|p1|305179|Ann Lee|exact number; name ANN LEE fits|",
    "inspect|p2|||another assignment is nearly as good (read: number 84620_)|846201; 846202",
    "absent||301579|Bo Okafor||",
    "undecided||846201|Cy Novak||p2",
    "undecided||846202|Di Haddad||p2",
    "absent||729438|Eve Tanaka||",
  ]
}

test "a spreadsheet can't run a label as a formula" {
  expect exported(["=A1,305179,,"])[1][1] == "'=A1"
}
