import ./samples

test "a room is found without case, spaces or leading zeros" {
  expect Scope.room(each("B2", "b 2", " 0B2 ")).covers(each("B2", "b2", "0 B 2"))
  expect not Scope.room("B2").covers(each("B20", "2", "B"))
  expect Scope.room("00").covers("0")
}

test "a room that's blank or partly read is in no room, but is in the whole class" {
  unknown = each("", "1?1", "?")
  expect not Scope.room(each("101", "0", "", " ", "1?1", "?")).covers(unknown)
  expect Scope.whole_class.covers(unknown)
  expect not Scope.room(each("", " ", "\u{a0}")).covers("0")
}

test "one sheet or one student is enough for a room" {
  findings = samples.findings(["p1,305179,ANN LEE,204"])
  expect not Scope.room(each("204", "102")).is_empty(findings.roster, findings.scan)
  expect Scope.room("103").is_empty(findings.roster, findings.scan)
}

test "a match is shown in its student's room too, but a held sheet only in its own" {
  findings = samples.findings(["p1,305179,ANN LEE,204", "p2,84620_,,204"])
  expect Scope.room(each("204", "101")).shows_sheet(findings, 0)
  expect not Scope.room("102").shows_sheet(findings, each(0, 1))
  expect Scope.room("204").shows_sheet(findings, 1)
}
