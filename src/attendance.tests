import ./samples

fn statuses(lines: [Text]) -> List<Status> {
  findings = samples.findings(lines)
  List.filled_by(5, student => status(findings, student))
}

test "a student whom no sheet could belong to is absent" {
  expect statuses(["p1,305179,ANN LEE,", "p2,84620_,,"])
    == [:matched, :absent, :undecided, :undecided, :absent]
}

test "with an empty sheet about, they're only likely to be" {
  expect statuses(["p1,305179,ANN LEE,", "p2,84620_,,", "p3,______,,"])
    == [:matched, :likely_absent, :undecided, :undecided, :likely_absent]
}

test "a held sheet points to the student whose number it bears, whatever its name" {
  expect statuses(["p1,729438,MAX POWER,"])[4] == :undecided
}

test "the sheet that fits a student best is listed first" {
  expect possible_labels(samples.findings(["p1,______,,", "p2,84620_,,"]), 2) == ["p2", "p1"]
}
