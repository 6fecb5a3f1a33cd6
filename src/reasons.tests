import ./samples { least_safe_margin }

fn compared_with_eve(line: Str) -> Text { compare(samples.findings([line]), 0, 4) }

test "the number, the name and the room each get a reason" {
  expect compared_with_eve("p1,729438,EVE T?NAKA,102")
    == "exact number; name EVE T?NAKA fits; right room"
  expect compared_with_eve("p1,______,???,") == "no clear number; no name"
  expect compared_with_eve("p1,305179,ANN LEE,101")
    == "number 305179 conflicts; name ANN LEE conflicts; room 101 instead of 102"
  expect compared_with_eve("p1,729438,KIKI TANAKA,") == "exact number; name KIKI TANAKA fits poorly"
}

test "an empty grid with a smudge isn't described column by column" {
  smudged = samples.scan_csv(["p1,_____8,,"]).replace("90", "30")
  findings = samples.from_files(samples.roster_csv, smudged)
  expect compare(findings, 0, 4) == "no clear number; no name"
}

test "slips are named, with columns counted from 1" {
  expect compared_with_eve("p1,279438,,") == "number 279438 (digits 1 and 2 swapped); no name"
  expect compared_with_eve("p1,29438_,,") == "number 29438_ (shifted left by 1); no name"
  expect compared_with_eve("p1,72_943,,")
    == "number 72_943 (shifted right by 1 from column 3); no name"
  expect compared_with_eve("p1,7*943_,,")
    == "number 7*943_ (double mark in column 2, blank in column 6); no name"
}

test "a match says whose number the sheet bears, if it's someone else's" {
  expect passed_over(samples.findings(["p1,301579,ANN LEE,"]), 0)
    == ["bears the number of Bo Okafor, who appears absent"]
}

test "a match that rests on another sheet says so" {
  findings = samples.findings(["p1,84620_,,", "p2,846201,,"])
  expect passed_over(findings, 0) == ["also fits 846201 Cy Novak, who has sheet p2"]
  expect passed_over(findings, 1) == []
}

test "a number in light pencil is given as the reason for its match" {
  darkness = each(20..=50)
  faint = samples.scan_csv(["p1,729438,,{each("", "102")}"]).replace("90", "{darkness}")
  findings = samples.from_files(samples.roster_csv, faint, least_safe_margin)
  if findings.outcome.verdicts[0] == :matched(4) {
    expect not for_match(findings, 0, 4).contains("no clear number")
  } else {
    expect darkness < 30
  }

  if darkness == 35 {
    expect compare(findings, 0, 4).starts_with("number ______ (faint mark in column 1, faint mark")
  }
}

test "a student with no name on the roster is described by their number" {
  class_list = "number,name\n305179,Ann Lee\n301579,\n"
  sheets = samples.scan_csv(["p1,301579,ANN LEE,", "p2,301579,BO OKAFOR,"])
  findings = samples.from_files(class_list, sheets)
  expect for_match(findings, 1, 1) == "exact number; name BO OKAFOR, but the roster has none"
  expect passed_over(findings, 0)[0] == "bears the number of student 301579, who has sheet p2"
}

test "a name fits only if it earns points" {
  eve = samples.findings([]).roster.students[4]
  expect name_words("E", eve, 1) == "name E fits"
    and name_words("E", eve, 0) == "name E fits poorly"
}

test "a student whom a held sheet may belong to isn't said to be absent" {
  findings = samples.findings(["p1,846201,ANN LEE,101", "p2,84620_,,"])
  expect whereabouts(findings, 3) == ", who may have another sheet"
  expect whereabouts(findings, 4) == ", who appears absent"
}

test "of two students who fit equally, the lower number is named, in whatever order they're listed" {
  students = each("100001,Al\n100002,Bo", "100002,Bo\n100001,Al")
  class_list = "number,name\n{students}\n100003,Cy"
  sheets = samples.scan_csv(["p1,10000_,,", "p2,100001,AL,", "p3,100002,BO,"])
  expect passed_over(samples.from_files(class_list, sheets), 0)
    == ["also fits 100001 Al, who has sheet p2"]
}

test "an empty sheet isn't said to fit anyone" {
  expect passed_over(samples.findings(["p1,______,,", "p2,305179,ANN LEE,"]), 0) == []
}

// No other number has an 8, which a shift could bring to the last column.
test "the faintest marks that can match a sheet are described" {
  darkness = each(19..=60)
  faint = samples.scan_csv(["p1,_____8,,102"]).replace("90", "{darkness}")
  class_list = "number,name,room\n729438,Eve,102\n"
    + List.filled_by(90, at => "1{at.to_radix(8, 4)}0,Al,101\n").join("")
  findings = samples.from_files(class_list, faint, least_safe_margin)
  is_matched = findings.outcome.verdicts[0] == :matched(0)
  expect is_matched == not compare(findings, 0, 0).contains("no clear number")
}

test "a column with all ten filled doesn't choose between two students" {
  blank = "4 4 4 4 4 4 4 4 4 4"
  struck_out = samples.scan_csv(["p1,84620_,,102"]).replace(blank, "62 100 66 55 68 70 64 61 69 67")
  findings = samples.from_files(samples.roster_csv, struck_out, least_safe_margin)
  expect findings.outcome.verdicts[0] is :held(_)
  expect compare(findings, 0, 2) == "number 84620_ (blank in column 6); no name; right room"
}
