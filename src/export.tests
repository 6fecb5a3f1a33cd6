import csv
import ./brute_force
import ./roster
import ./samples { Seat, Written }

fn exported(lines: [Text]) -> List<List<Text>> { csv.rows(render(samples.findings(lines)), ',') }

test "every sheet and every student has a row" {
  expect exported(["p1,305179,ANN LEE,", "p2,84620_,,"]).map(cells => cells.join("|")) == [
    "status|sheet|number|name|reasons|candidates",
    "matched|p1|305179|Ann Lee|exact number; name ANN LEE fits|",
    "inspect|p2|||another assignment is nearly as good (read: number 84620_)|846201; 846202",
    "absent||301579|Bo Okafor||",
    "undecided||846201|Cy Novak||p2",
    "undecided||846202|Di Haddad||p2",
    "absent||729438|Eve Tanaka||",
  ]
}

test "decided rows keep their places, and only the program's own absences have a warning" {
  findings = samples.decided(
    ["p1,84620_,,", "p2,84620_,,", "key,______,,", "p3,______,MAX POWER,9"],
    ["absent,,301579", "set aside,key,", "match,p2,846201"],
  )
  expect csv.rows(render(findings), ',')[1..].map(cells => cells.join("|")) == [
    "matched|p1|846202|Di Haddad|number 84620_ (blank in column 6); no name; also fits 846201 Cy Novak, who has sheet p2|",
    "matched|p2|846201|Cy Novak|decided by hand|",
    "set aside|key|||decided by hand|",
    "inspect|p3|||fits no student who is free (read: number ______, name MAX POWER, room 9)|nobody",
    "absent||305179|Ann Lee|unless one of these sheets is theirs: p3|",
    "absent||301579|Bo Okafor|decided by hand|",
    "absent||729438|Eve Tanaka|unless one of these sheets is theirs: p3|",
  ]
}

// The reasons in the row that names this sheet or this student.
fn reasons_of(cell: Str, lines: [Text], rows: [Text], margin: u16 = 25) -> Text {
  written = csv.rows(render(samples.decided(lines, rows, margin)), ',')
  row = written.first_where(cells => cells.has(cell)) else panic("it's listed")
  row[4]
}

const overrules = "decided by hand (overrules a confident match)"

test "a decision overrules if it takes a sheet or a student from a confident match" {
  lines: List<Text> = ["p1,305179,ANN LEE,101", "p2,84620_,,102"]
  expect reasons_of("p1", lines, [each("match,p1,729438", "set aside,p1,")]) == overrules
  expect reasons_of("305179", lines, [each("match,p2,305179", "absent,,305179")]) == overrules
  expect reasons_of("p1", lines, ["match,p1,305179"]) == "decided by hand"
  expect reasons_of("p2", lines, ["match,p2,729438"]) == "decided by hand"
}

test "what's overruled is judged without the whole file, and at the same margin" {
  // The first decision by itself would make p2 a confident match.
  twins: List<Text> = ["p1,84620_,,102", "p2,84620_,,102"]
  expect reasons_of("p2", twins, ["match,p1,846201", "set aside,p2,"]) == "decided by hand"
  expect reasons_of("p1", ["p1,301579,,101"], ["match,p1,305179"], 25) == "decided by hand"
  expect reasons_of("p1", ["p1,301579,,101"], ["match,p1,305179"], 20) == overrules
}

fn quoted(cell: Str) -> Text { "\"{cell.replace("\"", "\"\"")}\"" }

// Blank sheets with these labels, for a class whose one student has this name.
fn exported_blanks(labels: [Text], name: Str = "Al") -> List<List<Text>> {
  sheets = labels.map(label => "{quoted(label)},,4 4 4 4 4 4 4 4 4 4\n").join("")
  findings = samples.from_files("number,name\n1,{quoted(name)}", "sheet,name,digit1\n{sheets}")
  csv.rows(render(findings), ',')
}

// Each label as a plain CSV reader finds it in the output.
fn printed(labels: [Text]) -> List<Text> {
  exported_blanks(labels)[1..labels.size + 1].map(row => row[1])
}

test "labels that a spreadsheet would trip over stay apart" {
  labels: List<Text> = ["=A1", "'=A1", "a\"b", "a,b", "a\nb"]
  expect printed(labels).map(cell => csv.unescape_formula(cell)) == labels
}

test "a ' before a signed number is enough, and a formula later in the cell still gets its own" {
  labels: List<Text> = ["-1", "'-1", "'-x", "''0012", "'\t1", "'1,=A", "'1,'=A"]
  expect printed(labels) == ["-1", "'-1", "''-x", "''0012", "''\t1", "'1,'=A", "'1,''=A"]

  // This is no formula, but a spreadsheet may take it for a change of separator.
  expect printed(["sep=1", "'sep=1"]) == ["'sep=1", "''sep=1"]
}

// A spreadsheet may take some of these for numbers, dates or truth values, but never runs them.
table Harmless | text: Str {
  mark         | "'"
  zeros        | "00"
  digits       | "12"
  letter       | "p"
  truth        | "true"
  spaced       | "t H"
  point        | "."
  comma        | ","
  quote        | "\""
}

test "a cell with no formula's sign is printed as it is" (first: Harmless, rest: List<Harmless>) {
  text = "{each("", "'")}{first.text}{rest.map(piece => piece.text).join("")}"
  [_, sheet, student] = exported_blanks([text], name: text) else panic("each has a row")
  expect [sheet[1], student[3], student[5]] == [text, text, text]
}

// Every label of up to three of these pieces, with up to two ' before it.
test "a leading ' gets another just if what follows would, and no two labels come out alike" {
  starts: List<Text> = ["=", "@", "+", "-", "＝", "1", "a", ",", "\""]
  pieces = starts + ["'", ""]
  ends = Set.of(pieces.flat_map(second => pieces.map(third => second + third))).keys()
  labels = starts.flat_map(start => ends.map(end => start + end))
  plain = printed(labels)
  var seen = Set.of(plain)
  for marks in ["'", "''"] {
    for at, cell in printed(labels.map(label => "{marks}{label}")) {
      expect cell.skip(0, "'") == marks.size + plain[at].skip(0, "'")
      seen.add(cell)
    }
  }

  expect seen.size == 3 * labels.size
}

test "all the candidates are listed, however many" {
  class_list = "number,name\n" + List.filled_by(7, at => "10000{at},Al\n").join("")
  sheets = samples.scan_csv(List.filled_by(6, at => "p{at},______,,"))
  rows = csv.rows(render(samples.from_files(class_list, sheets)), ',')
  expect rows[1][5] == "100000; 100001; 100002; 100003; 100004; 100005; 100006; nobody"
  expect rows[7].join("|")
    == "likely absent||100000|Al|unless one of these sheets is theirs: p0, p1, p2, p3, p4, p5|p0; p1; p2; p3; p4; p5"
}

test "the warning passes labels through as they are" {
  rows = exported(["b\u{1b},______,MAX POWER,102", "=A1,______,MAX POWER,102"])
  expect rows[1][1] == "b\u{1b}"
  expect rows[3][0] == "absent"
    and csv.unescape_formula(rows[3][4]) == "unless one of these sheets is theirs: =A1, b\u{1b}"
}

test "a match across two rooms is a row of both" {
  findings = samples.findings(["p1,305179,ANN LEE,102", "p2,301579,BO OKAFOR,101"])
  listed = ["101", "102"].map(room => {
    csv.rows(render(findings, :room(room)), ',')[1..].map(cells => cells[..3].join("|"))
  })

  expect listed[0] == ["matched|p1|305179", "matched|p2|301579"]
  expect listed[1] == ["matched|p1|305179", "absent||846201", "absent||846202", "absent||729438"]
}

test "a room's warning has the same order as the whole class's" {
  findings = samples.findings(["z,999999,MAX POWER,101", "a,999999,MAX POWER,102"])
  expect csv.rows(render(findings, :room("101")), ',')[2][4]
    == "unless one of these sheets is theirs: a, z"
}

test "an absence in one room is warned of the unexplained sheets of every room" {
  findings = samples.findings(["p1,______,MAX POWER,204", "p2,160584,MAX POWER,"])
  expect csv.rows(render(findings, :room("101")), ',')[1..].map(cells => cells.join("|")) == [
    "absent||305179|Ann Lee|unless one of these sheets is theirs: p1, p2|",
    "absent||301579|Bo Okafor|unless one of these sheets is theirs: p1, p2|",
  ]
}

test "a room's rows are those of the whole class that have one of its sheets or students" (
  sheets: List<(Written, Seat)>,
  seed: u32,
) {
  students = roster.parse(samples.roster_csv).students
  decided = if each(false, true) { brute_force.random_rows(sheets.size, 5, seed) } else { [] }
  findings = samples.decided(
    samples.seated(sheets),
    decided.map(row => samples.decision_line(row, students)),
  )
  whole = csv.rows(render(findings), ',')
  for room in ["101", "102", "204"] {
    expect csv.rows(render(findings, :room(room)), ',')
      == whole[..1] + whole[1..].filter(row => {
        findings.scan.sheets.any(sheet => sheet.label == row[1] and sheet.room == room)
          or students.any(student => student.number == row[2] and student.room == room)
      })
  }
}
