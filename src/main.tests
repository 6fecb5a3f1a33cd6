// These tests run the real main on a simulated machine.
import csv
import server/scenarios { CommandResult, run_command, start_command, write_file }
import ./brute_force
import ./command/decided { four_sheets, four_students }
import ./samples { Written }

const example_roster: Str = embed "../example/roster.csv"
const example_sheets: Str = embed "../example/sheets.csv"
const example_report: Str = embed "../example/report.txt"
const example_decisions: Str = embed "../example/decisions.csv"
const example_decided_report: Str = embed "../example/decided_report.txt"

pub fn with_tool(scene: fn()) {
  scenarios.run(
    main,
    autostart: false,
    files: [("roster", example_roster), ("sheets", example_sheets)],
    scene,
  )
}

// Each student is "number,name,room", and each sheet is "label,marks,name,room". `decided` is the
// text of a file for --decisions.
pub fn run_class(
  options: Str,
  students: [Text],
  sheets: [Text],
  decided: Str? = none,
) -> CommandResult {
  var result = CommandResult {}
  with_tool(() => {
    write_file("roster", "number,name,room\n{students.join("\n")}\n")
    write_file("sheets", samples.scan_csv(sheets))
    if decided is some(text) {
      write_file("decisions", text)
      result = run_command("roster sheets --decisions decisions {options}")
    } else {
      result = run_command("roster sheets {options}")
    }
  })

  result
}

pub fn success(output: Str) -> CommandResult { CommandResult { stdout: "{output}\n" } }

pub fn refusal(exit_code: u8, message: Str) -> CommandResult {
  CommandResult { exit_code, stderr: "exam-sheets: {message}\n" }
}

test "the example gives its report" with scenarios {
  with_tool(() => {
    expect run_command("roster sheets") == CommandResult { stdout: example_report }
  })
}

test "the example's decisions finish its report" with scenarios {
  with_tool(() => {
    write_file("decisions", example_decisions)
    expect run_command("roster sheets --decisions decisions")
      == CommandResult { stdout: example_decided_report }
  })
}

test "--csv prints CSV" with scenarios {
  with_tool(() => {
    rows = csv.rows(run_command("roster sheets --csv").stdout, ',')
    expect rows[5][..4].join("|") == "matched|p5|058816|José de la Peña"
  })
}

test "--csv adds a ' only to a label that could be a formula" with scenarios {
  students: List<Text> = [
    "305179,Ann Lee,101",
    "846201,Cy Novak,102",
    "583967,Tom Becker,101",
    "417730,Bo Okafor,101",
  ]
  sheets: List<Text> = [
    "'0012,305179,ANN LEE,101",
    "'p1,846201,CY NOVAK,102",
    "=A1,583967,TOM BECKER,101",
    "'=A1,417730,BO OKAFOR,101",
  ]
  expect run_class("--csv", students, sheets) == success("""
    status,sheet,number,name,reasons,candidates
    "matched","'0012","305179","Ann Lee","exact number; name ANN LEE fits; right room",""
    "matched","'p1","846201","Cy Novak","exact number; name CY NOVAK fits; right room",""
    "matched","'=A1","583967","Tom Becker","exact number; name TOM BECKER fits; right room",""
    "matched","''=A1","417730","Bo Okafor","exact number; name BO OKAFOR fits; right room",""
    """)
}

test "a wider margin holds more sheets, and a narrower one fewer" with scenarios {
  with_tool(() => {
    expect run_command("roster sheets --margin 0").stdout.starts_with("Sheets: 6 matched, 1 to")
    expect run_command("roster sheets --margin 65535").stdout.starts_with("Sheets: 0 matched, 7 to")
    expect run_command("roster sheets --margin=-1").exit_code == 2
  })
}

test "the default margin is the one in README.md" with scenarios {
  with_tool(() => {
    expect run_command("--help").stdout.contains("(25 by default)")
  })
}

test "a sheet with one student's name and a relative's number is held for both" with scenarios {
  students: List<Text> = [
    "583967,Piotr Kowalski,101",
    "417730,Anna Kowalski,101",
    "962054,Tom Becker,102",
  ]
  expect run_class("", students, ["p1,583967,ANNA KOWALSKI,101"]) == success("""
    Sheets: 0 matched, 1 to inspect
    Students: 0 matched, 2 undecided, 0 likely absent, 1 absent

    INSPECT BY HAND
    p1: another assignment is nearly as good (read: number 583967, name ANNA KOWALSKI, room 101)
      best       583967 Piotr Kowalski  exact number; name ANNA KOWALSKI fits poorly; right room
      22 behind  417730 Anna Kowalski   number 583967 conflicts; name ANNA KOWALSKI fits; right room

    UNDECIDED: A HELD SHEET POINTS TO THEM
    583967  Piotr Kowalski  see p1
    417730  Anna Kowalski   see p1

    APPEAR TO BE ABSENT
    962054  Tom Becker
    """)
}

const one_swap_apart: List<Text> = [
  "305179,Ann Lee,101",
  "301579,Bo Okafor,101",
  "962054,Tom Becker,102",
]

test "a nameless sheet is held if a swap would make it a missing classmate's" with scenarios {
  expect run_class("--csv", one_swap_apart, ["p1,301579,,101"]) == success("""
    status,sheet,number,name,reasons,candidates
    "inspect","p1","","","another assignment is nearly as good (read: number 301579, room 101)","301579; 305179"
    undecided,,305179,Ann Lee,,p1
    undecided,,301579,Bo Okafor,,p1
    absent,,962054,Tom Becker,,
    """)
}

test "a margin of 20 doesn't allow for that swap" with scenarios {
  expect run_class("--margin 20", one_swap_apart, ["p1,301579,,101"]) == success("""
    Sheets: 1 matched, 0 to inspect
    Students: 1 matched, 0 undecided, 0 likely absent, 2 absent

    APPEAR TO BE ABSENT
    305179  Ann Lee
    962054  Tom Becker

    CONFIDENT MATCHES
    p1  301579  Bo Okafor  exact number; no name; right room
    """)
}

pub const decisions_header = "decision,sheet,number\n"

test "a student who's decided twice is a mistake, and nothing is printed" with scenarios {
  decided = "{decisions_header}match,p2,846201\nabsent,,846201\n"
  expect run_class("", four_students, four_sheets, decided)
    == refusal(1, "decisions: line 3: the number 846201 is listed twice")
}

test "a decision's number needs its leading zeros" with scenarios {
  students: List<Text> = ["305179,Ann Lee,101", "058816,Jose Pena,101"]
  sheets: List<Text> = ["p1,305179,ANN LEE,101", "p2,______,,101"]
  expect run_class("", students, sheets, "{decisions_header}match,p2,58816\n")
    == refusal(1, "decisions: line 2: the number 58816 isn't on the roster")
}

const margaret_and_classmates: List<Text> = [
  "846201,Cy Novak,102",
  "846202,Di Haddad,102",
  "417730,Margaret Smith,101",
  "583967,Tom Becker,102",
]

fn run_with_notes(first: Str, second: Str) -> CommandResult {
  decided = "decision,sheet,number,note\nmatch,p3,846202,{first}\nmatch,p6,583967,{second}\n"
  run_class("", margaret_and_classmates, ["p3,84620_,,102", "p6,417730,M SMITH,101"], decided)
}

fn stray_quote_in(file: Str, line: Size) -> CommandResult {
  refusal(1, "{file}: line {line}: a stray quote may be hiding rows in a cell of several lines")
}

test "two ditto marks don't cancel a decision" with scenarios {
  expect run_with_notes("\"", "\"") == stray_quote_in("decisions", 2)
}

test "two stray quotes don't hide a sheet or a student" with scenarios {
  students: List<Text> = ["305179,Ann Lee,101", "846202,Tom Becker,101", "417730,Bo Okafor,102"]
  sheets: List<Text> = [
    "p1,417730,BO OKAFOR,102",
    "p2,305179,\"ANN LEE,101",
    "p3,846202,TOM BECKER\",101",
  ]
  expect run_class("", students, sheets) == stray_quote_in("sheets", 3)
  expect run_class("", ["305179,Ann Lee,\"", "846202,Tom Becker,\""], [])
    == stray_quote_in("roster", 2)
}

test "a note may have several lines or many commas" with scenarios {
  two_lines = "\"Signed on the back,\nin pencil, by Di\""
  many_commas = "\"Seat 4, row 2, left, by the door\""
  expect run_with_notes(two_lines, many_commas) == success("""
    Sheets: 2 matched, 0 to inspect
    Students: 2 matched, 0 undecided, 0 likely absent, 2 absent

    APPEAR TO BE ABSENT
    846201  Cy Novak
    417730  Margaret Smith

    DECIDED BY HAND
    p3: 846202 Di Haddad
    p6: 583967 Tom Becker (overrules a confident match)
    """)
}

test "decisions that can't be read exit with 2" with scenarios {
  with_tool(() => {
    expect run_command("roster sheets --decisions x") == refusal(2, "x: no such file or folder")
    expect run_command("sheets roster --decisions x").exit_code == 2
    write_file("x", [u8(0xff)])
    expect run_command("roster sheets --decisions x").exit_code == 2
  })
}

test "the help shows --decisions" with scenarios {
  with_tool(() => {
    expect run_command("--help").stdout.contains("--decisions FILE")
  })
}

test "the help shows --room" with scenarios {
  with_tool(() => { expect run_command("--help").stdout.contains("--room ROOM") })
}

test "a second file of decisions is refused, so that the first isn't lost" with scenarios {
  with_tool(() => {
    write_file("a.csv", "{decisions_header}absent,,417730\n")
    write_file("b.csv", "{decisions_header}match,p3,846202\n")
    expect run_command("roster sheets --decisions a.csv --decisions b.csv")
      == given_twice("--decisions")
  })
}

test "no option may be given twice, even with the same value" with scenarios {
  option = each("--decisions decisions", "--margin 25", "--room 101", "--csv")
  again = each(Text(option), option.replace(" ", "="))
  with_tool(() => {
    write_file("decisions", example_decisions)
    expect run_command("{option} roster sheets").exit_code == 0
    expect run_command("{option} roster sheets {again}") == given_twice(option.cut(' ').0)
  })
}

test "a file or a room that's called --csv isn't that option again" with scenarios {
  with_tool(() => {
    write_file("./--csv", samples.scan_csv(["p1,305179,ANN LEE,--csv"]))
    expect run_command("--csv --room=--csv -- roster --csv").stdout.starts_with("status,sheet,")
  })
}

fn given_twice(option: Str) -> CommandResult { refusal(2, "{option} was given twice (see --help)") }

test "with no sheets, everyone is absent" with scenarios {
  with_tool(() => {
    write_file("sheets", samples.scan_csv([]))
    expect run_command("roster sheets").stdout.starts_with(
      "Sheets: 0 matched, 0 to inspect\nStudents: 0 matched, 0 undecided, 0 likely absent, 9 absent\n"
    )
  })
}

test "a file that's missing or wrong is named, and nothing is printed" with scenarios {
  with_tool(() => {
    expect run_command("roster x") == refusal(2, "x: no such file or folder")
    expect run_command("sheets roster")
      == refusal(1, "sheets: line 1: there's no column called number")

    expect run_command("roster roster")
      == refusal(1, "roster: line 1: there's no column called sheet")
  })
}

test "control characters in the files don't reach the terminal" with scenarios {
  with_tool(() => {
    write_file("sheets", samples.scan_csv([
      "\u{1b}a,305179,ANN\u{1b},\u{1b}",
      "\u{1b}b,84620_,\u{1b},\u{1b}",
    ]))
    result = run_command("roster sheets")
    expect result.stdout.starts_with("Sheets: 1 matched, 1 to") and not result.stdout.has('\u{1b}')
  })
}

// A scanner may sort its file by score, so the order mustn't break a tie either.
test "neither the scores nor the order of the files changes any row" (sheets: List<(Written, u8)>)
    with scenarios {
  plain = samples.scan_csv(List.filled_by(sheets.size, at => "p{at},{sheets[at].0.text}"))
  lines = plain.lines()
  by_score = List.filled_by(sheets.size, at => (sheets[at].1, lines[at + 1])).sorted().reversed()
  scored = "score,{lines[0]}\n" + by_score.map(((score, line)) => "{score},{line}\n").join("")
  students = samples.roster_csv.lines()
  with_tool(() => {
    write_file("roster", samples.roster_csv)
    write_file("sheets", plain)
    write_file("reversed", "{students[0]}\n{students[1..].reversed().join("\n")}")
    write_file("scored", scored)
    without_scores = run_command("roster sheets --csv")
    with_scores = run_command("reversed scored --csv")
    expect without_scores.exit_code == 0
    expect with_scores.stdout.lines().sorted() == without_scores.stdout.lines().sorted()
  })
}

test "no file's order changes a row, whatever is decided" (sheets: List<Written>, seed: u32)
    with scenarios {
  students = roster.parse(samples.roster_csv).students
  rows = brute_force.random_rows(sheets.size, 5, seed)
  decided = decisions_header + rows.map(row => samples.decision_line(row, students)).join("\n")
  scanned = samples.scan_csv(List.filled_by(sheets.size, at => "p{at},{sheets[at].text}"))
  with_tool(() => {
    for (name, text) in [
      ("roster", samples.roster_csv),
      ("sheets", scanned),
      ("decisions", decided),
    ] {
      lines = text.lines()
      write_file("./{name}", text)
      write_file("./{name}2", "{lines[0]}\n{lines[1..].reversed().join("\n")}")
    }

    plain = run_command("roster sheets --decisions decisions --csv")
    expect plain.exit_code == 0
    expect run_command("roster sheets --decisions decisions2 --csv") == plain
    expect run_command("roster2 sheets2 --decisions decisions --csv").stdout.lines().sorted()
      == plain.stdout.lines().sorted()
  })
}

// Changes one byte of a valid file, or cuts the file off there.
test "a damaged file gives a report or a message" (position: u16, new_byte: u8?) with scenarios {
  (name, text, options) = each(
    ("roster", example_roster, ""),
    ("sheets", example_sheets, ""),
    ("decisions", example_decisions, "--decisions decisions"),
  )
  var damaged = copy text.bytes
  index = Int(position) % damaged.size
  if new_byte is some(byte) { damaged[index] = byte } else { damaged.truncate(index) }

  // The scan may be blamed for not fitting a damaged roster.
  blamed = if name == "roster" { "" } else { name }
  with_tool(() => {
    write_file("./{name}", damaged)
    result = run_command("roster sheets {options}")
    if damaged.utf8() is none {
      expect result.exit_code == 2
    } else if result.exit_code == 0 {
      expect result.stdout.starts_with("Sheets: ")
    } else {
      expect result.exit_code == 1 and result.stdout == ""
      expect result.stderr.contains("{blamed}: line ")
    }
  })
}

test "a reader that goes away ends the tool with 141" with scenarios {
  with_tool(() => {
    process = start_command("roster sheets")
    process.close_output()
    expect process.wait_for_exit(1m) == 141
  })
}
