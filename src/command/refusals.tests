// The files and the options that are refused, with their messages and exit codes.
import server/scenarios { CommandResult, run_command, write_file }
import /src/main {
  decisions_header, example_decisions, example_roster, example_sheets, refusal, run_class, success,
  with_tool,
}
import /src/samples
import ./decided { four_sheets, four_students }

test "a file that's missing or wrong is named, and nothing is printed" with scenarios {
  with_tool(() => {
    expect run_command("roster x") == refusal(2, "x: no such file or folder")
    expect run_command("sheets roster")
      == refusal(1, "sheets: line 1: there's no column called number")

    expect run_command("roster roster")
      == refusal(1, "roster: line 1: there's no column called sheet")
  })
}

test "decisions that can't be read exit with 2" with scenarios {
  with_tool(() => {
    expect run_command("roster sheets --decisions x") == refusal(2, "x: no such file or folder")
    expect run_command("sheets roster --decisions x").exit_code == 2
    write_file("x", [u8(0xff)])
    expect run_command("roster sheets --decisions x").exit_code == 2
  })
}

test "a student who's decided twice is a mistake, and nothing is printed" with scenarios {
  decided = "{decisions_header}match,p2,846201\nabsent,,846201\n"
  expect run_class("", four_students, four_sheets, decided)
    == refusal(1, "decisions: line 3: the number 846201 is listed twice")
}

test "a decision's number needs its leading zeros" with scenarios {
  students: List<Text> = ["305179,Ann Lee,101", "058816,Jose Pena,101"]
  sheets: List<Text> = ["p1,305179,ANN LEE,101", "p2,______,,101"]
  expect run_class("", students, sheets, "{decisions_header}match,p2,58816\n")
    == refusal(1, "decisions: line 2: the number 58816 isn't on the roster")
}

test "a short row is named before an earlier mistake in the roster, but not in the decisions"
    with scenarios {
  students: List<Text> = ["305179,Ann Lee,101", "305179,Bo Okafor,101", "846201,Cy Novak"]
  sheets: List<Text> = ["p1,305179,ANN LEE,101"]
  expect run_class("", students, sheets)
    == refusal(1, "roster: line 4: expected 3 cells, as in the header, but found 2")

  decided = "{decisions_header}set aside,p9,\nabsent,417730\n"
  expect run_class("", ["305179,Ann Lee,101", "417730,Bo Okafor,101"], sheets, decided)
    == refusal(1, "decisions: line 2: the sheet p9 isn't in the scan")
}

// Changes one byte of a valid file, or cuts the file off there.
test "a damaged file gives a report or a message" (position: u16, new_byte: u8?) with scenarios {
  (name, text, options) = each(
    ("roster", example_roster, ""),
    ("sheets", example_sheets, ""),
    ("decisions", example_decisions, "--decisions decisions"),
  )
  var damaged = copy text.bytes
  index = Int(position) % damaged.size
  if new_byte is some(byte) { damaged[index] = byte } else { damaged.truncate(index) }

  // The scan may be blamed for not fitting a damaged roster.
  blamed = if name == "roster" { "" } else { name }
  with_tool(() => {
    write_file("./{name}", damaged)
    result = run_command("roster sheets {options}")
    if damaged.utf8() is none {
      expect result.exit_code == 2
    } else if result.exit_code == 0 {
      expect result.stdout.starts_with("Sheets: ")
    } else {
      expect result.exit_code == 1 and result.stdout == ""
      expect result.stderr.contains("{blamed}: line ")
    }
  })
}

const margaret_and_classmates: List<Text> = [
  "846201,Cy Novak,102",
  "846202,Di Haddad,102",
  "417730,Margaret Smith,101",
  "583967,Tom Becker,102",
]

fn run_with_notes(first: Str, second: Str) -> CommandResult {
  decided = "decision,sheet,number,note\nmatch,p3,846202,{first}\nmatch,p6,583967,{second}\n"
  run_class("", margaret_and_classmates, ["p3,84620_,,102", "p6,417730,M SMITH,101"], decided)
}

fn stray_quote_in(file: Str, line: Size) -> CommandResult {
  refusal(1, "{file}: line {line}: a stray quote may be hiding rows in a cell of several lines")
}

test "two ditto marks don't cancel a decision" with scenarios {
  expect run_with_notes("\"", "\"") == stray_quote_in("decisions", 2)
}

test "two stray quotes don't hide a sheet or a student" with scenarios {
  students: List<Text> = ["305179,Ann Lee,101", "846202,Tom Becker,101", "417730,Bo Okafor,102"]
  sheets: List<Text> = [
    "p1,417730,BO OKAFOR,102",
    "p2,305179,\"ANN LEE,101",
    "p3,846202,TOM BECKER\",101",
  ]
  expect run_class("", students, sheets) == stray_quote_in("sheets", 3)
  expect run_class("", ["305179,Ann Lee,\"", "846202,Tom Becker,\""], [])
    == stray_quote_in("roster", 2)
}

test "a note may have several lines or many commas" with scenarios {
  two_lines = "\"Signed on the back,\nin pencil, by Di\""
  many_commas = "\"Seat 4, row 2, left, by the door\""
  expect run_with_notes(two_lines, many_commas) == success("""
    Sheets: 2 matched, 0 to inspect
    Students: 2 matched, 0 undecided, 0 likely absent, 2 absent

    APPEAR TO BE ABSENT
    846201  Cy Novak
    417730  Margaret Smith

    DECIDED BY HAND
    p3: 846202 Di Haddad
    p6: 583967 Tom Becker (overrules a confident match)
    """)
}

fn given_twice(option: Str) -> CommandResult { refusal(2, "{option} was given twice (see --help)") }

test "a second file of decisions is refused, so that the first isn't lost" with scenarios {
  with_tool(() => {
    write_file("a.csv", "{decisions_header}absent,,417730\n")
    write_file("b.csv", "{decisions_header}match,p3,846202\n")
    expect run_command("roster sheets --decisions a.csv --decisions b.csv")
      == given_twice("--decisions")
  })
}

test "no option may be given twice, even with the same value" with scenarios {
  option = each("--decisions decisions", "--margin 25", "--room 101", "--csv")
  again = each(Text(option), option.replace(" ", "="))
  with_tool(() => {
    write_file("decisions", example_decisions)
    expect run_command("{option} roster sheets").exit_code == 0
    expect run_command("{option} roster sheets {again}") == given_twice(option.cut(' ').0)
    expect run_command("roster sheets {option} {again}") == given_twice(option.cut(' ').0)
  })
}

// This goes by the help, so it covers a new flag as soon as there is one.
test "no flag may be given twice" with scenarios {
  with_tool(() => {
    usages = run_command("--help").stdout.lines().map(line => Text(line.trim().cut_text("  ").0))
    flags = usages.filter(usage => usage.starts_with("--") and not usage.has(' '))
    expect flags.has("--csv")
    for flag in flags {
      expect run_command("roster sheets {flag} {flag}") == given_twice(flag)
    }
  })
}

test "a file or a room that's called --csv isn't that option again" with scenarios {
  with_tool(() => {
    write_file("./--csv", samples.scan_csv(["p1,305179,ANN LEE,--csv"]))
    expect run_command("--csv --room=--csv -- roster --csv").stdout.starts_with("status,sheet,")
  })
}
