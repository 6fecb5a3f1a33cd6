// These tests run the real main on a simulated machine. They cover the example, the help and what
// reaches the terminal. Those in command/ use the same helpers, and have a file for each topic.
import csv
import server/scenarios { CommandResult, run_command, start_command, write_file }
import ./samples

pub const example_roster: Str = embed "../example/roster.csv"
pub const example_sheets: Str = embed "../example/sheets.csv"
const example_report: Str = embed "../example/report.txt"
pub const example_decisions: Str = embed "../example/decisions.csv"
const example_decided_report: Str = embed "../example/decided_report.txt"

pub const decisions_header = "decision,sheet,number\n"

pub fn with_tool(scene: fn()) {
  scenarios.run(
    main,
    autostart: false,
    files: [("roster", example_roster), ("sheets", example_sheets)],
    scene,
  )
}

// Each student is "number,name,room", and each sheet is "label,marks,name,room". `decided` is the
// text of a file for --decisions.
pub fn run_class(
  options: Str,
  students: [Text],
  sheets: [Text],
  decided: Str? = none,
) -> CommandResult {
  var result = CommandResult {}
  with_tool(() => {
    write_file("roster", "number,name,room\n{students.join("\n")}\n")
    write_file("sheets", samples.scan_csv(sheets))
    if decided is some(text) {
      write_file("decisions", text)
      result = run_command("roster sheets --decisions decisions {options}")
    } else {
      result = run_command("roster sheets {options}")
    }
  })

  result
}

pub fn success(output: Str) -> CommandResult { CommandResult { stdout: "{output}\n" } }

pub fn refusal(exit_code: u8, message: Str) -> CommandResult {
  CommandResult { exit_code, stderr: "exam-sheets: {message}\n" }
}

test "the example gives its report" with scenarios {
  with_tool(() => {
    expect run_command("roster sheets") == CommandResult { stdout: example_report }
  })
}

test "the example's decisions finish its report" with scenarios {
  with_tool(() => {
    write_file("decisions", example_decisions)
    expect run_command("roster sheets --decisions decisions")
      == CommandResult { stdout: example_decided_report }
  })
}

test "the default margin is the one in README.md" with scenarios {
  with_tool(() => {
    expect run_command("--help").stdout.contains("(25 by default)")
  })
}

test "the help shows --decisions" with scenarios {
  with_tool(() => {
    expect run_command("--help").stdout.contains("--decisions FILE")
  })
}

test "the help shows --room" with scenarios {
  with_tool(() => { expect run_command("--help").stdout.contains("--room ROOM") })
}

test "--csv prints CSV" with scenarios {
  with_tool(() => {
    rows = csv.rows(run_command("roster sheets --csv").stdout, ',')
    expect rows[5][..4].join("|") == "matched|p5|058816|José de la Peña"
  })
}

test "--csv adds a ' only to a label that could be a formula" with scenarios {
  students: List<Text> = [
    "305179,Ann Lee,101",
    "846201,Cy Novak,102",
    "583967,Tom Becker,101",
    "417730,Bo Okafor,101",
  ]
  sheets: List<Text> = [
    "'0012,305179,ANN LEE,101",
    "'p1,846201,CY NOVAK,102",
    "=A1,583967,TOM BECKER,101",
    "'=A1,417730,BO OKAFOR,101",
  ]
  expect run_class("--csv", students, sheets) == success("""
    status,sheet,number,name,reasons,candidates
    "matched","'0012","305179","Ann Lee","exact number; name ANN LEE fits; right room",""
    "matched","'p1","846201","Cy Novak","exact number; name CY NOVAK fits; right room",""
    "matched","'=A1","583967","Tom Becker","exact number; name TOM BECKER fits; right room",""
    "matched","''=A1","417730","Bo Okafor","exact number; name BO OKAFOR fits; right room",""
    """)
}

test "--csv leaves a signed number alone, and marks a formula within a label" with scenarios {
  students: List<Text> = [
    "305179,Ann Lee,101",
    "417730,Bo Okafor,101",
    "846201,Cy Novak,102",
    "729438,Eve Tanaka,102",
  ]
  sheets: List<Text> = [
    "-1,305179,ANN LEE,101",
    "'-1,417730,BO OKAFOR,101",
    "'-x,846201,CY NOVAK,102",
    "\"a,=b\",729438,EVE TANAKA,102",
  ]
  expect run_class("--csv", students, sheets) == success("""
    status,sheet,number,name,reasons,candidates
    "matched","-1","305179","Ann Lee","exact number; name ANN LEE fits; right room",""
    "matched","'-1","417730","Bo Okafor","exact number; name BO OKAFOR fits; right room",""
    "matched","''-x","846201","Cy Novak","exact number; name CY NOVAK fits; right room",""
    "matched","a,'=b","729438","Eve Tanaka","exact number; name EVE TANAKA fits; right room",""
    """)
}

test "control characters in the files don't reach the terminal" with scenarios {
  with_tool(() => {
    write_file("sheets", samples.scan_csv([
      "\u{1b}a,305179,ANN\u{1b},\u{1b}",
      "\u{1b}b,84620_,\u{1b},\u{1b}",
    ]))
    result = run_command("roster sheets")
    expect result.stdout.starts_with("Sheets: 1 matched, 1 to") and not result.stdout.has('\u{1b}')
  })
}

test "a reader that goes away ends the tool with 141" with scenarios {
  with_tool(() => {
    process = start_command("roster sheets")
    process.close_output()
    expect process.wait_for_exit(1m) == 141
  })
}
