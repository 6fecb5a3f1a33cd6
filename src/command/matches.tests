// Which sheets are matched and which are held, and what has no say in that.
import server/scenarios { run_command, write_file }
import /src/brute_force
import /src/main { decisions_header, run_class, success, with_tool }
import /src/roster
import /src/samples { Written }

test "a wider margin holds more sheets, and a narrower one fewer" with scenarios {
  with_tool(() => {
    expect run_command("roster sheets --margin 0").stdout.starts_with("Sheets: 6 matched, 1 to")
    expect run_command("roster sheets --margin 65535").stdout.starts_with("Sheets: 0 matched, 7 to")
    expect run_command("roster sheets --margin=-1").exit_code == 2
  })
}

test "each kind of slip is mended, and named in the reasons" with scenarios {
  students = """
    number,name,room
    058816,Jose Pena,101
    417730,Margaret Smith,101
    729438,Eve Tanaka,102
    846201,Cy Novak,102
    305179,Ann Lee,101
    """
  blank = "4 4 4 4 4 4 4 4 4 4"
  lines = samples.scan_csv([
    "p1,58816_,JOSE PENA,101",
    "p2,4*7730,M SM?TH,102",
    "p3,729488,EVE TANAKA,102",
    "p4,84_201,CY NOVAK,102",
    "p5,30517_,ANN LEE,101",
  ])
    .lines()
    .map(line => Text(line))
  struck_out = lines[4].replace(blank, "62 100 66 55 68 70 64 61 69 67")
  faint = lines[5].replace(blank, "4 4 4 4 4 4 4 4 4 33")
  with_tool(() => {
    write_file("roster", students)
    write_file("sheets", (lines[..4] + [struck_out, faint]).join("\n"))
    expect run_command("roster sheets") == success("""
      Sheets: 5 matched, 0 to inspect
      Students: 5 matched, 0 undecided, 0 likely absent, 0 absent

      CONFIDENT MATCHES
      p1  058816  Jose Pena       number 58816_ (shifted left by 1); name JOSE PENA fits; right room
      p2  417730  Margaret Smith  number 4*7730 (double mark in column 2); name M SM?TH fits; room 102 instead of 101
      p3  729438  Eve Tanaka      number 729488 (wrong digit in column 5); name EVE TANAKA fits; right room
      p4  846201  Cy Novak        number 84_201 (blank in column 3); name CY NOVAK fits; right room
      p5  305179  Ann Lee         number 30517_ (faint mark in column 6); name ANN LEE fits; right room
      """)
  })
}

test "tied candidates are in the order of their numbers, and students in the roster's"
    with scenarios {
  blank = "0 0 0 0 0 0 0 0 0 0"
  with_tool(() => {
    write_file("roster", "number,name,room\n96,Fi,\n21,Al,\n43,Cy,\n32,Bo,\n65,Ed,\n54,Di,\n")
    write_file("sheets", "sheet,name,room,digit1,digit2\np1,,,{blank},{blank}\n")
    expect run_command("roster sheets") == success("""
      Sheets: 0 matched, 1 to inspect
      Students: 0 matched, 0 undecided, 6 likely absent, 0 absent

      INSPECT BY HAND
      p1: another assignment is nearly as good (read: number __)
        best  21 Al  no clear number; no name
        best  32 Bo  no clear number; no name
        best  43 Cy  no clear number; no name
        best  54 Di  no clear number; no name
        best  65 Ed  no clear number; no name
        and 2 more

      LIKELY ABSENT: A HELD SHEET COULD BE THEIRS, BUT NONE POINTS TO THEM
      Unless one of these sheets is theirs: p1
      96  Fi  see p1
      21  Al  see p1
      43  Cy  see p1
      32  Bo  see p1
      65  Ed  see p1
      54  Di  see p1
      """)
  })
}

test "a sheet with one student's name and a relative's number is held for both" with scenarios {
  students: List<Text> = [
    "583967,Piotr Kowalski,101",
    "417730,Anna Kowalski,101",
    "962054,Tom Becker,102",
  ]
  expect run_class("", students, ["p1,583967,ANNA KOWALSKI,101"]) == success("""
    Sheets: 0 matched, 1 to inspect
    Students: 0 matched, 2 undecided, 0 likely absent, 1 absent

    INSPECT BY HAND
    p1: another assignment is nearly as good (read: number 583967, name ANNA KOWALSKI, room 101)
      best       583967 Piotr Kowalski  exact number; name ANNA KOWALSKI fits poorly; right room
      22 behind  417730 Anna Kowalski   number 583967 conflicts; name ANNA KOWALSKI fits; right room

    UNDECIDED: A HELD SHEET POINTS TO THEM
    583967  Piotr Kowalski  see p1
    417730  Anna Kowalski   see p1

    APPEAR TO BE ABSENT
    962054  Tom Becker
    """)
}

const one_swap_apart: List<Text> = [
  "305179,Ann Lee,101",
  "301579,Bo Okafor,101",
  "962054,Tom Becker,102",
]

test "a nameless sheet is held if a swap would make it a missing classmate's" with scenarios {
  expect run_class("--csv", one_swap_apart, ["p1,301579,,101"]) == success("""
    status,sheet,number,name,reasons,candidates
    "inspect","p1","","","another assignment is nearly as good (read: number 301579, room 101)","301579; 305179"
    undecided,,305179,Ann Lee,,p1
    undecided,,301579,Bo Okafor,,p1
    absent,,962054,Tom Becker,,
    """)
}

test "a margin of 20 doesn't allow for that swap" with scenarios {
  expect run_class("--margin 20", one_swap_apart, ["p1,301579,,101"]) == success("""
    Sheets: 1 matched, 0 to inspect
    Students: 1 matched, 0 undecided, 0 likely absent, 2 absent

    APPEAR TO BE ABSENT
    305179  Ann Lee
    962054  Tom Becker

    CONFIDENT MATCHES
    p1  301579  Bo Okafor  exact number; no name; right room
    """)
}

test "with no sheets, everyone is absent" with scenarios {
  with_tool(() => {
    write_file("sheets", samples.scan_csv([]))
    expect run_command("roster sheets").stdout.starts_with(
      "Sheets: 0 matched, 0 to inspect\nStudents: 0 matched, 0 undecided, 0 likely absent, 9 absent\n"
    )
  })
}

test "the CSV lists the absent in the roster's order" with scenarios {
  expect run_class("--csv", ["846201,Cy Novak,102", "305179,Ann Lee,101"], []) == success("""
    status,sheet,number,name,reasons,candidates
    absent,,846201,Cy Novak,,
    absent,,305179,Ann Lee,,
    """)
}

// A scanner may sort its file by score, so the order mustn't break a tie either.
test "neither the scores nor the order of the files changes any row" (sheets: List<(Written, u8)>)
    with scenarios {
  plain = samples.scan_csv(List.filled_by(sheets.size, at => "p{at},{sheets[at].0.text}"))
  lines = plain.lines()
  by_score = List.filled_by(sheets.size, at => (sheets[at].1, lines[at + 1])).sorted().reversed()
  scored = "score,{lines[0]}\n" + by_score.map(((score, line)) => "{score},{line}\n").join("")
  students = samples.roster_csv.lines()
  with_tool(() => {
    write_file("roster", samples.roster_csv)
    write_file("sheets", plain)
    write_file("reversed", "{students[0]}\n{students[1..].reversed().join("\n")}")
    write_file("scored", scored)
    without_scores = run_command("roster sheets --csv")
    with_scores = run_command("reversed scored --csv")
    expect without_scores.exit_code == 0
    expect with_scores.stdout.lines().sorted() == without_scores.stdout.lines().sorted()
  })
}

test "no file's order changes a row, whatever is decided" (sheets: List<Written>, seed: u32)
    with scenarios {
  students = roster.parse(samples.roster_csv).students
  rows = brute_force.random_rows(sheets.size, 5, seed)
  decided = decisions_header + rows.map(row => samples.decision_line(row, students)).join("\n")
  scanned = samples.scan_csv(List.filled_by(sheets.size, at => "p{at},{sheets[at].text}"))
  with_tool(() => {
    for (name, text) in [
      ("roster", samples.roster_csv),
      ("sheets", scanned),
      ("decisions", decided),
    ] {
      lines = text.lines()
      write_file("./{name}", text)
      write_file("./{name}2", "{lines[0]}\n{lines[1..].reversed().join("\n")}")
    }

    plain = run_command("roster sheets --decisions decisions --csv")
    expect plain.exit_code == 0
    expect run_command("roster sheets --decisions decisions2 --csv") == plain
    expect run_command("roster2 sheets2 --decisions decisions --csv").stdout.lines().sorted()
      == plain.stdout.lines().sorted()
  })
}
