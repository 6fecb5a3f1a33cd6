// What --decisions does to the report and the CSV.
import server/scenarios { run_command, write_file }
import /src/main { decisions_header, run_class, success, with_tool }

pub const four_students: List<Text> = [
  "305179,Ann Lee,101",
  "846201,Cy Novak,102",
  "846202,Di Haddad,102",
  "583967,Tom Becker,101",
]

pub const four_sheets: List<Text> = [
  "p1,305179,ANN LEE,101",
  "p2,84620_,,102",
  "p3,84620_,,102",
  "p4,______,,",
]

test "deciding one sheet settles its rival" with scenarios {
  decided = "{decisions_header}set aside,p4,\nmatch,p2,846201\n"
  expect run_class("", four_students, four_sheets, decided) == success("""
    Sheets: 3 matched, 0 to inspect, 1 set aside
    Students: 3 matched, 0 undecided, 0 likely absent, 1 absent

    APPEAR TO BE ABSENT
    583967  Tom Becker

    DECIDED BY HAND
    p2: 846201 Cy Novak
    p4: set aside

    CONFIDENT MATCHES
    p1  305179  Ann Lee    exact number; name ANN LEE fits; right room
    p3  846202  Di Haddad  number 84620_ (blank in column 6); no name; right room; also fits 846201 Cy Novak, who has sheet p2
    """)
}

test "the CSV lists what was decided by hand" with scenarios {
  decided = "{decisions_header}set aside,p4,\nmatch,p2,846201\n"
  expect run_class("--csv", four_students, four_sheets, decided) == success("""
    status,sheet,number,name,reasons,candidates
    "matched","p1","305179","Ann Lee","exact number; name ANN LEE fits; right room",""
    matched,p2,846201,Cy Novak,decided by hand,
    "matched","p3","846202","Di Haddad","number 84620_ (blank in column 6); no name; right room; also fits 846201 Cy Novak, who has sheet p2",""
    set aside,p4,,,decided by hand,
    absent,,583967,Tom Becker,,
    """)
}

test "an absence by hand settles a sheet, and has no warning" with scenarios {
  students: List<Text> = [
    "846201,Cy Novak,102",
    "846202,Di Haddad,102",
    "583967,Tom Becker,101",
    "962054,Ravi Iyer,102",
  ]
  sheets: List<Text> = ["p1,84620_,,102", "p2,962054,MAX POWER,102"]
  decided = "{decisions_header}absent,,846201\n"
  expect run_class("--csv", students, sheets, decided) == success("""
    status,sheet,number,name,reasons,candidates
    "matched","p1","846202","Di Haddad","number 84620_ (blank in column 6); no name; right room; also fits 846201 Cy Novak, who appears absent",""
    "inspect","p2","","","another assignment is nearly as good (read: number 962054, name MAX POWER, room 102)","962054; nobody"
    absent,,846201,Cy Novak,decided by hand,
    absent,,583967,Tom Becker,unless one of these sheets is theirs: p2,
    undecided,,962054,Ravi Iyer,,p2
    """)
}

test "a wrong match can be corrected" with scenarios {
  students: List<Text> = [
    "583967,Piotr Kowalski,101",
    "417730,Eva Kowalski,101",
    "729438,Wei Li,101",
  ]
  sheets: List<Text> = ["p1,583967,EVA KOWALSKI,101", "p2,______,DAVID LI,102"]
  decided = "{decisions_header}match,p1,417730\nmatch,p2,729438\n"
  expect run_class("--csv", students, sheets, decided) == success("""
    status,sheet,number,name,reasons,candidates
    matched,p1,417730,Eva Kowalski,decided by hand (overrules a confident match),
    matched,p2,729438,Wei Li,decided by hand,
    absent,,583967,Piotr Kowalski,,
    """)
}

test "each kind of decision can overrule a confident match" with scenarios {
  students: List<Text> = [
    "305179,Ann Lee,101",
    "962054,Ravi Iyer,102",
    "846201,Cy Novak,102",
    "583967,Tom Becker,101",
  ]
  sheets: List<Text> = [
    "p1,305179,ANN LEE,101",
    "p2,______,MAX POWER,102",
    "p3,846201,CY NOVAK,102",
    "p4,583967,TOM BECKER,101",
  ]
  decided = "{decisions_header}absent,,583967\nset aside,p3,\nmatch,p2,305179\n"
  expect run_class("", students, sheets, decided) == success("""
    Sheets: 1 matched, 2 to inspect, 1 set aside
    Students: 1 matched, 0 undecided, 0 likely absent, 3 absent

    INSPECT BY HAND
    p1: fits no student who is free (read: number 305179, name ANN LEE, room 101); bears the number of Ann Lee, who has sheet p2
      best  nobody on the roster

    p4: fits no student who is free (read: number 583967, name TOM BECKER, room 101); bears the number of Tom Becker, who appears absent
      best  nobody on the roster

    APPEAR TO BE ABSENT
    Unless one of these sheets is theirs: p1, p4
    962054  Ravi Iyer
    846201  Cy Novak

    DECIDED BY HAND
    p2: 305179 Ann Lee (overrules a confident match)
    p3: set aside (overrules a confident match)
    583967 Tom Becker: absent (overrules a confident match)
    """)
}

test "the decisions may come from a spreadsheet" with scenarios {
  students: List<Text> = ["305179,Ann Lee,101", "301579,Bo Okafor,101", "583967,Tom Becker,101"]
  sheets: List<Text> = [
    "p1,305179,ANN LEE,101",
    "p2,305179,ANN LEE,101",
    "p3,301579,BO OKAFOR,101",
    "p4,______,,101",
  ]
  decided =
    "Sheet,Number,Note,Decision\np3, 301579 ,asked him,MATCH\n,,,\np2,,scanned twice,Set Aside\n"
  expect run_class("", students, sheets, decided) == success("""
    Sheets: 2 matched, 1 to inspect, 1 set aside
    Students: 2 matched, 0 undecided, 1 likely absent, 0 absent

    INSPECT BY HAND
    p4: another assignment is nearly as good (read: number ______, room 101)
      best       583967 Tom Becker     no clear number; no name; right room
      13 behind  nobody on the roster

    LIKELY ABSENT: A HELD SHEET COULD BE THEIRS, BUT NONE POINTS TO THEM
    Unless one of these sheets is theirs: p4
    583967  Tom Becker  see p4

    DECIDED BY HAND
    p2: set aside
    p3: 301579 Bo Okafor

    CONFIDENT MATCHES
    p1  305179  Ann Lee  exact number; name ANN LEE fits; right room
    """)
}

test "a header with no decisions changes nothing" with scenarios {
  options = each("", "--csv")
  with_tool(() => {
    write_file("decisions", decisions_header)
    expect run_command("roster sheets --decisions decisions {options}")
      == run_command("roster sheets {options}")
  })
}
