// The warning that an unexplained sheet may be an absent student's.
import server/scenarios
import /src/main { run_class, success }

const wei_and_classmates: List<Text> = [
  "962054,Tom Becker,102",
  "729438,Wei Li,101",
  "846201,Cy Novak,101",
  "846202,Di Haddad,101",
]

// Wei Li sat in the wrong room, left the number blank and signed as David.
const sheets_with_david: List<Text> = [
  "p7,______,DAVID LI,102",
  "p1,962054,TOM BECKER,102",
  "p3,84620_,,101",
]

test "the absences come with a warning if a sheet fits nobody" with scenarios {
  expect run_class("", wei_and_classmates, sheets_with_david) == success("""
    Sheets: 1 matched, 2 to inspect
    Students: 1 matched, 2 undecided, 0 likely absent, 1 absent

    INSPECT BY HAND
    p7: fits no student who is free (read: number ______, name DAVID LI, room 102)
      best  nobody on the roster

    p3: another assignment is nearly as good (read: number 84620_, room 101)
      best  846201 Cy Novak   number 84620_ (blank in column 6); no name; right room
      best  846202 Di Haddad  number 84620_ (blank in column 6); no name; right room

    UNDECIDED: A HELD SHEET POINTS TO THEM
    846201  Cy Novak   see p3
    846202  Di Haddad  see p3

    APPEAR TO BE ABSENT
    Unless one of these sheets is theirs: p7
    729438  Wei Li

    CONFIDENT MATCHES
    p1  962054  Tom Becker  exact number; name TOM BECKER fits; right room
    """)
}

test "a sheet is in the warning even if nobody is only its second candidate" with scenarios {
  students = wei_and_classmates + ["305179,Ann Lee,101"]
  expect run_class("--csv", students, sheets_with_david + ["p2,305179,MAX POWER,101"])
    == success("""
      status,sheet,number,name,reasons,candidates
      inspect,p7,,,"fits no student who is free (read: number ______, name DAVID LI, room 102)",nobody
      "matched","p1","962054","Tom Becker","exact number; name TOM BECKER fits; right room",""
      "inspect","p3","","","another assignment is nearly as good (read: number 84620_, room 101)","846201; 846202"
      "inspect","p2","","","another assignment is nearly as good (read: number 305179, name MAX POWER, room 101)","305179; nobody"
      absent,,729438,Wei Li,"unless one of these sheets is theirs: p2, p7",
      undecided,,846201,Cy Novak,,p3
      undecided,,846202,Di Haddad,,p3
      undecided,,305179,Ann Lee,,p2
      """)
}

test "a blank page doesn't take the warning away" with scenarios {
  sheets: List<Text> = ["p1,______,DAVID LI,102", "p2,417730,BO OKAFOR,102", "p3,______,,"]
  expect run_class("", ["305179,Wei Li,101", "417730,Bo Okafor,102"], sheets) == success("""
    Sheets: 1 matched, 2 to inspect
    Students: 1 matched, 0 undecided, 1 likely absent, 0 absent

    INSPECT BY HAND
    p1: fits no student who is free (read: number ______, name DAVID LI, room 102)
      best  nobody on the roster

    p3: another assignment is nearly as good (read: number ______)
      best       305179 Wei Li         no clear number; no name
      10 behind  nobody on the roster

    LIKELY ABSENT: A HELD SHEET COULD BE THEIRS, BUT NONE POINTS TO THEM
    Unless one of these sheets is theirs: p1, p3
    305179  Wei Li  see p3

    CONFIDENT MATCHES
    p2  417730  Bo Okafor  exact number; name BO OKAFOR fits; right room
    """)
}

test "the CSV warns of the absent and the likely absent, but not the undecided" with scenarios {
  students: List<Text> = [
    "305179,Wei Li,101",
    "846201,Cy Novak,101",
    "846202,Di Haddad,101",
    "583967,Tom Becker,102",
  ]
  sheets: List<Text> = ["p2,______,MAX POWER,102", "p3,84620_,,101", "p10,______,DAVID LI,204"]
  expect run_class("--csv", students, sheets) == success("""
    status,sheet,number,name,reasons,candidates
    "inspect","p2","","","another assignment is nearly as good (read: number ______, name MAX POWER, room 102)","nobody; 583967"
    "inspect","p3","","","another assignment is nearly as good (read: number 84620_, room 101)","846201; 846202"
    inspect,p10,,,"fits no student who is free (read: number ______, name DAVID LI, room 204)",nobody
    absent,,305179,Wei Li,"unless one of these sheets is theirs: p10, p2",
    undecided,,846201,Cy Novak,,p3
    undecided,,846202,Di Haddad,,p3
    likely absent,,583967,Tom Becker,"unless one of these sheets is theirs: p10, p2",p2
    """)
}

const seven_strangers: List<Text> = [
  "p9,______,QUINN ZYX,102",
  "p2,______,MAX POWER,102",
  "p10,______,SUE WRIGHT,102",
  "p7,______,HUGH JUDD,102",
  "p4,______,GUY FRUMP,102",
  "p1,______,RUFUS WYM,102",
  "p30,______,MURPH YUGG,102",
]

test "the report's warning gives the first five labels, sorted as text" with scenarios {
  expect run_class("", ["305179,Ann Lee,101"], seven_strangers) == success("""
    Sheets: 0 matched, 7 to inspect
    Students: 0 matched, 0 undecided, 0 likely absent, 1 absent

    INSPECT BY HAND
    p9: fits no student who is free (read: number ______, name QUINN ZYX, room 102)
      best  nobody on the roster

    p2: fits no student who is free (read: number ______, name MAX POWER, room 102)
      best  nobody on the roster

    p10: fits no student who is free (read: number ______, name SUE WRIGHT, room 102)
      best  nobody on the roster

    p7: fits no student who is free (read: number ______, name HUGH JUDD, room 102)
      best  nobody on the roster

    p4: fits no student who is free (read: number ______, name GUY FRUMP, room 102)
      best  nobody on the roster

    p1: fits no student who is free (read: number ______, name RUFUS WYM, room 102)
      best  nobody on the roster

    p30: fits no student who is free (read: number ______, name MURPH YUGG, room 102)
      best  nobody on the roster

    APPEAR TO BE ABSENT
    Unless one of these sheets is theirs: p1, p10, p2, p30, p4 and 2 more
    305179  Ann Lee
    """)
}

test "the CSV's warning gives all the labels" with scenarios {
  expect run_class("--csv", ["305179,Ann Lee,101"], seven_strangers) == success("""
    status,sheet,number,name,reasons,candidates
    inspect,p9,,,"fits no student who is free (read: number ______, name QUINN ZYX, room 102)",nobody
    inspect,p2,,,"fits no student who is free (read: number ______, name MAX POWER, room 102)",nobody
    inspect,p10,,,"fits no student who is free (read: number ______, name SUE WRIGHT, room 102)",nobody
    inspect,p7,,,"fits no student who is free (read: number ______, name HUGH JUDD, room 102)",nobody
    inspect,p4,,,"fits no student who is free (read: number ______, name GUY FRUMP, room 102)",nobody
    inspect,p1,,,"fits no student who is free (read: number ______, name RUFUS WYM, room 102)",nobody
    inspect,p30,,,"fits no student who is free (read: number ______, name MURPH YUGG, room 102)",nobody
    absent,,305179,Ann Lee,"unless one of these sheets is theirs: p1, p10, p2, p30, p4, p7, p9",
    """)
}

test "there's no warning if nobody is absent" with scenarios {
  sheets: List<Text> = ["p1,962054,TOM BECKER,102", "key,______,ANSWER KEY,"]
  expect run_class("", ["962054,Tom Becker,102"], sheets) == success("""
    Sheets: 1 matched, 1 to inspect
    Students: 1 matched, 0 undecided, 0 likely absent, 0 absent

    INSPECT BY HAND
    key: fits no student who is free (read: number ______, name ANSWER KEY)
      best  nobody on the roster

    CONFIDENT MATCHES
    p1  962054  Tom Becker  exact number; name TOM BECKER fits; right room
    """)
}

test "a room's warnings begin with its own sheets" with scenarios {
  sheets: List<Text> = [
    "z2,______,A L,101",
    "a3,999999,MAX POWER,102",
    "a1,999999,MAX POWER,1?1",
    "a2,999999,MAX POWER,102",
    "a4,999999,MAX POWER,",
    "z10,999999,MAX POWER,0101",
  ]
  expect run_class("--room 101", ["305179,Ann Lee,101", "846202,Tom Becker,101"], sheets)
    == success("""
      Room 101
      Sheets: 0 matched, 2 to inspect
      Students: 0 matched, 0 undecided, 1 likely absent, 1 absent

      INSPECT BY HAND
      z2: another assignment is nearly as good (read: number ______, name A L, room 101)
        best       305179 Ann Lee        no clear number; name A L fits; right room
        17 behind  nobody on the roster

      z10: fits no student who is free (read: number 999999, name MAX POWER, room 0101)
        best  nobody on the roster

      LIKELY ABSENT: A HELD SHEET COULD BE THEIRS, BUT NONE POINTS TO THEM
      Unless one of these sheets is theirs: z10, z2, a1, a2, a3 and 1 more
      305179  Ann Lee  see z2

      APPEAR TO BE ABSENT
      Unless one of these sheets is theirs: z10, z2, a1, a2, a3 and 1 more
      846202  Tom Becker
      """)
}
