// What --room shows, and which rooms can be asked for.
import server/scenarios
import /src/main { decisions_header, refusal, run_class, success }

const two_rooms: List<Text> = [
  "305179,Ann Lee,101",
  "846201,Cy Novak,102",
  "301579,Bo Okafor,101",
  "846202,Di Haddad,102",
  "729438,Eve Tanaka,102",
  "417730,Margaret Smith,101",
  "583967,Tom Becker,102",
]

const two_rooms_sheets: List<Text> = [
  "p1,301579,ANN L?E,101",
  "p2,_72943,TAN??A E,102",
  "p3,84620_,,102",
  "p4,301579,OKAFOR BO,101",
]

const visitor: List<Text> = ["p5,160584,ZYGMUNT WURZ,102"]

test "--room reports on that room alone" with scenarios {
  expect run_class("--room 101", two_rooms, two_rooms_sheets) == success("""
    Room 101
    Sheets: 2 matched, 0 to inspect
    Students: 2 matched, 0 undecided, 0 likely absent, 1 absent

    APPEAR TO BE ABSENT
    417730  Margaret Smith

    CONFIDENT MATCHES
    p1  305179  Ann Lee    number 301579 (digits 3 and 4 swapped); name ANN L?E fits; right room; bears the number of Bo Okafor, who has sheet p4
    p4  301579  Bo Okafor  exact number; name OKAFOR BO fits; right room
    """)
}

test "a room's report has its held sheets and its warning" with scenarios {
  expect run_class("--room 102", two_rooms, two_rooms_sheets + visitor) == success("""
    Room 102
    Sheets: 1 matched, 2 to inspect
    Students: 1 matched, 2 undecided, 0 likely absent, 1 absent

    INSPECT BY HAND
    p3: another assignment is nearly as good (read: number 84620_, room 102)
      best  846201 Cy Novak   number 84620_ (blank in column 6); no name; right room
      best  846202 Di Haddad  number 84620_ (blank in column 6); no name; right room

    p5: fits no student who is free (read: number 160584, name ZYGMUNT WURZ, room 102)
      best  nobody on the roster

    UNDECIDED: A HELD SHEET POINTS TO THEM
    846201  Cy Novak   see p3
    846202  Di Haddad  see p3

    APPEAR TO BE ABSENT
    Unless one of these sheets is theirs: p5
    583967  Tom Becker

    CONFIDENT MATCHES
    p2  729438  Eve Tanaka  number _72943 (shifted right by 1); name TAN??A E fits; right room
    """)
}

test "a room's CSV has the header and that room's rows" with scenarios {
  expect run_class("--room 102 --csv", two_rooms, two_rooms_sheets) == success("""
    status,sheet,number,name,reasons,candidates
    "matched","p2","729438","Eve Tanaka","number _72943 (shifted right by 1); name TAN??A E fits; right room",""
    "inspect","p3","","","another assignment is nearly as good (read: number 84620_, room 102)","846201; 846202"
    undecided,,846201,Cy Novak,,p3
    undecided,,846202,Di Haddad,,p3
    absent,,583967,Tom Becker,,
    """)
}

test "a room is found however it's spelled, and printed as it was typed" with scenarios {
  students: List<Text> = [
    "305179,Ann Lee,B2",
    "729438,Eve Tanaka,101",
    "417730,Margaret Smith,b2",
    "583967,Tom Becker,",
    "962054,Ravi Iyer,B20",
  ]
  sheets: List<Text> = [
    "p1,729438,EVE TANAKA,1?1",
    "p2,417730,M SM?TH,0B2",
    "p3,962054,RAVI IYER,B20",
    "p4,305179,ANN LEE,B 2",
  ]
  expect run_class("--room 'b 2'", students, sheets) == success("""
    Room b 2
    Sheets: 2 matched, 0 to inspect
    Students: 2 matched, 0 undecided, 0 likely absent, 0 absent

    CONFIDENT MATCHES
    p2  417730  Margaret Smith  exact number; name M SM?TH fits; right room
    p4  305179  Ann Lee         exact number; name ANN LEE fits; right room
    """)
}

test "a decision about another room is no mistake, and isn't listed" with scenarios {
  decided = decisions_header
    + "absent,,417730\nmatch,p3,846202\nset aside,p5,\nmatch,p4,301579\nabsent,,583967\n"
  expect run_class("--room 102 --margin 30", two_rooms, two_rooms_sheets + visitor, decided)
    == success("""
      Room 102
      Sheets: 2 matched, 0 to inspect, 1 set aside
      Students: 2 matched, 0 undecided, 0 likely absent, 2 absent

      APPEAR TO BE ABSENT
      846201  Cy Novak

      DECIDED BY HAND
      p3: 846202 Di Haddad
      p5: set aside
      583967 Tom Becker: absent

      CONFIDENT MATCHES
      p2  729438  Eve Tanaka  number _72943 (shifted right by 1); name TAN??A E fits; right room
      """)
}

test "a room lists its visitors, and its student's sheet from another room" with scenarios {
  students: List<Text> = [
    "305179,Ann Lee,101",
    "417730,Bo Okafor,101",
    "846201,Cy Novak,102",
    "729438,Eve Tanaka,102",
  ]
  sheets: List<Text> = [
    "p1,305179,ANN LEE,102",
    "p2,729438,EVE TANAKA,102",
    "p3,______,,102",
    "p4,______,,101",
    "p5,417730,BO OKAFOR,102",
  ]
  decided = "{decisions_header}match,p4,846201\nset aside,p3,\n"
  expect run_class("--room 102", students, sheets, decided) == success("""
    Room 102
    Sheets: 3 matched, 0 to inspect, 1 set aside
    Students: 2 matched, 0 undecided, 0 likely absent, 0 absent

    DECIDED BY HAND
    p3: set aside
    p4: 846201 Cy Novak

    CONFIDENT MATCHES
    p1  305179  Ann Lee     exact number; name ANN LEE fits; room 102 instead of 101
    p2  729438  Eve Tanaka  exact number; name EVE TANAKA fits; right room
    p5  417730  Bo Okafor   exact number; name BO OKAFOR fits; room 102 instead of 101
    """)
}

test "a room may have a student and no sheet" with scenarios {
  expect run_class("--room 204", two_rooms + ["962054,Ravi Iyer,204"], two_rooms_sheets)
    == success("""
      Room 204
      Sheets: 0 matched, 0 to inspect
      Students: 0 matched, 0 undecided, 0 likely absent, 1 absent

      APPEAR TO BE ABSENT
      962054  Ravi Iyer
      """)
}

test "a room with no sheet and no student is named, and nothing is printed" with scenarios {
  expect run_class("--room 103 {each("", "--csv")}", two_rooms, two_rooms_sheets)
    == refusal(2, "room \"103\" has no sheet and no student")
}

test "a room that's blank or has a ? can't be asked for" with scenarios {
  room = each("", " ", "1?1")
  students: List<Text> = ["305179,Ann Lee,{room}", "301579,Bo Okafor,0"]
  expect run_class("--room '{room}'", students, ["p1,305179,ANN LEE,{room}"])
    == refusal(2, "room \"{room}\" has no sheet and no student")
}

test "a mistake in a file is refused, whichever room is asked for" with scenarios {
  option = "--room {each("101", "103")}"
  expect run_class(option, two_rooms + ["729438,Eve Tanaka,102"], two_rooms_sheets)
    == refusal(1, "roster: line 9: the number 729438 is listed twice")

  expect run_class(option, two_rooms, two_rooms_sheets + ["p3,______,,102"])
    == refusal(1, "sheets: line 6: the sheet p3 is listed twice")

  decided = "{decisions_header}match,p3,846201\nabsent,,846201\n"
  expect run_class(option, two_rooms, two_rooms_sheets, decided)
    == refusal(1, "decisions: line 3: the number 846201 is listed twice")
}
