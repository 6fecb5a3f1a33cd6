Sheets: 5 matched, 2 to inspect
Students: 5 matched, 3 undecided, 0 likely absent, 1 absent

INSPECT BY HAND
p3: another assignment is nearly as good (read: number 84620_, room 102)
  best  846201 Cy Novak   number 84620_ (blank in column 6); no name; right room
  best  846202 Di Haddad  number 84620_ (blank in column 6); no name; right room

p7: another assignment is nearly as good (read: number 962054, name MAX POWER, room 102)
  best       962054 Ravi Iyer      exact number; name MAX POWER conflicts; right room
  18 behind  nobody on the roster

UNDECIDED: A HELD SHEET POINTS TO THEM
846201  Cy Novak   see p3
846202  Di Haddad  see p3
962054  Ravi Iyer  see p7

APPEAR TO BE ABSENT
Unless one of these sheets is theirs: p7
583967  Tom Becker

CONFIDENT MATCHES
p1  305179  Ann Lee          number 301579 (digits 3 and 4 swapped); name ANN L?E fits; right room; bears the number of Bo Okafor, who has sheet p2
p2  301579  Bo Okafor        exact number; name OKAFOR BO fits; right room
p4  729438  Eve Tanaka       number _72943 (shifted right by 1); name TAN??A E fits; right room
p5  058816  José de la Peña  number 58816_ (shifted left by 1); name DELAPENA fits; right room
p6  417730  Margaret Smith   number 4*7730 (double mark in column 2); name M SM?TH fits; room 102 instead of 101
