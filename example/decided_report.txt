Sheets: 6 matched, 0 to inspect, 1 set aside
Students: 6 matched, 0 undecided, 0 likely absent, 3 absent

APPEAR TO BE ABSENT
846201  Cy Novak
962054  Ravi Iyer

DECIDED BY HAND
p3: 846202 Di Haddad
p7: set aside
583967 Tom Becker: absent

CONFIDENT MATCHES
p1  305179  Ann Lee          number 301579 (digits 3 and 4 swapped); name ANN L?E fits; right room; bears the number of Bo Okafor, who has sheet p2
p2  301579  Bo Okafor        exact number; name OKAFOR BO fits; right room
p4  729438  Eve Tanaka       number _72943 (shifted right by 1); name TAN??A E fits; right room
p5  058816  José de la Peña  number 58816_ (shifted left by 1); name DELAPENA fits; right room
p6  417730  Margaret Smith   number 4*7730 (double mark in column 2); name M SM?TH fits; room 102 instead of 101
