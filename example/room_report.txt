Room 101
Sheets: 3 matched, 0 to inspect
Students: 4 matched, 0 undecided, 0 likely absent, 0 absent

CONFIDENT MATCHES
p1  305179  Ann Lee          number 301579 (digits 3 and 4 swapped); name ANN L?E fits; right room; bears the number of Bo Okafor, who has sheet p2
p2  301579  Bo Okafor        exact number; name OKAFOR BO fits; right room
p5  058816  José de la Peña  number 58816_ (shifted left by 1); name DELAPENA fits; right room
p6  417730  Margaret Smith   number 4*7730 (double mark in column 2); name M SM?TH fits; room 102 instead of 101
