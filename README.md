# Exam Sheets Without Owners

In a large course, dozens of students fill in their student number wrongly on a bubble form.
`exam-sheets` works out whose sheets those are. You give it the class roster and the scanner's
readings, and it weighs each sheet's bubbles, name and room against every student, and assigns all the
sheets together. It tells you which matches are confident and why, which sheets to inspect by hand,
and which students appear to have been absent. A course of 900 takes about a second.

## From a scan to a gradebook
Build the command from this folder with `stet release -o out/exam-sheets`. The example below has nine
students in [example/roster.csv](example/roster.csv) and seven sheets in
[example/sheets.csv](example/sheets.csv). [The files](#the-files) says what yours need.

**1. Run the first report.**

```console
$ out/exam-sheets example/roster.csv example/sheets.csv
Sheets: 5 matched, 2 to inspect
Students: 5 matched, 3 undecided, 0 likely absent, 1 absent

INSPECT BY HAND
p3: another assignment is nearly as good (read: number 84620_, room 102)
  best  846201 Cy Novak   number 84620_ (blank in column 6); no name; right room
  best  846202 Di Haddad  number 84620_ (blank in column 6); no name; right room

p7: another assignment is nearly as good (read: number 962054, name MAX POWER, room 102)
  best       962054 Ravi Iyer      exact number; name MAX POWER conflicts; right room
  18 behind  nobody on the roster

UNDECIDED: A HELD SHEET POINTS TO THEM
846201  Cy Novak   see p3
846202  Di Haddad  see p3
962054  Ravi Iyer  see p7

APPEAR TO BE ABSENT
Unless one of these sheets is theirs: p7
583967  Tom Becker

CONFIDENT MATCHES
p1  305179  Ann Lee          number 301579 (digits 3 and 4 swapped); name ANN L?E fits; right room; bears the number of Bo Okafor, who has sheet p2
p2  301579  Bo Okafor        exact number; name OKAFOR BO fits; right room
p4  729438  Eve Tanaka       number _72943 (shifted right by 1); name TAN??A E fits; right room
p5  058816  José de la Peña  number 58816_ (shifted left by 1); name DELAPENA fits; right room
p6  417730  Margaret Smith   number 4*7730 (double mark in column 2); name M SM?TH fits; room 102 instead of 101
```

In a number, `_` is a blank column and `*` is a double mark. Five sheets are matched, though four of
them have a slip in the number. The other two are *held*, which means that you should look at them.
Under each held sheet are its *candidates*, the owners whom it could have, with how many
[points](#how-sheets-are-weighed) each is behind the best.

**2. Decide the held sheets.** Say that you find Di Haddad's signature on the back of p3, that p7 was
a visitor's, and that Tom Becker sent a sick note. Write that in a file, and run the command again.

```console
$ cat example/decisions.csv
decision,sheet,number,note
match,p3,846202,signed on the back
set aside,p7,,a visitor
absent,,583967,sent a sick note
```

```console
$ out/exam-sheets example/roster.csv example/sheets.csv --decisions example/decisions.csv
Sheets: 6 matched, 0 to inspect, 1 set aside
Students: 6 matched, 0 undecided, 0 likely absent, 3 absent

APPEAR TO BE ABSENT
846201  Cy Novak
962054  Ravi Iyer

DECIDED BY HAND
p3: 846202 Di Haddad
p7: set aside
583967 Tom Becker: absent

CONFIDENT MATCHES
p1  305179  Ann Lee          number 301579 (digits 3 and 4 swapped); name ANN L?E fits; right room; bears the number of Bo Okafor, who has sheet p2
p2  301579  Bo Okafor        exact number; name OKAFOR BO fits; right room
p4  729438  Eve Tanaka       number _72943 (shifted right by 1); name TAN??A E fits; right room
p5  058816  José de la Peña  number 58816_ (shifted left by 1); name DELAPENA fits; right room
p6  417730  Margaret Smith   number 4*7730 (double mark in column 2); name M SM?TH fits; room 102 instead of 101
```

**3. Print the result as CSV.** Only a match has both a sheet and a number, so you can join these rows
with the scores by sheet, and then with a gradebook by number.

```console
$ out/exam-sheets example/roster.csv example/sheets.csv --decisions example/decisions.csv --csv
status,sheet,number,name,reasons,candidates
"matched","p1","305179","Ann Lee","number 301579 (digits 3 and 4 swapped); name ANN L?E fits; right room; bears the number of Bo Okafor, who has sheet p2",""
"matched","p2","301579","Bo Okafor","exact number; name OKAFOR BO fits; right room",""
matched,p3,846202,Di Haddad,decided by hand,
"matched","p4","729438","Eve Tanaka","number _72943 (shifted right by 1); name TAN??A E fits; right room",""
"matched","p5","058816","José de la Peña","number 58816_ (shifted left by 1); name DELAPENA fits; right room",""
"matched","p6","417730","Margaret Smith","number 4*7730 (double mark in column 2); name M SM?TH fits; room 102 instead of 101",""
set aside,p7,,,decided by hand,
absent,,846201,Cy Novak,,
absent,,962054,Ravi Iyer,,
absent,,583967,Tom Becker,decided by hand,
```

**Before you give a zero,** look at the sheets in the warning "Unless one of these sheets is theirs".
Those are the *unexplained* sheets, which are held and have "nobody on the roster" as a candidate,
however far behind. Any of them may belong to a student who's listed as absent or likely absent. The
report gives five labels at most. `--csv` gives them all in the `reasons` cell of each `likely absent`
or `absent` row, unless you decided that absence by hand.

## Options and exit codes
- `--decisions FILE` takes what you [decided by hand](#deciding-by-hand), and works out the rest.
- `--margin POINTS` holds a sheet if an assignment of the whole class that gives it another owner,
  or nobody on the roster, is at most that far behind the best one. Such an assignment is *nearly as
  good*. Each 10 points stand for a factor of ten in the odds. The default is 25.
- `--room ROOM` reports on [one room](#one-room), for its proctor to check.
- `--csv` prints a row for each sheet and each unmatched student, in place of the report. A cell that
  a spreadsheet would run as a formula gets a `'` in front, so `=A1` becomes `'=A1`. To keep the two
  apart, `'=A1` becomes `''=A1`. Check any join on such labels. One like `'0012` is printed as it is.

The command exits with 0 after a report, even if sheets are held, and with 1 for a mistake in a file.
It exits with 2 if an option is wrong or is given twice, if the room has no sheet and no student, or
if a file can't be read as UTF-8. It exits with 3 if output was lost.

## The files
The roster and the sheets are both CSV with a header. Columns may be in any order, `room` may be left
out, and all other columns, such as scores, are ignored.

| File | Column | What it holds |
|-|-|-|
| Roster | `number` | The student number, in digits. All have the same length, with any leading zeros. |
| | `name`, `room` | The student's name and assigned room. Either may be empty. |
| Sheets | `sheet` | A label by which you can find the paper. |
| | `name`, `room` | What the scanner read, with `?` for each unreadable character. Either may be empty. |
| | `digit1`, `digit2`, … | The darkness, from 0 to 100, of that column's bubbles 0 to 9, as in `3 4 2 5 3 4 6 91 3 2`. |

A cell that begins with `"` runs on to the next `"`, so two stray quotes, such as ditto marks, could
hide the rows between them. These files and the decisions are therefore refused if any cell, even a
heading or in an ignored column, has a line break and at least as many commas as separate the header's
cells. So in a file of four columns, a note of several lines may have two commas at most.

## Deciding by hand
Once you've looked at the papers, write your answers in a CSV file with these three columns, and run
the command again with `--decisions`. Other columns, such as your notes, are ignored. If you have
several files of decisions, such as one from each proctor, combine them into one with a single header.

| `decision` | `sheet` | `number` | Meaning |
|-|-|-|-|
| `match` | p3 | 846202 | The sheet is this student's. |
| `set aside` | p7 | | The sheet is nobody's: an answer key, a blank page, a second scan. |
| `absent` | | 583967 | No sheet is this student's. |

The word may be in any case, but labels and numbers have to be exact, with any leading zeros. You may
decide any sheet or student, held or not, in one row at most. A mistake names its line, and nothing
is printed.

A decision stands even if the name or the number conflicts. The points stay as they are, and the rest
is worked out among just the assignments that obey you, so deciding one sheet can settle its rivals.

The report lists your decisions under DECIDED BY HAND, and counts them at its top. In `--csv` they
have the status `matched`, `set aside` or `absent`, and the reasons `decided by hand`. One is marked
`(overrules a confident match)` if, without the file, its sheet or its student would have had another
confident match. Check those for slips.

## One room
`--room 101` lists the sheets on which the scanner read that room, and the students whom the roster
assigns to it. Case, spaces and leading zeros don't count. The report begins with `Room 101`, and the
next two lines count just those sheets and students. `--csv` has its usual header and their rows.
For the example, the report is [example/room_report.txt](example/room_report.txt).

The whole class is still assigned together, with `--margin` and all of `--decisions`, so each row
says what it does in the whole report. A mistake in a file is refused whichever room it's about.
- If a student sat in the wrong room, their match is listed in both rooms. One counts the sheet and
  the other the student, so a room's two counts of "matched" can differ.
- Candidates and reasons can name another room's sheet or student. The warning above the absences
  covers the unexplained sheets of every room, since an absent student may have sat elsewhere. The
  report gives this room's first, and `--csv` keeps the whole class's order.
- A sheet or a student whose room is empty or has a `?` belongs to no room. Unless they're matched
  with one who does, only the whole report has a row for them, so check that too.

## How sheets are weighed
A sheet earns points for each student, and 0 for going to nobody.

| Evidence | Points |
|-|-|
| Being on the roster | 10 |
| The number | From -35 to 40. Digits that are rare in the class earn most, and those that everyone shares count only if they're wrong. A blank column costs 18, a double mark 20, a swap 25, a shift 25 to 38 and a wrong digit 30. Faint marks and erasures count in part. |
| The name | From -35 to 40. A right letter earns 5, a wrong one costs 12, and a word that's cut short costs 3. |
| The room | 3 if it's right, and -10 if it's wrong |

A number or a name at -35 *conflicts* with the student's.

## How sure it is
These are the promises that you rely on. Each is proved for every input, whatever you decide by hand.
1. **No student receives two sheets, and no sheet goes to two students.** Every sheet is matched, held
   or set aside.
2. **Test scores never influence a match,** not even if the scan is sorted by score.
3. **A sheet is held whenever another assignment is nearly as good,** even if it bears a valid number.
4. **Nobody is listed as absent if a nearly as good assignment gives them a sheet.**
5. **Your decisions always stand,** and are never shown as the program's own matches.

The proofs show that the result follows from the points, and not that a match is right: see
[Limits](#limits). The points that a number or a name earns are only tested, and so is laying the
report out as text. The proofs are about runs that finish, and they trust the libraries' claims.

They also start from two things that are checked on every run. A library finds the best assignment,
and the program stops if that gives a student two sheets, or if another assignment earns more.

### What else is proved
**The matching.** Only the assignments that obey your decisions count here. A sheet that you haven't
decided is matched if all the nearly as good ones give it to the same student, and otherwise its
candidates are just the owners that they give it. A student is absent exactly when none of them gives
that student a sheet, and a decided student is no other sheet's match or candidate. A decision counts
as overruling exactly when, with no decisions and at the same margin, its sheet or its student would
have another confident match.

Swapping any two sheets in the scan, along with what's decided about them, changes no match, candidate
or absence. Two sheets with the same name, room and bubbles are both held, unless you decide one.

**The points.** The points for a sheet and a student are 10 plus those for the number, the name and the
room, and the same evidence is kept for the reasons. Decisions don't change them. At a margin of 20 or
more, a confident match has no number or name that conflicts, and at least one of the two earns
points. A column whose ten bubbles all have a darkness of 50 or more favors no digit.

**The files, if they're accepted.** Each row of the scan or the roster that isn't empty becomes one
sheet or one student, and no label or number is there twice. Each row of the decisions is carried
out, in whatever order they are, and nothing else is decided by hand. The output is worked out from
just the columns that this page names, and the options. No cell has both a line break and as many
commas as separate the header's cells. With fewer, it's taken for a note, even if stray quotes made it.

**The output.** For the report, these proofs stop before its sections are laid out as text. For
`--csv`, they leave out how many `'` marks a cell is printed with.
- Both list each sheet once and each student once. What they call matched, set aside, held or absent
  is what the matching found.
- Your decisions are listed as decided by hand, and are marked if, and only if, they overrule.
- In `--csv`, only a match has both a sheet and a number, your decisions have no candidates, and no
  line has a cell that a spreadsheet would run as a formula.
- In `--csv`, each `absent` or `likely absent` row that isn't by hand names just the unexplained
  sheets, once each and sorted as text. The report's warnings are made from the same list. Any other
  sheet was set aside, or goes to a student who isn't absent in every nearly as good assignment.
- With `--room`, the rows are those of the room's sheets and students, and of any that are matched
  with them. Only the room's own are counted as matched. The warning still covers the whole class,
  and the report's has the room's own sheets first.
- A sheet or a student is in the room that's spelled exactly like theirs, and in none if theirs is
  empty or has a `?`.

### What is only tested
**The points** for bubbles, slips, names and rooms are tested, and so is which numbers and names
conflict. Those for numbers are compared with a plain model. A blank grid earns none, and nor does a
number with half its digits wrong. Tests show that the default margin holds a nameless sheet whose
swapped digits spell the number of a missing student in the same room, and a sheet like ANNA
KOWALSKI's with Piotr Kowalski's number. They also show that the roster's order changes no row.

**The files and the options** are tested to show that a valid file is accepted, even with a note of
several lines, and that the run finishes and uses the margin, the room and the decisions that you
gave. So is refusing an option that's given twice, a sheet or a student who's decided twice, or an
unknown room, and so is which line a refusal names.

**Telling rooms apart** is tested, whatever their case, spaces and leading zeros, and so is leaving
the other rooms out. A room's rows are compared with those of the whole report, for words and order.

**The printed report** is read back and compared with the matching, along with the counts at its top
and its warnings. The wording of the reasons, the printed candidates and how far each is behind, and
whether a student is printed as "likely absent" or "undecided" are only tested too. So is which cells
of `--csv` get an added `'`, and that no two labels are printed alike.

## Limits
A confident match can still be wrong, and the sheet's real owner may then be listed as absent with no
warning.
- A sheet with no name goes to an absent classmate if a wrong digit spells their number.
- A nameless sheet whose swapped digits spell an absent classmate's number can go to them, if its
  owner has another room or none.
- A middle name can mislead. With a blank number, Ann Lee's ANN MARIE LEE goes to an absent Ann Marie
  Leeds.
- A sheet with a classmate's number can go to them if the names share a word. DAVID WU's goes to David
  Johnson, and EVA KOWALSKI's to Piotr Kowalski. Two such students who bubble each other's numbers can
  get each other's sheets.
- Someone who isn't on the roster can be matched to an absent student who shares part of their name.
  A stranger's sheet needs no name at all, if its number is close to an absent student's.
- Each row of the scan is a different paper, so a second scan that reads differently can be matched
  to a classmate.
- A margin below 20 can match a name that conflicts.

A slip in the decisions is marked only if it overrules a confident match. If you give a held sheet to
the wrong candidate, its rival may be matched wrongly too, and confidently.

Paper has to read below 50, and darker paper reads as blank. Faint marks count, so six at 25 on paper
of 4 can match a sheet.

In 180 simulated courses of 900, each with 90 careless students and 3 who weren't on the roster, none
of some 154,000 matches was wrong, and a course had 10 held sheets on average. With `--margin 20`, 3
were wrong and a course had 8. The points are estimates, and haven't been fitted to real scans.
