# Exam Sheets Without Owners

`exam-sheets` assigns scanned answer sheets to a class roster despite badly filled student numbers.
It weighs each sheet's bubbles, name and room against every student, and assigns all the sheets
together. You get confident matches with reasons, sheets to inspect by hand, and the students who
appear to have been absent. A course of 900 takes about a second.

## Running it

    stet release -o out/exam-sheets
    out/exam-sheets example/roster.csv example/sheets.csv
    out/exam-sheets example/roster.csv example/sheets.csv --csv --margin 30
    out/exam-sheets example/roster.csv example/sheets.csv --decisions example/decisions.csv
    out/exam-sheets example/roster.csv example/sheets.csv --room 101

The first run prints [example/report.txt](example/report.txt), in which `_` is a blank column and
`*` a double mark. The last two print [example/decided_report.txt](example/decided_report.txt) and
[example/room_report.txt](example/room_report.txt).

- `--margin POINTS` holds a sheet if an assignment of the whole class that gives it another owner,
  or nobody on the roster, is at most that far behind the best one. Each 10 points stand for a factor
  of ten in the odds. The default is 25.
- `--decisions FILE` takes what you [decided by hand](#deciding-by-hand), and works out the rest.
- `--room ROOM` reports on [one room](#one-room), for its proctor to check.
- `--csv` prints a row for each sheet and each unmatched student. Only a match has both a sheet and a
  number, so you can join it with the scores and then with a gradebook. A cell that a spreadsheet
  would run as a formula gets a `'` in front, so `=A1` becomes `'=A1`. To keep the two apart, `'=A1`
  becomes `''=A1`. Check any join on such labels. One like `'0012` is printed as it is.

A held sheet is *unexplained* if "nobody on the roster" is one of its candidates, however far behind.
It may be the sheet of a student who's listed as absent or likely absent, so look at it before you
give a zero. The report warns of these under LIKELY ABSENT and APPEAR TO BE ABSENT, with five labels
at most. `--csv` gives all their labels in the `reasons` cell of each `likely absent` or `absent`
row, unless that absence is by hand.

It exits with 0 after a report, even if sheets are held, with 1 for a mistake in a file, with 2 for a
wrong option, one that's given twice, a room that has no sheet and no student, or a file that can't
be read as UTF-8, and with 3 if output was lost.

## The files
Both are CSV with a header. Columns may be in any order, `room` may be left out, and all other
columns, such as scores, are ignored.

| File | Column | What it holds |
|-|-|-|
| Roster | `number` | The student number, in digits. All have the same length, with any leading zeros. |
| | `name`, `room` | The student's name and assigned room. Either may be empty. |
| Sheets | `sheet` | A label by which you can find the paper. |
| | `name`, `room` | What the scanner read, with `?` for each unreadable character. Either may be empty. |
| | `digit1`, `digit2`, … | The darkness, from 0 to 100, of that column's bubbles 0 to 9, as in `3 4 2 5 3 4 6 91 3 2`. |

A cell that begins with `"` runs on to the next `"`, so two stray quotes, such as ditto marks, could
hide the rows between them. These files and the decisions are therefore refused if any cell, even a
heading or in an ignored column, has a line break and at least as many commas as separate the header's
cells. So in a file of four columns, a note of several lines may have two commas at most.

## Deciding by hand
Once you've looked at the papers, write your answers in a CSV file with these three columns, and run
the command again with `--decisions`. Other columns, such as your notes, are ignored. If you have
several files of decisions, such as one from each proctor, combine them into one with a single header.

| `decision` | `sheet` | `number` | Meaning |
|-|-|-|-|
| `match` | p3 | 846202 | The sheet is this student's. |
| `set aside` | p7 | | The sheet is nobody's: an answer key, a blank page, a second scan. |
| `absent` | | 583967 | No sheet is this student's. |

The word may be in any case, but labels and numbers have to be exact, with any leading zeros. You may
decide any sheet or student, held or not, in one row at most. A mistake names its line, and nothing
is printed.

A decision stands even if the name or the number conflicts. The points stay as they are, and the rest
is decided among just the assignments that obey you, so settling one sheet can settle its rivals.

The report lists your decisions under DECIDED BY HAND, and counts them at its top. In `--csv` they
have the status `matched`, `set aside` or `absent`, and the reasons `decided by hand`. One is marked
`(overrules a confident match)` if, without the file, its sheet or its student would have had another
confident match. Check those for slips.

## One room
`--room 101` lists the sheets on which the scanner read that room, and the students whom the roster
assigns to it. Case, spaces and leading zeros don't count. The report begins with `Room 101`, and the
next two lines count just those sheets and students. `--csv` has its usual header and their rows.

The whole class is still assigned together, with `--margin` and all of `--decisions`, so each row
says what it does in the whole report. A mistake in a file is refused whichever room it's about.
- If a student sat in the wrong room, their match is listed in both rooms. One counts the sheet and
  the other the student, so a room's two counts of "matched" can differ.
- Candidates and reasons can name another room's sheet or student. The warning above the absences
  covers the unexplained sheets of every room, since an absent student may have sat elsewhere. The
  report gives this room's first, and `--csv` keeps the whole class's order.
- A sheet or a student whose room is empty or has a `?` belongs to no room. Unless they're matched
  with one who does, only the whole report has a row for them, so check that too.

## How sheets are weighed
A sheet earns points for each student, and 0 for going to nobody.

| Evidence | Points |
|-|-|
| Being on the roster | 10 |
| The number | From -35 to 40. Digits that are rare in the class earn most, and those that everyone shares count only if they're wrong. A blank column costs 18, a double mark 20, a swap 25, a shift 25 to 38 and a wrong digit 30. Faint marks and erasures count in part. |
| The name | From -35 to 40. A right letter earns 5, a wrong one costs 12, and a word that's cut short costs 3. |
| The room | 3 if it's right, and -10 if it's wrong |

A number or a name at -35 *conflicts* with the student's.

## How sure it is
The proofs are about runs that finish, and they trust the libraries' claims. They show that the
result follows from the points, and not that a match is right: see [Limits](#limits).

**Checked on every run.** A library finds the best assignment. The program stops if that gives a
student two sheets, or if another assignment earns more. The proofs below start from those two checks.

**Proved about the matching,** whatever points the numbers, names and rooms earn, and whatever is
decided by hand. Only the assignments that obey the decisions by hand count here.
- Every decision by hand stands, and none is taken for the program's own match. A decided student is
  no other sheet's match or candidate.
- Any other sheet is matched if every assignment within the margin of the best gives it to the same
  student. Otherwise it's held.
- A held sheet's candidates are just the owners that those assignments give it, and a student is
  absent exactly when none of them gives that student a sheet.
- Every sheet is matched, held or set aside, and no student number is on two matches, by hand or not.
- The points for a sheet and a student are 10 plus those for that sheet's number, name and room
  against that student's, and the same evidence is kept for the reasons. Decisions don't change them.
- At a margin of 20 or more, a confident match has no number or name that conflicts, and at least
  one of the two earns points.
- A decision counts as overruling exactly when, with no decisions and at the same margin, its sheet or
  its student would have another confident match.
- Swapping any two sheets in the scan, along with what's decided about them, changes no match,
  candidate or absence, so sorting it by score doesn't. Two sheets with the same name, room and
  bubbles are both held, unless one is decided by hand. A second scan that was read differently
  counts as another paper.

**Proved about the bubbles:** a column whose ten bubbles all have a darkness of 50 or more favors no
digit.

**Proved about the files,** if they're accepted:
- No cell has both a line break and as many commas as separate the header's cells. With fewer, it's
  taken for a note, even if stray quotes made it.
- In the scan and the roster, each row after the header that isn't empty becomes one sheet or one
  student, made from just the columns under "The files". No label or number is accepted twice.
- Each row of the decisions is carried out, and nothing else is decided by hand. The order of the
  rows and any other columns make no difference.
- Scores can't influence the output. It's worked out from just the columns under "The files", the
  decisions and the options.

**Proved about the output.** For the report, the proofs stop before it's laid out as text. For
`--csv`, they leave out how many `'` marks a cell is printed with.
- No line of `--csv` has a cell that a spreadsheet would run as a formula.
- Both list each sheet once and each student once. What they call matched, set aside, held or absent
  is what the matching found.
- Decisions by hand are marked if, and only if, they overrule. The report has a section for them, and
  in `--csv` they say `decided by hand` and have no candidates.
- In `--csv`, only a match has both a sheet and a number.
- In `--csv`, each `absent` or `likely absent` row that isn't by hand names all the unexplained sheets
  and no others, once each and sorted as text. The report's warnings are made from the same list.
- A sheet that isn't on that list was set aside, or else every assignment within the margin gives it
  to a student who isn't absent.
- With `--room`, the rows are those of the room's sheets and students, and of any that are matched
  with them. Only the room's own are counted as matched, and the warning still covers the whole class.
  The report's warning has the room's own sheets first and then the others, each sorted as text.
- A sheet or a student is in the room that's spelled exactly like theirs, and in none if theirs is
  empty or has a `?`. Telling two rooms apart is only tested, and so is leaving the other rooms out.

**Only tested:**
- The other points for bubbles, slips, names and rooms, and so which numbers and names conflict. A
  blank grid earns none, and nor does a number with half its digits wrong. The points for numbers
  are compared with a plain model.
- That valid files are accepted and that the run finishes.
- That the margin, the room and the decisions that you give are the ones that are used, and that an
  option that's given twice is refused.
- That a sheet or a student who's decided twice is refused, and that a mistake in the decisions names
  the first line at fault.
- That the default margin holds a nameless sheet whose swapped digits spell the number of a missing
  student in the same room, and a sheet like ANNA KOWALSKI's with Piotr Kowalski's number.
- That the roster's order changes no row.
- That a room is found whatever its case, spaces and leading zeros, that one with no sheet and no
  student is refused, and that its rows have the same words and order as in the whole report.
- Which cells of `--csv` get an added `'`, and that no two labels are printed alike.
- That a file isn't refused for a note of several lines that has fewer commas than the header, and
  that a refusal for a stray quote names the line where its row begins.
- The report's layout, which is read back and compared with the matching. That includes the counts
  at its top, printing the warning, and cutting it short.
- The wording of the reasons, the printed lists of candidates and how far each is behind, and whether
  a student is printed as "likely absent" or "undecided".

## Limits
A confident match can still be wrong:
- A sheet with no name goes to an absent classmate if a wrong digit spells their number. Its owner
  is then listed as absent.
- So does a sheet that bears an absent relative's number, if its given name is short or much like
  theirs. EVA KOWALSKI with Piotr Kowalski's number goes to Piotr.
- Someone who isn't on the roster can be matched to an absent student who shares part of their name.
- Each row of the scan is a different paper, so a second scan that reads differently can be matched
  to a classmate.

A slip in the decisions is marked only if it overrules a confident match. If you give a held sheet to
the wrong candidate, its rival may be matched wrongly too, and confidently.

Paper has to read below 50, and darker paper reads as blank. Faint marks count, so six at 25 on paper
of 4 can match a sheet.

In 180 simulated courses of 900, each with 90 careless students and 3 who weren't on the roster, none
of some 154,000 matches was wrong, and a course had 10 held sheets on average. With `--margin 20`, 3
were wrong and a course had 8. The points are estimates, and haven't been fitted to real scans.
