# Exam Sheets Without Owners

`exam-sheets` assigns scanned answer sheets to a class roster despite badly filled student numbers.
It weighs each sheet's bubbles, name and room against every student, and assigns all the sheets
together. You get confident matches with reasons, sheets to inspect by hand, and the students who
appear to have been absent. A course of 900 takes about a second.

## Running it

    stet release -o out/exam-sheets
    out/exam-sheets example/roster.csv example/sheets.csv
    out/exam-sheets example/roster.csv example/sheets.csv --csv --margin 30

The first run prints [example/report.txt](example/report.txt), in which `_` is a blank column and
`*` a double mark.

- `--margin POINTS` holds a sheet if an assignment of the whole class that gives it another owner,
  or nobody on the roster, is at most that far behind the best one. Each 10 points stand for a factor
  of ten in the odds. The default is 20.
- `--csv` prints a row for each sheet and each unmatched student. Only a match has both a sheet and a
  number, so you can join it with the scores and then with a gradebook.

It exits with 0 after a report, even if sheets are held, with 1 for a mistake in a file, with 2 for a
wrong option or a file that can't be read as UTF-8, and with 3 if output was lost.

## The files
Both are CSV with a header. Columns may be in any order, `room` may be left out, and all other
columns, such as scores, are ignored.

| File | Column | What it holds |
|-|-|-|
| Roster | `number` | The student number, in digits. All have the same length, with any leading zeros. |
| | `name`, `room` | The student's name and assigned room. Either may be empty. |
| Sheets | `sheet` | A label by which you can find the paper. |
| | `name`, `room` | What the scanner read, with `?` for each unreadable character. Either may be empty. |
| | `digit1`, `digit2`, … | The darkness, from 0 to 100, of that column's bubbles 0 to 9, as in `3 4 2 5 3 4 6 91 3 2`. |

## How sheets are weighed
A sheet earns points for each student, and 0 for going to nobody.

| Evidence | Points |
|-|-|
| Being on the roster | 10 |
| The number | From -35 to 40. Digits that are rare in the class earn most. A blank column costs 18, a double mark 20, a swap 25, a shift 25 to 38 and a wrong digit 30. Faint marks and erasures count in part. |
| The name | From -35 to 40. A right letter earns 5, a wrong one costs 12, and a word that's cut short costs 3. |
| The room | 3 if it's right, and -10 if it's wrong |

A number or a name at -35 *conflicts* with the student's.

## How sure it is
**Proved,** for the points that the program worked out:
- A sheet is matched only if every assignment within the margin of the best gives it to that student,
  and a student is called absent only if none of them gives that student a sheet.
- Every sheet gets just one verdict, and no sheet label or student number is accepted twice.
- At a margin of 20 or more, no sheet is matched to a student with whom its number or name conflicts.

**Checked on every run:** the solver gives no student two sheets, or the program stops. From that
it's proved that no student number is on two matches.

**Only tested:**
- Scores never influence a match. It's proved that the step which picks a file's columns lets no
  other cell through. The whole command is tested with changed scores and reordered rows.
- No sheet is held needlessly, which is compared with trying every assignment of small classes.
- Reading the files, the points for slips, names and rooms, the difference between "likely absent"
  and "undecided", and printing the verdicts.

A confident match can still be wrong, as when a sheet has no name and its slip spells the number of
an absent classmate in the same room. In 180 simulated courses of 900, each with 90 careless students
and 3 who weren't on the roster, 6 of some 154,000 matches were wrong, and a course had 8 held sheets
on average. The points haven't been fitted to real scans.
