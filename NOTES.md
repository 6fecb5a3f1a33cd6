# Notes

## Open questions
None.

## Rules that must always hold
These hold whatever the instructor decides by hand. "Assignments" are just those that obey the
decisions, and so are the best one and the nearly as good ones.

1. No student receives two sheets, and no sheet goes to two students.
2. Test scores never influence a match, not even through the order of the sheets.
3. A sheet is held whenever another assignment is nearly as good, even if it bears a valid number.
   If all the nearly as good assignments give it to the same student, it isn't held.
4. A student is listed as absent just if no nearly as good assignment gives them a sheet.
5. The program doesn't match a sheet to a student whom its name or its number flatly contradicts, at
   a margin of 20 or more. The instructor may.
6. An accepted decision is always obeyed, and is never shown as the program's own confident match.
   One that overrules a confident match says so. Decisions change no points, and their order changes
   nothing.
7. No sheet or student is lost. The report and `--csv` each list every student once, and every sheet
   once, as matched, held or set aside.
8. `--room` only chooses the rows: those of the room's sheets and students, once each, with the words
   that they have for the whole class. So a match is listed in its sheet's room and its student's.
9. Nobody is listed as absent or likely absent, except by hand, without a warning that covers every
   unexplained sheet of the whole class, even with `--room`. A sheet is unexplained if it's held and
   has "nobody on the roster" as a candidate. With no such sheet there's no warning, and "undecided"
   never has one. The labels are sorted as text, so p10 comes before p2, except that a room's report
   puts its own first. The report gives five and counts the rest.
10. No file is accepted with a cell that could be hiding a row: one that, before trimming, has a line
    break and at least as many commas as separate the header's cells. A lone CR is a line break too.
11. No cell of `--csv` runs as a formula, and no two labels are printed alike.

## Other rules
**Matching**
- A sheet with no number and no name is held at a margin of 20 or more, even if just one student is
  left.
- A cleanly marked number earns points only if most of its digits are the student's, allowing for a
  swap or a shift. Digits that the whole class shares are counted too.
- One swap or one shift is allowed for in a number, along with any slips in its columns. A shift is by
  one place from any column, or by two for the whole number.
- A column's lightest bubble stands for the paper.
- Names are compared without case, accents or spacing, and may begin at any of their first or last
  four words. A word that the roster lacks, such as a nickname, costs 30. A name's loss counts double.
- A sheet's room is compared with a student's as it is with `--room`. One with a `?` is unknown, and
  neither earns nor costs points.
- A student whom a held sheet could belong to is "undecided" if its number or its name earns them
  10 points, and otherwise "likely absent".

**What's refused**
- An option that's given twice is refused even with the same value, and so is a flag such as `--csv`.
- A ROOM that's blank or has a `?` is refused, as one with no sheet and no student.
- Headings may be in any case, cells are trimmed, and rows of empty cells are skipped. A row with
  nothing but a score isn't empty, so it's refused.
- A file with no header is refused, and so is a roster with no students. With a scan that has no
  sheets, everyone is absent.
- The scan has to have as many digit columns as the roster's numbers have digits.
- Just one mistake is named. A file that can't be read comes first, then a mistake in the roster, the
  scan or the decisions, in that order, and then an unknown ROOM.
- In the decisions, it's the first line at fault, whatever is wrong with it. In the roster and the
  scan, invalid CSV on any line comes first, then the first row that may be hiding others or has the
  wrong number of cells, and then the rest. A row with both of those faults is named for hiding.

**What's printed**
- The reasons say "no clear number" only if no bubble is half filled and the marks earn that student
  at most 7 points.
- Another sheet's reasons say that a student "appears absent" even if that was decided by hand. If
  every absence is by hand, the report has no APPEAR TO BE ABSENT.
- A student with no name on the roster is printed with an empty one.
- The report lists at most five candidates for a sheet or a student, and `--csv` lists them all.
- The report makes control characters harmless, even those in ROOM. `--csv` passes them through, so
  that labels and names still join with other files.
- A signed number is no formula, so `--csv` prints `-1` and `'-1` as they are. A formula after a
  comma, a semicolon, a tab or a line break within a cell gets its `'` there, as in `a,'=b`.
