# Notes

## Open questions
None.

## Rules that must always hold
These hold whatever the instructor decides by hand. "Assignments" are just those that obey the
decisions, and so are the best one and the nearly as good ones.

1. No student receives two sheets.
2. No sheet goes to two students, and no sheet is lost: each is matched, held or set aside.
3. Test scores never influence a match, not even through the order of the sheets.
4. A sheet is held whenever another assignment is nearly as good, even if it bears a valid number.
5. Nobody is listed as absent if a nearly as good assignment gives them a sheet.
6. The program doesn't match a sheet to a student whom its name or its number flatly contradicts, at
   a margin of 20 or more. The instructor may.
7. Whatever all nearly as good assignments agree on is decided: no sheet is held needlessly.
8. The report and `--csv` each list every sheet once and every student once, as they were decided.
   With `--room`, they list each of that room's sheets and students once. So a match, by hand or not,
   is listed in both its sheet's room and its student's.
9. Nobody is listed as absent or likely absent, except by hand, without a warning that covers every
   unexplained sheet, which is a held sheet that has "nobody on the roster" as a candidate. The
   warning changes no match, candidate or status. With `--room` it still covers the whole class's
   sheets, since a student may have sat elsewhere.
10. An accepted decision by hand is always obeyed, and is never shown as the program's own confident
    match. One that overrules a confident match says so.
11. Decisions by hand change no sheet's points for any student, and their order changes nothing.
12. `--room` only chooses which rows are shown. The whole class is still assigned together, so no
    match, candidate, status or reason changes, even if it names another room's sheet or student.
    Only the report's warnings change their order, to begin with that room's own sheets.
13. No file is accepted with a cell that could be hiding a row: one that, before trimming, has a line
    break and at least as many commas as separate the header's cells.
14. No cell of `--csv` runs as a formula, and no two labels are printed alike.

## Other rules
- A sheet with no number and no name is held at a margin of 20 or more, even if just one student is
  left.
- Faint marks count, and a whole number in light pencil can match a sheet. The reasons say "no clear
  number" only if no bubble is half filled and the marks earn that student at most 7 points.
- A student whom a held sheet could belong to is "undecided" if its number or its name earns them
  10 points, and otherwise "likely absent".
- Each row of the scan is a different paper. One that was scanned twice under two labels is held both
  times, if it was read alike and neither is decided by hand.
- A cleanly marked number earns points only if most of its digits are the student's, allowing for a
  swap or a shift. Digits that the whole class shares are counted too.
- One swap or one shift is allowed for in a number, along with any slips in its columns. A shift is by
  one place from any column, or by two for the whole number.
- A column's lightest bubble stands for the paper. If all ten have a darkness of 50 or more, the
  column counts as struck out, and so as blank.
- Names are compared without case, accents or spacing, and may begin at any of their first or last
  four words. A word that the roster lacks, such as a nickname, costs 30. A name's loss counts double.
- Rooms are compared without case, spaces or leading zeros. One with a `?` counts as unknown.
- An option that's given twice is refused even with the same value, and so is a second `--csv`.
- A ROOM that's blank or has a `?` has no sheet and no student. A mistake in a file is reported
  before a ROOM that has neither.
- The scan has to have as many digit columns as the roster's numbers have digits.
- A roster with no students is refused. With a scan that has no sheets, everyone is absent.
- Headings may be in any case, cells are trimmed, and rows of empty cells are skipped. A row with
  nothing but a score isn't empty, so it's refused.
- In the decisions, a row with the wrong number of cells or a broken or stray quote is a mistake like
  any other, so it's named only if no line above it is at fault. A file with no header is refused.
- A lone CR in a cell counts as a line break. A row that may be hiding others is refused for that,
  even if it also has the wrong number of cells.
- A student who's absent by hand still "appears absent" in another sheet's reasons. If every absence
  is by hand, the report has no APPEAR TO BE ABSENT.
- A student with no name on the roster is printed with an empty one.
- The report lists at most five candidates for a sheet or a student, and `--csv` lists them all.
- The warning's labels are sorted as text, so p10 comes before p2, and the report counts those after
  the fifth. In a room's report, its own and the others are each sorted so. With no unexplained sheet
  there's no warning, and "undecided" never has one.
- `--csv` passes labels and names through, control characters included, so that they still join with
  other files. But a cell that a spreadsheet would run as a formula begins with an added `'`. A plain
  signed number isn't one, so `-1` and `'-1` are printed as they are. A formula after a comma, a
  semicolon, a tab or a line break within a cell gets a `'` there, so `a,=b` is printed as `a,'=b`.
- The report makes control characters harmless, even those in ROOM.
