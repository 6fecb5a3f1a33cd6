# Reviews

## 2027-01-09, after `--room`
One small bug, in `--csv`. I found no panic, and nothing wrong in `--room`.

### What I tried
- The 24 given cases, which all pass.
- 2,500 random small classes, with numbers of 1 to 14 digits, decisions, margins from 0 to 65535 and
  odd spellings of rooms. Each sheet and student was listed once, each room's report and CSV were its
  part of the whole ones, and shuffling the files changed no row.
- 200 more courses of 900 from test/lecture.py's model. Of 170,578 matches 2 were wrong, both of a
  stranger with an absent student's name or surname. No student who sat the exam was called absent.
- Some 40 odd names, odd labels and options, pipes, a closed output, the CSV fed back in, and files
  that were cut short, doubled or in UTF-16.
- Courses in which every sheet is held. The slowest was a scan with every paper in it twice, which
  took 9 s for 900 students and 73 s for 2,000.

### Bug: `--csv` changes a label that begins with `'`, though it's no formula
Some exports put a `'` before an id to keep its leading zeros.

    roster.csv    number,name
                  1,Ann Lee
    sheets.csv    sheet,name,digit1
                  '0012,ANN LEE,0 90 0 0 0 0 0 0 0 0

- **Right answer:** with `--csv`, the `sheet` cell is `'0012`, as it is in the report. NOTES.md says
  that labels pass through so that they still join with other files, and its one exception is a cell
  that a spreadsheet would run as a formula.
- **What it did:** the cell is `''0012`, with exit 0, so the match doesn't join with its score. `'p1`
  becomes `''p1` too, though `'t Hart` is left alone.

### For the owner to decide
I saw each of these. They follow the program's rules, so I don't count them as bugs, but each could
hurt someone.

1. **A confident match can be wrong, with its real owner listed as absent and no warning.** In each
   case below, the student who gets the sheet has none of their own.
   - As README.md says, Ann Lee's nameless sheet goes to Bo Okafor if one wrong digit spells his
     number, and EVA KOWALSKI with Piotr Kowalski's number goes to Piotr.
   - README.md's limits leave out swaps. Ann is 305179, and her nameless sheet reads 301579, which is
     Bo's number, and room 102, which is his room. It's held if the roster has her in 102 too, but
     goes to Bo if it has her in 101, or just gives her no room.
   - They leave out middle names too. Ann Lee's sheet, with ANN MARIE LEE and a blank number, goes to
     Ann Marie Leeds.
2. **An absent student can be credited with a sheet,** as README.md says. A stranger's TIM BECKER with
   a blank number goes to Tom Becker. A second scan of Ann's 305179, read as `30517_` with no name,
   goes to 305178.
3. **Two ditto marks silently cancel a decision.** With the example's files, end both
   `match,p3,846202,` and the next line, `match,p6,583967,`, with a lone `"` as the note. That's valid
   CSV for one row with a note of two lines, so p6 stays with Margaret Smith, and it exits with 0. Two
   stray quotes in the scan's names likewise make one sheet of two. Should a cell that has a line
   break get a warning?
4. **A room's warning can name only other rooms' sheets.** With a0 to a4 unexplained in room 102 and z
   in 101, the report for 101 says `a0, a1, a2, a3, a4 and 1 more`. So it hides the one paper that
   this proctor has, though z is still under INSPECT BY HAND. Should the room's own come first?
5. **A held sheet whose room is `1?1` has a row in no room's report,** as README.md says. If it isn't
   a candidate for anyone who has a room, and nobody is absent, no proctor hears of it at all.
6. **A match across two rooms is in both rooms' CSVs** (the open question in NOTES.md). The example's
   p6 is in 101 and in 102, so putting the proctors' files together counts it twice.
7. **A slip between two held sheets isn't marked,** and makes the other a wrong confident match. The
   ticket has settled that this stays.
8. **A margin of 17 matches a name that conflicts:** MAX POWER, with Tom Becker's number and room, goes
   to Tom. Nothing warns that a margin below 20 gives up rule 6.
