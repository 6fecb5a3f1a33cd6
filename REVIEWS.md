# Reviews

## 2027-01-09, after `--room`
One small bug, in `--csv`. I found no panic, and nothing wrong in `--room`.

### What I tried
- The 24 given cases, which all pass.
- 2,500 random small classes, with numbers of 1 to 14 digits, decisions, margins from 0 to 65535 and
  odd spellings of rooms. Each sheet and student was listed once, each room's report and CSV were its
  part of the whole ones, and shuffling the files changed no row.
- 200 more courses of 900 from test/lecture.py's model. Of 170,578 matches 2 were wrong, both of a
  stranger with an absent student's name or surname. No student who sat the exam was called absent.
- Some 40 odd names, odd labels and options, pipes, a closed output, the CSV fed back in, and files
  that were cut short, doubled or in UTF-16.
- Courses in which every sheet is held. The slowest was a scan with every paper in it twice, which
  took 9 s for 900 students and 73 s for 2,000.

### Bug: `--csv` changes a label that begins with `'`, though it's no formula
Some exports put a `'` before an id to keep its leading zeros.

    roster.csv    number,name
                  1,Ann Lee
    sheets.csv    sheet,name,digit1
                  '0012,ANN LEE,0 90 0 0 0 0 0 0 0 0

- **Right answer:** with `--csv`, the `sheet` cell is `'0012`, as it is in the report. NOTES.md says
  that labels pass through so that they still join with other files, and its one exception is a cell
  that a spreadsheet would run as a formula.
- **What it did:** the cell is `''0012`, with exit 0, so the match doesn't join with its score. `'p1`
  becomes `''p1` too, though `'t Hart` is left alone.

### For the owner to decide
I saw each of these. They follow the program's rules, so I don't count them as bugs, but each could
hurt someone.

1. **A confident match can be wrong, with its real owner listed as absent and no warning.** In each
   case below, the student who gets the sheet has none of their own.
   - As README.md says, Ann Lee's nameless sheet goes to Bo Okafor if one wrong digit spells his
     number, and EVA KOWALSKI with Piotr Kowalski's number goes to Piotr.
   - README.md's limits leave out swaps. Ann is 305179, and her nameless sheet reads 301579, which is
     Bo's number, and room 102, which is his room. It's held if the roster has her in 102 too, but
     goes to Bo if it has her in 101, or just gives her no room.
   - They leave out middle names too. Ann Lee's sheet, with ANN MARIE LEE and a blank number, goes to
     Ann Marie Leeds.
2. **An absent student can be credited with a sheet,** as README.md says. A stranger's TIM BECKER with
   a blank number goes to Tom Becker. A second scan of Ann's 305179, read as `30517_` with no name,
   goes to 305178.
3. **Two ditto marks silently cancel a decision.** With the example's files, end both
   `match,p3,846202,` and the next line, `match,p6,583967,`, with a lone `"` as the note. That's valid
   CSV for one row with a note of two lines, so p6 stays with Margaret Smith, and it exits with 0. Two
   stray quotes in the scan's names likewise make one sheet of two. Should a cell that has a line
   break get a warning?
4. **A room's warning can name only other rooms' sheets.** With a0 to a4 unexplained in room 102 and z
   in 101, the report for 101 says `a0, a1, a2, a3, a4 and 1 more`. So it hides the one paper that
   this proctor has, though z is still under INSPECT BY HAND. Should the room's own come first?
5. **A held sheet whose room is `1?1` has a row in no room's report,** as README.md says. If it isn't
   a candidate for anyone who has a room, and nobody is absent, no proctor hears of it at all.
6. **A match across two rooms is in both rooms' CSVs** (the open question in NOTES.md). The example's
   p6 is in 101 and in 102, so putting the proctors' files together counts it twice.
7. **A slip between two held sheets isn't marked,** and makes the other a wrong confident match. The
   ticket has settled that this stays.
8. **A margin of 17 matches a name that conflicts:** MAX POWER, with Tom Becker's number and room, goes
   to Tom. Nothing warns that a margin below 20 gives up rule 6.

## 2027-01-09, a second look
I found no new bug. The one above, with `'0012`, is still there.

### What I tried
- The reasons, in 4,000 random small classes. I checked each match's slips against its bubbles, and
  each "also fits" against that student's row. Only gap 14 turned up.
- In the same classes, setting a sheet aside gave the same rows as deleting it, and confirming every
  confident match by hand changed no other row.
- 20 courses of 900 for each of eight kinds: numbers that are consecutive, begin with a year or have
  3 or 6 digits, and scans with no names. Of 134,673 matches 1 was wrong, a nameless sheet that spelled
  a classmate's number. Two students who sat the exam were called absent, both with the warning.
- Blank backs of pages, two pages for each student, answer keys, reversed numbers, another course's
  roster, and several courses in one scan.
- Names in other scripts and orders, 2,087 odd labels through `--csv`, repeated options, lone CRs, and
  the line numbers of mistakes.
- Size. 5,000 students took 13 s, and 900 with names of six words took 6 s. The slowest was 900 sheets
  without numbers against a roster of 10,000, at 88 s. Against a roster of 30,000, 900 ordinary sheets
  took 25 s, or 53 s if 20 of them were blank.

### For the owner to decide
These are new, and numbered on from the list above. I saw each, and none breaks a written rule.

9. **A second `--decisions` silently replaces the first.** That's usual for an option, but each proctor
   may now send back a file. With the example's files, put `absent,,417730` in a.csv and
   `match,p3,846202` in b.csv. `--decisions a.csv --decisions b.csv` exits with 0, and p6 is still a
   confident match for 417730. The first file needn't even exist. A second `--room` does the same.
   Should a repeat be refused?
10. **A sheet that bears an absent classmate's number goes to them more readily than README.md says.**
    In each case the owner is listed as absent, with no warning.
    - ANNA KOWALSKI with Piotr Kowalski's number is held, but only by 3 points. It goes to Piotr if one
      letter is unread, as in `ANN? KOWALSKI`, or if the sheet is from his room and she has another.
    - They needn't be relatives. DAVID WU with David Johnson's number goes to Johnson, and DAVID CHEN
      goes to David Cohen, though the roster has both names exactly. 王芳 likewise goes to 王伟.
    - If Anna and Piotr both sit the exam and bubble each other's numbers, each confidently gets the
      other's sheet. Nobody is absent then, so only the words "fits poorly" show it.

    Should a sheet be held when its name clearly fits another student better?
11. **One blank page removes the warning about unexplained sheets.** Wei Li of room 101 hands in p1, with
    DAVID LI, room 102 and no number. He's absent, "Unless one of these sheets is theirs: p1". Add a
    blank p3, and he's "likely absent", with just "see p3" and no warning. Whoever finds p3 empty may
    give him a zero, unless they set it aside and run again. In 66 of 100 simulated courses every
    missing student was "likely absent" or "undecided", so there was no warning at all. Should "likely
    absent" have it too?
12. **An undecided student's list can leave out the sheet that points to them.** With blank sheets b1 to
    b5, and p1 with BO LI and the wrong number 777777, Bo Li is under A HELD SHEET POINTS TO THEM with
    `see b1, b2, b3, b4, b5 and 1 more`. p1's own entry does name him.
13. **A stranger's sheet needs no name to be matched.** Against another course's roster of 900, one
    that read 54632246 went to 51672246 of the same room, with two wrong digits. README.md's limits
    speak only of a shared name. Such a mix-up gave about 2 confident matches of 863 sheets if numbers
    had 8 digits, and 7 if they had 6.
14. **The reasons for a shift leave out a mark in the skipped column,** though it costs 15 points.
    56439285 is matched to 56439252 as just `shifted right by 1 from column 7`. That would read
    564392_5, and nothing says that the 8 is unexplained.
