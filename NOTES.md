# Notes

## Open questions
SPEC.md is a brief, so these were decided without the owner.
- **How close is "nearly as good"?** Within 20 points of the best assignment of the whole class,
  which stands for odds of 100 to 1. `--margin` changes it.
- **How common is each slip?** The points are estimates. No real scans were at hand to fit them to.
- **What does the scanner write?** A CSV file is assumed, with a darkness from 0 to 100 for each
  bubble, and `?` for each letter of a name that it couldn't read.

## Rules that must always hold
1. No student receives two sheets.
2. No sheet goes to two students, and no sheet is lost: each is either matched or held.
3. Test scores never influence a match, not even through the order of the sheets.
4. A sheet is held whenever another assignment is nearly as good, even if it bears a valid number.
5. Nobody is listed as absent if a nearly as good assignment gives them a sheet.
6. A sheet isn't matched to a student whom its name or its number flatly contradicts, at the
   default margin or a wider one.
