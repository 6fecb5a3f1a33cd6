#!/bin/sh
# Tests the output and exit codes of the built program, $PROGRAM. It runs in an empty folder.
set -eu

example=$(dirname "$0")/../example
cp "$example/roster.csv" "$example/sheets.csv" "$example/decisions.csv" .

"$PROGRAM" roster.csv sheets.csv > out
diff "$example/report.txt" out

"$PROGRAM" roster.csv sheets.csv --decisions decisions.csv > out
diff "$example/decided_report.txt" out

"$PROGRAM" roster.csv sheets.csv --room 101 > out
diff "$example/room_report.txt" out

code=0
"$PROGRAM" roster.csv missing.csv 2> err || code=$?
test "$code" = 2
grep -q 'no such file or folder' err

# A report that's cut short must not pass for a whole one.
if [ -w /dev/full ]; then
  code=0
  "$PROGRAM" roster.csv sheets.csv > /dev/full 2> err || code=$?
  test "$code" = 3
  grep -q 'the output is incomplete' err
fi
