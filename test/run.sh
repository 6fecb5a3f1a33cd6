#!/bin/sh
# Tests the output and exit codes of the built program, $PROGRAM. It runs in an empty folder.
set -eu

example=$(dirname "$0")/../example
cp "$example/roster.csv" "$example/sheets.csv" .

"$PROGRAM" roster.csv sheets.csv > out
diff "$example/report.txt" out

code=0
"$PROGRAM" roster.csv missing.csv 2> err || code=$?
test "$code" = 2
grep -q 'no such file or folder' err
