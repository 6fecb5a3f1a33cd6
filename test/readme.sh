#!/bin/sh
# Runs each command in README.md's console blocks on the built program, $PROGRAM, and expects the
# output that's shown there. It runs in an empty folder.
set -eu

project=$(dirname "$0")/..
mkdir example out
cp "$project"/example/*.csv example
ln -s "$PROGRAM" out/exam-sheets

awk '/^```/ { inside = ($0 == "```console"); next } inside' "$project/README.md" > shown
grep -q '^\$ out/exam-sheets ' shown

sed -n 's/^\$ //p' shown | while read -r command; do
  printf '$ %s\n' "$command"
  sh -c "$command"
done > actual
diff shown actual
