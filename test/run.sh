#!/bin/sh
# Runs the built program, $PROGRAM, on the example restaurant. It starts in an empty folder.
set -eu
examples=$(dirname "$0")/../examples

code=0
"$PROGRAM" "$examples/rules.json" "$examples/morning.json" > out || code=$?
test "$code" = 3
diff "$examples/report.txt" out

# README.md shows the start of that report.
sed -n '/^    OPEN WITH/,/^         Then:/s/^    //p' "$examples/../README.md" > shown
test -s shown
grep . out | head -n "$(wc -l < shown)" | diff shown -

code=0
"$PROGRAM" --now 08:01 "$examples/timed-rules.json" "$examples/timed-morning.json" > out || code=$?
test "$code" = 3
diff "$examples/timed-report.txt" out

"$PROGRAM" --help | grep -q usage
