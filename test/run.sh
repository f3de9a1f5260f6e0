#!/bin/sh
# Runs the built program, $PROGRAM, on the example restaurant. It starts in an empty folder.
set -eu
examples=$(dirname "$0")/../examples

code=0
"$PROGRAM" "$examples/rules.json" "$examples/morning.json" > out || code=$?
test "$code" = 3
grep -q '^OPEN WITH A REDUCED MENU: 3 of 6 dishes available$' out

"$PROGRAM" --help | grep -q usage
