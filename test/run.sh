#!/bin/sh
# Runs the built program, $PROGRAM, in an empty folder.
set -eu

printf '1 tempo 120\n1001 flash\n' > cues
"$PROGRAM" plan cues --rate 24000/1001 | grep -q '^1001  *47952  flash$'
"$PROGRAM" --help | grep -q usage
