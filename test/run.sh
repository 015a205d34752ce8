#!/bin/sh
# Runs the built program, $PROGRAM, at its default size. It starts in an empty folder.
set -eu

"$PROGRAM" few > few.txt
"$PROGRAM" many --snapshots 360 > many.txt
cmp few.txt many.txt
cmp few/origins.svg many/origins.svg
grep -q '^The likeliest 80 km squares:$' few.txt

# The lock is an ordinary flock on the folder.
code=0
flock few "$PROGRAM" few 2> err || code=$?
test "$code" = 3
grep -q 'another run is using the folder' err
