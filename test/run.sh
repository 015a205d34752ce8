#!/bin/sh
# Runs the built program, $PROGRAM, at its default size and longer. It starts in an empty folder.
set -eu

"$PROGRAM" few > few.txt
"$PROGRAM" many --snapshots 360 > many.txt
cmp few.txt many.txt
cmp few/origins.svg many/origins.svg
grep -q '^The likeliest 80 km squares:$' few.txt

# A folder can only be resumed with the same options, so the defaults mustn't drift.
"$PROGRAM" few --east 620 --north 380 --steps 360 --snapshots 6 --grid medium --drifters 10000 \
  --seed 1 | cmp few.txt -

# A job that outlasts two cycles of the wind has one map too, whichever stretches are recomputed.
for snapshots in 3 20 800; do
  "$PROGRAM" "long$snapshots" --grid coarse --steps 800 --drifters 500 --snapshots "$snapshots" \
    > "long$snapshots.txt"
  cmp long3.txt "long$snapshots.txt"
  cmp long3/origins.svg "long$snapshots/origins.svg"
done

# The lock is an ordinary flock on the folder.
code=0
flock few "$PROGRAM" few 2> err || code=$?
test "$code" = 3
grep -q 'another run is using the folder' err
