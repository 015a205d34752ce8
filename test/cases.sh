#!/bin/sh
# The owner's examples of files in a job's folder, a late find, few drifters, a long title and the
# north shore. Their maps are in maps/.
set -eu

expect_maps() {
  maps="$(dirname "$0")/maps/$1.txt"
  shift
  "$PROGRAM" "$@" > out 2> err
  cmp out "$maps"
}

options='--grid coarse --drifters 200'
printf 'net 300 480 60 30 60\n' > finds.txt
expect_maps net sea --finds finds.txt $options
cp finds.txt sea/snapshot-20270109
expect_maps net sea --finds sea/snapshot-20270109 $options
expect_maps net sea --finds sea/snapshot-20270109 --snapshots 2 $options

mkdir sea/snapshot-60
echo mine > sea/snapshot-60/notes.txt
printf torn > sea/snapshot-59
expect_maps net sea --finds finds.txt $options
grep -qF 'discarding slot 59' err
cmp finds.txt sea/snapshot-20270109
test "$(cat sea/snapshot-60/notes.txt)" = mine

printf 'net 300 480 14600 1 40\n' > finds.txt
expect_maps far far --finds finds.txt --snapshots 3 $options
grep -qF 'this run: 14760' err

expect_maps few few --drifters 100

printf 'container-door 1100 600 401 41 121\n' > finds.txt
expect_maps door door --finds finds.txt --drifters 500

expect_maps north north --east 895 --north 959 --steps 40
