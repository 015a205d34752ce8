#!/bin/sh
# The owner's examples of changing --snapshots, whose maps are in maps/. Then the same for the
# folders that older programs left.
set -eu
here=$(dirname "$0")

# Takes the exit code, the file with the output, a part of the log, and the arguments.
expect() {
  expected_code=$1 output=$2 message=$3 code=0
  shift 3
  "$PROGRAM" "$@" > out 2> err || code=$?
  test "$code" = "$expected_code"
  cmp out "$output"
  grep -qF -e "$message" err
}

job='lone --east 700 --north 520 --grid coarse --drifters 300'
expect 0 "$here/maps/lone.txt" 'needed: 136' $job --steps 48 --snapshots 4
expect 0 "$here/maps/lone.txt" 'steps to trace: 0;' $job --steps 48 --snapshots 9
expect 2 /dev/null '--snapshots 9 ' $job --steps 48 --snapshots 5 --seed 2
expect 0 "$here/maps/lone.txt" 'steps to trace: 0;' $job --steps 48
expect 2 /dev/null '--snapshots 9 ' $job --steps 49

printf 'net 300 480 60 30 60\ncrate 1100 600 44 8 12\n' > finds.txt
job='two --finds finds.txt --grid coarse'
expect 0 "$here/maps/two.txt" 'needed: 144' $job --drifters 250
expect 0 "$here/maps/two.txt" 'steps to trace: 0;' $job --drifters 250 --snapshots 20
expect 2 /dev/null '--snapshots 20 ' $job --drifters 251

# Takes an older folder, the number that it began with, the steps that it has left, and its job.
resume_older() {
  older=$1 began_with=$2 left=$3
  shift 3
  "$PROGRAM" "new-$older" "$@" > maps.txt 2> err
  for number in '' 1 2 12; do
    cp -R "$here/$older" "$older$number"
    expect 0 maps.txt "steps to trace: $left;" "$older$number" "$@" ${number:+--snapshots $number}
    expect 2 /dev/null "--snapshots ${number:-$began_with} " "$older$number" "$@" --seed 2
  done
}

resume_older killed-job 3 29 --grid coarse --drifters 50 --steps 40 --east 300 --north 480
printf 'net 300 480 30 4 20\nraft 620 380 40 10 25\n' > finds.txt
resume_older killed-finds 4 25 --grid coarse --drifters 50 --finds finds.txt
