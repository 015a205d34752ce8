#!/bin/sh
# The owner's examples of --finds.
set -eu
. "$(dirname "$0")/helpers.sh"

printf 'raft 620 380 40 40 40\n' > finds.txt
expect_maps one one --finds finds.txt --grid coarse --drifters 200
expect_refusal --finds refused --finds finds.txt --steps 360

# The file may be a pipe.
cat finds.txt | expect_maps one one --finds /dev/stdin --grid coarse --drifters 200

options='--snapshots 4 --drifters 500 --seed 7'
printf '# name east north step youngest oldest\nnet 300 480 100 40 100\n\n' > finds.txt
printf 'buoy-7\t620  380\t160 40 121\ncrate 1100 600 160 4 4\n' >> finds.txt
expect_maps three three --finds finds.txt $options

printf 'net 300 480 100 40 100\nbuoy-7 620 380 160 40 120\ncrate 1100 600 160 4 4\n' > changed.txt
expect_refusal 'buoy-7 620 380 160 40 121' three --finds changed.txt $options

printf 'net   300  480 100 40 100\r\n  # the same three\r\n' > again.txt
printf 'buoy-7 620 380 160 40 121\r\n crate 1100 600 160 4 4' >> again.txt
expect_maps three three --finds again.txt $options

printf '# older than the model\nnet 300 480 100 40 100\nraft 620 380 40 10 41\n' > finds.txt
expect_refusal 'line 3' refused --finds finds.txt

printf 'net 300 480 100 40 100\nnet 620 380 40 10 40\nraft 560 690 40 10 40\n' > finds.txt
expect_refusal 'line 2' refused --finds finds.txt

printf 'net 300 480 10 1 4\nraft 620 380 10 1 4\n' > finds.txt
expect_refusal 'over ten million in all' refused --finds finds.txt --drifters 5000001

test ! -e refused
