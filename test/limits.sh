#!/bin/sh
# The owner's examples of changing --snapshots.
set -eu
. "$(dirname "$0")/helpers.sh"

job='lone --east 700 --north 520 --grid coarse --drifters 300'
expect_maps lone $job --steps 48 --snapshots 4
expect_logged 'needed: 136'
expect_maps lone $job --steps 48 --snapshots 9
expect_logged 'steps to trace: 0;'
expect_refusal '--snapshots 9 ' $job --steps 48 --snapshots 5 --seed 2
expect_maps lone $job --steps 48
expect_logged 'steps to trace: 0;'
expect_refusal '--snapshots 9 ' $job --steps 49

printf 'net 300 480 60 30 60\ncrate 1100 600 44 8 12\n' > finds.txt
job='two --finds finds.txt --grid coarse'
expect_maps two $job --drifters 250
expect_logged 'needed: 144'
expect_maps two $job --drifters 250 --snapshots 20
expect_logged 'steps to trace: 0;'
expect_refusal '--snapshots 20 ' $job --drifters 251
