#!/bin/sh
# The owner's examples of maps that are awkward to draw: with few drifters, with a long title, and
# on the north shore.
set -eu
. "$(dirname "$0")/helpers.sh"

expect_maps few few --drifters 100

printf 'container-door 1100 600 401 41 121\n' > finds.txt
expect_maps door door --finds finds.txt --drifters 500

expect_maps north north --east 895 --north 959 --steps 40
