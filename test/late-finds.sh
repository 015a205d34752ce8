#!/bin/sh
# The owner's examples of finds that are thousands of steps after the starting state.
set -eu
. "$(dirname "$0")/helpers.sh"

# Two snapshots leave no room for waypoints.
printf 'drum 800 500 40001 1 41\nhull 200 400 39930 20 30\n' > finds.txt
expect_maps late late --finds finds.txt --grid coarse --drifters 300 --snapshots 2

printf 'net 300 480 14600 1 40\n' > finds.txt
expect_maps far far --finds finds.txt --grid coarse --drifters 200 --snapshots 3
expect_logged 'this run: 14760'

# Only step 1001 is needed, so the second waypoint is the last snapshot.
printf 'drum 800 500 1002 1 1\n' > finds.txt
expect_maps drum drum --finds finds.txt --grid coarse --drifters 200 --snapshots 3 -v
expect_logged 'kept step 1000 in slot 1'
