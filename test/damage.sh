#!/bin/sh
# The owner's examples of damaged files in a finished job's folder.
set -eu
. "$(dirname "$0")/helpers.sh"

job='sea --east 180 --north 420 --steps 4 --grid fine --drifters 300 --seed 3'

# Spoils a file. The next run has to stop with this message, and change nothing.
spoil_and_expect_stop() {
  printf oops > "sea/$1"
  before=$(ls -lA --full-time sea && sha256sum sea/*)
  expect_exit 1 $job
  test ! -s out
  expect_logged "$2"
  test "$(ls -lA --full-time sea && sha256sum sea/*)" = "$before"
}

expect_maps fine $job --snapshots 1
expect_logged 'this run: 6'

spoil_and_expect_stop limit 'give --snapshots again'
expect_maps fine $job --snapshots 2
expect_logged 'steps to trace: 0;'

spoil_and_expect_stop trace 'remove it to trace again'
spoil_and_expect_stop snapshot-0 'the starting state is damaged'
