#!/bin/sh
# What a user keeps in a job's folder has to be left as it was.
set -eu
. "$(dirname "$0")/helpers.sh"

# The owner's examples: a new job isn't begun among a user's files, but one of 60 steps is resumed.
mkdir home
echo mine > home/notes.txt
expect_refusal "the folder isn't empty" home --steps 4
test "$(ls -A home)" = notes.txt
test "$(cat home/notes.txt)" = mine

options='--grid coarse --drifters 200'
printf 'net 300 480 60 30 60\n' > finds.txt
expect_maps net net --finds finds.txt $options
cp finds.txt net/snapshot-20270109
expect_maps net net --finds net/snapshot-20270109 $options
expect_maps net net --finds net/snapshot-20270109 --snapshots 2 $options

mkdir net/snapshot-60
echo mine > net/snapshot-60/notes.txt
printf torn > net/snapshot-59
expect_maps net net --finds finds.txt $options
expect_logged 'discarding slot 59'
cmp finds.txt net/snapshot-20270109
test "$(cat net/snapshot-60/notes.txt)" = mine

# killed-job/, which has 40 steps, is resumed among each kind of thing that a user may keep there.
cp -R "$here/killed-job" sea
cd sea
cp snapshot-1 snapshot-40
mkdir snapshot-41 snapshot-42
echo mine > snapshot-42/notes
mkfifo snapshot-43
ln -s nowhere snapshot-44
ln -s snapshot-0 snapshot-45
set -- snapshot-20270109 snapshot-99999999999999999999 snapshot-039 origins-net.svg limit.bak \
  tmp-2027-01-09 notes.saving .partial-notes "$(printf 'not utf-8 \377')"
for name in "$@"; do echo mine > "$name"; done
before=$(ls -lRi --full-time snapshot-4? "$@")

# These have reserved names.
for name in snapshot-39 .notes.0123456789abcdef.saving~ \
  tmp-728180432-2473807394-54630437-620703497; do echo half > "$name"; done

for limit in 1000 1; do
  "$PROGRAM" . --grid coarse --steps 40 --drifters 50 --east 300 --north 480 \
    --snapshots "$limit" > /dev/null
  test "$(ls -lRi --full-time snapshot-4? "$@")" = "$before"
done

rm -r snapshot-4? "$@"
test "$(ls -A | tr '\n' ' ')" = 'limit origins.svg snapshot-0 trace '
