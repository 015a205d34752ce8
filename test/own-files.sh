#!/bin/sh
# Resumes killed-job/, which has 40 steps, among each kind of thing that a user may keep there.
# All of it has to be left as it was.
set -eu

cp -R "$(dirname "$0")/killed-job" sea
cd sea
cp snapshot-1 snapshot-40
mkdir snapshot-41 snapshot-42
echo mine > snapshot-42/notes
mkfifo snapshot-43
ln -s nowhere snapshot-44
ln -s snapshot-0 snapshot-45
set -- snapshot-20270109 snapshot-99999999999999999999 snapshot-039 origins-net.svg limit.bak \
  tmp-2027-01-09 notes.saving .partial-notes "$(printf 'not utf-8 \377')"
for name in "$@"; do echo mine > "$name"; done
before=$(ls -lRi --full-time snapshot-4? "$@")

# These have reserved names.
for name in snapshot-39 .notes.0123456789abcdef.saving~ \
  tmp-728180432-2473807394-54630437-620703497; do echo half > "$name"; done

for snapshots in 1000 1; do
  "$PROGRAM" . --grid coarse --steps 40 --drifters 50 --east 300 --north 480 \
    --snapshots "$snapshots" > /dev/null
  test "$(ls -lRi --full-time snapshot-4? "$@")" = "$before"
done

rm -r snapshot-4? "$@"
test "$(ls -A | tr '\n' ' ')" = 'limit origins.svg snapshot-0 trace '
