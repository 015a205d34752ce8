#!/bin/sh
# Gives the program each kind of thing that can't be this job's folder. Each has to be refused with
# the exit code of a wrong folder, and left as it was.
set -eu

mkdir place
cd place
echo mine > file
mkfifo pipe
mkdir occupied
echo mine > occupied/notes
"$PROGRAM" other-job --grid coarse --steps 1 > /dev/null 2>&1

# Another program's unfinished save, of the kind that a run clears out of its own folder.
for folder in occupied other-job; do echo half > "$folder/.notes.0123456789abcdef.saving~"; done

for target in file pipe occupied other-job; do ln -s "$target" "link-to-$target"; done
before=$(ls -lAR --full-time)

for folder in * file/ file/below pipe/below link-to-file/below /dev/null; do
  code=0
  "$PROGRAM" "$folder" --grid coarse --steps 2 > ../out 2> ../err || code=$?
  if [ "$code" != 2 ] || [ -s ../out ]; then
    echo "$folder gave exit code $code: $(cat ../err)"
    exit 1
  fi
done

test "$(ls -lAR --full-time)" = "$before"
