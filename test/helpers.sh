# What the shell scripts here share. Each starts in an empty folder, with the built program's path in
# PROGRAM.
here=$(dirname "$0")

# Takes an exit code and the program's arguments. Leaves the output in `out`, and the log in `log`.
expect_exit() {
  expected_code=$1 code=0
  shift
  "$PROGRAM" "$@" > out 2> log || code=$?
  if [ "$code" != "$expected_code" ]; then
    echo "$* gave exit code $code: $(cat log)"
    exit 1
  fi
}

# Takes a part of the latest run's log.
expect_logged() {
  if ! grep -qF -e "$1" log; then
    echo "\"$1\" isn't in the log: $(cat log)"
    exit 1
  fi
}

# Takes the name of one of the owner's examples in maps/, and the program's arguments.
expect_maps() {
  maps="$here/maps/$1.txt"
  shift
  expect_exit 0 "$@"
  cmp out "$maps"
}

# Takes a part of the message, and the program's arguments.
expect_refusal() {
  message=$1
  shift
  expect_exit 2 "$@"
  test ! -s out
  expect_logged "$message"
}
