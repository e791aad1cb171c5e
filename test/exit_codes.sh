#!/bin/sh
# Checks how the built program, $PROGRAM, ends for `work`, a missing file and --help.
set -eu

# Runs a command, saves what it prints in the files out and err, and checks its exit code.
expect_exit() {
  expected_code=$1
  shift
  code=0
  "$@" > out 2> err || code=$?
  if [ "$code" != "$expected_code" ]; then
    echo "$*: expected exit code $expected_code, but got $code: $(cat err)"
    exit 1
  fi
}

expect_text() {
  grep -qF -- "$2" "$1" || { echo "expected '$2' in $1, but got: $(cat "$1")"; exit 1; }
}

cat > formula <<'END'
numbers uint8
damage = attack * 2 - defense
range attack 1..200
range defense 0..1
range level 1..1
END

expect_exit 0 "$PROGRAM" work formula --attack 128 --defense 0 --level 1
expect_text out '128 * 2 is 256, which wraps to 0'

expect_exit 2 "$PROGRAM" work missing --attack 1 --defense 1 --level 1
expect_text err 'no such file or folder'

expect_exit 0 "$PROGRAM" --help
expect_text out usage
