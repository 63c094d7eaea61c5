#!/bin/sh
# Tests the output and exit codes of the built program, $PROGRAM. It runs in an empty folder.
set -eu

# Runs a command, saves what it prints in the files out and err, and checks its exit code.
expect_exit() {
  expected_code=$1
  shift
  code=0
  "$@" > out 2> err || code=$?
  if [ "$code" != "$expected_code" ]; then
    echo "$*: expected exit code $expected_code, but got $code: $(cat err)"
    exit 1
  fi
}

expect_text() {
  grep -qF -- "$2" "$1" || { echo "expected '$2' in $1, but got: $(cat "$1")"; exit 1; }
}

cat > van.rig <<'END'
vehicle van {
  mount roof {
    position 1 0 2 m
    rotation rpy 0 0 90 deg
    scanner laser {
      position 500 0.0 0 mm # taped
    }
  }
}
END

expect_exit 0 "$PROGRAM" locate van.rig laser
expect_text out 'position 1 0.5 2 m'

cp van.rig original
expect_exit 0 "$PROGRAM" move van.rig laser --under van
expect_text out 'position 1000 500 2000 mm # taped'
mv out moved.rig
expect_exit 0 "$PROGRAM" calibrate - laser --relative-to roof --position '50.1 0 0 cm' < moved.rig
expect_text out 'position 1000 501 2000 mm # taped'

expect_exit 1 "$PROGRAM" move van.rig roof --under laser
expect_text err 'its own descendant'
test ! -s out
cmp van.rig original

if [ -w /dev/full ]; then
  expect_exit 3 sh -c '"$PROGRAM" move van.rig laser --under van > /dev/full'
  expect_text err 'the output is incomplete'
fi

expect_exit 2 "$PROGRAM" list missing
expect_text err 'no such file or folder'

expect_exit 0 "$PROGRAM" --help
expect_text out usage
