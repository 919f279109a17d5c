#!/bin/sh
# Tests the output and exit codes of the built program, $PROGRAM. It runs in an empty folder.
set -eu

# Runs a command, saves what it prints in the files out and err, and checks its exit code.
expect_exit() {
  expected_code=$1
  shift
  code=0
  "$@" > out 2> err || code=$?
  if [ "$code" != "$expected_code" ]; then
    echo "$*: expected exit code $expected_code, but got $code: $(cat err)"
    exit 1
  fi
}

expect_text() {
  grep -qF -- "$2" "$1" || { echo "expected '$2' in $1, but got: $(cat "$1")"; exit 1; }
}

printf 'v 0 -2 0\nv 1 -2 0\nv 0 -2 1\nf 1 2 3\n' > before.obj
printf 'v -9 -2 0\nv 9 -2 0\nv 0 -2 30\nf 1 2 3\n' > after.obj
echo 'A-1 0,0,3 2,0,3 2,1,3' > balconies.txt
set -- --eye 0,9,1.5 --look-at 0,0,3 --sun 180,45 --out pictures --balconies balconies.txt

expect_exit 0 "$PROGRAM" before.obj after.obj "$@"
tr -s ' ' < out > counts
test -s pictures/sun-180-45.png

# The default maps have 8,192 texels a side, and this balcony is in the finest, which is 16 m wide.
expect_text counts 'A-1 180,45 200 0 0 200 0 0.2'

if [ -w /dev/full ]; then
  expect_exit 3 sh -c '"$@" > /dev/full' sh "$PROGRAM" before.obj after.obj "$@"
  expect_text err 'the counts are incomplete'
fi

# A warning changes neither the counts nor the exit code, even if it can't be written.
printf 'v -9 -9 3.1\nv 9 -9 3.1\nv 0 9 3.1\nf 1 2 3\n' > slab.obj
expect_exit 0 "$PROGRAM" slab.obj slab.obj "$@"
expect_text err 'A-1: the floor may be marked too low'
mv out warned
if [ -w /dev/full ]; then
  expect_exit 0 sh -c '"$@" 2> /dev/full' sh "$PROGRAM" slab.obj slab.obj "$@"
  cmp out warned
fi

expect_exit 2 "$PROGRAM" before.obj missing.obj "$@"
expect_text err 'no such file or folder'

expect_exit 0 "$PROGRAM" --help
expect_text out usage
