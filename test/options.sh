#!/bin/sh
# Runs the built program, PROGRAM, with no terminal, to see which stream each message goes to.

# Takes the exit code to expect, and then the program's arguments.
run() {
  expected=$1
  shift
  arguments=$*
  "$PROGRAM" "$@" < /dev/null > stdout 2> stderr
  code=$?
  [ "$code" = "$expected" ] || fail "it exited with $code"
  ! grep -q "To fly this asteroid again" stdout stderr || fail "it offered a seed"
}

expect_in() {
  grep -q -e "$2" "$1" || fail "$1 doesn't name $2"
}

fail() {
  echo "With $arguments, $1." >&2
  exit 1
}

run 0 --help
expect_in stdout --seed
expect_in stdout --ground

for seed in x -1 18446744073709551616; do
  run 2 --seed "$seed"
  expect_in stderr --seed
done
