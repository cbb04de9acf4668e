#!/bin/sh
# Plays the built program, $PROGRAM. It runs in an empty folder.
set -eu

expect_text() {
  grep -qF -- "$1" out || { echo "expected '$1', but got:"; cat out; exit 1; }
}

printf 'recipe steak\nquit\n' | "$PROGRAM" > out
expect_text 'It holds for 6 minutes.'

"$PROGRAM" --help > out
expect_text usage
