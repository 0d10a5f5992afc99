#!/bin/sh
# Tests the output and exit codes of the built program, $PROGRAM. It runs in an empty folder.
set -eu

"$PROGRAM" db init
"$PROGRAM" db create pets
"$PROGRAM" db put pets 1 "$(printf 'caf\351')"
test "$("$PROGRAM" db get pets 1)" = "$(printf 'caf\351')"

"$PROGRAM" db create "$(printf 'caf\351')"
name=$("$PROGRAM" db tables | head -n 1)
test "$name" = "$(printf 'caf\351')"
"$PROGRAM" db drop "$name"

code=0
"$PROGRAM" db get pets 2 2> err || code=$?
test "$code" = 1
grep -qF 'no row with the key 2' err

"$PROGRAM" --help | grep -q usage

# A shrink whose output is on a full disk says so, and still runs to its end.
seq 5000 | awk '{ print $1 "\tpet " $1 }' > rows
"$PROGRAM" db load pets < rows > /dev/null
"$PROGRAM" db delete-range pets 1 2500 > /dev/null
code=0
"$PROGRAM" db shrink --all --pages 2 > /dev/full 2> err || code=$?
test "$code" = 1
test "$(cat err)" = 'ebb: standard output: the disk is full'
"$PROGRAM" db stats | grep -qx 'free pages: 0'
