#!/bin/sh
# Tests the output and exit codes of the built program, $PROGRAM. It runs in an empty folder.
set -eu

"$PROGRAM" db init
"$PROGRAM" db create pets
"$PROGRAM" db put pets 1 "$(printf 'caf\351')"
test "$("$PROGRAM" db get pets 1)" = "$(printf 'caf\351')"

"$PROGRAM" db create "$(printf 'caf\351')"
name=$("$PROGRAM" db tables | head -n 1)
test "$name" = "$(printf 'caf\351')"
"$PROGRAM" db drop "$name"

code=0
"$PROGRAM" db get pets 2 2> err || code=$?
test "$code" = 1
grep -qF 'no row with the key 2' err

"$PROGRAM" --help | grep -q usage
