#!/bin/sh
# Tests who waits for whom, with real processes and pipes.
set -eu

awk 'BEGIN { for (key = 1; key <= 20000; key++) printf "%d\t%0100d\n", key, key }' > rows
"$PROGRAM" db init
"$PROGRAM" db create events
"$PROGRAM" db load events < rows > /dev/null

# Nothing outlives the script, even if it fails.
trap 'touch stop; wait' EXIT

# A command that takes this long is being kept out.
ebb() { timeout 20 "$PROGRAM" db "$@"; }

# Runs a command again and again in the background.
keep_running() {
  (while [ ! -e stop ]; do "$@" || touch failed; done) &
}

finish() {
  touch stop
  wait
  rm stop
  test ! -e failed
}

slow_scan() { ebb scan events | (sleep "$1"; cmp - rows); }

echo 'Changes get their turns among scans that overlap.'
ebb create notes
keep_running slow_scan 0.5
sleep 0.25
keep_running slow_scan 0.5
ebb put notes 1 first
ebb shrink --pages 10 > /dev/null
finish
