#!/bin/sh
# Tests that a queue of 2,000 real commands clears in a few times what they take one after another.
set -eu

count=2000
now() { echo $(($(date +%s%N) / 1000000)); }

# Each of these becomes the command that has this number in the queue, so run it in a subshell. The
# time limit ends a jam, which would swamp the machine.
ebb() { exec timeout 100 "$PROGRAM" db "$@"; }
puts() { ebb put events "$1" cat; }
gets() { ebb get events 0; }
both() { if [ $(($1 % 2)) = 0 ]; then puts "$1"; else gets; fi; }

# Runs the commands in turn, and then as a queue behind `flock $2`.
compare() {
  "$PROGRAM" db init
  "$PROGRAM" db create events
  "$PROGRAM" db put events 0 dog
  cp db/data empty

  start=$(now)
  for number in $(seq $count); do ("$1" "$number"); done > in_turn
  time_in_turn=$(($(now) - start))
  "$PROGRAM" db scan events > rows
  cp empty db/data

  exec 9< db
  flock "$2" 9
  for number in $(seq $count); do ("$1" "$number") 9<&- 2> /dev/null & done >> queued
  sleep 2
  start=$(now)
  exec 9<&-
  wait
  time_queued=$(($(now) - start))

  echo "$1: $time_in_turn ms one after another, and $time_queued ms as a queue"
  "$PROGRAM" db scan events | cmp - rows
  cmp in_turn queued
  test "$time_queued" -le $((4 * time_in_turn + 2000))
  rm -r db queued
}

compare puts --shared
compare both --exclusive
compare gets --exclusive
