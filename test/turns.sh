#!/bin/sh
# Tests who waits for whom, with real processes and pipes.
set -eu

awk 'BEGIN { for (key = 1; key <= 20000; key++) printf "%d\t%0100d\n", key, key }' > rows
"$PROGRAM" db init
"$PROGRAM" db create events
"$PROGRAM" db load events < rows > /dev/null

# Nothing outlives the script, even if it fails.
trap 'touch stop; wait' EXIT

# A command that takes this long is being kept out.
ebb() { timeout 20 "$PROGRAM" db "$@"; }

# Runs a command again and again in the background.
keep_running() {
  (while [ ! -e stop ]; do "$@" || touch failed; done) &
}

finish() {
  touch stop
  wait
  rm stop
  test ! -e failed
}

slow_scan() { ebb scan events | (sleep "$1"; cmp - rows); }

echo 'Changes get their turns among scans that overlap.'
ebb create notes
keep_running slow_scan 0.5
sleep 0.25
keep_running slow_scan 0.5
ebb put notes 1 first
ebb shrink --pages 10 > /dev/null
finish

echo 'They do so though each scan stalls, and those that have to hurry still print every row.'
keep_running slow_scan 3
sleep 1.5
keep_running slow_scan 3
ebb put notes 1 second
finish

echo 'Reads get their turns beside loops of changes.'
keep_running ebb put notes 2 again
keep_running ebb put notes 3 again
for _ in $(seq 20); do test "$(ebb get notes 1)" = second; done
finish

echo 'A scan feeds gets, though changes arrive part way.'
ebb scan events --to 2500 | while read -r key _; do
  if [ "$key" = 100 ]; then
    ebb put notes 1 third &
    ebb shrink --all > /dev/null &
  fi

  printf '%s\t' "$key"
  ebb get events "$key"
  if [ "$key" = 2500 ]; then wait; fi
done > fed
head -n 2500 rows | cmp - fed
test "$(ebb get notes 1)" = third

echo 'A change that is killed or suspended while it waits holds nobody up.'
for signal in KILL STOP; do
  slow_scan 1 &
  scanner=$!
  sleep 0.2
  "$PROGRAM" db put notes 4 late &
  waiter=$!
  sleep 0.2
  kill -"$signal" "$waiter"
  { wait "$scanner" && ebb get notes 1 > /dev/null && ebb put notes 1 "$signal"; } || touch failed
  if [ "$signal" = STOP ]; then kill -CONT "$waiter"; fi
  wait "$waiter" 2> /dev/null || test "$signal" = KILL
  finish
done
test "$(ebb get notes 4)" = late

echo 'flock -s keeps a change out, and lets reads in.'
exec 9< db
flock -s 9
cp db/data before
ebb put notes 1 last 9<&- &
waiter=$!
sleep 0.3
{ ebb check > /dev/null && cmp db/data before; } || touch failed
flock -u 9
wait "$waiter"
finish
test "$(ebb get notes 1)" = last
test "$(ls -A db)" = data
