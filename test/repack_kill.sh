#!/bin/sh
# After any number of kills, a repack ends as the first dry run said.
set -eu
. "$(dirname "$0")/repack_helpers.sh"

mixed_rows > rows
kept rows > expected
make_store start rows --page-size 512
thin start rows

for fill in 100 85; do
  store=fill_$fill
  cp -R start "$store"
  before=$(size_of "$store")
  promised=$("$PROGRAM" "$store" repack --fill "$fill" --dry-run | awk 'END { print $3 }')
  for round in $(seq 30); do
    "$PROGRAM" "$store" repack --fill "$fill" --pages $((20 * round)) --pause 1ms > /dev/null &
    repacker=$!
    sleep "0.0$((round % 4))$((round % 10))"

    # The repack may have finished already.
    kill -9 "$repacker" 2> /dev/null || true
    wait "$repacker" 2> /dev/null || test $? = 137

    test "$(size_of "$store")" -le "$before"
    expect_rows "$store" expected
  done

  "$PROGRAM" "$store" repack --fill "$fill" > /dev/null
  test "$(size_of "$store")" = $((before - promised))
  test "$(ls -A "$store")" = data
done
