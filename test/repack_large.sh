#!/bin/sh
# Repacks a million rows, at two fills.
set -eu
. "$(dirname "$0")/repack_helpers.sh"

# Repacks the store $1 with any other arguments. That has to give just what the dry run said, which
# is left in the file forecast, and a second repack has to change no byte.
repack_as_forecast() {
  store=$1
  shift
  before=$(size_of "$store")
  "$PROGRAM" "$store" repack "$@" --dry-run > forecast
  "$PROGRAM" "$store" repack "$@" > report
  returned=$((before - $(size_of "$store")))
  freed=$(awk 'NR == 1 { print $2 - $4 }' forecast)
  test "$(tail -n 1 forecast)" = "would return $returned bytes"
  tail -n 1 report | grep -q "^in all: freed $freed pages, .* $returned bytes, 0 free pages"
  expect_rows "$store" expected

  cp "$store"/data packed
  "$PROGRAM" "$store" repack "$@" > /dev/null
  cmp "$store"/data packed
}

million_rows > rows
kept rows > expected
make_store db rows
thin db rows
cp -R db roomy

echo 'At the default fill, they take no more than a new store.'
repack_as_forecast db
make_store fresh expected
test "$(size_of db)" -le "$(size_of fresh)"

echo 'At a fill of 80, they then take scattered puts without growing.'
repack_as_forecast roomy --fill 80

# A leaf's share is 3270 bytes, which is 46 of these rows, and a branch has 341 children.
leaves=$((($(wc -l < expected) + 45) / 46))
test "$(awk 'NR == 1 { print $4 }' forecast)" = $((leaves + (leaves + 340) / 341 + 1))

size=$(size_of roomy)
awk '$1 % 10 == 0' rows | "$PROGRAM" roomy load events > /dev/null
test "$(size_of roomy)" = "$size"
