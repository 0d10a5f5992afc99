#!/bin/sh
# A repack stops if a store with another page size takes the place of its own.
set -eu
. "$(dirname "$0")/repack_helpers.sh"

awk 'BEGIN { for (key = 1; key <= 3000; key++) printf "%d\t%04000d\n", key, key }' > rows
for size in 4096 16384 1024; do
  make_store size_$size rows --page-size $size
  "$PROGRAM" size_$size delete-range events 1 1500 > /dev/null
done

for size in 16384 1024; do
  cp -R size_4096 swapped_$size
  "$PROGRAM" swapped_$size repack --fill 70 --pages 50 --pause 500ms > steps_$size 2> err_$size &
  repacker=$!
  until [ -s steps_$size ] || [ -s err_$size ]; do sleep 0.05; done
  flock swapped_$size cp size_$size/data swapped_$size/data
  code=0
  wait "$repacker" || code=$?
  cmp size_$size/data swapped_$size/data
  test "$code" = 1
  grep -qF 'the store was replaced' err_$size
done
