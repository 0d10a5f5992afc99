#!/bin/sh
# A repack ends though rows arrive faster than it packs, and they are all kept.
set -eu
. "$(dirname "$0")/repack_helpers.sh"

mixed_rows > rows
kept rows > expected
make_store db rows --page-size 512
thin db rows

trap 'touch stop; wait' EXIT
(
  first=100000
  while [ ! -e stop ]; do
    awk -v first=$first 'BEGIN { for (n = 0; n < 3000; n++) printf "%d\t%0100d\n", first + n, n }' > new
    "$PROGRAM" db load events < new > /dev/null
    cat new >> expected
    first=$((first + 3000))
  done
) &
writer=$!
timeout 120 "$PROGRAM" db repack --pages 300 > /dev/null
touch stop
wait "$writer"
expect_rows db expected
