#!/bin/sh
# A newly loaded table has no room to spread, and both a repack and its dry run say so.
set -eu
. "$(dirname "$0")/repack_helpers.sh"

million_rows > rows
make_store db rows

echo 'ebb: events: too few free pages to spread it, so some leaves stay over 70%' > warning
"$PROGRAM" db repack --fill 70 --dry-run 2> err > /dev/null
cmp err warning
"$PROGRAM" db repack --fill 70 2> err > /dev/null
cmp err warning

# It succeeds even if it can't say so.
"$PROGRAM" db repack --fill 70 2> /dev/full > /dev/null
