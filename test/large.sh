#!/bin/sh
# Takes a million rows, and one value of 20 MB, through a deletion and a shrink.
set -eu

awk 'BEGIN { for (key = 1; key <= 1000000; key++) printf "%d\t%060d\n", key, key }' > rows
{ printf '1000001\t'; head -c 20000000 /dev/zero; echo; } >> rows

"$PROGRAM" db init
"$PROGRAM" db create events
test "$("$PROGRAM" db load events < rows)" = 'loaded 1000001 rows'
test "$("$PROGRAM" db delete-range events 1 700000)" = 'deleted 700000 rows'

before=$(wc -c < db/data)
"$PROGRAM" db shrink --all > report
after=$(wc -c < db/data)
tail -n 1 report | grep -qF "returned $((before - after)) bytes, 0 free pages left"
test "$("$PROGRAM" db check)" = ok

tail -n +700001 rows > kept
"$PROGRAM" db scan events | cmp - kept

# The file is now within 1% of one that never had the deleted rows.
"$PROGRAM" fresh init
"$PROGRAM" fresh create events
"$PROGRAM" fresh load events < kept > /dev/null
test $((after * 100)) -le $(($(wc -c < fresh/data) * 101))

# A scan can feed a load of the same store, though it's far more than a pipe holds.
"$PROGRAM" db create copy
"$PROGRAM" db scan events | "$PROGRAM" db load copy > /dev/null
"$PROGRAM" db scan copy | cmp - kept

# It can feed deletes too, which have to wait for it.
"$PROGRAM" db create thirds
awk 'BEGIN { for (key = 1; key <= 1000000; key++) printf "%d\tevent %d\n", key, key }' > rows
"$PROGRAM" db load thirds < rows > /dev/null
timeout 60 "$PROGRAM" db scan thirds | tee printed | awk '$1 % 3 == 0 { print $1 }' |
  xargs "$PROGRAM" db delete thirds > deleted
cmp printed rows
test "$(awk '{ sum += $2 } END { print sum }' deleted)" = 333333
awk '$1 % 3 != 0' rows > kept
"$PROGRAM" db scan thirds | cmp - kept
