#!/bin/sh
# Kills a real shrink again and again, while another process puts rows in a second table.
set -eu

awk 'BEGIN { for (key = 1; key <= 40000; key++) printf "%d\t%0" (1 + key % 400) "d\n", key, key }' > rows
tail -n +20001 rows > kept

"$PROGRAM" db init --page-size 512
"$PROGRAM" db create events
"$PROGRAM" db load events < rows > /dev/null
"$PROGRAM" db create notes
"$PROGRAM" db delete-range events 1 20000 > /dev/null

for key in $(seq 40); do
  "$PROGRAM" db shrink --all --pages 20 --pause 1ms > /dev/null &
  shrinker=$!
  "$PROGRAM" db put notes "$key" "note $key" &
  writer=$!
  sleep "0.0$((key % 3))$((key % 10))"

  # The shrink may have finished already.
  kill -9 "$shrinker" 2> /dev/null || true
  wait "$shrinker" 2> /dev/null || test $? = 137
  wait "$writer"

  printf '%d\tnote %d\n' "$key" "$key" >> notes
  "$PROGRAM" db scan events | cmp - kept
  "$PROGRAM" db scan notes | cmp - notes
  test "$("$PROGRAM" db check)" = ok
done

"$PROGRAM" db shrink --all | tail -n 1 | grep -qF ', 0 free pages left'
"$PROGRAM" db scan events | cmp - kept
test "$("$PROGRAM" db check)" = ok
test "$(ls -A db)" = data
