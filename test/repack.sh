#!/bin/sh
# Repacks with the real program: a large table, and then with kills and beside a writer.
set -eu

# Prints a table's rows, less the 30% or so that `thin` deletes.
kept() { awk -F '\t' '$1 * 7919 % 1009 >= 303' "$1"; }

thin() {
  awk -F '\t' '$1 * 7919 % 1009 < 303 { print $1 }' "$2" | xargs "$PROGRAM" "$1" delete events > /dev/null
}

echo 'A million rows give just what the dry run said, and take no more than a new store.'
awk 'BEGIN { for (key = 1; key <= 1000000; key++) printf "%d\t%060d\n", key, key }' > rows
kept rows > expected
"$PROGRAM" db init
"$PROGRAM" db create events
"$PROGRAM" db load events < rows > /dev/null
thin db rows
cp -R db roomy

before=$(wc -c < db/data)
"$PROGRAM" db repack --dry-run > forecast
"$PROGRAM" db repack > report
after=$(wc -c < db/data)
freed=$(awk 'NR == 1 { print $2 - $4 }' forecast)
test "$(tail -n 1 forecast)" = "would return $((before - after)) bytes"
tail -n 1 report | grep -q "^in all: freed $freed pages, .* $((before - after)) bytes, 0 free pages"
"$PROGRAM" db scan events | cmp - expected
test "$("$PROGRAM" db check)" = ok

"$PROGRAM" fresh init
"$PROGRAM" fresh create events
"$PROGRAM" fresh load events < expected > /dev/null
test "$after" -le "$(wc -c < fresh/data)"

cp db/data packed
"$PROGRAM" db repack > /dev/null
cmp db/data packed

echo 'At a fill of 80 they give what its dry run said, and then take scattered puts without growing.'
"$PROGRAM" roomy repack --fill 80 --dry-run > forecast
"$PROGRAM" roomy repack --fill 80 > report
after=$(wc -c < roomy/data)
freed=$(awk 'NR == 1 { print $2 - $4 }' forecast)
test "$(tail -n 1 forecast)" = "would return $((before - after)) bytes"
tail -n 1 report | grep -q "^in all: freed $freed pages, .* $((before - after)) bytes, 0 free pages"
"$PROGRAM" roomy scan events | cmp - expected
test "$("$PROGRAM" roomy check)" = ok

# A leaf's share is 3270 bytes, which is 46 of these rows, and a branch has 341 children.
leaves=$((($(wc -l < expected) + 45) / 46))
test "$(awk 'NR == 1 { print $4 }' forecast)" = $((leaves + (leaves + 340) / 341 + 1))

cp roomy/data packed
"$PROGRAM" roomy repack --fill 80 > /dev/null
cmp roomy/data packed
awk '$1 % 10 == 0' rows | "$PROGRAM" roomy load events > /dev/null
test "$(wc -c < roomy/data)" = "$after"

echo 'A newly loaded table has no room to spread, and both a repack and its dry run say so.'
echo 'ebb: events: too few free pages to spread it, so some leaves stay over 70%' > warning
"$PROGRAM" fresh repack --fill 70 --dry-run 2> err > /dev/null
cmp err warning
"$PROGRAM" fresh repack --fill 70 2> err > /dev/null
cmp err warning
"$PROGRAM" fresh repack --fill 70 2> /dev/full > /dev/null

echo 'After any number of kills, a repack ends as the first dry run said.'
awk 'BEGIN { for (key = 1; key <= 20000; key++) printf "%d\t%0" (1 + key % 300) "d\n", key, key }' > rows
kept rows > expected
"$PROGRAM" small init --page-size 512
"$PROGRAM" small create events
"$PROGRAM" small load events < rows > /dev/null
thin small rows
cp -R small busy

for fill in 100 85; do
  store=fill_$fill
  cp -R small "$store"
  before=$(wc -c < "$store"/data)
  promised=$("$PROGRAM" "$store" repack --fill "$fill" --dry-run | awk 'END { print $3 }')
  for round in $(seq 30); do
    "$PROGRAM" "$store" repack --fill "$fill" --pages $((20 * round)) --pause 1ms > /dev/null &
    repacker=$!
    sleep "0.0$((round % 4))$((round % 10))"

    # The repack may have finished already.
    kill -9 "$repacker" 2> /dev/null || true
    wait "$repacker" 2> /dev/null || test $? = 137

    test "$(wc -c < "$store"/data)" -le "$before"
    "$PROGRAM" "$store" scan events | cmp - expected
    test "$("$PROGRAM" "$store" check)" = ok
  done

  "$PROGRAM" "$store" repack --fill "$fill" > /dev/null
  test "$(wc -c < "$store"/data)" = $((before - promised))
  test "$(ls -A "$store")" = data
done

echo 'It stops if a store with another page size takes the place of its own.'
awk 'BEGIN { for (key = 1; key <= 3000; key++) printf "%d\t%04000d\n", key, key }' > long_rows
for size in 4096 16384 1024; do
  "$PROGRAM" size_$size init --page-size $size
  "$PROGRAM" size_$size create t
  "$PROGRAM" size_$size load t < long_rows > /dev/null
  "$PROGRAM" size_$size delete-range t 1 1500 > /dev/null
done

for size in 16384 1024; do
  cp -R size_4096 swapped_$size
  "$PROGRAM" swapped_$size repack --fill 70 --pages 50 --pause 500ms > steps_$size 2> err_$size &
  repacker=$!
  until [ -s steps_$size ] || [ -s err_$size ]; do sleep 0.05; done
  flock swapped_$size cp size_$size/data swapped_$size/data
  code=0
  wait "$repacker" || code=$?
  cmp size_$size/data swapped_$size/data
  test "$code" = 1
  grep -qF 'the store was replaced' err_$size
done

echo 'It ends though rows arrive faster than it packs, and they are all kept.'
trap 'touch stop; wait' EXIT
(
  first=100000
  while [ ! -e stop ]; do
    awk -v first=$first 'BEGIN { for (n = 0; n < 3000; n++) printf "%d\t%0100d\n", first + n, n }' > new
    "$PROGRAM" busy load events < new > /dev/null
    cat new >> expected
    first=$((first + 3000))
  done
) &
writer=$!
timeout 120 "$PROGRAM" busy repack --pages 300 > /dev/null
touch stop
wait "$writer"
"$PROGRAM" busy scan events | cmp - expected
test "$("$PROGRAM" busy check)" = ok
