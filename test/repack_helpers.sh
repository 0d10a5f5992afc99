# What the repack scripts share. Each store has one table, named events.

million_rows() {
  awk 'BEGIN { for (key = 1; key <= 1000000; key++) printf "%d\t%060d\n", key, key }'
}

# With pages of 512 bytes, some of these values are short and some have a page of their own.
mixed_rows() {
  awk 'BEGIN { for (key = 1; key <= 20000; key++) printf "%d\t%0" (1 + key % 300) "d\n", key, key }'
}

# Makes the store $1 from the rows in the file $2. Any other arguments are for init.
make_store() {
  new_store=$1 new_rows=$2
  shift 2
  "$PROGRAM" "$new_store" init "$@"
  "$PROGRAM" "$new_store" create events
  "$PROGRAM" "$new_store" load events < "$new_rows" > /dev/null
}

# Deletes 30% or so of the rows in the file $2 from the store $1.
thin() {
  awk -F '\t' '$1 * 7919 % 1009 < 303 { print $1 }' "$2" | xargs "$PROGRAM" "$1" delete events > /dev/null
}

# Prints the rows that `thin` leaves.
kept() { awk -F '\t' '$1 * 7919 % 1009 >= 303' "$1"; }

size_of() { wc -c < "$1"/data; }

# Fails unless the store $1 is sound, and has just the rows in the file $2.
expect_rows() {
  "$PROGRAM" "$1" scan events | cmp - "$2"
  test "$("$PROGRAM" "$1" check)" = ok
}
