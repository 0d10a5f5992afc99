#!/bin/sh
# Runs every command with standard output that can't be written, and compares it with a usual run.
set -eu

seq 5000 | awk '{ print $1 "\tpet " $1 }' > rows
"$PROGRAM" start init
"$PROGRAM" start create pets
"$PROGRAM" start load pets < rows > /dev/null
"$PROGRAM" start delete-range pets 1 2500 > /dev/null
"$PROGRAM" start delete pets $(seq 3000 2 5000) > /dev/null

cat > commands << 'END'
init
create vets
drop pets
tables
put pets 1 cat
get pets 2999
load pets
scan pets
delete pets 2999
delete-range pets 1 4000
shrink
shrink --all --pages 2
repack --pages 2
repack --dry-run
stats
check
--help
END

# A command that's added has to be listed above.
"$PROGRAM" --help | awk '/^  [a-z]/ { print $1 }' > names
test "$(wc -l < names)" -ge 14
while read -r name; do grep -Eq "^$name( |\$)" commands; done < names

# Runs the command on a new copy of the store, and leaves its exit code in $code.
run() {
  rm -rf db
  if [ "$command" != init ]; then cp -R start db; fi
  code=0
  "$PROGRAM" db $command < rows 2> err || code=$?
}

contents() { "$PROGRAM" db stats; "$PROGRAM" db tables | xargs -r -n 1 "$PROGRAM" db scan; }

# Descriptor 4 is a pipe that nobody has open to read.
mkfifo pipe
exec 3<> pipe 4> pipe 3<&-

while read -r command; do
  echo "$command"
  run > usual
  test "$code" = 0
  contents > expected

  run > /dev/full
  contents | cmp - expected
  if [ -s usual ]; then
    test "$code $(cat err)" = '1 ebb: standard output: the disk is full'
  else
    test "$code $(cat err)" = '0 '
  fi

  run >&4
  if [ -s usual ]; then test "$code $(cat err)" = '141 '; else test "$code $(cat err)" = '0 '; fi
done < commands
