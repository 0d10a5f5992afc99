# Reviews

## 2027-01-07, at f0d15f1

### Bugs, worst first

**1. A repack damages a sound store that takes the place of its own, if the page size differs.**
Dumping and loading into a new store is the only way to change the page size, and this swaps the
new one in between two steps. The pause only makes the timing sure.

    for s in "db 4096" "new 16384"; do
      set -- $s
      ebb $1 init --page-size $2; ebb $1 create t
      seq 3000 | awk '{ printf "%d\t%04000d\n", $1, $1 }' | ebb $1 load t
      ebb $1 delete-range t 1 1500
    done
    ebb new check                       # ok
    ebb db repack --fill 70 --pause 2s &
    sleep 1; mv db old; mv new db; wait
    ebb db check

- Right: the repack packs the store that it finds, or stops with exit code 1, and `check` says `ok`.
  NOTES.md allows a store to be renamed while a command runs, and the same swap is harmless if both
  have pages of 4096 bytes.
- Seen, every time: the repack exits with 0, and `check` says `the store is damaged: page 2 has the
  key 1501 out of order`. The rows still read the same, but another repack doesn't mend it. Once the
  file is longer than its header says, as after a kill before a cut (I lengthened it by hand), `put`
  and even `drop` are refused. Restoring by `flock db cp new/data db/data` does the same as `mv`.

Other sizes go wrong in other ways. For these, each store was loaded with `seq 20000 | awk '{ print
$1 "\tevent " $1 }'`, and had the keys `$(seq 1 3 20000)` deleted. The swap came 0.15 s into
`repack --pages 50 --pause 300ms`, at the default fill.

- From 4096 to 1024, the repack panics with exit code 101, and leaves a journal. The next command
  recovers. (With `--fill 70`, in another such run, it said `a page was filled beyond its size`.)
- From 1024 to 4096, it succeeds and packs nothing in the new store: a dry run still says `101
  pages, 68 when packed`.

**2. With the largest pages, a load of short rows takes minutes.**

    ebb db init --page-size 65536; ebb db create t
    seq 20000000 | awk '{ print $1 "\t1" }' > rows
    ebb db load t < rows; ebb db load t < rows

- Right: about as long as with the default pages, which take 12 s and then 20 s for these 209 MB.
  README.md offers this size with no warning.
- Seen: 94 s and then 165 s. A load is a change, so it keeps all other commands out as it works.

**3. Most commands exit with 101 if their output is on a full disk.** That's a likely place for the
log of a shrink. Try `ebb db shrink --all > /dev/full`, or `repack`, `delete`, `stats` or `check`.

- Right: exit code 1, as README.md says. `get`, `scan` and a dry run give that, with `ebb: standard
  output: the disk is full`.
- Seen: `The program couldn't write its standard output.` and 101, the code of a panic. No harm
  comes to the store, and the `delete` has been made.

### Known gaps, for the owner to decide
NOTES.md names each of these. I tried them, and they could hurt a user.

- **`--fill` can leave no room, and not say so.** On 150,000 newly loaded rows of 100 bytes,
  `--fill 70` succeeds and makes the file shorter, at 16.7 MB. 7,500 scattered puts then take it to
  30.7 MB, which is what the option is meant to prevent. Should it warn, or grow the file?
- **A damaged journal leaves half a change.** I killed a load that replaced 600,000 rows, and
  changed two bytes of its journal. After recovery, 105,525 rows had the new value, and `check` said
  `ok`.
- **A lost write of a leaf goes unnoticed.** With the leaf's old bytes put back after a `put`, `get`
  gave the old value, and `check` said `ok`.
- **One bad page can't be got rid of.** With two bytes of a leaf changed, `drop`, `delete-range` and
  `repack` all fail, so that table's space can't be had back.
- **Deleted rows stay in the file.** Their values could still be read there after a `delete-range`.

### Tried, with no bug found
- About 12,700 repacks of random stores, read back by a separate parser of the file. They had up to
  four tables, pages of 128 to 512 bytes, any fill, limits from 1, the extreme keys, and values on
  both sides of the longest short one. The rows, the map, the dry run and the totals were exact,
  each leaf had its share unless the file was short of room, and a second repack changed no byte.
- About 4,700 repacks with a fill, copied between their steps and run again from each copy. All
  ended in the same number of pages, as their dry runs said.
- Two writers beside two repacks or shrinks, with about 4,500 kills, compared with a model.
- Odd values of `--fill`, values that look like options or aren't UTF-8, a value of 225 MB, and
  three million rows at the smallest, the usual and the largest page size.
- A scan piped into a load of the same table, a store reached by a link, a store inside another, a
  file cut short, a limit on the journal's size, and SIGTERM in a pause.

I didn't try power cuts, or a user who has no right to write.

## 2027-01-07, at 5d6bb67
The code is the same as at the review above, so its three bugs are still open. I looked elsewhere.

### Bugs, worst first

**4. Puts that queue behind a short backup jam the store for minutes after it has ended.** Here a
backup takes 20 s, while up to 100 puts arrive each second. Careful: this swamps the machine.

    ebb db init; ebb db create t
    flock -s db sleep 20 &
    for i in $(seq 2000); do ebb db put t $i v & sleep 0.01; done; wait

- Right: the queue is gone some seconds after the backup, since a put takes 3 ms. When I made the
  same puts queue outside ebb, by `flock -s L sleep 20` and `flock L ebb db put …`, the whole run
  took 30 s. README.md offers `flock -s` for backups, and gives no limit on how many may wait.
- Seen, on four cores: after 300 s, only 695 of the 2,000 rows were in, and I killed the rest. No
  row was damaged, and `check` said `ok`.

Once the store was let go, a queue of 100 puts took 0.6 s, one of 300 took 5 s, and one of 1,000
took 57 s, with most of every core busy. One after another, 1,000 take 3 s. So if puts keep coming,
the store doesn't catch up:

- With a steady 100 a second and no backup, no put took more than 0.2 s. With 20 s of that and a
  backup of only 5 s, 1,485 of the 2,000 were still waiting after 400 s.
- With a steady 50 a second and a backup of 10 s, 500 were waiting when the backup ended, and the
  queue went on growing, to over 1,600.

**5. Minor: after a killed change, a read waits for `flock -s` and never says so.** The `strace`
only makes sure that the kill leaves a journal.

    ebb db init; ebb db create t; ebb db put t 1 old
    strace -o /dev/null -f -e inject=unlinkat:signal=KILL ebb db put t 1 new
    flock -s db sleep 30 &
    sleep 1; ebb db get t 1

- Right: `waiting for the lock on db` after 10 s, as NOTES.md says of any command, and as a `put`
  does here. README.md also says that reads go on during `flock -s`, with no exception for this.
- Seen: nothing for the whole of the wait, and then the right value. So `flock -s db ebb db check`,
  as in a backup script, hangs with no message. I ended it after 25 s.

### Known gaps, for the owner to decide
NOTES.md names or implies each of these, and the review above doesn't list them.

- **A scan that feeds deletes hangs, and keeps all other changes out.** This is the plain way to
  delete rows by their values: `ebb db scan t | awk '$1 % 3 == 0 { print $1 }' | xargs ebb db delete
  t`. With 100,000 rows it takes 0.1 s. With a million it had deleted nothing when I ended it after
  30 s, since the scan and the delete wait for each other. So it passes a small trial, and hangs
  later. README.md could say to save the keys in a file first.
- **One bad bit in a table's own page hides every older table.** I created `t` and then `u`, and
  changed a bit in the page that has the name of `u`. Then `get t`, `tables` and `drop u` failed,
  though no page of `t` was damaged. No command gets its rows back.
- **A file that has lost only free space is refused.** I cut one byte from a store whose last
  megabyte was free pages. None of its 50,000 rows could be read.
- **With the smallest pages, the default step is far too small.** The last ticket accepts this cost,
  so this is only its size. With ten million rows and half of them deleted, `shrink --all` moved an
  eighth of the pages in 100 s. With `--pages 100000`, the rest took 10 s.

### Tried, with no bug found
- About 25,000 power cuts, made by replaying the built program's system calls with each unsynced
  write kept, lost or torn. About 5,000 had a second cut during recovery. Every change was made in
  full or not at all, a finished one stayed made, and the store could then be shrunk.
- About 2,800 runs with an error put into a real system call, once or from then on, in changes,
  reads and recoveries. None panicked, left half a change, or succeeded with the wrong output.
- About 1,800 repacks of up to 20,000 rows, with the free pages at the fewest that spreading needs,
  or one more or fewer. The dry run was exact, and a second repack changed no byte.
- A value of 4.4 GB, and a shrink of a 5 GB file. A repack of 5,000 tables.
- Every Unicode character in values, and all that are allowed in names. Loads of up to two million
  lines with many repeats of a key, oddly written keys and times, and `..` after a link in STORE.
- Standard input, output or error closed, and signals while a load reads its input. With its output
  closed, a shrink exits with 101, as in bug 3.

I didn't run as a user with no right to write, but a trace shows that reads open nothing to write.
