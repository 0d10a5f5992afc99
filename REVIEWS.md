# Reviews

## 2027-01-07, at f0d15f1

### Bugs, worst first

**1. A repack damages a sound store that takes the place of its own, if the page size differs.**
Dumping and loading into a new store is the only way to change the page size, and this swaps the
new one in between two steps. The pause only makes the timing sure.

    for s in "db 4096" "new 16384"; do
      set -- $s
      ebb $1 init --page-size $2; ebb $1 create t
      seq 3000 | awk '{ printf "%d\t%04000d\n", $1, $1 }' | ebb $1 load t
      ebb $1 delete-range t 1 1500
    done
    ebb new check                       # ok
    ebb db repack --fill 70 --pause 2s &
    sleep 1; mv db old; mv new db; wait
    ebb db check

- Right: the repack packs the store that it finds, or stops with exit code 1, and `check` says `ok`.
  NOTES.md allows a store to be renamed while a command runs, and the same swap is harmless if both
  have pages of 4096 bytes.
- Seen, every time: the repack exits with 0, and `check` says `the store is damaged: page 2 has the
  key 1501 out of order`. The rows still read the same, but another repack doesn't mend it. Once the
  file is longer than its header says, as after a kill before a cut (I lengthened it by hand), `put`
  and even `drop` are refused. Restoring by `flock db cp new/data db/data` does the same as `mv`.

Other sizes go wrong in other ways. For these, each store was loaded with `seq 20000 | awk '{ print
$1 "\tevent " $1 }'`, and had the keys `$(seq 1 3 20000)` deleted. The swap came 0.15 s into
`repack --pages 50 --pause 300ms`, at the default fill.

- From 4096 to 1024, the repack panics with exit code 101, and leaves a journal. The next command
  recovers. (With `--fill 70`, in another such run, it said `a page was filled beyond its size`.)
- From 1024 to 4096, it succeeds and packs nothing in the new store: a dry run still says `101
  pages, 68 when packed`.

**2. With the largest pages, a load of short rows takes minutes.**

    ebb db init --page-size 65536; ebb db create t
    seq 20000000 | awk '{ print $1 "\t1" }' > rows
    ebb db load t < rows; ebb db load t < rows

- Right: about as long as with the default pages, which take 12 s and then 20 s for these 209 MB.
  README.md offers this size with no warning.
- Seen: 94 s and then 165 s. A load is a change, so it keeps all other commands out as it works.

**3. Most commands exit with 101 if their output is on a full disk.** That's a likely place for the
log of a shrink. Try `ebb db shrink --all > /dev/full`, or `repack`, `delete`, `stats` or `check`.

- Right: exit code 1, as README.md says. `get`, `scan` and a dry run give that, with `ebb: standard
  output: the disk is full`.
- Seen: `The program couldn't write its standard output.` and 101, the code of a panic. No harm
  comes to the store, and the `delete` has been made.

### Known gaps, for the owner to decide
NOTES.md names each of these. I tried them, and they could hurt a user.

- **`--fill` can leave no room, and not say so.** On 150,000 newly loaded rows of 100 bytes,
  `--fill 70` succeeds and makes the file shorter, at 16.7 MB. 7,500 scattered puts then take it to
  30.7 MB, which is what the option is meant to prevent. Should it warn, or grow the file?
- **A damaged journal leaves half a change.** I killed a load that replaced 600,000 rows, and
  changed two bytes of its journal. After recovery, 105,525 rows had the new value, and `check` said
  `ok`.
- **A lost write of a leaf goes unnoticed.** With the leaf's old bytes put back after a `put`, `get`
  gave the old value, and `check` said `ok`.
- **One bad page can't be got rid of.** With two bytes of a leaf changed, `drop`, `delete-range` and
  `repack` all fail, so that table's space can't be had back.
- **Deleted rows stay in the file.** Their values could still be read there after a `delete-range`.

### Tried, with no bug found
- About 12,700 repacks of random stores, read back by a separate parser of the file. They had up to
  four tables, pages of 128 to 512 bytes, any fill, limits from 1, the extreme keys, and values on
  both sides of the longest short one. The rows, the map, the dry run and the totals were exact,
  each leaf had its share unless the file was short of room, and a second repack changed no byte.
- About 4,700 repacks with a fill, copied between their steps and run again from each copy. All
  ended in the same number of pages, as their dry runs said.
- Two writers beside two repacks or shrinks, with about 4,500 kills, compared with a model.
- Odd values of `--fill`, values that look like options or aren't UTF-8, a value of 225 MB, and
  three million rows at the smallest, the usual and the largest page size.
- A scan piped into a load of the same table, a store reached by a link, a store inside another, a
  file cut short, a limit on the journal's size, and SIGTERM in a pause.

I didn't try power cuts, or a user who has no right to write.
