# Notes

## Rules that must always hold
1. No step of a shrink or a repack changes how a row reads or damages the store, even if another
   store is swapped in between two steps.
2. A kill, a power cut or a failing disk leaves a change either made in full or not made at all.
   One that was reported as made stays made. This leaves out three faults together: a sync of the
   journal fails, a kill or another error stops its records from being cut off again, and a power
   cut garbles a page as the recovery writes it.
3. The file is never cut short of a page in use.
4. After every command, the pointer map matches the real pointers exactly.
5. A step packs and moves no more pages than it's allowed, and its report of the pages freed and
   moved and the bytes returned is true.
6. Once shrinking finishes, no free page remains. That goes for a repack too, if nothing else
   changes the store.
7. A repack never makes the file longer, at any fill and even for a moment, and needs no disk but
   one step's journal.
8. A repack ends, even if changes keep coming. If none come, it gives exactly the pages and bytes
   that a dry run with the same fill said, and a second repack with that fill changes no byte. At a
   fill of 100, each of its tables is then in the fewest pages that can hold its rows.
9. Commands that run at the same time act as if they took turns, and each gets its turn, even if a
   scan feeds it or reads keep coming. A waiting change never makes reads hang that would have
   finished without it. A queue, even of 2,000, clears in at most a few times what its commands take
   one after another.
10. A load never saves a value from a line that has no end.

## Other rules
These are the ones that neither SPEC.md nor README.md gives.

### Rows and tables
- A table's name can't be empty or have ASCII control characters.
- A range includes both of its ends, and is empty if they're the wrong way round. Deleting a key
  that isn't there is no error, but getting one is.
- A deletion merges the pages that fall below half full. It doesn't wipe the rows, whose bytes may
  stay in free pages until those are reused or cut off.
- `load` holds all of its input in memory before it locks the store. One bad line refuses it all,
  and the first such line is the one reported. A key's last line wins.
- A change holds in memory the pages of the map that it has used, and the entries that it has
  changed.

### The steps of a shrink or a repack
- A shrink's limit counts only moves. Free pages at the end are cut off whatever the limit, even 0.
- The bytes returned are how much shorter the file became, so they include pages of the map that are
  no longer needed.
- A step needs room for its journal, which is a few pages for each that it packs or moves. On a
  full disk it fails and changes nothing, and a smaller `--pages` needs less.
- A step may read the whole map, to find holes and check its fingerprints. That's a thousandth of
  the file with the usual pages, and a thirtieth with the smallest. With very small pages each step
  does, so a large store needs a larger `--pages`.
- A shrink goes on with any store that's swapped in. So does a repack if the page size is the same,
  though it may leave some of that store unpacked. Even a repack that stops first undoes a killed
  change that it finds there.

### Repacking
- To pack a page is to move what fits from it into the page before. It counts toward the limit even
  if nothing fits, and so does reading or spreading a leaf. A branch can't be left with one child,
  so mending those goes with it, and a step can free a few more pages than its limit.
- A repack covers the tables that were there when it began. It divides each into at most 64 ranges
  of keys, and skips the rest of a range that has grown to more than twice the pages that it could
  have had, or eight times when spreading.
- Once its tables are packed, a repack ends when no page is free, or when other commands have kept
  the file from getting any shorter since its last step. It then succeeds with free pages left.
- A repack saves no place. Run again, it reads through what's packed already.
- Below a fill of 100, a repack first reads its tables' leaves, in steps that change nothing. It
  then packs them, and lastly spreads out the leaves that are over the share. Until that's done, its
  steps don't cut off the pages that spreading will need.
- The tables get the file's spare pages in the order of their names. To be spread, a table may need
  a few beyond those that it ends in: at most one for each level of its tree, and one more.
- A table is spread in full or not at all, unless other commands use or cut off the pages that were
  kept for it. Then the rest of it isn't spread, and the repack still succeeds.
- In a table that isn't spread, each leaf is still filled up to the share from those after it. One
  that's over the share only loses the rows that the leaf before it takes.
- A repack names the tables that it had too few free pages to spread just before its total, so one
  that fails or is killed names none. It leaves out a table that has been dropped, and one whose
  leaves are only over their share because of other commands' rows.
- If spreading takes more pages than packing gives, the total `freed` is negative, and a dry run
  gives more pages "when packed" than the table has.

### Taking turns
- A command waits its turn with no time limit, and says so on standard error after 10 s. README.md
  gives the one wait that has no message, under "Limits".
- A `scan` holds up changes while it's suspended, or while its output is taken slowly but steadily,
  at 8 KB a second or more.
- A scan that has begun to set rows aside reads all of the rest, even if its output is taken again
  or the change is killed. It doesn't make way for another program that waits for `flock STORE`.
- A read has stalled if it goes a second without reading a few pages, whatever the reason. After
  three seconds of that, other reads don't wait for even a change that has only just come. But if
  changes keep being killed within a second and started again, a scan that never stalls for that
  long has each read that it feeds wait for one of them.
- Commands that come at the same moment go in any order. The further back a command is, the less
  often it looks for its turn, so it may be up to a second late if those ahead go all at once. In
  that second, one that has just come can pass one that's over 1,024 places back.
- Turns rest on the machine's monotonic clock, and on `fcntl` locks on STORE and STORE/data. A
  command that has another clock (in a time namespace) or is from an earlier version of ebb doesn't
  keep to the order, though it's still kept apart from changes. Another program's `fcntl` lock on
  all of STORE/data holds changes up, and if it's a write lock, commands fail.

### Files, kills and disk errors
- A command, or a step of one, keeps to the folder that it opened, even if that's renamed while it
  runs or waits. STORE may be a link, but STORE/data may not.
- The files inside STORE may only be copied or moved while no command is changing it.
- A kill just after a step commits can leave the file uncut. The next shrink or other change cuts
  it.
- A command that fails on a disk error just as it commits may have made its change, in full.
- A journal that's beside another version of the data file, as after restoring a backup over a
  killed change, is refused. So is one beside a file that's shorter than when its change began, as
  in a copy that was made during a shrink. Only in those cases, remove the journal by hand.
- In two cases a change first reads the whole store, as `check` does, and fails if it's damaged: the
  file is longer than its header says, or the first version of ebb last changed it and left free
  pages. That version can use a store that this one has changed.

### Damage
- If the map and the header disagree about which pages are free, a shrink or a put that would rely
  on that part of the map fails, and changes nothing. Reads still work.
- A change also fails if it needs a page whose pointers the map doesn't confirm. So a table that's
  damaged in that way can't even be dropped.
- Reads don't check their pointers against the map. So if the disk loses a write of a table's own
  page, `get` and `scan` can give wrong rows with no warning: old ones, or another table's. Old rows
  pass even `check`.
- No command salvages rows or rebuilds the map. A `scan` stops at a bad page, and `--from` can go on
  past it. A file that's shorter than its header says, by even a byte, is refused.
- The disk is assumed not to damage bytes beside those being written, and to keep a synced journal
  intact. A record that fails its checksum is taken for the journal's torn end. So if a killed
  change's journal is damaged, the change may be only partly undone, and `check` may still pass.
