# Notes

## Open questions
None.

## Rules that must always hold
1. Every row reads the same after any step of a shrink.
2. A kill, a power cut or a failing disk leaves a change either made in full or not made at all.
   One that was reported as made stays made. This leaves out three faults together: a sync of the
   journal fails, a kill or another error stops its records from being cut off again, and a power
   cut garbles a page as the recovery writes it.
3. The file is never cut short of a page in use.
4. A step moves no more pages than it's allowed, and its report of the pages moved and the bytes
   returned is true.
5. Once shrinking finishes, no free page remains.
6. After every command, the pointer map matches the real pointers exactly.
7. Commands that run at the same time act as if they took turns.
8. A load never saves a value from a line that has no end.
9. Reads that keep coming never keep a change out for good, and a waiting change never makes reads
   hang that would have finished without it.

## Other rules
- A row is a signed 64-bit key and a value of any bytes. There are no text keys or columns.
- Other commands run between the steps of a shrink. Reads wait during a step.
- "No free page remains" is about whole pages. A shrink doesn't repack pages that are partly full,
  though a deletion merges those that fall below half.
- A step's limit counts only moves. Free pages at the end are cut off whatever the limit, even 0.
- The bytes returned are how much shorter the file became, so they include pages of the map that are
  no longer needed.
- A kill just after a step commits can leave the file uncut. The next shrink or other change cuts
  it.
- A command that fails on a disk error just as it commits may have made its change, in full.
- A step needs room for its journal, which is a few pages for each move at most. On a full disk it
  fails and changes nothing, and a smaller `--pages` needs less.
- With very small pages each step reads the whole map, so a large store needs a larger `--pages`.
- If the map and the header disagree about which pages are free, a shrink or a put that would rely
  on that part of the map fails, and changes nothing. Reads still work.
- A change also fails if it needs a page whose pointers the map doesn't confirm. So a table that's
  damaged in that way can't even be dropped.
- Reads don't check their pointers against the map. So if the disk loses a write of a table's own
  page, `get` and `scan` can give wrong rows with no warning: old ones, or another table's. Old rows
  pass even `check`.
- No command salvages rows or rebuilds the map. A `scan` stops at a bad page, and `--from` can go on
  past it. A file that's shorter than its header says, by even a byte, is refused.
- In two cases a change first reads the whole store, as `check` does, and fails if it's damaged: the
  file is longer than its header says, or the first version of ebb last changed it and left free
  pages. That version can still use a store that this one has changed.
- A change holds in memory the pages of the map that it has used, and the entries that it has
  changed.
- A range includes both of its ends, and is empty if they're the wrong way round. Deleting a key
  that isn't there is no error, but getting one is.
- `load` holds all of its input in memory before it locks the store. One bad line refuses it all,
  and the first such line is the one reported. A key's last line wins.
- A command waits its turn with no time limit, and says so on standard error after 10 s. So a `scan`
  whose output isn't being read holds up changes.
- A read has stalled if it goes a second without reading a few pages, whatever the reason. After three
  seconds of that, other reads don't wait for even a change that has only just come. But if changes
  keep being killed within a second and started again, a scan that never stalls for that long has
  each read that it feeds wait for one of them.
- Turns rest on the machine's monotonic clock, and on `fcntl` locks on STORE/data. A command that
  has another clock (in a time namespace) or is from an earlier version of ebb doesn't keep to the
  order, though it's still kept apart from changes. Another program's `fcntl` lock on all of
  STORE/data holds changes up, and if it's a write lock, commands fail.
- A command, or a step of a shrink, keeps to the folder that it opened, even if that's renamed while
  it runs or waits. STORE may be a link, but STORE/data may not.
- A table's name can't be empty or have ASCII control characters.
- Deleted rows aren't wiped. Their bytes may stay in free pages until those are reused or cut off.
- A journal that's beside another version of the data file, as after restoring a backup over a
  killed change, is refused. So is one beside a file that's shorter than when its change began, as
  in a copy that was made during a shrink. Only in those cases, remove the journal by hand.
- Copy or move the files inside STORE only while no command is changing it. `flock -s STORE cp …`
  waits for that.
- The disk is assumed not to damage bytes beside those being written, and to keep a synced journal
  intact. A record that fails its checksum is taken for the journal's torn end. So if a killed
  change's journal is damaged, the change may be only partly undone, and `check` may still pass.
