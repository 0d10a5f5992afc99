# Notes

## Open questions
- SPEC.md doesn't say what a row is. Here it's a signed 64-bit key and a value of any bytes. Are
  text keys or columns wanted?
- "Live" is taken to mean that other commands may run between the steps of a shrink. They wait
  during a step. Do readers have to go on during one?
- "No free page remains" is taken to be about whole pages. A shrink doesn't repack pages that are
  partly full, though a deletion merges those that fall below half.

## Rules that must always hold
1. Every row reads the same after any step of a shrink.
2. A kill, a power cut or a failing disk leaves a change either made in full or not made at all.
   One that was reported as made stays made.
3. The file is never cut short of a page in use.
4. A step moves no more pages than it's allowed, and its report of the pages moved and the bytes
   returned is true.
5. Once shrinking finishes, no free page remains.
6. After every command, the pointer map matches the real pointers exactly.
7. Commands that run at the same time act as if they took turns.

## Other rules
- A step's limit counts only moves. Free pages at the end are cut off whatever the limit, even 0.
- The bytes returned are how much shorter the file became, so they include pages of the map that are
  no longer needed.
- A kill just after a step commits can leave the file uncut. The next shrink or other change cuts it.
- A command that fails on a disk error just as it commits may have made its change, in full.
- A step needs room for its journal, which is a few pages for each move at most. On a full disk it
  fails and changes nothing, and a smaller `--pages` needs less.
- A shrink trusts the map about which pages are free. Only `check` reads the whole store.
- A range includes both of its ends, and is empty if they're the wrong way round. Deleting a key
  that isn't there is no error, but getting one is.
- `load` holds all of its input in memory before it locks the store. One bad line refuses it all,
  and a key's last line wins.
- Readers share the store, and a writer has it alone. A command waits its turn with no time limit,
  and waiters aren't served in order. So a `scan` whose output isn't being read holds up writers.
- A table's name can't be empty or have ASCII control characters.
- Deleted rows aren't wiped. Their bytes may stay in free pages until those are reused or cut off.
- A journal that's beside another version of the data file, as after restoring a backup over a
  killed change, is refused. In that one case, remove the journal by hand.
- The disk is assumed not to damage bytes beside those being written, and to keep a synced journal
  intact. A record that fails its checksum is taken for the journal's torn end.
