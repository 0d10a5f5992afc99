# ebb

ebb is a table store that gives disk space back. After a big deletion, a database's file is usually
mostly empty but as large as ever. ebb can make that file shorter while other commands go on using
it, and it's safe to kill at any moment.

It keeps its tables in one file, as trees of pages, with a map that names the one page that points
to each. The `shrink` command moves a limited number of pages from the end of the file into earlier
holes, repairs the pointers to them under a journal, and cuts the file. The `repack` command also
fills the pages that are only partly full. Parts of this are proved, and the whole is tested:
[What's proved and what's only tested](#whats-proved-and-whats-only-tested) says which.

## Shrinking a store
From the top of this project, build the program, put it on your PATH and go to an empty folder:

    stet build -o tmp/ebb
    export PATH="$PWD/tmp:$PATH"
    cd "$(mktemp -d)"

These commands make a store named db, load 100,000 rows into it and delete most of them. The file is
then still 2.1 MB, though four in five of its pages are free.

    $ ebb db init
    $ ebb db create events
    $ seq 100000 | awk '{ print $1 "\tevent " $1 }' | ebb db load events
    loaded 100000 rows
    $ ebb db delete-range events 1 80000
    deleted 80000 rows
    $ ebb db stats
    file bytes: 2129920
    page bytes: 4096
    pages: 520
    free pages: 412

A shrink takes one step, which here moves at most 50 pages. With `--all`, it takes steps until no
free page remains. The rows that were kept read as they did before.

    $ ebb db shrink --pages 50
    moved 50 pages, returned 208896 bytes, 361 free pages left
    $ ebb db shrink --pages 50 --all
    moved 50 pages, returned 204800 bytes, 311 free pages left
    moved 2 pages, returned 1273856 bytes, 0 free pages left
    in all: moved 52 pages, returned 1478656 bytes, 0 free pages left
    $ ebb db get events 90000
    event 90000
    $ ebb db check
    ok

## Commands
Each command is run as `ebb STORE COMMAND`, where STORE is a folder. A row has a signed 64-bit key
and a value of any bytes. The exit code is 1 if a command fails, and 2 for a wrong command line.
It's 1 too if the output can't be written, though a change is still made, and a shrink or a repack
runs to its end. A closed pipe ends a command quietly, as it does any other program.

| Command | What it does |
|-|-|
| `init [--page-size N]` | Makes a store. N is a power of two from 128 to 65536, and 4096 by default. |
| `create TABLE`, `drop TABLE`, `tables` | Add, remove and list tables. |
| `put TABLE KEY VALUE`, `get TABLE KEY` | Write and read one row. |
| `load TABLE` | Puts a row for each `KEY<tab>VALUE` line of standard input. In a value, write `\\`, `\n` and `\r` for a backslash and line breaks. |
| `scan TABLE [--from KEY] [--to KEY]` | Prints rows in that form, in order of their keys. |
| `delete TABLE KEY...`, `delete-range TABLE FIRST LAST` | Delete rows. The file stays as large as it was. |
| `shrink [--pages N]` | Takes one step, which moves at most N pages (1000 by default). |
| `shrink --all [--pages N] [--pause TIME]` | Takes steps until no free page remains. Other commands run in the pauses (10ms by default). |
| `repack [TABLE] [--fill PERCENT] [--pages N] [--pause TIME]` | Packs TABLE, or every table, filling each leaf to PERCENT of its room. That's from 50 to 100, and the default of 100 gives the fewest pages. Each step packs at most N pages, and then shrinks by at most N moves. N and TIME default as for a shrink. |
| `repack [TABLE] [--fill PERCENT] --dry-run` | Prints what that would return, and changes nothing. |
| `stats` | Prints the file's size and how many pages are free. |
| `check` | Reads every page in use, and compares the map with the real pointers. |

Every line of a load has to end in a line feed. If the last doesn't, the input may have been cut
short, and no row is put. A cut exactly between two lines can't be noticed.

Each command, or step of a shrink or a repack, is one transaction. After a kill, the next command of
any kind recovers. **Never delete STORE/journal, or copy STORE/data without it.**

In one trial with ten million rows (1.1 GB), a load took 5 s. With half of them deleted, a step took
20 ms, and `shrink --all` returned 550 MB in 3 s.

## Shrink or repack?
A shrink returns only pages that are wholly free, as after a `drop` or a `delete-range`, and costs
little more than the pages that it moves. Scattered deletions leave pages partly full, and then it
returns little. That's when to repack, which reads the whole tree and may rewrite all of it. The dry
run says whether that's worthwhile. This example makes a second store, and deletes every third row:

    $ ebb thin init
    $ ebb thin create events
    $ seq 100000 | awk '{ print $1 "\tevent " $1 }' | ebb thin load events
    loaded 100000 rows
    $ ebb thin delete events $(seq 3 3 100000)
    deleted 33333 rows
    $ ebb thin shrink
    moved 0 pages, returned 0 bytes, 0 free pages left
    $ ebb thin repack --dry-run
    events: 517 pages, 345 when packed
    would return 704512 bytes
    $ ebb thin repack --pages 300
    freed 100 pages, moved 100 pages, returned 409600 bytes, 0 free pages left
    freed 72 pages, moved 48 pages, returned 294912 bytes, 0 free pages left
    in all: freed 172 pages, moved 148 pages, returned 704512 bytes, 0 free pages left

**Full pages split again as rows are put among them,** or as values grow. So a table that gets such
puts soon takes back much of what it gave, unless `--fill` leaves room for them. Rows that are added
after the last key don't do that.

- A table's pages are those of its tree and its long values. `freed` is how many fewer the tables
  take, and a step that frees, moves and returns nothing prints no line. The dry run's total
  includes the pages that are free already, and the pages of the map that would go.
- A repack never makes the file longer, and needs no disk but one step's journal. If it's stopped,
  its steps stay made, and running it again finishes the job.
- Other commands run between its steps, and may even drop the table. It ends though rows keep
  arriving. Those, and old rows beside them, may be left unpacked.
- If the store is replaced between two steps by one with another page size, the repack fails and
  leaves the new one as it was.

In one trial, ten million rows (1.1 GB) took 6 s to load. With 30% of them deleted at random, a dry
run took 1 s, and a repack returned 337 MB in 11 s, with 35 MB of memory.

## Choosing a fill
A table's rows are in the pages that are called leaves, and its branches lead to those. With
`--fill PERCENT`, each leaf gets as many rows as fit in that share of its room, which is the page
size less 8 bytes. A row takes 10 bytes and its value, or 14 if the value has pages of its own.
Branches are still packed full. The fill isn't saved, so later puts may use all of a page.

Keep 100 for a table that's only read, or added to after its last key. Otherwise, think how much it
will grow by scattered puts before the next repack, and **leave about twice that free,** since some
leaves get more than their part. Then see by a dry run what that would return.

In one trial, a table had 214,000 rows with 100-byte values, and 30% were deleted at random. These
are the file's sizes in MB, before and after puts at random keys among the 150,000 that were left:

| Fill | Repacked | After 7,500 puts (5% more) | After 30,000 (20% more) |
|-|-:|-:|-:|
| no repack | 23.9 | 23.9 | 24.7 |
| 100 | 16.7 | 30.8 | 33.3 |
| 95 | 17.6 | 22.2 | 34.8 |
| 90 | 18.7 | 19.3 | 33.7 |
| 85 | 19.9 | 19.9 | 28.4 |
| 80 | 21.3 | 21.3 | 23.9 |
| 70 | 23.7 | 23.7 | 23.9 |
| 60 | 23.8 | 23.8 | 24.7 |

**A fill never makes the file longer.** Leaves that are over the share are spread out, using pages
that are free or that the repack frees. If those are too few for the whole table, as after a load or
a repack at 100, its fuller leaves stay full, and the repack still succeeds. That happened above at
60, which is why it left less room than 70. So choose the fill before the space is given back, and
don't shrink first. A repack and its dry run both name each such table on standard error. The
store named thin has just been repacked at 100, so it has no pages to spare:

    $ ebb thin repack --fill 60
    ebb: events: too few free pages to spread it, so some leaves stay over 60%
    in all: freed 0 pages, moved 0 pages, returned 0 bytes, 0 free pages left

A step that spreads takes pages, so its `freed` can be negative. Below 100, a repack goes over the
leaves up to three times: at 85, the ten million rows above took 21 s, and returned 186 MB.

## Who waits for whom
`get`, `scan`, `tables`, `stats`, `check` and a dry run are reads. Any other command, or step of a
shrink or a repack, is a change. A change has the store alone. Reads run side by side, and need no
right to write unless there's a killed change to undo.

- **Commands go in the order that they came.** A change waits for the reads and changes before it,
  and a read waits for the changes before it. So reads get in between one step and the next.
- **A long queue clears nearly as fast as its commands would run one after another.** In one trial
  on four cores, 2,000 puts took 3 s in turn, and 4 s as a queue behind a backup. Waiting still
  costs something: those 2,000 kept most of a core busy.
- **A scan whose output isn't being taken makes way for a change,** so it can feed `delete`s or sit
  under a pager. Once it has been stalled for a second and a change is waiting, it reads the rest of
  its rows into memory and lets go of the store. It still prints them all, as they were when it got
  its turn. **That takes about as much memory as it has left to print:** 21 MB for a million short
  rows, and a gigabyte for a gigabyte. A scan that's in no change's way holds only a few rows.
- **While a read is stalled, others may pass a waiting change.** That matters most if it's
  suspended, and can't make way. Once it has been stalled and the change has waited for a second,
  reads go ahead for as long as it has the store. The change then waits for those too.
- **That can't go on for good.** If a scan that passed stalls too, and outlasts those that it passed
  for, the scans that pass next hold all of their rows in memory. They print once they've let go of
  the store, so they can't stall in it.
- **A command that's killed or suspended while it waits holds nobody up.** If it's suspended, that
  takes up to two seconds, and it has its place again when it's resumed.
- **A backup such as `flock -s db cp -R db backup` keeps changes out while it runs.** Reads go on,
  once the first change has waited for a second. There's one exception, under "Limits".

## Limits
These are known and accepted. NOTES.md has the finer rules, such as what a damaged store allows.

- **A load of short rows is slow with the largest pages.** Five million empty values took 17 s with
  pages of 65536 bytes, and 2.3 s with pages of 4096.
- **After a killed change, a read waits for `flock -s` with no message,** since it has to undo that
  change first. So `flock -s db ebb db check` hangs. Running any command before you take that lock,
  such as `ebb db stats`, avoids it.
- **One bad bit in a table's own page hides the older tables too,** and `tables` fails. That's the
  page with the table's name, which also leads to the table that was created before it.

## What's proved and what's only tested
A proof covers every input, and a test covers only the cases that it tries. **None of SPEC.md's
promises is proved from end to end.** Each rests on steps that are proved, and is tested as a whole.

| SPEC.md promises that | It's proved that | It's only tested that |
|-|-|-|
| Every row reads the same after any step. | A move keeps a page's contents, and its owner then points to the new place. | The rows really read the same. |
| Every row reads the same after a kill. | A page that was in use at the last commit is in the synced journal before it's overwritten. | Recovery puts the old pages back. |
| The file is never cut short of a page in use. | No page that the map calls in use is cut off. | The map is right about that. |
| Once shrinking finishes, no free page remains. | `shrink --all` only succeeds when the count of free pages is 0, and each change to the map keeps that count right. | Every hole gets found and filled. |
| The pointer map matches the real pointers exactly. | The map names the owner of a page that has moved. | All of the map matches, after every command. |
| A step moves a limited number of pages, and reports the pages moved and the bytes returned. | A step keeps to its limit and counts its moves truly, and a cut counts the bytes that the file lost. | The report prints those numbers. |

The rest of this section has the detail: first all that's proved, then what the program checks as it
runs, and lastly what's only tested. `stet prove --thorough` checks the proofs, and
`stet test --thorough --scripts` runs the tests.

### What's proved
These hold for one transaction, and take the saved map as it was read. A page is in use if the map
says so, and its owner is the page that points to it.

**Pages in use**
- A page that's in use is never handed out for new contents, and nor is the header or a page of the
  map. The file doesn't grow while it counts a free page.
- No page that's in use is dropped from the end, and the count of pages that a commit cuts the file
  to takes in all of them.
- If the count of free pages was right at the last commit, it's right after every change to the map,
  and it's the count that's saved. When it's 0, no page is free.
- The pages of the map that are made for a commit have each changed entry, and each other entry that
  was read is as it was.
- Each page's entry is in a page before it, and no two pages share an entry.

**Shrinking**
- A move puts the same page in an earlier place and frees the old one. Its owner then points to the
  new place and not to the old, and the map names that owner.
- Repairing a page changes each pointer to the moved page, and no other pointer, key or byte of a
  value.
- A step makes no more moves than its limit, counts them truly, and drops a page for each. It stops
  short of the limit only when the count of free pages is 0, and `--all` only succeeds after a step
  that reports 0.
- A cut counts the bytes that the file really lost.

**The parts of a repack**
- Even if the store is replaced, a leaf is only packed or spread to a share that's from half to all
  of its own page's room, and only surveyed if the page size is the one that the repack began with.
- A step takes up no more pages than its limit, to read, pack or spread them, and moves no more than
  that. The neighbors and branches that change along with a page aren't counted.
- Neither packing nor spreading adds to the count of pages that the file is cut to.
- A leaf's share is the fill's percentage of its room, rounded down. The count of rows or children
  that fit in a page is exact. No way to divide the rows within the share takes fewer leaves than
  filling each in turn.
- A table is picked for spreading if, and only if, the spare pages cover what it's said to need. The
  tables are never promised more pages than they have and the file has free.
- Given how many pages of data would be left, the dry run finds the shortest file that has them. It
  never opens the store as a change, though like any read it undoes one that was killed.
- So that new rows can't keep a repack going, each range of keys has an allowance of pages. Every
  page that's done counts against it, and the range isn't cut short as too long until it's used up.
  Spreading can also stop early, if other commands take the free pages.
- A repack only finishes with free pages left if the file is no shorter than after the step before.

**The journal**
- No byte of a committed page is overwritten until that page has been read from the file, added to
  the journal and synced there. Only a page that was free at the last commit is spared, and no page
  is saved again once it's been overwritten. Each record's checksum takes in the change's stamp.
- A recovery syncs the journal before it writes, and never writes to a file that's shorter than
  when the change began.
- A commit or a recovery syncs the file that it wrote before it removes the journal. A commit cuts
  the file only after that, and syncs the cut.

**Trees**
- Splitting a node, or joining two, keeps all of their rows and children in order.

**Taking turns**
- Given what a read sees of the other commands, it waits just when a change is ahead of it and no
  read has stalled. One that passes a change may only stall if a read that's in turn has.
- No transaction reads standard input or writes standard output itself. A scan hands its rows to
  another task.

**Input and output**
- A line with no line feed at its end is never read as a row, and no other line is called cut short.
- A command only exits with 0 once all of its standard output has been written.

### What's checked as it runs
- Each page that's read, and each record of the journal, has to match its checksum.
- Before a page that the map calls free is reused or cut off, that part of the map has to match a
  32-bit fingerprint in the header. That's how a write that the disk lost is noticed.
- If the file is longer than its header says, the whole store is checked before it's changed.
- Before a move, the owner that the map names has to be in use and to hold the pointer, and its part
  of the map has to match its fingerprint.
- Before a change relies on a page, the map has to name it as the owner of all that it points to.
- Before two pages are packed together, their keys have to be on the right sides of the key between
  them, and below the next page's range.
- A page that the map says is free can't be changed or freed again, and a changed page can't point
  to it.

### What's only tested
Nothing here is proved, including that the transactions add up to a correct store.

**Rows, the map and shrinking**
- Rows read the same, the map matches the real pointers and the report is true after every step, on
  generated commands that are compared with a plain Map.
- Every hole gets found, the map's changed pages reach the file, and the fingerprints are kept up to
  date.
- The program knows of every pointer that a page can hold. A move changes the owner in no other way
  than its repair, and the entries of the pages below the moved one follow it.
- The trees put, find and delete rows rightly, and each page reads back from the bytes that it's
  written as.
- A store that the first version saved can still be read and shrunk.

**Repacking**
- A repack gives each of its parts the right sizes and keys, and acts on their answers. Left to
  itself it reaches every page, and it ends even if rows keep arriving.
- It leaves generated trees of any shape in the fewest pages, whatever its limit, and a second
  changes no byte. At lower fills it works out what each table needs, and gives each leaf its share
  if the file has the room.
- It always gives what its dry run said, and both name just the tables that are left with a leaf
  over its share.
- The file is never longer on the way, and `freed` is true. A step reads only a few pages where
  there's nothing to pack.

**Kills and damage**
- A change is made in full or not at all, with a kill, a power cut or a disk error at each file
  operation, and again during recovery. That covers reading the journal back, and what a crash
  leaves on a disk. Scripts also kill the real program as it shrinks and as it repacks.
- After the map loses a write, each change is refused or else keeps every row.
- After a table's page loses a write, changes to that table don't harm another's rows. Reads of the
  damaged table may still be wrong: see NOTES.md.
- A damaged page causes no panic and no endless loop.
- A command changes one store in full, though its folder is renamed as it runs. A store that's
  swapped in between the steps of a repack or a shrink stays sound, with the same rows.

**Taking turns**
- Commands that run at the same time act as if they took turns.
- They see each other rightly, and each gets its turn in the end. That's tried on generated reads in
  simulated time, and with real pipes and signals.
- A stalled scan lets a change in and still prints every row, and otherwise sets no rows aside.
- A queue keeps its order and clears soon, on generated queues and with 2,000 real commands.

**Input and output**
- A load saves whole rows or none, wherever its input is cut.
- Each command prints the right words and numbers, and does as this page says if its output is lost.

## The code
These are the modules in src/, from the bottom up.
- `layout`, `page` and `page_format` say where pages are, what they hold and how they're written.
- `turns` decides who has the store next. `line` keeps a waiting command's place, and `marks` is how
  commands see each other.
- `journal` and `data_file` make a change atomic. Only they, `turns` and `marks` may touch a file.
- `saved_map` reads the pointer map and checks it by `fingerprint`. `pointer_map` changes it, and
  hands out free pages.
- `pager` caches, adds and moves pages, and tells the map who points to each.
- `values`, `node`, `tree` and `tables` store the rows.
- `shrink` takes a shrink's steps, and `repack` takes a repack's.
- `agenda` is a repack's queue of work, in which `sweep` says which of a table's pages is next and
  `packing` fills or spreads it. `survey` works out the pages that a table would take, and `plan`
  picks the tables to spread. `forecast` is the dry run, which uses those two as well.
- `audit` is the `check` command, which the pager also runs when in doubt.
- `options` is the command line. `main` chooses the command, and `commands` carries it out.
- `wording` has the words of reports and errors, and `row_text` has the form of a row's line.
  `output` prints, and says when to use `spool`, which prints a scan's rows.

A module's tests are beside it, and share `helpers`, `tamper` and the slow models in `shapes`. Those
in main.tests and src/end_to_end/ run whole commands on a simulated machine. The scripts in test/
run the built program.
