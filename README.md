# ebb

A table store that gives disk space back. It keeps tables in B+trees in one file, with a map of the
one page that points to each page. `shrink` moves a limited number of pages from the end of the file
into earlier holes, repairs their pointers under a journal, and cuts the file.

Build it with `stet build`, which writes tmp/main. Put that on your PATH as `ebb`.

    $ ebb db init
    $ ebb db create events
    $ seq 100000 | awk '{ print $1 "\tevent " $1 }' | ebb db load events
    loaded 100000 rows
    $ ebb db delete-range events 1 80000
    deleted 80000 rows
    $ ebb db stats
    file bytes: 2129920
    page bytes: 4096
    pages: 520
    free pages: 412
    $ ebb db shrink --pages 50
    moved 50 pages, returned 208896 bytes, 361 free pages left
    $ ebb db shrink --pages 50 --all
    moved 50 pages, returned 204800 bytes, 311 free pages left
    moved 2 pages, returned 1273856 bytes, 0 free pages left
    in all: moved 52 pages, returned 1478656 bytes, 0 free pages left
    $ ebb db get events 90000
    event 90000
    $ ebb db check
    ok

## Commands
Each is `ebb STORE COMMAND`, where STORE is a folder. A row has a signed 64-bit key and a value of
any bytes. The exit code is 1 if a command fails, and 2 for a wrong command line.

| Command | What it does |
|-|-|
| `init [--page-size N]` | Makes a store. N is a power of two from 128 to 65536, and 4096 by default. |
| `create TABLE`, `drop TABLE`, `tables` | Add, remove and list tables. |
| `put TABLE KEY VALUE`, `get TABLE KEY` | Write and read one row. |
| `load TABLE` | Puts a row for each `KEY<tab>VALUE` line of standard input. In a value, write `\\`, `\n` and `\r` for a backslash and line breaks. |
| `scan TABLE [--from KEY] [--to KEY]` | Prints rows in that form, in order of their keys. |
| `delete TABLE KEY...`, `delete-range TABLE FIRST LAST` | Delete rows. The file stays as large as it was. |
| `shrink [--pages N]` | Takes one step, which moves at most N pages (1000 by default). |
| `shrink --all [--pages N] [--pause TIME]` | Takes steps until no free page remains. Other commands run in the pauses (10ms by default). |
| `stats` | Prints the file's size and how many pages are free. |
| `check` | Reads every page in use, and compares the map with the real pointers. |

Each command, or step of a shrink, is one transaction. After a kill, the next command of any kind
recovers. **Never delete STORE/journal, or copy STORE/data without it.**

In one trial with ten million rows (1.1 GB), a load took 5 s. With half of them deleted, a step took
20 ms, and `shrink --all` returned 550 MB in 3 s.

## What's proved
These are about single functions. That they add up to a correct store is only tested.
- Repairing a page changes each pointer to the moved page, and no other pointer, key or byte of a
  value. That the program knows of every pointer that a page can hold is only tested.
- A step makes no more moves than its limit, and counts them truly. It stops short of the limit only
  when the count of free pages is 0. That this count is right is only tested.
- A page is dropped from the end only if the map has just said that it's free, or it's a page of the
  map. Each page's entry is in a page before it, and no two pages share an entry.
- Each batch of pages is written only after a sync of the journal. A commit or a recovery syncs what
  it wrote before it removes the journal. A commit cuts the file only after that, to the size in the
  header. That the right pages are in the journal, and the right files are synced, is only tested.
- Splitting a node of a tree, or joining two, keeps all of their rows and children in order.

## What's checked as it runs
- Each page that's read, and each record of the journal, has to match its checksum.
- Before a move, the owner that the map names has to be in use and to hold the pointer.
- A page that the map says is free can't be changed or freed again.

## What's only tested
- Rows read the same, the map is exact and the report is true after every step, on generated
  commands that are compared with a plain Map.
- A change is made in full or not at all, with a kill, a power cut or a disk error at each file
  operation, and again during recovery. A script also kills the real program as it shrinks.
- Commands that run at the same time act as if they took turns.
- A damaged page causes no panic and no endless loop.

## The code
From the bottom up, in src/:
- `layout`, `page` and `page_format` say where pages are, what they hold and how they're written.
- `journal` and `data_file` make a change atomic. Nothing else may touch a file.
- `pager` caches, allocates and moves pages, and keeps the pointer map.
- `values`, `node`, `tree` and `tables` store the rows.
- `shrink` takes a step, and `audit` is the `check` command.
- `options`, `row_text` and `main` are the command line.
