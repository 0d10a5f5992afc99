// The command line. The comments on its fields and cases are the program's help.
import cli
import ./layout { FillPercent, PageSize }

// Keeps tables in the folder STORE, and gives disk space back after a deletion.
pub data Options { store: cli.File, command: Command }

pub type Command =
  | init(Init)  // make an empty store
  | create(table: TableName)  // add a table
  | drop(table: TableName)  // remove a table and its rows
  | tables  // list the tables
  | put(table: TableName, key: Int, value: Text)  // add or replace a row
  | get(table: TableName, key: Int)  // print a row's value
  | load(table: TableName)  // put a row for each KEY<tab>VALUE line of input
  | scan(table: TableName, Scan)  // print rows in that form
  | delete(table: TableName, keys: KeyList)  // delete the rows with these keys
  | delete_range(table: TableName, first: Int, last: Int)  // delete the rows from FIRST to LAST
  | shrink(Shrink)  // move pages into holes, and cut the file
  | repack(table: TableName?, Repack)  // fill pages that are partly full, and shrink
  | stats  // print the file's size, and how much is free
  | check  // verify every page in use, and the pointer map

pub data Init {
  page_size: PageSize = 4096,  // the size of a page in bytes
}

pub data Scan {
  from: Int?,  // the lowest key to print
  to: Int?,    // the highest key to print
}

const default_pages = 1000
const default_pause = 10ms

pub data Shrink {
  pages: Size = default_pages,      // the most pages to move in a step
  all: Bool,                        // take steps until no free page remains
  pause: Duration = default_pause,  // how long other commands get between steps
} where pages > 0 or not all, "--all would never finish with --pages 0"

pub data Repack {
  pages: PositiveSize = default_pages,  // the most pages to pack in a step, and the most to move
  pause: Duration = default_pause,      // how long other commands get between steps
  fill: FillPercent = 100,              // how full to make each leaf, from 50 to 100
  dry_run: Bool,                        // say what it would return, and change nothing
}

pub type PositiveSize = Int where 1 <= it <= Size.largest(), "must be from 1 to 2^56"
pub type TableName = Text where is_table_name(it), "can't be empty or have control characters"
pub type KeyList = List<Int> where it.size > 0

fn is_table_name(name: Str) -> Bool {
  not name.is_empty() and name.bytes.all(byte => byte >= ' ' and byte != 0x7f)
}

pub Options is cli.Cli { store as "STORE", command as "COMMAND" }
pub Repack is cli.Cli { fill as "--fill PERCENT" }
