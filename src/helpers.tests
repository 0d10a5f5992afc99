// Helpers for the tests of any module. Their store is db, on the fake disk.
import system { FakeDisk }
import tasks
import ./layout { PageId }
import ./pager { Pager, changing, reading }
import ./shapes
import ./tables

with Fs, Disk, FileInfo, FileControl = FakeDisk.new()

pub fn root_of(pager: Pager, name: Str) -> PageId { tables.named(pager, name).root_to_read() }

pub fn file_size() -> Int { Fs.files["db/data"].size }

// Any holes that the file has already count toward these.
pub fn add_free_pages(count: Size) {
  changing("db", (edit pager) => shapes.add_free_pages(edit pager, count))
}

pub fn saved_rows_per_leaf(name: Str) -> List<Int> {
  reading("db", pager => shapes.rows_per_leaf(pager, root_of(pager, name)))
}

pub fn sleep(time: Duration) { expect tasks.sleep(time) is :woke }
