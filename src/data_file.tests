import file_details
import system { FakeDisk }
import tasks
import ./helpers { file_size }
import ./page { Damaged, Overflow }

with Fs, Disk, FileInfo, FileControl = FakeDisk.new()

fn marked(mark: u8) -> Page {
  :overflow(Overflow { bytes: List.filled(4000, mark), next: none })
}

fn marked_pages(count: u8, mark: u8) -> Map<PageId, Page> {
  var pages = Map<PageId, Page>()
  for id in 1..=Int(count) { pages[id] = marked(mark) }
  pages
}

// Leaves `count` pages after the header, all with this mark. Each is written twice on the way.
fn rewrite(count: u8, mark: u8) -> Size {
  var file = DataFile.open_to_change("db")
  file.write(marked_pages(count, 99))
  space = Space { ..file.committed.space, page_count: Int(count) + 1 }
  file.commit(marked_pages(count, mark), Header { ..file.committed, space })
}

fn holds(count: u8, mark: u8) -> Bool {
  file = DataFile.open_to_read("db")
  file.committed.space.page_count == Int(count) + 1
    and marked_pages(count, mark).all((id, page) => file.read(id) == page)
}

fn create_with_four_pages() {
  create("db", 4096)
  _ = rewrite(4, 1)
}

fn abandon_a_change() {
  var file = DataFile.open_to_change("db")
  file.write(marked_pages(6, 2))
}

test "a commit cuts the file, and says by how much" {
  create_with_four_pages()
  expect rewrite(1, 2) == 3 * 4096
  expect holds(1, 2) and file_size() == 2 * 4096 and not Fs.files.has("db/journal")
}

test "a reader undoes a change that was abandoned" {
  create_with_four_pages()
  before = io.read("db/data")
  abandon_a_change()
  expect io.read("db/data") != before
  expect holds(4, 1) and io.read("db/data") == before and not Fs.files.has("db/journal")
}

test "a power cut that garbles its writes leaves the old pages or the new" {
  create_with_four_pages()
  count: u8 = each(2, 6)
  Disk.garbles_torn_writes = true
  Disk.power_loss_after = each(0..20)
  var is_committed = true
  _ = rewrite(count, 2) catch _ { is_committed = false }
  Disk.restart(each(0..8))
  expect holds(count, 2) or (not is_committed and holds(4, 1))
}

test "a journal isn't applied to a data file that was restored from a backup" {
  create_with_four_pages()
  backup = io.read("db/data")
  _ = rewrite(4, 3)
  abandon_a_change()
  io.save("db/data", backup)
  expect holds(4, 1) fails OpenError.foreign_journal
  expect io.read("db/data") == backup
}

test "nor is it applied because the header couldn't be read" {
  create_with_four_pages()
  backup = io.read("db/data")
  _ = rewrite(4, 3)
  abandon_a_change()
  io.save("db/data", backup)
  Fs.failing_calls = [each(0..30)]
  expect holds(4, 1) fails _
  Fs.failing_calls = []
  expect io.read("db/data") == backup and io.exists("db/journal")
}

test "a change whose pages were all written before its commit lasts" {
  create_with_four_pages()
  var file = DataFile.open_to_change("db")
  file.write(marked_pages(4, 2))
  Disk.power_loss_after = each(0..10)
  _ = file.commit(Map(), file.committed) catch io.Error(_) { 0 }
  _ = take file
  Disk.restart(each(0..6))
  expect holds(4, 2) or holds(4, 1)
}

test "the journal of a private file is private" {
  create_with_four_pages()
  file_details.chmod("db/data", 0o600)
  abandon_a_change()
  expect file_details.metadata("db/journal", follow: false)?.mode == 0o600
}

test "readers share the store" {
  create_with_four_pages()
  first = DataFile.open_to_read("db")
  expect holds(4, 1) and first.read(1) == marked(1)
}

test "a reader that has undone a change shares the store too" {
  create_with_four_pages()
  abandon_a_change()
  first = DataFile.open_to_read("db")
  expect tasks.limit_waits(1m, () => holds(4, 1)) and first.read(1) == marked(1)
}

test "making a store that's there already doesn't wait for its readers" {
  create_with_four_pages()
  _reader = DataFile.open_to_read("db")
  expect tasks.limit_waits(1m, () => create("db", 4096)) fails OpenError.already_exists
}

test "somebody else's files are left alone" {
  io.make_folders("db")
  io.save("db/journal", "Dear diary")
  expect create("db", 4096) fails OpenError.foreign_journal
  io.save("db/data", "1,2,3")
  expect holds(0, 0) fails OpenError.no_store
  expect io.read_text("db/journal") == "Dear diary"
}

test "a file that has lost its end is refused" {
  create_with_four_pages()
  io.open_to_write("db/data").resize(5 * 4096 - 1)
  expect holds(4, 1) fails Damaged { page: 4, problem: "has been cut off" }
}

// Recovers from an interrupted `rewrite(2, 2)`, with a power cut that garbles what's being written.
fn expect_recovery_survives_a_power_cut() {
  Disk.garbles_torn_writes = true
  Disk.power_loss_after = each(0..10)
  _ = holds(4, 1) catch io.Error(_) { false }
  Disk.restart(each(0..4))
  expect holds(4, 1) or holds(2, 2)
}

test "a kill at any point, and then a power cut during the recovery, lose nothing" {
  create_with_four_pages()
  Disk.snapshot_at = each(0..20)
  _ = rewrite(2, 2)
  with Fs, Disk, FileInfo, FileControl = Disk.at_snapshot() {
    expect_recovery_survives_a_power_cut()
  }
}

test "a disk error at any point, and then a power cut during the recovery, lose nothing" {
  create_with_four_pages()
  Fs.failing_changes = [each(0..20)]
  _ = rewrite(2, 2) catch io.Error(_) { 0 }
  Fs.failing_changes = []
  expect_recovery_survives_a_power_cut()
}

test "those faults reach every change that a commit and a recovery make" {
  create_with_four_pages()
  start = Fs.changes_tried
  _ = rewrite(2, 2)
  expect 10 < Fs.changes_tried - start < 20

  _ = rewrite(4, 1)
  abandon_a_change()
  abandoned = Fs.changes_tried
  expect holds(4, 1) and 4 < Fs.changes_tried - abandoned <= 10
}

test "a change that cuts the file lasts, though its folder is renamed on the way" {
  create_with_four_pages()
  var file = DataFile.open_to_change("db")
  file.write(marked_pages(2, 2))
  io.rename("db", "moved")
  space = Space { ..file.committed.space, page_count: 3 }
  expect file.commit(Map(), Header { ..file.committed, space }) == 2 * 4096
  _ = take file
  io.rename("moved", "db")
  expect holds(2, 2)
}

// A backup has this pair if it copies the journal during a shrink, and the data just after it.
test "a journal isn't applied once its change has cut the file" {
  create_with_four_pages()
  var file = DataFile.open_to_change("db")
  file.write(marked_pages(2, 2))
  file_details.make_hard_link("db/journal", "kept")
  space = Space { ..file.committed.space, page_count: 3 }
  _ = file.commit(Map(), Header { ..file.committed, space })
  _ = take file
  io.rename("kept", "db/journal")

  expect holds(2, 2) fails OpenError.foreign_journal
  io.remove("db/journal")
  expect holds(2, 2)
}
