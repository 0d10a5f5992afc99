// Reads and writes a store's pages, so that each change is made in full or not at all.
//
// A store is a folder. Its pages are in `data`, and `journal` is there only during a change:
// 1. The old contents of a page are synced to the journal before the page is overwritten.
// 2. The data is synced.
// 3. The journal is removed. This commits the change, since a journal that's found is undone.
// 4. Only then is the file cut to its new size, so the journal needn't hold the pages that go.
import io
import ./fingerprint
import ./journal { Journal, Origin }
import ./layout { PageId, PageSize, header_page }
import ./page { Header, Page, Space, damaged }
import ./page_format
import ./turns { Turn }

const data_name = "data"

pub table OpenError | message: Str {
  no_store          | "there's no store there"
  already_exists    | "there's a store there already"
  foreign_journal   | "the journal belongs to another data file"
}

pub type DataFile {
  folder: io.Folder,
  file: io.File,
  pub readonly turn: Turn,
  pub readonly committed: Header,
  journal: Journal? = none,
  // The pages that may be overwritten: they're in the journal, or held nothing at the last commit.
  expendable: Set<PageId> = Set(),
}
  // A journal takes the file back to the last commit.
  claim if @journal is some(journal) { begins_from(journal.origin, @committed) }

  // A page only becomes expendable by being saved or spared. It stays so until the next commit, and
  // so its new contents are never saved over its old.
  claim every method except [skip_journal_for] {
    every id in @expendable { (old @expendable).has(id) or is_journaled(id) }
  }

  claim every method except [commit] {
    @committed == old @committed and @expendable.has_all(old @expendable)
  }

spec fn begins_from(origin: Origin, header: Header) -> Bool {
  origin.page_size == header.page_size
    and origin.page_count == header.space.page_count
    and origin.old_stamp == header.stamp
}

// Whether this call has put the page in the journal, and synced it.
spec fn is_journaled(id: PageId) -> Bool {
  any Journal.save(_, saved) returned _ {
    any page in saved { page.0 == id }
  }
}

// Creates a store that has no tables.
pub fn create(path: Path, page_size: PageSize) {
  space = Space { page_count: 1, free_count: 0, search_from: 1 }
  fingerprints = fingerprint.of_none(page_size)
  header = Header { page_size, stamp: new_stamp(), space, first_table: none, fingerprints }
  folder = io.Folder.open_or_create(path)

  // Asking first saves a wait for the store's readers, who may never all be gone.
  if folder.exists(data_name) { fail OpenError.already_exists }
  _lock = folder.lock()
  if folder.exists(data_name) { fail OpenError.already_exists }
  if folder.exists(journal.file_name) { fail OpenError.foreign_journal }
  folder.save_new(data_name, page_format.encode(:header(header), header_page, page_size))
}

fn new_stamp() -> u64 { Random.bytes(8).load_le64(0) }

// Waits until nobody is changing the store. Other readers may have it open too.
pub fn DataFile.open_to_read(path: Path) -> DataFile {
  loop {
    (folder, turn) = lock_store(path, shared: true)
    if not folder.exists(journal.file_name) {
      file = folder.open(data_name)
      committed = read_header(file)
      return DataFile { folder, file, turn, committed }
    }

    _ = take turn
    try_to_recover(path)
  }
}

// This doesn't wait in line as a change. Another read may recover first, and then wait for ours.
fn try_to_recover(path: Path) {
  folder = open_store(path, to_edit: true)
  _lock = turns.try_lock(folder, 50ms, shared: false) else return
  recover(folder)
}

// Waits until nobody else has the store open, and undoes any change that was left unfinished.
pub fn DataFile.open_to_change(path: Path) -> DataFile {
  (folder, turn) = lock_store(path, shared: false)
  recover(folder)
  file = folder.open_to_write(data_name, create: false)
  committed = read_header(file)
  DataFile { folder, file, turn, committed }
}

// From here on a transaction keeps to this folder, whatever becomes of its path.
fn lock_store(path: Path, shared: Bool) -> (io.Folder, Turn) {
  folder = open_store(path, to_edit: not shared)

  // The pages are read through another handle, since the file may be replaced while we wait.
  marks = folder.open(data_name)
  turn = if shared {
    turns.wait_to_read(folder, marks)
  } else {
    turns.wait_to_change(folder, marks)
  }

  (folder, turn)
}

fn open_store(path: Path, to_edit: Bool) -> io.Folder {
  folder = {
    if to_edit { io.Folder.open_to_edit(path) } else { io.Folder.open_to_read(path) }
  } catch e {
    if e.reason is :missing | :not_folder { fail OpenError.no_store }
    fail e
  }

  if not folder.exists(data_name) { fail OpenError.no_store }
  folder
}

fn read_header(file: io.File) -> Header {
  header = read_header_page(file)
  whole_pages = file.size() / header.page_size
  if whole_pages < header.space.page_count { fail damaged(whole_pages, "has been cut off") }
  header
}

fn read_header_page(file: io.File) -> Header {
  start = file.read_exact(0, page_format.signature_bytes) else fail OpenError.no_store
  page_size = page_format.page_size_of(start) else fail OpenError.no_store
  page = page_format.decode(read_bytes(file, header_page, page_size), header_page)
  :header(header) = page else panic("page 0 is always read as a header")
  header
}

fn read_bytes(file: io.File, id: PageId, page_size: PageSize) -> List<u8> {
  claim if succeeds {
    any io.File.read_exact(from, at, size) returned found {
      from.name == file.name and at == id * page_size and size == page_size and found == result
    }
  }

  file.read_exact(id * page_size, page_size) else fail damaged(id, "has been cut off")
}

pub fn DataFile.read(self, id: PageId) -> Page {
  // A note costs a system call, so there's about one in each 8 KB. The stride is odd, so that a
  // table that has every other page isn't missed.
  if id % ((8192 / @committed.page_size) | 1) == 0 { @turn.note_progress() }
  page_format.decode(read_bytes(@file, id, @committed.page_size), id)
}

pub fn DataFile.size(self) -> Size { @file.size() }

// Spares the journal a page that was free at the last commit.
pub fn DataFile.skip_journal_for(edit self, id: PageId) {
  claim every other in @expendable { other == id or (old @expendable).has(other) }

  @expendable.add(id)
}

// Writes pages as part of the change. They can be read back, but only last once it's committed.
pub fn DataFile.write(edit self, pages: Map<PageId, Page>) {
  claim before io.File.write_at(_, _, _) { Journal.save returned _ }

  // No byte of a committed page is overwritten unless that page is in the journal, or was spared.
  claim before io.File.write_at(_, at, bytes) {
    every id: PageId {
      if id < old @committed.space.page_count
          and overlaps(id, old @committed.page_size, at, bytes.size) {
        (old @expendable).has(id) or is_journaled(id)
      }
    }
  }

  claim before Journal.save(_, _) { io.File.write_at never called }
  claim if io.File.write_at called {
    every id, _ in pages { id >= @committed.space.page_count or @expendable.has(id) }
  }

  ids = pages.keys().sorted()
  @save_originals(ids)

  // Neighbors go in one write.
  page_size = @committed.page_size
  var run = List<u8>(), run_pages: Size = 0
  for at, id in ids {
    invariant run.size == run_pages * page_size
    invariant run_pages == 0
      or (at < ids.size and every earlier: PageId {
        if ids[at] - run_pages <= earlier < ids[at] { pages.has(earlier) }
      })

    run.append(page_format.encode(pages[id], id, page_size))
    run_pages += 1
    if ids.get(at + 1) is some(next) and next == id + 1 { continue }
    proof run_overlaps_only_its_pages(id + 1 - run_pages, run_pages, page_size)
    @file.write_at((id + 1 - run_pages) * page_size, run)
    run.clear()
    run_pages = 0
  }
}

spec fn overlaps(id: PageId, page_size: PageSize, at: Int, size: Int) -> Bool {
  at < (id + 1) * page_size and id * page_size < at + size
}

proof fn run_overlaps_only_its_pages(first: Int, count: Int, page_size: PageSize) {
  claim every id: PageId {
    if overlaps(id, page_size, first * page_size, count * page_size) { first <= id < first + count }
  }
}

fn DataFile.save_originals(edit self, ids: [PageId]) {
  // What's saved for a page is what has just been read from its place in the file.
  claim before Journal.save(_, saved) {
    every page in saved {
      not (old @expendable).has(page.0) and any read_bytes(file, id, size) returned contents {
        file.name == old @file.name and size == old @committed.page_size and page == (id, contents)
      }
    }
  }

  claim if succeeds {
    every id in ids { id >= @committed.space.page_count or @expendable.has(id) }
  }

  needed = ids.filter(id => id < @committed.space.page_count and not @expendable.has(id))
  originals = needed.map(id => (id, read_bytes(@file, id, @committed.page_size)))
  @start_journal()
  @started_journal().save(originals, @folder)
  @expendable.extend(needed)
}

// Does nothing if the change has a journal already.
fn DataFile.start_journal(edit self) {
  claim identical(@expendable, old @expendable)

  if @journal is not none { return }
  origin = Origin {
    page_size: @committed.page_size,
    page_count: @committed.space.page_count,
    old_stamp: @committed.stamp,
    new_stamp: new_stamp(),
  }

  @journal = Journal.create(@folder, data_name, origin)
}

fn DataFile.started_journal(self) -> read Journal {
  @journal else panic("the journal was just started")
}

// Writes the last of the change's pages and its header, and makes the change last. Returns how many
// bytes were cut from the file, which includes any that an earlier run was killed too soon to cut.
pub fn DataFile.commit(edit self, take pages: Map<PageId, Page>, header: Header) -> Size {
  claim before io.Folder.remove(_, _, _) {
    after DataFile.write(_, _) returned _ {
      any io.File.sync(file) returned _ { file.name == old @file.name }
    }
  }

  // The pages that were written before this call are synced too.
  claim before io.Folder.remove(_, _, _) {
    old @journal is none or any io.File.sync(file) returned _ { file.name == old @file.name }
  }

  claim before DataFile.cut_to(_, size) {
    size == header.space.page_count * header.page_size
      and any io.Folder.remove(folder, name, is_durable) returned _ {
        folder.name == old @folder.name and name == journal.file_name and is_durable
      }
  }

  claim never uses io.File.resize except [DataFile.cut_to, journal.cut_back]

  // The next change saves its pages afresh.
  claim @committed == old @committed or @expendable.is_empty()

  if @journal is not none or not pages.is_empty() or header != @committed {
    @start_journal()
    stamped = Header { ..header, stamp: @started_journal().origin.new_stamp }
    pages[header_page] = :header(stamped)
    @write(pages)
    @file.sync()
    @committed = stamped
    @journal = none
    @expendable.clear()
  }

  // This is needed even with no journal. An earlier run may have removed its own and been killed
  // before that was on the disk, and a power cut would then undo a change that we've built on.
  @folder.remove(journal.file_name)
  @cut_to(header.space.page_count * header.page_size)
}

// This cuts and syncs even a file that has the right size, since an earlier run may have been
// killed between the two.
fn DataFile.cut_to(self, size: Size) -> Size {
  claim before io.File.resize(file, new_size) { file.name == @file.name and new_size == size }
  claim if succeeds {
    after io.File.resize(_, _) returned _ { io.File.sync returned _ }
  }

  // The count that's reported is what the file really lost.
  claim if succeeds {
    io.File.resize returned _ and last io.File.size returned had and result == had - size
  }

  spare_bytes = Size.of(@file.size() - size) else fail @file.error(:changed)
  @file.resize(size)
  @file.sync()
  spare_bytes
}

// Undoes whatever has been written since the last commit.
pub fn DataFile.roll_back(self) { recover(@folder) }

// Undoes the change in the journal, if there is one. If this is interrupted, it can be run again.
// It opens both files anew, since a handle is of no use once a sync through it has failed.
fn recover(folder: io.Folder) {
  claim before io.Folder.remove(_, _, _) {
    after io.File.write_at(written, _, _) returned _ {
      any io.File.sync(file) returned _ { file.name == written.name }
    }
  }

  if not folder.exists(journal.file_name) { return }
  file = folder.open_to_write(data_name, create: false)
  if Journal.open(folder) is some(journal) {
    undo(journal, file, folder)
  } else {
    _ = read_header(file)  // If this isn't a store, then `journal` isn't ours to remove.
  }

  folder.remove(journal.file_name)
}

fn undo(journal: Journal, file: io.File, folder: io.Folder) {
  claim before io.File.write_at(_, _, _) { Journal.save returned _ }

  // The journal lacks the pages that a cut takes, so it's only applied to a file that has them all.
  claim before io.File.write_at(written, _, _) {
    any io.File.size(measured) returned size {
      measured.name == written.name and size >= journal.origin.page_count * journal.origin.page_size
    }
  }

  origin = journal.origin
  if intact_stamp(file) is some(stamp) and stamp != origin.old_stamp and stamp != origin.new_stamp {
    fail OpenError.foreign_journal
  }

  // A file is only cut once its change is committed.
  (size, old_size) = (file.size(), origin.page_count * origin.page_size)
  if size < old_size { fail OpenError.foreign_journal }

  // Its writer may have been killed before a sync, and we're about to rely on all of it.
  journal.save([], folder)
  journal.each_page((id, contents) => file.write_at(id * origin.page_size, contents))
  if size > old_size { file.resize(old_size) }
  file.sync()
}

// Returns none if the header is torn, as a power cut during a commit may leave it.
fn intact_stamp(file: io.File) -> u64? {
  header = read_header_page(file) catch e {
    match e {
      io.Error(failure) => fail failure
      else => return none
    }
  }

  header.stamp
}
