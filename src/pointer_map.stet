// The pointer map as one transaction sees it: the saved map, and the entries that have changed.
//
// The map is also the only record of which pages are free, so there's no free list to repair when
// the file is cut. Nothing outside this module can change an entry, or the counts of pages.
import ./data_file { DataFile }
import ./fingerprint
import ./layout { PageId, PageSize, header_page, is_movable }
import ./page { Header, Page, Space, damaged }
import ./saved_map { Entry, SavedMap }

pub const too_few_holes = "counts more free pages than the map has"

// The file has as many pages as can be numbered.
pub data StoreFull {}

pub type PointerMap {
  pub readonly saved: SavedMap,
  pub readonly changes: Map<PageId, Entry> = Map(),
  pub readonly space: Space,
  pub readonly fingerprints: List<u32>,
  // The free pages that the search has passed. With these at hand, it never has to go back.
  passed_holes: Heap<PageId> = Heap(),
}

pub fn PointerMap.new(header: Header) -> PointerMap {
  PointerMap { saved: SavedMap(header), space: header.space, fingerprints: header.fingerprints }
}

// Takes the saved map on trust, so check it against the real pointers first.
pub fn PointerMap.with_new_fingerprints(file: DataFile) -> PointerMap {
  saved = SavedMap(file.committed)
  count = fingerprint.group_count(file.committed.page_size)
  fingerprints = List.filled_by(count, group => saved.fingerprint_of(file, group))
  PointerMap(Header { ..file.committed, fingerprints })
}

fn PointerMap.page_size(self) -> PageSize { @saved.header.page_size }

fn PointerMap.entry(edit self, file: DataFile, id: PageId) -> Entry {
  if @changes.get(id) is some(changed) { changed } else { @saved.entry(file, id) }
}

// Returns none if the page is free.
pub fn PointerMap.owner(edit self, file: DataFile, id: PageId) -> PageId? {
  entry = @entry(file, id)
  if entry is :absent { fail damaged(id, "is pointed to, but isn't a page for data") }
  entry.owner()
}

// Returns the page's owner.
pub fn PointerMap.check_in_use(edit self, file: DataFile, id: PageId) -> ignorable PageId {
  @owner(file, id) else fail damaged(id, "is in use, but the map says that it's free")
}

// Use this for a page that no pointer has led to, so that the map is the only witness.
pub fn PointerMap.is_surely_in_use(edit self, file: DataFile, id: PageId) -> Bool {
  if id == header_page { return true }
  if @owner(file, id) is none { return false }
  @saved.verify_group_of(file, id)
  true
}

// Whether the page was free at the last commit, so that a rollback has no need of what it held.
pub fn PointerMap.was_free(edit self, file: DataFile, id: PageId) -> Bool {
  @saved.entry(file, id) is :free
}

pub fn PointerMap.set_owner(edit self, file: DataFile, id: PageId, owner: PageId) {
  if @check_in_use(file, id) != owner { @changes[id] = :owned(owner) }
}

pub fn PointerMap.release(edit self, file: DataFile, id: PageId) {
  @check_in_use(file, id)
  @changes[id] = :free
  @space.free_count += 1
  fingerprint.toggle(edit @fingerprints, @page_size(), id)
  if id < @space.search_from { @passed_holes.push(id, (a, b) => a < b) }
}

// Takes the lowest hole, or else adds a page to the file. It's its own owner until it's given one.
pub fn PointerMap.allocate(edit self, file: DataFile) -> PageId {
  if @space.free_count == 0 { return @grow() }
  id = @next_hole(file)
  @changes[id] = :owned(id)
  @space.free_count -= 1
  fingerprint.toggle(edit @fingerprints, @page_size(), id)
  id
}

fn PointerMap.next_hole(edit self, file: DataFile) -> PageId {
  while @passed_holes.pop((a, b) => a < b) is some(id) {
    if @entry(file, id) is :free { return id }  // It may have been dropped since.
  }

  for id in @space.search_from..@space.page_count {
    if @entry(file, id) is :free {
      @space.search_from = id + 1
      return id
    }
  }

  fail damaged(header_page, too_few_holes)
}

// Adds a movable page to a file that has no holes, after a new page of the map if one is due.
fn PointerMap.grow(edit self) -> PageId {
  var id = PageId.of(@space.page_count) else fail StoreFull {}
  while not is_movable(@page_size(), id) { id = PageId.of(id + 1) else fail StoreFull {} }
  @changes[id] = :owned(id)
  @space.page_count = id + 1
  @space.search_from = id + 1
  id
}

// Drops the free pages at the end, and any page of the map that's left with no page after it.
pub fn PointerMap.drop_unused_end(edit self, file: DataFile) {
  // Neither the header nor a page that has an owner is ever dropped.
  claim before PointerMap.drop_last_page(_, dropped) {
    layout.is_map_page((old self).page_size(), dropped)
      or last PointerMap.owner(_, _, dropped) returned none
  }

  while @space.page_count > 1 {
    id: PageId = @space.page_count - 1
    if is_movable(@page_size(), id) {
      if @owner(file, id) is not none { return }
      if @space.free_count == 0 { fail damaged(id, "is free in the map, but isn't counted") }
      @changes[id] = :absent
      @space.free_count -= 1
      fingerprint.toggle(edit @fingerprints, @page_size(), id)
    }

    @drop_last_page(id)
  }
}

fn PointerMap.drop_last_page(edit self, id: PageId) {
  require id == @space.page_count - 1

  @space.page_count = id
  @space.search_from = min(@space.search_from, id)
}

// Returns the owners in each page of the map that a commit has to write.
pub fn PointerMap.changed_pages(self, file: DataFile) -> Map<PageId, List<PageId?>> {
  var pages = Map<PageId, List<PageId?>>()
  for id, entry in @changes {
    slot = layout.map_slot(@page_size(), id)
    if slot.page >= @space.page_count { continue }
    if not pages.has(slot.page) { pages[slot.page] = @saved.owners_in(file, slot.page) }
    pages[slot.page][slot.index] = entry.owner()
  }

  pages
}

// Returns the counts for the header. The next search has to begin before any hole that was passed.
pub fn PointerMap.space_to_save(self) -> Space {
  lowest = @passed_holes.peek() else return @space
  Space { ..@space, search_from: min(@space.search_from, lowest) }
}
