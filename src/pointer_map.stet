// The pointer map as one transaction sees it: the saved map, and the entries that have changed.
//
// The map is also the only record of which pages are free, so there's no free list to repair when
// the file is cut. Nothing outside this module can change an entry, or the counts of pages.
//
// Only part of the saved map is ever read. So a claim calls the whole of it `saved`, and holds for
// every list of entries that agrees with that part.
part proofs/pointer_map

import ./data_file { DataFile }
import ./fingerprint
import ./layout { PageId, PageSize, header_page, is_movable }
import ./page { Header, Page, Space, damaged }
import ./saved_map { Entry, SavedMap }

pub const too_few_holes = "counts more free pages than the map has"

// The file has as many pages as can be numbered.
pub data StoreFull {}

pub type PointerMap {
  pub readonly saved: SavedMap,
  pub readonly changes: Map<PageId, Entry> = Map(),
  pub readonly space: Space,
  pub readonly fingerprints: List<u32>,
  // The free pages that the search has passed. With these at hand, it never has to go back.
  passed_holes: Heap<PageId> = Heap(),
}
  // The count of free pages changes just as the map's does. So if it was right, it's still right.
  claim every saved: List<Entry> {
    if @saved.could_be(saved) {
      @space.free_count - free_count_of(saved, @changes)
        == @saved.header.space.free_count - saved.count(entry => entry is :free)
    }
  }

  // The movable pages of the file have entries, and no other page is free or in use.
  claim every id, entry in @changes {
    is_movable(@saved.header.page_size, id) and (entry is :absent) == (id >= @space.page_count)
  }

  claim every id: PageId {
    if is_movable(@saved.header.page_size, id) and not @changes.has(id) {
      (id < @space.page_count) == (id < @saved.header.space.page_count)
    }
  }

  claim every method { @saved.follows((old self).saved) }

// Returns a page's entry in this transaction, given the whole of the saved map.
pub spec fn PointerMap.entry_given(self, saved: [Entry], id: PageId) -> Entry {
  @changes.get(id) else saved.get(id) else :absent
}

spec fn with_changes(saved: [Entry], changes: Map<PageId, Entry>) -> [Entry] {
  range_list(0, saved.size).map(id => changes.get(id) else saved[id])
}

pub spec fn free_count_of(saved: [Entry], changes: Map<PageId, Entry>) -> Int {
  opaque
  with_changes(saved, changes).count(entry => entry is :free)
}

spec fn differ_only_at(before: Map<PageId, Entry>, after: Map<PageId, Entry>, id: PageId) -> Bool {
  every other: PageId { other == id or after.get(other) == before.get(other) }
}

pub fn PointerMap.new(header: Header) -> PointerMap {
  PointerMap { saved: SavedMap(header), space: header.space, fingerprints: header.fingerprints }
}

// Takes the saved map on trust, so check it against the real pointers first.
pub fn PointerMap.with_new_fingerprints(file: DataFile) -> PointerMap {
  saved = SavedMap(file.committed)
  count = fingerprint.group_count(file.committed.page_size)
  fingerprints = List.filled_by(count, group => saved.fingerprint_of(file, group))
  PointerMap(Header { ..file.committed, fingerprints })
}

fn PointerMap.page_size(self) -> PageSize { @saved.header.page_size }

fn PointerMap.entry(edit self, file: DataFile, id: PageId) -> Entry {
  claim identical(self, PointerMap { ..old self, saved: @saved })
  claim every saved: List<Entry> {
    if succeeds and @saved.could_be(saved) { result == @entry_given(saved, id) }
  }

  claim if succeeds {
    (result is :absent) == (id >= @space.page_count or not is_movable(@page_size(), id))
  }

  if @changes.get(id) is some(changed) { changed } else { @saved.entry(file, id) }
}

// Returns none if the page is free.
pub fn PointerMap.owner(edit self, file: DataFile, id: PageId) -> PageId? {
  entry = @entry(file, id)
  if entry is :absent { fail damaged(id, "is pointed to, but isn't a page for data") }
  entry.owner()
}

// Returns the page's owner.
pub fn PointerMap.check_in_use(edit self, file: DataFile, id: PageId) -> ignorable PageId {
  @owner(file, id) else fail damaged(id, "is in use, but the map says that it's free")
}

// Fails unless the map names `owner` for each of these pages.
pub fn PointerMap.check_owns(edit self, file: DataFile, owner: PageId, targets: [PageId]) {
  claim identical(@changes, old @changes) and @space == old @space
  claim every saved: List<Entry> {
    if succeeds and @saved.could_be(saved) {
      every id in targets { @entry_given(saved, id) == :owned(owner) }
    }
  }

  for id in targets {
    if @entry(file, id) != :owned(owner) {
      fail damaged(owner, "points to page {id}, but the map doesn't say so")
    }
  }
}

// Use this for a page that no pointer has led to, so that the map is the only witness.
pub fn PointerMap.is_surely_in_use(edit self, file: DataFile, id: PageId) -> Bool {
  claim if succeeds and result and id != header_page {
    SavedMap.verify_group_of(_, _, id) returned _
  }

  claim every saved: List<Entry> {
    if succeeds and @saved.could_be(saved) {
      result == (id == header_page or @entry_given(saved, id) is :owned(_))
    }
  }

  if id == header_page { return true }
  if @owner(file, id) is none { return false }
  @saved.verify_group_of(file, id)
  true
}

// Whether the page was free at the last commit, so that a rollback has no need of what it held.
pub fn PointerMap.was_free(edit self, file: DataFile, id: PageId) -> Bool {
  claim every saved: List<Entry> {
    if succeeds and @saved.could_be(saved) { result == (saved[id] is :free) }
  }

  @saved.entry(file, id) is :free
}

pub fn PointerMap.set_owner(edit self, file: DataFile, id: PageId, owner: PageId) {
  claim differ_only_at(old @changes, @changes, id) and @space == old @space
  claim if succeeds and (old @changes).has(id) { @changes.get(id) == :owned(owner) }
  claim every saved: List<Entry> {
    if succeeds and @saved.could_be(saved) {
      (old self).entry_given(saved, id) is :owned(_) and @entry_given(saved, id) == :owned(owner)
    }
  }

  if @check_in_use(file, id) == owner { return }
  @changes[id] = :owned(owner)
  proof every_count_follows(old @changes, @changes, id)
}

pub fn PointerMap.release(edit self, file: DataFile, id: PageId) {
  claim differ_only_at(old @changes, @changes, id)
  claim if succeeds {
    @changes.get(id) == :free and @space.free_count == old @space.free_count + 1
  }

  claim @space.page_count == old @space.page_count

  @check_in_use(file, id)
  @changes[id] = :free
  proof every_count_follows(old @changes, @changes, id)
  @space.free_count += 1
  fingerprint.toggle(edit @fingerprints, @saved.header.page_size, id)
  if id < @space.search_from { @passed_holes.push(id, (a, b) => a < b) }
}

// Takes the lowest hole, or else adds a page to the file. It's its own owner until it's given one.
pub fn PointerMap.allocate(edit self, file: DataFile) -> PageId {
  // A page that's in use is never handed out, and nor is the header or a page of the map.
  claim every saved: List<Entry> {
    if succeeds and @saved.could_be(saved) {
      (old self).entry_given(saved, result) is not :owned(_)
    }
  }

  claim if succeeds {
    is_movable(@page_size(), result) and result < @space.page_count
  }

  claim if succeeds {
    @changes.get(result) == :owned(result) and differ_only_at(old @changes, @changes, result)
  }

  claim if fails { identical(@changes, old @changes) }

  // The file only grows if it has no holes.
  claim if old @space.free_count > 0 { @space.page_count == old @space.page_count }
  claim @space.free_count >= old @space.free_count - 1

  if @space.free_count == 0 { return @grow() }
  id = @next_hole(file)
  @changes[id] = :owned(id)
  proof every_count_follows(old @changes, @changes, id)
  @space.free_count -= 1
  fingerprint.toggle(edit @fingerprints, @saved.header.page_size, id)
  id
}

fn PointerMap.next_hole(edit self, file: DataFile) -> PageId {
  claim identical(@changes, old @changes)
  claim @space.page_count == old @space.page_count and @space.free_count == old @space.free_count
  claim if succeeds {
    is_movable(@page_size(), result) and result < @space.page_count
  }

  claim every saved: List<Entry> {
    if succeeds and @saved.could_be(saved) { @entry_given(saved, result) is :free }
  }

  while @passed_holes.pop((a, b) => a < b) is some(id) {
    if @entry(file, id) is :free { return id }  // It may have been dropped since.
  }

  for id in @space.search_from..@space.page_count {
    if @entry(file, id) is :free {
      @space.search_from = id + 1
      return id
    }
  }

  fail damaged(header_page, too_few_holes)
}

// Adds a movable page to a file that has no holes, after a new page of the map if one is due.
fn PointerMap.grow(edit self) -> PageId {
  claim if succeeds {
    is_movable(@page_size(), result) and old @space.page_count <= result < @space.page_count
  }

  claim if succeeds {
    @changes.get(result) == :owned(result) and differ_only_at(old @changes, @changes, result)
  }

  claim if fails { identical(@changes, old @changes) }

  var id = PageId.of(@space.page_count) else fail StoreFull {}
  while not is_movable(@page_size(), id) {
    invariant id >= @space.page_count
    invariant every skipped: PageId {
      if @space.page_count <= skipped < id { not is_movable(@page_size(), skipped) }
    }

    id = PageId.of(id + 1) else fail StoreFull {}
  }

  @changes[id] = :owned(id)
  proof every_count_follows(old @changes, @changes, id)
  @space.page_count = id + 1
  @space.search_from = id + 1
  id
}

// Drops the free pages at the end, and any page of the map that's left with no page after it.
// It leaves the first `kept` pages, even if they're free.
pub fn PointerMap.drop_unused_end(edit self, file: DataFile, kept: Int) {
  // Every page that's in use keeps its entry, and so its place in the file.
  claim every saved: List<Entry>, id: PageId {
    if @saved.could_be(saved) and (old self).entry_given(saved, id) is :owned(_) {
      @entry_given(saved, id) == (old self).entry_given(saved, id) and id < @space.page_count
    }
  }

  // The file then ends with its header, or with a page that's kept or in use.
  claim every saved: List<Entry> {
    if succeeds and @saved.could_be(saved) and @space.page_count > max(kept, 1) {
      @entry_given(saved, @space.page_count - 1) is :owned(_)
    }
  }

  claim min(old @space.page_count, max(kept, 1)) <= @space.page_count <= old @space.page_count
  claim if succeeds
      and old @space.page_count > max(kept, 1)
      and (old @changes).get(old @space.page_count - 1) == :free {
    @space.page_count < old @space.page_count
  }

  while @space.page_count > max(kept, 1) {
    invariant min(old @space.page_count, max(kept, 1)) <= @space.page_count <= old @space.page_count
    invariant @space.page_count < old @space.page_count or identical(@changes, old @changes)

    if not @drop_last_page(file) { return }
  }
}

// Returns false if the page is in use.
fn PointerMap.drop_last_page(edit self, file: DataFile) -> Bool {
  require @space.page_count > 1

  claim every saved: List<Entry>, id: PageId {
    if @saved.could_be(saved) and (old self).entry_given(saved, id) is :owned(_) {
      @entry_given(saved, id) == (old self).entry_given(saved, id)
    }
  }

  claim every saved: List<Entry> {
    if succeeds and not result and @saved.could_be(saved) {
      @entry_given(saved, @space.page_count - 1) is :owned(_)
    }
  }

  claim @space.page_count == old @space.page_count - Int(succeeds and result)
  claim if succeeds and (old @changes).get(old @space.page_count - 1) == :free { result }

  id: PageId = @space.page_count - 1
  match @entry(file, id) {
    :owned(_) => return false
    :free => {
      if @space.free_count == 0 { fail damaged(id, "is free in the map, but isn't counted") }
      @changes[id] = :absent
      @space.free_count -= 1
      fingerprint.toggle(edit @fingerprints, @saved.header.page_size, id)
      proof every_count_follows(old @changes, @changes, id)
    }
    :absent => {}  // It's a page of the map.
  }

  @space.page_count = id
  @space.search_from = min(@space.search_from, id)
  true
}

// Returns the owners in each page of the map that a commit has to write.
pub fn PointerMap.changed_pages(self, file: DataFile) -> Map<PageId, List<PageId?>> {
  // Each change is written, unless its page of the map is cut off.
  claim if succeeds {
    every id, entry in @changes { is_written(self, result, id, entry) }
  }

  // An entry that has been read and hasn't changed is written as it was.
  claim if succeeds { keeps_the_rest(self, result) }

  var pages = Map<PageId, List<PageId?>>()
  for id, entry in @changes {
    invariant every done, changed in @changes {
      _rest.has(done) or is_written(self, pages, done, changed)
    }

    invariant keeps_the_rest(self, pages)

    slot = layout.map_slot(@page_size(), id)
    if slot.page >= @space.page_count { continue }
    if not pages.has(slot.page) { pages[slot.page] = @saved.owners_in(file, slot.page) }
    pages[slot.page][slot.index] = entry.owner()
  }

  pages
}

spec fn is_written(
  map: PointerMap,
  pages: Map<PageId, List<PageId?>>,
  id: PageId,
  entry: Entry,
) -> Bool {
  if not is_movable(map.page_size(), id) { return false }
  slot = layout.map_slot(map.page_size(), id)
  slot.page >= map.space.page_count
    or (pages.get(slot.page) is some(owners)
      and slot.index < owners.size
      and owners[slot.index] == entry.owner())
}

spec fn keeps_the_rest(map: PointerMap, pages: Map<PageId, List<PageId?>>) -> Bool {
  every id: PageId {
    if not map.changes.has(id) and map.saved.known(id) is some(entry) and entry is not :absent {
      not pages.has(layout.map_slot(map.page_size(), id).page) or is_written(map, pages, id, entry)
    }
  }
}

// Returns the counts for the header. The next search has to begin before any hole that was passed.
pub fn PointerMap.space_to_save(self) -> Space {
  claim result.page_count == @space.page_count and result.free_count == @space.free_count

  lowest = @passed_holes.peek() else return @space
  Space { ..@space, search_from: min(@space.search_from, lowest) }
}

// A commit cuts the file to `page_count` pages, and no page that's in use is past those.
pub proof fn pages_in_use_are_in_the_file(map: PointerMap, saved: List<Entry>, id: PageId) {
  require map.saved.could_be(saved), map.entry_given(saved, id) is :owned(_)

  claim id < map.space.page_count
}

// Shrinking stops when the count is 0, and then no page is free.
pub proof fn no_page_is_free_at_zero(map: PointerMap, saved: List<Entry>, id: PageId) {
  require map.saved.could_be(saved)
  require map.saved.header.space.free_count == saved.count(entry => entry is :free)
  require map.space.free_count == 0

  claim map.entry_given(saved, id) is not :free

  prove with_changes(saved, map.changes)[id] == map.entry_given(saved, id)
}
