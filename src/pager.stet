// One transaction's view of the pages. It caches them, hands out free ones and keeps the pointer
// map.
//
// The map is also the only record of which pages are free, so there's no free list to repair when
// the file is cut. Callers never write to it: the pager takes the owners from the pointers in each
// page that has changed. So a caller only has to remove the pointer to any page that it frees.
import ./data_file { DataFile }
import ./layout { PageId, PageSize, header_page }
import ./page { Header, Page, Space, damaged }

pub const default_cache_bytes = 16 << 20

const too_few_holes = "counts more free pages than the map has"

// The file has as many pages as can be numbered.
pub data StoreFull {}

pub type Pager {
  file: DataFile,
  pub readonly page_size: PageSize,
  pub readonly space: Space,
  cache_bytes: Size,
  clean: Map<PageId, Page> = Map(),
  dirty: Map<PageId, Page> = Map(),
  // The dirty pages whose pointers may not be in the map yet.
  unmapped: Set<PageId> = Set(),
  // Every page that this transaction has freed. A rollback may need what they held.
  freed: Set<PageId> = Set(),
  // The free pages that the search has passed. With these at hand, it never has to go back.
  passed_holes: Heap<PageId> = Heap(),
}

// Runs `work` on the store as it was last committed.
pub fn reading<R: Owned, E>(folder: Path, work: fn(Pager) -> R fails E) -> R {
  work(Pager.new(DataFile.open_to_read(folder), default_cache_bytes))
}

// Runs `work` as one transaction, and returns how many bytes were cut from the file.
pub fn changing<E>(
  folder: Path,
  cache_bytes: Size = default_cache_bytes,
  work: fn(edit Pager) fails E,
) -> ignorable Size {
  var pager = Pager.new(DataFile.open_to_change(folder), cache_bytes)
  {
    work(edit pager)
    pager.commit()
  } catch failure {
    // If this fails too, the journal stays, and the next command undoes the change.
    pager.file.roll_back() catch _ {}
    fail failure
  }
}

fn Pager.new(take file: DataFile, cache_bytes: Size) -> Pager {
  header = file.committed
  Pager { file, page_size: header.page_size, space: header.space, cache_bytes }
}

fn Pager.commit(edit self) -> Size {
  @update_map()
  var space = @space
  if @passed_holes.peek() is some(lowest) { space.search_from = min(space.search_from, lowest) }
  header = Header { ..@header(), space }
  @file.commit(replace(edit @dirty, Map()), header)
}

pub fn Pager.file_size(self) -> Size { @file.size() }

// Careful: its `space` is from the last commit. The pager's own is up to date.
pub fn Pager.header(self) -> Header {
  :header(header) = @fetch(header_page) else panic("page 0 is always read as a header")
  header
}

// Returns a copy of a page, and doesn't cache it. This suits a page that's read only once.
pub fn Pager.fetch(self, id: PageId) -> Page {
  if @dirty.get(id) is some(page) { return page }
  if @clean.get(id) is some(page) { return page }
  if id >= @space.page_count { fail damaged(id, "is past the end of the store") }
  @file.read(id)
}

// Passes a page to `inspect`, and keeps it in the cache.
pub fn Pager.look<R: Owned, E>(edit self, id: PageId, inspect: fn(Page) -> R fails E) -> R {
  if @dirty.get(id) is some(page) { return inspect(page) }
  if not @clean.has(id) { @clean[id] = @fetch(id) }
  inspect(@clean[id])
}

pub fn Pager.change<R: Owned, E>(edit self, id: PageId, update: fn(edit Page) -> R fails E) -> R {
  if not @unmapped.has(id) {
    if id != header_page { @check_in_use(id) }
    @make_dirty(id)
    @unmapped.add(id)
  }

  update(edit @dirty[id])
}

fn Pager.make_dirty(edit self, id: PageId) {
  if not @dirty.has(id) { @dirty[id] = @clean.swap_remove(id) else @fetch(id) }
}

// Puts a page in the lowest hole, or else at the end of the file, and returns its number.
pub fn Pager.add(edit self, take page: Page) -> PageId {
  id = if @space.free_count > 0 { @take_lowest_hole() } else { @grow() }
  @set_owner(id, id)  // This marks it as taken until something points to it.
  @dirty[id] = page
  @unmapped.add(id)
  id
}

// Frees a page, and returns what it held.
pub fn Pager.remove(edit self, id: PageId) -> Page {
  @check_in_use(id)
  page = @dirty.swap_remove(id) else @clean.swap_remove(id) else @fetch(id)
  if id >= @file.committed.space.page_count { @dirty[id] = :blank }
  @unmapped.swap_remove(id)
  @set_owner(id, none)
  @space.free_count += 1
  @freed.add(id)
  if id < @space.search_from { @passed_holes.push(id, (a, b) => a < b) }
  page
}

// Moves a page that's in use to an earlier hole, and repairs the one pointer to it. Taking the
// lowest hole means that a shrink never moves a page twice.
pub fn Pager.move_to_lowest_hole(edit self, from: PageId) {
  owner = @verified_owner(from)
  page = @remove(from)
  to = @add(page)  // The entries of the pages that it points to follow at the next `update_map`.
  if to >= from { fail damaged(header_page, too_few_holes) }

  // Unlike `change`, this doesn't have all of the owner's other pointers mapped again.
  @make_dirty(owner)
  @dirty[owner] = @dirty[owner].repointed(from, to)
  @set_owner(to, owner)
}

// Returns a page's owner from the map, after making sure that it's in use and has the pointer.
fn Pager.verified_owner(edit self, id: PageId) -> PageId {
  @update_map()
  if @recorded_owner(id) is some(owner) and owner != id {
    is_in_use = owner == header_page or @recorded_owner(owner) is not none
    if is_in_use and @look(owner, page => page.pointers().has(id)) { return owner }
  }

  fail damaged(id, "isn't pointed to by the page that the map says")
}

// Drops the free pages at the end of the store, and any page of the map that's left with no page
// after it. The file is cut when the change is committed.
pub fn Pager.drop_unused_end(edit self) {
  // Neither the header nor a page that has an owner is ever dropped.
  claim before Pager.drop_last_page(_, dropped) {
    layout.is_map_page(old @page_size, dropped)
      or last Pager.recorded_owner(_, dropped) returned none
  }

  while @space.page_count > 1 {
    id: PageId = @space.page_count - 1
    if layout.is_movable(@page_size, id) {
      if @recorded_owner(id) is not none { return }
      if @space.free_count == 0 { fail damaged(id, "is free in the map, but isn't counted") }
      @space.free_count -= 1
    }

    @drop_last_page(id)
  }
}

fn Pager.drop_last_page(edit self, id: PageId) {
  require id == @space.page_count - 1

  @clean.swap_remove(id)
  @dirty.swap_remove(id)
  @space.page_count = id
  @space.search_from = min(@space.search_from, id)
}

// Empties the cache if it's full. Call this only when every page fits its size and no pointer is
// stale, as between one row and the next.
pub fn Pager.make_room(edit self) {
  if (@clean.size + @dirty.size) * @page_size <= @cache_bytes { return }
  @update_map()
  if not @dirty.is_empty() { @file.write(@dirty) }
  @dirty.clear()
  @clean.clear()
}

fn Pager.take_lowest_hole(edit self) -> PageId {
  id = @passed_holes.pop((a, b) => a < b) else @search_for_hole()
  if not @freed.has(id) { @file.skip_journal_for(id) }
  @space.free_count -= 1
  id
}

fn Pager.search_for_hole(edit self) -> PageId {
  for id in @space.search_from..@space.page_count {
    if layout.is_movable(@page_size, id) and @recorded_owner(id) is none {
      @space.search_from = id + 1
      return id
    }
  }

  fail damaged(header_page, too_few_holes)
}

// Adds a movable page to a file that has no holes, after a new page of the map if one is due.
fn Pager.grow(edit self) -> PageId {
  @passed_holes.clear()
  loop {
    id = PageId.of(@space.page_count) else fail StoreFull {}
    @space.page_count = id + 1
    @space.search_from = id + 1
    if layout.is_movable(@page_size, id) { return id }
    @dirty[id] = :map(List.filled(layout.entries_per_map_page(@page_size), none))
  }
}

fn Pager.update_map(edit self) {
  for id in replace(edit @unmapped, Set()) {
    for target in @dirty[id].pointers() { @set_owner(target, id) }
  }
}

fn Pager.check_in_use(edit self, id: PageId) {
  if @recorded_owner(id) is none {
    fail damaged(id, "is in use, but the map says that it's free")
  }
}

fn Pager.recorded_owner(edit self, id: PageId) -> PageId? {
  if id >= @space.page_count or not layout.is_movable(@page_size, id) {
    fail damaged(id, "is pointed to, but isn't a page for data")
  }

  slot = layout.map_slot(@page_size, id)
  @look(slot.page, page => {
    :map(owners) = page else fail damaged(slot.page, "should be part of the map")
    owners[slot.index]
  })
}

fn Pager.set_owner(edit self, id: PageId, owner: PageId?) {
  if @recorded_owner(id) == owner { return }
  slot = layout.map_slot(@page_size, id)
  @make_dirty(slot.page)
  :map(owners) = edit @dirty[slot.page] else panic("it was just read as part of the map")
  owners[slot.index] = owner
}
