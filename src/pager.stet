// One transaction's view of the pages. It caches them, adds and moves them, and keeps the pointer
// map up to date.
//
// Callers never write to the map: the pager takes the owners from the pointers in each page that
// has changed. So a caller only has to remove the pointer to any page that it frees.
import ./audit
import ./data_file { DataFile }
import ./fingerprint
import ./layout { PageId, PageSize, header_page }
import ./page { Header, Page, Space, damaged }
import ./pointer_map { PointerMap }
import ./saved_map { Entry }
import ./turns { Turn }

pub const default_cache_bytes = 16 << 20

pub type Pager {
  file: DataFile,
  pub readonly page_size: PageSize,
  map: PointerMap,
  cache_bytes: Size,
  clean: Map<PageId, Page> = Map(),
  dirty: Map<PageId, Page> = Map(),
  // The dirty pages whose pointers may not be in the map yet.
  unmapped: Set<PageId> = Set(),
}

// Runs `work` on the store as it was last committed.
pub fn reading<R: Owned, E>(folder: Path, work: fn(Pager) -> R fails E) -> R {
  // Whoever is at the other end of a pipe may be waiting for the store.
  claim never uses Console
  claim never uses Stdout
  claim never uses Stdin

  work(Pager.new(DataFile.open_to_read(folder), default_cache_bytes))
}

// Runs `work` as one transaction, and returns how many bytes were cut from the file.
pub fn changing<E>(
  folder: Path,
  cache_bytes: Size = default_cache_bytes,
  work: fn(edit Pager) fails E,
) -> ignorable Size {
  claim never uses Console
  claim never uses Stdout
  claim never uses Stdin

  var pager = Pager.open_to_change(folder, cache_bytes)
  {
    work(edit pager)
    pager.commit()
  } catch failure {
    // If this fails too, the journal stays, and the next command undoes the change.
    pager.file.roll_back() catch _ {}
    fail failure
  }
}

fn Pager.new(take file: DataFile, cache_bytes: Size) -> Pager {
  header = file.committed
  Pager { file, page_size: header.page_size, map: PointerMap(header), cache_bytes }
}

fn Pager.open_to_change(folder: Path, cache_bytes: Size) -> Pager {
  var pager = Pager.new(DataFile.open_to_change(folder), cache_bytes)

  // Any change overwrites or cuts what's past the last page. That's harmless if a shrink was killed
  // before its cut. But if the disk lost a write of the header, those pages are in use.
  if pager.file_size() > pager.space().page_count * pager.page_size { audit.verify(pager) }

  if fingerprint.are_missing(pager.file.committed) {
    audit.verify(pager)
    pager.map = PointerMap.with_new_fingerprints(pager.file)
  }

  pager
}

fn Pager.commit(edit self) -> Size {
  // The header gets the counts that the map's claims are about, and the file is cut to those.
  claim before DataFile.commit(_, _, header) {
    header.space.page_count == old @map.space.page_count
      and header.space.free_count == old @map.space.free_count
  }

  @update_map()
  for id, owners in @map.changed_pages(@file) { @dirty[id] = :map(owners) }
  header = Header { ..@header(), space: @map.space_to_save(), fingerprints: @map.fingerprints }
  @file.commit(replace(edit @dirty, Map()), header)
}

pub fn Pager.space(self) -> Space { @map.space }

pub fn Pager.file_size(self) -> Size { @file.size() }

pub fn Pager.turn(self) -> read Turn { @file.turn }

// Careful: its `space` is from the last commit. The pager's own is up to date.
pub fn Pager.header(self) -> Header {
  :header(header) = @fetch(header_page) else panic("page 0 is always read as a header")
  header
}

// Returns a copy of a page, and doesn't cache it. This suits a page that's read only once. Its
// pointers aren't checked, so a change has to `look` at the page or `confirm` it before it relies
// on them. A page of the map is as it was at the last commit.
pub fn Pager.fetch(self, id: PageId) -> Page {
  if @dirty.get(id) is some(page) { return page }
  if @clean.get(id) is some(page) { return page }
  if id >= @map.space.page_count { fail damaged(id, "is past the end of the store") }
  @file.read(id)
}

spec fn Pager.cached(self, id: PageId) -> Page? { @dirty.get(id) else @clean.get(id) }

// Reads a page that isn't cached, for a change to rely on. If the disk lost a write of it, it may
// point to pages that are now free or another's, so the map has to confirm each of its pointers.
fn Pager.load(edit self, id: PageId) -> Page {
  claim every saved: List<Entry> {
    if succeeds and @map.saved.could_be(saved) {
      every target in result.pointers() { @map.entry_given(saved, target) == :owned(id) }
    }
  }

  claim if succeeds {
    (old self).cached(id) == result
      or ((old self).cached(id) is none
        and any DataFile.read(_, read) returned found { read == id and found == result })
  }

  claim identical(@dirty, old @dirty) and identical(@clean, old @clean)
  claim identical(@map.changes, old @map.changes) and @map.space == old @map.space
  claim @map.saved.follows((old @map).saved)

  page = @fetch(id)
  @map.check_owns(@file, id, page.pointers())
  page
}

// Fails unless a change may rely on this page's pointers.
pub fn Pager.confirm(edit self, id: PageId) {
  if not @dirty.has(id) and not @clean.has(id) { @clean[id] = @load(id) }
}

// Passes a page to `inspect`, and keeps it in the cache.
pub fn Pager.look<R: Owned, E>(edit self, id: PageId, inspect: fn(Page) -> R fails E) -> R {
  if @dirty.get(id) is some(page) { return inspect(page) }
  if not @clean.has(id) { @clean[id] = @load(id) }
  inspect(@clean[id])
}

pub fn Pager.change<R: Owned, E>(edit self, id: PageId, update: fn(edit Page) -> R fails E) -> R {
  if not @unmapped.has(id) {
    if id != header_page { @map.check_in_use(@file, id) }
    @make_dirty(id)
    @unmapped.add(id)
  }

  update(edit @dirty[id])
}

fn Pager.make_dirty(edit self, id: PageId) {
  claim if (old self).cached(id) is some(page) {
    identical(@map, old @map) and (fails or @dirty.get(id) == page)
  }

  claim every other: PageId { other == id or @dirty.get(other) == (old @dirty).get(other) }

  if not @dirty.has(id) { @dirty[id] = @clean.swap_remove(id) else @load(id) }
}

// Puts a page in the lowest hole, or else at the end of the file, and returns its number.
pub fn Pager.add(edit self, take page: Page) -> PageId {
  claim before DataFile.skip_journal_for(_, spared) {
    last PointerMap.was_free(_, _, spared) returned true
  }

  // It replaces no page that's in use, in the map or in the cache.
  claim every saved: List<Entry> {
    if succeeds and @map.saved.could_be(saved) {
      (old @map).entry_given(saved, result) is not :owned(_)
    }
  }

  claim if succeeds {
    @dirty.get(result) == old page and @map.changes.has(result) and result != header_page
  }

  claim every other: PageId {
    if succeeds and other != result {
      @cached(other) == (old self).cached(other)
        and @map.changes.get(other) == (old @map).changes.get(other)
    }
  }

  claim @map.saved.follows((old @map).saved)
  claim if old @map.space.free_count > 0 { @map.space.page_count == old @map.space.page_count }
  claim @map.space.free_count >= old @map.space.free_count - 1

  id = @map.allocate(@file)
  if @map.was_free(@file, id) { @file.skip_journal_for(id) }
  @dirty[id] = page
  @unmapped.add(id)
  id
}

// Frees a page, and returns what it held.
pub fn Pager.remove(edit self, id: PageId) -> Page {
  claim if succeeds {
    (old self).cached(id) == result
      or ((old self).cached(id) is none
        and any DataFile.read(_, read) returned found { read == id and found == result })
  }

  claim if succeeds { @map.changes.get(id) == :free and @map.space.free_count > 0 }
  claim every other: PageId {
    if other != id {
      @cached(other) == (old self).cached(other)
        and @map.changes.get(other) == (old @map).changes.get(other)
    }
  }

  claim @map.saved.follows((old @map).saved) and @map.space.page_count == old @map.space.page_count

  @map.release(@file, id)
  page = @dirty.swap_remove(id) else @clean.swap_remove(id) else @load(id)
  if id >= @file.committed.space.page_count { @dirty[id] = :blank }
  @unmapped.swap_remove(id)
  page
}

// Moves a page that's in use to an earlier hole, and repairs the one pointer to it. Taking the
// lowest hole means that a shrink never moves a page twice.
pub fn Pager.move_to_lowest_hole(edit self, from: PageId) {
  // The page is the same in its new place, and the map has it there and not in its old one.
  claim if succeeds {
    any Pager.remove(_, removed) returned page {
      any Pager.add(_, _) returned to {
        removed == from and to < from and @dirty.get(to) == page and @map.changes.get(from) == :free
      }
    }
  }

  claim if succeeds { @map.space.page_count == old @map.space.page_count }

  // Its owner points to the new place and not to the old, and the map names that owner.
  claim if succeeds {
    any Pager.verified_owner(_, _) returned owner {
      any Pager.add(_, _) returned to {
        @map.changes.get(to) == :owned(owner)
          and @dirty.get(owner) is some(page)
          and page.pointers().has(to)
          and not page.pointers().has(from)
      }
    }
  }

  owner = @verified_owner(from)
  spec verified = @map
  page = @remove(from)
  to = @add(page)  // The entries of the pages that it points to follow at the next `update_map`.
  if to >= from { fail damaged(header_page, pointer_map.too_few_holes) }

  // The owner is in use, so it isn't the hole.
  prove to != owner by {
    saved_map.something_could_be(@map.saved)
    spec saved = range_list(0, layout.max_page_count).map(id => @map.saved.known(id) else :absent)
    prove verified.saved.could_be(saved)
  }

  // Unlike `change`, this doesn't have all of the owner's other pointers mapped again.
  @make_dirty(owner)
  @dirty[owner] = @dirty[owner].repointed(from, to)
  @map.set_owner(@file, to, owner)
  prove @map.changes.get(from) == :free
  prove @map.changes.get(to) == :owned(owner)
  prove @dirty.get(owner) is some(repaired)
    and repaired.pointers().has(to)
    and not repaired.pointers().has(from)
}

// Returns a page's owner from the map, after making sure that it's in use and has the pointer.
fn Pager.verified_owner(edit self, id: PageId) -> PageId {
  claim if succeeds {
    result != id and @cached(result) is some(page) and page.pointers().has(id)
  }

  claim every saved: List<Entry> {
    if succeeds and @map.saved.could_be(saved) {
      result == header_page or @map.entry_given(saved, result) is :owned(_)
    }
  }

  @update_map()
  if @map.owner(@file, id) is some(owner) and owner != id {
    // A page keeps its pointers when it's freed, so having the pointer isn't enough.
    is_in_use = @map.is_surely_in_use(@file, owner)
    if is_in_use and @look(owner, page => page.pointers().has(id)) { return owner }
  }

  fail damaged(id, "isn't pointed to by the page that the map says")
}

// Drops the free pages at the end of the store, and any page of the map that's left with no page
// after it, but none of the first `kept`. The file is cut when the change is committed.
pub fn Pager.drop_unused_end(edit self, kept: Int = 0) {
  end = @map.space.page_count
  @map.drop_unused_end(@file, kept)
  for id in @map.space.page_count..end {
    @clean.swap_remove(id)
    @dirty.swap_remove(id)
  }
}

// Empties the cache if it's full. Call this only when every page fits its size and no pointer is
// stale, as between one row and the next.
pub fn Pager.make_room(edit self) {
  if (@clean.size + @dirty.size) * @page_size <= @cache_bytes { return }
  @update_map()
  if not @dirty.is_empty() { @file.write(@dirty) }
  @dirty.clear()
  @clean.clear()
}

fn Pager.update_map(edit self) {
  claim @map.space == old @map.space

  for id in replace(edit @unmapped, Set()) {
    for target in @dirty[id].pointers() { @map.set_owner(@file, target, id) }
  }
}
