// The pointer map as it was last committed. Its pages are read when they're needed, and then kept.
// A transaction doesn't write them until it commits, so it can always read them from the file.
import ./data_file { DataFile }
import ./fingerprint
import ./layout { PageId }
import ./page { Header, damaged }

// What the map says of a page. One that's past the end, or isn't movable, is absent.
pub type Entry = absent | free | owned(owner: PageId)

pub type SavedMap {
  pub readonly header: Header,
  pages: Map<PageId, List<PageId?>> = Map(),
  // The groups that have been found to match their fingerprints.
  verified_groups: Set<Size> = Set(),
}
  claim every method { @follows(old self) }

pub fn Entry.owner(self) -> PageId? {
  if self is :owned(owner) { owner } else { none }
}

// Returns what's known of a page's entry, which is nothing until its page of the map has been read.
pub spec fn SavedMap.known(self, id: PageId) -> Entry? {
  if id >= @header.space.page_count or not layout.is_movable(@header.page_size, id) {
    return :absent
  }

  slot = layout.map_slot(@header.page_size, id)
  owner = try (try @pages.get(slot.page)).get(slot.index)
  if owner is some(page) { :owned(page) } else { :free }
}

// Whether `whole`, which has an entry for every page number, agrees with all that has been read.
// The map in the file always does, so a claim about every such list is a claim about that map.
pub spec fn SavedMap.could_be(self, whole: [Entry]) -> Bool {
  whole.size == layout.max_page_count and every id: PageId {
    if @known(id) is some(entry) { whole[id] == entry }
  }
}

// There's always such a list, so those claims are never empty.
pub proof fn something_could_be(map: SavedMap) {
  claim map.could_be(range_list(0, layout.max_page_count).map(id => map.known(id) else :absent))
}

// Whether this is the same map as `earlier`, with no less of it read.
pub spec fn SavedMap.follows(self, earlier: SavedMap) -> Bool {
  identical(@header, earlier.header) and every whole: List<Entry> {
    if @could_be(whole) { earlier.could_be(whole) }
  }
}

pub fn SavedMap.new(header: Header) -> SavedMap { SavedMap { header } }

// A page that's called free may be overwritten or cut off, so that answer is checked first.
pub fn SavedMap.entry(edit self, file: DataFile, id: PageId) -> Entry {
  claim if succeeds and result is :free { SavedMap.verify_group_of(_, _, id) returned _ }
  claim every page, owners in @pages {
    (old @pages).get(page) == owners
      or any DataFile.read(_, read) returned :map(found) { read == page and found == owners }
  }

  claim every whole: List<Entry> {
    if succeeds and @could_be(whole) { result == whole[id] }
  }

  claim if succeeds {
    (result is :absent)
      == (id >= @header.space.page_count or not layout.is_movable(@header.page_size, id))
  }

  if id >= @header.space.page_count or not layout.is_movable(@header.page_size, id) {
    return :absent
  }

  slot = layout.map_slot(@header.page_size, id)
  if not @pages.has(slot.page) { @pages[slot.page] = read_owners(file, slot.page) }
  if @pages[slot.page][slot.index] is some(owner) { return :owned(owner) }
  @verify_group_of(file, id)
  :free
}

// Makes sure that the map is right about whether this page was free.
pub fn SavedMap.verify_group_of(edit self, file: DataFile, id: PageId) {
  group = fingerprint.group_of(@header.page_size, id)
  if @verified_groups.has(group) { return }
  if @fingerprint_of(file, group) != @header.fingerprints[group] {
    fail damaged(layout.header_page, "and the map disagree about which pages are free")
  }

  @verified_groups.add(group)
}

// Works out a group's fingerprint from the map.
pub fn SavedMap.fingerprint_of(self, file: DataFile, group: Size) -> u32 {
  var marks: u32 = 0
  for map_page in fingerprint.map_pages_in(@header, group) {
    for at, owner in @owners_in(file, map_page) {
      id = map_page + 1 + at
      if owner is none and id < @header.space.page_count { marks ^= fingerprint.mark(id) }
    }
  }

  marks
}

// Returns a copy of a page of the map, which is empty if the file didn't reach it.
pub fn SavedMap.owners_in(self, file: DataFile, map_page: PageId) -> List<PageId?> {
  if @pages.get(map_page) is some(owners) { return owners }
  if map_page < @header.space.page_count { return read_owners(file, map_page) }
  List.filled(layout.entries_per_map_page(@header.page_size), none)
}

fn read_owners(file: DataFile, map_page: PageId) -> List<PageId?> {
  :map(owners) = file.read(map_page) else fail damaged(map_page, "should be part of the map")
  owners
}
