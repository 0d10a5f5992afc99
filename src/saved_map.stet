// The pointer map as it was last committed. Its pages are read when they're needed, and then kept.
// A transaction doesn't write them until it commits, so it can always read them from the file.
import ./data_file { DataFile }
import ./fingerprint
import ./layout { PageId }
import ./page { Header, damaged }

// What the map says of a page. One that's past the end, or isn't movable, is absent.
pub type Entry = absent | free | owned(owner: PageId)

pub type SavedMap {
  pub readonly header: Header,
  pages: Map<PageId, List<PageId?>> = Map(),
  // The groups that have been found to match their fingerprints.
  verified_groups: Set<Size> = Set(),
}

pub fn Entry.owner(self) -> PageId? {
  if self is :owned(owner) { owner } else { none }
}

pub fn SavedMap.new(header: Header) -> SavedMap { SavedMap { header } }

// A page that's called free may be overwritten or cut off, so that answer is checked first.
pub fn SavedMap.entry(edit self, file: DataFile, id: PageId) -> Entry {
  if id >= @header.space.page_count or not layout.is_movable(@header.page_size, id) {
    return :absent
  }

  slot = layout.map_slot(@header.page_size, id)
  if not @pages.has(slot.page) { @pages[slot.page] = read_owners(file, slot.page) }
  if @pages[slot.page][slot.index] is some(owner) { return :owned(owner) }
  @verify_group_of(file, id)
  :free
}

// Makes sure that the map is right about whether this page was free.
pub fn SavedMap.verify_group_of(edit self, file: DataFile, id: PageId) {
  group = fingerprint.group_of(@header.page_size, id)
  if @verified_groups.has(group) { return }
  if @fingerprint_of(file, group) != @header.fingerprints[group] {
    fail damaged(layout.header_page, "and the map disagree about which pages are free")
  }

  @verified_groups.add(group)
}

// Works out a group's fingerprint from the map.
pub fn SavedMap.fingerprint_of(self, file: DataFile, group: Size) -> u32 {
  var marks: u32 = 0
  for map_page in fingerprint.map_pages_in(@header, group) {
    for at, owner in @owners_in(file, map_page) {
      id = map_page + 1 + at
      if owner is none and id < @header.space.page_count { marks ^= fingerprint.mark(id) }
    }
  }

  marks
}

// Returns a copy of a page of the map, which is empty if the file didn't reach it.
pub fn SavedMap.owners_in(self, file: DataFile, map_page: PageId) -> List<PageId?> {
  if @pages.get(map_page) is some(owners) { return owners }
  if map_page < @header.space.page_count { return read_owners(file, map_page) }
  List.filled(layout.entries_per_map_page(@header.page_size), none)
}

fn read_owners(file: DataFile, map_page: PageId) -> List<PageId?> {
  :map(owners) = file.read(map_page) else fail damaged(map_page, "should be part of the map")
  owners
}
