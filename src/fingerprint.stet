// A page of the map can be wrong and still match its checksum, as when the disk loses a write. So
// the header has fingerprints of which pages are free, and the two have to agree.
//
// The pages of the map are dealt in turn into groups, and each group has a fingerprint: the marks
// of its free pages, joined by xor. Checking one takes a read of that group, and no more of the
// map.
import ./layout { PageId, PageSize }
import ./page { Header }

// Their fingerprints take up half of the header's page.
pub fn group_count(page_size: PageSize) -> Size { page_size / 8 }

// Returns the fingerprints of a store that has no free pages.
pub fn of_none(page_size: PageSize) -> List<u32> { List.filled(group_count(page_size), 0) }

// The first version of ebb leaves zeros where the fingerprints go.
pub fn are_missing(header: Header) -> Bool {
  header.space.free_count > 0 and header.fingerprints == of_none(header.page_size)
}

// Returns the group that has a page's entry, or that has this page of the map.
pub fn group_of(page_size: PageSize, id: PageId) -> Size {
  require id != layout.header_page

  (id - 1) / (layout.entries_per_map_page(page_size) + 1) % group_count(page_size)
}

// Returns the pages of the map that are in a group.
pub fn map_pages_in(header: Header, group: Size) -> List<PageId> {
  span = layout.entries_per_map_page(header.page_size) + 1
  var pages = List<PageId>()
  for id in 1 + group * span..header.space.page_count by span * group_count(header.page_size) {
    pages.push(id)
  }

  pages
}

// Adds a page that has become free, or takes out one that no longer is.
pub fn toggle(edit fingerprints: List<u32>, page_size: PageSize, id: PageId) {
  fingerprints[group_of(page_size, id)] ^= mark(id)
}

// This is MurmurHash3's last step. No two pages have the same mark, and only the header's is 0.
// A CRC wouldn't do, since the CRCs of four pages in a row can cancel out.
pub fn mark(id: PageId) -> u32 {
  var bits = u32(id)
  bits = (bits ^ (bits >> 16)) *% 0x85eb_ca6b
  bits = (bits ^ (bits >> 13)) *% 0xc2b2_ae35
  bits ^ (bits >> 16)
}

// The marks are in saved files, so they can't change.
test mark {
  1 => 0x514e_28b7
  2 => 0x30f4_c306
}
