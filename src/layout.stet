// Where things are in the data file, which is a row of pages of one size.
//
// Page 0 is the header. Page 1 is the first page of the pointer map, and has an entry for each of
// the pages that follow it, up to the next page of the map. Those are the movable pages.

// A page number takes four bytes, whose highest value stands for "no page".
pub const max_page_count = 0xffff_ffff
pub const header_page = 0

// Every page ends with a checksum, and all but the header begin with their kind and a count.
pub const prefix_bytes = 4
pub const checksum_bytes = 4

pub type PageId = Int where 0 <= it < max_page_count
pub type PageCount = Int where 0 <= it <= max_page_count

pub type PageSize = Int
  where 128 <= it <= 65_536 and it.is_power_of_two(), "must be a power of two from 128 to 65536"

// How much of its room a repack gives each leaf. A row takes at most half, so one always fits.
pub type FillPercent = Int where 50 <= it <= 100, "must be from 50 to 100"

// The place of one page's entry in the pointer map.
pub data MapSlot { page: PageId, index: Size }

// Returns how many bytes a page has for its contents.
pub fn capacity(page_size: PageSize) -> Size { page_size - prefix_bytes - checksum_bytes }

// Returns how many bytes of rows a repack puts in a leaf.
pub fn leaf_share(page_size: PageSize, fill: FillPercent) -> Size {
  claim 100 * result <= (page_size - 8) * fill < 100 * (result + 1)

  capacity(page_size) * fill / 100
}

// With less, a leaf's share might not hold even one row. With more, it wouldn't fit in its page.
pub spec fn is_share_for(page_size: PageSize, share: Size) -> Bool {
  capacity(page_size) / 2 <= share <= capacity(page_size)
}

pub fn entries_per_map_page(page_size: PageSize) -> Size { capacity(page_size) / 4 }

pub fn is_map_page(page_size: PageSize, id: PageId) -> Bool {
  id != header_page and (id - 1) % (entries_per_map_page(page_size) + 1) == 0
}

pub fn is_movable(page_size: PageSize, id: PageId) -> Bool {
  id != header_page and not is_map_page(page_size, id)
}

// Returns how many of a file's pages are neither the header nor part of the map.
pub fn movable_pages_in(page_size: PageSize, page_count: PageCount) -> Int {
  page_count - 1 - (page_count - 1).ceil_div(entries_per_map_page(page_size) + 1)
}

// Returns how many pages the shortest file with that many movable pages has.
pub fn page_count_for(page_size: PageSize, movable_pages: Int) -> Int {
  claim if movable_pages >= 0 and result <= max_page_count {
    movable_pages_in(page_size, result) == movable_pages
      and (result == 1 or is_movable(page_size, result - 1))
  }

  1 + movable_pages.ceil_div(entries_per_map_page(page_size)) + movable_pages
}

pub fn map_slot(page_size: PageSize, id: PageId) -> MapSlot {
  require is_movable(page_size, id)

  claim is_map_page(page_size, result.page) and result.index < entries_per_map_page(page_size)

  // An entry comes before its page, so no cut of the file keeps a page and loses its entry.
  claim result.page < id

  index = (id - 1) % (entries_per_map_page(page_size) + 1) - 1
  MapSlot { page: id - index - 1, index }
}

pub proof fn no_two_pages_share_an_entry(page_size: PageSize, a: PageId, b: PageId) {
  require is_movable(page_size, a), is_movable(page_size, b), a != b

  claim map_slot(page_size, a) != map_slot(page_size, b)
}

test leaf_share {
  128, 50   => 60
  128, 66   => 79
  128, 67   => 80
  4096, 90  => 3679
  4096, 100 => 4088
}

test map_slot {
  128, 2     => MapSlot { page: 1, index: 0 }
  128, 31    => MapSlot { page: 1, index: 29 }
  128, 33    => MapSlot { page: 32, index: 0 }
  4096, 1025 => MapSlot { page: 1024, index: 0 }
}

test "a file's movable pages are counted, and the shortest file for them is found" {
  var movable = 0, shortest = 1
  for id in 0..100 {
    if is_movable(128, id) {
      movable += 1
      shortest = id + 1
    }

    expect movable_pages_in(128, id + 1) == movable and page_count_for(128, movable) == shortest
  }
}
