// Helpers that damage the store db behind the pager's back. Each page keeps a good checksum.
import io
import ./layout { PageId, PageSize }
import ./page { Page }
import ./page_format
import ./pager { reading }

pub fn saved_page(id: PageId) -> Page { reading("db", pager => pager.fetch(id)) }

// This is for pages of 128 bytes.
pub fn overwrite(id: PageId, page: Page) {
  io.open_to_write("db/data").write_at(id * 128, page_format.encode(page, id, 128))
}

// Changes a page's owner in the map, and returns the one that it had. A free page has none.
pub fn replace_entry(id: PageId, owner: PageId?) -> ignorable PageId? {
  slot = layout.map_slot(128, id)
  var page = saved_page(slot.page)
  :map(owners) = edit page else panic("it's a page of the map")
  had = replace(edit owners[slot.index], owner)
  overwrite(slot.page, page)
  had
}

// Puts a page back as it was in an earlier copy of the file, as if the disk had lost that write.
pub fn put_back(id: PageId, earlier: [u8], page_size: PageSize = 128) {
  start = id * page_size
  io.open_to_write("db/data").write_at(start, earlier[start..start + page_size])
}
