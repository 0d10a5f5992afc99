// How a page is written as bytes. Numbers are little-endian.
//
// The format is written by hand because the trees have to know exactly how much fits in a page.
import crc
import cursor { Cursor }
import ./fingerprint
import ./layout { PageId, PageSize, capacity, checksum_bytes, header_page }
import ./page { Branch, Header, Overflow, Page, Row, Space, Table, Value, damaged }

const magic = "ebb-db-1"
const no_page = layout.max_page_count
const long_value_mark = 0xffff  // This stands in place of a short value's size.
const row_prefix_bytes = 10     // The key, and the value's size.
const pointer_bytes = 4
const key_bytes = 8

// How much of the file's start `page_size_of` needs.
pub const signature_bytes = 12

// A kind is saved as its position here, so add new ones at the end.
type Kind = blank | map | table | branch | leaf | overflow

type Malformed {}

pub fn row_bytes(row: Row) -> Int {
  match row.value {
    :short(bytes) => row_prefix_bytes + bytes.size
    :long(_) => row_prefix_bytes + pointer_bytes
  }
}

// A row takes at most half of a leaf, so a leaf and a half of rows can always be split in two.
pub fn max_short_value(page_size: PageSize) -> Size { capacity(page_size) / 2 - row_prefix_bytes }

pub fn max_children(page_size: PageSize) -> Size {
  (capacity(page_size) + key_bytes) / (key_bytes + pointer_bytes)
}

pub fn overflow_capacity(page_size: PageSize) -> Size { capacity(page_size) - pointer_bytes }

// The page's number goes into its checksum, so a page that's in the wrong place counts as damaged.
fn checksum(id: PageId, body: [u8]) -> u32 { crc.crc32c(u32(id), body) }

pub fn encode(page: Page, id: PageId, page_size: PageSize) -> List<u8> {
  claim result.size == page_size

  var out = List<u8>()
  out.reserve(page_size)
  put_page(edit out, page)
  if out.size > page_size - checksum_bytes { panic("a page was filled beyond its size") }
  out.grow_to(page_size - checksum_bytes, 0)
  out.put_le32(checksum(id, out))
  out
}

fn put_page(edit out: List<u8>, page: Page) {
  match page {
    :header(header) => put_header(edit out, header)
    :map(owners) => {
      put_prefix(edit out, :map, owners.size)
      for owner in owners { put_pointer(edit out, owner) }
    }
    :table(entry) => {
      put_prefix(edit out, :table, 0)
      put_value(edit out, entry.name)
      put_pointer(edit out, entry.root)
      put_pointer(edit out, entry.next)
    }
    :branch(branch) => {
      put_prefix(edit out, :branch, branch.children.size)
      for key in branch.keys { out.put_le64(u64.wrap(key)) }
      for child in branch.children { put_pointer(edit out, child) }
    }
    :leaf(rows) => {
      put_prefix(edit out, :leaf, rows.size)
      for row in rows {
        out.put_le64(u64.wrap(row.key))
        put_value(edit out, row.value)
      }
    }
    :overflow(piece) => {
      put_prefix(edit out, :overflow, piece.bytes.size)
      out.extend(piece.bytes)
      put_pointer(edit out, piece.next)
    }
    :blank => put_prefix(edit out, :blank, 0)
  }
}

fn put_header(edit out: List<u8>, header: Header) {
  out.extend(magic)
  out.put_le32(u32(header.page_size))
  out.put_le64(header.stamp)
  out.put_le32(u32(header.space.page_count))
  out.put_le32(u32(header.space.free_count))
  out.put_le32(u32(header.space.search_from))
  put_pointer(edit out, header.first_table)
  for value in header.fingerprints { out.put_le32(value) }
}

fn put_prefix(edit out: List<u8>, kind: Kind, count: Size) {
  out.put_le16(u16(Int(kind)))
  out.put_le16(u16(count))
}

fn put_pointer(edit out: List<u8>, pointer: PageId?) {
  out.put_le32(if pointer is some(id) { u32(id) } else { no_page })
}

fn put_value(edit out: List<u8>, value: Value) {
  match value {
    :short(bytes) => {
      out.put_le16(u16(bytes.size))
      out.extend(bytes)
    }
    :long(first) => {
      out.put_le16(long_value_mark)
      put_pointer(edit out, first)
    }
  }
}

// Returns the page size that a file's first bytes give, or none if they aren't a store's.
pub fn page_size_of(start: [u8]) -> PageSize? {
  rest = try start.strip_prefix(magic)
  PageSize.of(Int(try rest.le32(0)))
}

pub fn decode(bytes: [u8], id: PageId) -> Page {
  page_size = PageSize.of(bytes.size) else fail damaged(id, "has the wrong size")
  body = bytes[..page_size - checksum_bytes]
  if bytes.load_le32(body.size) != checksum(id, body) { fail damaged(id, "fails its checksum") }

  var input = cursor.new(body)
  (if id == header_page {
    read_header(edit input)
  } else {
    read_page(edit input, page_size)
  }) catch _ {
    fail damaged(id, "is malformed")
  }
}

fn read_header(edit input: Cursor) -> Page {
  page_size = page_size_of(input.bytes(signature_bytes)) else fail Malformed {}
  stamp = input.le64()
  space = Space { page_count: input.le32(), free_count: input.le32(), search_from: input.le32() }
  if space.free_count >= space.page_count { fail Malformed {} }
  first_table = read_optional_pointer(edit input)
  fingerprints = List.filled_by(fingerprint.group_count(page_size), _ => input.le32())
  :header(Header { page_size, stamp, space, first_table, fingerprints })
}

fn read_page(edit input: Cursor, page_size: PageSize) -> Page {
  kind = Kind.all.get(input.le16()) else fail Malformed {}
  count = Int(input.le16())
  match kind {
    :blank => :blank
    :map => {
      if count != layout.entries_per_map_page(page_size) { fail Malformed {} }
      :map(List.filled_by(count, _ => read_optional_pointer(edit input)))
    }
    :table => :table(Table {
      name: read_value(edit input, page_size),
      root: read_pointer(edit input),
      next: read_optional_pointer(edit input),
    })
    :branch => {
      if count < 2 { fail Malformed {} }
      keys = List.filled_by(count - 1, _ => Int.wrap(input.le64()))
      :branch(Branch { keys, children: List.filled_by(count, _ => read_pointer(edit input)) })
    }
    :leaf => :leaf(List.filled_by(count, _ => {
      Row { key: Int.wrap(input.le64()), value: read_value(edit input, page_size) }
    }))
    :overflow => {
      bytes = copy input.bytes(count)
      :overflow(Overflow { bytes, next: read_optional_pointer(edit input) })
    }
  }
}

fn read_optional_pointer(edit input: Cursor) -> PageId? { PageId.of(Int(input.le32())) }

fn read_pointer(edit input: Cursor) -> PageId {
  read_optional_pointer(edit input) else fail Malformed {}
}

fn read_value(edit input: Cursor, page_size: PageSize) -> Value {
  size = Int(input.le16())
  if size == long_value_mark { return :long(read_pointer(edit input)) }
  if size > max_short_value(page_size) { fail Malformed {} }
  :short(copy input.bytes(size))
}
