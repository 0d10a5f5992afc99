// The journal holds the old contents of the pages that a change overwrites, so that the change can
// be undone. It's an Origin and then a record for each page, each with a checksum.
import crc
import io
import ./layout { PageCount, PageId, PageSize, checksum_bytes }

pub const file_name = "journal"

const magic = "ebb-jn-1"
const origin_bytes = 36
const id_bytes = 4

// The file that a change began from. Its header has `old_stamp` until the change writes its own.
pub data Origin { page_size: PageSize, page_count: PageCount, old_stamp: u64, new_stamp: u64 }

pub type Journal { file: io.File, pub readonly origin: Origin }

// Creates a journal that has the permissions of the file named `data_name`.
pub fn Journal.create(folder: io.Folder, data_name: Str, origin: Origin) -> Journal {
  file = folder.create_new(file_name, replacing: data_name)
  file.add(encode_origin(origin))
  folder.sync()
  Journal { file, origin }
}

// Returns none if the journal's start is torn. It was then never synced, and has nothing to undo.
pub fn Journal.open(folder: io.Folder) -> Journal? {
  file = folder.open_to_write(file_name, create: false)
  origin = try decode_origin(try file.read_exact(0, origin_bytes))
  Journal { file, origin }
}

// Adds pages, each with its number, and waits until the whole journal is on the disk.
pub fn Journal.save(self, pages: [(PageId, List<u8>)], folder: io.Folder) {
  claim if succeeds {
    any io.File.add(file, added) returned _ {
      file.name == @file.name
        and added == pages.flat_map(page => record_of(@origin, page.0, page.1))
    }
  }

  claim if succeeds {
    after io.File.add(_, _) returned _ {
      any io.File.sync(file) returned _ { file.name == @file.name }
    }
  }

  var records = List<u8>()
  for at, (id, contents) in pages {
    invariant records == pages[..at].flat_map(page => record_of(@origin, page.0, page.1))

    start = records.size
    records.put_le32(u32(id))
    records.extend(contents)
    records.put_le32(@record_checksum(records[start..]))
  }

  size_before = @file.size()
  {
    @file.add(records)
    @file.sync()
  } catch failure {
    cut_back(folder, size_before) catch _ {}
    fail failure
  }
}

spec fn record_of(origin: Origin, id: PageId, contents: [u8]) -> [u8] {
  body = u32(id).le_bytes() + contents
  body + crc.crc32c_of(u32.wrap(origin.new_stamp), body).le_bytes()
}

// After a failed sync, records read back though no later sync will save them. A recovery would
// write them over good pages, and have nothing to mend those with if a power cut tore its writes.
// This opens the file anew, since a handle is of no use once a sync through it has failed.
fn cut_back(folder: io.Folder, size: Size) {
  folder.open_to_write(file_name, create: false, durable: false).resize(size)
}

// Passes on each saved page. It stops at a torn record, since the pages from there on were never
// synced, and so were never overwritten.
pub fn Journal.each_page(self, restore: fn(PageId, [u8]) fails io.Error) {
  body_bytes = id_bytes + @origin.page_size
  var at = origin_bytes
  while @file.read_exact(at, body_bytes + checksum_bytes) is some(record) {
    if record.load_le32(body_bytes) != @record_checksum(record[..body_bytes]) { return }
    id = Int(record.load_le32(0))
    if id >= @origin.page_count { fail @file.error(:invalid) }
    restore(id, record[id_bytes..body_bytes])
    at += record.size
  }
}

// The stamp goes in so that the remains of an earlier journal can't pass for part of this one.
fn Journal.record_checksum(self, body: [u8]) -> u32 {
  crc.crc32c(u32.wrap(@origin.new_stamp), body)
}

fn encode_origin(origin: Origin) -> List<u8> {
  var out = copy magic.bytes
  out.put_le32(u32(origin.page_size))
  out.put_le32(u32(origin.page_count))
  out.put_le64(origin.old_stamp)
  out.put_le64(origin.new_stamp)
  out.put_le32(crc.crc32c(0, out))
  out
}

fn decode_origin(bytes: [u8]) -> Origin? {
  require bytes.size == origin_bytes

  body = bytes[..origin_bytes - checksum_bytes]
  if bytes.load_le32(body.size) != crc.crc32c(0, body) { return none }
  fields = try body.strip_prefix(magic)
  Origin {
    page_size: try PageSize.of(Int(fields.load_le32(0))),
    page_count: fields.load_le32(4),
    old_stamp: fields.load_le64(8),
    new_stamp: fields.load_le64(16),
  }
}
