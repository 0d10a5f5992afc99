import codec
import system { FakeDisk }

with Fs, Disk, FileInfo, FileControl = FakeDisk.new()

type Pages = List<(PageId, List<u8>)>

const record_bytes = 136

fn filled(mark: u8) -> List<u8> { List.filled(128, mark) }

// Returns the bytes of a journal that has these pages, in a change to a file of nine.
fn journal_of(stamp: u64, pages: Pages) -> List<u8> {
  io.remove("journal")
  origin = Origin { page_size: 128, page_count: 9, old_stamp: 5, new_stamp: stamp }
  folder = io.Folder.open_to_edit(".")
  Journal.create(folder, "data", origin).save(pages, folder)
  io.read("journal")
}

// Returns the pages that a recovery would put back, or none if it would ignore the journal.
fn restored_from(bytes: [u8]) -> Pages? {
  io.save("journal", bytes)
  journal = try Journal.open(io.Folder.open_to_edit("."))
  var pages: Pages = []
  journal.each_page((id, contents) => pages.push((id, copy contents)))
  pages
}

fn samples() -> Pages { [(8, filled(1)), (0, filled(2)), (3, filled(3))] }

test "a journal that's cut or damaged anywhere gives just the pages before that point" {
  whole = journal_of(7, samples())
  expect restored_from(whole) == samples()
  for at in 0..whole.size {
    var expected: Pages? = none, changed = copy whole
    if at >= origin_bytes {
      expected = copy samples()[..(at - origin_bytes) / record_bytes]
    }

    changed[at] ^= 1
    expect restored_from(whole[..at]) == expected and restored_from(changed) == expected
  }
}

// After a power cut, the end of a file may show what its blocks held before.
test "the remains of an earlier journal don't pass for part of this one" {
  earlier = journal_of(6, samples())
  kept: Pages = List.filled(each(0..3), (4, filled(9)))
  current = journal_of(7, kept)
  expect restored_from(current + earlier[current.size..]) == kept
}

test "a record of a page that the file didn't have is refused" {
  expect restored_from(journal_of(7, [(9, filled(1))])) fails io.Error { reason: :invalid, .. }
}

// A later version has to undo what this one left unfinished. It would take a journal that it can't
// read for a torn one, and remove it.
test "the journal's format stays the same" {
  origin = "80000000" + "09000000" + "0500000000000000" + "0700000000000000" + "1b2ee3a8"
  record = "08000000" + "01".repeat(128) + "b8e753c9"
  expect codec.hex(journal_of(7, [(8, filled(1))])) == codec.hex("ebb-jn-1") + origin + record
}
