import io
import system { FakeDisk }
import ./helpers { file_size }
import ./page { Damaged, Overflow }
import ./tamper { overwrite, replace_entry }

with Fs, Disk, FileInfo, FileControl = FakeDisk.new()

type GiveUp {}

fn piece(mark: u8, next: PageId? = none) -> Page { :overflow(Overflow { bytes: [mark], next }) }

// Fills pages 2 to 31 and 33 to 42.
fn create_with_forty_pages() {
  data_file.create("db", 128)
  changing("db", (edit pager) => for _ in 0..40 { _ = pager.add(piece(1)) })
}

test "the file grows around the pages of the map" {
  create_with_forty_pages()
  reading("db", pager => {
    expect pager.space().page_count == 43 and pager.file_size() == 43 * 128
    for id in 1..43 { expect (pager.fetch(id) is :map(_)) == (id == 1 or id == 32) }
  })
}

test "holes are filled lowest first, whichever transaction made them" {
  create_with_forty_pages()
  changing("db", (edit pager) => for id in [35, 9, 20] { _ = pager.remove(id) })
  changing("db", (edit pager) => {
    expect pager.add(piece(2)) == 9
    for id in [30, 7, 3] { _ = pager.remove(id) }
    expect List.filled_by(6, _ => Int(pager.add(piece(2)))) == [3, 7, 20, 30, 35, 43]
  })
}

test "the map follows a pointer from one page to another" {
  create_with_forty_pages()
  changing("db", (edit pager) => pager.change(5, (edit page) => page = piece(1, next: 40)))
  changing("db", (edit pager) => {
    expect pager.map.owner(pager.file, 40) == 5
    pager.change(6, (edit page) => page = piece(1, next: 40))
    _ = pager.remove(5)
  })

  changing("db", (edit pager) => {
    expect pager.map.owner(pager.file, 40) == 6 and pager.map.owner(pager.file, 5) is none
  })
}

test "a failed change is undone, though it reused a page and outgrew the cache" {
  create_with_forty_pages()
  before = io.read("db/data")
  expect changing("db", cache_bytes: 0, (edit pager) => {
    _ = pager.remove(7)
    for _ in 0..30 {
      _ = pager.add(piece(2))
      pager.make_room()
    }

    if io.read("db/data") != before { fail GiveUp {} }
  }) fails GiveUp {}

  expect io.read("db/data") == before and not io.exists("db/journal")
}

test "a page that's freed as soon as it's added still has its place in the file" {
  data_file.create("db", 128)
  changing("db", (edit pager) => {
    id = pager.add(piece(1))
    _ = pager.remove(id)
    expect pager.remove(id) fails Damaged { page: 2, .. }
  })

  expect reading("db", pager => (pager.space().free_count, pager.file_size())) == (1, 3 * 128)
}

test "a pointer to a free page is refused, since the page would be in use and counted as free" {
  create_with_forty_pages()
  changing("db", (edit pager) => { _ = pager.remove(9) })
  expect changing(
    "db",
    (edit pager) => pager.change(5, (edit page) => page = piece(1, next: 9)),
  ) fails Damaged { page: 9, problem: "is in use, but the map says that it's free" }
}

const disagreement = "and the map disagree about which pages are free"

test "a group that matches its fingerprint doesn't vouch for the next" {
  create_with_forty_pages()
  changing("db", (edit pager) => { _ = pager.remove(9) })
  replace_entry(42, none)
  expect changing("db", (edit pager) => {
    expect pager.add(piece(2)) == 9
    pager.drop_unused_end()
  }) fails Damaged { page: 0, problem: disagreement }
}

test "a header that counts too few free pages, or too many, is reported" {
  create_with_forty_pages()
  changing("db", (edit pager) => { _ = pager.remove(42) })
  var header = reading("db", pager => pager.header())
  header.space.free_count = 0
  overwrite(0, :header(header))
  expect changing("db", (edit pager) => pager.drop_unused_end()) fails Damaged {
    page: 42,
    problem: "is free in the map, but isn't counted",
  }

  header.space.free_count = 2
  overwrite(0, :header(header))
  expect changing("db", (edit pager) => for _ in 0..2 { _ = pager.add(piece(2)) }) fails Damaged {
    page: 0,
    problem: "counts more free pages than the map has",
  }
}

test "pages that are added and dropped in one change are never written" {
  create_with_forty_pages()
  returned = changing("db", (edit pager) => {
    for id in List.filled_by(30, _ => pager.add(piece(2))) { _ = pager.remove(id) }
    pager.drop_unused_end()
    expect pager.fetch(43) fails Damaged { problem: "is past the end of the store", .. }
  })

  expect returned == 0 and file_size() == 43 * 128
}

test "the cache is emptied when it's full" {
  create_with_forty_pages()
  changing(
    "db",
    cache_bytes: 4 * 128,
    (edit pager) => for id in 2..32 {
      if id % 2 == 0 {
        pager.look(id, _ => {})
      } else {
        pager.change(id, (edit page) => page = piece(2))
      }

      pager.make_room()
      expect pager.clean.size + pager.dirty.size <= 4
    },
  )
}

// With pages of 128 bytes, a group has every sixteenth page of the map.
test "a wrong entry is noticed wherever it is in a group that has several pages" {
  data_file.create("db", 128)
  changing("db", (edit pager) => for _ in 0..1100 { _ = pager.add(piece(1)) })
  changing("db", (edit pager) => for id in [40, 540, 1030] { _ = pager.remove(id) })
  changing("db", (edit pager) => { expect pager.add(piece(2)) == 40 })

  replace_entry(each(62, 558, 1054), none)
  expect changing("db", (edit pager) => { _ = pager.add(piece(2)) }) fails Damaged {
    page: 0,
    problem: disagreement,
  }
}

test "checking a fingerprint reads only its own group, and only once" {
  data_file.create("db", 128)
  changing("db", (edit pager) => for _ in 0..1100 { _ = pager.add(piece(1)) })
  changing("db", (edit pager) => for id in 40..60 { _ = pager.remove(id) })
  changing("db", (edit pager) => {
    before = Disk.read_at.calls.size
    for _ in 0..20 { _ = pager.add(piece(2)) }
    expect Disk.read_at.calls.size - before == 3  // These are pages 32, 528 and 1024.
  })
}
