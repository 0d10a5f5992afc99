import io
import system { FakeDisk }
import ./page { Damaged, Overflow }
import ./page_format

with Fs, Disk, FileInfo, FileControl = FakeDisk.new()

type GiveUp {}

fn piece(mark: u8, next: PageId? = none) -> Page { :overflow(Overflow { bytes: [mark], next }) }

// Fills pages 2 to 31 and 33 to 42.
fn create_with_forty_pages() {
  data_file.create("db", 128)
  changing("db", (edit pager) => for _ in 0..40 { _ = pager.add(piece(1)) })
}

test "the file grows around the pages of the map" {
  create_with_forty_pages()
  reading("db", pager => {
    expect pager.space().page_count == 43 and pager.file_size() == 43 * 128
    for id in 1..43 { expect (pager.fetch(id) is :map(_)) == (id == 1 or id == 32) }
  })
}

test "holes are filled lowest first, whichever transaction made them" {
  create_with_forty_pages()
  changing("db", (edit pager) => for id in [35, 9, 20] { _ = pager.remove(id) })
  changing("db", (edit pager) => {
    expect pager.add(piece(2)) == 9
    for id in [30, 7, 3] { _ = pager.remove(id) }
    expect List.filled_by(6, _ => Int(pager.add(piece(2)))) == [3, 7, 20, 30, 35, 43]
  })
}

test "the map follows a pointer from one page to another" {
  create_with_forty_pages()
  changing("db", (edit pager) => pager.change(5, (edit page) => page = piece(1, next: 40)))
  changing("db", (edit pager) => {
    expect pager.map.owner(pager.file, 40) == 5
    pager.change(6, (edit page) => page = piece(1, next: 40))
    _ = pager.remove(5)
  })

  changing("db", (edit pager) => {
    expect pager.map.owner(pager.file, 40) == 6 and pager.map.owner(pager.file, 5) is none
  })
}

test "a failed change is undone, though it reused a page and outgrew the cache" {
  create_with_forty_pages()
  before = io.read("db/data")
  expect changing("db", cache_bytes: 0, (edit pager) => {
    _ = pager.remove(7)
    for _ in 0..30 {
      _ = pager.add(piece(2))
      pager.make_room()
    }

    if io.read("db/data") != before { fail GiveUp {} }
  }) fails GiveUp {}

  expect io.read("db/data") == before and not io.exists("db/journal")
}

test "a page that's freed as soon as it's added still has its place in the file" {
  data_file.create("db", 128)
  changing("db", (edit pager) => {
    id = pager.add(piece(1))
    _ = pager.remove(id)
    expect pager.remove(id) fails Damaged { page: 2, .. }
  })

  expect reading("db", pager => (pager.space().free_count, pager.file_size())) == (1, 3 * 128)
}

test "a pointer to a free page is refused, since the page would be in use and counted as free" {
  create_with_forty_pages()
  changing("db", (edit pager) => { _ = pager.remove(9) })
  expect changing(
    "db",
    (edit pager) => pager.change(5, (edit page) => page = piece(1, next: 9)),
  ) fails Damaged { page: 9, problem: "is in use, but the map says that it's free" }
}

// With pages of 128 bytes, a group has every sixteenth page of the map.
test "a wrong entry is noticed wherever it is in a group that has several pages" {
  data_file.create("db", 128)
  changing("db", (edit pager) => for _ in 0..1100 { _ = pager.add(piece(1)) })
  changing("db", (edit pager) => for id in [40, 540, 1030] { _ = pager.remove(id) })
  changing("db", (edit pager) => { expect pager.add(piece(2)) == 40 })

  map_page: PageId = each(32, 528, 1024)
  var page = reading("db", pager => pager.fetch(map_page))
  if edit page is :map(owners) { owners[29] = none }
  io.open_to_write("db/data").write_at(map_page * 128, page_format.encode(page, map_page, 128))
  expect changing("db", (edit pager) => { _ = pager.add(piece(2)) }) fails Damaged {
    page: 0,
    problem: "and the map disagree about which pages are free",
  }
}
