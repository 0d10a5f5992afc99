import random
import system { FakeDisk }
import ./data_file
import ./page { Damaged }
import ./pager { changing, reading }

with Fs, Disk, FileInfo, FileControl = FakeDisk.new()

const root_page = 2

// With pages this small, a few hundred rows make a tree of three or four levels.
fn create_tree() {
  data_file.create("db", 128)
  changing("db", (edit pager) => { expect create(edit pager) == root_page })
}

fn value_of(key: Int, size: Size) -> List<u8> { List.filled_by(size, at => u8.wrap(key +% at)) }

fn saved_rows(range: KeyRange = KeyRange {}) -> List<(Int, List<u8>)> {
  var rows = List<(Int, List<u8>)>()
  reading(
    "db",
    pager => scan(pager, root_page, range, (key, value) => rows.push((key, copy value))),
  )
  rows
}

test "rows read back in order, whatever order they were put in" (seed: u64) {
  create_tree()
  var rng = random.new(seed), model = Map<Int, List<u8>>()
  changing(
    "db",
    cache_bytes: 8192,
    (edit pager) => for _ in 0..300 {
      key = rng.below(400) - 200
      model[key] = value_of(key, rng.below(70))
      put(edit pager, root_page, key, model[key])
    },
  )

  expected = model.into_list().sorted()
  expect saved_rows() == expected
  expect saved_rows(KeyRange { first: -9, last: 30 }) == expected.filter(row => -9 <= row.0 <= 30)
}

test "a value of any size reads back" {
  create_tree()
  changing("db", (edit pager) => for n in 0..360 { put(edit pager, root_page, n, value_of(n, n)) })
  reading("db", pager => {
    for n in 0..360 { expect get(pager, root_page, n) == value_of(n, n) }
    expect get(pager, root_page, 360) is none
  })
}

test "rows that are put in order fill their leaves" {
  create_tree()
  changing("db", (edit pager) => {
    for key in 0..48 { put(edit pager, root_page, key, "ten bytes!") }
    expect pager.fetch(root_page) is :branch(branch) and branch.keys == [6, 12, 18, 24, 30, 36, 42]
  })
}

test "a tree that points to itself is reported" {
  create_tree()
  changing("db", (edit pager) => {
    looped = Branch { keys: [5], children: [root_page, root_page] }
    pager.change(root_page, (edit page) => page = :branch(looped))
    expect get(pager, root_page, 1) fails Damaged { .. }
    expect put(edit pager, root_page, 1, "") fails Damaged { .. }
  })
}

fn used_pages(pager: Pager) -> Int { pager.space().page_count - pager.space().free_count }

test "a deletion takes the rows in its range and no others" (seed: u64) {
  create_tree()
  var rng = random.new(seed)
  var model = List.filled_by(300, key => (Int(key), value_of(key, rng.below(70))))
  changing(
    "db",
    (edit pager) => for (key, value) in model { put(edit pager, root_page, key, value) },
  )
  for _ in 0..8 {
    first = rng.below(300)
    last = first + rng.below(120) - 5
    changing("db", cache_bytes: 2048, (edit pager) => {
      count = delete(edit pager, root_page, KeyRange { first, last })
      expect count == model.count(row => first <= row.0 <= last)
    })

    model.retain(row => not (first <= row.0 <= last))
    expect saved_rows() == model
  }
}

test "deleting nine rows in ten frees most pages, though it empties no leaf by itself" {
  create_tree()
  changing("db", (edit pager) => {
    for key in 0..1200 { put(edit pager, root_page, key, "") }
    before = used_pages(pager)
    for key in 0..1200 {
      if key % 10 != 0 {
        _ = delete(edit pager, root_page, KeyRange { first: key, last: key })
      }
    }

    expect used_pages(pager) * 4 <= before
  })
}

test "deleting every row leaves only the root, and destroying a tree leaves nothing" {
  create_tree()
  is_destroyed = each(false, true)
  changing("db", (edit pager) => {
    for key in 0..200 { put(edit pager, root_page, key, value_of(key, key)) }
    for key in [Int.min_value(), Int.max_value()] { put(edit pager, root_page, key, "") }
    if is_destroyed {
      destroy(edit pager, root_page)
    } else {
      expect delete(edit pager, root_page, KeyRange {}) == 202
    }

    header_and_map = 1 + (pager.space().page_count - 1).ceil_div(31)
    expect used_pages(pager) == header_and_map + Int(not is_destroyed)
  })
}
