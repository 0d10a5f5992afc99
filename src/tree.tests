import random
import system { FakeDisk }
import ./data_file
import ./page { Damaged }
import ./pager { changing, reading }

with Fs, Disk, FileInfo, FileControl = FakeDisk.new()

const root_page = 2

// With pages this small, a few hundred rows make a tree of three or four levels.
fn create_tree() {
  data_file.create("db", 128)
  changing("db", (edit pager) => { expect create(edit pager) == root_page })
}

fn value_of(key: Int, size: Size) -> List<u8> { List.filled_by(size, at => u8.wrap(key +% at)) }

fn saved_rows(range: KeyRange = KeyRange {}) -> List<(Int, List<u8>)> {
  var rows = List<(Int, List<u8>)>()
  reading(
    "db",
    pager => scan(pager, root_page, range, (key, value) => rows.push((key, copy value))),
  )
  rows
}

test "rows read back in order, whatever order they were put in" (seed: u64) {
  create_tree()
  var rng = random.new(seed), model = Map<Int, List<u8>>()
  changing(
    "db",
    cache_bytes: 8192,
    (edit pager) => for _ in 0..300 {
      key = rng.below(400) - 200
      model[key] = value_of(key, rng.below(70))
      put(edit pager, root_page, key, model[key])
    },
  )

  expected = model.into_list().sorted()
  expect saved_rows() == expected
  expect saved_rows(KeyRange { first: -9, last: 30 }) == expected.filter(row => -9 <= row.0 <= 30)
}

test "a value of any size reads back" {
  create_tree()
  changing("db", (edit pager) => for n in 0..360 { put(edit pager, root_page, n, value_of(n, n)) })
  reading("db", pager => {
    for n in 0..360 { expect get(pager, root_page, n) == value_of(n, n) }
    expect get(pager, root_page, 360) is none
  })
}

test "rows that are put in order fill their leaves" {
  create_tree()
  changing("db", (edit pager) => {
    for key in 0..48 { put(edit pager, root_page, key, "ten bytes!") }
    expect pager.fetch(root_page) is :branch(branch) and branch.keys == [6, 12, 18, 24, 30, 36, 42]
  })
}

test "a tree that points to itself is reported" {
  create_tree()
  changing("db", (edit pager) => {
    looped = Branch { keys: [5], children: [root_page, root_page] }
    pager.change(root_page, (edit page) => page = :branch(looped))
    expect get(pager, root_page, 1) fails Damaged { .. }
    expect put(edit pager, root_page, 1, "") fails Damaged { .. }
  })
}
