import io
import random
import system { FakeDisk }
import ./audit
import ./data_file
import ./helpers { add_free_pages, file_size, root_of, saved_rows_per_leaf }
import ./page { Damaged, Row }
import ./pager { changing, reading }
import ./shapes { Rows, add_ragged_table, fewest_pages, pages_from, rows_of }
import ./shrink
import ./tables
import ./tamper { overwrite }

with Fs, Disk, FileInfo, FileControl = FakeDisk.new()

// Packs the table t, and calls `after_each` between one page and the next.
fn pack_table<E>(edit pager: Pager, after_each: fn(edit Pager) fails E) {
  root = tables.named(pager, "t").root_to_change(edit pager)
  var level: Size = 0, key = Int.min_value()
  loop {
    match pack_page(edit pager, root, level, key, 120) {
      :key(next) => key = next
      :level_above => {
        level += 1
        key = Int.min_value()
      }
      :nothing => return
    }

    after_each(edit pager)
  }
}

fn pack() {
  changing("db", (edit pager) => pack_table(edit pager, (edit _) => {}))
}

fn saved_rows() -> Rows { reading("db", pager => rows_of(pager, root_of(pager, "t"))) }

fn saved_pages() -> Int {
  reading("db", pager => pages_from(pager, root_of(pager, "t")))
}

test "a tree of any shape ends in the fewest pages, and then stays as it is" (seed: u64) {
  data_file.create("db", 128)
  var rng = random.new(seed)
  changing("db", (edit pager) => add_ragged_table(edit pager, "t", rng.below(300), edit rng))
  (rows, size) = (saved_rows(), file_size())

  // With no cache, every page is written and read back, so one that's unsound is noticed.
  changing("db", cache_bytes: 0, (edit pager) => pack_table(edit pager, (edit packed) => {
    packed.make_room()
    expect packed.file_size() == size
  }))

  reading("db", audit.verify)
  expect saved_rows() == rows and saved_pages() == fewest_pages(rows)

  packed = io.read("db/data")
  pack()
  expect io.read("db/data") == packed
}

// Each leaf has two rows, and the branches are about half full.
fn create_with_full_leaves(count: Int) {
  data_file.create("db", 128)
  changing("db", (edit pager) => {
    tables.create(edit pager, "t")
    for key in 0..2 * count { tree.put(edit pager, 2, key, "x".repeat(50)) }
  })
}

test "the last branch on a level keeps two children" {
  (leaves, branches) = each((10, 1), (11, 3), (21, 4), (100, 11), (101, 14), (111, 15))
  create_with_full_leaves(leaves)
  pack()
  reading("db", audit.verify)
  expect saved_pages() == leaves + branches

  packed = io.read("db/data")
  pack()
  expect io.read("db/data") == packed
}

test "a leaf with a key that's outside its range isn't packed" {
  create_with_full_leaves(3)  // They're pages 4 to 6.
  (id, key) = each((4, 2), (5, 1), (5, 4))
  overwrite(id, :leaf([Row { key, value: :short([]) }]))
  before = io.read("db/data")
  expect pack() fails Damaged { page: id, problem: "has the key {key} out of order" }
  expect io.read("db/data") == before
}

// Spreads the table t, and returns false if it runs out of free pages.
fn spread(share: Size) -> Bool {
  var outcome: Outcome = :done(:key(Int.min_value()))
  changing("db", cache_bytes: 0, (edit pager) => {
    root = tables.named(pager, "t").root_to_change(edit pager)
    while outcome is :done(:key(key)) {
      outcome = spread_leaf(edit pager, root, key, share)
      pager.make_room()
    }
  })

  outcome is not :too_few_pages
}

test "spreading gives each leaf as many rows as fit in its share" (seed: u64) {
  data_file.create("db", 128)
  var rng = random.new(seed)
  changing("db", (edit pager) => add_ragged_table(edit pager, "t", rng.below(60), edit rng))
  add_free_pages(200)
  pack()
  (rows, size, fill) = (saved_rows(), file_size(), 50 + rng.below(51))
  expect spread(120 * fill / 100) and file_size() == size
  reading("db", audit.verify)
  expect saved_rows() == rows and saved_rows_per_leaf("t") == shapes.rows_per_leaf_at(fill, rows)
}

test "a leaf is split only if there are free pages for it and the full branches above it" {
  (leaves, needed) = each((1, 2), (9, 1), (10, 3), (20, 2), (100, 4))
  has_enough = each(false, true)
  create_with_full_leaves(leaves)
  pack()
  _ = shrink.step("db", 1000)
  add_free_pages(if has_enough { needed } else { needed - 1 })

  before = io.read("db/data")
  expect spread(60) == (has_enough and leaves == 1)
  reading("db", audit.verify)
  expect saved_rows_per_leaf("t").size == leaves + Int(has_enough)
  expect file_size() == before.size and (has_enough or io.read("db/data") == before)
}
