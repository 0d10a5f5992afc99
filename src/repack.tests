import io
import random
import system { FakeDisk }
import ./audit
import ./data_file
import ./forecast
import ./helpers { add_free_pages, file_size, root_of, saved_rows_per_leaf }
import ./layout { PageId }
import ./pager { reading }
import ./shapes { Rows, add_ragged_table, fewest_pages, pages_from, rows_of }
import ./tamper { overwrite, saved_page }
import ./tree

with Fs, Disk, FileInfo, FileControl = FakeDisk.new()

// The second is too long for its table's page.
const table_names: List<Text> = ["ants", "bees".repeat(50), "cats"]

// There are holes before the tables and after them.
fn create_ragged_store(max_leaves: Size, edit rng: random.Rng) {
  data_file.create("db", 128)
  changing("db", (edit pager) => {
    add_ragged_table(edit pager, "first hole", rng.below(10), edit rng)
    for name in table_names {
      add_ragged_table(edit pager, name, rng.below(max_leaves), edit rng)
    }

    add_ragged_table(edit pager, "last hole", rng.below(10), edit rng)
    for name in ["first hole", "last hole"] { tables.drop(edit pager, name) }
  })
}

// Each table's rows and pages, and the free pages, as they're found by following the pointers.
data Contents { rows: List<Rows>, pages: List<Int>, free_pages: Int }

fn contents() -> Contents {
  reading("db", pager => {
    audit.verify(pager)
    roots = tables.list(pager).map(table => table.root_to_read())
    Contents {
      rows: roots.map(root => rows_of(pager, root)),
      pages: roots.map(root => pages_from(pager, root)),
      free_pages: pager.space().free_count,
    }
  })
}

fn begin(only: Str? = none, fill: FillPercent = 100) -> Job {
  reading("db", pager => Job(pager, only, fill))
}

fn run_to_end(only: Str?, max_pages: Size, fill: FillPercent = 100) {
  var job = begin(only, fill)
  while not job.is_finished() { _ = job.step("db", max_pages) }
}

// Runs a repack to its end, and returns what it leaves.
fn check_each_step(only: Str?, fill: FillPercent, edit rng: random.Rng) -> Contents {
  max_pages = rng.choice([1, 2, 3, 7, 20, 1000]) else panic("there's a choice")
  first = contents()
  var job = begin(only, fill), before = first
  while not job.is_finished() {
    size_before = file_size()
    report = job.step("db", max_pages, cache_bytes: 128 * rng.below(40))
    after = contents()
    expect after.rows == first.rows
    expect report.pages_freed == before.pages.sum() - after.pages.sum()
    expect report.shrinking.bytes_returned == size_before - file_size() >= 0
    expect report.shrinking.free_pages == after.free_pages
    expect report.shrinking.pages_moved <= max_pages
    before = after
  }

  expect before.free_pages == 0
  before
}

test "every step keeps the rows and reports truly, and the last leaves the fewest pages" (
  seed: u64,
) {
  var rng = random.new(seed)
  create_ragged_store(30, edit rng)
  only: Text? = if rng.below(2) == 0 { rng.choice(table_names) } else { none }
  first = contents()
  last = check_each_step(only, 100, edit rng)
  for at, name in table_names {
    is_packed = only is none or only == name
    expect last.pages[at] == if is_packed { fewest_pages(first.rows[at]) } else { first.pages[at] }
  }

  packed = io.read("db/data")
  run_to_end(only, 1 + rng.below(50))
  expect io.read("db/data") == packed
}

test "a repack gives exactly the pages and bytes that were forecast" (seed: u64) {
  var rng = random.new(seed)
  create_ragged_store(150, edit rng)
  only: Text? = if rng.below(2) == 0 { rng.choice(table_names) } else { none }
  (before, size_before) = (contents(), file_size())
  fill = each(100, 50 + rng.below(50))
  expected = reading("db", pager => forecast.of(pager, only, fill))
  run_to_end(only, 1 + rng.below(100), fill)
  after = contents()

  var found = List<forecast.TableForecast>()
  for at, name in table_names {
    if only is not none and only != name { continue }
    found.push(forecast.TableForecast {
      name: name.bytes,
      pages: before.pages[at],
      pages_when_packed: after.pages[at],
      is_unspread: reading("db", pager => shapes.has_leaf_over(fill, pager, root_of(pager, name))),
    })
  }

  expect expected == forecast.Forecast { tables: found, bytes_returned: size_before - file_size() }

  packed = io.read("db/data")
  run_to_end(only, 1 + rng.below(100), fill)
  expect io.read("db/data") == packed
}

test "given the room, each leaf gets its share, and every step keeps the rows and reports truly" (
  seed: u64,
) {
  var rng = random.new(seed)
  create_ragged_store(20, edit rng)
  add_free_pages(120)
  only: Text? = if rng.below(2) == 0 { rng.choice(table_names) } else { none }
  (fill, first) = (50 + rng.below(50), contents())
  first_leaves = table_names.map(name => saved_rows_per_leaf(name))
  last = check_each_step(only, fill, edit rng)
  for at, name in table_names {
    if only is none or only == name {
      leaves = shapes.rows_per_leaf_at(fill, first.rows[at])
      expect saved_rows_per_leaf(name) == leaves
      expect last.pages[at] == shapes.pages_with(leaves.size, first.rows[at])
    } else {
      expect saved_rows_per_leaf(name) == first_leaves[at]
    }
  }
}

test "a table is spread in full or not at all, and a few pages beyond its own are enough" (
  seed: u64,
) {
  var rng = random.new(seed)
  data_file.create("db", 128)
  changing("db", (edit pager) => add_ragged_table(edit pager, "t", rng.below(200), edit rng))
  run_to_end(none, 1000)
  (before, leaves_before, fill) = (contents(), saved_rows_per_leaf("t"), 50 + rng.below(50))
  leaves = shapes.rows_per_leaf_at(fill, before.rows[0])
  pages = shapes.pages_with(leaves.size, before.rows[0])
  levels = 1 + [1, 10, 100].count(most => leaves.size > most)

  spare = rng.below(levels + 3) - 1
  add_free_pages(max(pages - before.pages[0] + spare, 0))
  expected = reading("db", pager => forecast.of(pager, none, fill))
  size_before = file_size()
  run_to_end(none, 1 + rng.below(300), fill)
  expect saved_rows_per_leaf("t") == leaves
    or (saved_rows_per_leaf("t") == leaves_before and spare <= levels)
  expect contents()
    == Contents { ..before, pages: expected.tables.map(table => table.pages_when_packed) }
  expect size_before - file_size() == expected.bytes_returned
}

// Each leaf could hold three rows.
fn create_with_leaves_of(rows_per_leaf: Int, leaves: Int) {
  io.remove_tree("db")
  data_file.create("db", 128)
  changing("db", (edit pager) => {
    tables.create(edit pager, "t")
    for key in 0..3 * leaves { tree.put(edit pager, 2, key, "x".repeat(30)) }
    for key in 0..3 * leaves {
      if key % 3 >= rows_per_leaf {
        _ = tree.delete(edit pager, 2, tree.KeyRange { first: key, last: key })
      }
    }
  })
}

test "a step packs as many pages as it's allowed, and no more" {
  create_with_leaves_of(2, 10)
  expect begin().step("db", each(2, 3, 4)).pages_freed == 1
  create_with_leaves_of(2, 10)
  expect begin().step("db", each(5, 7)).pages_freed == 2
}

test "a step reads only a few pages of a large table that has nothing to pack" {
  create_with_leaves_of(3, 1000)
  run_to_end(none, 1000)
  var job = begin(fill: each(100, 70))
  while not job.is_finished() {
    before = Disk.read_at.calls.size
    expect job.step("db", 10).is_empty() and Disk.read_at.calls.size - before < 100
  }
}

fn put_rows(name: Str, first: Int, count: Int, size: Size = 30) {
  changing("db", (edit pager) => {
    root = tables.named(pager, name).root_to_change(edit pager)
    for key in first..first + count { tree.put(edit pager, root, key, List.filled(size, 'x')) }
  })
}

fn delete_rows(name: Str, keys: [Int]) {
  changing("db", (edit pager) => {
    root = tables.named(pager, name).root_to_change(edit pager)
    for key in keys {
      _ = tree.delete(edit pager, root, tree.KeyRange { first: key, last: key })
    }
  })
}

// Returns how many leaves have keys in the range.
fn leaves_with(pager: Pager, id: PageId, first: Int, end: Int) -> Int {
  var count = 0
  match pager.fetch(id) {
    :leaf(rows) => count = Int(rows.any(row => first <= row.key < end))
    :branch(branch) => for child in branch.children {
      count += leaves_with(pager, child, first, end)
    }
    else => panic("it's a node")
  }

  count
}

test "rows that keep arriving don't keep a repack going, or keep it from the old rows" {
  // Each table has two runs of old rows, which take 30 leaves apiece and would fit in 20.
  data_file.create("db", 128)
  for name in ["busy", "quiet"] {
    changing("db", (edit pager) => tables.create(edit pager, name))
    for first in [0, 1_000_000] { put_rows(name, first, 90) }
    for first in [0, 1_000_000] { delete_rows(name, List.filled_by(30, at => first + 3 * at)) }
  }

  // The new rows go before them all, between the runs, or after.
  start = each(-1_000_000, 1000, 2_000_000)
  var job = begin(), steps = 0
  while not job.is_finished() {
    expect steps < 200
    put_rows("busy", start + 12 * steps, 12)
    _ = job.step("db", 2)
    steps += 1
  }

  expect contents().rows.map(rows => rows.size) == [120 + 12 * steps, 120]
  reading(
    "db",
    pager => for first in [0, 1_000_000] {
      expect leaves_with(pager, root_of(pager, "busy"), first, first + 90) <= 22
      expect leaves_with(pager, root_of(pager, "quiet"), first, first + 90) == 20
    },
  )
}

test "rows that keep arriving don't keep a survey or a spreading going" {
  create_with_leaves_of(3, 20)
  add_free_pages(2000)
  start = each(-1_000_000, 1_000_000)
  var job = begin(fill: 70), steps = 0
  while not job.is_finished() {
    expect steps < 200
    put_rows("t", start + 12 * steps, 12)
    _ = job.step("db", 2)
    steps += 1
  }

  expect contents().rows[0].size == 60 + 12 * steps
}

test "tables get the spare pages in order of their names, even those that a later one frees" {
  data_file.create("db", 128)
  for (name, leaves) in [("a", 8), ("b", 4), ("c", 2), ("d", 9)] {
    changing("db", (edit pager) => tables.create(edit pager, name))
    put_rows(name, 0, 6 * leaves, size: 10)
  }

  // At this fill a needs six more pages, b two and c one. With shorter rows, d gives two.
  put_rows("d", 0, 54, size: 0)
  _ = shrink.step("db", 1000)
  expect contents().pages == [9, 5, 3, 10]
  run_to_end(none, each(1, 1000), 67)
  expect contents().pages == [9, 7, 3, 8]
}

test "a repack ends with every row if a shrink cuts off the pages that it kept" {
  create_with_leaves_of(3, 20)
  add_free_pages(30)
  rows = contents().rows
  var job = begin(fill: 70)
  for _ in 0..each(0..15) { _ = job.step("db", 5) }
  _ = shrink.step("db", 1000)
  size = file_size()
  while not job.is_finished() { _ = job.step("db", 5) }
  expect contents().rows == rows and contents().free_pages == 0 and file_size() <= size
  expect job.unspread().has("t".bytes) == saved_rows_per_leaf("t").has(3)
}

test "a table that has been dropped isn't said to be unspread" {
  create_with_leaves_of(3, 20)
  changing("db", (edit pager) => tables.create(edit pager, "u"))
  put_rows("u", 0, 60)
  var job = begin(fill: 70)
  for _ in 0..each(0..14) { _ = job.step("db", 5) }
  changing("db", (edit pager) => tables.drop(edit pager, "t"))
  while not job.is_finished() { _ = job.step("db", 5) }
  expect not job.unspread().has("t".bytes)
  expect job.unspread().has("u".bytes) == saved_rows_per_leaf("u").has(3)
}

test "a repack that's stopped after any step keeps the pages for the next to finish" {
  create_with_leaves_of(3, 20)
  add_free_pages(30)
  var job = begin(fill: 70)
  for _ in 0..each(0..15) { _ = job.step("db", 5) }
  run_to_end(none, 1000, 70)
  expect saved_rows_per_leaf("t") == List.filled(30, 2)
}

test "a long value that keeps being replaced doesn't keep a repack going" {
  create_with_leaves_of(2, 10)
  var job = begin(), steps = 0
  while not job.is_finished() {
    expect steps < 50
    put_rows("t", 0, 1, size: 2000)
    _ = job.step("db", 1)
    steps += 1
  }

  expect contents().free_pages > 0
}

test "a table that's dropped at any point is no error, and its pages are returned" {
  create_with_leaves_of(2, 12)
  changing("db", (edit pager) => tables.create(edit pager, "u"))
  put_rows("u", 0, 1, size: 2000)
  delete_rows("t", [0, 1, 3, 4])
  (fill, most_steps) = each((100, 8), (50, 25))
  var job = begin(each(none, "t"), fill)
  for _ in 0..each(0..most_steps) { _ = job.step("db", 2) }
  is_running = not job.is_finished()
  changing("db", (edit pager) => tables.drop(edit pager, "t"))
  while not job.is_finished() { _ = job.step("db", 2) }
  expect (contents().free_pages == 0) == is_running and contents().pages == [19]
}

test "two repacks and a shrink, in any order of steps, leave the fewest pages" (seed: u64) {
  var rng = random.new(seed)
  create_ragged_store(100, edit rng)
  rows = contents().rows
  var jobs: List<Job> = [begin()]
  while jobs.any(job => not job.is_finished()) {
    if jobs.size == 1 and rng.below(5) == 0 { jobs.push(begin()) }
    if rng.below(5) == 0 { _ = shrink.step("db", rng.below(10)) }
    edit job = jobs[rng.below(jobs.size)]
    if not job.is_finished() { _ = job.step("db", 1 + rng.below(20)) }
  }

  expect contents() == Contents { rows, pages: rows.map(fewest_pages), free_pages: 0 }
}

test "repacks with different fills, in any order of steps, keep the rows and add no page" (
  seed: u64,
) {
  var rng = random.new(seed)
  create_ragged_store(60, edit rng)
  add_free_pages(rng.below(100))
  rows = contents().rows
  var jobs = List.filled_by(3, _ => begin(fill: 50 + rng.below(51)))
  while jobs.any(job => not job.is_finished()) {
    Fs.max_file_size = file_size()
    edit job = jobs[rng.below(jobs.size)]
    if not job.is_finished() { _ = job.step("db", 1 + rng.below(20)) }
  }

  expect contents().rows == rows
}

// Makes a store of any page size, whose rows have all sizes and leave it holes and room to spare.
fn create_any_store(edit rng: random.Rng) -> Int {
  page_size = layout.PageSize.of(128 << rng.below(4)) else panic("it's a power of two")
  data_file.create("db", page_size)
  changing(
    "db",
    (edit pager) => for name in table_names[rng.below(3)..] {
      tables.create(edit pager, name)
      root = tables.named(pager, name).root_to_change(edit pager)
      for key in 0..rng.below(80) {
        tree.put(edit pager, root, key, List.filled(rng.below(page_size * 2 / 3), 'x'))
      }

      for _ in 0..rng.below(10) {
        first = rng.below(80)
        _ = tree.delete(edit pager, root, tree.KeyRange { first, last: first + rng.below(10) })
      }
    },
  )

  page_size
}

test "no step of a repack or a shrink damages a store that has been swapped in" (seed: u64) {
  var rng = random.new(seed)
  first_page_size = create_any_store(edit rng)
  var job = begin(fill: each(100, 50 + rng.below(50)))
  while not job.is_finished() and rng.below(4) > 0 { _ = job.step("db", 1 + rng.below(30)) }
  if job.is_finished() { return }

  io.rename("db", "old")
  page_size = create_any_store(edit rng)
  (rows, as_it_came) = (contents().rows, io.read("db/data"))
  var is_refused = false
  while not job.is_finished() and not is_refused {
    _ = job.step("db", 1 + rng.below(30)) catch _ { is_refused = true }
    expect contents().rows == rows
  }

  expect is_refused == (page_size != first_page_size)
  expect not is_refused or io.read("db/data") == as_it_came
  _ = shrink.step("db", rng.below(30))
  expect contents().rows == rows
}

// Runs a repack on a disk that has room for only a small journal.
fn run_on_full_disk(fill: FillPercent) {
  Fs.max_file_size = file_size()
  Fs.free_bytes = 30 * 128
  var job = begin(fill: fill)
  while not job.is_finished() {
    _ = job.step("db", 3, cache_bytes: 0)
    Fs.max_file_size = file_size()
    Fs.free_bytes = 30 * 128
    expect io.list_names("db") == ["data"]
  }
}

test "at no point in a repack is the file longer, or is there more than a small journal" {
  create_with_leaves_of(2, 200)
  run_on_full_disk(100)
  expect contents().pages == [fewest_pages(contents().rows[0])]
}

test "spreading needs no more disk than packing does" {
  create_with_leaves_of(3, 200)
  add_free_pages(100)
  run_on_full_disk(70)
  expect saved_rows_per_leaf("t") == List.filled(300, 2)
}

test "a page that's wrong, with a good checksum, causes no panic and no endless loop" (seed: u64) {
  var rng = random.new(seed)
  create_ragged_store(40, edit rng)
  page_count = file_size() / 128
  for _ in 0..=rng.below(3) {
    id = 1 + rng.below(page_count - 1)
    (page, other) = (saved_page(id), saved_page(1 + rng.below(page_count - 1)))

    // It points elsewhere, or twice to one page, or is another page altogether.
    pointers = page.pointers()
    tampered = if rng.choice(pointers) is some(from) and rng.choice(pointers) is some(to) {
      page.repointed(from, if from == to { rng.below(page_count + 1) } else { to })
    } else {
      other
    }

    overwrite(id, tampered)
  }

  // Each of these may fail, as long as it ends.
  fill = each(100, 50 + rng.below(50))
  for name in table_names {
    _ = reading("db", pager => forecast.of(pager, name, fill)) catch _ {}
    run_to_end(name, 1 + rng.below(30), fill) catch _ {}
  }
}
