import io
import random
import system { FakeDisk }
import ./audit
import ./data_file
import ./forecast
import ./pager { reading }
import ./shapes { Rows, add_ragged_table, fewest_pages, pages_from, rows_of }
import ./tree

with Fs, Disk, FileInfo, FileControl = FakeDisk.new()

// The second is too long for its table's page.
const table_names: List<Text> = ["ants", "bees".repeat(50), "cats"]

// There are holes before the tables and after them.
fn create_ragged_store(max_leaves: Size, edit rng: random.Rng) {
  data_file.create("db", 128)
  changing("db", (edit pager) => {
    add_ragged_table(edit pager, "first hole", rng.below(10), edit rng)
    for name in table_names {
      add_ragged_table(edit pager, name, rng.below(max_leaves), edit rng)
    }

    add_ragged_table(edit pager, "last hole", rng.below(10), edit rng)
    for name in ["first hole", "last hole"] { tables.drop(edit pager, name) }
  })
}

fn file_size() -> Int { Fs.files["db/data"].size }

// Each table's rows and pages, and the free pages, as they're found by following the pointers.
data Contents { rows: List<Rows>, pages: List<Int>, free_pages: Int }

fn contents() -> Contents {
  reading("db", pager => {
    audit.verify(pager)
    roots = tables.roots(pager, none).map(table => table.1)
    Contents {
      rows: roots.map(root => rows_of(pager, root)),
      pages: roots.map(root => pages_from(pager, root)),
      free_pages: pager.space().free_count,
    }
  })
}

fn begin(only: Str? = none) -> Job { reading("db", pager => Job(pager, only)) }

fn run_to_end(only: Str?, max_pages: Size) {
  var job = begin(only)
  while not job.is_finished { _ = job.step("db", max_pages) }
}

test "every step keeps the rows and reports truly, and the last leaves the fewest pages" (
  seed: u64,
) {
  var rng = random.new(seed)
  create_ragged_store(30, edit rng)
  only: Text? = if rng.below(2) == 0 { rng.choice(table_names) } else { none }
  max_pages = rng.choice([1, 2, 3, 7, 20, 1000]) else panic("there's a choice")
  first = contents()
  var job = begin(only), before = first
  while not job.is_finished {
    size_before = file_size()
    report = job.step("db", max_pages, cache_bytes: 128 * rng.below(40))
    after = contents()
    expect after.rows == first.rows
    expect report.pages_freed == before.pages.sum() - after.pages.sum()
    expect report.shrinking.bytes_returned == size_before - file_size()
    expect report.shrinking.free_pages == after.free_pages
    expect report.shrinking.pages_moved <= max_pages
    before = after
  }

  expect before.free_pages == 0
  for at, name in table_names {
    is_packed = only is none or only == name
    expect before.pages[at]
      == if is_packed { fewest_pages(first.rows[at]) } else { first.pages[at] }
  }

  packed = io.read("db/data")
  run_to_end(only, 1 + rng.below(50))
  expect io.read("db/data") == packed
}

test "a repack gives exactly the pages and bytes that were forecast" (seed: u64) {
  var rng = random.new(seed)
  create_ragged_store(150, edit rng)
  only: Text? = if rng.below(2) == 0 { rng.choice(table_names) } else { none }
  (before, size_before) = (contents(), file_size())
  expected = reading("db", pager => forecast.of(pager, only))
  run_to_end(only, 1 + rng.below(100))
  after = contents()

  var found = List<forecast.TableForecast>()
  for at, name in table_names {
    if only is not none and only != name { continue }
    found.push(forecast.TableForecast {
      name: name.bytes,
      pages: before.pages[at],
      pages_when_packed: after.pages[at],
    })
  }

  expect expected == forecast.Forecast { tables: found, bytes_returned: size_before - file_size() }
}

// Each leaf could hold three rows.
fn create_with_leaves_of(rows_per_leaf: Int, leaves: Int) {
  io.remove_tree("db")
  data_file.create("db", 128)
  changing("db", (edit pager) => {
    tables.create(edit pager, "t")
    for key in 0..3 * leaves { tree.put(edit pager, 2, key, "x".repeat(30)) }
    for key in 0..3 * leaves {
      if key % 3 >= rows_per_leaf {
        _ = tree.delete(edit pager, 2, tree.KeyRange { first: key, last: key })
      }
    }
  })
}

test "a step packs as many pages as it's allowed, and no more" {
  create_with_leaves_of(2, 10)
  expect begin().step("db", each(2, 3, 4)).pages_freed == 1
  create_with_leaves_of(2, 10)
  expect begin().step("db", each(5, 7)).pages_freed == 2
}

test "a step reads only a few pages of a large table that has nothing to pack" {
  create_with_leaves_of(3, 1000)
  run_to_end(none, 1000)
  var job = begin()
  while not job.is_finished {
    before = Disk.read_at.calls.size
    expect job.step("db", 10).is_empty() and Disk.read_at.calls.size - before < 100
  }
}
