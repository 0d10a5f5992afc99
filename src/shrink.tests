import io
import random
import system { FakeDisk }
import ./audit
import ./data_file
import ./helpers { file_size, root_of }
import ./layout { PageId }
import ./page { Damaged, Overflow }
import ./pager { reading }
import ./shapes
import ./tables
import ./tamper { overwrite, put_back, replace_entry, saved_page }
import ./tree

with Fs, Disk, FileInfo, FileControl = FakeDisk.new()

const kept_names: List<Text> = ["short", "long".repeat(60)]

fn value_of(key: Int) -> List<u8> { List.filled(key * 7, u8(key)) }

// Every kind of page and pointer comes after a hole that has room for them all.
fn create_with_a_large_hole() {
  data_file.create("db", 128)
  changing("db", (edit pager) => {
    tables.create(edit pager, "hole")
    tree.put(edit pager, root_of(pager, "hole"), 0, "x".repeat(30_000))
    for name in kept_names {
      tables.create(edit pager, name)
      for key in 0..40 {
        tree.put(edit pager, root_of(pager, name), key, value_of(key))
      }
    }
  })

  changing("db", (edit pager) => tables.drop(edit pager, "hole"))
}

fn expect_intact() {
  reading("db", pager => {
    audit.verify(pager)
    for name in kept_names {
      rows = shapes.rows_of(pager, root_of(pager, name))
      expect rows == List.filled_by(40, key => (Int(key), value_of(key)))
    }
  })
}

test "every row reads the same after each move, of every kind of page" {
  create_with_a_large_hole()
  loop {
    before = file_size()
    report = step("db", 1)
    expect report.pages_moved == 1 and report.bytes_returned == before - file_size()
    expect_intact()
    if report.free_pages == 0 { break }
  }
}

test "a store with no tables shrinks to its header" {
  create_with_a_large_hole()
  changing("db", (edit pager) => for name in kept_names { tables.drop(edit pager, name) })
  before = file_size()
  expect step("db", 0) == Report { pages_moved: 0, bytes_returned: before - 128, free_pages: 0 }
  changing("db", (edit pager) => tables.create(edit pager, "again"))
  reading("db", audit.verify)
}

test "compacting stops at the pages that it's to keep, whether the last are in use or free" {
  create_with_a_large_hole()
  kept = file_size() / 128 - each(0, 1, 40)
  ends_in_holes = each(false, true)
  changing("db", (edit pager) => {
    if ends_in_holes {
      for name in kept_names { tables.drop(edit pager, name) }
    }

    _ = compact(edit pager, 1000, kept)
  })

  expect file_size() == kept * 128
  if ends_in_holes { reading("db", audit.verify) } else { expect_intact() }
}

fn last_page() -> PageId { file_size() / 128 - 1 }

// Returns the damage that a step reports. It has to leave the file as it was.
fn refusal_of_step(max_moves: Size) -> Text? {
  before = io.read("db/data")
  _ = step("db", max_moves) catch Damaged(e) {
    expect io.read("db/data") == before
    return e.problem
  }

  none
}

const wrong_owner = "isn't pointed to by the page that the map says"

test "a step refuses a map that's wrong about the last page, and changes nothing" {
  create_with_a_large_hole()
  replace_entry(last_page(), each(0, 5, 100_000))
  expect refusal_of_step(10) is not none
}

// A page keeps its pointers when it's freed, so the real owner would be left unrepaired.
test "a step refuses an owner that has the pointer, but is free" {
  create_with_a_large_hole()
  real_owner = replace_entry(last_page(), 50) else panic("the last page is in use")
  overwrite(50, saved_page(real_owner))
  expect refusal_of_step(1) == wrong_owner
}

const wrong_about_free_pages = "and the map disagree about which pages are free"

// That's how the map looks if it lost the write for a merge of two nodes.
test "a step refuses an owner that has the pointer, and is wrongly said to be in use" {
  create_with_a_large_hole()
  real_owner = replace_entry(last_page(), 50) else panic("the last page is in use")
  overwrite(50, saved_page(real_owner))
  replace_entry(50, 0)
  expect refusal_of_step(1) == wrong_about_free_pages
}

test "a step refuses a map that says that a page in use is free" {
  create_with_a_large_hole()
  expect replace_entry(last_page() - each(0, 1, 40, 100), none) is not none
  expect refusal_of_step(1000) is not none
}

test "a step refuses a page that's said to own itself, though it has the pointer" {
  create_with_a_large_hole()
  replace_entry(last_page(), last_page())
  overwrite(last_page(), :overflow(Overflow { bytes: [], next: last_page() }))
  expect refusal_of_step(1) == wrong_owner
}

// With no cache, the step writes to the journal and the data after every move.
fn try_uncached_step() {
  _ = step("db", 3, cache_bytes: 0) catch io.Error(_) {}
}

test "a power cut during a step, and another during its recovery, lose nothing" {
  create_with_a_large_hole()
  Disk.garbles_torn_writes = true
  seed = each(0..6)
  Disk.power_loss_after = each(0..36)
  try_uncached_step()
  Disk.restart(seed)

  Disk.power_loss_after = seed + 1
  try_uncached_step()
  Disk.restart(seed + 1)
  expect_intact()
}

test "a disk error during a step, and a power cut during the next, lose nothing" {
  create_with_a_large_hole()
  Fs.failing_changes = [each(0..36)]
  try_uncached_step()
  Fs.failing_changes = []
  expect_intact()

  Disk.power_loss_after = each(1, 2, 4)
  _ = step("db", 0) catch io.Error(_) {}
  Disk.restart(each(0..3))
  expect_intact()
}

test "those faults reach every change that the step makes" {
  create_with_a_large_hole()
  before = Fs.changes_tried
  try_uncached_step()
  expect 20 < Fs.changes_tried - before < 36
}

test "a small step needs only a few pages of room on a full disk" {
  create_with_a_large_hole()
  Fs.free_bytes = 0
  expect step("db", 1) fails io.Error { reason: :full, .. }
  expect_intact()

  Fs.free_bytes = 8 * 128
  expect step("db", 1).bytes_returned > 0
  expect_intact()
}

type Model = Map<Text, Map<Int, List<u8>>>
type GiveUp {}

fn change_at_random(edit pager: Pager, edit model: Model, edit rng: random.Rng) {
  name = "table {rng.below(3)}"
  edit rows = model.get_or_insert_by(name, () => {
    tables.create(edit pager, name)
    Map()
  })

  first = rng.below(150)
  last = first + rng.below(50)
  match rng.below(10) {
    0 => {
      tables.drop(edit pager, name)
      model.swap_remove(name)
    }
    1..=2 => { _ = compact(edit pager, rng.below(30)) }
    3..=5 => {
      _ = tree.delete(edit pager, root_of(pager, name), tree.KeyRange { first, last })
      rows.retain((key, _) => not (first <= key <= last))
    }
    else => for key in first..=last {
      rows[key] = List.filled(rng.below(130), u8(rng.below(256)))
      tree.put(edit pager, root_of(pager, name), key, rows[key])
    }
  }
}

fn read_model(pager: Pager) -> Model {
  Map.of(tables.names(pager), bytes => {
    name = bytes.utf8_lossy()
    var rows = Map<Int, List<u8>>()
    tree.scan(pager, root_of(pager, name), tree.KeyRange {}, (key, row) => rows[key] = row)
    (name, rows)
  })
}

// Returns the model as it is after a transaction of several changes, or gives up before the commit.
fn commit_at_random(take model: Model, edit rng: random.Rng) -> Model {
  changing("db", cache_bytes: 128 * rng.below(12), (edit pager) => {
    for _ in 0..4 { change_at_random(edit pager, edit model, edit rng) }
    if rng.below(4) == 0 { fail GiveUp {} }
  })

  model
}

test "any mix of changes commits or rolls back as one, whatever the cache holds" (seed: u64) {
  data_file.create("db", 128)
  var rng = random.new(seed), model: Model = Map()
  for _ in 0..8 {
    model = commit_at_random(model, edit rng) catch GiveUp(_) { model }
    reading("db", audit.verify)
    expect reading("db", read_model) == model
  }
}

// Puts one of the map's changed pages back as it was, as if the disk had lost that write.
fn lose_a_write_of_the_map(before: [u8], edit rng: random.Rng) {
  after = io.read("db/data")
  changed = List.filled_by(min(before.size, after.size) / 128, id => id).filter(id => {
    at = id * 128
    layout.is_map_page(128, id) and before[at..at + 128] != after[at..at + 128]
  })

  put_back(rng.choice(changed) else return, before)
}

test "after the map loses a write, each change is refused or else keeps every row" (seed: u64) {
  data_file.create("db", 128)
  var rng = random.new(seed), model: Model = Map()
  for round in 0..8 {
    before = io.read("db/data")
    changed = commit_at_random(model, edit rng) catch failure {
      match failure {
        Damaged(_) if round > 3 => model
        GiveUp(_) => model
        else => fail failure
      }
    }

    model = changed
    if round == 3 { lose_a_write_of_the_map(before, edit rng) }
    _ = step("db", rng.below(10)) catch Damaged(_) {
      expect round >= 3
      continue
    }

    expect reading("db", read_model) == model
  }

  expect reading("db", read_model) == model
}

fn use_tampered_store(seed: u64) {
  create_with_a_large_hole()
  _ = step("db", 1000)
  var rng = random.new(seed)
  page_count = file_size() / 128
  id = rng.below(page_count)
  page = saved_page(id)
  pointers = page.pointers()
  tampered = if rng.choice(pointers) is some(target) {
    page.repointed(target, rng.below(page_count + 1))
  } else {
    saved_page(1 + rng.below(page_count - 1))
  }

  overwrite(id, tampered)

  // Each of these may fail, as long as it ends.
  reading("db", audit.verify) catch _ {}
  _ = reading("db", read_model) catch _ {}
  for name in kept_names {
    range = tree.KeyRange { first: rng.below(20), last: rng.below(60) }
    changing("db", (edit pager) => {
      _ = tree.delete(edit pager, root_of(pager, name), range)
      for key in 0..40 { tree.put(edit pager, root_of(pager, name), key, value_of(5)) }

      _ = compact(edit pager, 1000)
      tables.drop(edit pager, name)
    }) catch _ {}
  }
}

test "a page that's wrong, with a good checksum, causes no panic and no endless loop" (seed: u64) {
  expect use_tampered_store(seed) succeeds
}

test "a freed page can't be changed through a second pointer to it" {
  expect use_tampered_store(127956181488611) succeeds
}
