// What commands do once the disk has lost the write of a page.
import server/scenarios { run_command, write_file }
import ../layout { PageId, PageSize }
import ../main { data_bytes, ebb, expect_refused_as_damaged, refusal, with_machine, with_store }
import ../page_format
import ../tamper { put_back }
import ./samples { StepPages, sample_rows }

// Runs a command, and then puts one page back as it was, as if the disk had lost that write.
fn lose_write(id: PageId, page_size: PageSize, arguments: Str) {
  before = data_bytes()
  _ = ebb(arguments)
  put_back(id, before, page_size)
}

const wrong_about_free_pages =
  "the store is damaged: page 0 and the map disagree about which pages are free"

type NearKey = Int where 0 <= it < 35

type Change =
  | load(first: NearKey, count: NearKey)
  | delete_range(NearKey, NearKey)
  | shrink(StepPages)
  | repack

fn succeeds_or_finds_damage(arguments: Str, input: [u8] = []) -> ignorable Bool {
  outcome = run_command("db {arguments}", input: input)
  if outcome.exit_code == 0 { return true }
  expect outcome.exit_code == 1 and outcome.stderr.starts_with("ebb: the store is damaged: ")
  false
}

fn try_change_to_pets(change: Change) -> ignorable Bool {
  match change {
    :load(first, count) => succeeds_or_finds_damage("load pets", sample_rows(first, first + count))
    :delete_range(a, b) => succeeds_or_finds_damage("delete-range pets {min(a, b)} {max(a, b)}")
    :shrink(limit) => succeeds_or_finds_damage("shrink --pages {limit}")
    :repack => succeeds_or_finds_damage("repack pets")
  }
}

fn pointers_at(data: [u8], id: PageId) -> List<PageId> {
  page_format.decode(data[id * 128..(id + 1) * 128], id).pointers()
}

// The new table's rows fill every hole, so that a stale pointer leads to one of their pages.
fn expect_a_new_table_is_safe_from(change: Change) {
  rows = sample_rows(100, 160)
  if not succeeds_or_finds_damage("create vets") { return }
  if not succeeds_or_finds_damage("load vets", rows) { return }
  for next in [change, :delete_range(0, 34), :shrink(20)] { try_change_to_pets(next) }
  expect ebb("scan vets") == rows
}

test "no change cuts off the pages that a header's lost write leaves uncounted" with scenarios {
  with_store(() => {
    lose_write(0, 128, "put pets 1 {"x".repeat(300)}")
    expect_refused_as_damaged(each("shrink", "create vets", "delete pets 2"))
  })
}

test "a shrink doesn't cut off a row that a lost write left out of the map" with scenarios {
  with_machine(() => {
    for command in ["init", "create t", "create u"] { _ = ebb(command) }

    // If the row replaces one of its size, the map still has the right number of free pages.
    if each(false, true) { _ = ebb("put u 1 {"o".repeat(5000)}") }
    _ = ebb("load t", List.filled_by(2000, key => "{key}\t{"x".repeat(100)}\n").join(""))
    lose_write(1, 4096, "put u 1 {"n".repeat(5000)}")
    _ = ebb("delete-range t 0 999")

    before = data_bytes()
    expect run_command("db shrink --pages {each(0, 1000)}") == refusal(wrong_about_free_pages)
    expect data_bytes() == before and ebb("get u 1") == "{"n".repeat(5000)}\n"
  })
}

test "a put takes no hole once the map or the header has lost a write" with scenarios {
  with_store(() => {
    _ = ebb("put pets 1 {"x".repeat(300)}") + ebb("delete pets 1")
    lose_write(each(0, 1), 128, "put pets 2 {"y".repeat(100)}")
    expect run_command("db put pets 4 {"w".repeat(100)}") == refusal(wrong_about_free_pages)
    expect ebb("get pets 2") == "{"y".repeat(100)}\n"
  })
}

test "a leaf that lost a write can't free or claim another table's pages" with scenarios {
  with_store(() => {
    _ = ebb("create vets") + ebb("put pets 1 {"x".repeat(300)}")
    lose_write(2, 128, "delete pets 1")
    _ = ebb("put vets 1 {"y".repeat(300)}")  // This takes the pages that the old leaf points to.
    expect_refused_as_damaged(each("delete pets 1", "put pets 1 a", "put pets 2 a", "drop pets"))
    _ = ebb("shrink")
    expect ebb("get vets 1") == "{"y".repeat(300)}\n"
  })
}

test "a put doesn't go into a freed leaf by a branch that lost a write" with scenarios {
  with_store(() => {
    for key in 1..=6 { _ = ebb("put pets {key} {"x".repeat(50)}") }
    lose_write(2, 128, "delete-range pets 5 6")
    expect_refused_as_damaged("put pets 6 {"y".repeat(60)}")
  })
}

test "a put doesn't go into another table by a root that has moved" with scenarios {
  with_store(() => {
    // The table's page is the first to move, and then its root.
    _ = ebb("create vets") + ebb("drop pets") + ebb("shrink --pages 1")
    lose_write(2, 128, "shrink --pages 1")
    _ = ebb("create cats")
    expect_refused_as_damaged("put vets 1 a")
    expect ebb("scan cats") == ""
  })
}

test "whichever page a lost write leaves with stale pointers, another table's rows are safe" (
  lost: Change,
  later: Change,
) with scenarios {
  with_store(() => {
    _ = ebb("load pets", sample_rows(0, 30)) + ebb("delete-range pets 10 19")
    before = data_bytes()
    expect try_change_to_pets(lost)
    after = data_bytes()
    for id in 0..min(before.size, after.size) / 128 {
      if pointers_at(before, id) == pointers_at(after, id) { continue }
      write_file("db/data", after)
      put_back(id, before)
      expect_a_new_table_is_safe_from(later)
    }
  })
}
