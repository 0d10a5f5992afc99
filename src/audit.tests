import io
import system { FakeDisk }
import ./data_file
import ./page { Branch, Damaged, Row }
import ./pager { changing, reading }
import ./tamper { overwrite, saved_page }

with Fs, Disk, FileInfo, FileControl = FakeDisk.new()

// Page 3 is a table whose root, page 2, has the leaves 4 and 5. Page 6 is free.
fn create_sample() {
  data_file.create("db", 128)
  changing("db", (edit pager) => {
    tables.create(edit pager, "t")
    for key in [1, 2, 3] { tree.put(edit pager, 2, key, "x".repeat(50)) }
    for size in [51, 50] { tree.put(edit pager, 2, 3, "x".repeat(size)) }
  })
}

fn verify_store() { reading("db", verify) }

// Changes one page behind the pager's back, with a good checksum, and returns what the audit says.
fn finding_after(id: PageId, change: fn(edit Page)) -> Text {
  io.remove_tree("db")
  create_sample()
  var page = saved_page(id)
  change(edit page)
  overwrite(id, page)
  verify_store() catch Damaged(e) { return "{e.page} {e.problem}" }
  "ok"
}

fn finding_with_entry(id: PageId, owner: PageId?) -> Text {
  finding_after(1, (edit page) => if edit page is :map(owners) { owners[id - 2] = owner })
}

test "any wrong entry in the map is found" {
  expect finding_with_entry(4, 2) == "ok"
  expect finding_with_entry(4, 3) == "4 is pointed to by page 2, but the map says page 3"
  expect finding_with_entry(5, none) == "5 is pointed to by page 2, but the map says no page"
  expect finding_with_entry(6, 5) == "6 is pointed to by no page, but the map says page 5"
  expect finding_with_entry(20, 5) == "20 is pointed to by no page, but the map says page 5"
}

fn finding_with_children(children: List<PageId>) -> Text {
  finding_after(2, (edit page) => if edit page is :branch(branch) { branch.children = children })
}

test "a wrong tree is found" {
  expect finding_with_children([4, 5]) == "ok"
  expect finding_with_children([5, 4]) == "5 has the key 2 out of order"
  expect finding_with_children([4, 4]) == "4 is pointed to twice"
  expect finding_with_children([4, 6]) == "6 should be part of a tree"
  expect finding_with_children([4, 7]) == "2 points to page 7, which isn't a page for data"

  row = Row { key: 1, value: :short([]) }
  expect finding_after(4, (edit page) => page = :leaf([row, row])) == "4 has the key 1 out of order"
  expect finding_after(5, (edit page) => page = :leaf([row])) == "5 has the key 1 out of order"
}

test "leaves at different depths, and a tree that's too deep, are found" {
  data_file.create("db", 128)
  levels = each(2, 32)
  changing("db", (edit pager) => {
    tables.create(edit pager, "t")
    var top = pager.add(:leaf([]))
    for level in 1..=levels {
      children: List<PageId> = [top, pager.add(:leaf([]))]
      branch = Page.branch(Branch { keys: [level], children })
      if level < levels {
        top = pager.add(branch)
      } else {
        pager.change(2, (edit page) => page = branch)
      }
    }
  })

  expected = if levels == 2 { "has leaves at different depths" } else { tree.too_deep }
  var problem = "none"
  verify_store() catch Damaged(e) { problem = e.problem }
  expect problem == expected
}

test "a header that's wrong about the free pages is found" {
  expect finding_after(0, (edit page) => if edit page is :header(header) {
    header.space.free_count = 0
  }) == "0 counts 0 free pages, and not 1"

  expect finding_after(0, (edit page) => if edit page is :header(header) {
    header.space.search_from = 7
  }) == "6 is free, but would never be found"

  expect finding_after(0, (edit page) => if edit page is :header(header) {
    header.fingerprints[3] = 1
  }) == "0 has the wrong fingerprints for the free pages"
}
