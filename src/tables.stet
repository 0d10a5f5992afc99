// The store's tables. Each has a page with its name and its root, in a chain from the header.
import ./layout { PageId, header_page }
import ./page { Table, damaged }
import ./pager { Pager }
import ./tree
import ./values

pub const not_table = "should describe a table"

pub type TableError = missing(name: Text) | exists(name: Text)

// A table's page, and the page before it in the chain.
data Link { previous: PageId, id: PageId, entry: Table }

pub fn create(edit pager: Pager, name: Str) {
  if find(pager, other => other == name.bytes) is not none { fail TableError.exists(name) }
  root = tree.create(edit pager)
  entry = Table { name: values.save(edit pager, name), root, next: pager.header().first_table }
  id = pager.add(:table(entry))
  set_next(edit pager, header_page, id)
}

pub fn drop(edit pager: Pager, name: Str) {
  link = named(pager, name)
  set_next(edit pager, link.previous, link.entry.next)
  _ = pager.remove(link.id)
  values.free(edit pager, link.entry.name)
  tree.destroy(edit pager, link.entry.root)
}

// Careful: a shrink may move the root, so look it up again after one.
pub fn root_of(pager: Pager, name: Str) -> PageId { named(pager, name).entry.root }

// This also has the map confirm that the root is the table's.
pub fn root_to_change(edit pager: Pager, name: Str) -> PageId {
  link = named(pager, name)
  pager.look(link.id, _ => link.entry.root)
}

// Returns the tables' names, in the order of their bytes.
pub fn names(pager: Pager) -> List<List<u8>> {
  var found = List<List<u8>>()
  _ = find(pager, name => {
    found.push(name)
    false
  })

  found.sorted()
}

fn named(pager: Pager, name: Str) -> Link {
  find(pager, other => other == name.bytes) else fail TableError.missing(name)
}

fn find(pager: Pager, is_wanted: fn([u8]) -> Bool) -> Link? {
  var previous: PageId = header_page, next = pager.header().first_table
  for _ in 0..pager.space().page_count {
    id = try next
    :table(entry) = pager.fetch(id) else fail damaged(id, not_table)
    if is_wanted(values.read(pager, entry.name)) { return Link { previous, id, entry } }
    previous = id
    next = entry.next
  }

  fail damaged(previous, "is in a chain of tables that never ends")
}

fn set_next(edit pager: Pager, id: PageId, next: PageId?) {
  pager.change(id, (edit page) => match edit page {
    :header(header) => header.first_table = next
    :table(entry) => entry.next = next
    else => panic("only the header and the tables are in the chain")
  })
}
