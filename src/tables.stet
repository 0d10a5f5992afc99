// The store's tables. Each has a page with its name and its root, in a chain from the header.
import ./layout { PageId, header_page }
import ./page { Table, damaged }
import ./pager { Pager }
import ./tree
import ./values

pub const not_table = "should describe a table"

pub type TableError = missing(name: Text) | exists(name: Text)

// A table's page, and the page before it in the chain.
data Link { previous: PageId, id: PageId, entry: Table }

pub fn create(edit pager: Pager, name: Str) {
  if find(pager, (other, _) => other == name.bytes) is not none { fail TableError.exists(name) }
  root = tree.create(edit pager)
  entry = Table { name: values.save(edit pager, name), root, next: pager.header().first_table }
  id = pager.add(:table(entry))
  set_next(edit pager, header_page, id)
}

pub fn drop(edit pager: Pager, name: Str) {
  link = named(pager, name)
  set_next(edit pager, link.previous, link.entry.next)
  _ = pager.remove(link.id)
  values.free(edit pager, link.entry.name)
  tree.destroy(edit pager, link.entry.root)
}

// Careful: a shrink may move the root, so look it up again after one.
pub fn root_of(pager: Pager, name: Str) -> PageId { named(pager, name).entry.root }

// This also has the map confirm that the root is the table's.
pub fn root_to_change(edit pager: Pager, name: Str) -> PageId {
  link = named(pager, name)
  pager.look(link.id, _ => link.entry.root)
}

// Does that for several tables in one pass, and leaves out any that don't exist.
pub fn roots_to_change(edit pager: Pager, wanted: Set<List<u8>>) -> Map<List<u8>, PageId> {
  var links = Map<List<u8>, Link>()
  _ = find(pager, (name, link) => {
    if wanted.has(name) { links[name] = link }
    links.size == wanted.size
  })

  for _, link in links {
    pager.look(link.id, _ => {})
  }

  Map.of_pairs(links.map((name, link) => (copy name, link.entry.root)))
}

// Returns the tables' names, in the order of their bytes.
pub fn names(pager: Pager) -> List<List<u8>> { roots(pager, none).map(table => table.0) }

// Returns each table's name and root in that order, or just those of the one that's named.
pub fn roots(pager: Pager, only: Str?) -> List<(List<u8>, PageId)> {
  if only is some(name) { return [(copy name.bytes, named(pager, name).entry.root)] }
  var found = List<(List<u8>, PageId)>()
  _ = find(pager, (name, link) => {
    found.push((copy name, link.entry.root))
    false
  })

  found.sorted()
}

fn named(pager: Pager, name: Str) -> Link {
  find(pager, (other, _) => other == name.bytes) else fail TableError.missing(name)
}

fn find(pager: Pager, is_wanted: fn([u8], Link) -> Bool) -> Link? {
  var previous: PageId = header_page, next = pager.header().first_table
  for _ in 0..pager.space().page_count {
    id = try next
    :table(entry) = pager.fetch(id) else fail damaged(id, not_table)
    link = Link { previous, id, entry }
    if is_wanted(values.read(pager, link.entry.name), link) { return link }
    previous = id
    next = link.entry.next
  }

  fail damaged(previous, "is in a chain of tables that never ends")
}

fn set_next(edit pager: Pager, id: PageId, next: PageId?) {
  pager.change(id, (edit page) => match edit page {
    :header(header) => header.first_table = next
    :table(entry) => entry.next = next
    else => panic("only the header and the tables are in the chain")
  })
}
