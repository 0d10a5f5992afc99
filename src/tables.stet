// The store's tables. Each has a page with its name and its root, in a chain from the header.
import io
import ./layout { PageId, header_page }
import ./page { Damaged, Table, damaged }
import ./pager { Pager }
import ./tree
import ./values

pub const not_table = "should describe a table"

pub type TableError = missing(name: Text) | exists(name: Text)

// A table, as it was found in the chain. Careful: a shrink may move its pages, so find it again
// after one.
pub type Listing {
  pub readonly name: List<u8>,
  previous: PageId,  // The page before it in the chain.
  id: PageId,
  entry: Table,
}

// If the disk lost a write of the table's page, this may be another table's root.
pub fn Listing.root_to_read(self) -> PageId { @entry.root }

// This has the map confirm that the root is the table's.
pub fn Listing.root_to_change(self, edit pager: Pager) -> PageId {
  pager.confirm(@id)
  @entry.root
}

pub fn create(edit pager: Pager, name: Str) {
  if Chain(pager).any(table => table.name == name.bytes) { fail TableError.exists(name) }
  root = tree.create(edit pager)
  entry = Table { name: values.save(edit pager, name), root, next: pager.header().first_table }
  id = pager.add(:table(entry))
  set_next(edit pager, header_page, id)
}

pub fn drop(edit pager: Pager, name: Str) {
  table = named(pager, name)
  set_next(edit pager, table.previous, table.entry.next)
  _ = pager.remove(table.id)
  values.free(edit pager, table.entry.name)
  tree.destroy(edit pager, table.entry.root)
}

pub fn named(pager: Pager, name: Str) -> Listing {
  Chain(pager).first_where(table => table.name == name.bytes) else fail TableError.missing(name)
}

// Finds several tables in one pass, and leaves out any that don't exist.
pub fn among(pager: Pager, wanted: Set<List<u8>>) -> Map<List<u8>, Listing> {
  var found = Map<List<u8>, Listing>()
  for table in Chain(pager) {
    if wanted.has(table.name) { found[table.name] = table }
    if found.size == wanted.size { break }
  }

  found
}

// Returns every table, in the order of their names' bytes, or just the one that's named.
pub fn list(pager: Pager, only: Str? = none) -> List<Listing> {
  if only is some(name) { return [named(pager, name)] }
  var found = Chain(pager).list()
  found.sort_by(table => (table.name[..], table.entry.root))
  found
}

pub fn names(pager: Pager) -> List<List<u8>> { Chain(pager).map(table => table.name).sorted() }

// Goes through the tables, from the newest to the oldest.
type Chain { pager: read Pager, previous: PageId, upcoming: PageId?, count: Int = 0 }

fn Chain.new(pager: Pager) -> Chain {
  Chain { pager, previous: header_page, upcoming: pager.header().first_table }
}

Chain is Iterator {
  fn next(edit self) -> Listing? fails io.Error | Damaged {
    if @count == @pager.space().page_count {
      fail damaged(@previous, "is in a chain of tables that never ends")
    }

    id = try @upcoming
    :table(entry) = @pager.fetch(id) else fail damaged(id, not_table)
    @count += 1
    @upcoming = entry.next
    previous = replace(edit @previous, id)
    Listing { name: values.read(@pager, entry.name), previous, id, entry }
  }
}

fn set_next(edit pager: Pager, id: PageId, next: PageId?) {
  pager.change(id, (edit page) => match edit page {
    :header(header) => header.first_table = next
    :table(entry) => entry.next = next
    else => panic("only the header and the tables are in the chain")
  })
}
