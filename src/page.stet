// The kinds of page, and the pointers that each one holds.
//
// The pointers form one tree, so each movable page that's in use has exactly one page that points
// to it, its owner. The header points to a chain of table pages, each of those to its table's
// B+tree, and the leaves to the chains that hold long values.
import ./layout { PageCount, PageId, PageSize }

pub type Page =
  | header(Header)
  | map(owners: List<PageId?>)  // A free page has no owner.
  | table(Table)
  | branch(Branch)
  | leaf(rows: List<Row>)
  | overflow(Overflow)
  | blank  // This fills the place of a page that was freed before it was ever committed.

// `stamp` is drawn at random for each commit, and ties a journal to the file that it can undo.
// `fingerprints` vouch for which pages the map calls free.
pub data Header {
  page_size: PageSize,
  stamp: u64,
  space: Space,
  first_table: PageId?,
  fingerprints: List<u32>,
}

// No page below `search_from` is free.
pub data Space { page_count: PageCount, free_count: PageCount, search_from: PageCount }

pub data Table { name: Value, root: PageId, next: PageId? }

// `children[i]` has the keys from `keys[i - 1]` up to, but not including, `keys[i]`.
pub data Branch { keys: List<Int>, children: List<PageId> }

pub data Row { key: Int, value: Value }
pub type Value = short(bytes: List<u8>) | long(first: PageId)
pub data Overflow { bytes: List<u8>, next: PageId? }

// The file isn't as this program would have left it. `problem` follows the words "page N".
pub data Damaged { page: Int, problem: Text }

pub fn damaged(page: Int, problem: Str) -> Damaged { Damaged { page, problem } }

pub fn Value.pointer(self) -> PageId? {
  match self {
    :short(_) => none
    :long(first) => first
  }
}

fn listed(pointer: PageId?) -> List<PageId> {
  if pointer is some(id) { [id] } else { [] }
}

// Returns the pages that this one points to.
pub fn Page.pointers(self) -> List<PageId> {
  match self {
    :header(header) => listed(header.first_table)
    :table(entry) => listed(entry.root) + listed(entry.next) + listed(entry.name.pointer())
    :branch(branch) => branch.children
    :leaf(rows) => rows.filter_map(row => row.value.pointer())
    :overflow(piece) => listed(piece.next)
    :map(_) | :blank => []
  }
}

// Returns this page as it has to be once page `from` has moved to `to`.
pub fn Page.repointed(self, from: PageId, to: PageId) -> Page {
  claim result.pointers() == @pointers().map(id => if id == from { to } else { id })
  claim if from != to { not result.pointers().has(from) }
  claim has_same_data(self, result)

  proof {
    if self is :leaf(rows) { leaf_pointers_follow(rows, from, to) }
  }

  match self {
    :header(header) =>
      :header(Header { ..header, first_table: header.first_table.map(id => moved(id, from, to)) })
    :table(entry) => :table(Table {
      name: entry.name.repointed(from, to),
      root: moved(entry.root, from, to),
      next: entry.next.map(id => moved(id, from, to)),
    })
    :branch(branch) => :branch(Branch {
      keys: branch.keys,
      children: branch.children.map(id => moved(id, from, to)),
    })
    :leaf(rows) => :leaf(rows.map(row => Row { ..row, value: row.value.repointed(from, to) }))
    :overflow(piece) =>
      :overflow(Overflow { bytes: piece.bytes, next: piece.next.map(id => moved(id, from, to)) })
    :map(_) | :blank => self
  }
}

fn Value.repointed(self, from: PageId, to: PageId) -> Value {
  if self is :long(first) { :long(moved(first, from, to)) } else { self }
}

fn moved(id: PageId, from: PageId, to: PageId) -> PageId {
  if id == from { to } else { id }
}

// Whether two pages have the same keys, bytes and counts, wherever their pointers lead.
spec fn has_same_data(before: Page, after: Page) -> Bool {
  match before {
    :header(a) => after is :header(b) and b == Header { ..a, first_table: b.first_table }
    :table(a) => after is :table(b) and is_same_value(a.name, b.name)
    :branch(a) => after is :branch(b) and a.keys == b.keys
    :leaf(a) => after is :leaf(b) and a.size == b.size and every at in 0..a.size {
      a[at].key == b[at].key and is_same_value(a[at].value, b[at].value)
    }
    :overflow(a) => after is :overflow(b) and a.bytes == b.bytes
    :map(_) | :blank => after == before
  }
}

spec fn is_same_value(a: Value, b: Value) -> Bool { a == b or (a is :long(_) and b is :long(_)) }

proof fn leaf_pointers_follow(rows: [Row], from: PageId, to: PageId) {
  claim rows
      .map(row => Row { ..row, value: row.value.repointed(from, to) })
      .filter_map(row => row.value.pointer())
    == rows.filter_map(row => row.value.pointer()).map(id => if id == from { to } else { id })

  if not rows.is_empty() { leaf_pointers_follow(rows[..rows.size - 1], from, to) }
}
