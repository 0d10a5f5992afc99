// Helpers for the tests of packing. They build trees of any shape, and measure them the slow way.
// Pages have 128 bytes, so a leaf has room for 120 bytes of rows, and a branch for 10 children.
import random
import ./layout { PageId, header_page }
import ./page { Branch, Page, Row, Table }
import ./pager { Pager }
import ./tree
import ./values

pub type Rows = List<(Int, List<u8>)>

// Adds a table whose nodes are as full or as empty as the format allows, at random. Keys are
// multiples of 1000.
pub fn add_ragged_table(edit pager: Pager, name: Str, leaf_count: Size, edit rng: random.Rng) {
  var nodes = List<(Int, PageId)>(), key = -5000
  for _ in 0..max(leaf_count, 1) {
    first_key = key
    var rows = List<Row>(), room = rng.choice([60, 90, 120, 120]) else panic("there's a choice")
    while rng.below(8) > 0 {
      size = rng.choice([0, 0, 10, 30, 50, 51, 250, rng.below(51)]) else panic("there's a choice")
      room -= bytes_in_leaf(size)
      if room < 0 { break }
      rows.push(Row { key, value: values.save(edit pager, List.filled(size, u8.wrap(key / 1000))) })
      key += 1000
    }

    key += 1000
    nodes.push((first_key, pager.add(:leaf(rows))))
  }

  while nodes.size > 1 { nodes = add_ragged_level(edit pager, nodes, edit rng) }
  next = pager.header().first_table
  id = pager.add(:table(Table { name: values.save(edit pager, name), root: nodes[0].1, next }))
  pager.change(header_page, (edit page) => if edit page is :header(header) {
    header.first_table = id
  })
}

fn add_ragged_level(
  edit pager: Pager,
  children: [(Int, PageId)],
  edit rng: random.Rng,
) -> List<(Int, PageId)> {
  var parents = List<(Int, PageId)>(), at = 0
  while at < children.size {
    wanted = rng.choice([2, 2, 9, 10, 2 + rng.below(9)]) else panic("there's a choice")
    group = children[at..].first_items(wanted)
    if at + group.size == children.size - 1 { continue }
    branch = Branch { keys: group[1..].map(node => node.0), children: group.map(node => node.1) }
    parents.push((group[0].0, pager.add(:branch(branch))))
    at += group.size
  }

  parents
}

// Any holes that the file has already count toward these.
pub fn add_free_pages(edit pager: Pager, count: Size) {
  for id in List.filled_by(count, _ => pager.add(:blank)) { _ = pager.remove(id) }
}

fn bytes_in_leaf(value_size: Int) -> Int {
  if value_size > 50 { 14 } else { 10 + value_size }
}

pub fn rows_of(pager: Pager, root: PageId) -> Rows {
  var rows: Rows = []
  tree.scan(pager, root, tree.KeyRange {}, (key, value) => rows.push((key, copy value)))
  rows
}

// Counts a page and all that's below it.
pub fn pages_from(pager: Pager, id: PageId) -> Int {
  var count = 1
  for below in pager.fetch(id).pointers() { count += pages_from(pager, below) }
  count
}

// This tries every way to divide the rows among leaves, and doesn't assume that filling each in
// turn is best.
pub fn fewest_pages(rows: Rows) -> Int {
  var fewest_leaves: List<Int> = [0]
  for end in 1..=rows.size {
    var best = Int.max_value(), used = 0
    for start in reverse 0..end {
      used += bytes_in_leaf(rows[start].1.size)
      if used > 120 { break }
      best = min(best, fewest_leaves[start] + 1)
    }

    fewest_leaves.push(best)
  }

  pages_with(max(fewest_leaves[rows.size], 1), rows)
}

// Returns how many rows each leaf should have: in order, as many as fit in its share.
pub fn rows_per_leaf_at(fill: Int, rows: Rows) -> List<Int> {
  var counts = List<Int>(), start = 0
  for end in 1..=rows.size {
    if 100 * rows[start..end].sum(row => bytes_in_leaf(row.1.size)) > 120 * fill {
      counts.push(end - 1 - start)
      start = end - 1
    }
  }

  counts + [rows.size - start]
}

// Returns how many rows each leaf has.
pub fn rows_per_leaf(pager: Pager, id: PageId) -> List<Int> {
  var counts = List<Int>()
  match pager.fetch(id) {
    :leaf(rows) => counts.push(rows.size)
    :branch(branch) => for child in branch.children { counts.append(rows_per_leaf(pager, child)) }
    else => panic("it's a node")
  }

  counts
}

// Whether any leaf has more bytes of rows than this fill gives it.
pub fn has_leaf_over(fill: Int, pager: Pager, root: PageId) -> Bool {
  var rest = rows_of(pager, root)
  for count in rows_per_leaf(pager, root) {
    if 100 * rest[..count].sum(row => bytes_in_leaf(row.1.size)) > 120 * fill { return true }
    rest.remove_range(0, count)
  }

  false
}

// Returns the pages of a table that has its rows in this many leaves, below full branches.
pub fn pages_with(leaves: Int, rows: Rows) -> Int {
  var nodes = leaves, pages = nodes
  while nodes > 1 {
    nodes = nodes.ceil_div(10)
    pages += nodes
  }

  pages + rows.sum(row => if row.1.size > 50 { row.1.size.ceil_div(116) } else { 0 })
}
