// What a B+tree does within one node, which is a leaf or a branch. None of this touches the file.
import ./layout { PageId, PageSize, capacity }
import ./page { Branch, Page, Row }
import ./page_format { max_children, row_bytes }

pub type Fullness = under_half | enough | overfull

// The upper part of a node that was split, and the lowest key that belongs in it.
pub data Split { separator: Int, upper: Page }

// Where a leaf is split. A branch is always split in the middle.
pub type Cut = middle | before_last_row | after_rows(Size)

// Returns none if the page isn't a node.
pub fn fullness(page: Page, page_size: PageSize) -> Fullness? {
  (used, room) = match page {
    :leaf(rows) => (rows.sum(row => row_bytes(row)), capacity(page_size))
    :branch(branch) => (Int(branch.children.size), max_children(page_size))
    else => return none
  }

  if used > room { :overfull } else if used * 2 < room { :under_half } else { :enough }
}

// Returns how much of a page's room each of a node's rows or children takes.
pub fn sizes(page: Page) -> List<Size> {
  match page {
    :leaf(rows) => rows.map(row => Size(row_bytes(row)))
    :branch(branch) => List.filled(branch.children.size, 1)
    else => panic("only a node has rows or children")
  }
}

// Returns the position of the child whose range has this key.
pub fn child_for(branch: Branch, key: Int) -> Size {
  branch.keys.partition_point(separator => separator <= key)
}

// Adds a child whose range begins at `separator`. It can't be the first.
pub fn insert_child(edit branch: Branch, position: Size, separator: Int, child: PageId) {
  branch.keys.insert(position - 1, separator)
  branch.children.insert(position, child)
}

// Removes a child and the key before it, or after it if it's the first. Returns that key.
pub fn remove_child(edit branch: Branch, position: Size) -> Int {
  _ = branch.children.remove(position)
  branch.keys.remove(max(position - 1, 0))
}

// Puts a row in its place among a leaf's rows, and returns the one that had its key.
pub fn put_row(edit rows: List<Row>, take row: Row) -> Row? {
  at = rows.partition_point(other => other.key < row.key)
  if at < rows.size and rows[at].key == row.key { return replace(edit rows[at], row) }
  rows.insert(at, row)
  none
}

// Moves the upper part out of a node.
pub fn split(edit page: Page, cut: Cut) -> Split {
  claim is_split_into(old page, page, result.separator, result.upper)

  at = match page {
    :leaf(rows) => match cut {
      :middle => middle(rows)
      :before_last_row => rows.size - 1
      :after_rows(count) => count
    }
    :branch(branch) => branch.children.size / 2
    else => panic("only a node can be overfull")
  }

  split_at(edit page, at)
}

// Moves out all but the first `at` of a node's rows or children.
pub fn split_at(edit page: Page, at: Size) -> Split {
  claim is_split_into(old page, page, result.separator, result.upper)

  match edit page {
    :leaf(rows) => {
      upper = rows.split_off(at)
      Split { separator: upper[0].key, upper: :leaf(upper) }
    }
    :branch(branch) => {
      upper = Branch { keys: branch.keys.split_off(at), children: branch.children.split_off(at) }
      Split { separator: branch.keys.remove(at - 1), upper: :branch(upper) }
    }
    else => panic("only a node can be split")
  }
}

// Returns the position that divides the rows' bytes most evenly.
fn middle(rows: [Row]) -> Size {
  total = rows.sum(row => row_bytes(row))
  var below = 0
  for at, row in rows {
    if 2 * below + row_bytes(row) >= total { return at }
    below += row_bytes(row)
  }

  rows.size
}

// Undoes a split, which may leave the node overfull. Returns false if the two aren't of one kind.
pub fn join(edit page: Page, separator: Int, take upper: Page) -> Bool {
  claim if result { is_split_into(page, old page, separator, old upper) }

  match take upper {
    :leaf(upper_rows) => {
      :leaf(rows) = edit page else return false
      rows.append(upper_rows)
    }
    :branch(upper_branch) => {
      :branch(branch) = edit page else return false
      branch.keys.push(separator)
      branch.keys.extend(upper_branch.keys)
      branch.children.extend(upper_branch.children)
    }
    else => return false
  }

  true
}

// Removes and returns the rows whose keys are from `first` to `last`.
pub fn remove_rows(edit rows: List<Row>, first: Int, last: Int) -> List<Row> {
  above = rows.split_off(rows.partition_point(row => row.key <= last))
  removed = rows.split_off(rows.partition_point(row => row.key < first))
  rows.append(above)
  removed
}

// Whether the two parts have all of the whole's rows, or all of its keys and children, in order.
spec fn is_split_into(whole: Page, lower: Page, separator: Int, upper: Page) -> Bool {
  match (whole, lower, upper) {
    (:leaf(rows), :leaf(a), :leaf(b)) => rows == a + b
    (:branch(branch), :branch(a), :branch(b)) => {
      branch.keys == a.keys + [separator] + b.keys and branch.children == a.children + b.children
    }
    else => false
  }
}
