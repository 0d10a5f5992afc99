// Works out what a repack would do, by reading each of its pages once and keeping none.
import ./layout { FillPercent, PageId, PageSize, header_page }
import ./node
import ./page { damaged }
import ./page_format { max_children }
import ./pager { Pager }
import ./tables
import ./tree
import ./values

pub data Forecast { tables: List<TableForecast>, bytes_returned: Int }

// The pages are those of the table's tree and its long values.
pub data TableForecast { name: List<u8>, pages: Int, pages_when_packed: Int }

// Covers every table, or just the one that's named.
pub fn of(pager: Pager, only: Str?, fill: FillPercent) -> Forecast {
  share = layout.leaf_share(pager.page_size, fill)
  space = pager.space()
  in_use = layout.movable_pages_in(pager.page_size, space.page_count) - space.free_count
  var forecasts = List<TableForecast>(), uncounted = in_use
  for (name, root) in tables.roots(pager, only) {
    forecast = of_table(pager, name, root, share, uncounted)
    uncounted -= forecast.pages
    forecasts.push(forecast)
  }

  kept = in_use - forecasts.sum(table => table.pages - table.pages_when_packed)
  size_after = layout.page_count_for(pager.page_size, kept) * pager.page_size
  Forecast { tables: forecasts, bytes_returned: pager.file_size() - size_after }
}

// Only a damaged table has more than `max_pages`, and counting those might never end.
fn of_table(pager: Pager, name: [u8], root: PageId, share: Size, max_pages: Int) -> TableForecast {
  var node_pages = 0, value_pages = 0, survey = Survey { share }
  var pending: List<(PageId, Int)> = [(root, 1)]
  while pending.pop() is some((id, depth)) {
    if depth > tree.max_height { fail damaged(id, tree.too_deep) }
    page = pager.fetch(id)
    match page {
      :leaf(rows) => {
        survey.add_leaf(node.sizes(page))
        for row in rows { value_pages += values.page_count(pager, row.value) }
      }
      :branch(branch) => for child in reverse branch.children { pending.push((child, depth + 1)) }
      else => fail damaged(id, tree.not_node)
    }

    node_pages += 1
    if node_pages + value_pages > max_pages {
      fail damaged(header_page, "counts fewer pages in use than the tables have")
    }
  }

  TableForecast {
    name,
    pages: node_pages + value_pages,
    pages_when_packed: tree_pages(survey.packed.count, pager.page_size) + value_pages,
  }
}

// What a repack would make of a table's leaves, which are added in order.
type Survey { share: Size, packed: FullLeaves = FullLeaves {}, leaves: Int = 0 }

fn Survey.add_leaf(edit self, sizes: [Size]) {
  // A packed leaf that begins among these rows keeps the rest of them, even past its share.
  var keeps_rest = @leaves == 0
  for size in sizes {
    if not keeps_rest and @packed.bytes_in_last + size > @share {
      @packed = FullLeaves { count: @packed.count + 1 }
      keeps_rest = true
    }

    @packed.bytes_in_last += size
  }

  @leaves += 1
}

// The leaves that rows take if each is filled before the next is begun.
data FullLeaves { count: Int = 1, bytes_in_last: Int = 0 }

fn FullLeaves.add(edit self, bytes: Int, room: Size) {
  claim (@count, @bytes_in_last) == after_row((old @count, old @bytes_in_last), bytes, room)

  if @bytes_in_last + bytes > room {
    @count += 1
    @bytes_in_last = 0
  }

  @bytes_in_last += bytes
}

spec fn after_row(leaves: (Int, Int), bytes: Int, room: Int) -> (Int, Int) {
  if leaves.1 + bytes > room { (leaves.0 + 1, bytes) } else { (leaves.0, leaves.1 + bytes) }
}

spec fn after_rows(leaves: (Int, Int), rows: [Size], room: Int) -> (Int, Int) {
  last = rows.last() else return leaves
  after_row(after_rows(leaves, rows[..rows.size - 1], room), last, room)
}

// However rows of these sizes are divided among leaves, filling each in turn takes no more.
pub proof fn full_leaves_are_fewest(leaves: [List<Size>], room: Int) {
  require not leaves.is_empty(), every rows in leaves { rows.sum() <= room }

  claim after_rows((1, 0), leaves.flat_map(rows => rows), room).0 <= leaves.size

  earlier = leaves[..leaves.size - 1]
  if not earlier.is_empty() { full_leaves_are_fewest(earlier, room) }
  rows_follow(earlier.flat_map(rows => rows), leaves[leaves.size - 1], room)
}

// A leaf's worth of rows begins at most one more leaf, and none if they're the first.
proof fn rows_follow(before: [Size], rows: [Size], room: Int) {
  require rows.sum() <= room

  claim {
    (count, bytes) = after_rows((1, 0), before, room)
    (new_count, new_bytes) = after_rows((1, 0), before + rows, room)
    (new_count == count and new_bytes == bytes + rows.sum())
      or (new_count == count + 1 and new_bytes <= rows.sum() and not before.is_empty())
  }

  if not rows.is_empty() { rows_follow(before, rows[..rows.size - 1], room) }
}

// Returns the pages of a tree that has this many leaves, and as few branches as it can.
fn tree_pages(leaves: Int, page_size: PageSize) -> Int {
  var pages = leaves, nodes = leaves
  while nodes > 1 {
    nodes = nodes.ceil_div(max_children(page_size))
    pages += nodes
  }

  pages
}

test tree_pages {
  1, 128     => 1
  10, 128    => 11
  11, 128    => 14
  101, 128   => 115
  5733, 4096 => 5751
}
