// Works out what packing and spreading would make of a table's tree, from the sizes of its rows.
// It's given the leaves in order, and holds the sizes from only a few of them.
import ./layout { FillPercent, PageSize, capacity }
import ./packing { fitting }
import ./page_format { max_children }

pub type Survey {
  page_size: PageSize,
  share: Size,
  pub readonly pages: Int = 0,
  final_leaves: FullLeaves = FullLeaves {},  // Those that it would have if each got just its share.
  packed_leaves: Int = 0,
  last_packed: List<Size> = [],  // The rows of the leaf that packing would be filling.
  simulation: SpreadSimulation = SpreadSimulation {},
}

// How many pages the tree takes, and would. Packing comes first, and lets a leaf stay over its
// share.
pub data Estimate { now: Int, packed: Int, spread: SpreadEstimate? }

// Spreading is sure to finish if the tree may have `needed` pages, of which it ends in `pages`.
// With `ample`, it seldom has to stop and pack the branches that it has split.
pub data SpreadEstimate { pages: Int, needed: Int, ample: Int }

pub fn Survey.new(page_size: PageSize, fill: FillPercent) -> Survey {
  Survey { page_size, share: layout.leaf_share(page_size, fill) }
}

pub fn Survey.add_branch(edit self) { @pages += 1 }

// Follows `packing.pack_page`.
pub fn Survey.add_leaf(edit self, sizes: [Size]) {
  @pages += 1
  for size in sizes { @final_leaves.add(size, @share) }

  if @packed_leaves == 0 {
    @packed_leaves = 1
    @last_packed = sizes
    return
  }

  own_rows = @last_packed.size
  @last_packed.extend(sizes)
  count = max(fitting(@last_packed, @share), own_rows)
  if count == @last_packed.size { return }
  @simulation.add_leaf(@last_packed[..count], @share, capacity(@page_size))
  @last_packed.remove_range(0, count)
  @packed_leaves += 1
}

// Its `spread` is none if packing would leave no leaf over the share.
pub fn Survey.estimate(self) -> Estimate {
  var simulation = copy @simulation
  simulation.add_leaf(@last_packed, @share, capacity(@page_size))
  pages = tree_pages(@final_leaves.count, @page_size)

  // With none over its share, the packed leaves are those that the rows fill in turn.
  if not simulation.has_work { return Estimate { now: @pages, packed: pages, spread: none } }

  most_leaves = max(@packed_leaves + simulation.most_added, @final_leaves.count)
  has_splits = most_leaves > @packed_leaves
  needed = if has_splits { pages_to_split(most_leaves - 1, @page_size) } else { pages }
  branches = pages - @final_leaves.count
  ample = pages_to_split(@final_leaves.count, @page_size) + branches
  Estimate {
    now: @pages,
    packed: tree_pages(@packed_leaves, @page_size),
    spread: SpreadEstimate { pages, needed, ample },
  }
}

// A leaf that spreading adds may be emptied again further on, so it can have one more than it ends
// with. This counts those that it adds before the last packed leaf.
data SpreadSimulation {
  rows: List<Size> = [],  // Those of the leaf that it has come to.
  added: Int = 0,
  most_added: Int = 0,
  has_work: Bool = false,
}

// Follows `packing.spread_leaf`, until it gets to the packed leaf that has these rows.
fn SpreadSimulation.add_leaf(edit self, next: [Size], share: Size, room: Size) {
  if next.sum() > share { @has_work = true }
  if @rows.is_empty() { return @rows.extend(next) }

  while @rows.sum() > share {
    @rows.remove_range(0, fitting(@rows, share))
    if @rows.sum() + next.sum() <= room { return @rows.extend(next) }
    @added += 1
    @most_added = max(@most_added, @added)
  }

  @rows.extend(next)
  count = fitting(@rows, share)
  if count == @rows.size { @added -= 1 } else { @rows.remove_range(0, count) }
}

// The leaves that rows take if each is filled before the next is begun.
data FullLeaves { count: Int = 1, bytes_in_last: Int = 0 }

fn FullLeaves.add(edit self, bytes: Int, room: Size) {
  claim (@count, @bytes_in_last) == after_row((old @count, old @bytes_in_last), bytes, room)

  if @bytes_in_last + bytes > room {
    @count += 1
    @bytes_in_last = 0
  }

  @bytes_in_last += bytes
}

spec fn after_row(leaves: (Int, Int), bytes: Int, room: Int) -> (Int, Int) {
  if leaves.1 + bytes > room { (leaves.0 + 1, bytes) } else { (leaves.0, leaves.1 + bytes) }
}

spec fn after_rows(leaves: (Int, Int), rows: [Size], room: Int) -> (Int, Int) {
  last = rows.last() else return leaves
  after_row(after_rows(leaves, rows[..rows.size - 1], room), last, room)
}

// However rows of these sizes are divided among leaves, filling each in turn takes no more.
pub proof fn full_leaves_are_fewest(leaves: [List<Size>], room: Int) {
  require not leaves.is_empty(), every rows in leaves { rows.sum() <= room }

  claim after_rows((1, 0), leaves.flat_map(rows => rows), room).0 <= leaves.size

  earlier = leaves[..leaves.size - 1]
  if not earlier.is_empty() { full_leaves_are_fewest(earlier, room) }
  rows_follow(earlier.flat_map(rows => rows), leaves[leaves.size - 1], room)
}

// A leaf's worth of rows begins at most one more leaf, and none if they're the first.
proof fn rows_follow(before: [Size], rows: [Size], room: Int) {
  require rows.sum() <= room

  claim {
    (count, bytes) = after_rows((1, 0), before, room)
    (new_count, new_bytes) = after_rows((1, 0), before + rows, room)
    (new_count == count and new_bytes == bytes + rows.sum())
      or (new_count == count + 1 and new_bytes <= rows.sum() and not before.is_empty())
  }

  if not rows.is_empty() { rows_follow(before, rows[..rows.size - 1], room) }
}

// Returns the pages of a tree that has this many leaves, and as few branches as it can.
fn tree_pages(leaves: Int, page_size: PageSize) -> Int {
  var pages = leaves, nodes = leaves
  while nodes > 1 {
    nodes = nodes.ceil_div(max_children(page_size))
    pages += nodes
  }

  pages
}

// Returns the most pages that such a tree can have once any one of its leaves has been split.
fn pages_to_split(leaves: Int, page_size: PageSize) -> Int {
  var pages = tree_pages(leaves, page_size), nodes = leaves, is_root_full = true
  while nodes > 1 {
    pages += 1
    is_root_full = nodes == max_children(page_size)
    nodes = nodes.ceil_div(max_children(page_size))
  }

  if is_root_full { pages + 2 } else { pages }
}

test tree_pages {
  1, 128     => 1
  10, 128    => 11
  11, 128    => 14
  101, 128   => 115
  5733, 4096 => 5751
}

test pages_to_split {
  1, 128   => 3
  9, 128   => 11
  10, 128  => 14
  20, 128  => 25
  100, 128 => 115
}
