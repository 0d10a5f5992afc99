// Packs a tree in place, a page at a time. The tree is sound after each, and the file is no longer.
//
// Going along a level, each node takes what fits from the one after it. That leaves the level in
// the fewest pages, and only changes the levels above. So the leaves, which are level 0, go first.
import ./layout { PageId, capacity }
import ./node
import ./page { Branch, damaged }
import ./page_format { max_children }
import ./pager { Pager }
import ./tree { Edge, Neighbors }

// Where the packing goes on. A key stays good between transactions, which a page's number doesn't.
pub type Next = key(Int) | level_above | nothing

// If too few pages are free to spread a leaf, nothing has been changed.
pub type Outcome = done(Next) | too_few_pages

// Two neighbors, which may have different parents.
data Pair {
  nodes: Neighbors,
  edges: List<Edge>,  // The way to the upper node.
  fork: Size,         // The depth at which that way parts from the lower node's.
}

// Where a node's range ends. `separator` is the key that follows the edge at `depth`.
data Boundary { depth: Size, position: Size, separator: Int }

// Fills the node that has this key from the next on its level. A leaf is filled up to `share`
// bytes, and keeps its rows if it has more.
pub fn pack_page(edit pager: Pager, root: PageId, level: Size, key: Int, share: Size) -> Next {
  proved require layout.is_share_for(pager.page_size, share)

  claim pager.space().page_count == (old pager).space().page_count

  edges = edges_to(edit pager, root, level, key)
  if edges.is_empty() { return :nothing }
  pair = pair_from(edit pager, edges) else return :level_above
  lower_sizes = pager.look(pair.nodes.lower, node.sizes)
  sizes = lower_sizes + pager.look(pair.nodes.upper, node.sizes)
  room = if level == 0 { share } else { max_children(pager.page_size) }
  var count = max(fitting(sizes, room), lower_sizes.size)
  if count == sizes.size {
    absorb(edit pager, root, pair)
    return :key(pair.nodes.separator)
  }

  // A branch needs two children. The last on its level keeps them, and any other borrows.
  has_to_borrow = level > 0 and count == sizes.size - 1
  if has_to_borrow and boundary_after(edit pager, pair.edges) is none { count -= 1 }
  if count == lower_sizes.size { return :key(pair.nodes.separator) }
  separator = divide(edit pager, pair, count)
  if has_to_borrow and pair_from(edit pager, pair.edges) is some(next) {
    if pager.look(next.nodes.upper, node.sizes).size > 2 {
      _ = divide(edit pager, next, 2)
    } else {
      absorb(edit pager, root, next)
    }
  }

  :key(separator)
}

// Leaves just the rows that fit in `share` bytes in the leaf that has this key. Any others go to
// the next leaf, or else to a new one.
pub fn spread_leaf(edit pager: Pager, root: PageId, key: Int, share: Size) -> Outcome {
  proved require layout.is_share_for(pager.page_size, share)

  claim pager.space().page_count == (old pager).space().page_count

  route = tree.route_to(edit pager, root, key)
  sizes = pager.look(route.leaf, node.sizes)
  count = fitting(sizes, share)
  if count == sizes.size { return :done(pack_page(edit pager, root, 0, key, share)) }
  if pair_from(edit pager, route.edges) is some(pair) {
    room = capacity(pager.page_size) - pager.look(pair.nodes.upper, node.sizes).sum()
    if sizes[count..].sum() <= room { return :done(:key(divide(edit pager, pair, count))) }
  }

  separator = keys_of(edit pager, route.leaf)[count]
  if tree.split_leaf(edit pager, root, route, count) {
    :done(:key(separator))
  } else {
    :too_few_pages
  }
}

// Returns how many of these rows or children, from the first on, fit in one page.
pub fn fitting(sizes: [Size], room: Size) -> Size {
  claim result <= sizes.size and sizes[..result].sum() <= room
  claim result == sizes.size or sizes[..result + 1].sum() > room

  var used = 0
  for at, size in sizes {
    used += size
    if used > room { return at }
  }

  sizes.size
}

// Returns the way to the node that has this key, which is empty unless the level is below the root.
fn edges_to(edit pager: Pager, root: PageId, level: Size, key: Int) -> List<Edge> {
  edges = tree.route_to(edit pager, root, key).edges
  copy edges[..max(edges.size - level, 0)]
}

// Returns none if the edges lead to the last node on its level.
fn boundary_after(edit pager: Pager, edges: [Edge]) -> Boundary? {
  for depth, edge in reverse edges {
    if look_at_branch(edit pager, edge.parent, branch => branch.keys.get(edge.position))
        is some(separator) {
      return Boundary { depth, position: edge.position, separator }
    }
  }

  none
}

// Pairs the node that the edges lead to with the next, if there is one.
fn pair_from(edit pager: Pager, lower_edges: [Edge]) -> Pair? {
  boundary = try boundary_after(edit pager, lower_edges)
  var edges = copy lower_edges[..boundary.depth], id = lower_edges[boundary.depth].parent
  for depth in boundary.depth..lower_edges.size {
    position: Size = if depth == boundary.depth { boundary.position + 1 } else { 0 }
    child = look_at_branch(edit pager, id, branch => branch.children[position])
    edges.push(Edge { parent: id, position, child })
    id = child
  }

  nodes = Neighbors(lower_edges[lower_edges.size - 1].child, boundary.separator, id)

  // A page that lost a write may have keys that are now its neighbor's. Packing those would hide
  // good rows, or bring back old ones.
  end = boundary_after(edit pager, edges)?.separator
  check_keys(edit pager, nodes.lower, Int.min_value(), nodes.separator)
  check_keys(edit pager, nodes.upper, nodes.separator, end)
  Pair { nodes, edges, fork: boundary.depth }
}

// Fails unless the page is a node whose keys are from `low` up to, but not including, `high`.
fn check_keys(edit pager: Pager, id: PageId, low: Int, high: Int?) {
  keys = keys_of(edit pager, id)
  if keys.first_where(key => key < low or (high is some(end) and key >= end)) is some(key) {
    fail damaged(id, "has the key {key} out of order")
  }
}

fn keys_of(edit pager: Pager, id: PageId) -> List<Int> {
  pager.look(id, page => match page {
    :leaf(rows) => rows.map(row => row.key)
    :branch(branch) => copy branch.keys
    else => fail damaged(id, tree.not_node)
  })
}

// Leaves `count` of the pair's rows or children in the lower node, and the rest in the upper.
// Returns the key that's now between them.
fn divide(edit pager: Pager, pair: Pair, count: Size) -> Int {
  claim pager.space().page_count == (old pager).space().page_count

  upper_page = pager.change(pair.nodes.upper, (edit page) => replace(edit page, :blank))
  tree.join(edit pager, pair.nodes, upper_page)
  node.Split { separator, upper } =
    pager.change(pair.nodes.lower, (edit page) => node.split_at(edit page, count))

  pager.change(pair.nodes.upper, (edit page) => page = upper)
  set_separator(edit pager, pair, separator)
  separator
}

// Moves all of the upper node into the lower, and frees its page.
fn absorb(edit pager: Pager, root: PageId, pair: Pair) {
  claim pager.space().page_count == (old pager).space().page_count

  tree.join(edit pager, pair.nodes, pager.remove(pair.nodes.upper))
  edge = pair.edges[pair.edges.size - 1]
  removed_key = tree.change_parent(edit pager, edge, (edit branch) => {
    node.remove_child(edit branch, edge.position)
  })

  // If that was its first child, the parent's range now begins with the second.
  if edge.position == 0 { set_separator(edit pager, pair, removed_key) }

  for above in reverse pair.edges[..pair.edges.size - 1] {
    if look_at_branch(edit pager, above.child, branch => branch.children.size > 1) { return }
    tree.merge_child(edit pager, above)
  }

  tree.drop_spare_level(edit pager, root)
}

fn set_separator(edit pager: Pager, pair: Pair, separator: Int) {
  edge = pair.edges[pair.fork]
  tree.change_parent(edit pager, edge, (edit branch) => branch.keys[edge.position - 1] = separator)
}

fn look_at_branch<R: Owned>(edit pager: Pager, id: PageId, inspect: fn(Branch) -> R) -> R {
  pager.look(id, page => {
    :branch(branch) = page else fail damaged(id, tree.not_like_neighbor)
    inspect(branch)
  })
}
