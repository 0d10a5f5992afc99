// A table's rows, in a B+tree. The root stays in its page as the tree grows taller or shorter.
import ./layout { PageId }
import ./node
import ./page { Branch, Page, Row, Space, damaged }
import ./page_format { max_children }
import ./pager { Pager }
import ./values

// A branch has at least two children, so a taller tree would have more pages than can be numbered.
pub const max_height = 32

pub const not_node = "should be part of a tree"
pub const not_like_neighbor = "isn't the same kind of page as its neighbor"
pub const too_deep = "is deeper than any tree can be"

// The keys from `first` to `last`, including both.
pub data KeyRange { first: Int = Int.min_value(), last: Int = Int.max_value() }

// The way from the root to a leaf. `next_key` is where the following leaf's range begins.
pub data Route { edges: List<Edge>, leaf: PageId, next_key: Int? }

// A branch, and its child at `position`.
pub data Edge { parent: PageId, position: Size, child: PageId }

// Two nodes that are side by side on a level, and the key at which the upper one's range begins.
pub type Neighbors {
  pub readonly lower: PageId,
  pub readonly separator: Int,
  pub readonly upper: PageId,
}

pub fn Neighbors.new(lower: PageId, separator: Int, upper: PageId) -> Neighbors {
  if lower == upper { fail damaged(lower, "is pointed to twice") }
  Neighbors { lower, separator, upper }
}

pub fn create(edit pager: Pager) -> PageId { pager.add(:leaf([])) }

// Passes on the key and value of each row in the range, in order.
pub fn scan<E>(pager: Pager, root: PageId, range: KeyRange, visit: fn(Int, [u8]) fails E) {
  var pending: List<(PageId, Int)> = [(root, 1)]
  while pending.pop() is some((id, depth)) {
    if depth > max_height { fail damaged(id, too_deep) }
    match pager.fetch(id) {
      :leaf(rows) => for row in take rows {
        if range.first <= row.key <= range.last { visit(row.key, values.read(pager, row.value)) }
      }
      :branch(branch) => {
        start = node.child_for(branch, range.first)
        end = node.child_for(branch, range.last) + 1
        for at in reverse start..end { pending.push((branch.children[at], depth + 1)) }
      }
      else => fail damaged(id, not_node)
    }
  }
}

pub fn get(pager: Pager, root: PageId, key: Int) -> List<u8>? {
  var found: List<u8>? = none
  scan(pager, root, KeyRange { first: key, last: key }, (_, value) => found = copy value)
  found
}

// Adds a row, or replaces the one that has this key.
pub fn put(edit pager: Pager, root: PageId, key: Int, bytes: [u8]) {
  route = route_to(edit pager, root, key)
  value = values.save(edit pager, bytes)
  var is_append = false
  replaced = change_leaf(edit pager, route, (edit rows) => {
    is_append = route.next_key is none and rows.last() is some(last) and last.key < key
    node.put_row(edit rows, Row { key, value })
  })

  if replaced is some(row) { values.free(edit pager, row.value) }
  rebalance(edit pager, root, route, is_append)
  pager.make_room()
}

// Deletes the rows in the range, a leaf at a time, and returns how many there were.
pub fn delete(edit pager: Pager, root: PageId, range: KeyRange) -> Int {
  var count = 0, key = range.first
  loop {
    route = route_to(edit pager, root, key)
    count += delete_in_leaf(edit pager, root, route, range)
    pager.make_room()
    key = route.next_key else return count
    if key > range.last { return count }
  }
}

fn delete_in_leaf(edit pager: Pager, root: PageId, route: Route, range: KeyRange) -> Size {
  removed = change_leaf(edit pager, route, (edit rows) => {
    node.remove_rows(edit rows, range.first, range.last)
  })

  for row in removed { values.free(edit pager, row.value) }
  if not removed.is_empty() { rebalance(edit pager, root, route, is_append: false) }
  removed.size
}

// Frees every page of a tree that nothing points to any longer.
pub fn destroy(edit pager: Pager, root: PageId) {
  var pending: List<PageId> = [root]
  while pending.pop() is some(id) {
    match pager.remove(id) {
      :leaf(rows) => for row in rows { values.free(edit pager, row.value) }
      :branch(branch) => pending.extend(branch.children)
      else => fail damaged(id, not_node)
    }

    pager.make_room()
  }
}

pub fn route_to(edit pager: Pager, root: PageId, key: Int) -> Route {
  var edges = List<Edge>(), id = root, next_key: Int? = none
  for _ in 0..max_height {
    next_edge: Edge? = pager.look(id, page => match page {
      :leaf(_) => none
      :branch(branch) => {
        position = node.child_for(branch, key)
        if branch.keys.get(position) is some(separator) { next_key = separator }
        Edge { parent: id, position, child: branch.children[position] }
      }
      else => fail damaged(id, not_node)
    })

    edge = next_edge else return Route { edges, leaf: id, next_key }
    edges.push(edge)
    id = edge.child
  }

  fail damaged(id, too_deep)
}

// Mends the nodes along a route, from the leaf that has changed up to the root.
fn rebalance(edit pager: Pager, root: PageId, route: Route, is_append: Bool) {
  // After an append, a leaf gives up only its new row, so that a table that's loaded in order has
  // full leaves.
  cut: node.Cut = if is_append { :before_last_row } else { :middle }
  for edge in reverse route.edges {
    match fullness_of(edit pager, edge.child) {
      :overfull => split_child(edit pager, edge, cut)
      :under_half if not is_append => merge_child(edit pager, edge)
      :under_half | :enough => return
    }
  }

  match fullness_of(edit pager, root) {
    :overfull => add_level(edit pager, root, cut)
    :under_half => drop_spare_level(edit pager, root)
    :enough => {}
  }
}

fn fullness_of(edit pager: Pager, id: PageId) -> node.Fullness {
  page_size = pager.page_size
  pager.look(id, page => node.fullness(page, page_size)) else fail damaged(id, not_node)
}

// Moves all but the first `count` of a leaf's rows to a new leaf. Returns false, and changes
// nothing, if too few pages are free for that.
pub fn split_leaf(edit pager: Pager, root: PageId, route: Route, count: Size) -> Bool {
  claim pager.space().page_count == (old pager).space().page_count

  room = max_children(pager.page_size)
  var splits: Size = 1
  for edge in reverse route.edges {
    if pager.look(edge.parent, node.sizes).size < room { break }
    splits += 1
  }

  // Each split takes a page, and the root's takes two.
  is_root_split = splits > route.edges.size
  if pager.space().free_count < splits + Int(is_root_split) { return false }
  edges = route.edges.last_items(splits)
  for at, edge in reverse edges {
    invariant takes_at_most(edges.size - at, (old pager).space(), pager.space())

    split_child(edit pager, edge, :after_rows(count))
  }

  if is_root_split { add_level(edit pager, root, :after_rows(count)) }
  true
}

// Whether a change took no more than `pages`, and took them from the free ones if it could.
spec fn takes_at_most(pages: Int, before: Space, after: Space) -> Bool {
  before.free_count < pages
    or (after.page_count == before.page_count and after.free_count >= before.free_count - pages)
}

fn split_child(edit pager: Pager, edge: Edge, cut: node.Cut) {
  claim takes_at_most(1, (old pager).space(), pager.space())

  split = pager.change(edge.child, (edit page) => node.split(edit page, cut))
  upper = pager.add(take split.upper)
  change_parent(edit pager, edge, (edit branch) => {
    node.insert_child(edit branch, edge.position + 1, split.separator, upper)
  })
}

// Joins a node with its neighbor. If they don't fit in one page, they share two evenly.
pub fn merge_child(edit pager: Pager, edge: Edge) {
  claim pager.space().page_count == (old pager).space().page_count

  position = max(edge.position - 1, 0)
  (lower, upper, separator) = change_parent(
    edit pager,
    edge,
    (edit branch) => (
      branch.children[position],
      branch.children[position + 1],
      node.remove_child(edit branch, position + 1),
    ),
  )

  neighbors = Neighbors(lower, separator, upper)
  join(edit pager, neighbors, pager.remove(upper))
  if fullness_of(edit pager, lower) is :overfull {
    split_child(edit pager, Edge { parent: edge.parent, position, child: lower }, :middle)
  }
}

// Adds what was in the upper node to the lower, which may leave that overfull.
pub fn join(edit pager: Pager, neighbors: Neighbors, take upper_page: Page) {
  separator = neighbors.separator
  if not pager.change(neighbors.lower, (edit page) => node.join(edit page, separator, upper_page)) {
    fail damaged(neighbors.upper, not_like_neighbor)
  }
}

fn add_level(edit pager: Pager, root: PageId, cut: node.Cut) {
  claim takes_at_most(2, (old pager).space(), pager.space())

  child = pager.add(pager.fetch(root))
  pager.change(root, (edit page) => page = :branch(Branch { keys: [], children: [child] }))
  split_child(edit pager, Edge { parent: root, position: 0, child }, cut)
}

// Replaces a root that has only one child with that child.
pub fn drop_spare_level(edit pager: Pager, root: PageId) {
  only_child: PageId? = pager.look(root, page => {
    if page is :branch(branch) and branch.children is [child] { child } else { none }
  })

  child_page = pager.remove(only_child else return)
  pager.change(root, (edit page) => page = child_page)
}

fn change_leaf<R: Owned>(edit pager: Pager, route: Route, update: fn(edit List<Row>) -> R) -> R {
  pager.change(route.leaf, (edit page) => {
    :leaf(rows) = edit page else panic("a route ends at a leaf")
    update(edit rows)
  })
}

pub fn change_parent<R: Owned>(edit pager: Pager, edge: Edge, update: fn(edit Branch) -> R) -> R {
  pager.change(edge.parent, (edit page) => {
    :branch(branch) = edit page else panic("an edge begins at a branch")
    update(edit branch)
  })
}
