// Checks a whole store: follows every real pointer, and compares what it finds with the map.
//
// It finds the pointers by itself, and not by `Page.pointers`, which the map is made from. A
// pointer that was left out there would otherwise be missed on both sides.
import ./fingerprint
import ./layout { PageId, header_page }
import ./page { Page, Value, damaged }
import ./pager { Pager }
import ./tables
import ./tree
import ./values

// For each page, the one that has been found to point to it.
type Walk { pager: read Pager, owners: List<PageId?> }

// The keys that a node may have: from `low` up to, but not including, `high`.
data Bounds { low: Int = Int.min_value(), high: Int? = none }

// Fails at the first thing that's wrong in a store with no uncommitted changes.
pub fn verify(pager: Pager) {
  var walk = Walk { pager, owners: List.filled(pager.space().page_count, none) }
  walk.visit_tables()
  compare_map(pager, walk.owners)
  compare_space(pager, walk.owners)
}

fn Walk.follow(edit self, owner: PageId, id: PageId) -> Page {
  if id >= @owners.size or not layout.is_movable(@pager.page_size, id) {
    fail damaged(owner, "points to page {id}, which isn't a page for data")
  }

  if @owners[id] is not none { fail damaged(id, "is pointed to twice") }
  @owners[id] = owner
  @pager.fetch(id)
}

fn Walk.visit_tables(edit self) {
  var owner: PageId = header_page, next = @pager.header().first_table
  while next is some(id) {
    :table(entry) = @follow(owner, id) else fail damaged(id, tables.not_table)
    @visit_value(id, entry.name)
    _ = @visit_node(id, entry.root, Bounds {}, 1)
    owner = id
    next = entry.next
  }
}

fn Walk.visit_value(edit self, holder: PageId, value: Value) {
  :long(first) = value else return
  var owner = holder, next: PageId? = first
  while next is some(id) {
    :overflow(piece) = @follow(owner, id) else fail damaged(id, values.not_overflow)
    owner = id
    next = piece.next
  }
}

// Returns the depth of the leaves below this node.
fn Walk.visit_node(edit self, owner: PageId, id: PageId, bounds: Bounds, depth: Int) -> Int {
  if depth > tree.max_height { fail damaged(id, tree.too_deep) }
  match @follow(owner, id) {
    :leaf(rows) => {
      check_order(id, rows.map(row => row.key), bounds)
      for row in rows { @visit_value(id, row.value) }
      depth
    }
    :branch(branch) => {
      check_order(id, branch.keys, bounds)
      var depths = List<Int>()
      for at, child in branch.children {
        low = if at > 0 { branch.keys[at - 1] } else { bounds.low }
        high: Int? = if at < branch.keys.size { branch.keys[at] } else { bounds.high }
        depths.push_unique(@visit_node(id, child, Bounds { low, high }, depth + 1))
      }

      [leaf_depth] = depths else fail damaged(id, "has leaves at different depths")
      leaf_depth
    }
    else => fail damaged(id, tree.not_node)
  }
}

fn check_order(id: PageId, keys: [Int], bounds: Bounds) {
  for at, key in keys {
    is_in_bounds = key >= bounds.low and not (bounds.high is some(high) and key >= high)
    if not is_in_bounds or (at > 0 and keys[at - 1] >= key) {
      fail damaged(id, "has the key {key} out of order")
    }
  }
}

fn compare_map(pager: Pager, owners: [PageId?]) {
  for map_page in 0..pager.space().page_count {
    if not layout.is_map_page(pager.page_size, map_page) { continue }
    :map(entries) = pager.fetch(map_page) else fail damaged(map_page, "should be part of the map")
    for at, recorded in entries {
      id = map_page + 1 + at
      real: PageId? = if id < owners.size { owners[id] } else { none }
      if recorded != real {
        fail damaged(id, "is pointed to by {describe(real)}, but the map says {describe(recorded)}")
      }
    }
  }
}

fn describe(owner: PageId?) -> Text {
  if owner is some(id) { "page {id}" } else { "no page" }
}

fn compare_space(pager: Pager, owners: [PageId?]) {
  var free_count = 0, fingerprints = fingerprint.of_none(pager.page_size)
  for id in 0..pager.space().page_count {
    if not layout.is_movable(pager.page_size, id) or owners[id] is not none { continue }
    if id < pager.space().search_from { fail damaged(id, "is free, but would never be found") }
    free_count += 1
    fingerprint.toggle(edit fingerprints, pager.page_size, id)
  }

  if free_count != pager.space().free_count {
    fail damaged(header_page, "counts {pager.space().free_count} free pages, and not {free_count}")
  }

  header = pager.header()
  if header.fingerprints != fingerprints and not fingerprint.are_missing(header) {
    fail damaged(header_page, "has the wrong fingerprints for the free pages")
  }
}
