// Keeps a repack's place in one table. It goes along each level in turn, from the leaves up.
//
// Rows may arrive ahead of it faster than it packs, and anywhere among the keys. So it divides the
// keys into stretches as it begins, and leaves a stretch that proves far longer than it was then.
import ./layout { PageId }
import ./packing { Next }
import ./page { damaged }
import ./page_format { max_children }
import ./pager { Pager }
import ./tree

// With more, fewer old rows are skipped along with the new, but a repack reads more as it begins.
const max_stretches = 64

pub type Sweep {
  pub readonly table: List<u8>,
  fences: List<Int>,  // The key at which each stretch but the last ends.
  allowance: Int,     // How many pages of a level it may visit in one stretch.
  pub readonly level: Size = 0,
  pub readonly key: Int = Int.min_value(),
  stretch: Size = 0,
  visited_in_stretch: Int = 0,
  has_detoured: Bool = false,  // Whether the branches have been packed for the sake of this leaf.
}

// A node, and the lowest key of its range.
data Subtree { low: Int, id: PageId }

pub fn Sweep.new(pager: Pager, take table: List<u8>, root: PageId) -> Sweep {
  var subtrees: List<Subtree> = [Subtree { low: Int.min_value(), id: root }]
  while subtrees.size < max_stretches and pager.fetch(subtrees[0].id) is :branch(_) {
    subtrees = subtrees.flat_map(subtree => children_of(pager, subtree))
  }

  // If nothing else changes the table, each key that a level's packing comes to is in a later leaf,
  // of those that are there now. So half of this allowance is always enough.
  per_stretch = subtrees.size.ceil_div(max_stretches)
  Sweep {
    table,
    fences: subtrees[per_stretch..].chunks(per_stretch).map(stretch => stretch[0].low),
    allowance: 2 * per_stretch * most_leaves_at_height_of(pager, subtrees[0].id),
  }
}

// Starts again from the first leaf, with the stretches that the table had as the repack began.
pub fn Sweep.restarted(self) -> Sweep {
  Sweep { table: @table, fences: @fences, allowance: @allowance }
}

// Spreading comes to at most four keys for each leaf that packing began with: one where a packed
// leaf begins, and three where the rows pass a share, which is at least half of the room.
pub fn Sweep.to_spread(self) -> Sweep { Sweep { ..@restarted(), allowance: 4 * @allowance } }

// Splitting leaves splits branches too, and packing those gives pages back. So if spreading runs
// short, this returns a sweep of the branches to go first, unless that's been tried at this leaf.
pub fn Sweep.detour_to_branches(edit self) -> Sweep? {
  claim (result is none) == old @has_detoured
  claim identical(self, Sweep { ..old self, has_detoured: true })

  if replace(edit @has_detoured, true) { return none }
  Sweep { ..@restarted(), level: 1 }
}

fn children_of(pager: Pager, parent: Subtree) -> List<Subtree> {
  :branch(branch) = pager.fetch(parent.id) else fail damaged(parent.id, tree.not_like_neighbor)
  List.filled_by(branch.children.size, at => {
    Subtree { low: if at == 0 { parent.low } else { branch.keys[at - 1] }, id: branch.children[at] }
  })
}

// Returns the most leaves that this node, or any other on its level, can have.
fn most_leaves_at_height_of(pager: Pager, top: PageId) -> Int {
  var leaves = 1, id = top
  for _ in 0..tree.max_height {
    :branch(branch) = pager.fetch(id) else return leaves
    leaves = min(leaves * max_children(pager.page_size), pager.space().page_count)
    id = branch.children[0]
  }

  fail damaged(id, tree.too_deep)
}

// Goes on from a page that has been surveyed, packed or spread. Returns false if the table is
// finished.
pub fn Sweep.advance(edit self, next: Next) -> Bool {
  // Whatever the table has become, the sweep gets on, and a level has only so many places.
  claim if result { @is_past(old self) }
  claim @fences == old @fences and @allowance == old @allowance
  claim if old @stretch <= @fences.size { @stretch <= @fences.size }
  claim if result { @visited_in_stretch <= max(@allowance, 0) }

  // It skips nothing until its allowance has run out.
  claim if next is :key(key) and 0 <= old @visited_in_stretch < @allowance {
    result and @key == key and @level == old @level
  }

  @has_detoured = false
  match next {
    :key(key) => {
      @move_to(key)
      @visited_in_stretch += 1
      if @visited_in_stretch > @allowance {
        if @fences.get(@stretch) is some(end) { @move_to(end) } else { @climb() }
      }
    }
    :level_above => @climb()
    :nothing => return false
  }

  true
}

spec fn Sweep.is_past(self, earlier: Sweep) -> Bool {
  (@level, @stretch, @visited_in_stretch)
    > (earlier.level, earlier.stretch, earlier.visited_in_stretch)
}

fn Sweep.move_to(edit self, key: Int) {
  claim if @fences.get(old @stretch) is some(end) and key >= end { @visited_in_stretch == 0 }

  @key = key
  while @fences.get(@stretch) is some(end) and key >= end {
    @stretch += 1
    @visited_in_stretch = 0
  }
}

fn Sweep.climb(edit self) {
  @level += 1
  @key = Int.min_value()
  @stretch = 0
  @visited_in_stretch = 0
}
