// Decides which tables a repack has room to spread, since it may not make the file longer.
// The dry run and the repack both go by this.
import ./layout { PageSize }
import ./page { Space }
import ./survey { Estimate }

pub data Plan {
  trees: List<TreePlan>,  // One for each estimate.
  page_count: Int,        // The file's, at the end.
  kept: Int,              // How many of the file's pages to keep until the spreading is done.
}

pub data TreePlan { decision: Decision, pages: Int }
pub type Decision = not_needed | planned | no_room

// Every table is packed before any is spread. They then get the spare pages in this order.
pub fn of(estimates: [Estimate], page_size: PageSize, space: Space) -> Plan {
  // The trees are never promised more pages than they have now and the file has free.
  claim if estimates.all(is_sensible) {
    result.trees.sum(tree => tree.pages) <= estimates.sum(tree => tree.now) + space.free_count
  }

  movable = layout.movable_pages_in(page_size, space.page_count)
  var spare =
    space.free_count + estimates.sum(tree => tree.now) - estimates.sum(tree => tree.packed)
  var trees = List<TreePlan>(), headroom = 0
  for at, estimate in estimates {
    invariant spare >= 0 or not estimates.all(is_sensible)
    invariant trees.sum(tree => tree.pages) + spare + estimates[at..].sum(tree => tree.packed)
      == estimates.sum(tree => tree.now) + space.free_count

    tree = take_pages(estimate, edit spare)
    if tree.decision is :planned and estimate.spread is some(spread) {
      headroom = max(headroom, spread.ample - spread.pages)
    }

    trees.push(tree)
  }

  Plan {
    trees,
    page_count: layout.page_count_for(page_size, movable - spare),
    kept: layout.page_count_for(page_size, movable - spare + headroom),
  }
}

spec fn is_sensible(estimate: Estimate) -> Bool {
  estimate.packed <= estimate.now
    and if estimate.spread is some(spread) { spread.pages <= spread.needed } else { true }
}

fn take_pages(estimate: Estimate, edit spare: Int) -> TreePlan {
  claim result.pages - estimate.packed == old spare - spare
  claim (result.decision is :planned)
    == (estimate.spread is some(spread) and spread.needed <= estimate.packed + old spare)
  claim (result.decision is :not_needed) == (estimate.spread is none)

  spread = estimate.spread else return TreePlan { decision: :not_needed, pages: estimate.packed }
  if spread.needed - estimate.packed <= spare {
    spare -= spread.pages - estimate.packed
    TreePlan { decision: :planned, pages: spread.pages }
  } else {
    TreePlan { decision: :no_room, pages: estimate.packed }
  }
}
