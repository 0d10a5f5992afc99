import random
import system { FakeDisk }
import ./data_file
import ./layout { PageId }
import ./node
import ./packing { Next, Outcome }
import ./pager { Pager, changing }
import ./shapes { add_ragged_table, rows_of, rows_per_leaf, rows_per_leaf_at }
import ./tables

with Fs, Disk, FileInfo, FileControl = FakeDisk.new()

// Each row takes 20 bytes, so a leaf has room for six.
fn estimate_of(row_counts: [Size], fill: FillPercent) -> Estimate {
  var survey = Survey(128, fill)
  for count in row_counts { survey.add_leaf(List.filled(count, 20)) }
  survey.estimate()
}

test "there's nothing to spread if no leaf stays over its share" {
  expect estimate_of([0], 50) == Estimate { now: 1, packed: 1, spread: none }
  expect estimate_of([6, 3, 3], 100) == Estimate { now: 3, packed: 3, spread: none }
  expect estimate_of([0, 1, 5, 0, 3], 50) == Estimate { now: 5, packed: 4, spread: none }
}

fn pages_of(estimate: Estimate) -> (Int, Int, Int)? {
  estimate.spread.map(spread => (estimate.packed, spread.needed, spread.pages))
}

test "spreading may need a page that it doesn't end in" {
  expect pages_of(estimate_of([6], 50)) == (1, 3, 3)
  expect pages_of(estimate_of([6, 6], 50)) == (3, 5, 5)
  expect pages_of(estimate_of([6, 5, 2], 84)) == (4, 4, 4)
  expect pages_of(estimate_of([6, 6, 2], 84)) == (4, 5, 4)
}

fn Survey.add_leaves_of(edit self, pager: Pager, id: PageId) {
  page = pager.fetch(id)
  :branch(branch) = page else return @add_leaf(node.sizes(page))
  for child in branch.children { @add_leaves_of(pager, child) }
}

test "a survey foresees the leaves that packing and spreading really have" (seed: u64) {
  data_file.create("db", 128)
  var rng = random.new(seed)
  changing("db", (edit pager) => {
    add_ragged_table(edit pager, "t", rng.below(30), edit rng)
    shapes.add_free_pages(edit pager, 100)
    root = tables.named(pager, "t").root_to_change(edit pager)
    (rows, fill) = (rows_of(pager, root), 50 + rng.below(51))
    var survey = Survey(128, fill)
    survey.add_leaves_of(pager, root)

    var next: Next = :key(Int.min_value())
    while next is :key(key) {
      next = packing.pack_page(edit pager, root, 0, key, survey.share)
    }

    packed = rows_per_leaf(pager, root)

    var most_leaves = packed.size
    var outcome: Outcome = :done(:key(Int.min_value()))
    while outcome is :done(:key(key)) {
      outcome = packing.spread_leaf(edit pager, root, key, survey.share)
      most_leaves = max(most_leaves, rows_per_leaf(pager, root).size)
    }

    estimate = survey.estimate()
    expect estimate.packed == tree_pages(packed.size, 128)
    expect (estimate.spread is none) == (packed == rows_per_leaf_at(fill, rows))
    spread = estimate.spread else return
    expect spread.pages == tree_pages(rows_per_leaf_at(fill, rows).size, 128)
    expect spread.needed
      == if most_leaves > packed.size { pages_to_split(most_leaves - 1, 128) } else { spread.pages }
    expect estimate.packed <= spread.pages <= spread.needed <= spread.ample
  })
}
