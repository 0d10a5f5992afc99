import random
import system { FakeDisk }
import ./data_file
import ./helpers { root_of }
import ./pager { changing, reading }
import ./shapes { add_ragged_table }
import ./tables

with Fs, Disk, FileInfo, FileControl = FakeDisk.new()

test "left to itself, a sweep needs at most half of its allowance, and skips nothing" (seed: u64) {
  data_file.create("db", 128)
  var rng = random.new(seed)
  changing("db", (edit pager) => {
    add_ragged_table(edit pager, "t", rng.below(1200), edit rng)
    root = tables.named(pager, "t").root_to_change(edit pager)
    var sweep = Sweep(pager, "t".bytes, root)
    expect sweep.fences.size < max_stretches
    loop {
      next = packing.pack_page(edit pager, root, sweep.level, sweep.key, 120)
      if not sweep.advance(next) { break }
      expect 2 * sweep.visited_in_stretch <= sweep.allowance
      if next is :key(key) { expect sweep.key == key }
    }
  })
}

test "left to itself, so does a sweep that spreads" (seed: u64) {
  data_file.create("db", 128)
  var rng = random.new(seed)
  changing("db", (edit pager) => {
    // Full branches leave the allowance nothing to spare, and these rows take three leaves for one.
    tables.create(edit pager, "t")
    root = tables.named(pager, "t").root_to_change(edit pager)
    for key in 0..3 * rng.below(1200) {
      tree.put(edit pager, root, key, "x".repeat([25, 30, 35][key % 3]))
    }

    var packing_sweep = Sweep(pager, "t".bytes, root)
    while packing_sweep.advance(
      packing.pack_page(edit pager, root, packing_sweep.level, packing_sweep.key, 120)
    ) {}

    shapes.add_free_pages(edit pager, 3000)
    var sweep = Sweep(pager, "t".bytes, root).to_spread()
    while sweep.level == 0 {
      :done(next) =
        packing.spread_leaf(edit pager, root, sweep.key, 60) else panic("there are pages")
      if not sweep.advance(next) { break }
      expect 2 * sweep.visited_in_stretch <= sweep.allowance
      if next is :key(key) { expect sweep.key == key }
    }
  })
}

test "a sweep begins by reading only the top of a large table" {
  data_file.create("db", 128)
  var rng = random.new(1)
  changing("db", (edit pager) => add_ragged_table(edit pager, "t", 5000, edit rng))
  before = Disk.read_at.calls.size
  _ = reading("db", pager => Sweep(pager, "t".bytes, root_of(pager, "t")))
  expect Disk.read_at.calls.size - before < 2 * max_stretches
}
