import random
import system { FakeDisk }
import ./data_file
import ./pager { changing, reading }
import ./shapes { add_ragged_table }
import ./tables

with Fs, Disk, FileInfo, FileControl = FakeDisk.new()

test "left to itself, a sweep needs at most half of its allowance, and skips nothing" (seed: u64) {
  data_file.create("db", 128)
  var rng = random.new(seed)
  changing("db", (edit pager) => {
    add_ragged_table(edit pager, "t", rng.below(1200), edit rng)
    root = tables.root_to_change(edit pager, "t")
    var sweep = Sweep(pager, "t".bytes, root)
    expect sweep.fences.size < max_stretches
    loop {
      next = packing.pack_page(edit pager, root, sweep.level, sweep.key, 120)
      if not sweep.advance(next) { break }
      expect 2 * sweep.packed_in_stretch <= sweep.allowance
      if next is :key(key) { expect sweep.key == key }
    }
  })
}

test "a sweep begins by reading only the top of a large table" {
  data_file.create("db", 128)
  var rng = random.new(1)
  changing("db", (edit pager) => add_ragged_table(edit pager, "t", 5000, edit rng))
  before = Disk.read_at.calls.size
  _ = reading("db", pager => Sweep(pager, "t".bytes, tables.root_of(pager, "t")))
  expect Disk.read_at.calls.size - before < 2 * max_stretches
}
