import system { FakeDisk }
import ./data_file
import ./helpers { root_of }
import ./pager { changing, reading }

with Fs, Disk, FileInfo, FileControl = FakeDisk.new()

// The second is too long for its table's page.
const sample_names: List<Text> = ["ants", "bees".repeat(50), "cats"]

// Each table has its own name as row 1.
fn create_samples() {
  data_file.create("db", 128)
  changing(
    "db",
    (edit pager) => for name in sample_names {
      create(edit pager, name)
      tree.put(edit pager, root_of(pager, name), 1, name)
    },
  )
}

test "dropping any one table leaves the others, even if the cache is emptied on the way" {
  create_samples()
  dropped = sample_names[each(0..3)]
  changing("db", cache_bytes: each(0, 1 << 20), (edit pager) => drop(edit pager, dropped))
  reading("db", pager => {
    kept = sample_names.filter(name => name != dropped)
    expect names(pager) == kept.map(name => copy name.bytes)
    for name in kept {
      expect tree.get(pager, root_of(pager, name), 1) == copy name.bytes
    }

    expect root_of(pager, dropped) fails TableError.missing(_)
  })
}

test "a name is taken until its table is dropped" {
  create_samples()
  changing("db", (edit pager) => {
    expect create(edit pager, "ants") fails TableError.exists("ants")
    drop(edit pager, "ants")
    create(edit pager, "ants")
    expect tree.get(pager, root_of(pager, "ants"), 1) is none
  })
}
