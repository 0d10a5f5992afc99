// Rows, stores and expected output that several of these files use.
import ../helpers { root_of }
import ../main { ebb, with_store }
import ../pager { reading }
import ../shapes

pub type StepPages = Int where 0 <= it <= 20

// Some of these values are short, and some take one page of their own or two.
pub fn sample_rows(first: Int, end: Int) -> Text {
  var lines = ""
  for key in first..end { lines.add("{key}\t{"{key % 10}".repeat(key % 4 * 45)}\n") }
  lines
}

// Runs a scene with rows 40 to 59 at the end of a file that's mostly holes.
pub fn with_holes(scene: fn()) {
  with_store(() => {
    _ = ebb("load pets", sample_rows(0, 60))
    _ = ebb("delete-range pets 0 39")
    scene()
  })
}

pub const nothing_repacked =
  "in all: freed 0 pages, moved 0 pages, returned 0 bytes, 0 free pages left\n"

pub fn not_spread(name: Str, fill: Int) -> Text {
  "ebb: {name}: too few free pages to spread it, so some leaves stay over {fill}%\n"
}

// Returns what a repack should have said of these tables, going by their leaves as they are now.
pub fn warnings_for(names: [Text], fill: Int) -> Text {
  reading("db", pager => {
    names
      .filter(name => shapes.has_leaf_over(fill, pager, root_of(pager, name)))
      .map(name => not_spread(name, fill))
      .join("")
  })
}
