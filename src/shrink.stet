// Gives disk space back, by moving the last pages into earlier holes and cutting the file.
import io
import tasks
import ./layout { PageId }
import ./pager { Pager, changing, default_cache_bytes }

// Shrinking has finished when `free_pages` is 0.
pub data Report { pages_moved: Int = 0, bytes_returned: Int = 0, free_pages: Size = 0 }

pub fn Report.followed_by(self, next: Report) -> Report {
  Report {
    pages_moved: @pages_moved + next.pages_moved,
    bytes_returned: @bytes_returned + next.bytes_returned,
    free_pages: next.free_pages,
  }
}

// Takes steps until no free page remains. Passes on the report of each, and returns their sum.
pub fn run(store: Path, max_moves: Size, pause: Duration, on_step: fn(Report)) -> Report {
  var total = Report {}
  loop {
    report = step(store, max_moves)
    on_step(report)
    total = total.followed_by(report)
    if report.free_pages == 0 { return total }
    let_others_run(store, pause)
  }
}

pub fn let_others_run(store: Path, pause: Duration) {
  if tasks.sleep(pause) is not :woke { fail io.error(store, :canceled) }
}

// Takes one step, which is one transaction. Free pages at the end are cut off without being moved,
// so they don't count toward the limit.
pub fn step(store: Path, max_moves: Size, cache_bytes: Size = default_cache_bytes) -> Report {
  // The limit and the report are those that the claims of `compact` are about.
  claim before compact(_, limit, kept) { limit == max_moves and kept == 0 }
  claim compact.calls.size <= 1
  claim if succeeds { last compact returned moves and result.pages_moved == moves }
  claim if succeeds {
    any compact(compacted, _, _) returned _ { result.free_pages == compacted.space().free_count }
  }

  var pages_moved = 0, free_pages: Size = 0
  bytes_returned = changing(store, cache_bytes, (edit pager) => {
    pages_moved = compact(edit pager, max_moves)
    free_pages = pager.space().free_count
  })

  Report { pages_moved, bytes_returned, free_pages }
}

// Returns how many pages it moved. It doesn't make the store shorter than `kept` pages.
pub fn compact(edit pager: Pager, max_moves: Size, kept: Int = 0) -> Size {
  claim Pager.move_to_lowest_hole.calls.size <= max_moves
  claim if succeeds { result == Pager.move_to_lowest_hole.calls.size }

  // It stops short of its limit only when no free page remains, or none but those that it's to
  // keep.
  claim if succeeds and result < max_moves {
    pager.space().free_count == 0 or 0 < pager.space().page_count <= kept
  }

  claim pager.space().page_count >= min((old pager).space().page_count, kept)

  // Each move makes the file shorter, so shrinking comes to an end.
  claim if succeeds {
    pager.space().page_count <= (old pager).space().page_count - result
  }

  var moves: Size = 0
  pager.drop_unused_end(kept)
  while moves < max_moves and pager.space().free_count > 0 {
    last: PageId = pager.space().page_count - 1
    if last < kept { break }
    pager.move_to_lowest_hole(last)
    moves += 1
    pager.drop_unused_end(kept)
    pager.make_room()
  }

  moves
}
