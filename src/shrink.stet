// Gives disk space back, by moving the last pages into earlier holes and cutting the file.
import ./pager { Pager, changing, default_cache_bytes }

// Shrinking has finished when `free_pages` is 0.
pub data Report { pages_moved: Int, bytes_returned: Int, free_pages: Size }

pub fn Report.followed_by(self, next: Report) -> Report {
  Report {
    pages_moved: @pages_moved + next.pages_moved,
    bytes_returned: @bytes_returned + next.bytes_returned,
    free_pages: next.free_pages,
  }
}

// Takes one step, which is one transaction. Free pages at the end are cut off without being moved,
// so they don't count toward the limit.
pub fn step(store: Path, max_moves: Size, cache_bytes: Size = default_cache_bytes) -> Report {
  // The limit and the report are those that the claims of `compact` are about.
  claim before compact(_, limit) { limit == max_moves }
  claim compact.calls.size <= 1
  claim if succeeds { last compact returned moves and result.pages_moved == moves }
  claim if succeeds {
    any compact(compacted, _) returned _ { result.free_pages == compacted.space().free_count }
  }

  var pages_moved = 0, free_pages: Size = 0
  bytes_returned = changing(store, cache_bytes, (edit pager) => {
    pages_moved = compact(edit pager, max_moves)
    free_pages = pager.space().free_count
  })

  Report { pages_moved, bytes_returned, free_pages }
}

// Returns how many pages it moved.
pub fn compact(edit pager: Pager, max_moves: Size) -> Size {
  claim Pager.move_to_lowest_hole.calls.size <= max_moves
  claim if succeeds { result == Pager.move_to_lowest_hole.calls.size }

  // It stops short of its limit only when no free page remains.
  claim if succeeds { result == max_moves or pager.space().free_count == 0 }

  // Each move makes the file shorter, so shrinking comes to an end.
  claim if succeeds {
    pager.space().page_count <= (old pager).space().page_count - result
  }

  var moves: Size = 0
  pager.drop_unused_end()
  while moves < max_moves and pager.space().free_count > 0 {
    invariant pager.space().page_count <= (old pager).space().page_count - moves

    pager.move_to_lowest_hole(pager.space().page_count - 1)
    moves += 1
    pager.drop_unused_end()
    pager.make_room()
  }

  moves
}
