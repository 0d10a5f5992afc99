// Packs tables in steps, and gives back the pages that this frees.
import ./layout { FillPercent }
import ./packing
import ./pager { Pager, changing, default_cache_bytes }
import ./shrink
import ./sweep { Sweep }
import ./tables

pub data Report { pages_freed: Int, shrinking: shrink.Report }

pub fn Report.followed_by(self, next: Report) -> Report {
  Report {
    pages_freed: @pages_freed + next.pages_freed,
    shrinking: @shrinking.followed_by(next.shrinking),
  }
}

pub fn Report.is_empty(self) -> Bool {
  @pages_freed == 0 and @shrinking.pages_moved == 0 and @shrinking.bytes_returned == 0
}

// What a repack has left to do. None of it is saved, and it names no page, so other commands may
// change anything between two steps.
pub type Job {
  share: Size,                           // How many bytes of rows a leaf gets.
  sweeps: List<Sweep>,                   // The next is last.
  page_count_once_packed: Size? = none,  // After the last step, if that left nothing to pack.
  pub readonly is_finished: Bool = false,
}

// Begins a repack of every table, or of just the one that's named.
pub fn Job.new(pager: Pager, only: Str?, fill: FillPercent) -> Job {
  Job {
    share: layout.leaf_share(pager.page_size, fill),
    sweeps: tables.roots(pager, only).reversed().map(((name, root)) => Sweep(pager, name, root)),
  }
}

// Takes one step, which is one transaction. If it fails, the job can't go on.
pub fn Job.step(
  edit self,
  store: Path,
  max_pages: Size,
  cache_bytes: Size = default_cache_bytes,
) -> Report {
  // The limit and the report are those that the claims of `pack` and `compact` are about.
  claim before pack(_, _, _, limit) { limit == max_pages }
  claim before shrink.compact(_, limit, _) { limit == max_pages }
  claim pack.calls.size <= 1 and shrink.compact.calls.size <= 1
  claim if succeeds { last pack returned freed and result.pages_freed == freed }
  claim if succeeds {
    last shrink.compact returned moves and result.shrinking.pages_moved == moves
  }

  // It only finishes with free pages left if the file is no shorter than after the step before.
  claim if succeeds and @is_finished and not old @is_finished {
    @sweeps.is_empty() and any shrink.compact(compacted, _, _) returned _ {
      result.shrinking.free_pages == compacted.space().free_count
        and (compacted.space().free_count == 0
          or (old @page_count_once_packed is some(count) and compacted.space().page_count >= count))
    }
  }

  var pages_freed = 0, pages_moved = 0, free_pages: Size = 0, page_count: Size = 0
  bytes_returned = changing(store, cache_bytes, (edit pager) => {
    pages_freed = pack(edit pager, edit @sweeps, @share, max_pages)
    pages_moved = shrink.compact(edit pager, max_pages)
    free_pages = pager.space().free_count
    page_count = pager.space().page_count
  })

  // Left to itself, each step now makes the file shorter. But other commands may go on filling
  // pages and freeing them faster than they're moved.
  if @sweeps.is_empty() {
    is_outpaced = @page_count_once_packed is some(last_count) and page_count >= last_count
    @is_finished = free_pages == 0 or is_outpaced
    @page_count_once_packed = page_count
  }

  Report { pages_freed, shrinking: shrink.Report { pages_moved, bytes_returned, free_pages } }
}

// Returns how many pages it freed.
fn pack(edit pager: Pager, edit sweeps: List<Sweep>, share: Size, max_pages: Size) -> Int {
  claim packing.pack_page.calls.size <= max_pages
  claim pager.space().page_count == (old pager).space().page_count

  free_before = pager.space().free_count

  // Each table takes at least one of the step's pages, so it can't reach more than these.
  names = Set.of(sweeps.last_items(max_pages).map(sweep => sweep.table))
  roots = tables.roots_to_change(edit pager, names)
  for _ in 0..max_pages {
    edit sweep = sweeps.last() else break
    next: packing.Next = if roots.get(sweep.table) is some(root) {
      packing.pack_page(edit pager, root, sweep.level, sweep.key, share)
    } else {
      :nothing  // The table has been dropped.
    }

    if not sweep.advance(next) { _ = sweeps.pop() }
    pager.make_room()
  }

  pager.space().free_count - free_before
}
