// Packs tables in steps, and gives back the pages that this frees.
//
// Below a fill of 100, it also spreads the leaves that are over their share, which takes pages. The
// file may not grow, so it surveys the tables first, and then spreads with what packing has freed.
import ./layout { FillPercent, PageId, PageSize }
import ./node
import ./packing { Next, Outcome }
import ./pager { Pager, changing, default_cache_bytes }
import ./plan
import ./shrink
import ./survey { Survey }
import ./sweep { Sweep }
import ./tables
import ./tree

// The store has another page size than when the repack began.
pub data StoreReplaced {}

pub data Report { pages_freed: Int, shrinking: shrink.Report }

pub fn Report.followed_by(self, next: Report) -> Report {
  Report {
    pages_freed: @pages_freed + next.pages_freed,
    shrinking: @shrinking.followed_by(next.shrinking),
  }
}

pub fn Report.is_empty(self) -> Bool {
  @pages_freed == 0 and @shrinking.pages_moved == 0 and @shrinking.bytes_returned == 0
}

// What a repack has left to do. None of it is saved, and it names no page, so other commands may
// change anything between two steps. Even the store may be replaced, if the page size is the same.
pub type Job {
  page_size: PageSize,
  share: Size,  // How many bytes of rows a leaf gets.
  sweeps: List<Sweep>,  // The next is last.
  to_survey: List<Sweep>,  // The same sweeps, until they've been over the leaves.
  surveys: List<Survey>,  // One for each of those, in the same order.
  kept: Int = 0,  // How many of the file's pages are kept for spreading.
  page_count_once_packed: Size? = none,  // After the last step, if that left nothing to pack.
  pub readonly unspread: Set<List<u8>> = Set(),  // The tables that too few pages were free for.
  pub readonly is_finished: Bool = false,
}
  claim layout.is_share_for(@page_size, @share)

// Begins a repack of every table, or of just the one that's named.
pub fn Job.new(pager: Pager, only: Str?, fill: FillPercent) -> Job {
  sweeps =
    tables.list(pager, only).reversed().map(table => Sweep(pager, table.name, table.root_to_read()))
  to_survey: List<Sweep> = if fill < 100 { sweeps } else { [] }
  surveys = to_survey.map(_ => Survey(pager.page_size, fill))
  share = layout.leaf_share(pager.page_size, fill)
  Job { page_size: pager.page_size, share, sweeps, to_survey, surveys }
}

// Takes one step, which is one transaction. If it fails, the job can't go on.
pub fn Job.step(
  edit self,
  store: Path,
  max_pages: Size,
  cache_bytes: Size = default_cache_bytes,
) -> Report {
  claim before Job.survey_step(_, _, limit, _) { limit == max_pages }
  claim before Job.packing_step(_, _, limit, _) { limit == max_pages }
  claim Job.survey_step.calls.size + Job.packing_step.calls.size == 1
  claim if succeeds {
    last Job.survey_step returned result or last Job.packing_step returned result
  }

  claim if @is_finished != old @is_finished { Job.packing_step called }

  if @to_survey.is_empty() {
    @packing_step(store, max_pages, cache_bytes)
  } else {
    @survey_step(store, max_pages, cache_bytes)
  }
}

fn Job.check_page_size(self, pager: Pager) {
  if pager.page_size != @page_size { fail StoreReplaced {} }
}

// This changes no page. But like any change, it finishes a cut that was killed.
fn Job.survey_step(edit self, store: Path, max_pages: Size, cache_bytes: Size) -> Report {
  claim survey_leaf.calls.size <= max_pages
  claim before survey_leaf(surveyed, _, _, _) { surveyed.page_size == old @page_size }
  claim Pager.change never called and Pager.add never called and Pager.remove never called

  var free_pages: Size = 0
  bytes_returned = changing(store, cache_bytes, (edit pager) => {
    @check_page_size(pager)
    roots = roots_for(edit pager, @to_survey, max_pages)
    for _ in 0..max_pages {
      at = @to_survey.size - 1
      edit sweep = @to_survey.last() else break
      next: Next = if roots.get(sweep.table) is some(root) {
        survey_leaf(edit pager, root, sweep.key, edit @surveys[at])
      } else {
        :nothing  // The table has been dropped.
      }

      if not sweep.advance(next) or sweep.level > 0 { _ = @to_survey.pop() }
      pager.make_room()
    }

    if @to_survey.is_empty() { @plan_spreading(pager) }
    free_pages = pager.space().free_count
  })

  Report { pages_freed: 0, shrinking: shrink.Report { pages_moved: 0, bytes_returned, free_pages } }
}

// Adds the leaf that has this key to the survey, with each branch whose first leaf it is.
fn survey_leaf(edit pager: Pager, root: PageId, key: Int, edit survey: Survey) -> Next {
  route = tree.route_to(edit pager, root, key)
  survey.add_leaf(pager.look(route.leaf, node.sizes))
  for edge in reverse route.edges {
    if edge.position > 0 { break }
    survey.add_branch()
  }

  if route.next_key is some(next) { :key(next) } else { :nothing }
}

fn Job.plan_spreading(edit self, pager: Pager) {
  estimates = replace(edit @surveys, []).reversed().map(survey => survey.estimate())
  planned = plan.of(estimates, pager.page_size, pager.space())
  var spreads = List<Sweep>()
  for at, tree_plan in planned.trees.reversed() {
    match tree_plan.decision {
      :not_needed => {}
      :planned => spreads.push(@sweeps[at].to_spread())
      :no_room => { @unspread.add(@sweeps[at].table) }
    }
  }

  if not spreads.is_empty() { @kept = planned.kept }
  @sweeps = spreads + @sweeps
}

fn Job.packing_step(edit self, store: Path, max_pages: Size, cache_bytes: Size) -> Report {
  // The limit and the report are those that the claims of `pack` and `compact` are about.
  claim before pack(_, _, _, _, limit) { limit == max_pages }
  claim before shrink.compact(_, limit, _) { limit == max_pages }
  claim pack.calls.size <= 1 and shrink.compact.calls.size <= 1
  claim if succeeds { last pack returned freed and result.pages_freed == freed }
  claim if succeeds {
    last shrink.compact returned moves and result.shrinking.pages_moved == moves
  }

  // It only finishes with free pages left if the file is no shorter than after the step before.
  claim if succeeds and @is_finished and not old @is_finished {
    @sweeps.is_empty() and any shrink.compact(compacted, _, _) returned _ {
      result.shrinking.free_pages == compacted.space().free_count
        and (compacted.space().free_count == 0
          or (old @page_count_once_packed is some(count) and compacted.space().page_count >= count))
    }
  }

  var pages_freed = 0, pages_moved = 0, free_pages: Size = 0, page_count: Size = 0
  bytes_returned = changing(store, cache_bytes, (edit pager) => {
    @check_page_size(pager)
    pages_freed = pack(edit pager, edit @sweeps, edit @unspread, @share, max_pages)
    pages_moved = shrink.compact(edit pager, max_pages, if @sweeps.is_empty() { 0 } else { @kept })
    free_pages = pager.space().free_count
    page_count = pager.space().page_count
    if @sweeps.is_empty() { forget_dropped(pager, edit @unspread) }
  })

  // Left to itself, each step now makes the file shorter. But other commands may go on filling
  // pages and freeing them faster than they're moved.
  if @sweeps.is_empty() {
    is_outpaced = @page_count_once_packed is some(last_count) and page_count >= last_count
    @is_finished = free_pages == 0 or is_outpaced
    @page_count_once_packed = page_count
  }

  Report { pages_freed, shrinking: shrink.Report { pages_moved, bytes_returned, free_pages } }
}

fn forget_dropped(pager: Pager, edit names: Set<List<u8>>) {
  if not names.is_empty() { names = names.intersection(Set.of(tables.names(pager))) }
}

// Returns how many pages it freed, which is negative if spreading took more.
fn pack(
  edit pager: Pager,
  edit sweeps: List<Sweep>,
  edit unspread: Set<List<u8>>,
  share: Size,
  max_pages: Size,
) -> Int {
  proved require layout.is_share_for(pager.page_size, share)

  claim packing.pack_page.calls.size <= max_pages and visit.calls.size <= max_pages
  claim pager.space().page_count == (old pager).space().page_count

  free_before = pager.space().free_count
  roots = roots_for(edit pager, sweeps, max_pages)
  for _ in 0..max_pages {
    edit sweep = sweeps.last() else break
    outcome: Outcome = if roots.get(sweep.table) is some(root) {
      visit(edit pager, root, sweep, share)
    } else {
      :done(:nothing)  // The table has been dropped.
    }

    if outcome is :done(next) {
      if not sweep.advance(next) { _ = sweeps.pop() }
    } else if sweep.detour_to_branches() is some(branches) {
      sweeps.push(branches)
    } else {
      unspread.add(sweep.table)  // Other commands have taken the pages.
      _ = sweeps.pop()
    }

    pager.make_room()
  }

  pager.space().free_count - free_before
}

// Packs or spreads the page that the sweep has come to.
fn visit(edit pager: Pager, root: PageId, sweep: Sweep, share: Size) -> Outcome {
  proved require layout.is_share_for(pager.page_size, share)

  claim packing.pack_page.calls.size <= 1
  claim pager.space().page_count == (old pager).space().page_count

  if sweep.task is :spread and sweep.level == 0 {
    packing.spread_leaf(edit pager, root, sweep.key, share)
  } else {
    :done(packing.pack_page(edit pager, root, sweep.level, sweep.key, share))
  }
}

// Each table takes at least one of the step's pages, so it can't reach more than these.
fn roots_for(edit pager: Pager, sweeps: [Sweep], max_pages: Size) -> Map<List<u8>, PageId> {
  found = tables.among(pager, Set.of(sweeps.last_items(max_pages).map(sweep => sweep.table)))
  Map.of_pairs(found.map((name, table) => (copy name, table.root_to_change(edit pager))))
}
