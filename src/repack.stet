// Packs tables in steps, and gives back the pages that this frees.
//
// Below a fill of 100, it also spreads the leaves that are over their share, which takes pages. The
// file may not grow, so it surveys the tables first, and then spreads with what packing has freed.
import ./agenda { Agenda }
import ./layout { FillPercent, PageSize }
import ./pager { Pager, changing, default_cache_bytes }
import ./shrink
import ./survey { Survey }
import ./sweep { Sweep }
import ./tables

// The store has another page size than when the repack began.
pub data StoreReplaced {}

pub data Report { pages_freed: Int = 0, shrinking: shrink.Report = shrink.Report {} }

fn Report.followed_by(self, next: Report) -> Report {
  Report {
    pages_freed: @pages_freed + next.pages_freed,
    shrinking: @shrinking.followed_by(next.shrinking),
  }
}

pub fn Report.is_empty(self) -> Bool {
  @pages_freed == 0 and @shrinking.pages_moved == 0 and @shrinking.bytes_returned == 0
}

// A repack goes through these in order. At a fill of 100 it has nothing to survey.
type Phase =
  | surveying
  | packing(kept: Int)  // It also spreads, and keeps this many of the file's pages for that.
  | shrinking(page_count: Size)  // The file had this many pages after the last step.
  | finished

// A repack that's under way. None of it is saved, and it names no page, so other commands may
// change anything between two steps. Even the store may be replaced, if the page size is the same.
pub type Job {
  page_size: PageSize,
  share: Size,  // How many bytes of rows a leaf gets.
  phase: Phase,
  agenda: Agenda,
}
  claim layout.is_share_for(@page_size, @share)
  claim if @phase is :surveying { @agenda.only_surveys() }

// Begins a repack of every table, or of just the one that's named.
pub fn Job.new(pager: Pager, only: Str?, fill: FillPercent) -> Job {
  sweeps = tables.list(pager, only).map(table => Sweep(pager, table.name, table.root_to_read()))
  (phase, agenda) = if fill < 100 and not sweeps.is_empty() {
    (Phase.surveying, Agenda.to_survey(sweeps, Survey(pager.page_size, fill)))
  } else {
    (Phase.packing(0), Agenda.to_pack(sweeps))
  }

  Job { page_size: pager.page_size, share: layout.leaf_share(pager.page_size, fill), phase, agenda }
}

fn Job.is_finished(self) -> Bool { @phase is :finished }

// Once it's finished, these are the tables that too few pages were free to spread, in order.
pub fn Job.unspread(self) -> List<List<u8>> { @agenda.unspread.keys().sorted() }

// Takes steps until it's finished. Passes on the report of each, and returns their sum.
pub fn Job.run(
  edit self,
  store: Path,
  max_pages: Size,
  pause: Duration,
  on_step: fn(Report),
) -> Report {
  var total = Report {}
  loop {
    report = @step(store, max_pages)
    on_step(report)
    total = total.followed_by(report)
    if @is_finished() { return total }
    shrink.let_others_run(store, pause)
  }
}

// Takes one step, which is one transaction. If it fails, the job can't go on.
fn Job.step(
  edit self,
  store: Path,
  max_pages: Size,
  cache_bytes: Size = default_cache_bytes,
) -> Report {
  claim before Job.survey_step(_, _, limit, _) { limit == max_pages }
  claim before Job.packing_step(_, _, limit, _) { limit == max_pages }
  claim Job.survey_step.calls.size + Job.packing_step.calls.size == 1
  claim if succeeds {
    last Job.survey_step returned result or last Job.packing_step returned result
  }

  claim before agenda.survey_leaf(surveyed, _, _, _) { surveyed.page_size == old @page_size }
  claim if @is_finished() != (old self).is_finished() { Job.packing_step called }

  if @phase is :surveying {
    @survey_step(store, max_pages, cache_bytes)
  } else {
    @packing_step(store, max_pages, cache_bytes)
  }
}

fn Job.check_page_size(self, pager: Pager) {
  if pager.page_size != @page_size { fail StoreReplaced {} }
}

// This changes no page. But like any change, it finishes a cut that was killed.
fn Job.survey_step(edit self, store: Path, max_pages: Size, cache_bytes: Size) -> Report {
  proved require @phase is :surveying

  claim agenda.survey_leaf.calls.size <= max_pages
  claim Pager.change never called and Pager.add never called and Pager.remove never called

  var free_pages: Size = 0
  bytes_returned = changing(store, cache_bytes, (edit pager) => {
    @check_page_size(pager)
    _ = @agenda.work(edit pager, @share, max_pages)
    if @agenda.is_empty() { @phase = :packing(@agenda.make_plan(pager)) }
    free_pages = pager.space().free_count
  })

  Report { shrinking: shrink.Report { bytes_returned, free_pages } }
}

// Packs or spreads pages, if any are left, and then shrinks.
fn Job.packing_step(edit self, store: Path, max_pages: Size, cache_bytes: Size) -> Report {
  proved require @phase is not :surveying

  // The limit and the report are those that the claims of `work` and `compact` are about.
  claim before Agenda.work(_, _, _, limit) { limit == max_pages }
  claim before shrink.compact(_, limit, _) { limit == max_pages }
  claim Agenda.work.calls.size <= 1 and shrink.compact.calls.size <= 1
  claim if succeeds {
    last Agenda.work returned freed and result.pages_freed == freed
  }

  claim if succeeds {
    last shrink.compact returned moves and result.shrinking.pages_moved == moves
  }

  // It only finishes with free pages left if the file is no shorter than after the step before.
  claim if succeeds and @phase is :finished and old @phase is not :finished {
    @agenda.is_empty() and any shrink.compact(compacted, _, _) returned _ {
      result.shrinking.free_pages == compacted.space().free_count
        and (compacted.space().free_count == 0
          or (old @phase is :shrinking(count) and compacted.space().page_count >= count))
    }
  }

  var pages_freed = 0, pages_moved = 0, free_pages: Size = 0, page_count: Size = 0
  bytes_returned = changing(store, cache_bytes, (edit pager) => {
    @check_page_size(pager)
    pages_freed = @agenda.work(edit pager, @share, max_pages)
    pages_moved = shrink.compact(edit pager, max_pages, @pages_to_keep())
    free_pages = pager.space().free_count
    page_count = pager.space().page_count
    if @agenda.is_empty() { @agenda.forget_dropped(pager) }
  })

  if @agenda.is_empty() { @phase = @phase.after_shrinking_to(page_count, free_pages) }
  Report { pages_freed, shrinking: shrink.Report { pages_moved, bytes_returned, free_pages } }
}

fn Job.pages_to_keep(self) -> Int {
  if @phase is :packing(kept) and not @agenda.is_empty() { kept } else { 0 }
}

// Left to itself, each step makes the file shorter once nothing is left to pack. But other commands
// may go on filling pages and freeing them faster than they're moved.
fn Phase.after_shrinking_to(self, page_count: Size, free_pages: Size) -> Phase {
  is_outpaced = self is :shrinking(last_count) and page_count >= last_count
  if free_pages == 0 or is_outpaced { :finished } else { :shrinking(page_count) }
}
