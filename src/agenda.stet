// What a repack has left to do to its tables, as a queue of passes.
//
// A table is surveyed if the fill is below 100, then packed, and then spread if the plan says so.
// It has one place here at a time, and `Agenda.end_pass` says where it goes next. None of this
// names a page, so other commands may change anything between two steps.
import ./layout { PageId }
import ./node
import ./packing { Next, Outcome }
import ./pager { Pager }
import ./plan { Decision }
import ./survey { Estimate, Survey }
import ./sweep { Sweep }
import ./tables
import ./tree

pub type Agenda {
  passes: Deque<Pass>,
  surveyed: List<Surveyed> = [],                 // These tables are waiting for the plan.
  pub readonly unspread: Set<List<u8>> = Set(),  // These ended with too few pages to spread them.
}

// One trip through one table.
data Pass { sweep: Sweep, task: Task }

type Task =
  | survey(Survey)
  | pack(spreading: Decision)
  | spread  // Above the leaves, this packs.

data Surveyed { sweep: Sweep, estimate: Estimate }

pub fn Agenda.to_pack(sweeps: [Sweep]) -> Agenda {
  Agenda { passes: Deque.of(sweeps.map(sweep => Pass { sweep, task: :pack(:not_needed) })) }
}

pub fn Agenda.to_survey(sweeps: [Sweep], blank: Survey) -> Agenda {
  claim result.only_surveys()

  Agenda { passes: Deque.of(sweeps.map(sweep => Pass { sweep, task: :survey(blank) })) }
}

pub fn Agenda.is_empty(self) -> Bool { @passes.is_empty() }

pub spec fn Agenda.only_surveys(self) -> Bool { @passes.all(pass => pass.task is :survey(_)) }

spec fn has_changed_no_page() -> Bool {
  Pager.change never called and Pager.add never called and Pager.remove never called
}

// Queues the packing of the tables that have been surveyed. Returns how many of the file's pages
// to keep until the agenda is empty again.
pub fn Agenda.make_plan(edit self, pager: Pager) -> Int {
  surveyed = replace(edit @surveyed, [])
  planned = plan.of(surveyed.map(table => table.estimate), pager.page_size, pager.space())
  for at, table in surveyed {
    @passes.push_back(Pass { sweep: table.sweep, task: :pack(planned.trees[at].decision) })
  }

  if planned.trees.any(tree => tree.decision is :planned) { planned.kept } else { 0 }
}

// Surveys, packs or spreads the next pages. Returns how many pages that freed, which is negative
// if spreading took more.
pub fn Agenda.work(edit self, edit pager: Pager, share: Size, max_pages: Size) -> Int {
  proved require layout.is_share_for(pager.page_size, share)

  claim Pass.visit.calls.size <= max_pages
  claim survey_leaf.calls.size <= max_pages and packing.pack_page.calls.size <= max_pages
  claim pager.space().page_count == (old pager).space().page_count

  // Surveys lead to no other work until the plan is made, and change no page.
  claim if (old self).only_surveys() { @only_surveys() and has_changed_no_page() }

  free_before = pager.space().free_count
  roots = @roots_in_reach(edit pager, max_pages)
  for _ in 0..max_pages {
    invariant if (old self).only_surveys() { @only_surveys() and has_changed_no_page() }

    edit pass = @passes.first() else break
    outcome: Outcome = if roots.get(pass.sweep.table) is some(root) {
      pass.visit(edit pager, root, share)
    } else {
      :done(:nothing)  // The table has been dropped.
    }

    match outcome {
      :done(next) => if not pass.advance(next) { @end_pass(outcome) }
      :too_few_pages => if pass.sweep.detour_to_branches() is some(sweep) {
        @passes.push_front(Pass { sweep, task: :pack(:not_needed) })
      } else {
        @end_pass(outcome)  // Other commands have taken the pages.
      }
    }

    pager.make_room()
  }

  pager.space().free_count - free_before
}

// Each pass takes at least one of the step's pages, so it can't reach more tables than these.
fn Agenda.roots_in_reach(self, edit pager: Pager, max_pages: Size) -> Map<List<u8>, PageId> {
  names = List.filled_by(min(@passes.size, max_pages), at => @passes[at].sweep.table)
  found = tables.among(pager, Set.of(names))
  Map.of_pairs(found.map((name, table) => (copy name, table.root_to_change(edit pager))))
}

// Takes the first pass off the queue, and puts its table in its next place, if it has one.
fn Agenda.end_pass(edit self, outcome: Outcome) {
  claim if (old self).only_surveys() { @only_surveys() }

  Pass { sweep, task } = @passes.pop_front() else panic("a pass was under way")
  match (task, outcome) {
    (:survey(survey), _) =>
      @surveyed.push(Surveyed { sweep: sweep.restarted(), estimate: survey.estimate() })
    (:pack(:planned), _) => @passes.push_back(Pass { sweep: sweep.to_spread(), task: :spread })
    (:pack(:no_room), _) | (:spread, :too_few_pages) => { @unspread.add(sweep.table) }
    (:pack(:not_needed), _) | (:spread, :done(_)) => {}
  }
}

// A table may be dropped after its last pass, and then it isn't to be called unspread.
pub fn Agenda.forget_dropped(edit self, pager: Pager) {
  if not @unspread.is_empty() {
    @unspread = @unspread.intersection(Set.of(tables.names(pager)))
  }
}

// Does the task to the page that the sweep has come to.
fn Pass.visit(edit self, edit pager: Pager, root: PageId, share: Size) -> Outcome {
  proved require layout.is_share_for(pager.page_size, share)

  claim survey_leaf.calls.size <= 1 and packing.pack_page.calls.size <= 1
  claim pager.space().page_count == (old pager).space().page_count
  claim if old @task is :survey(_) {
    @task is :survey(_) and has_changed_no_page() and (fails or result is :done(_))
  }

  (level, key) = (@sweep.level, @sweep.key)
  match edit @task {
    :survey(survey) => :done(survey_leaf(edit pager, root, key, edit survey))
    :spread if level == 0 => packing.spread_leaf(edit pager, root, key, share)
    :spread | :pack(_) => :done(packing.pack_page(edit pager, root, level, key, share))
  }
}

// Returns false if the pass is over. A survey goes no higher than the leaves.
fn Pass.advance(edit self, next: Next) -> Bool {
  @sweep.advance(next) and (@sweep.level == 0 or @task is not :survey(_))
}

// Adds the leaf that has this key to the survey, with each branch whose first leaf it is.
fn survey_leaf(edit pager: Pager, root: PageId, key: Int, edit survey: Survey) -> Next {
  route = tree.route_to(edit pager, root, key)
  survey.add_leaf(pager.look(route.leaf, node.sizes))
  for edge in reverse route.edges {
    if edge.position > 0 { break }
    survey.add_branch()
  }

  if route.next_key is some(next) { :key(next) } else { :nothing }
}
