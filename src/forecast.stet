// Works out what a repack would do, by reading each of its pages once and keeping none.
import ./layout { FillPercent, PageId, header_page }
import ./node
import ./page { damaged }
import ./pager { Pager }
import ./plan
import ./survey { Estimate, Survey }
import ./tables
import ./tree
import ./values

pub data Forecast { tables: List<TableForecast>, bytes_returned: Int }

// The pages are those of the table's tree and its long values. It's unspread if too few pages are
// free for that, so that it would keep a leaf that's over its share.
pub data TableForecast { name: List<u8>, pages: Int, pages_when_packed: Int, is_unspread: Bool }

data MeasuredTable { name: List<u8>, tree: Estimate, value_pages: Int }

// Covers every table, or just the one that's named.
pub fn of(pager: Pager, only: Str?, fill: FillPercent) -> Forecast {
  space = pager.space()
  var measured = List<MeasuredTable>()
  var uncounted = layout.movable_pages_in(pager.page_size, space.page_count) - space.free_count
  for listing in tables.list(pager, only) {
    table = measure(pager, listing.name, listing.root_to_read(), fill, uncounted)
    uncounted -= table.tree.now + table.value_pages
    measured.push(table)
  }

  planned = plan.of(measured.map(table => table.tree), pager.page_size, space)
  Forecast {
    tables: List.filled_by(measured.size, at => TableForecast {
      name: measured[at].name,
      pages: measured[at].tree.now + measured[at].value_pages,
      pages_when_packed: planned.trees[at].pages + measured[at].value_pages,
      is_unspread: planned.trees[at].decision is :no_room,
    }),
    bytes_returned: pager.file_size() - planned.page_count * pager.page_size,
  }
}

// Only a damaged table has more than `max_pages`, and counting those might never end.
fn measure(
  pager: Pager,
  name: [u8],
  root: PageId,
  fill: FillPercent,
  max_pages: Int,
) -> MeasuredTable {
  var value_pages = 0, survey = Survey(pager.page_size, fill)
  var pending: List<(PageId, Int)> = [(root, 1)]
  while pending.pop() is some((id, depth)) {
    if depth > tree.max_height { fail damaged(id, tree.too_deep) }
    page = pager.fetch(id)
    match page {
      :leaf(rows) => {
        survey.add_leaf(node.sizes(page))
        for row in rows { value_pages += values.page_count(pager, row.value) }
      }
      :branch(branch) => {
        survey.add_branch()
        for child in reverse branch.children { pending.push((child, depth + 1)) }
      }
      else => fail damaged(id, tree.not_node)
    }

    if survey.pages + value_pages > max_pages {
      fail damaged(header_page, "counts fewer pages in use than the tables have")
    }
  }

  MeasuredTable { name, tree: survey.estimate(), value_pages }
}
