// Works out what a repack would do, by reading each of its pages once and keeping none.
import ./layout { FillPercent, PageId, header_page }
import ./node
import ./page { damaged }
import ./pager { Pager }
import ./survey { Survey }
import ./tables
import ./tree
import ./values

pub data Forecast { tables: List<TableForecast>, bytes_returned: Int }

// The pages are those of the table's tree and its long values.
pub data TableForecast { name: List<u8>, pages: Int, pages_when_packed: Int }

// Covers every table, or just the one that's named.
pub fn of(pager: Pager, only: Str?, fill: FillPercent) -> Forecast {
  space = pager.space()
  in_use = layout.movable_pages_in(pager.page_size, space.page_count) - space.free_count
  var forecasts = List<TableForecast>(), uncounted = in_use
  for (name, root) in tables.roots(pager, only) {
    forecast = of_table(pager, name, root, fill, uncounted)
    uncounted -= forecast.pages
    forecasts.push(forecast)
  }

  kept = in_use - forecasts.sum(table => table.pages - table.pages_when_packed)
  size_after = layout.page_count_for(pager.page_size, kept) * pager.page_size
  Forecast { tables: forecasts, bytes_returned: pager.file_size() - size_after }
}

// Only a damaged table has more than `max_pages`, and counting those might never end.
fn of_table(
  pager: Pager,
  name: [u8],
  root: PageId,
  fill: FillPercent,
  max_pages: Int,
) -> TableForecast {
  var node_pages = 0, value_pages = 0, survey = Survey(pager.page_size, fill)
  var pending: List<(PageId, Int)> = [(root, 1)]
  while pending.pop() is some((id, depth)) {
    if depth > tree.max_height { fail damaged(id, tree.too_deep) }
    page = pager.fetch(id)
    match page {
      :leaf(rows) => {
        survey.add_leaf(node.sizes(page))
        for row in rows { value_pages += values.page_count(pager, row.value) }
      }
      :branch(branch) => for child in reverse branch.children { pending.push((child, depth + 1)) }
      else => fail damaged(id, tree.not_node)
    }

    node_pages += 1
    if node_pages + value_pages > max_pages {
      fail damaged(header_page, "counts fewer pages in use than the tables have")
    }
  }

  TableForecast {
    name,
    pages: node_pages + value_pages,
    pages_when_packed: survey.estimate().packed + value_pages,
  }
}
