// What each command does, from its arguments to its output.
import io
import streams
import system
import ./audit
import ./data_file
import ./forecast
import ./layout { FillPercent }
import ./options { Init, Repack, Scan, Shrink }
import ./output
import ./pager { changing, reading }
import ./repack
import ./row_text { TextRow }
import ./shrink
import ./spool
import ./tables
import ./tree { KeyRange }
import ./wording

pub data NoSuchRow { key: Int }

pub fn init(store: Path, options: Init) { data_file.create(store, options.page_size) }

pub fn create(store: Path, name: Str) {
  changing(store, (edit pager) => tables.create(edit pager, name))
}

pub fn drop(store: Path, name: Str) {
  changing(store, (edit pager) => tables.drop(edit pager, name))
}

pub fn list_tables(store: Path) {
  for name in reading(store, tables.names) { output.print_data(wording.table_name(name)) }
}

pub fn put(store: Path, name: Str, key: Int, value: Str) {
  bytes = system.raw_name_bytes(value)
  changing(store, (edit pager) => {
    root = tables.named(pager, name).root_to_change(edit pager)
    tree.put(edit pager, root, key, bytes)
  })
}

pub fn get(store: Path, name: Str, key: Int) {
  found = reading(store, pager => tree.get(pager, tables.named(pager, name).root_to_read(), key))
  output.print_data(found else fail NoSuchRow { key })
}

pub fn load(store: Path, name: Str) {
  // The input is read before the store is locked. Otherwise a slow source would keep everyone
  // waiting, and a scan of this same store couldn't be the source at all.
  var rows = List<TextRow>(), lines = streams.LineReader.new_fail_fast(system.no_limit)
  while lines.next(io.read_stdin_chunk) {
    rows.push(row_text.parse_line(lines.line_with_ending(), lines.number))
  }

  // In this order, each leaf is written once. The sort is stable, so a key's last line wins.
  rows.sort_by_int(row => row.key)
  changing(store, (edit pager) => {
    root = tables.named(pager, name).root_to_change(edit pager)
    for row in rows { tree.put(edit pager, root, row.key, row.value) }
  })

  output.report(wording.loaded(rows.size))
}

pub fn scan(store: Path, name: Str, bounds: Scan) {
  range = KeyRange { first: bounds.from else Int.min_value(), last: bounds.to else Int.max_value() }
  var line = List<u8>()
  spool.printing((edit spooled) => reading(store, pager => {
    tree.scan(pager, tables.named(pager, name).root_to_read(), range, (key, value) => {
      line.clear()
      row_text.put_row(edit line, key, value)
      line.push('\n')
      spooled.add(line, pager.turn())
    })
  }))
}

pub fn delete(store: Path, name: Str, keys: [Int]) {
  delete_ranges(store, name, keys.sorted().map(key => KeyRange { first: key, last: key }))
}

pub fn delete_range(store: Path, name: Str, first: Int, last: Int) {
  delete_ranges(store, name, [KeyRange { first, last }])
}

fn delete_ranges(store: Path, name: Str, ranges: [KeyRange]) {
  var count = 0
  changing(store, (edit pager) => {
    root = tables.named(pager, name).root_to_change(edit pager)
    for range in ranges { count += tree.delete(edit pager, root, range) }
  })

  output.report(wording.deleted(count))
}

pub fn run_shrink(store: Path, options: Shrink) {
  claim before shrink.step(_, max_moves, _) { max_moves == options.pages }

  // With --all, it only succeeds once a step has left no free page.
  claim if succeeds and options.all { last shrink.step returned report and report.free_pages == 0 }

  if not options.all { return print_shrink_step(shrink.step(store, options.pages)) }
  total = shrink.run(store, options.pages, options.pause, print_shrink_step)
  output.report(wording.in_all(wording.shrunk(total)))
}

fn print_shrink_step(step: shrink.Report) { output.report(wording.shrunk(step)) }

pub fn run_repack(store: Path, name: Str?, options: Repack) {
  claim before repack.Job.step(_, _, max_pages, _) { max_pages == options.pages }
  claim if options.dry_run { data_file.DataFile.open_to_change never called }

  if options.dry_run { return print_forecast(store, name, options.fill) }
  var job = reading(store, pager => repack.Job(pager, name, options.fill))
  total = job.run(store, options.pages, options.pause, print_repack_step)
  for table in job.unspread() { output.warn(wording.unspread(table, options.fill)) }
  output.report(wording.in_all(wording.repacked(total)))
}

fn print_repack_step(step: repack.Report) {
  if not step.is_empty() { output.report(wording.repacked(step)) }
}

fn print_forecast(store: Path, name: Str?, fill: FillPercent) {
  expected = reading(store, pager => forecast.of(pager, name, fill))
  for table in expected.tables { output.print_data(wording.table_forecast(table)) }
  for table in expected.tables {
    if table.is_unspread { output.warn(wording.unspread(table.name, fill)) }
  }

  output.print_data(wording.would_return(expected.bytes_returned))
}

pub fn stats(store: Path) {
  lines = reading(store, pager => wording.stats(pager.header(), pager.file_size()))
  for line in lines { output.report(line) }
}

pub fn check(store: Path) {
  reading(store, audit.verify)
  output.report(wording.sound_store)
}
