// ebb STORE COMMAND
//
// Each command, or step of a shrink or a repack, is one transaction. It exits with 1 if it fails,
// and with 2 for a wrong command line.
import cli
import io
import streams
import system { Stdout }
import ./audit
import ./data_file
import ./forecast
import ./journal
import ./layout { FillPercent }
import ./options { Command, Options, Repack, Scan, Shrink }
import ./output
import ./pager { changing, reading }
import ./repack
import ./row_text { TextRow }
import ./shrink
import ./spool
import ./tables
import ./tree { KeyRange }
import ./wording

// No command spares the journal a page unless it was free at the last commit.
claim never uses data_file.DataFile.skip_journal_for except [pager.Pager.add]

// Only a read may use a root that the map hasn't confirmed.
claim never uses tables.Listing.root_to_read except [get, scan, forecast.of, repack.Job.new]

// Only these functions write in place or cut a file, so no command can go around the journal.
claim never uses io.File.write_at except [data_file.DataFile.write, data_file.undo]

claim never uses io.File.resize except [data_file.DataFile.cut_to, data_file.undo, journal.cut_back]

// A folder can be renamed at any time, so its files are reached through a handle and not by a path.
claim never uses files except [
  io.Folder.open_or_create,
  io.Folder.open_to_edit,
  io.Folder.open_to_read,
  io.Folder.create_new,
  io.Folder.exists,
  io.Folder.lock,
  io.Folder.open,
  io.Folder.open_to_write,
  io.Folder.remove,
  io.Folder.save_new,
  io.Folder.sync,
  io.File.add,
  io.File.read_exact,
  io.File.resize,
  io.File.size,
  io.File.sync,
  io.File.write_at,
  system.Disk.is_locked,
  system.Disk.lock,
]

pub data NoSuchRow { key: Int }

fn run(store: Path, command: Command) {
  match command {
    :init(init) => data_file.create(store, init.page_size)
    :create(name) => changing(store, (edit pager) => tables.create(edit pager, name))
    :drop(name) => changing(store, (edit pager) => tables.drop(edit pager, name))
    :tables => print_tables(store)
    :put(name, key, value) => put(store, name, key, system.raw_name_bytes(value))
    :get(name, key) => get(store, name, key)
    :load(name) => load(store, name)
    :scan(name, bounds) => scan(store, name, bounds)
    :delete(name, keys) => {
      delete(store, name, keys.sorted().map(key => KeyRange { first: key, last: key }))
    }
    :delete_range(name, first, last) => delete(store, name, [KeyRange { first, last }])
    :shrink(options) => run_shrink(store, options)
    :repack(name, options) => run_repack(store, name, options)
    :stats => print_stats(store)
    :check => {
      reading(store, audit.verify)
      output.report(wording.sound_store)
    }
  }
}

fn print_tables(store: Path) {
  for name in reading(store, tables.names) { output.print_data(wording.table_name(name)) }
}

fn put(store: Path, name: Str, key: Int, value: [u8]) {
  changing(store, (edit pager) => {
    root = tables.named(pager, name).root_to_change(edit pager)
    tree.put(edit pager, root, key, value)
  })
}

fn get(store: Path, name: Str, key: Int) {
  found = reading(store, pager => tree.get(pager, tables.named(pager, name).root_to_read(), key))
  output.print_data(found else fail NoSuchRow { key })
}

fn load(store: Path, name: Str) {
  // The input is read before the store is locked. Otherwise a slow source would keep everyone
  // waiting, and a scan of this same store couldn't be the source at all.
  var rows = List<TextRow>(), lines = streams.LineReader.new_fail_fast(system.no_limit)
  while lines.next(io.read_stdin_chunk) {
    rows.push(row_text.parse_line(lines.line_with_ending(), lines.number))
  }

  // In this order, each leaf is written once. The sort is stable, so a key's last line wins.
  rows.sort_by_int(row => row.key)
  changing(store, (edit pager) => {
    root = tables.named(pager, name).root_to_change(edit pager)
    for row in rows { tree.put(edit pager, root, row.key, row.value) }
  })

  output.report(wording.loaded(rows.size))
}

fn scan(store: Path, name: Str, bounds: Scan) {
  range = KeyRange { first: bounds.from else Int.min_value(), last: bounds.to else Int.max_value() }
  var line = List<u8>()
  spool.printing((edit spooled) => reading(store, pager => {
    tree.scan(pager, tables.named(pager, name).root_to_read(), range, (key, value) => {
      line.clear()
      row_text.put_row(edit line, key, value)
      line.push('\n')
      spooled.add(line, pager.turn())
    })
  }))
}

fn delete(store: Path, name: Str, ranges: [KeyRange]) {
  var count = 0
  changing(store, (edit pager) => {
    root = tables.named(pager, name).root_to_change(edit pager)
    for range in ranges { count += tree.delete(edit pager, root, range) }
  })

  output.report(wording.deleted(count))
}

fn run_shrink(store: Path, options: Shrink) {
  claim before shrink.step(_, max_moves, _) { max_moves == options.pages }

  // With --all, it only succeeds once a step has left no free page.
  claim if succeeds and options.all { last shrink.step returned report and report.free_pages == 0 }

  if not options.all {
    return output.report(wording.shrunk(shrink.step(store, options.pages)))
  }

  total =
    shrink.run(store, options.pages, options.pause, step => { output.report(wording.shrunk(step)) })

  output.report(wording.in_all(wording.shrunk(total)))
}

fn run_repack(store: Path, name: Str?, options: Repack) {
  claim before repack.Job.step(_, _, max_pages, _) { max_pages == options.pages }
  claim if options.dry_run { data_file.DataFile.open_to_change never called }

  if options.dry_run { return print_forecast(store, name, options.fill) }
  var job = reading(store, pager => repack.Job(pager, name, options.fill))
  total = job.run(store, options.pages, options.pause, step => {
    if not step.is_empty() { output.report(wording.repacked(step)) }
  })

  for table in job.unspread() { output.warn(wording.unspread(table, options.fill)) }
  output.report(wording.in_all(wording.repacked(total)))
}

fn print_forecast(store: Path, name: Str?, fill: FillPercent) {
  expected = reading(store, pager => forecast.of(pager, name, fill))
  for table in expected.tables { output.print_data(wording.table_forecast(table)) }
  for table in expected.tables {
    if table.is_unspread { output.warn(wording.unspread(table.name, fill)) }
  }

  output.print_data(wording.would_return(expected.bytes_returned))
}

fn print_stats(store: Path) {
  lines = reading(store, pager => wording.stats(pager.header(), pager.file_size()))
  for line in lines { output.report(line) }
}

fn run_command_line() -> u8 {
  // `report` prints the help, since `read` would end the program before its output was checked.
  given = cli.read<Options>("ebb", prints_help: false) catch e { return cli.report(e) }
  failure = wording.failure_of(given.store.text(), () => run(given.store.path(), given.command))
  if failure is some(message) { output.complain(message) } else { 0 }
}

fn main() -> u8 {
  claim if result == 0 { last Stdout.flush returned :done }

  code = run_command_line()
  if code == 0 { output.finish() } else { code }
}
