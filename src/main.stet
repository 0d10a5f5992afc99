// ebb STORE COMMAND
//
// Each command, or step of a shrink or a repack, is one transaction. It exits with 1 if it fails,
// and with 2 for a wrong command line.
import cli
import io
import system { Stdout }
import ./commands
import ./data_file
import ./forecast
import ./journal
import ./options { Command, Options }
import ./output
import ./pager
import ./repack
import ./tables
import ./wording

// No command spares the journal a page unless it was free at the last commit.
claim never uses data_file.DataFile.skip_journal_for except [pager.Pager.add]

// Only a read may use a root that the map hasn't confirmed.
claim never uses tables.Listing.root_to_read except [
  commands.get,
  commands.scan,
  forecast.of,
  repack.Job.new,
]

// Only these functions write in place or cut a file, so no command can go around the journal.
claim never uses io.File.write_at except [data_file.DataFile.write, data_file.undo]

claim never uses io.File.resize except [data_file.DataFile.cut_to, data_file.undo, journal.cut_back]

// A folder can be renamed at any time, so its files are reached through a handle and not by a path.
claim never uses files except [
  io.Folder.open_or_create,
  io.Folder.open_to_edit,
  io.Folder.open_to_read,
  io.Folder.create_new,
  io.Folder.exists,
  io.Folder.lock,
  io.Folder.open,
  io.Folder.open_to_write,
  io.Folder.remove,
  io.Folder.save_new,
  io.Folder.sync,
  io.File.add,
  io.File.read_exact,
  io.File.resize,
  io.File.size,
  io.File.sync,
  io.File.write_at,
  system.Disk.is_locked,
  system.Disk.lock,
]

fn run(store: Path, command: Command) {
  match command {
    :init(options) => commands.init(store, options)
    :create(name) => commands.create(store, name)
    :drop(name) => commands.drop(store, name)
    :tables => commands.list_tables(store)
    :put(name, key, value) => commands.put(store, name, key, value)
    :get(name, key) => commands.get(store, name, key)
    :load(name) => commands.load(store, name)
    :scan(name, options) => commands.scan(store, name, options)
    :delete(name, keys) => commands.delete(store, name, keys)
    :delete_range(name, first, last) => commands.delete_range(store, name, first, last)
    :shrink(options) => commands.run_shrink(store, options)
    :repack(name, options) => commands.run_repack(store, name, options)
    :stats => commands.stats(store)
    :check => commands.check(store)
  }
}

fn run_command_line() -> u8 {
  // `report` prints the help, since `read` would end the program before its output was checked.
  given = cli.read<Options>("ebb", prints_help: false) catch e { return cli.report(e) }
  failure = wording.failure_of(given.store.text(), () => run(given.store.path(), given.command))
  if failure is some(message) { output.complain(message) } else { 0 }
}

fn main() -> u8 {
  claim if result == 0 { last Stdout.flush returned :done }

  code = run_command_line()
  if code == 0 { output.finish() } else { code }
}
