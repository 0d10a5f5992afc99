// These tests run the real main on a simulated machine.
import io
import server/scenarios {
  CommandResult, check_all_or_nothing, check_concurrent, read_file_bytes, run_command,
  start_command, write_file,
}
import random
import sim
import ./fingerprint
import ./helpers { root_of }
import ./layout { FillPercent, PageId, PageSize }
import ./page_format
import ./pager { changing, reading }
import ./shapes
import ./row_text
import ./tamper { put_back, replace_entry }

// Runs a command that has to succeed on the store db, and returns what it prints.
fn ebb(arguments: Str, input: [u8] = []) -> Text {
  outcome = run_command("db {arguments}", input: input)
  expect (outcome.exit_code, outcome.stderr) == (0, "")
  outcome.stdout
}

fn refusal(message: Str) -> CommandResult {
  CommandResult { exit_code: 1, stderr: "ebb: {message}\n" }
}

// Runs a scene with a store that has small pages, and an empty table named pets.
fn with_store(scene: fn()) {
  scenarios.run(main, autostart: false, () => {
    expect ebb("init --page-size 128") == "" and ebb("create pets") == ""
    scene()
  })
}

test "rows are put, replaced and deleted" with scenarios {
  with_store(() => {
    for row in ["-1 ant", "2 bee", "3 cat", "4 dog", "3 'old cat'"] { _ = ebb("put pets {row}") }
    expect ebb("get pets -1") == "ant\n" and ebb("get pets 3") == "old cat\n"
    expect ebb("delete pets 7 2 2") == "deleted 1 row\n"
    expect ebb("delete-range pets 4 -1") == "deleted 0 rows\n"
    expect ebb("delete-range pets -1 3") == "deleted 2 rows\n"
    expect run_command("db get pets 3") == refusal("there's no row with the key 3")
    expect ebb("get pets 4") == "dog\n"
  })
}

test "tables are created, listed and dropped" with scenarios {
  with_store(() => {
    _ = ebb("create vets")
    expect ebb("tables") == "pets\nvets\n"
    expect run_command("db create pets") == refusal("there's already a table named pets")
    _ = ebb("drop pets")
    expect ebb("tables") == "vets\n"
    expect run_command("db put pets 1 a") == refusal("there's no table named pets")
  })
}

test "a wrong store or command line is refused" with scenarios {
  with_store(() => {
    expect run_command("db init") == refusal("db: there's a store there already")
    expect run_command("other tables") == refusal("other: there's no store there")
    for wrong in [
      "other init --page-size 1000",
      "db create ''",
      "db get pets x",
      "db delete pets",
    ] {
      expect run_command(wrong).exit_code == 2
    }
  })
}

fn data_bytes() -> List<u8> {
  read_file_bytes("db/data") else panic("the data file is missing")
}

test "a damaged page is reported, and not read as rows" with scenarios {
  with_store(() => {
    _ = ebb("put pets 1 cat")
    write_file("db/data", data_bytes().replace("cat", "cow"))
    expect run_command("db get pets 1")
      == refusal("the store is damaged: page 2 fails its checksum")
  })
}

test "a load takes lines in any order, and a scan prints them by key" with scenarios {
  with_store(() => {
    expect ebb("load pets", "10\tcat\n-2\t\n9\ttwo\\nlines\r\n10\tdog\n") == "loaded 4 rows\n"
    expect ebb("scan pets") == "-2\t\n9\ttwo\\nlines\n10\tdog\n"
    expect ebb("scan pets --from -1 --to 9") == "9\ttwo\\nlines\n"
    expect ebb("get pets 9") == "two\nlines\n"
  })
}

test "a load with a bad line puts no rows" with scenarios {
  with_store(() => {
    expect run_command("db load pets", input: "1\tcat\n2 dog\n")
      == refusal("line 2 isn't a key, a tab and an escaped value")
    expect ebb("scan pets") == ""
  })
}

fn cut_short(line: Int) -> CommandResult {
  refusal("line {line} has no line break, so the input may have been cut short")
}

test "a load whose last line has no end puts no rows" with scenarios {
  with_store(() => {
    expect ebb("load pets", "1\t1999\n2\t2500\r\n") == "loaded 2 rows\n"
    expect run_command("db load pets", input: "1\t2099\n2\t25") == cut_short(2)
    expect run_command("db load pets", input: "3\t500\r") == cut_short(1)
    expect run_command("db load pets", input: "4\t700\n5 800\n6\t9")
      == refusal("line 2 isn't a key, a tab and an escaped value")
    expect ebb("load pets", "") == "loaded 0 rows\n"
    expect ebb("scan pets") == "1\t1999\n2\t2500\n"
  })
}

type DumpedValue = List<u8> where it.size <= 5
type DumpedValues = List<DumpedValue> where it.size <= 3

test "wherever a dump is cut, a load saves whole rows or none" (
  values: DumpedValues,
  has_byte_order_mark: Bool,
  is_from_windows: Bool,
) with scenarios {
  var dump = List<u8>(), whole_rows = List<u8>()
  var rows_before: Map<Int, List<u8>> = Map.of_pairs([(0, List<u8>())])
  if has_byte_order_mark { dump.extend([0xef, 0xbb, 0xbf]) }
  for key, value in values {
    row_text.put_row(edit dump, key, value)
    dump.extend(if is_from_windows { "\r\n" } else { "\n" })
    row_text.put_row(edit whole_rows, key, value)
    whole_rows.push('\n')
    rows_before[dump.size] = whole_rows
  }

  with_store(() => {
    for size in 0..=dump.size {
      _ = ebb("delete-range pets 0 9")
      lines = dump[..size].count(byte => byte == '\n')
      outcome = run_command("db load pets", input: dump[..size])
      saved = start_command("db scan pets")
      expect saved.wait_for_exit(1m) == 0
      if rows_before.get(size) is some(rows) {
        expect outcome.exit_code == 0 and saved.stdout_bytes() == rows
      } else {
        expect outcome == cut_short(lines + 1) and saved.stdout_bytes().is_empty()
      }
    }
  })
}

test "a deletion frees pages, and leaves the file as large as it was" with scenarios {
  with_store(() => {
    _ = ebb("put pets 1 {"x".repeat(1000)}")
    expect ebb("stats") == "file bytes: 1664\npage bytes: 128\npages: 13\nfree pages: 0\n"
    _ = ebb("delete pets 1")
    expect ebb("stats") == "file bytes: 1664\npage bytes: 128\npages: 13\nfree pages: 9\n"
    expect ebb("check") == "ok\n"
  })
}

test "a shrink reports the pages that it moved and the bytes that it returned" with scenarios {
  with_store(() => {
    _ = ebb("load pets", "1\t{"x".repeat(1000)}\n2\t{"y".repeat(300)}\n3\t{"z".repeat(100)}\n")
    _ = ebb("delete pets 1 3")  // This leaves 9 free pages, 3 in use and 1 free.
    expect ebb("shrink --pages 0") == "moved 0 pages, returned 128 bytes, 9 free pages left\n"
    expect ebb("shrink --pages 1") == "moved 1 page, returned 128 bytes, 8 free pages left\n"
    expect ebb("shrink") == "moved 2 pages, returned 1024 bytes, 0 free pages left\n"
    expect ebb("shrink") == "moved 0 pages, returned 0 bytes, 0 free pages left\n"
    expect ebb("scan pets") == "2\t{"y".repeat(300)}\n"
    expect data_bytes().size == 7 * 128 and ebb("check") == "ok\n"
  })
}

// Some of these values are short, and some take one page of their own or two.
fn sample_rows(first: Int, end: Int) -> Text {
  var lines = ""
  for key in first..end { lines.add("{key}\t{"{key % 10}".repeat(key % 4 * 45)}\n") }
  lines
}

// Runs a scene with rows 40 to 59 at the end of a file that's mostly holes.
fn with_holes(scene: fn()) {
  with_store(() => {
    _ = ebb("load pets", sample_rows(0, 60))
    _ = ebb("delete-range pets 0 39")
    scene()
  })
}

test "shrink --all takes steps until no free page remains" with scenarios {
  with_holes(() => {
    size_before = data_bytes().size
    output = ebb("shrink --all --pages 4")
    lines = output.lines()
    moves = lines[..lines.size - 1].filter_map(line => line.words().get(1)?.to_int())
    returned = size_before - data_bytes().size
    expect moves.size > 2 and moves.all(count => count <= 4)
    expect lines[lines.size - 1]
      == "in all: moved {moves.sum()} pages, returned {returned} bytes, 0 free pages left"
    expect ebb("scan pets") == sample_rows(40, 60) and ebb("check") == "ok\n"
    expect run_command("db shrink --all --pages 0").exit_code == 2
  })
}

test "shrink --all goes on to the last free page" with scenarios {
  with_store(() => {
    _ = ebb("load pets", "1\t{"x".repeat(300)}\n2\t{"y".repeat(300)}\n") + ebb("delete pets 1")
    expect ebb("shrink --all --pages 1").lines() == [
      "moved 1 page, returned 128 bytes, 2 free pages left",
      "moved 1 page, returned 128 bytes, 1 free page left",
      "moved 1 page, returned 128 bytes, 0 free pages left",
      "in all: moved 3 pages, returned 384 bytes, 0 free pages left",
    ]

    expect ebb("shrink --all")
      .ends_with("in all: moved 0 pages, returned 0 bytes, 0 free pages left\n")
  })
}

test "other commands go on between the steps of a shrink" with scenarios {
  with_holes(() => {
    shrinking = start_command("db shrink --all --pages 1 --pause 1s")
    for key in 60..65 {
      scenarios.wait(1500ms)
      _ = ebb("load pets", sample_rows(key, key + 1))
      _ = ebb("delete pets {key - 20}")
      expect ebb("scan pets") == sample_rows(key - 19, key + 1) and shrinking.exit_code() is none
    }

    expect shrinking.wait_for_exit(5m) == 0 and ebb("stats").ends_with("free pages: 0\n")
    expect ebb("scan pets") == sample_rows(45, 65) and ebb("check") == "ok\n"
  })
}

test "a command that runs beside a shrink acts as if they took turns" with scenarios {
  other = each("db shrink --pages 3", "db put pets 7 cat", "db delete pets 59", "db scan pets")
  (first, second) = if each(false, true) { ("db shrink", other) } else { (other, "db shrink") }
  with_holes(() => check_concurrent(first, second, reads: ["db scan pets", "db check", "db stats"]))
}

test "a scan that has to hurry prints what any other would, up to a damaged page" with scenarios {
  with_store(() => {
    _ = ebb("load pets", sample_rows(0, 20) + "20\tcat\n")
    if each(false, true) { write_file("db/data", data_bytes().replace("cat", "cow")) }
    usual = run_command("db scan pets")
    expect usual.stdout.starts_with(sample_rows(0, 10))

    in_turn = data_file.DataFile.open_to_read("db")
    change = start_command("db create vets")
    scenarios.wait(2s)
    overtaking = data_file.DataFile.open_to_read("db")
    _ = take in_turn
    expect not data_file.DataFile.open_to_read("db").turn.may_stall()
    expect run_command("db scan pets") == usual and change.exit_code() is none

    _ = take overtaking
    expect change.wait_for_exit(1s) == 0
  })
}

test "a command that's suspended as it waits holds nobody up, and then has its place again"
    with scenarios {
  with_store(() => {
    first_read = data_file.DataFile.open_to_read("db")
    early = start_command("db put pets 1 early")
    scenarios.wait(100ms)
    early.signal(:stop)
    _ = take first_read
    expect start_command("db put pets 2 cat").wait_for_exit(2100ms) == 0

    second_read = data_file.DataFile.open_to_read("db")
    late = start_command("db put pets 1 late")
    scenarios.wait(100ms)
    early.signal(:cont)
    scenarios.wait(100ms)
    _ = take second_read
    expect late.wait_for_exit(1s) == 0 and early.exit_code() == 0
    expect ebb("get pets 1") == "late\n"
  })
}

test "of two inits at the same time, one makes the store" with scenarios {
  scenarios.run(main, autostart: false, () => {
    check_concurrent("db init", "db init --page-size 128", reads: ["db stats"])
  })
}

// Returns what a user can see of a store, which has to be sound.
fn contents_of(store: Str) -> List<Text> {
  expect run_command("{store} check") == CommandResult { stdout: "ok\n" }
  ["stats", "scan pets"].map(command => run_command("{store} {command}").stdout)
}

fn copy_store(from: Str, to: Str) {
  io.make_folders("./{to}")
  write_file("{to}/data", read_file_bytes("{from}/data") else panic("the data file is missing"))
}

test "a command changes just one store, in full, whenever another takes its folder's name"
    with scenarios {
  with_holes(() => {
    command = each("shrink", "delete-range pets 42 55")
    before = contents_of("db")
    for name in ["other", "undisturbed"] { copy_store("db", name) }
    expected = run_command("undisturbed {command}")
    after = contents_of("undisturbed")

    operation = each(1..=150)
    (outcome, swapped) = sim.pause_at_file_operation(
      operation,
      1m,
      () => run_command("db {command}"),
      _ => {
        io.rename("db", "moved")
        io.rename("other", "db")
      },
    )

    expect outcome == expected
    if swapped is none { return }
    expect operation < 150  // So no operation was left out.
    expect [contents_of("db"), contents_of("moved")].sorted() == [before, after].sorted()
  })
}

type Name = pets | vets
type Key = Int where 0 <= it < 100
type ValueSize = Int where 0 <= it <= 300
type StepPages = Int where 0 <= it <= 20
type Actions = List<Action> where it.size <= 12

type Action =
  | load(Name, first: Key, count: Key, ValueSize)
  | delete_range(Name, Key, Key)
  | thin_out(Name)
  | recreate(Name)
  | shrink(StepPages)
  | repack(Name, StepPages, FillPercent?)

// The model is a Map of the rows of both tables.
type Model = Map<(Name, Int), Text>

fn apply(edit model: Model, action: Action) {
  match action {
    :load(name, first, count, size) => {
      var input = ""
      for key in first..=first + count {
        model[(name, key)] = "{key},".repeat(size).first_bytes(size / (1 + key % 3))
        input.add("{key}\t{model[(name, key)]}\n")
      }

      _ = ebb("load {name.name}", input)
    }
    :delete_range(name, first, last) => {
      _ = ebb("delete-range {name.name} {first} {last}")
      model.retain((place, _) => place.0 != name or not (first <= place.1 <= last))
    }
    :thin_out(name) => {
      _ = ebb("delete {name.name} {List.filled_by(100, n => "{2 * n}").join(" ")}")
      model.retain((place, _) => place.0 != name or place.1 % 2 == 1)
    }
    :recreate(name) => {
      _ = ebb("drop {name.name}") + ebb("create {name.name}")
      model.retain((place, _) => place.0 != name)
    }
    :shrink(limit) => {
      size_before = data_bytes().size
      [moved, returned, left] = numbers_in(ebb("shrink --pages {limit}")) else panic("no report")
      expect moved <= limit and (moved == limit or left == 0)
      expect returned == size_before - data_bytes().size and returned >= moved * 128
    }
    :repack(name, limit, fill) => {
      command = "repack {name.name} --fill {fill else 100}"
      size_before = data_bytes().size
      outcomes = ["--dry-run", "--pages {limit + 1}"].map(how => run_command("db {command} {how}"))
      warning = warnings_for([name.name], fill else 100)
      expect outcomes.all(outcome => (outcome.exit_code, outcome.stderr) == (0, warning))
      [pages, packed, promised] = numbers_in(outcomes[0].stdout) else panic("no forecast")
      [.., freed, _, returned, left] = numbers_in(outcomes[1].stdout) else panic("no report")
      expect (freed, returned, left) == (pages - packed, promised, 0)
      expect returned == size_before - data_bytes().size
    }
  }
}

fn numbers_in(text: Str) -> List<Int> { text.words().filter_map(word => word.to_int()) }

fn expect_store_matches(model: Model) {
  expect ebb("check") == "ok\n"
  for name in Name.all {
    keys = model.keys().filter(place => place.0 == name).map(place => place.1).sorted()
    expect ebb("scan {name.name}") == keys.map(key => "{key}\t{model[(name, key)]}\n").join("")
  }
}

test "the store agrees with a plain Map after every command" (actions: Actions) with scenarios {
  with_store(() => {
    var model: Model = Map()
    _ = ebb("create vets")
    opening: List<Action> = [:load(:pets, 0, 80, 120), :load(:vets, 20, 60, 90)]
    for action in opening + actions {
      apply(edit model, action)
      expect_store_matches(model)
    }

    _ = ebb("shrink --all --pages 50")
    expect_store_matches(model)
    size = data_bytes().size
    expect numbers_in(ebb("stats")) == [size, 128, size / 128, 0]
  })
}

test "whatever fails, a command is done in full or not at all" with scenarios {
  command = each("db shrink", "db load pets", "db delete-range pets 42 55", "db drop pets")
  reads: List<Text> = ["db tables", "db scan pets", "db check"]
  with_holes(() => check_all_or_nothing(command, input: sample_rows(55, 105), reads: reads))
}

test "whatever fails, init makes a whole store or none" with scenarios {
  scenarios.run(main, autostart: false, () => check_all_or_nothing("db init", reads: ["db check"]))
}

fn expect_next_shrink_finishes() {
  expect ebb("scan pets") == sample_rows(40, 60) and ebb("check") == "ok\n"

  size_before = data_bytes().size
  report = ebb("shrink")
  scenarios.power_loss()
  size = data_bytes().size
  expect report.ends_with("returned {size_before - size} bytes, 0 free pages left\n")
  expect numbers_in(ebb("stats")) == [size, 128, size / 128, 0]
  expect ebb("scan pets") == sample_rows(40, 60) and ebb("check") == "ok\n"
}

test "whatever stops a shrink, the rows are the same and the next one finishes" with scenarios {
  with_holes(() => {
    simulate(() => { _ = run_command("db shrink --all --pages 15") })
    expect_next_shrink_finishes()
  })
}

test "a cut that was killed before its sync is made to last by the next shrink" with scenarios {
  with_holes(() => {
    simulate(replay: "crash(Disk.sync_yielding, 10)", () => {
      _ = run_command("db shrink --all --pages 15")
    })

    expect_next_shrink_finishes()
  })
}

fn event_rows(keys: [Int]) -> Text {
  keys.map(key => "{key}\tevent {key} {".".repeat(22)}\n").join("")
}

test "a repack fills leaves that a deletion has thinned" with scenarios {
  with_store(() => {
    _ = ebb("drop pets") + ebb("create events")
    expect ebb("load events", event_rows([1, 2, 3, 4, 5, 6, 7, 8, 9])) == "loaded 9 rows\n"
    expect ebb("delete events 2 5 8") == "deleted 3 rows\n"

    before = data_bytes()
    expect ebb("repack --dry-run") == "events: 4 pages, 3 when packed\nwould return 128 bytes\n"
    for command in ["db repack", "db repack --dry-run"] {
      expect run_command("{command} orders") == refusal("there's no table named orders")
      expect run_command("{command} --pages 0").exit_code == 2 and data_bytes() == before
    }

    expect ebb(each("repack", "repack events")).lines() == [
      "freed 1 page, moved 0 pages, returned 128 bytes, 0 free pages left",
      "in all: freed 1 page, moved 0 pages, returned 128 bytes, 0 free pages left",
    ]

    expect ebb("scan events") == event_rows([1, 3, 4, 6, 7, 9]) and ebb("check") == "ok\n"
  })
}

const nothing_repacked =
  "in all: freed 0 pages, moved 0 pages, returned 0 bytes, 0 free pages left\n"

test "a repack with nothing to do prints only its total, and changes no byte" with scenarios {
  with_store(() => {
    if each(false, true) { _ = ebb("drop pets") + ebb("shrink") }
    before = data_bytes()
    expect ebb("repack --pages {each(1, 1000)}") == nothing_repacked and data_bytes() == before
  })
}

// Runs a scene with a table named events, which has four full leaves of six rows.
fn with_full_leaves(scene: fn()) {
  scenarios.run(main, autostart: false, () => {
    expect ebb("init --page-size 128") == "" and ebb("create events") == ""
    rows = List.filled_by(24, at => "{at + 1}\tevent {(at + 1).zero_pad(4)}\n").join("")
    expect ebb("load events", rows) == "loaded 24 rows\n"
    scene()
  })
}

test "a repack fills each leaf to its share, and doesn't save the fill" with scenarios {
  with_full_leaves(() => {
    expect ebb("delete events 2 4 6 8 10 12 14 16 18 20 22 24") == "deleted 12 rows\n"
    expect ebb("repack --fill 66 --dry-run")
      == "events: 5 pages, 5 when packed\nwould return 0 bytes\n"
    expect ebb("repack events --fill 67").lines() == [
      "freed 1 page, moved 0 pages, returned 128 bytes, 0 free pages left",
      "in all: freed 1 page, moved 0 pages, returned 128 bytes, 0 free pages left",
    ]

    expect ebb(each("repack --dry-run", "repack --dry-run --fill 100"))
      == "events: 4 pages, 3 when packed\nwould return 128 bytes\n"

    // Each leaf has room for two more rows.
    size = data_bytes().size
    for key in [2, 4, 10, 12, 18, 20] { _ = ebb("put events {key} 'event {key.zero_pad(4)}'") }
    expect data_bytes().size == size and ebb("check") == "ok\n"
  })
}

test "a fill that isn't a whole number from 50 to 100 is refused" with scenarios {
  with_holes(() => {
    before = data_bytes()
    command = each("db repack", "db repack --dry-run")
    for fill in ["49", "101", "0", "-70", "70.5", "70%", "most", "''", "", "9".repeat(20)] {
      outcome = run_command("{command} --fill {fill}")
      expect (outcome.exit_code, outcome.stdout) == (2, "") and outcome.stderr.contains("fill")
      expect data_bytes() == before
    }
  })
}

fn not_spread(name: Str, fill: Int) -> Text {
  "ebb: {name}: too few free pages to spread it, so some leaves stay over {fill}%\n"
}

test "a fill doesn't make the file longer, and says that leaves stay over their share"
    with scenarios {
  with_full_leaves(() => {
    before = data_bytes()
    expect run_command("db repack --fill 50 --dry-run") == CommandResult {
      stdout: "events: 5 pages, 5 when packed\nwould return 0 bytes\n",
      stderr: not_spread("events", 50),
    }

    expect run_command("db repack --fill 50")
      == CommandResult { stdout: nothing_repacked, stderr: not_spread("events", 50) }
    expect run_command("db repack events --fill 99 --pages 1")
      == CommandResult { stdout: nothing_repacked, stderr: not_spread("events", 99) }
    expect data_bytes() == before
    expect ebb("stats") == "file bytes: 1024\npage bytes: 128\npages: 8\nfree pages: 0\n"
    expect ebb("scan events --from 23") == "23\tevent 0023\n24\tevent 0024\n"
  })
}

// Returns what a repack should have said of these tables, going by their leaves as they are now.
fn warnings_for(names: [Text], fill: Int) -> Text {
  reading("db", pager => {
    names
      .filter(name => shapes.has_leaf_over(fill, pager, root_of(pager, name)))
      .map(name => not_spread(name, fill))
      .join("")
  })
}

test "a repack and its dry run name just the tables that are left with a leaf over its share" (
  seed: u64,
) with scenarios {
  with_store(() => {
    var rng = random.new(seed)
    changing("db", (edit pager) => {
      for name in ["two words", "ants", "vets"] {
        shapes.add_ragged_table(edit pager, name, rng.below(15), edit rng)
      }

      shapes.add_free_pages(edit pager, rng.below(10))
    })

    (only, names): (Text, List<Text>) = if rng.below(4) == 0 {
      ("vets", ["vets"])
    } else {
      ("", ["ants", "pets", "two words", "vets"])
    }

    fill = 50 + rng.below(51)
    forecast = run_command("db repack {only} --fill {fill} --dry-run")
    repacking =
      start_command("db repack {only} --fill {fill} --pages {1 + rng.below(20)} --pause 1s")

    // A shrink cuts off the pages that were kept for spreading.
    is_disturbed = each(false, true)
    scenarios.wait(1s * rng.below(15))
    if is_disturbed { _ = ebb("shrink") }

    expect repacking.wait_for_exit(1h) == 0 and forecast.exit_code == 0
    expect repacking.stderr() == warnings_for(names, fill)
    expect is_disturbed or forecast.stderr == repacking.stderr()
  })
}

test "a fill spreads full leaves into the pages that a deletion has freed" with scenarios {
  with_full_leaves(() => {
    expect ebb("delete-range events 13 24") == "deleted 12 rows\n"
    rows = ebb("scan events")
    expect ebb("repack --fill 50 --dry-run")
      == "events: 3 pages, 5 when packed\nwould return 0 bytes\n"
    expect ebb("repack --fill 50 --pages {each(1, 1000)} --pause 1s")
      .ends_with("in all: freed -2 pages, moved 0 pages, returned 0 bytes, 0 free pages left\n")
    expect ebb("scan events") == rows and ebb("check") == "ok\n"

    spread = data_bytes()
    expect ebb("repack --fill 50") == nothing_repacked and data_bytes() == spread
  })
}

test "a dry run counts long values and not names, and all that the file would lose" with scenarios {
  with_store(() => {
    long_name = "a".repeat(200)
    _ = ebb("create {long_name}") + ebb("put pets 1 {"x".repeat(300)}")
    _ = ebb("put pets 2 {"y".repeat(116 * 30)}") + ebb("delete pets 2")
    write_file("db/data", concat([data_bytes(), List.filled(128, u8(0))]))  // A cut was killed.

    // That's 30 free pages, one of the map and one past the end.
    expect ebb("repack --dry-run").lines() == [
      "{long_name}: 1 page, 1 when packed",
      "pets: 4 pages, 4 when packed",
      "would return 4096 bytes",
    ]

    expect ebb("repack pets --dry-run") == "pets: 4 pages, 4 when packed\nwould return 4096 bytes\n"
    expect ebb(each("repack", "repack --fill 70"))
      .ends_with("returned 4096 bytes, 0 free pages left\n")
  })
}

test "a dry run goes beside another read" with scenarios {
  with_holes(() => {
    other_read = data_file.DataFile.open_to_read("db")
    expect start_command("db repack --dry-run").wait_for_exit(100ms) == 0
    _ = take other_read
  })
}

// Every sixth has a long value.
fn thin_rows(keys: [Int]) -> Text {
  keys.map(key => "{key}\t{key.zero_pad(if key % 6 == 0 { 60 } else { 30 })}\n").join("")
}

fn kept_keys() -> List<Int> {
  List.filled_by(36, key => Int(key)).filter(key => key % 3 != 1)
}

// Runs a scene with a table of three levels whose leaves have room to spare.
fn with_thin_leaves(scene: fn()) {
  with_store(() => {
    keys = List.filled_by(36, key => Int(key))
    _ = ebb("load pets", thin_rows(keys))
    _ = ebb("delete pets {keys.filter(key => key % 3 == 1).map(key => "{key}").join(" ")}")
    scene()
  })
}

fn expect_thin_rows_kept() {
  expect ebb("scan pets") == thin_rows(kept_keys()) and ebb("check") == "ok\n"
}

const all_packed = "pets: 15 pages, 15 when packed\nwould return 0 bytes\n"

test "a repack prints a line for each step that did something, and their sum" with scenarios {
  with_thin_leaves(() => {
    output = ebb("repack --pages {each(1, 2, 5)}")
    lines = output.lines()
    steps = lines[..lines.size - 1].map(numbers_in)
    expect steps.size > 1 and steps.all(numbers => numbers[..3].sum() > 0)
    [freed, moved, returned] =
      List.filled_by(3, at => steps.sum(numbers => numbers[at])) else panic("there are three")
    expect numbers_in(lines[lines.size - 1]) == [freed, moved, returned, 0]
    expect ebb("repack --dry-run") == all_packed
  })
}

test "whatever stops a repack, the rows are the same and the next one finishes" with scenarios {
  with_thin_leaves(() => {
    size_before = data_bytes().size
    simulate(() => { _ = run_command("db repack --pages 6") })
    expect data_bytes().size <= size_before
    expect_thin_rows_kept()

    // A power cut after the dry run may undo a killed step's cut, so each has its own starting
    // size.
    size_at_dry_run = data_bytes().size
    [_, _, promised] = numbers_in(ebb("repack --dry-run")) else panic("no forecast")
    size_after = size_at_dry_run - promised
    to_return = data_bytes().size - size_after
    expect ebb("repack").ends_with("returned {to_return} bytes, 0 free pages left\n")
    scenarios.power_loss()
    expect data_bytes().size == size_after and ebb("repack --dry-run") == all_packed
    expect_thin_rows_kept()
  })
}

test "whatever stops a spreading, the rows are the same and the next one finishes" with scenarios {
  with_full_leaves(() => {
    _ = ebb("delete-range events 13 24")
    (rows, size) = (ebb("scan events"), data_bytes().size)
    simulate(() => { _ = run_command("db repack --fill 50 --pages 3") })
    expect ebb("scan events") == rows and ebb("check") == "ok\n" and data_bytes().size == size

    _ = ebb("repack --fill 50")
    scenarios.power_loss()
    expect ebb("repack --fill 50 --dry-run")
      == "events: 5 pages, 5 when packed\nwould return 0 bytes\n"
    expect ebb("scan events") == rows and ebb("check") == "ok\n"
  })
}

test "a command that runs beside a step of a repack acts as if they took turns" with scenarios {
  other = each("db repack", "db shrink", "db put pets 8 cat", "db drop pets", "db repack --dry-run")
  with_thin_leaves(() => check_concurrent("db repack", other, reads: ["db scan pets", "db check"]))
}

test "other commands go on between the steps of a repack, and may drop its table" with scenarios {
  with_thin_leaves(() => {
    repacking = start_command("db repack pets --pages 1 --pause 1s")
    var keys = kept_keys()
    for key in [1, 34, 16, 100] {
      scenarios.wait(1500ms)
      _ = ebb("load pets", thin_rows([key])) + ebb("delete pets {key + 1}") + ebb("shrink")
      keys = (keys + [key]).filter(other => other != key + 1).sorted()
      expect ebb("scan pets") == thin_rows(keys) and repacking.exit_code() is none
    }

    is_dropped = each(false, true)
    if is_dropped { _ = ebb("drop pets") }
    expect repacking.wait_for_exit(5m) == 0 and ebb("stats").ends_with("free pages: 0\n")
    expect ebb("check") == "ok\n" and (is_dropped or ebb("scan pets") == thin_rows(keys))
  })
}

// Makes a store that has lost the first half of its rows. Each takes a quarter of a page of 1024.
fn make_half_empty(store: Str, page_size: Int) {
  rows = List.filled_by(60, key => "{key}\t{key.zero_pad(240)}\n").join("")
  for command in ["init --page-size {page_size}", "create t", "load t", "delete-range t 0 29"] {
    expect run_command("{store} {command}", input: rows).exit_code == 0
  }
}

test "a repack stops if its store is replaced by one with another page size" with scenarios {
  scenarios.run(main, autostart: false, () => {
    make_half_empty("db", 256)
    make_half_empty("new", each(128, 1024))
    replacement = read_file_bytes("new/data") else panic("the data file is missing")
    repacking = start_command("db repack --fill {each(70, 100)} --pages 20 --pause 2s")
    scenarios.wait(1s)
    if each(false, true) {
      io.rename("db", "old")
      io.rename("new", "db")
    } else {
      io.open_to_write("db/data").write_at(0, replacement)
      io.open_to_write("db/data").resize(replacement.size)
    }

    exit_code = repacking.wait_for_exit(1m)
    expect ebb("check") == "ok\n" and data_bytes() == replacement
    expect (exit_code, repacking.stderr())
      == (1, "ebb: db: the store was replaced by one with another page size\n")
  })
}

test "a repack that meets a damaged page keeps the steps that it has made" with scenarios {
  with_thin_leaves(() => {
    (good, bad) = (26.zero_pad(30), "x".repeat(30))
    write_file("db/data", data_bytes().replace(good, bad))
    size_before = data_bytes().size
    expect_refused_as_damaged("repack --dry-run")

    outcome = run_command("db repack --pages 1")
    expect outcome.exit_code == 1 and outcome.stderr.ends_with("fails its checksum\n")
    returned = outcome.stdout.lines().sum(line => numbers_in(line)[2])
    expect returned > 0 and returned == size_before - data_bytes().size
    expect not outcome.stdout.contains("in all")

    write_file("db/data", data_bytes().replace(bad, good))
    expect_thin_rows_kept()
  })
}

// Runs a command, and then puts one page back as it was, as if the disk had lost that write.
fn lose_write(id: PageId, page_size: PageSize, arguments: Str) {
  before = data_bytes()
  _ = ebb(arguments)
  put_back(id, before, page_size)
}

fn expect_refused_as_damaged(arguments: Str) {
  before = data_bytes()
  outcome = run_command("db {arguments}")
  expect outcome.exit_code == 1 and outcome.stderr.starts_with("ebb: the store is damaged: ")
  expect data_bytes() == before
}

test "no change cuts off the pages that a header's lost write leaves uncounted" with scenarios {
  with_store(() => {
    lose_write(0, 128, "put pets 1 {"x".repeat(300)}")
    expect_refused_as_damaged(each("shrink", "create vets", "delete pets 2"))
  })
}

const wrong_about_free_pages =
  "the store is damaged: page 0 and the map disagree about which pages are free"

test "a shrink doesn't cut off a row that a lost write left out of the map" with scenarios {
  scenarios.run(main, autostart: false, () => {
    for command in ["init", "create t", "create u"] { _ = ebb(command) }

    // If the row replaces one of its size, the map still has the right number of free pages.
    if each(false, true) { _ = ebb("put u 1 {"o".repeat(5000)}") }
    _ = ebb("load t", List.filled_by(2000, key => "{key}\t{"x".repeat(100)}\n").join(""))
    lose_write(1, 4096, "put u 1 {"n".repeat(5000)}")
    _ = ebb("delete-range t 0 999")

    before = data_bytes()
    expect run_command("db shrink --pages {each(0, 1000)}") == refusal(wrong_about_free_pages)
    expect data_bytes() == before and ebb("get u 1") == "{"n".repeat(5000)}\n"
  })
}

test "a put takes no hole once the map or the header has lost a write" with scenarios {
  with_store(() => {
    _ = ebb("put pets 1 {"x".repeat(300)}") + ebb("delete pets 1")
    lose_write(each(0, 1), 128, "put pets 2 {"y".repeat(100)}")
    expect run_command("db put pets 4 {"w".repeat(100)}") == refusal(wrong_about_free_pages)
    expect ebb("get pets 2") == "{"y".repeat(100)}\n"
  })
}

test "a leaf that lost a write can't free or claim another table's pages" with scenarios {
  with_store(() => {
    _ = ebb("create vets") + ebb("put pets 1 {"x".repeat(300)}")
    lose_write(2, 128, "delete pets 1")
    _ = ebb("put vets 1 {"y".repeat(300)}")  // This takes the pages that the old leaf points to.
    expect_refused_as_damaged(each("delete pets 1", "put pets 1 a", "put pets 2 a", "drop pets"))
    _ = ebb("shrink")
    expect ebb("get vets 1") == "{"y".repeat(300)}\n"
  })
}

test "a put doesn't go into a freed leaf by a branch that lost a write" with scenarios {
  with_store(() => {
    for key in 1..=6 { _ = ebb("put pets {key} {"x".repeat(50)}") }
    lose_write(2, 128, "delete-range pets 5 6")
    expect_refused_as_damaged("put pets 6 {"y".repeat(60)}")
  })
}

test "a put doesn't go into another table by a root that has moved" with scenarios {
  with_store(() => {
    // The table's page is the first to move, and then its root.
    _ = ebb("create vets") + ebb("drop pets") + ebb("shrink --pages 1")
    lose_write(2, 128, "shrink --pages 1")
    _ = ebb("create cats")
    expect_refused_as_damaged("put vets 1 a")
    expect ebb("scan cats") == ""
  })
}

type NearKey = Int where 0 <= it < 35

type Change =
  | load(first: NearKey, count: NearKey)
  | delete_range(NearKey, NearKey)
  | shrink(StepPages)
  | repack

fn succeeds_or_finds_damage(arguments: Str, input: [u8] = []) -> ignorable Bool {
  outcome = run_command("db {arguments}", input: input)
  if outcome.exit_code == 0 { return true }
  expect outcome.exit_code == 1 and outcome.stderr.starts_with("ebb: the store is damaged: ")
  false
}

fn try_change_to_pets(change: Change) -> ignorable Bool {
  match change {
    :load(first, count) => succeeds_or_finds_damage("load pets", sample_rows(first, first + count))
    :delete_range(a, b) => succeeds_or_finds_damage("delete-range pets {min(a, b)} {max(a, b)}")
    :shrink(limit) => succeeds_or_finds_damage("shrink --pages {limit}")
    :repack => succeeds_or_finds_damage("repack pets")
  }
}

fn pointers_at(data: [u8], id: PageId) -> List<PageId> {
  page_format.decode(data[id * 128..(id + 1) * 128], id).pointers()
}

// The new table's rows fill every hole, so that a stale pointer leads to one of their pages.
fn expect_a_new_table_is_safe_from(change: Change) {
  rows = sample_rows(100, 160)
  if not succeeds_or_finds_damage("create vets") { return }
  if not succeeds_or_finds_damage("load vets", rows) { return }
  for next in [change, :delete_range(0, 34), :shrink(20)] { try_change_to_pets(next) }
  expect ebb("scan vets") == rows
}

test "whichever page a lost write leaves with stale pointers, another table's rows are safe" (
  lost: Change,
  later: Change,
) with scenarios {
  with_store(() => {
    _ = ebb("load pets", sample_rows(0, 30)) + ebb("delete-range pets 10 19")
    before = data_bytes()
    expect try_change_to_pets(lost)
    after = data_bytes()
    for id in 0..min(before.size, after.size) / 128 {
      if pointers_at(before, id) == pointers_at(after, id) { continue }
      write_file("db/data", after)
      put_back(id, before)
      expect_a_new_table_is_safe_from(later)
    }
  })
}

// It has the table pets, with the rows below, and pages 4 and 5 are free.
const first_version: [u8] = embed "samples/first_version.data"

fn first_version_rows() -> Text {
  "-5\tcat\n2\t{2.zero_pad(60)}\n3\t{3.zero_pad(45)}\n4\t{4.zero_pad(45)}\n"
}

test "a store from before there were fingerprints is read, and gets them at its next change"
    with scenarios {
  with_store(() => {
    write_file("db/data", first_version)
    expect ebb("scan pets") == first_version_rows() and ebb("check") == "ok\n"
    expect ebb("shrink --pages 0") == "moved 0 pages, returned 0 bytes, 2 free pages left\n"
    expect page_format.decode(data_bytes()[..128], 0) is :header(header)
      and not fingerprint.are_missing(header)
    expect ebb("shrink") == "moved 2 pages, returned 256 bytes, 0 free pages left\n"
    expect ebb("scan pets") == first_version_rows() and ebb("check") == "ok\n"
  })
}

test "a store from before there were fingerprints isn't given them if its map is wrong"
    with scenarios {
  with_store(() => {
    write_file("db/data", first_version)
    replace_entry(8, none)  // This is the last page.
    expect_refused_as_damaged("shrink")
  })
}
