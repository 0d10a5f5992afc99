// The repack command and its dry run. fills.tests has what a lower fill adds.
import io
import server/scenarios {
  check_concurrent, read_file_bytes, run_command, start_command, write_file,
}
import ../data_file
import ../main {
  data_bytes, ebb, expect_refused_as_damaged, numbers_in, refusal, with_machine, with_store,
}
import ./samples { nothing_repacked, with_holes }

fn event_rows(keys: [Int]) -> Text {
  keys.map(key => "{key}\tevent {key} {".".repeat(22)}\n").join("")
}

// Every sixth has a long value.
fn thin_rows(keys: [Int]) -> Text {
  keys.map(key => "{key}\t{key.zero_pad(if key % 6 == 0 { 60 } else { 30 })}\n").join("")
}

fn kept_keys() -> List<Int> {
  List.filled_by(36, key => Int(key)).filter(key => key % 3 != 1)
}

// Runs a scene with a table of three levels whose leaves have room to spare.
fn with_thin_leaves(scene: fn()) {
  with_store(() => {
    keys = List.filled_by(36, key => Int(key))
    _ = ebb("load pets", thin_rows(keys))
    _ = ebb("delete pets {keys.filter(key => key % 3 == 1).map(key => "{key}").join(" ")}")
    scene()
  })
}

fn expect_thin_rows_kept() {
  expect ebb("scan pets") == thin_rows(kept_keys()) and ebb("check") == "ok\n"
}

const all_packed = "pets: 15 pages, 15 when packed\nwould return 0 bytes\n"

// Makes a store that has lost the first half of its rows. Each takes a quarter of a page of 1024.
fn make_half_empty(store: Str, page_size: Int) {
  rows = List.filled_by(60, key => "{key}\t{key.zero_pad(240)}\n").join("")
  for command in ["init --page-size {page_size}", "create t", "load t", "delete-range t 0 29"] {
    expect run_command("{store} {command}", input: rows).exit_code == 0
  }
}

test "a repack fills leaves that a deletion has thinned" with scenarios {
  with_store(() => {
    _ = ebb("drop pets") + ebb("create events")
    expect ebb("load events", event_rows([1, 2, 3, 4, 5, 6, 7, 8, 9])) == "loaded 9 rows\n"
    expect ebb("delete events 2 5 8") == "deleted 3 rows\n"

    before = data_bytes()
    expect ebb("repack --dry-run") == "events: 4 pages, 3 when packed\nwould return 128 bytes\n"
    for command in ["db repack", "db repack --dry-run"] {
      expect run_command("{command} orders") == refusal("there's no table named orders")
      expect run_command("{command} --pages 0").exit_code == 2 and data_bytes() == before
    }

    expect ebb(each("repack", "repack events")).lines() == [
      "freed 1 page, moved 0 pages, returned 128 bytes, 0 free pages left",
      "in all: freed 1 page, moved 0 pages, returned 128 bytes, 0 free pages left",
    ]

    expect ebb("scan events") == event_rows([1, 3, 4, 6, 7, 9]) and ebb("check") == "ok\n"
  })
}

test "a repack with nothing to do prints only its total, and changes no byte" with scenarios {
  with_store(() => {
    if each(false, true) { _ = ebb("drop pets") + ebb("shrink") }
    before = data_bytes()
    expect ebb("repack --pages {each(1, 1000)}") == nothing_repacked and data_bytes() == before
  })
}

test "a dry run counts long values and not names, and all that the file would lose" with scenarios {
  with_store(() => {
    long_name = "a".repeat(200)
    _ = ebb("create {long_name}") + ebb("put pets 1 {"x".repeat(300)}")
    _ = ebb("put pets 2 {"y".repeat(116 * 30)}") + ebb("delete pets 2")
    write_file("db/data", concat([data_bytes(), List.filled(128, u8(0))]))  // A cut was killed.

    // That's 30 free pages, one of the map and one past the end.
    expect ebb("repack --dry-run").lines() == [
      "{long_name}: 1 page, 1 when packed",
      "pets: 4 pages, 4 when packed",
      "would return 4096 bytes",
    ]

    expect ebb("repack pets --dry-run") == "pets: 4 pages, 4 when packed\nwould return 4096 bytes\n"
    expect ebb(each("repack", "repack --fill 70"))
      .ends_with("returned 4096 bytes, 0 free pages left\n")
  })
}

test "a dry run goes beside another read" with scenarios {
  with_holes(() => {
    other_read = data_file.DataFile.open_to_read("db")
    expect start_command("db repack --dry-run").wait_for_exit(100ms) == 0
    _ = take other_read
  })
}

test "a repack prints a line for each step that did something, and their sum" with scenarios {
  with_thin_leaves(() => {
    output = ebb("repack --pages {each(1, 2, 5)}")
    lines = output.lines()
    steps = lines[..lines.size - 1].map(numbers_in)
    expect steps.size > 1 and steps.all(numbers => numbers[..3].sum() > 0)
    [freed, moved, returned] =
      List.filled_by(3, at => steps.sum(numbers => numbers[at])) else panic("there are three")
    expect numbers_in(lines[lines.size - 1]) == [freed, moved, returned, 0]
    expect ebb("repack --dry-run") == all_packed
  })
}

test "whatever stops a repack, the rows are the same and the next one finishes" with scenarios {
  with_thin_leaves(() => {
    size_before = data_bytes().size
    simulate(() => { _ = run_command("db repack --pages 6") })
    expect data_bytes().size <= size_before
    expect_thin_rows_kept()

    // A power cut after the dry run may undo a killed step's cut, so each has its own starting
    // size.
    size_at_dry_run = data_bytes().size
    [_, _, promised] = numbers_in(ebb("repack --dry-run")) else panic("no forecast")
    size_after = size_at_dry_run - promised
    to_return = data_bytes().size - size_after
    expect ebb("repack").ends_with("returned {to_return} bytes, 0 free pages left\n")
    scenarios.power_loss()
    expect data_bytes().size == size_after and ebb("repack --dry-run") == all_packed
    expect_thin_rows_kept()
  })
}

test "a command that runs beside a step of a repack acts as if they took turns" with scenarios {
  other = each("db repack", "db shrink", "db put pets 8 cat", "db drop pets", "db repack --dry-run")
  with_thin_leaves(() => check_concurrent("db repack", other, reads: ["db scan pets", "db check"]))
}

test "other commands go on between the steps of a repack, and may drop its table" with scenarios {
  with_thin_leaves(() => {
    repacking = start_command("db repack pets --pages 1 --pause 1s")
    var keys = kept_keys()
    for key in [1, 34, 16, 100] {
      scenarios.wait(1500ms)
      _ = ebb("load pets", thin_rows([key])) + ebb("delete pets {key + 1}") + ebb("shrink")
      keys = (keys + [key]).filter(other => other != key + 1).sorted()
      expect ebb("scan pets") == thin_rows(keys) and repacking.exit_code() is none
    }

    is_dropped = each(false, true)
    if is_dropped { _ = ebb("drop pets") }
    expect repacking.wait_for_exit(5m) == 0 and ebb("stats").ends_with("free pages: 0\n")
    expect ebb("check") == "ok\n" and (is_dropped or ebb("scan pets") == thin_rows(keys))
  })
}

test "a repack stops if its store is replaced by one with another page size" with scenarios {
  with_machine(() => {
    make_half_empty("db", 256)
    make_half_empty("new", each(128, 1024))
    replacement = read_file_bytes("new/data") else panic("the data file is missing")
    repacking = start_command("db repack --fill {each(70, 100)} --pages 20 --pause 2s")
    scenarios.wait(1s)
    if each(false, true) {
      io.rename("db", "old")
      io.rename("new", "db")
    } else {
      io.open_to_write("db/data").write_at(0, replacement)
      io.open_to_write("db/data").resize(replacement.size)
    }

    exit_code = repacking.wait_for_exit(1m)
    expect ebb("check") == "ok\n" and data_bytes() == replacement
    expect (exit_code, repacking.stderr())
      == (1, "ebb: db: the store was replaced by one with another page size\n")
  })
}

test "a repack that meets a damaged page keeps the steps that it has made" with scenarios {
  with_thin_leaves(() => {
    (good, bad) = (26.zero_pad(30), "x".repeat(30))
    write_file("db/data", data_bytes().replace(good, bad))
    size_before = data_bytes().size
    expect_refused_as_damaged("repack --dry-run")

    outcome = run_command("db repack --pages 1")
    expect outcome.exit_code == 1 and outcome.stderr.ends_with("fails its checksum\n")
    returned = outcome.stdout.lines().sum(line => numbers_in(line)[2])
    expect returned > 0 and returned == size_before - data_bytes().size
    expect not outcome.stdout.contains("in all")

    write_file("db/data", data_bytes().replace(bad, good))
    expect_thin_rows_kept()
  })
}
