// Commands that wait for one another, and a store that changes hands as one runs.
import io
import sim
import server/scenarios {
  CommandResult, check_concurrent, read_file_bytes, run_command, start_command, write_file,
}
import ../data_file
import ../main { data_bytes, ebb, with_machine, with_store }
import ./samples { sample_rows, with_holes }

// Returns what a user can see of a store, which has to be sound.
fn contents_of(store: Str) -> List<Text> {
  expect run_command("{store} check") == CommandResult { stdout: "ok\n" }
  ["stats", "scan pets"].map(command => run_command("{store} {command}").stdout)
}

fn copy_store(from: Str, to: Str) {
  io.make_folders("./{to}")
  write_file("{to}/data", read_file_bytes("{from}/data") else panic("the data file is missing"))
}

test "a scan that has to hurry prints what any other would, up to a damaged page" with scenarios {
  with_store(() => {
    _ = ebb("load pets", sample_rows(0, 20) + "20\tcat\n")
    if each(false, true) { write_file("db/data", data_bytes().replace("cat", "cow")) }
    usual = run_command("db scan pets")
    expect usual.stdout.starts_with(sample_rows(0, 10))

    in_turn = data_file.DataFile.open_to_read("db")
    change = start_command("db create vets")
    scenarios.wait(2s)
    overtaking = data_file.DataFile.open_to_read("db")
    _ = take in_turn
    expect not data_file.DataFile.open_to_read("db").turn.may_stall()
    expect run_command("db scan pets") == usual and change.exit_code() is none

    _ = take overtaking
    expect change.wait_for_exit(1s) == 0
  })
}

test "a command that's suspended as it waits holds nobody up, and then has its place again"
    with scenarios {
  with_store(() => {
    first_read = data_file.DataFile.open_to_read("db")
    early = start_command("db put pets 1 early")
    scenarios.wait(100ms)
    early.signal(:stop)
    _ = take first_read
    expect start_command("db put pets 2 cat").wait_for_exit(2100ms) == 0

    second_read = data_file.DataFile.open_to_read("db")
    late = start_command("db put pets 1 late")
    scenarios.wait(100ms)
    early.signal(:cont)
    scenarios.wait(100ms)
    _ = take second_read
    expect late.wait_for_exit(1s) == 0 and early.exit_code() == 0
    expect ebb("get pets 1") == "late\n"
  })
}

test "of two inits at the same time, one makes the store" with scenarios {
  with_machine(() => {
    check_concurrent("db init", "db init --page-size 128", reads: ["db stats"])
  })
}

test "a command changes just one store, in full, whenever another takes its folder's name"
    with scenarios {
  with_holes(() => {
    command = each("shrink", "delete-range pets 42 55")
    before = contents_of("db")
    for name in ["other", "undisturbed"] { copy_store("db", name) }
    expected = run_command("undisturbed {command}")
    after = contents_of("undisturbed")

    operation = each(1..=150)
    (outcome, swapped) = sim.pause_at_file_operation(
      operation,
      1m,
      () => run_command("db {command}"),
      _ => {
        io.rename("db", "moved")
        io.rename("other", "db")
      },
    )

    expect outcome == expected
    if swapped is none { return }
    expect operation < 150  // So no operation was left out.
    expect [contents_of("db"), contents_of("moved")].sorted() == [before, after].sorted()
  })
}
