// These tests run the real main on a simulated machine. So do those in end_to_end/, which share
// the helpers below.
import server/scenarios { CommandResult, read_file_bytes, run_command, write_file }

pub fn with_machine(scene: fn()) { scenarios.run(main, autostart: false, scene) }

// Runs a command that has to succeed on the store db, and returns what it prints.
pub fn ebb(arguments: Str, input: [u8] = []) -> Text {
  outcome = run_command("db {arguments}", input: input)
  expect (outcome.exit_code, outcome.stderr) == (0, "")
  outcome.stdout
}

pub fn refusal(message: Str) -> CommandResult {
  CommandResult { exit_code: 1, stderr: "ebb: {message}\n" }
}

// Runs a scene with a store that has small pages, and an empty table named pets.
pub fn with_store(scene: fn()) {
  with_machine(() => {
    expect ebb("init --page-size 128") == "" and ebb("create pets") == ""
    scene()
  })
}

pub fn data_bytes() -> List<u8> {
  read_file_bytes("db/data") else panic("the data file is missing")
}

pub fn numbers_in(text: Str) -> List<Int> { text.words().filter_map(word => word.to_int()) }

pub fn expect_refused_as_damaged(arguments: Str) {
  before = data_bytes()
  outcome = run_command("db {arguments}")
  expect outcome.exit_code == 1 and outcome.stderr.starts_with("ebb: the store is damaged: ")
  expect data_bytes() == before
}

test "rows are put, replaced and deleted" with scenarios {
  with_store(() => {
    for row in ["-1 ant", "2 bee", "3 cat", "4 dog", "3 'old cat'"] { _ = ebb("put pets {row}") }
    expect ebb("get pets -1") == "ant\n" and ebb("get pets 3") == "old cat\n"
    expect ebb("delete pets 7 2 2") == "deleted 1 row\n"
    expect ebb("delete-range pets 4 -1") == "deleted 0 rows\n"
    expect ebb("delete-range pets -1 3") == "deleted 2 rows\n"
    expect run_command("db get pets 3") == refusal("there's no row with the key 3")
    expect ebb("get pets 4") == "dog\n"
  })
}

test "tables are created, listed and dropped" with scenarios {
  with_store(() => {
    _ = ebb("create vets")
    expect ebb("tables") == "pets\nvets\n"
    expect run_command("db create pets") == refusal("there's already a table named pets")
    _ = ebb("drop pets")
    expect ebb("tables") == "vets\n"
    expect run_command("db put pets 1 a") == refusal("there's no table named pets")
  })
}

test "a wrong store or command line is refused" with scenarios {
  with_store(() => {
    expect run_command("db init") == refusal("db: there's a store there already")
    expect run_command("other tables") == refusal("other: there's no store there")
    for wrong in [
      "other init --page-size 1000",
      "db create ''",
      "db get pets x",
      "db delete pets",
    ] {
      expect run_command(wrong).exit_code == 2
    }
  })
}

test "a damaged page is reported, and not read as rows" with scenarios {
  with_store(() => {
    _ = ebb("put pets 1 cat")
    write_file("db/data", data_bytes().replace("cat", "cow"))
    expect run_command("db get pets 1")
      == refusal("the store is damaged: page 2 fails its checksum")
  })
}

test "a deletion frees pages, and leaves the file as large as it was" with scenarios {
  with_store(() => {
    _ = ebb("put pets 1 {"x".repeat(1000)}")
    expect ebb("stats") == "file bytes: 1664\npage bytes: 128\npages: 13\nfree pages: 0\n"
    _ = ebb("delete pets 1")
    expect ebb("stats") == "file bytes: 1664\npage bytes: 128\npages: 13\nfree pages: 9\n"
    expect ebb("check") == "ok\n"
  })
}
