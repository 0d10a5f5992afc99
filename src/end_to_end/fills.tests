// Repacking with --fill.
import random
import server/scenarios { CommandResult, run_command, start_command }
import ../main { data_bytes, ebb, with_machine, with_store }
import ../pager { changing }
import ../shapes
import ./samples { not_spread, nothing_repacked, warnings_for, with_holes }

// Runs a scene with a table named events, which has four full leaves of six rows.
fn with_full_leaves(scene: fn()) {
  with_machine(() => {
    expect ebb("init --page-size 128") == "" and ebb("create events") == ""
    rows = List.filled_by(24, at => "{at + 1}\tevent {(at + 1).zero_pad(4)}\n").join("")
    expect ebb("load events", rows) == "loaded 24 rows\n"
    scene()
  })
}

test "a repack fills each leaf to its share, and doesn't save the fill" with scenarios {
  with_full_leaves(() => {
    expect ebb("delete events 2 4 6 8 10 12 14 16 18 20 22 24") == "deleted 12 rows\n"
    expect ebb("repack --fill 66 --dry-run")
      == "events: 5 pages, 5 when packed\nwould return 0 bytes\n"
    expect ebb("repack events --fill 67").lines() == [
      "freed 1 page, moved 0 pages, returned 128 bytes, 0 free pages left",
      "in all: freed 1 page, moved 0 pages, returned 128 bytes, 0 free pages left",
    ]

    expect ebb(each("repack --dry-run", "repack --dry-run --fill 100"))
      == "events: 4 pages, 3 when packed\nwould return 128 bytes\n"

    // Each leaf has room for two more rows.
    size = data_bytes().size
    for key in [2, 4, 10, 12, 18, 20] { _ = ebb("put events {key} 'event {key.zero_pad(4)}'") }
    expect data_bytes().size == size and ebb("check") == "ok\n"
  })
}

test "a fill that isn't a whole number from 50 to 100 is refused" with scenarios {
  with_holes(() => {
    before = data_bytes()
    command = each("db repack", "db repack --dry-run")
    for fill in ["49", "101", "0", "-70", "70.5", "70%", "most", "''", "", "9".repeat(20)] {
      outcome = run_command("{command} --fill {fill}")
      expect (outcome.exit_code, outcome.stdout) == (2, "") and outcome.stderr.contains("fill")
      expect data_bytes() == before
    }
  })
}

test "a fill doesn't make the file longer, and says that leaves stay over their share"
    with scenarios {
  with_full_leaves(() => {
    before = data_bytes()
    expect run_command("db repack --fill 50 --dry-run") == CommandResult {
      stdout: "events: 5 pages, 5 when packed\nwould return 0 bytes\n",
      stderr: not_spread("events", 50),
    }

    expect run_command("db repack --fill 50")
      == CommandResult { stdout: nothing_repacked, stderr: not_spread("events", 50) }
    expect run_command("db repack events --fill 99 --pages 1")
      == CommandResult { stdout: nothing_repacked, stderr: not_spread("events", 99) }
    expect data_bytes() == before
    expect ebb("stats") == "file bytes: 1024\npage bytes: 128\npages: 8\nfree pages: 0\n"
    expect ebb("scan events --from 23") == "23\tevent 0023\n24\tevent 0024\n"
  })
}

test "a repack and its dry run name just the tables that are left with a leaf over its share" (
  seed: u64,
) with scenarios {
  with_store(() => {
    var rng = random.new(seed)
    changing("db", (edit pager) => {
      for name in ["two words", "ants", "vets"] {
        shapes.add_ragged_table(edit pager, name, rng.below(15), edit rng)
      }

      shapes.add_free_pages(edit pager, rng.below(10))
    })

    (only, names): (Text, List<Text>) = if rng.below(4) == 0 {
      ("vets", ["vets"])
    } else {
      ("", ["ants", "pets", "two words", "vets"])
    }

    fill = 50 + rng.below(51)
    forecast = run_command("db repack {only} --fill {fill} --dry-run")
    repacking =
      start_command("db repack {only} --fill {fill} --pages {1 + rng.below(20)} --pause 1s")

    // A shrink cuts off the pages that were kept for spreading.
    is_disturbed = each(false, true)
    scenarios.wait(1s * rng.below(15))
    if is_disturbed { _ = ebb("shrink") }

    expect repacking.wait_for_exit(1h) == 0 and forecast.exit_code == 0
    expect repacking.stderr() == warnings_for(names, fill)
    expect is_disturbed or forecast.stderr == repacking.stderr()
  })
}

test "a fill spreads full leaves into the pages that a deletion has freed" with scenarios {
  with_full_leaves(() => {
    expect ebb("delete-range events 13 24") == "deleted 12 rows\n"
    rows = ebb("scan events")
    expect ebb("repack --fill 50 --dry-run")
      == "events: 3 pages, 5 when packed\nwould return 0 bytes\n"
    expect ebb("repack --fill 50 --pages {each(1, 1000)} --pause 1s")
      .ends_with("in all: freed -2 pages, moved 0 pages, returned 0 bytes, 0 free pages left\n")
    expect ebb("scan events") == rows and ebb("check") == "ok\n"

    spread = data_bytes()
    expect ebb("repack --fill 50") == nothing_repacked and data_bytes() == spread
  })
}

test "whatever stops a spreading, the rows are the same and the next one finishes" with scenarios {
  with_full_leaves(() => {
    _ = ebb("delete-range events 13 24")
    (rows, size) = (ebb("scan events"), data_bytes().size)
    simulate(() => { _ = run_command("db repack --fill 50 --pages 3") })
    expect ebb("scan events") == rows and ebb("check") == "ok\n" and data_bytes().size == size

    _ = ebb("repack --fill 50")
    scenarios.power_loss()
    expect ebb("repack --fill 50 --dry-run")
      == "events: 5 pages, 5 when packed\nwould return 0 bytes\n"
    expect ebb("scan events") == rows and ebb("check") == "ok\n"
  })
}
