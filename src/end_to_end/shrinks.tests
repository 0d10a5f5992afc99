// The shrink command: its reports, other commands beside it, and kills.
import server/scenarios { check_concurrent, run_command, start_command }
import ../main { data_bytes, ebb, numbers_in, with_store }
import ./samples { sample_rows, with_holes }

fn expect_next_shrink_finishes() {
  expect ebb("scan pets") == sample_rows(40, 60) and ebb("check") == "ok\n"

  size_before = data_bytes().size
  report = ebb("shrink")
  scenarios.power_loss()
  size = data_bytes().size
  expect report.ends_with("returned {size_before - size} bytes, 0 free pages left\n")
  expect numbers_in(ebb("stats")) == [size, 128, size / 128, 0]
  expect ebb("scan pets") == sample_rows(40, 60) and ebb("check") == "ok\n"
}

test "a shrink reports the pages that it moved and the bytes that it returned" with scenarios {
  with_store(() => {
    _ = ebb("load pets", "1\t{"x".repeat(1000)}\n2\t{"y".repeat(300)}\n3\t{"z".repeat(100)}\n")
    _ = ebb("delete pets 1 3")  // This leaves 9 free pages, 3 in use and 1 free.
    expect ebb("shrink --pages 0") == "moved 0 pages, returned 128 bytes, 9 free pages left\n"
    expect ebb("shrink --pages 1") == "moved 1 page, returned 128 bytes, 8 free pages left\n"
    expect ebb("shrink") == "moved 2 pages, returned 1024 bytes, 0 free pages left\n"
    expect ebb("shrink") == "moved 0 pages, returned 0 bytes, 0 free pages left\n"
    expect ebb("scan pets") == "2\t{"y".repeat(300)}\n"
    expect data_bytes().size == 7 * 128 and ebb("check") == "ok\n"
  })
}

test "shrink --all takes steps until no free page remains" with scenarios {
  with_holes(() => {
    size_before = data_bytes().size
    output = ebb("shrink --all --pages 4")
    lines = output.lines()
    moves = lines[..lines.size - 1].filter_map(line => line.words().get(1)?.to_int())
    returned = size_before - data_bytes().size
    expect moves.size > 2 and moves.all(count => count <= 4)
    expect lines[lines.size - 1]
      == "in all: moved {moves.sum()} pages, returned {returned} bytes, 0 free pages left"
    expect ebb("scan pets") == sample_rows(40, 60) and ebb("check") == "ok\n"
    expect run_command("db shrink --all --pages 0").exit_code == 2
  })
}

test "shrink --all goes on to the last free page" with scenarios {
  with_store(() => {
    _ = ebb("load pets", "1\t{"x".repeat(300)}\n2\t{"y".repeat(300)}\n") + ebb("delete pets 1")
    expect ebb("shrink --all --pages 1").lines() == [
      "moved 1 page, returned 128 bytes, 2 free pages left",
      "moved 1 page, returned 128 bytes, 1 free page left",
      "moved 1 page, returned 128 bytes, 0 free pages left",
      "in all: moved 3 pages, returned 384 bytes, 0 free pages left",
    ]

    expect ebb("shrink --all")
      .ends_with("in all: moved 0 pages, returned 0 bytes, 0 free pages left\n")
  })
}

test "other commands go on between the steps of a shrink" with scenarios {
  with_holes(() => {
    shrinking = start_command("db shrink --all --pages 1 --pause 1s")
    for key in 60..65 {
      scenarios.wait(1500ms)
      _ = ebb("load pets", sample_rows(key, key + 1))
      _ = ebb("delete pets {key - 20}")
      expect ebb("scan pets") == sample_rows(key - 19, key + 1) and shrinking.exit_code() is none
    }

    expect shrinking.wait_for_exit(5m) == 0 and ebb("stats").ends_with("free pages: 0\n")
    expect ebb("scan pets") == sample_rows(45, 65) and ebb("check") == "ok\n"
  })
}

test "a command that runs beside a shrink acts as if they took turns" with scenarios {
  other = each("db shrink --pages 3", "db put pets 7 cat", "db delete pets 59", "db scan pets")
  (first, second) = if each(false, true) { ("db shrink", other) } else { (other, "db shrink") }
  with_holes(() => check_concurrent(first, second, reads: ["db scan pets", "db check", "db stats"]))
}

test "whatever stops a shrink, the rows are the same and the next one finishes" with scenarios {
  with_holes(() => {
    simulate(() => { _ = run_command("db shrink --all --pages 15") })
    expect_next_shrink_finishes()
  })
}

test "a cut that was killed before its sync is made to last by the next shrink" with scenarios {
  with_holes(() => {
    simulate(replay: "crash(Disk.sync_yielding, 10)", () => {
      _ = run_command("db shrink --all --pages 15")
    })

    expect_next_shrink_finishes()
  })
}
