// These tests run readers and changes as tasks, in simulated time.
import io
import random
import system { FakeDisk }
import tasks
import ./data_file { DataFile }
import ./helpers { sleep }

with Fs, Disk, FileInfo, FileControl = FakeDisk.new()

type Tenths = Int where 1 <= it <= 40

type Read =
  | steady(Tenths)   // It reads pages all the while.
  | stalled(Tenths)  // Nothing takes its output for that long.
  | feeding(Tenths)  // Each of its pages starts a read of 100 ms, and it waits for that to end.

fn run_read(kind: Read) {
  file = DataFile.open_to_read("db")
  if kind is not :steady(_) and not file.turn.may_stall() {
    _ = take file
    return print_rows(kind, () => {})
  }

  print_rows(kind, () => { _ = file.read(0) })
}

fn print_rows<E>(kind: Read, read_page: fn() fails E) {
  match kind {
    :steady(tenths) => for _ in 0..tenths {
      read_page()
      sleep(100ms)
    }
    :stalled(tenths) => sleep(100ms * tenths)
    :feeding(tenths) => for _ in 0..tenths {
      read_page()
      file = DataFile.open_to_read("db")
      sleep(100ms)
      _ = take file
    }
  }
}

fn run_change() {
  _file = DataFile.open_to_change("db")
  sleep(20ms)
}

fn time_taken<E>(work: fn() fails E) -> Duration {
  start = Clock.monotonic()
  work()
  Clock.monotonic() - start
}

// Runs `work` beside some loops, which start a moment apart. They stop after it, or in a minute.
fn beside_loops<E>(
  count: Size,
  repeated: concurrent fn(Int) fails E,
  work: concurrent fn() fails E,
) {
  end = Clock.monotonic() + 1m
  _ = tasks.all(
    () => tasks.each_index(count, at => {
      sleep(70ms * at)
      while not io.exists("done") and Clock.monotonic() < end { repeated(at) }
    }),
    () => {
      sleep(330ms)
      work()
      io.save("done", "")
    },
  )
}

type Reads = List<Read> where 1 <= it.size <= 3

test "whatever reads keep coming, a change gets its turn and each read ends" (reads: Reads) {
  data_file.create("db", 128)
  beside_loops(
    reads.size,
    at => { expect time_taken(() => run_read(reads[at])) < 20s },
    () => for _ in 0..2 { expect time_taken(run_change) < 20s },
  )
}

// Leaves a journal, as a kill does.
fn abandon_a_change() {
  var file = DataFile.open_to_change("db")
  file.write(Map())
}

test "whatever reads come after changes that were killed, each command ends" (reads: Reads) {
  data_file.create("db", 128)
  abandon_a_change()
  beside_loops(
    reads.size,
    at => {
      expect tasks.within(20s, () => run_read(reads[at])) is :whole(_)
    },
    () => {
      expect time_taken(abandon_a_change) < 20s
      sleep(100ms)
      expect tasks.limit_waits(1s, () => data_file.create("db", 128)) fails :already_exists
      expect time_taken(run_change) < 20s
    },
  )
}

type Commands = List<Bool> where it.size <= 6

test "commands go in the order that they came, and reads go together" (are_changes: Commands) {
  data_file.create("db", 128)
  starts = tasks.map_index(are_changes.size, at => {
    sleep(10ms * at)
    _file = if are_changes[at] {
      DataFile.open_to_change("db")
    } else {
      DataFile.open_to_read("db")
    }

    start = Clock.monotonic()
    sleep(500ms)
    start
  })

  for later in 1..starts.size {
    for earlier in 0..later {
      are_all_reads = not are_changes[earlier..=later].has(true)
      expect if are_all_reads {
        starts[later] - starts[earlier] < 100ms
      } else {
        starts[later] - starts[earlier] >= 500ms
      }
    }
  }
}

// Returns when the command's turn began and ended.
fn take_turn(is_change: Bool, time: Duration) -> (MonotonicTime, MonotonicTime) {
  _file = if is_change { DataFile.open_to_change("db") } else { DataFile.open_to_read("db") }
  start = Clock.monotonic()
  sleep(time)
  (start, Clock.monotonic())
}

fn expect_in_order(are_changes: [Bool], turns: [(MonotonicTime, MonotonicTime)]) {
  for later, (start, _) in turns {
    for earlier in 0..later {
      expect start >= turns[earlier].1 or not (are_changes[earlier] or are_changes[later])
    }
  }
}

test "any queue keeps its order, and clears in little more than its commands' own time" (
  seed: u64,
) {
  var rng = random.new(seed)
  data_file.create("db", 128)
  percent_changes = rng.choice([10, 50, 100]) else panic("there's a choice")
  are_changes =
    List.filled_by(1 + rng.below(150), at => at == 0 or rng.below(100) < percent_changes)

  // They come in bursts, and some wait for long enough to slow down.
  var time = 0s
  arrivals = are_changes.map(_ => {
    time += if rng.below(30) == 0 { 10ms * rng.below(50) } else { 1ms }
    time
  })

  (held_for, each_takes) = (time + 1ms * rng.below(1500), 1ms * (1 + rng.below(5)))
  ((_, released), turns) = tasks.all(
    () => take_turn(true, held_for),
    () => tasks.map_index(are_changes.size, at => {
      sleep(arrivals[at])
      take_turn(are_changes[at], each_takes)
    }),
  )

  expect_in_order(are_changes, turns)
  for at, (_, end) in turns {
    expect end - released < 100ms + (each_takes + 2ms) * (at + 1)
  }
}

test "commands that are far back keep their order, though all those ahead go at once" (
  are_changes: Commands,
) {
  data_file.create("db", 128)
  released = each(3s, 3150ms, 3300ms)
  (_, turns) = tasks.all(
    () => tasks.each_index(4, at => {
      sleep(10ms * at)
      if at < 3 {
        _ = take_turn(at != 2, if at == 0 { released } else { 0s })
      } else {
        _places = marks.add_places(2 * line.far_back_places)
        sleep(1m)
      }
    }),
    () => tasks.map_index(are_changes.size, at => {
      sleep(100ms + 130ms * at)
      take_turn(are_changes[at], 5ms)
    }),
  )

  expect_in_order(are_changes, turns)
}

test "a read doesn't pass a change for a long read that keeps going" {
  data_file.create("db", 128)
  _ = tasks.all(
    () => {
      sleep(5s)
      expect time_taken(() => run_read(:steady(1))) > 2s
    },
    () => {
      sleep(1s)
      run_change()
    },
    () => {
      file = DataFile.open_to_read("db")
      for _ in 0..2 {
        print_rows(:steady(40), () => { _ = file.read(0) })
      }
    },
  )
}

test "reads get their turns beside loops of changes" {
  data_file.create("db", 128)
  beside_loops(
    each(1, 3),
    _ => run_change(),
    () => for _ in 0..5 { expect time_taken(() => run_read(:steady(1))) < 200ms },
  )
}

test "changes hold up a scan that feeds reads just once" {
  data_file.create("db", 128)
  _ = tasks.all(
    () => {
      expect time_taken(() => run_read(:feeding(40))) < 4s + 1200ms
    },
    () => tasks.each_index(3, at => {
      sleep(500ms * (at + 1))
      expect time_taken(run_change) < 5s
    }),
  )
}

test "reads stop waiting for changes that keep giving up, once a scan has stalled for long" {
  data_file.create("db", 128)
  _scan = DataFile.open_to_read("db")
  beside_loops(
    2,
    _ => {
      _ = tasks.within(500ms, () => run_change() catch _ {})
    },
    () => {
      expect time_taken(() => for _ in 0..40 { run_read(:steady(1)) }) < 4s + 3s
    },
  )
}

test "reads don't wait behind a change while a scan stays stalled, and needn't hurry" {
  data_file.create("db", 128)
  _scan = DataFile.open_to_read("db")
  _ = tasks.all(
    () => {
      sleep(each(1100ms, 1m))
      expect time_taken(() => { expect DataFile.open_to_read("db").turn.may_stall() }) < 10ms
    },
    () => {
      _ = tasks.within(2m, () => run_change() catch _ {})
    },
  )
}

test "another program's shared lock keeps changes out, but not the reads that it waits for" {
  data_file.create("db", 128)
  changes = each(1, 3)
  _ = tasks.all(
    () => {
      lock = io.lock("db/", shared: true)
      sleep(100ms)
      expect time_taken(() => for _ in 0..40 { run_read(:steady(1)) }) < 4s * 2
      io.save("copied", "")
      _ = take lock
    },
    () => tasks.each_index(changes, _ => {
      sleep(10ms)
      expect time_taken(run_change) < 10s and io.exists("copied")
    }),
  )
}

test "a change gets its turn among reads once another program's lock has gone" {
  data_file.create("db", 128)
  beside_loops(
    2,
    _ => run_read(:steady(5)),
    () => {
      _ = tasks.all(
        () => {
          _lock = io.lock("db/", shared: true)
          sleep(5s)
        },
        () => {
          sleep(10ms)
          expect 4s < time_taken(run_change) < 7s
        },
      )
    },
  )
}
