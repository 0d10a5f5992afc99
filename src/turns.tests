// These tests run readers and changes as tasks, in simulated time.
import io
import system { FakeDisk }
import tasks
import ./data_file { DataFile }

with Fs, Disk, FileInfo, FileControl = FakeDisk.new()

type Tenths = Int where 1 <= it <= 40

type Read =
  | steady(Tenths)   // It reads pages all the while.
  | stalled(Tenths)  // Nothing takes its output for that long.
  | feeding(Tenths)  // Each of its pages starts a read of 100 ms, and it waits for that to end.

fn sleep(time: Duration) { expect tasks.sleep(time) is :woke }

fn run_read(kind: Read) {
  file = DataFile.open_to_read("db")
  if kind is not :steady(_) and not file.turn.may_stall() {
    _ = take file
    return print_rows(kind, () => {})
  }

  print_rows(kind, () => { _ = file.read(0) })
}

fn print_rows<E>(kind: Read, read_page: fn() fails E) {
  match kind {
    :steady(tenths) => for _ in 0..tenths {
      read_page()
      sleep(100ms)
    }
    :stalled(tenths) => sleep(100ms * tenths)
    :feeding(tenths) => for _ in 0..tenths {
      read_page()
      file = DataFile.open_to_read("db")
      sleep(100ms)
      _ = take file
    }
  }
}

fn run_change() {
  _file = DataFile.open_to_change("db")
  sleep(20ms)
}

fn time_taken<E>(work: fn() fails E) -> Duration {
  start = Clock.monotonic()
  work()
  Clock.monotonic() - start
}

// Runs `work` beside some loops, which start a moment apart. They stop after it, or in a minute.
fn beside_loops<E>(
  count: Size,
  repeated: concurrent fn(Int) fails E,
  work: concurrent fn() fails E,
) {
  end = Clock.monotonic() + 1m
  _ = tasks.all(
    () => tasks.each_index(count, at => {
      sleep(70ms * at)
      while not io.exists("done") and Clock.monotonic() < end { repeated(at) }
    }),
    () => {
      sleep(330ms)
      work()
      io.save("done", "")
    },
  )
}

type Reads = List<Read> where 1 <= it.size <= 3

test "whatever reads keep coming, a change gets its turn and each read ends" (reads: Reads) {
  data_file.create("db", 128)
  beside_loops(
    reads.size,
    at => { expect time_taken(() => run_read(reads[at])) < 20s },
    () => for _ in 0..2 { expect time_taken(run_change) < 20s },
  )
}
