// These tests print to a pipe whose other end dawdles, or runs commands, in simulated time.
import system { FakeDisk, Stdout }
import ./data_file { DataFile }
import ./helpers { sleep }

with Fs, Disk, FileInfo, FileControl = FakeDisk.new(), Tally = Counts {}

shared port Tally = Counts { note_added, note_taken, taken, most_held }

type Counts { added: Int = 0, bytes_taken: List<u8> = [], held: Int = 0 }

fn Counts.note_added(edit self, count: Int) {
  @added += count
  @held = max(@held, @added - @bytes_taken.size)
}

fn Counts.note_taken(edit self, bytes: [u8]) { @bytes_taken.extend(bytes) }
fn Counts.taken(self) -> List<u8> { @bytes_taken }
fn Counts.most_held(self) -> Int { @held }

type Tenths = Int where 1 <= it <= 40

// What the other end does before it takes a piece.
type Reaction = take_it | pause(Tenths) | run_read | run_change
type Reactions = List<Reaction> where it.size <= 8

type Pipe { reactions: List<Reaction> }

Pipe is Stdout {
  fn write(self, _data: [u8]) { panic("this would keep the read from noticing a change") }
  fn flush(self) -> Stdout.flush { :done }

  fn write_unbuffered(self, data: [u8], _more_ms: Int) -> Stdout.write_unbuffered {
    react(@reactions.get(Tally.taken().size / piece_bytes) else :take_it) catch e { panic("{e}") }
    Tally.note_taken(data)
    :done
  }
}

fn react(reaction: Reaction) {
  match reaction {
    :take_it => {}
    :pause(tenths) => sleep(100ms * tenths)
    :run_read => { _ = DataFile.open_to_read("db") }
    :run_change => { _ = DataFile.open_to_change("db") }
  }
}

// Prints 12 pieces' worth of lines, some of which are longer than a piece.
fn scan_into(reactions: [Reaction]) {
  lines = List.filled_by(60, at => List.filled(if at % 20 == 7 { 20_000 } else { 700 }, u8(at)))
  with Stdout = Pipe { reactions } {
    printing((edit spool) => {
      file = DataFile.open_to_read("db")
      for line in lines {
        _ = file.read(0)
        spool.add(line, file.turn)
        Tally.note_added(line.size)
      }
    })
  }

  expect Tally.taken() == lines.flat_map(line => line)
}

test "whatever takes a read's output, a change gets its turn and all is printed" (
  reactions: Reactions,
  arrival: Tenths,
) {
  data_file.create("db", 128)
  _ = tasks.all(
    () => {
      expect tasks.within(1m, () => scan_into(reactions)) is :whole(_)
    },
    () => {
      sleep(100ms * arrival)

      // It waits for as long as output keeps being taken, and then for one stall.
      taking = reactions.sum(it => if it is :pause(tenths) and tenths <= 11 { tenths } else { 0 })
      expect tasks.within(100ms * taking + 2500ms, () => react(:run_change)) is :whole(_)
    },
  )
}

test "nothing is set aside unless the read has stalled and a change waits" {
  data_file.create("db", 128)
  (tenths, other) = each((40, Reaction.run_read), (9, Reaction.run_change))
  _ = tasks.all(
    () => scan_into(List.filled(8, :pause(tenths))),
    () => {
      sleep(100ms)
      react(other)
    },
  )

  expect Tally.most_held() <= 3 * piece_bytes
}
