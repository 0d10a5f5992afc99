// Prints what a read finds, and doesn't let output that isn't being taken keep a change waiting.
//
// Another task does the printing, so the read can stop waiting for it. The rest of the output then
// piles up in memory, and is printed after the read has let go of the store.
import io
import tasks
import ./turns { Turn }

// The read has stalled if a piece takes a second to go, so these are no larger than a few pages.
const piece_bytes = 8192

shared port Unprinted = Pieces { push, pop, is_empty }
default Unprinted = Pieces {}

const changed = tasks.Notify.new()

// An empty piece ends the output.
type Pieces { waiting: Deque<List<u8>> = Deque() }

fn Pieces.push(edit self, take piece: List<u8>) { @waiting.push_back(piece) }
fn Pieces.pop(edit self) -> List<u8>? { @waiting.pop_front() }
fn Pieces.is_empty(self) -> Bool { @waiting.is_empty() }

pub type Spool { piece: List<u8> = [], is_setting_aside: Bool = false }

// Prints what `read` adds to the spool, even if it then fails.
pub fn printing<E>(read: fn(edit Spool) fails E) {
  _ = tasks.all(
    () => {
      var spool = Spool {}
      read(edit spool) catch failure {
        spool.finish()
        fail failure
      }

      spool.finish()
    },
    () => tasks.uncanceled(forever, print_pieces),
  )
}

// A line is only split between writes if it's longer than a piece.
pub fn Spool.add(edit self, line: [u8], turn: Turn) {
  for part in line.chunks(piece_bytes) {
    if @piece.size + part.size > piece_bytes {
      send(@piece)
      @piece.clear()
      @wait_for_output(turn)
    }

    @piece.extend(part)
  }
}

// A read waits for each piece to be taken, so that it holds few rows. It stops waiting, for good,
// if it isn't allowed to stall, or once it has stalled and a change is waiting.
fn Spool.wait_for_output(edit self, turn: Turn) {
  if not turn.may_stall() { @is_setting_aside = true }
  var limit = Duration.from_ms(turns.patience)
  while not @is_setting_aside and not changed.wait_until(limit, () => Unprinted.is_empty()) {
    if tasks.is_canceled() { fail io.error("standard output", :canceled) }
    @is_setting_aside = turn.is_holding_up_a_change()
    limit = 100ms
  }
}

fn Spool.finish(self) {
  if not @piece.is_empty() { send(@piece) }
  send([])
}

fn send(piece: [u8]) {
  Unprinted.push(copy piece)
  changed.wake_all()
}

fn print_pieces() {
  while changed.wait_for_item(() => Unprinted.pop()) is :ok(piece) and not piece.is_empty() {
    changed.wake_all()
    io.write_stdout(piece) catch io.Error { reason: :closed, .. } {
      io.with_stdout(add => add(piece))  // This ends the program, as it does any other command.
    }
  }
}
