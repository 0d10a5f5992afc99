// Decides who has the store next.
//
// The lock on the store's folder is all that keeps a change apart from other commands. This module
// only decides when to ask for it, so a mistake here can delay a command but can't harm a row.
//
// Commands go in the order that they came, and reads go together. But a read that has stalled may
// be waiting for a later read, as when a scan feeds gets. Then `admit_read` lets reads go first.
//
// line.stet keeps a command's place while it waits, and marks.stet is how it sees the others.
import io
import ./line { Place }
import ./marks { Marks, Role, Wait, now }

// These are in milliseconds.
pub const patience = 1000  // How long a pause has to be to count as a stall.
const long_stall = 3000    // One this long isn't waited for, even if a change has only just come.

// A command has the store until this is dropped.
pub type Turn { lock: io.Lock, marks: Marks, role: Role }

// Waits until nobody is changing the store, and the changes that came earlier have been made.
pub fn wait_to_read(folder: io.Folder, take data_file: io.File) -> Turn {
  var place = Place(folder, data_file, is_change: false)
  loop {
    if place.is_among_first_reads()
        and admit_read(look_ahead(place)) is some(role)
        and try_lock(folder, 0s, shared: true) is some(lock) {
      return Turn { lock, marks: place.leave(role), role }
    }

    place.wait_a_moment([:to_read])
  }
}

// Waits until nobody else has the store, and all that came earlier have had it.
pub fn wait_to_change(folder: io.Folder, take data_file: io.File) -> Turn {
  var place = Place(folder, data_file, is_change: true), gives_way_until = 0
  loop {
    if may_change(place) {
      // This allows for a command that's between taking the lock and making its mark.
      if try_lock(folder, 50ms, shared: false) is some(lock) {
        return Turn { lock, marks: place.leave(:changing), role: :changing }
      }

      // The outsider may be waiting for a read. We only give way for a while, since we can't tell
      // that it has gone until the reads have ended.
      if now() >= max(place.arrival + patience, gives_way_until) and may_change(place) {
        gives_way_until = now() + patience
      }
    }

    var waits: List<Wait> = [:to_change]
    if now() < gives_way_until { waits.push(:for_outsider) }
    if now() >= place.arrival + patience and not place.is_behind(:to_change) {
      waits.push(:overdue)
    }

    place.wait_a_moment(waits)
  }
}

fn may_change(place: Place) -> Bool { place.is_first() and not place.marks.is_store_taken() }

// Returns none if the lock is held elsewhere for all of `wait`.
pub fn try_lock(folder: io.Folder, wait: Duration, shared: Bool) -> io.Lock? {
  folder.lock(wait, shared) catch io.Error { reason: :busy, .. } { none }
}

// If this is false, a read has to end without waiting for anything, such as room for its output.
pub fn Turn.may_stall(self) -> Bool { @role is not :hurrying }

pub fn Turn.is_holding_up_a_change(self) -> Bool { @marks.is_anyone_waiting(:to_change) }

// Shows that a read hasn't stalled. If it has, it goes on showing that, or else each read that it
// feeds would have to wait for it to stall again.
pub fn Turn.note_progress(self) {
  if @role is :changing { return }
  end = now()
  start = if @may_stall() { max(end - patience, 0) } else { 0 }
  @marks.show_progress(@role, start, end)
}

// What a read can see of the commands that came before it.
data Ahead {
  has_change: Bool,  // A change is waiting, and not for an outsider.
  is_stalled_in_turn: Bool,
  is_stalled_out_of_turn: Bool,
}

// Returns none if the read has to wait.
fn admit_read(ahead: Ahead) -> Role? {
  // A read waits just when there's a change to wait for, and no read has stalled in its way.
  claim (result is none)
    == (ahead.has_change and not ahead.is_stalled_in_turn and not ahead.is_stalled_out_of_turn)

  // Only the reads that came before a change can let in others that may stall, so those run out.
  claim if ahead.has_change {
    result is none or result == :hurrying or (result == :overtaking and ahead.is_stalled_in_turn)
  }

  if not ahead.has_change { return :in_turn }
  if ahead.is_stalled_in_turn { return :overtaking }
  if ahead.is_stalled_out_of_turn { return :hurrying }
  none
}

fn look_ahead(place: Place) -> Ahead {
  is_overdue = place.is_behind(:overdue)
  since = now() - (if is_overdue { patience } else { long_stall })
  Ahead {
    has_change: place.is_behind(:to_change) and not place.is_behind(:for_outsider),
    is_stalled_in_turn: place.marks.has_stalled(:in_turn, since),
    is_stalled_out_of_turn: place.marks.has_stalled(:overtaking, since)
      or place.marks.has_stalled(:hurrying, since),
  }
}
