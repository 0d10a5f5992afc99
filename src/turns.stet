// Decides who has the store next.
//
// The lock on the store's folder is all that keeps a change apart from other commands. This module
// only decides when to ask for it, so a mistake here can delay a command but can't harm a row.
//
// Commands go in the order that they came, and reads go together. But a read that has stalled may
// be waiting for a later read, as when a scan feeds gets. Then `admit_read` lets reads go first.
//
// Commands see each other by marks, which are shared locks on bytes of the data file. A mark needs
// no right to write, and goes when its process does. Its offset gives a lane, and a time in that.
import io
import system { Disk }
import tasks

// Times are in milliseconds, on the monotonic clock that the machine's processes share.
const patience = 1000    // How long a pause has to be to count as a stall.
const long_stall = 3000  // One this long isn't waited for, even if a change has only just come.
const lane_size = 1 << 44

// What a command that has the store is doing. Each has a lane, which is marked from the time that
// the command last noted its progress.
type Role =
  | in_turn     // It's a read that had no change ahead of it.
  | overtaking  // It's a read that passed a change, because one that's in turn had stalled.
  | hurrying    // It passed because one that's overtaking had stalled, so it mustn't stall too.
  | changing

// What a command is waiting for. Each has a lane for every second, which is marked at the time that
// the command came. So one that's suspended stops counting, until it's resumed.
type Wait =
  | to_read
  | to_change
  | for_outsider  // Another program has the folder's lock, as `flock -s STORE cp` does.

// A command has the store until this is dropped.
pub type Turn { lock: io.Lock, marks: io.File, role: Role }

// Waits until nobody is changing the store, and the changes that came earlier have been made.
pub fn wait_to_read(folder: io.Folder, take marks: io.File) -> Turn {
  var place = Place { arrival: now() }
  loop {
    if admit_read(look_ahead(marks, place.arrival)) is some(role)
        and try_lock(folder, 0s, shared: true) is some(lock) {
      return place.begin_turn(lock, marks, role)
    }

    place.wait_a_moment(folder, marks, [:to_read])
  }
}

// Waits until nobody else has the store, and all that came earlier have had it.
pub fn wait_to_change(folder: io.Folder, take marks: io.File) -> Turn {
  var place = Place { arrival: now() }, gives_way_until = 0
  loop {
    if place.is_next(marks) {
      // This allows for a command that's between taking the lock and making its mark.
      if try_lock(folder, 50ms, shared: false) is some(lock) {
        return place.begin_turn(lock, marks, :changing)
      }

      // The outsider may be waiting for a read. We only give way for a while, since we can't tell
      // that it has gone until the reads have ended.
      if now() >= max(place.arrival + patience, gives_way_until) and place.is_next(marks) {
        gives_way_until = now() + patience
      }
    }

    if now() < gives_way_until {
      place.wait_a_moment(folder, marks, [:to_change, :for_outsider])
    } else {
      place.wait_a_moment(folder, marks, [:to_change])
    }
  }
}

// Returns none if the lock is held elsewhere for all of `wait`.
pub fn try_lock(folder: io.Folder, wait: Duration, shared: Bool) -> io.Lock? {
  folder.lock(wait, shared) catch io.Error { reason: :busy, .. } { none }
}

// If this is false, a read has to end without waiting for anything, such as room for its output.
pub fn Turn.may_stall(self) -> Bool { @role is not :hurrying }

// Shows that a read hasn't stalled. If it has, it goes on showing that, or else each read that it
// feeds would have to wait for it to stall again.
pub fn Turn.note_progress(self) {
  if @role is :changing { return }
  end = now()
  start = if @may_stall() { max(end - patience, 0) } else { 0 }
  set_mark(@marks, role_lane(@role) + start, end + 1 - start, :unlock)
}

// What a read can see of the commands that came before it.
data Ahead {
  has_change: Bool,  // A change is waiting, and not for an outsider.
  is_stalled_in_turn: Bool,
  is_stalled_out_of_turn: Bool,
}

// Returns none if the read has to wait.
fn admit_read(ahead: Ahead) -> Role? {
  // A read waits just when there's a change to wait for, and no read has stalled in its way.
  claim (result is none)
    == (ahead.has_change and not ahead.is_stalled_in_turn and not ahead.is_stalled_out_of_turn)

  // Only the reads that came before a change can let in others that may stall, so those run out.
  claim if ahead.has_change {
    result is none or result == :hurrying or (result == :overtaking and ahead.is_stalled_in_turn)
  }

  if not ahead.has_change { return :in_turn }
  if ahead.is_stalled_in_turn { return :overtaking }
  if ahead.is_stalled_out_of_turn { return :hurrying }
  none
}

fn look_ahead(marks: io.File, arrival: Int) -> Ahead {
  is_overdue = is_waiting(marks, :to_change, now() - patience)
  since = now() - (if is_overdue { patience } else { long_stall })
  Ahead {
    has_change: is_waiting(marks, :to_change, arrival)
      and not is_waiting(marks, :for_outsider, arrival),
    is_stalled_in_turn: has_stalled(marks, :in_turn, since),
    is_stalled_out_of_turn: has_stalled(marks, :overtaking, since)
      or has_stalled(marks, :hurrying, since),
  }
}

fn has_stalled(marks: io.File, role: Role, since: Int) -> Bool {
  is_marked(marks, role_lane(role), since)
}

fn is_waiting(marks: io.File, wait: Wait, came_before: Int) -> Bool {
  is_marked(marks, wait_lane(wait, now()), came_before)
}

// A command's place in the line. `offsets` are those of the marks that it has made.
type Place { arrival: Int, offsets: List<Int> = [], has_warned: Bool = false }

fn Place.is_next(self, marks: io.File) -> Bool {
  not is_waiting(marks, :to_read, @arrival)
    and not is_waiting(marks, :to_change, @arrival)
    and not is_marked(marks, 0, Role.all.size * lane_size)
}

fn Place.wait_a_moment(edit self, folder: io.Folder, marks: io.File, waits: [Wait]) {
  // The seconds on either side are for a command that reads the clock a little before or after us.
  time = now()
  var offsets = List<Int>()
  for wait in waits {
    for near in [time - 1000, time, time + 1000] { offsets.push(wait_lane(wait, near) + @arrival) }
  }

  @move_marks(marks, offsets)

  waited = Duration.from_ms(time - @arrival)
  if waited >= 10s and not @has_warned {
    Log.line("waiting for the lock on {folder.name}: end the run that has it")
    @has_warned = true
  }

  if tasks.sleep(min(1ms + waited / 32, 32ms)) is not :woke { fail folder.error("", :canceled) }
}

fn Place.move_marks(edit self, marks: io.File, offsets: [Int]) {
  for at in offsets {
    if not @offsets.has(at) { set_mark(marks, at, 1, :shared) }
  }

  for at in @offsets {
    if not offsets.has(at) { set_mark(marks, at, 1, :unlock) }
  }

  @offsets = offsets
}

fn Place.begin_turn(edit self, take lock: io.Lock, take marks: io.File, role: Role) -> Turn {
  time = now()
  set_mark(marks, role_lane(role) + time, lane_size - time, :shared)
  @move_marks(marks, [])
  Turn { lock, marks, role }
}

fn now() -> Int { Clock.monotonic_micros() / 1000 }

fn role_lane(role: Role) -> Int { Int(role) * lane_size }

// The lanes are used again after nine hours, so that the offsets fit.
fn wait_lane(wait: Wait, time: Int) -> Int {
  second = time.floor_div(1000).floor_mod(1 << 15)
  (Role.all.size + second * Wait.all.size + Int(wait)) * lane_size
}

fn set_mark(marks: io.File, at: Int, count: Int, mode: system.Lock) {
  if Disk.lock(marks.handle, at, count, mode) is :failed(reason) { fail marks.error(reason) }
}

// Whether another command has a mark in the range, which is empty unless `count` is positive.
fn is_marked(marks: io.File, at: Int, count: Int) -> Bool {
  if count <= 0 { return false }
  match Disk.is_locked(marks.handle, at, count) {
    :locked => true
    :unlocked => false
    :failed(reason) => fail marks.error(reason)
  }
}
