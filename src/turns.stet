// Decides who has the store next.
//
// The lock on the store's folder is all that keeps a change apart from other commands. This module
// only decides when to ask for it, so a mistake here can delay a command but can't harm a row.
//
// Commands go in the order that they came, and reads go together. But a read that has stalled may
// be waiting for a later read, as when a scan feeds gets. Then `admit_read` lets reads go first.
//
// Commands see each other by marks, which are shared locks on bytes of the data file. A mark needs
// no right to write, and goes when its process does. Its offset gives a lane, and a time or a
// command's number in that.
//
// Careful: at each call the system goes through a file's marks, oldest first, until it finds one.
// So however long the line is, there have to be few marks, and few calls that find none. That's why
// the numbers that are taken are marked on the folder, and not with the rest.
import io
import system { Disk }
import tasks

// Times are in milliseconds, on the monotonic clock that the machine's processes share.
const patience = 1000    // How long a pause has to be to count as a stall.
const long_stall = 3000  // One this long isn't waited for, even if a change has only just come.
const lane_size = 1 << 44

// A waiting command sleeps a millisecond for each place that's ahead of it, up to this many. So
// it's awake in time for its turn, and leaves the machine to the others until then.
const max_distance = 512

// A command that's this far behind another of its kind has no marks, since that one holds back all
// that it would. Its pause has to be shorter than the one at `max_distance`.
const far_back = 1024
const far_back_pause = 400ms

// Of the reads that are waiting, only those in this many places keep looking for their turn.
const reads_looking = 16

// What a command that has the store is doing. Each has a lane, which is marked from the time that
// the command last noted its progress.
type Role =
  | in_turn     // It's a read that had no change ahead of it.
  | overtaking  // It's a read that passed a change, because one that's in turn had stalled.
  | hurrying    // It passed because one that's overtaking had stalled, so it mustn't stall too.
  | changing

// What a command is waiting for. Each has a lane for every second, which is marked at the command's
// number. So one that's suspended stops counting, until it's resumed.
type Wait =
  | to_read
  | to_change
  | overdue       // It's the first of the changes, and has waited for as long as a stall takes.
  | for_outsider  // Another program has the folder's lock, as `flock -s STORE cp` does.

// A command has the store until this is dropped.
pub type Turn { lock: io.Lock, marks: io.File, role: Role }

// Waits until nobody is changing the store, and the changes that came earlier have been made.
pub fn wait_to_read(folder: io.Folder, take marks: io.File) -> Turn {
  var place = Place(folder, [:to_read, :to_change])
  loop {
    if place.is_among_first_reads(marks)
        and admit_read(look_ahead(marks, place.number)) is some(role)
        and try_lock(folder, 0s, shared: true) is some(lock) {
      return place.begin_turn(folder, lock, marks, role)
    }

    place.wait_a_moment(folder, marks, [:to_read])
  }
}

// Waits until nobody else has the store, and all that came earlier have had it.
pub fn wait_to_change(folder: io.Folder, take marks: io.File) -> Turn {
  var place = Place(folder, [:to_change, :to_read]), gives_way_until = 0
  loop {
    if place.is_next(marks) {
      // This allows for a command that's between taking the lock and making its mark.
      if try_lock(folder, 50ms, shared: false) is some(lock) {
        return place.begin_turn(folder, lock, marks, :changing)
      }

      // The outsider may be waiting for a read. We only give way for a while, since we can't tell
      // that it has gone until the reads have ended.
      if now() >= max(place.arrival + patience, gives_way_until) and place.is_next(marks) {
        gives_way_until = now() + patience
      }
    }

    var waits: List<Wait> = [:to_change]
    if now() < gives_way_until { waits.push(:for_outsider) }
    if now() >= place.arrival + patience and not is_waiting(marks, [:to_change], place.number) {
      waits.push(:overdue)
    }

    place.wait_a_moment(folder, marks, waits)
  }
}

// Returns none if the lock is held elsewhere for all of `wait`.
pub fn try_lock(folder: io.Folder, wait: Duration, shared: Bool) -> io.Lock? {
  folder.lock(wait, shared) catch io.Error { reason: :busy, .. } { none }
}

// If this is false, a read has to end without waiting for anything, such as room for its output.
pub fn Turn.may_stall(self) -> Bool { @role is not :hurrying }

// Waits for a read's output to be taken, by calling `is_taken_within` until that returns true.
// Returns false if the read has to end first, since it has stalled and a change is waiting.
pub fn Turn.wait_for_output(self, is_taken_within: fn(Duration) -> Bool) -> Bool {
  if not @may_stall() { return false }
  var limit = Duration.from_ms(patience)
  while not is_taken_within(limit) {
    if tasks.is_canceled() { fail @marks.error(:canceled) }
    if is_waiting(@marks, [:to_change], lane_size) { return false }
    limit = 100ms
  }

  true
}

// Shows that a read hasn't stalled. If it has, it goes on showing that, or else each read that it
// feeds would have to wait for it to stall again.
pub fn Turn.note_progress(self) {
  if @role is :changing { return }
  end = now()
  start = if @may_stall() { max(end - patience, 0) } else { 0 }
  set_mark(@marks, role_lane(@role) + start, end + 1 - start, :unlock)
}

// What a read can see of the commands that came before it.
data Ahead {
  has_change: Bool,  // A change is waiting, and not for an outsider.
  is_stalled_in_turn: Bool,
  is_stalled_out_of_turn: Bool,
}

// Returns none if the read has to wait.
fn admit_read(ahead: Ahead) -> Role? {
  // A read waits just when there's a change to wait for, and no read has stalled in its way.
  claim (result is none)
    == (ahead.has_change and not ahead.is_stalled_in_turn and not ahead.is_stalled_out_of_turn)

  // Only the reads that came before a change can let in others that may stall, so those run out.
  claim if ahead.has_change {
    result is none or result == :hurrying or (result == :overtaking and ahead.is_stalled_in_turn)
  }

  if not ahead.has_change { return :in_turn }
  if ahead.is_stalled_in_turn { return :overtaking }
  if ahead.is_stalled_out_of_turn { return :hurrying }
  none
}

fn look_ahead(marks: io.File, number: Int) -> Ahead {
  is_overdue = is_waiting(marks, [:overdue], number)
  since = now() - (if is_overdue { patience } else { long_stall })
  Ahead {
    has_change: is_waiting(marks, [:to_change], number)
      and not is_waiting(marks, [:for_outsider], number),
    is_stalled_in_turn: has_stalled(marks, :in_turn, since),
    is_stalled_out_of_turn: has_stalled(marks, :overtaking, since)
      or has_stalled(marks, :hurrying, since),
  }
}

fn has_stalled(marks: io.File, role: Role, since: Int) -> Bool {
  is_marked(marks, role_lane(role), since)
}

// Whether a command with a lower number has marked one of these in this second or the last.
fn is_waiting(marks: io.File, waits: [Wait], number: Int) -> Bool {
  // Most marks are in this second's lanes. One may move there as we look, so those come last too.
  for earlier in [0, 1000, 0] {
    for wait in waits {
      if is_marked(marks, wait_lane(wait, now() - earlier), number) { return true }
    }
  }

  false
}

// A command's place in the line.
type Place {
  number: Int,
  arrival: Int,
  kinds: [Wait; 2],       // Reading and changing. Its own is first, as the likelier to be found.
  distance: Int? = none,  // About how many places are ahead of it, once it has had to wait.
  moved_at: Int,          // When that last changed.
  is_far_back: Bool = false,
  offsets: List<Int> = [],  // Those of the marks that say what it's waiting for.
  has_warned: Bool = false,
}

fn Place.new(folder: io.Folder, kinds: [Wait; 2]) -> Place {
  arrival = now()
  number = next_number(folder)
  mark_number(folder, number, :shared)
  Place { number, arrival, kinds, moved_at: arrival }
}

fn Place.is_next(self, marks: io.File) -> Bool {
  not @is_far_back
    and not is_waiting(marks, @kinds, @number)
    and not is_marked(marks, 0, Role.all.size * lane_size)
}

// An earlier read gets its turn whenever this one could. One that has just come needn't follow it,
// unless the line is so long that a change between them may be far back.
fn Place.is_among_first_reads(self, marks: io.File) -> Bool {
  places = if @distance is none { max_distance } else { reads_looking }
  not @is_far_back and not is_waiting(marks, [:to_read], @number - places)
}

fn Place.wait_a_moment(edit self, folder: io.Folder, marks: io.File, waits: [Wait]) {
  time = now()
  offsets = waits.map(wait => wait_lane(wait, time) + @number)

  // With each new second it counts afresh, since commands that are ahead may have been resumed.
  @find_distance(marks, if offsets == @offsets { @distance } else { none })
  @move_marks(marks, if @is_far_back { [] } else { offsets })

  if Duration.from_ms(time - @arrival) >= 10s and not @has_warned {
    Log.line("waiting for the lock on {folder.name}: end the run that has it")
    @has_warned = true
  }

  if tasks.sleep(@pause()) is not :woke { fail folder.error("", :canceled) }
}

fn Place.find_distance(edit self, marks: io.File, at_most: Int?) {
  var distance = at_most else max_distance

  // One that was far back has the longest pause next, in which those ahead of it make their marks.
  while not @is_far_back
      and distance > 0
      and not is_waiting(marks, @kinds, @number + 1 - distance) {
    distance /= 2
  }

  @is_far_back = distance == max_distance and is_waiting(marks, @kinds[..1], @number - far_back)
  if replace(edit @distance, distance) != distance { @moved_at = now() }
}

fn Place.pause(self) -> Duration {
  if @is_far_back { return far_back_pause }
  standing = Duration.from_ms(now() - @moved_at)
  max(1ms * (@distance else 0), min(1ms + standing / 32, 32ms))
}

fn Place.move_marks(edit self, marks: io.File, offsets: [Int]) {
  for at in offsets {
    if not @offsets.has(at) { set_mark(marks, at, 1, :shared) }
  }

  for at in @offsets {
    if not offsets.has(at) { set_mark(marks, at, 1, :unlock) }
  }

  @offsets = offsets
}

fn Place.begin_turn(
  edit self,
  folder: io.Folder,
  take lock: io.Lock,
  take marks: io.File,
  role: Role,
) -> Turn {
  time = now()
  set_mark(marks, role_lane(role) + time, lane_size - time, :shared)
  @move_marks(marks, [])
  mark_number(folder, @number, :unlock)
  Turn { lock, marks, role }
}

// Returns the number after the last in the line, even if that command is suspended. Commands that
// come at the same moment may get the same one, and then go in any order.
fn next_number(folder: io.Folder) -> Int {
  var low = 0, high = 0
  while high < lane_size / 2 and has_number_from(folder, high) {
    low = high + 1
    high = 2 * high + 1
  }

  while low < high {
    middle = (low + high) / 2
    if has_number_from(folder, middle) { low = middle + 1 } else { high = middle }
  }

  high
}

fn has_number_from(folder: io.Folder, first: Int) -> Bool {
  match Disk.is_locked(folder.handle, first, lane_size) {
    :locked => true
    :unlocked => false
    :failed(reason) => fail folder.error("", reason)
  }
}

fn mark_number(folder: io.Folder, number: Int, mode: system.Lock) {
  if Disk.lock(folder.handle, number, 1, mode) is :failed(reason) { fail folder.error("", reason) }
}

fn now() -> Int { Clock.monotonic_micros() / 1000 }

fn role_lane(role: Role) -> Int { Int(role) * lane_size }

// The lanes are used again after nine hours, so that the offsets fit.
fn wait_lane(wait: Wait, time: Int) -> Int {
  second = time.floor_div(1000).floor_mod(1 << 15)
  (Role.all.size + second * Wait.all.size + Int(wait)) * lane_size
}

fn set_mark(marks: io.File, at: Int, count: Int, mode: system.Lock) {
  if Disk.lock(marks.handle, at, count, mode) is :failed(reason) { fail marks.error(reason) }
}

// Whether another command has a mark in the range, which is empty unless `count` is positive.
fn is_marked(marks: io.File, at: Int, count: Int) -> Bool {
  if count <= 0 { return false }
  match Disk.is_locked(marks.handle, at, count) {
    :locked => true
    :unlocked => false
    :failed(reason) => fail marks.error(reason)
  }
}
