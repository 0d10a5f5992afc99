// How commands see each other: by marks, which are shared locks on bytes of the data file.
//
// A mark needs no right to write, and goes when its process does. Its offset gives a lane, and a
// time or a command's number in that. No other module knows about offsets.
//
// Careful: at each call the system goes through a file's marks, oldest first, until it finds one.
// So however long the line is, there have to be few marks, and few calls that find none. That's why
// the numbers that are taken are marked on the folder, and not with the rest.
import io
import system { Disk }

// Every time and every number is less than this.
const lane_size = 1 << 44

// What a command that has the store is doing. Each has a lane, which is marked from the time that
// the command last noted its progress.
pub type Role =
  | in_turn     // It's a read that had no change ahead of it.
  | overtaking  // It's a read that passed a change, because one that's in turn had stalled.
  | hurrying    // It passed because one that's overtaking had stalled, so it mustn't stall too.
  | changing

// What a command is waiting for. Each has a lane for every second, which is marked at the command's
// number. So one that's suspended stops counting, until it's resumed.
pub type Wait =
  | to_read
  | to_change
  | overdue       // It's the first of the changes, and has waited for as long as a stall takes.
  | for_outsider  // Another program has the folder's lock, as `flock -s STORE cp` does.

// Says that the command with this number was waiting for these things at this time.
pub data Notice { number: Int, waits: List<Wait>, time: Int }

// One command's marks, and its view of the others'. It never sees its own.
pub type Marks { file: io.File, notice_offsets: List<Int> = [] }

pub fn Marks.new(take data_file: io.File) -> Marks { Marks { file: data_file } }

// Times are in milliseconds, on the monotonic clock that the machine's processes share.
pub fn now() -> Int { Clock.monotonic_micros() / 1000 }

// Shows that this command has the store, from now on.
pub fn Marks.show_role(self, role: Role) {
  time = now()
  @set(role_lane(role) + time, lane_size - time, :shared)
}

// Shows that it was making progress from `start` to `end`. Any earlier gap still shows as a stall.
pub fn Marks.show_progress(self, role: Role, start: Int, end: Int) {
  @set(role_lane(role) + start, end + 1 - start, :unlock)
}

pub fn Marks.is_store_taken(self) -> Bool { @is_marked(0, Role.all.size * lane_size) }

// Whether a command in this role has shown no progress for some moment before `time`.
pub fn Marks.has_stalled(self, role: Role, time: Int) -> Bool { @is_marked(role_lane(role), time) }

// Whether this notice would change nothing, as when the same was shown earlier in the same second.
pub fn Marks.is_showing(self, notice: Notice) -> Bool { notice.offsets() == @notice_offsets }

// Replaces the last notice. The new marks are made first, so that there's no moment without any.
pub fn Marks.show_notice(edit self, notice: Notice?) {
  offsets = notice?.offsets() else []
  for at in offsets {
    if not @notice_offsets.has(at) { @set(at, 1, :shared) }
  }

  for at in @notice_offsets {
    if not offsets.has(at) { @set(at, 1, :unlock) }
  }

  @notice_offsets = offsets
}

// Whether a command whose number is below this one has shown any of these in this second or the
// last.
pub fn Marks.is_waiting_before(self, number: Int, waits: [Wait]) -> Bool {
  // Most marks are in this second's lanes. One may move there as we look, so those come last too.
  for earlier in [0, 1000, 0] {
    for wait in waits {
      if @is_marked(wait_lane(wait, now() - earlier), number) { return true }
    }
  }

  false
}

pub fn Marks.is_anyone_waiting(self, wait: Wait) -> Bool { @is_waiting_before(lane_size, [wait]) }

// Takes the number after the last in the line, even if that command is suspended. Commands that
// come at the same moment may get the same one, and then go in any order.
pub fn take_number(folder: io.Folder) -> Int {
  number = next_number(folder)
  mark_number(folder, number, :shared)
  number
}

pub fn give_up_number(folder: io.Folder, number: Int) { mark_number(folder, number, :unlock) }

fn next_number(folder: io.Folder) -> Int {
  var low = 0, high = 0
  while high < lane_size / 2 and has_number_from(folder, high) {
    low = high + 1
    high = 2 * high + 1
  }

  while low < high {
    middle = (low + high) / 2
    if has_number_from(folder, middle) { low = middle + 1 } else { high = middle }
  }

  high
}

fn has_number_from(folder: io.Folder, first: Int) -> Bool {
  match Disk.is_locked(folder.handle, first, lane_size) {
    :locked => true
    :unlocked => false
    :failed(reason) => fail folder.error("", reason)
  }
}

fn mark_number(folder: io.Folder, number: Int, mode: system.Lock) {
  if Disk.lock(folder.handle, number, 1, mode) is :failed(reason) { fail folder.error("", reason) }
}

fn role_lane(role: Role) -> Int { Int(role) * lane_size }

// The lanes are used again after nine hours, so that the offsets fit.
fn wait_lane(wait: Wait, time: Int) -> Int {
  second = time.floor_div(1000).floor_mod(1 << 15)
  (Role.all.size + second * Wait.all.size + Int(wait)) * lane_size
}

fn Notice.offsets(self) -> List<Int> { @waits.map(wait => wait_lane(wait, @time) + @number) }

fn Marks.set(self, at: Int, count: Int, mode: system.Lock) {
  if Disk.lock(@file.handle, at, count, mode) is :failed(reason) { fail @file.error(reason) }
}

// Whether another command has a mark in the range, which is empty unless `count` is positive.
fn Marks.is_marked(self, at: Int, count: Int) -> Bool {
  if count <= 0 { return false }
  match Disk.is_locked(@file.handle, at, count) {
    :locked => true
    :unlocked => false
    :failed(reason) => fail @file.error(reason)
  }
}
