// Keeps a command's place in the line for the store, and has it sleep for longer the further back
// it is. What it does once it's at the front is up to turns.stet.
import io
import tasks
import ./marks { Marks, Notice, Role, Wait, now }

// The places that are ahead of a command are counted up to this many.
const max_distance = 512

// A command that's this far behind another of its kind has no marks, since that one holds back all
// that it would.
pub const far_back_places = 1024

// Of the reads that are waiting, only those in this many places keep looking for their turn.
const reads_looking = 16

// How many places are ahead of a command, to the power of two below.
type Distance = about(Int) | far_back

pub type Place {
  folder: read io.Folder,
  pub readonly marks: Marks,
  pub readonly arrival: Int,
  number: Int,
  kinds: [Wait; 2],  // Reading and changing. Its own is first, as the likelier to be found.
  distance: Distance? = none,  // This is measured once it has had to wait.
  moved_at: Int,  // When the distance last changed.
  has_warned: Bool = false,
}

// Joins the end of the line.
pub fn Place.new(folder: io.Folder, take data_file: io.File, is_change: Bool) -> Place {
  arrival = now()
  Place {
    folder,
    marks: Marks(data_file),
    arrival,
    number: marks.take_number(folder),
    kinds: if is_change { [:to_change, :to_read] } else { [:to_read, :to_change] },
    moved_at: arrival,
  }
}

// Leaves the line for a turn in this role, which shows for as long as the marks are kept.
pub fn Place.leave(take self, role: Role) -> Marks {
  @marks.show_role(role)
  @marks.show_notice(none)
  marks.give_up_number(@folder, @number)
  @marks
}

// Whether a command that came earlier is waiting for this.
pub fn Place.is_behind(self, wait: Wait) -> Bool { @marks.is_waiting_before(@number, [wait]) }

pub fn Place.is_first(self) -> Bool {
  @distance != :far_back and not @marks.is_waiting_before(@number, @kinds)
}

// An earlier read gets its turn whenever this one could. One that has just come needn't follow it,
// unless the line is so long that a change between them may be far back.
pub fn Place.is_among_first_reads(self) -> Bool {
  places = match @distance {
    none => max_distance
    some(:about(_)) => reads_looking
    some(:far_back) => return false
  }

  not @marks.is_waiting_before(@number - places, [:to_read])
}

// Shows what the command is waiting for, and sleeps until it's time to look again.
pub fn Place.wait_a_moment(edit self, take waits: List<Wait>) {
  notice = Notice { number: @number, waits, time: now() }
  distance = @measure_distance(notice)
  if replace(edit @distance, distance) != distance { @moved_at = now() }
  @marks.show_notice(if distance is :far_back { none } else { notice })

  if Duration.from_ms(notice.time - @arrival) >= 10s and not @has_warned {
    Log.line("waiting for the lock on {@folder.name}: end the run that has it")
    @has_warned = true
  }

  if tasks.sleep(pause(distance, Duration.from_ms(now() - @moved_at))) is not :woke {
    fail @folder.error("", :canceled)
  }
}

fn Place.measure_distance(self, notice: Notice) -> Distance {
  places = match @distance {
    // It has the longest pause next, in which those ahead of it make their marks.
    some(:far_back) => max_distance
    some(:about(last)) if @marks.is_showing(notice) => @places_ahead(at_most: last)

    // With each new second it counts afresh, since commands that are ahead may have been resumed.
    some(:about(_)) | none => @places_ahead(at_most: max_distance)
  }

  if places == max_distance and @marks.is_waiting_before(@number - far_back_places, @kinds[..1]) {
    :far_back
  } else {
    :about(places)
  }
}

fn Place.places_ahead(self, at_most: Int) -> Int {
  var places = at_most
  while places > 0 and not @marks.is_waiting_before(@number + 1 - places, @kinds) { places /= 2 }
  places
}

// Returns how long a command sleeps, once it has been at this distance for `standing`.
//
// It sleeps a millisecond for each place that's ahead of it. So it's awake in time for its turn,
// and leaves the machine to the others until then.
fn pause(distance: Distance, standing: Duration) -> Duration {
  match distance {
    :about(places) => max(1ms * places, back_off(standing))
    :far_back => 400ms  // This has to be shorter than the pause at `max_distance`.
  }
}

// Near the front, a command looks every millisecond while the line is moving, and less often while
// it stands still, as behind a backup. Sleeping for a 32nd of the time that it has stood adds only
// about 3% to that wait, and reaches the longest sleep, of 32 ms, after a second.
fn back_off(standing: Duration) -> Duration { min(1ms + standing / 32, 32ms) }

test pause {
  :about(0), 0s            => 1ms
  :about(0), 320ms         => 11ms
  :about(0), 1m            => 32ms
  :about(8), 0s            => 8ms
  :about(8), 1m            => 32ms
  :about(max_distance), 1m => 512ms
  :far_back, 1m            => 400ms
}
