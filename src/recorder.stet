// Gathers the kernel's events into batches, each of which ends by the next minute.
import system
import unix
import ./hours
import ./teams

// How late the end of a batch may be noticed. Any later, and the watcher was stopped or asleep, or
// the clock was set, so there's no telling when things happened.
const max_delay = 30s

// A batch ends early at this many paths, so that the kernel's queue has no time to fill up while
// they're measured.
const full_batch = 2000

pub fn due(from: Moment) -> Moment { from.round_down(1m) + 1m }

// The end of the time that a batch vouches for, and the start of the next batch.
pub data Cut { to: Moment, next_from: Moment }

pub fn cut(from: Moment, now: Moment) -> Cut {
  // A batch stays in its hour, and doesn't vouch for the future or for the time of a stall.
  claim from <= result.to <= from.round_down(1h) + 1h
  claim result.to == from or result.to <= now <= result.to + 30s

  // If there was no stall, the batches leave no gap.
  claim if from <= now <= due(from) + 30s { result.next_from == result.to }

  if now < from or now > due(from) + max_delay { return Cut { to: from, next_from: now } }
  to = min(now, due(from))
  Cut { to, next_from: to }
}

// The hours that a loss may have touched, if it came to light during a wait from `began` to `now`.
// The kernel reports an overflow after the events that did fit, so it happened a little earlier,
// and those events may have been held up for `max_delay` without leaving a gap.
pub fn hours_of_loss(began: Moment, now: Moment) -> List<hours.Hour> {
  claim result
    == range_list(hours.containing(min(began, now) - 90s), hours.containing(max(began, now)) + 1)

  first = hours.containing(min(began, now) - max_delay - 1m)
  List.filled_by(hours.containing(max(began, now)) - first + 1, i => first + i)
}

// What's known to have been done to a file. New permissions alone don't call for another copy.
pub type Touch = contents | metadata

// The paths that have had events since the last batch.
pub data Pending { files: Map<Text, Touch> = Map(), removed_folders: Set<Text> = Set() }

pub fn Pending.is_full(self) -> Bool { @files.size + @removed_folders.size >= full_batch }

// Whether the file at an event's path may now be different from the copy that was last made.
spec fn may_alter_contents(kind: unix.ChangeKind) -> Bool {
  kind is not :metadata_changed | :watch_ended | :events_lost | :unreadable
}

pub fn Pending.note(edit self, change: unix.Change) {
  // No change to a team's file is overlooked, and none that was noted earlier is forgotten.
  spec named = system.decode_file_name(change.name)
  claim if not change.is_folder and teams.is_inside(named) and may_alter_contents(change.kind) {
    @files.get(named) is some(:contents)
  }

  claim if change.is_folder and change.kind is :removed | :moved_away {
    @removed_folders.has(named)
  }

  claim every noted, touch in old @files {
    if touch is :contents { @files.get(noted) is some(:contents) }
  }

  path = system.decode_file_name(change.name)
  if change.is_folder {
    // The files of a folder that arrives are reported one by one.
    if change.kind is :removed | :moved_away { @removed_folders.add(path) }
    return
  }

  if not teams.is_inside(path) { return }
  match change.kind {
    // A close is the only sign of a write through a memory map.
    :created | :written | :closed_after_write | :moved_here | :moved_away | :removed => {
      @files[path] = :contents
    }
    :metadata_changed => if not @files.has(path) { @files[path] = :metadata }
    :watch_ended | :events_lost | :unreadable => {}
  }
}
