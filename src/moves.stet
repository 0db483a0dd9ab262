// Spots the files and folders that move from one team's folder to another's.
//
// The kernel pairs the halves of a rename. But a move between two disks, or two of a desktop's
// network drives, is a copy and then a removal. That's recognized by the file's name, and by the
// copy's keeping the original's date, which a lock file or a fresh export of that name wouldn't.
import system
import unix
import ./teams

pub type Kind = file | folder | copied

pub data Move { from: Text, to: Text, kind: Kind }

// How long the first half of a move waits for the second.
const patience = 1m

data Sighting { path: Text, first: Moment, last: Moment }

pub type Spotter {
  departures: Map<Int, Sighting> = Map(),  // by the number that the kernel gives each rename
  new_files: Map<Text, Sighting> = Map(),  // by the last name in their paths
  swept: Moment = Moment.epoch(),
}

pub fn Spotter.new() -> Spotter { Spotter {} }

fn is_between_teams(from: Str, to: Str) -> Bool {
  teams.is_inside(from) and teams.is_inside(to) and teams.of(from) != teams.of(to)
}

// Returns the move that this change completes, if any. `modified` looks up a file's date.
pub fn Spotter.note(
  edit self,
  change: unix.Change,
  now: Moment,
  modified: fn(Str) -> Moment?,
) -> Move? {
  path = system.decode_file_name(change.name)
  match change.kind {
    :moved_away => @departures[change.move_id] = Sighting { path, first: now, last: now }
    :moved_here => {
      from = (try @departures.swap_remove(change.move_id)).path
      kind: Kind = if change.is_folder { :folder } else { :file }
      if is_between_teams(from, path) { return Move { from, to: path, kind } }
    }
    else => if not change.is_folder { return @note_copy(change.kind, path, now, modified) }
  }

  none
}

fn Spotter.note_copy(
  edit self,
  kind: unix.ChangeKind,
  path: Str,
  now: Moment,
  modified: fn(Str) -> Moment?,
) -> Move? {
  name = try path.cut_last('/').1
  if kind is :created {
    @new_files[name] = Sighting { path, first: now, last: now }
    return none
  }

  // A large file may take many minutes to copy.
  edit seen = try @new_files.get(name)
  if seen.path == path { seen.last = now }

  is_handover =
    kind is :removed and now - seen.last <= patience and is_between_teams(path, seen.path)

  // Some disks keep dates to two seconds, and events are read a little late.
  if not is_handover or (try modified(seen.path)) > seen.first - 10s { return none }
  Move { from: path, to: (try @new_files.swap_remove(name)).path, kind: :copied }
}

// Most new files aren't copies, and a file that's moved out of the share never arrives.
pub fn Spotter.forget_old(edit self, now: Moment) {
  if (now - @swept).abs() < patience { return }
  @swept = now
  @departures.retain((_, seen) => now - seen.last <= patience)
  @new_files.retain((_, seen) => now - seen.last <= patience)
}
