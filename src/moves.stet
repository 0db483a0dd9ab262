// Spots the files and folders that move from one team's folder to another's.
import system
import unix
import ./teams

pub type Kind = file | folder

pub data Move { from: Text, to: Text, kind: Kind }

// How long the first half of a move waits for the second.
const patience = 1m

data Sighting { path: Text, at: Moment }

pub type Spotter {
  departures: Map<Int, Sighting> = Map(),  // by the number that the kernel gives each rename
}

pub fn Spotter.new() -> Spotter { Spotter {} }

fn is_between_teams(from: Str, to: Str) -> Bool {
  teams.is_inside(from) and teams.is_inside(to) and teams.of(from) != teams.of(to)
}

// Returns the move that this change completes, if any.
pub fn Spotter.note(edit self, change: unix.Change, now: Moment) -> Move? {
  path = system.decode_file_name(change.name)
  if change.kind is :moved_away { @departures[change.move_id] = Sighting { path, at: now } }
  if change.kind is not :moved_here { return none }

  from = (try @departures.swap_remove(change.move_id)).path
  if not is_between_teams(from, path) { return none }
  Move { from, to: path, kind: if change.is_folder { :folder } else { :file } }
}

// A file that's moved out of the share never arrives.
pub fn Spotter.forget_old(edit self, now: Moment) {
  @departures.retain((_, seen) => now - seen.at <= patience)
}
