// Spots the files and folders that move from one team's folder to another's.
//
// The kernel pairs the halves of a rename. But a move between two disks, or two of a desktop's
// network drives, is a copy and then a removal. That's recognized by the file's name, and by the
// copy's keeping the original's date, which a lock file or a fresh export of that name wouldn't.
// The copy may be a new file, or be written over an old one. An original that goes to a recycle bin
// leaves half of a rename, which does for the removal.
import system
import unix
import ./sightings { Event, Sighting, Sightings }
import ./teams

pub type Kind = file | folder | copied

pub data Move { from: Text, to: Text, kind: Kind }

// How long the first half of a move waits for the second.
const patience = 1m

// Some disks keep dates to two seconds, and events are read a little late.
const slack = 10s

// A removed file hasn't left its team if one is back at that path this soon, as after an update.
const grace = 10s

// The first half of a rename, and the move that it stands for if the second half never comes.
data Departure { path: Text, at: Moment, if_unpaired: Move? }

// An original that has gone. It stands for a move to its copy, unless it's soon back.
data Removal { original: Event, copied: Sighting }

fn Removal.move(self) -> Move {
  Move { from: @original.path, to: @copied.path, kind: :copied }
}

fn Removal.is_final(self, now: Moment) -> Bool { (now - @original.at).abs() > grace }

pub type Spotter {
  sightings: Sightings = Sightings.new(),
  departures: Map<Int, Departure> = Map(),  // by the number that the kernel gives each rename
  removals: Map<Text, Removal> = Map(),  // by path
  certain: List<Move> = [],  // the moves that no later event can undo
  listing: (Text, Text)? = none,  // the old and new paths of an old folder that was just renamed
  swept: Moment = Moment.epoch(),
}

pub fn Spotter.new() -> Spotter { Spotter {} }

fn renamed(from: Str, to: Str, is_folder: Bool) -> Move? {
  is_between = teams.is_inside(from) and teams.is_inside(to) and teams.of(from) != teams.of(to)
  if is_between {
    Move { from, to, kind: if is_folder { :folder } else { :file } }
  } else {
    none
  }
}

// `modified` looks up a file's date.
pub fn Spotter.note(edit self, change: unix.Change, now: Moment, modified: fn(Str) -> Moment?) {
  path = system.decode_file_name(change.name)
  event = Event { path, is_folder: change.is_folder, was_listed: change.was_listed, at: now }
  if not event.was_listed { @listing = none }
  match change.kind {
    :created => @note_created(event)
    :moved_away => @note_moved_away(event, change.move_id, modified)
    :moved_here => @note_moved_here(event, change.move_id)
    :removed => @note_removed(event, modified)
    else => @sightings.note_use(event, change.kind)
  }
}

fn Spotter.note_created(edit self, event: Event) {
  @sightings.begin_write(event)
  @note_return(event)

  // All that's in a renamed folder is reported as created, straight after the rename.
  if @listing is some((from, to)) and event.path.strip_prefix(to) is some(rest) {
    _ = @sightings.follow("{from}{rest}", event)
  } else {
    @sightings.note_arrival(event)
  }
}

// Until the second half comes, this may be a rename to something that was listed, or a removal.
fn Spotter.note_moved_away(edit self, event: Event, move_id: Int, modified: fn(Str) -> Moment?) {
  @settle_removal(event.path)
  var departure = Departure { path: event.path, at: event.at, if_unpaired: none }
  if @sightings.take_listed(event, since: event.at - slack) is some(to) {
    departure.if_unpaired = renamed(event.path, to, event.is_folder)
  } else if @copy_of(event, modified) is some(copied) {
    @removals[event.path] = Removal { original: event, copied }
  }

  @departures[move_id] = departure
}

// With no first half, it came from outside the share.
fn Spotter.note_moved_here(edit self, event: Event, move_id: Int) {
  @note_return(event)
  from = @departures.swap_remove(move_id)?.path else return @sightings.note_arrival(event)
  _ = @removals.swap_remove(from)  // It was only renamed.
  is_new = @sightings.follow(from, event)
  if event.is_folder and not is_new { @listing = (from, event.path) }
  if renamed(from, event.path, event.is_folder) is some(move) { @certain.push(move) }
}

// A folder's files are removed one by one, and each of those is a move.
fn Spotter.note_removed(edit self, event: Event, modified: fn(Str) -> Moment?) {
  if event.is_folder { return }
  copied = @copy_of(event, modified) else return
  @sightings.use_up(copied)
  @settle_removal(event.path)
  @removals[event.path] = Removal { original: event, copied }
}

fn Spotter.copy_of(edit self, original: Event, modified: fn(Str) -> Moment?) -> Sighting? {
  @sightings.find_copy(original, seen => {
    original.at - seen.last <= patience
      and modified(seen.path) is some(date)
      and date <= seen.first - slack
  })
}

// Something else is leaving `path`. So a removal that's still held there wasn't back in time.
fn Spotter.settle_removal(edit self, path: Str) {
  if @removals.swap_remove(path) is some(earlier) { @certain.push(earlier.move()) }
}

// A folder is only back once it has a file in it, since one that's handed over may leave an empty
// one in its place.
fn Spotter.note_return(edit self, event: Event) {
  if event.is_folder { return }
  if @cancel_removal(event.path, is_folder: false, now: event.at) is some(gone) {
    @sightings.put_back(gone.copied)
  }

  var inner: Str = event.path
  while inner.cut_last('/') is (above, some(_)) {
    _ = @cancel_removal(above, is_folder: true, now: event.at)
    inner = above
  }
}

fn Spotter.cancel_removal(edit self, path: Str, is_folder: Bool, now: Moment) -> Removal? {
  gone = try @removals.get(path)
  if gone.original.is_folder != is_folder or gone.is_final(now) { return none }
  @removals.swap_remove(path)
}

// Returns the moves so far, each once. The halves of a rename come together, so call this when the
// events so far have been noted. A removal waits until it's too late to come back, unless the watch
// `is_ending`.
pub fn Spotter.take_moves(edit self, now: Moment, is_ending: Bool) -> List<Move> {
  settled = @removals.values().filter(gone => is_ending or gone.is_final(now))
  for gone in settled.sorted_by(gone => gone.original.at) { @certain.push(gone.move()) }
  for gone in settled { _ = @removals.swap_remove(gone.original.path) }
  for _, edit departure in @departures {
    if departure.if_unpaired.take() is some(move) { @certain.push(move) }
  }

  @certain.take()
}

// Most new files aren't copies, and a file that's moved out of the share never arrives.
pub fn Spotter.forget_old(edit self, now: Moment) {
  if (now - @swept).abs() < patience { return }
  @swept = now
  @departures.retain((_, departure) => now - departure.at <= patience)
  @sightings.forget_before(now - patience)
}
