// Spots the files and folders that move from one team's folder to another's.
//
// The kernel pairs the halves of a rename. But a move between two disks, or two of a desktop's
// network drives, is a copy and then a removal. That's recognized by the file's name, and by the
// copy's keeping the original's date, which a lock file or a fresh export of that name wouldn't.
// The copy may be a new file, or be written over an old one. An original that goes to a recycle bin
// leaves half of a rename, which does for the removal.
import system
import unix
import ./teams
import ./writes { Write, Writes }

pub type Kind = file | folder | copied

pub data Move { from: Text, to: Text, kind: Kind }

// How long the first half of a move waits for the second.
const patience = 1m

// Some disks keep dates to two seconds, and events are read a little late.
const slack = 10s

// A removed file hasn't left its team if one is back at that path this soon, as after an update.
const grace = 10s

// A file or a folder that's new to the share, as far as the events tell. One that `was_listed` was
// already in a new folder when that came to be watched.
data Arrival { path: Text, first: Moment, last: Moment, was_listed: Bool }

// The first half of a rename, and the move that it stands for if the second half never comes.
data Departure { path: Text, at: Moment, if_unpaired: Move? }

// An original that has gone. It stands for a move to its copy, unless it's soon back.
data Removal { path: Text, is_folder: Bool, at: Moment, made: Write }

fn Removal.move(self) -> Move { Move { from: @path, to: @made.path, kind: :copied } }

fn Removal.is_final(self, now: Moment) -> Bool { (now - @at).abs() > grace }

pub type Spotter {
  departures: Map<Int, Departure> = Map(),       // by the number that the kernel gives each rename
  arrivals: Map<(Text, Bool), Arrival> = Map(),  // by `key`
  writes: Writes = Writes.new(),
  removals: Map<Text, Removal> = Map(),  // by path
  listing: (Text, Text)? = none,  // the old and new paths of an old folder that was just renamed
  old_folders: Map<Text, Moment> = Map(),  // those that were listed, and then found to be renamed
  swept: Moment = Moment.epoch(),
}

pub fn Spotter.new() -> Spotter { Spotter {} }

// What a copy has in common with its original.
fn key(path: Str, is_folder: Bool) -> (Text, Bool) { (path.cut_last('/').1 else path, is_folder) }

fn between_teams(from: Str, to: Str, kind: Kind) -> Move? {
  is_between = teams.is_inside(from) and teams.is_inside(to) and teams.of(from) != teams.of(to)
  if is_between { Move { from, to, kind } } else { none }
}

fn renamed(from: Str, to: Str, is_folder: Bool) -> Move? {
  between_teams(from, to, if is_folder { :folder } else { :file })
}

// Returns the move that this change makes certain, if any. `modified` looks up a file's date.
pub fn Spotter.note(
  edit self,
  change: unix.Change,
  now: Moment,
  modified: fn(Str) -> Moment?,
) -> Move? {
  path = system.decode_file_name(change.name)
  is_folder = change.is_folder
  if not change.was_listed { @listing = none }
  if not is_folder and not change.was_listed { @writes.note(path, change.kind, now) }
  if not is_folder and change.kind is :created | :moved_here { @note_return(path, now) }
  match change.kind {
    :moved_here if @departures.swap_remove(change.move_id) is some(departure) => {
      _ = @removals.swap_remove(departure.path)  // It was only renamed.
      is_new = @follow(departure.path, path, is_folder, now)
      if is_folder and not is_new { @listing = (departure.path, path) }
      return renamed(departure.path, path, is_folder)
    }

    // All that's in a renamed folder is reported as created, straight after the rename.
    :created if @listing is some((from, to)) and path.strip_prefix(to) is some(rest) => {
      _ = @follow("{from}{rest}", path, is_folder, now)
    }
    :created | :moved_here => {
      arrival = Arrival { path, first: now, last: now, was_listed: change.was_listed }
      @arrivals[key(path, is_folder)] = arrival
    }
    :moved_away => {
      listed = @take_listed(path, is_folder, now)
      if_unpaired = if listed is some(to) { renamed(path, to, is_folder) } else { none }
      @departures[change.move_id] = Departure { path, at: now, if_unpaired }
      made = if listed is none { @copy_of(path, is_folder, now, modified) } else { none }
      return @note_removal(path, is_folder, now, made)
    }

    // A folder's files are removed one by one, and each of those is a move.
    :removed => if not is_folder and @copy_of(path, false, now, modified) is some(made) {
      @use_up(made.path)
      return @note_removal(path, false, now, made)
    }

    // A large file may take many minutes to copy.
    else => if edit @arrivals.get(key(path, is_folder)) is some(seen) and seen.path == path {
      seen.last = now
    }
  }

  none
}

// The latest arrival of the same name as `path`, unless it only came along with an old folder.
fn Spotter.namesake(self, path: Str, is_folder: Bool) -> read Arrival? {
  seen = try @arrivals.get(key(path, is_folder))
  if seen.was_listed and @is_in_old_folder(seen.path) { none } else { seen }
}

fn Spotter.is_in_old_folder(self, path: Str) -> Bool {
  path.cut_last('/') is (above, some(_)) and (@old_folders.has(above) or @is_in_old_folder(above))
}

// A copy is often made under a temporary name, and is no less new when it's renamed. Returns
// whether what was renamed is new.
fn Spotter.follow(edit self, from: Str, to: Str, is_folder: Bool, now: Moment) -> Bool {
  if not is_folder { @writes.rename(from, to, now) }
  if @namesake(from, is_folder)?.path != from { return false }
  seen = @arrivals.swap_remove(key(from, is_folder)) else panic("it was just found")
  @arrivals[key(to, is_folder)] = Arrival { ..seen, path: to, last: now }
  true
}

// A rename into a folder that isn't watched yet has no second half, and what was renamed is listed
// there instead. Returns its new path, and stops taking it for new, along with all that's in it.
fn Spotter.take_listed(edit self, from: Str, is_folder: Bool, now: Moment) -> Text? {
  seen = try @namesake(from, is_folder)
  if not seen.was_listed or seen.path == from or now - seen.first > slack { return none }
  to = (try @arrivals.swap_remove(key(from, is_folder))).path
  if is_folder { @old_folders[to] = now }
  to
}

fn is_copy(made: Write, original: Str, now: Moment, modified: fn(Str) -> Moment?) -> Bool {
  between_teams(original, made.path, :copied) is not none
    and now - made.last <= patience
    and modified(made.path) is some(date)
    and date <= made.first - slack
}

fn Spotter.copy_of(
  edit self,
  original: Str,
  is_folder: Bool,
  now: Moment,
  modified: fn(Str) -> Moment?,
) -> Write? {
  if @namesake(original, is_folder) is some(seen) {
    made = Write { path: seen.path, first: seen.first, last: seen.last }
    if is_copy(made, original, now, modified) { return made }
  }

  if is_folder or not teams.is_inside(original) { return none }
  @writes.find_copy(original, made => is_copy(made, original, now, modified))
}

// A copy has just one original.
fn Spotter.use_up(edit self, path: Str) {
  if @arrivals.get(key(path, false))?.path == path { _ = @arrivals.swap_remove(key(path, false)) }
  _ = @writes.remove(path)
}

// Returns the move that an earlier removal from that path stands for, since it wasn't back in time.
fn Spotter.note_removal(
  edit self,
  path: Str,
  is_folder: Bool,
  now: Moment,
  take made: Write?,
) -> Move? {
  earlier = @removals.swap_remove(path)
  if take made is some(found) {
    @removals[path] = Removal { path, is_folder, at: now, made: found }
  }

  earlier?.move()
}

// A file has come to `path`. A folder is only back once it has a file in it, since one that's
// handed over may leave an empty one in its place.
fn Spotter.note_return(edit self, path: Str, now: Moment, is_folder: Bool = false) {
  if @removals.get(path) is some(gone) and gone.is_folder == is_folder and not gone.is_final(now) {
    if not is_folder { @writes.put_back(gone.made) }
    _ = @removals.swap_remove(path)
  }

  if path.cut_last('/') is (above, some(_)) { @note_return(above, now, is_folder: true) }
}

// Returns the moves that removals, and renames with no second half, stand for, each once. The
// halves come together, so call this when the events so far have been noted. A removal waits until
// it's too late to come back, unless the watch `is_ending`.
pub fn Spotter.take_settled(edit self, now: Moment, is_ending: Bool) -> List<Move> {
  settled = @removals.values().filter(gone => is_ending or gone.is_final(now))
  for gone in settled { _ = @removals.swap_remove(gone.path) }
  var found = settled.sorted_by(gone => gone.at).map(gone => gone.move())
  for _, edit departure in @departures {
    if departure.if_unpaired.take() is some(move) { found.push(move) }
  }

  found
}

// Most new files aren't copies, and a file that's moved out of the share never arrives.
pub fn Spotter.forget_old(edit self, now: Moment) {
  if (now - @swept).abs() < patience { return }
  @swept = now
  @departures.retain((_, departure) => now - departure.at <= patience)
  @arrivals.retain((_, seen) => now - seen.last <= patience)
  @writes.forget_before(now - patience)
  @old_folders.retain((_, found) => now - found <= patience)
}
