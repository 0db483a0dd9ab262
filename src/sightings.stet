// The files and folders that looked new a moment ago, any of which may be a copy.
//
// Each name has one list of sightings, in which the last that fits decides. It has each team's
// latest write, oldest first, so that an ordinary save in one team doesn't hide a copy in another.
// After those comes the latest arrival in the whole share. Making a file is both a write and an
// arrival, since either may be replaced while the other still counts.
import unix
import ./teams

// One of the watch's changes, and when it was read.
pub data Event { path: Text, is_folder: Bool, was_listed: Bool, at: Moment }

pub table Sign  | is_arrival: Bool {
  arrived       | true  // It was made, or came from outside the share.
  listed        | true  // It was already in a new folder when that came to be watched.
  being_written | false
  written       | false
}

// `last` is when it was last seen to go on, since a large file may take many minutes to copy.
pub data Sighting { path: Text, sign: Sign, first: Moment, last: Moment }

fn Sighting.is_in(self, team: Str) -> Bool {
  @path.get(team.size) == '/' and @path.starts_with(team)
}

fn Sighting.is_write_in(self, team: Str) -> Bool { not @sign.is_arrival and @is_in(team) }

// Whether it was only listed because a folder above it was renamed, and so isn't new after all.
fn Sighting.is_old(self, old_folders: Map<Text, Moment>) -> Bool {
  @sign is :listed and is_below(@path, old_folders)
}

fn is_below(path: Str, folders: Map<Text, Moment>) -> Bool {
  path.cut_last('/') is (above, some(_)) and (folders.has(above) or is_below(above, folders))
}

// What a copy has in common with its original.
fn name_of(path: Str) -> Str { path.cut_last('/').1 else path }

// A file is never a copy of a folder, so their names are kept apart.
type ByName { files: Map<Text, List<Sighting>> = Map(), folders: Map<Text, List<Sighting>> = Map() }

fn ByName.of_kind(self, is_folder: Bool) -> edit Map<Text, List<Sighting>> {
  if is_folder { @folders } else { @files }
}

fn ByName.namesakes(self, path: Str, is_folder: Bool) -> edit List<Sighting>? {
  @of_kind(is_folder).get(name_of(path))
}

// Removes the sightings at `path` that are `wanted`, and returns them.
fn ByName.remove(
  edit self,
  path: Str,
  is_folder: Bool,
  wanted: fn(Sighting) -> Bool,
) -> List<Sighting> {
  edit namesakes = @namesakes(path, is_folder) else return []
  var removed = List<Sighting>()
  for at in reverse 0..namesakes.size {
    if namesakes[at].path == path and wanted(namesakes[at]) { removed.push(namesakes.remove(at)) }
  }

  removed
}

pub type Sightings {
  by_name: ByName = ByName {},
  old_folders: Map<Text, Moment> = Map(),  // those that were listed, and then found to be renamed
}

pub fn Sightings.new() -> Sightings { Sightings {} }

// An arrival takes the place of the last arrival, and a write that of its team's last write.
fn Sightings.add(edit self, take seen: Sighting, is_folder: Bool) {
  if not seen.sign.is_arrival and not teams.is_inside(seen.path) { return }
  edit namesakes = @by_name.of_kind(is_folder).get_or_insert(name_of(seen.path), [])
  if seen.sign.is_arrival {
    namesakes.truncate(end_of_writes(namesakes))
  } else {
    team = teams.of(seen.path)
    namesakes.retain(other => not other.is_write_in(team))
  }

  namesakes.insert(end_of_writes(namesakes), seen)
}

fn end_of_writes(namesakes: [Sighting]) -> Size {
  if namesakes.last() is some(seen) and seen.sign.is_arrival {
    namesakes.size - 1
  } else {
    namesakes.size
  }
}

pub fn Sightings.note_arrival(edit self, event: Event) {
  sign: Sign = if event.was_listed { :listed } else { :arrived }
  @add(Sighting { path: event.path, sign, first: event.at, last: event.at }, event.is_folder)
}

// Nobody need have written a file that's only listed.
pub fn Sightings.begin_write(edit self, event: Event) {
  if event.is_folder or event.was_listed { return }
  @add(Sighting { path: event.path, sign: :being_written, first: event.at, last: event.at }, false)
}

// Any use keeps an arrival fresh, but a write only goes on until the file is closed. A file that's
// only opened is closed with no write before it, so it's never sighted.
pub fn Sightings.note_use(edit self, event: Event, kind: unix.ChangeKind) {
  var goes_on = false
  if edit @by_name.namesakes(event.path, event.is_folder) is some(namesakes) {
    if edit namesakes.last() is some(seen) and seen.sign.is_arrival and seen.path == event.path {
      seen.last = event.at
    }

    if kind is :written | :closed_after_write
        and not event.was_listed
        and edit namesakes.last_where(
          seen => seen.sign is :being_written and seen.path == event.path
        ) is some(write) {
      write.last = event.at
      if kind is :closed_after_write { write.sign = :written }
      goes_on = true
    }
  }

  if kind is :written and not goes_on { @begin_write(event) }
}

// A copy is often made under a temporary name, and is no less new when it's renamed. Returns
// whether what was renamed is new.
pub fn Sightings.follow(edit self, from: Str, to: Event) -> Bool {
  // Whatever was written at the new path has been replaced.
  _ = @by_name.remove(to.path, to.is_folder, seen => not seen.sign.is_arrival)
  moved = @by_name.remove(from, to.is_folder, seen => not seen.is_old(@old_folders))
  is_new = not moved.is_empty()
  for seen in take moved {
    @add(Sighting { ..seen, path: to.path, last: to.at }, to.is_folder)
  }

  is_new
}

// A rename into a folder that isn't watched yet has no second half, and what was renamed is listed
// there instead. Returns its new path if that was listed `since` then, and stops taking it for new,
// along with all that's in it.
pub fn Sightings.take_listed(edit self, from: Event, since: Moment) -> Text? {
  edit namesakes = try @by_name.namesakes(from.path, from.is_folder)
  seen = try namesakes.last()
  if seen.sign is not :listed or seen.is_old(@old_folders) { return none }
  if seen.path == from.path or seen.first < since { return none }
  to = (try namesakes.pop()).path
  if from.is_folder { @old_folders[to] = from.at }
  to
}

// The last sighting of the original's name in another team that `is_copy`. The writes that aren't
// are dropped on the way, or a job that rewrites every team's files would look at each many times.
pub fn Sightings.find_copy(edit self, original: Event, is_copy: fn(Sighting) -> Bool) -> Sighting? {
  if not teams.is_inside(original.path) { return none }
  team = teams.of(original.path)
  edit namesakes = try @by_name.namesakes(original.path, original.is_folder)
  for at in reverse 0..namesakes.size {
    seen = namesakes[at]
    if seen.is_in(team) or not teams.is_inside(seen.path) or seen.is_old(@old_folders) { continue }
    if is_copy(seen) { return seen }
    if not seen.sign.is_arrival { namesakes.remove(at) }
  }

  none
}

// A copied file has just one original.
pub fn Sightings.use_up(edit self, copied: Sighting) {
  _ = @by_name.remove(copied.path, false, _ => true)
}

// Its original is back, so a file may yet be the copy of another. It counts as a write from now on,
// unless its team has written a file of that name since.
pub fn Sightings.put_back(edit self, take copied: Sighting) {
  team = teams.of(copied.path)
  namesakes = @by_name.namesakes(copied.path, false) else []
  if namesakes.any(other => other.is_write_in(team)) { return }
  if copied.sign.is_arrival { copied.sign = :written }
  @add(copied, false)
}

pub fn Sightings.forget_before(edit self, moment: Moment) {
  for is_folder in [false, true] {
    edit names = @by_name.of_kind(is_folder)
    for _, edit namesakes in names { namesakes.retain(seen => seen.last >= moment) }
    names.retain((_, namesakes) => not namesakes.is_empty())
  }

  @old_folders.retain((_, found) => found >= moment)
}
