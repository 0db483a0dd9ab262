// The files that were made or written over a moment ago, any of which may be a copy.
//
// Each team's latest of each name is kept, so that an ordinary save in one team doesn't hide a copy
// in another.
import unix
import ./teams

// When the writing of a file began, and when it was last seen to go on.
pub data Write { path: Text, first: Moment, last: Moment, is_open: Bool = false }

fn Write.is_in(self, team: Str) -> Bool { @path.get(team.size) == '/' and @path.starts_with(team) }

pub type Writes { by_name: Map<Text, List<Write>> = Map() }  // oldest first

pub fn Writes.new() -> Writes { Writes {} }

fn name_of(path: Str) -> Str { path.cut_last('/').1 else path }

fn Writes.add(edit self, take write: Write) {
  if not teams.is_inside(write.path) { return }
  edit namesakes = @by_name.get_or_insert(name_of(write.path), [])
  team = teams.of(write.path)
  namesakes.retain(other => not other.is_in(team))
  namesakes.push(write)
}

pub fn Writes.remove(edit self, path: Str) -> Write? {
  edit namesakes = try @by_name.get(name_of(path))
  namesakes.remove(try namesakes.find_last_where(write => write.path == path))
}

// Undoes a `remove`, unless the team has written a file of that name since.
pub fn Writes.put_back(edit self, take write: Write) {
  edit namesakes = @by_name.get_or_insert(name_of(write.path), [])
  if not namesakes.any(other => other.is_in(teams.of(write.path))) { namesakes.push(write) }
}

// A file that's only opened is closed with no write before it, so it's never added.
pub fn Writes.note(edit self, path: Str, kind: unix.ChangeKind, now: Moment) {
  if kind is not :created | :written | :closed_after_write { return }
  if kind is not :created
      and edit @by_name.get(name_of(path)) is some(namesakes)
      and edit namesakes.last_where(other => other.path == path) is some(write)
      and write.is_open {
    write.last = now
    write.is_open = kind is not :closed_after_write
  } else if kind is not :closed_after_write {
    @add(Write { path, first: now, last: now, is_open: true })
  }
}

// Whatever was written at `to` has been replaced.
pub fn Writes.rename(edit self, from: Str, to: Str, now: Moment) {
  _ = @remove(to)
  if @remove(from) is some(write) { @add(Write { ..write, path: to, last: now }) }
}

// The latest file of the original's name in another team that `is_copy`. Those that aren't are
// dropped on the way, or a job that rewrites every team's files would look at each many times.
pub fn Writes.find_copy(edit self, original: Str, is_copy: fn(Write) -> Bool) -> Write? {
  edit namesakes = try @by_name.get(name_of(original))
  for at in reverse 0..namesakes.size {
    if namesakes[at].is_in(teams.of(original)) { continue }
    if is_copy(namesakes[at]) { return namesakes[at] }
    _ = namesakes.remove(at)
  }

  none
}

pub fn Writes.forget_before(edit self, moment: Moment) {
  for _, edit namesakes in @by_name { namesakes.retain(write => write.last >= moment) }
  @by_name.retain((_, namesakes) => not namesakes.is_empty())
}
