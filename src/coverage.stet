// Whether the log tells the whole story of a team's hour.
import ./hours { Hour }
import ./journal { Batch, Cause, Entry }
import ./teams

pub type Status =
  | seen
  | unwatched       // the watcher wasn't running throughout, or the team had no folder
  | missed(Missed)  // it was running, and events were lost

pub type Missed = everyones(Cause) | under(path: Text)

pub Missed is Shown {
  fn text(self) -> Text {
    match self {
      :everyones(cause) => cause.description
      :under(path) => "{path} couldn't be watched"
    }
  }
}

fn hides(path: Str, team: Str) -> Bool { path == "" or teams.of(path) == team }

spec fn shows_loss(entry: Entry, team: Str) -> Bool {
  match entry {
    :lost(_) => true
    :watched(batch) => any path in batch.unseen { hides(path, team) }
  }
}

spec fn was_watching(entries: [Entry], moment: Moment) -> Bool {
  any entry in entries { entry is :watched(batch) and batch.from <= moment < batch.to }
}

// `entries` are those in the hour's file.
pub fn status(entries: [Entry], hour: Hour, team: Str) -> Status {
  claim (result is :missed(_)) == any entry in entries { shows_loss(entry, team) }
  claim if result is :seen {
    every moment: Moment {
      if hours.start(hour) <= moment < hours.start(hour) + 1h { was_watching(entries, moment) }
    }
  }

  for entry in entries {
    match entry {
      :lost(loss) => return :missed(:everyones(loss.cause))
      :watched(batch) => for path in batch.unseen {
        if hides(path, team) { return :missed(:under(path)) }
      }
    }
  }

  start = hours.start(hour)
  is_whole = watched_until(entries, start) >= start + 1h
  if is_whole and had_folder(entries, team) { :seen } else { :unwatched }
}

// How far the batches go from `start` without a gap.
fn watched_until(entries: [Entry], start: Moment) -> Moment {
  claim every moment: Moment {
    if start <= moment < result { was_watching(entries, moment) }
  }

  var reached = start
  for entry in entries {
    if entry is :watched(batch) and batch.from <= reached { reached = max(reached, batch.to) }
  }

  reached
}

// Without this, a team whose folder was renamed would seem to have been idle until then.
fn had_folder(entries: [Entry], team: Str) -> Bool {
  var is_listed = false
  for entry in entries {
    :watched(Batch { teams: some(names), .. }) = entry else continue
    if not names.has(team) { return false }
    is_listed = true
  }

  is_listed
}
