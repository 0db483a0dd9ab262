// The log, read into memory and arranged by team.
import ./coverage { Status }
import ./hours { Hour, Minutes }
import ./journal { Batch, Entry }
import ./leftover { Change, Work }
import ./moves { Move }
import ./teams

pub type Team {
  pub readonly name: Text,
  statuses: Map<Hour, Status> = Map(),
  changes: List<Change> = [],      // oldest first
  change_minutes: List<Int> = [],  // the minute of each change, counted from the start of 1970
}

pub fn Team.status(self, hour: Hour) -> Status { @statuses.get(hour) else :unwatched }

fn Team.count_before(self, minute: Int) -> Size {
  @change_minutes.partition_point(other => other < minute)
}

// The changes from the start of one hour to the start of another, or to some minutes `past` that.
pub fn Team.changes_in(self, from: Hour, to: Hour, past: Minutes = 0) -> [Change] {
  require from <= to

  @changes[@count_before(from * 60)..@count_before(to * 60 + past)]
}

pub fn Team.work_in(self, from: Hour, to: Hour, past: Minutes = 0) -> Work {
  require from <= to

  leftover.work_after(@changes_in(from, to, past))
}

pub type History {
  pub readonly teams: List<Team>,
  pub readonly hours: List<Hour> = [],  // those that are in the log, oldest first
  pub readonly moves: List<(Moment, Move)> = [],
  positions: Map<Text, Size> = Map(),  // of each team, by name
}

pub fn History.new(names: [Text]) -> History {
  var history = History { teams: names.map(name => Team { name }) }
  for at, name in names { history.positions[name] = at }
  history
}

// Returns none for a team whose folder has since gone, which has nothing to move.
pub fn History.position_of(self, team: Str) -> Size? { @positions.get(team) }

pub fn History.add_hour(edit self, hour: Hour, take entries: List<Entry>) {
  require if @hours.last() is some(latest) { latest < hour }

  @hours.push(hour)
  for edit team in @teams {
    team.statuses[hour] = coverage.status(entries, hour, team.name)
  }

  var minute = hour * 60
  for entry in take entries {
    :watched(batch) = take entry else continue

    // If the clock was set back, the order of the log is still the order of the changes.
    minute = batch.from.seconds().floor_div(60).clamp(minute, hour * 60 + 59)
    for move in take batch.moves { @moves.push((batch.from, move)) }
    for change in take batch.changes {
      edit team = @teams[@position_of(teams.of(change.path)) else continue]
      team.changes.push(change)
      team.change_minutes.push(minute)
    }
  }
}

pub data NoTeams {}

pub NoTeams is Shown {
  fn text(self) -> LogLine { "the log has no teams yet" }
}

// Reads the hours that begin at `since` or later, for the teams that had a folder most recently.
pub fn load(log: Path, since: Moment?) -> History {
  wanted = journal.logged_hours(log).filter(hour => hours.start(hour) >= (since else return true))
  var history = History.new(latest_teams(log, wanted))
  if history.teams.is_empty() { fail NoTeams {} }
  for hour in wanted { history.add_hour(hour, journal.read(log, hour)) }
  history
}

fn latest_teams(log: Path, logged: [Hour]) -> List<Text> {
  for hour in reverse logged {
    for entry in reverse journal.read(log, hour) {
      if entry is :watched(Batch { teams: some(names), .. }) { return names }
    }
  }

  []
}
