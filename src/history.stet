// The log, read into memory and arranged by team.
import ./coverage { Status }
import ./hours { Hour, Minutes }
import ./journal { Batch, Entry }
import ./leftover { Change, Work }
import ./moves { Move }
import ./teams

pub type Team {
  pub readonly name: Text,
  statuses: Map<Hour, Status> = Map(),
  changes: List<Change> = [],      // oldest first
  change_minutes: List<Int> = [],  // the minute of each change, counted from the start of 1970
}
  claim @change_minutes.size == @changes.size
  claim every i in 0..@change_minutes.size {
    every j in 0..i { @change_minutes[j] <= @change_minutes[i] }
  }

pub fn Team.status(self, hour: Hour) -> Status { @statuses.get(hour) else :unwatched }

fn Team.count_before(self, minute: Int) -> Size {
  claim result <= @changes.size
  claim every at, other in @change_minutes { (at < result) == (other < minute) }

  @change_minutes.partition_point(other => other < minute)
}

// The changes from the start of one hour to the start of another, or to some minutes `past` that.
pub fn Team.changes_in(self, from: Hour, to: Hour, past: Minutes = 0) -> [Change] {
  require from <= to

  // They're the changes of just those minutes, in order.
  spec first = @count_before(from * 60)
  claim result == @changes[first..first + result.size]
  claim every at, minute in @change_minutes {
    (first <= at < first + result.size) == (from * 60 <= minute < to * 60 + past)
  }

  @changes[@count_before(from * 60)..@count_before(to * 60 + past)]
}

pub fn Team.work_in(self, from: Hour, to: Hour, past: Minutes = 0) -> Work {
  require from <= to
  claim result.files == leftover.final_saves(@changes_in(from, to, past)).size
  claim result.bytes == leftover.work_after(@changes_in(from, to, past)).bytes

  leftover.work_after(@changes_in(from, to, past))
}

// Whether this is the `earlier` team with these changes added, all in the given hour.
spec fn Team.has_gained(self, earlier: Team, added: [Change], hour: Hour) -> Bool {
  @changes == earlier.changes + added and every at, minute in @change_minutes {
    if earlier.change_minutes.get(at) is some(was) {
      minute == was
    } else {
      hour * 60 <= minute < (hour + 1) * 60
    }
  }
}

// Adds to the team's changes. They stay in order, even if the clock was set back.
fn Team.add(edit self, take change: Change, minute: Int) {
  @change_minutes.push(max(minute, @change_minutes.last() else minute))
  @changes.push(change)
}

pub type History {
  pub readonly teams: List<Team>,
  pub readonly hours: List<Hour> = [],  // those that are in the log, oldest first
  pub readonly moves: List<(Moment, Move)> = [],
  positions: Map<Text, Size> = Map(),  // of each team, by name
}
  claim every name, at in @positions { at < @teams.size and @teams[at].name == name }
  claim every team in @teams { @positions.has(team.name) }
  claim every team in @teams {
    every minute in team.change_minutes {
      @hours.last() is some(latest) and minute < (latest + 1) * 60
    }
  }

pub fn History.new(names: [Text]) -> History {
  var positions = Map<Text, Size>()
  for at, name in names { positions[name] = at }
  History { teams: names.map(name => Team { name }), positions }
}

// Returns none for a team whose folder has since gone, which has nothing to move.
pub fn History.position_of(self, team: Str) -> Size? { @positions.get(team) }

spec fn History.share_of(self, team: Int, changes: [Change]) -> [Change] {
  changes.filter(change => @positions.get(teams.of(change.path)) is some(at) and at == team)
}

fn History.add_changes(edit self, take changes: List<Change>, minute: Int) {
  proved require @hours.last() is some(latest) and latest * 60 <= minute < (latest + 1) * 60
  spec hour = minute.floor_div(60)
  claim identical(self, History { ..old self, teams: @teams }) and @teams.size == old @teams.size
  claim every at, team in @teams {
    team.name == (old @teams)[at].name
      and identical(team.statuses, (old @teams)[at].statuses)
      and team.has_gained((old @teams)[at], (old self).share_of(at, old changes), hour)
  }

  for done, change in take changes {
    invariant every at, team in @teams {
      team.name == (old @teams)[at].name
        and identical(team.statuses, (old @teams)[at].statuses)
        and team.has_gained((old @teams)[at], (old self).share_of(at, (old changes)[..done]), hour)
    }

    @teams[@position_of(teams.of(change.path)) else continue].add(change, minute)
  }
}

pub fn History.add_hour(edit self, hour: Hour, take entries: List<Entry>) {
  require if @hours.last() is some(latest) { latest < hour }

  // Each team's hour is what the entries say of it, and its other hours stay as they were.
  claim @teams.size == old @teams.size
  claim every at, team in @teams {
    team.name == (old @teams)[at].name
      and team.status(hour) == coverage.status(old entries, hour, team.name)
      and every other: Hour {
        other == hour or team.status(other) == (old @teams)[at].status(other)
      }
  }

  // Each team gets all of its own changes, in order and in this hour, and nobody else's.
  claim every at, team in @teams {
    team.has_gained((old @teams)[at], (old self).share_of(at, changes_of(old entries)), hour)
  }

  @hours.push(hour)
  for edit team in @teams {
    team.statuses[hour] = coverage.status(entries, hour, team.name)
  }

  for done, entry in take entries {
    invariant every at, team in @teams {
      team.has_gained(
        (old @teams)[at],
        (old self).share_of(at, changes_of((old entries)[..done])),
        hour,
      )
    }

    :watched(batch) = take entry else continue
    for move in take batch.moves { @moves.push((batch.from, move)) }
    minute = batch.from.seconds().floor_div(60).clamp(hour * 60, hour * 60 + 59)
    @add_changes(take batch.changes, minute)
  }
}

spec fn changes_of(entries: [Entry]) -> [Change] {
  entries.flat_map(entry => if entry is :watched(batch) { batch.changes } else { [] })
}

pub data NoTeams {}

pub NoTeams is Shown {
  fn text(self) -> LogLine { "the log has no teams yet" }
}

// Reads the hours that begin from `since` to `until`, for the teams that had a folder most
// recently. If `may_be_empty`, it's no failure that the last of those folders has gone.
pub fn load(
  log: Path,
  since: Moment?,
  until: Moment? = none,
  may_be_empty: Bool = false,
) -> History {
  wanted = journal.logged_hours(log).filter(hour => {
    start = hours.start(hour)
    (since else start) <= start <= (until else start)
  })

  var history = History.new(latest_teams(log, wanted) else fail NoTeams {})
  if history.teams.is_empty() and not may_be_empty { fail NoTeams {} }
  for hour in wanted { history.add_hour(hour, journal.read(log, hour)) }
  history
}

fn latest_teams(log: Path, logged: [Hour]) -> List<Text>? {
  for hour in reverse logged {
    for entry in reverse journal.read(log, hour) {
      if entry is :watched(Batch { teams: some(names), .. }) { return names }
    }
  }

  none
}
