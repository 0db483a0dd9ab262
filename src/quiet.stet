// The stretches of the week in which teams are known to change nothing.
import zone { Zone }
import ./history { History, Team }
import ./hours { Hour }

pub const week_hours = 168

// An hour of the week on the local clock, counted from Monday 00:00.
pub type WeekHour = Int where 0 <= it < week_hours

fn week_hour(local: Zone, moment: Moment) -> WeekHour {
  wall = local.to_local(moment)
  (wall.date.weekday() - 1) * 24 + wall.time.hour
}

// Where an hour of the log begins and ends. Those differ if the clock is, say, half an hour off
// UTC.
fn begins_in(local: Zone, hour: Hour) -> WeekHour { week_hour(local, hours.start(hour)) }
fn ends_in(local: Zone, hour: Hour) -> WeekHour { week_hour(local, hours.start(hour + 1) - 1us) }

// Whether the watcher saw all of the local hour in which `hour` begins.
fn saw_local_hour(team: Team, hour: Hour, local: Zone) -> Bool {
  if team.status(hour) is not :seen { return false }
  if local.offset_at(hours.start(hour)).seconds % 3600 == 0 { return true }
  team.status(hour - 1) is :seen and ends_in(local, hour - 1) == begins_in(local, hour)
}

// Other weeks can speak for an hour that had a gap, but not for one that lost events.
fn quiet_hours(team: Team, logged: [Hour], local: Zone) -> [Bool; week_hours] {
  var is_quiet = [false; week_hours]
  for hour in logged {
    if saw_local_hour(team, hour, local) { is_quiet[begins_in(local, hour)] = true }
  }

  for hour in logged {
    if team.status(hour) is :missed(_) or team.work_in(hour, hour + 1).files > 0 {
      is_quiet[begins_in(local, hour)] = false
      is_quiet[ends_in(local, hour)] = false
    }
  }

  is_quiet
}

// It may run from Sunday into Monday.
pub data Stretch { start: WeekHour, hours: Int } where 1 <= hours <= week_hours

pub fn Stretch.end(self) -> WeekHour { (@start + @hours) % week_hours }

// The runs of quiet hours that last at least `length`, in order of their start.
fn stretches(is_quiet: [Bool; week_hours], length: Duration) -> List<Stretch> {
  is_all_week = is_quiet.all(hour => hour)
  var found = List<Stretch>()
  for start in 0..week_hours {
    follows_quiet = is_quiet[(start + week_hours - 1) % week_hours]
    if is_quiet[start] and (not follows_quiet or is_all_week and start == 0) {
      run = run_from(is_quiet, start)
      if 1h * run >= length { found.push(Stretch { start, hours: run }) }
    }
  }

  found
}

// How many quiet hours come in a row from `start`, going round the week at most once.
fn run_from(is_quiet: [Bool; week_hours], start: WeekHour) -> Int {
  var run = 0
  while run < week_hours and is_quiet[(start + run) % week_hours] { run += 1 }
  run
}

pub data Stretches {
  all_teams: List<Stretch>,      // in which every team is quiet at once
  by_team: List<List<Stretch>>,  // in the history's order
}

pub fn find(seen: History, local: Zone, length: Duration) -> Stretches {
  weeks = seen.teams.map(team => quiet_hours(team, seen.hours, local))
  var together = [false; week_hours]
  for hour in 0..week_hours { together[hour] = weeks.all(week => week[hour]) }
  Stretches {
    all_teams: stretches(together, length),
    by_team: weeks.map(week => stretches(week, length)),
  }
}
