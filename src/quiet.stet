// The hours of the week in which a team is known to change nothing.
import zone { Zone }
import ./history { Team }
import ./hours { Hour }

const week_hours = 168

// An hour of the week on the local clock, counted from Monday 00:00.
type WeekHour = Int where 0 <= it < week_hours

fn week_hour(local: Zone, moment: Moment) -> WeekHour {
  wall = local.to_local(moment)
  (wall.date.weekday() - 1) * 24 + wall.time.hour
}

// Where an hour of the log begins and ends. Those differ if the clock is, say, half an hour off
// UTC.
fn begins_in(local: Zone, hour: Hour) -> WeekHour { week_hour(local, hours.start(hour)) }
fn ends_in(local: Zone, hour: Hour) -> WeekHour { week_hour(local, hours.start(hour + 1) - 1us) }

// Whether the watcher saw all of the local hour in which `hour` begins.
fn saw_local_hour(team: Team, hour: Hour, local: Zone) -> Bool {
  if team.status(hour) is not :seen { return false }
  if local.offset_at(hours.start(hour)).seconds % 3600 == 0 { return true }
  team.status(hour - 1) is :seen and ends_in(local, hour - 1) == begins_in(local, hour)
}

// Other weeks can speak for an hour that had a gap, but not for one that lost events.
fn quiet_hours(team: Team, logged: [Hour], local: Zone) -> [Bool; week_hours] {
  var is_quiet = [false; week_hours]
  for hour in logged {
    if saw_local_hour(team, hour, local) { is_quiet[begins_in(local, hour)] = true }
  }

  for hour in logged {
    if team.status(hour) is :missed(_) or team.work_in(hour, hour + 1).files > 0 {
      is_quiet[begins_in(local, hour)] = false
      is_quiet[ends_in(local, hour)] = false
    }
  }

  is_quiet
}
