// The stretches of the week in which teams are known to change nothing.
import zone { Zone }
import ./history { History, Team }
import ./hours { Hour }

pub const week_hours = 168

// An hour of the week on the local clock, counted from Monday 00:00.
pub type WeekHour = Int where 0 <= it < week_hours

fn week_hour(local: Zone, moment: Moment) -> WeekHour {
  wall = local.to_local(moment)
  (wall.date.weekday() - 1) * 24 + wall.time.hour
}

// Where an hour of the log falls in the week. It lies across two local hours if the clock is, say,
// half an hour off UTC.
data Place {
  hour: Hour,
  begins_in: WeekHour,
  ends_in: WeekHour,
  whole_from: Hour?,  // this hour or the one before, whichever holds the start of `begins_in`
}

fn place_of(hour: Hour, local: Zone) -> Place {
  claim result.hour == hour

  start = hours.start(hour)
  begins_in = week_hour(local, start)
  var whole_from: Hour? = hour
  if local.offset_at(start).seconds % 3600 != 0 {
    // If the clocks have just changed, neither holds it.
    whole_from = if week_hour(local, start - 1us) == begins_in { hour - 1 } else { none }
  }

  Place { hour, begins_in, ends_in: week_hour(local, start + 1h - 1us), whole_from }
}

// Whether the watcher saw all of the local hour that it begins in.
fn Place.was_seen(self, team: Team) -> Bool {
  team.status(@hour) is :seen and @whole_from is some(first) and team.status(first) is :seen
}

// Other weeks can speak for an hour that had a gap, but not for one that lost events.
fn quiet_hours(team: Team, places: [Place]) -> [Bool; week_hours] {
  claim every at in 0..week_hours {
    result[at]
      == ((any place in places { place.begins_in == at and place.was_seen(team) })
        and every place in places {
          if place.begins_in == at or place.ends_in == at {
            team.status(place.hour) is not :missed(_)
              and team.work_in(place.hour, place.hour + 1).files == 0
          }
        })
  }

  var was_seen = [false; week_hours], is_ruled_out = [false; week_hours]
  for done, place in places {
    invariant every at in 0..week_hours {
      was_seen[at] == any other in places[..done] { other.begins_in == at and other.was_seen(team) }
    }

    invariant every at in 0..week_hours {
      (not is_ruled_out[at]) == every other in places[..done] {
        if other.begins_in == at or other.ends_in == at {
          team.status(other.hour) is not :missed(_)
            and team.work_in(other.hour, other.hour + 1).files == 0
        }
      }
    }

    if place.was_seen(team) { was_seen[place.begins_in] = true }
    if team.work_in(place.hour, place.hour + 1).files > 0 or team.status(place.hour) is :missed(_) {
      is_ruled_out[place.begins_in] = true
      is_ruled_out[place.ends_in] = true
    }
  }

  var is_quiet = [false; week_hours]
  for at in 0..week_hours { is_quiet[at] = was_seen[at] and not is_ruled_out[at] }
  is_quiet
}

// It may run from Sunday into Monday.
pub data Stretch { start: WeekHour, hours: Int } where 1 <= hours <= week_hours

pub fn Stretch.end(self) -> WeekHour { (@start + @hours) % week_hours }

spec fn Stretch.includes(self, hour: Int) -> Bool {
  @start <= hour < @start + @hours or hour + week_hours < @start + @hours
}

// Whether its hours are all quiet, and it can't be longer. A whole week is counted from Monday.
spec fn Stretch.is_whole_run(self, is_quiet: [Bool; week_hours]) -> Bool {
  (every hour in 0..week_hours {
    if @includes(hour) { is_quiet[hour] }
  })
    and if @hours == week_hours {
      @start == 0
    } else {
      not is_quiet[(@start + week_hours - 1) % week_hours]
        and not is_quiet[(@start + @hours) % week_hours]
    }
}

// The runs of quiet hours that last at least `length`, in order of their start.
fn stretches(is_quiet: [Bool; week_hours], length: Duration) -> List<Stretch> {
  claim every stretch: Stretch {
    result.has(stretch) == (stretch.is_whole_run(is_quiet) and 1h * stretch.hours >= length)
  }

  claim every i in 1..result.size { result[i - 1].start < result[i].start }

  var found = List<Stretch>()
  for start in 0..week_hours {
    invariant every stretch: Stretch {
      found.has(stretch)
        == (stretch.start < start
          and stretch.is_whole_run(is_quiet)
          and 1h * stretch.hours >= length)
    }

    if stretch_from(is_quiet, start) is some(stretch) and 1h * stretch.hours >= length {
      found.push(stretch)
    }
  }

  found
}

// Returns none unless a stretch begins at `start`.
fn stretch_from(is_quiet: [Bool; week_hours], start: WeekHour) -> Stretch? {
  claim every stretch: Stretch {
    (result == stretch) == (stretch.start == start and stretch.is_whole_run(is_quiet))
  }

  var run = 0
  while run < week_hours and is_quiet[(start + run) % week_hours] {
    invariant every hour in 0..week_hours {
      if start <= hour < start + run or hour + week_hours < start + run { is_quiet[hour] }
    }

    run += 1
  }

  begins_here = if run == week_hours {
    start == 0
  } else {
    not is_quiet[(start + week_hours - 1) % week_hours]
  }

  if run > 0 and begins_here { Stretch { start, hours: run } } else { none }
}

pub data Stretches {
  all_teams: List<Stretch>,      // in which every team is quiet at once
  by_team: List<List<Stretch>>,  // in the history's order
}

pub fn find(seen: History, local: Zone, length: Duration) -> Stretches {
  claim result.by_team.size == seen.teams.size

  // An outage in a team's stretch, or in everyone's, would have met no change and no lost events.
  claim every at, team in seen.teams {
    every stretch in result.by_team[at] + result.all_teams {
      every hour in seen.hours {
        if stretch.includes(place_of(hour, local).begins_in)
            or stretch.includes(place_of(hour, local).ends_in) {
          team.work_in(hour, hour + 1).files == 0 and team.status(hour) is not :missed(_)
        }
      }
    }
  }

  // Nor does it have an hour that was never seen.
  claim every at, team in seen.teams {
    every stretch in result.by_team[at] + result.all_teams {
      every wanted in 0..week_hours {
        if stretch.includes(wanted) {
          any hour in seen.hours {
            place_of(hour, local).begins_in == wanted and team.status(hour) is :seen
          }
        }
      }
    }
  }

  places = seen.hours.map(hour => place_of(hour, local))
  weeks = seen.teams.map(team => quiet_hours(team, places))
  var together = [false; week_hours]
  for hour in 0..week_hours { together[hour] = weeks.all(week => week[hour]) }
  Stretches {
    all_teams: stretches(together, length),
    by_team: weeks.map(week => stretches(week, length)),
  }
}
