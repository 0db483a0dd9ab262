// The reports of what has been seen.
import zone { Zone }
import ./history { History, Team }
import ./hours { Hour }
import ./leftover
import ./quiet { Stretch, WeekHour }
import ./wording

// Has a line for each team and hour, unless the team is known to have been idle then.
pub fn by_hour(seen: History, local: Zone, lists_files: Bool) -> Text {
  var report = ""
  for at, hour in seen.hours {
    if at > 0 and seen.hours[at - 1] + 1 < hour {
      first = seen.hours[at - 1] + 1
      length = (hour - first).with_noun("hour", "hours")
      report.add("{wording.moment(local, hours.start(first))}  unknown: not watched for {length}\n")
    }

    for team in seen.teams { report.add(team_hour(team, hour, local, lists_files)) }
  }

  report
}

fn team_hour(team: Team, hour: Hour, local: Zone, lists_files: Bool) -> Text {
  changes = team.changes_in(hour, hour + 1)
  work = leftover.work_after(changes)
  amount = wording.work(work)
  summary = match team.status(hour) {
    :seen => if work.files > 0 { amount } else { return "" }
    :unwatched => "unknown, as it wasn't watched all hour (saw {amount})"
    :missed(why) => "unknown, as {wording.name("{why}")} (saw {amount})"
  }

  var lines = "{wording.moment(local, hours.start(hour))}  {wording.name(team.name)}: {summary}\n"
  if not lists_files { return lines }

  for at in reverse leftover.final_saves(changes) {
    bytes = changes[at].size else panic("a save has a size")
    lines.add("{wording.size(bytes).pad_start(12)}  {wording.name(changes[at].path)}\n")
  }

  lines
}

// One hour of the week, over all the weeks in the log.
data Cell { most_files: Size = 0, was_seen: Bool = false, has_loss: Bool = false }

table shade(files: Size) -> Str {
  0         => "·"
  1..=9     => "░"
  10..=99   => "▒"
  100..=999 => "▓"
  else      => "█"
}

fn Cell.symbol(self) -> Str {
  if @has_loss or not @was_seen { "?" } else { shade(@most_files) }
}

const day_names = ["Mon", "Tue", "Wed", "Thu", "Fri", "Sat", "Sun"]

// Draws each team's week, with a row for each day and a column for each hour on the local clock.
pub fn by_week(seen: History, local: Zone) -> Text {
  var report = "Distinct files changed in each hour, in its busiest week:\n"
  report.add("· none   ░ 1 to 9   ▒ 10 to 99   ▓ 100 to 999   █ more   ? unknown\n")
  for team in seen.teams {
    report.add("\n{wording.name(team.name)}\n     0     3     6     9     12    15    18    21\n")
    for day, cells in week_of(team, seen.hours, local) {
      report.add("{day_names[day]}  {cells.map(cell => cell.symbol().repeat(2)).join("")}\n")
    }
  }

  report
}

fn week_of(team: Team, logged: [Hour], local: Zone) -> [[Cell; 24]; 7] {
  var week = [[Cell {}; 24]; 7]
  for hour in logged {
    wall = local.to_local(hours.start(hour))
    edit cell = week[wall.date.weekday() - 1][wall.time.hour]
    cell.most_files = max(cell.most_files, team.work_in(hour, hour + 1).files)
    match team.status(hour) {
      :seen => cell.was_seen = true
      :missed(_) => cell.has_loss = true
      :unwatched => {}
    }
  }

  week
}

// Lists the stretches of at least `length` in which every team is quiet, and then each team's own.
pub fn quiet_stretches(seen: History, local: Zone, length: Duration) -> Text {
  found = quiet.find(seen, local, length)
  var report = "All teams\n{stretch_lines(found.all_teams)}"
  for at, team in seen.teams {
    report.add("{wording.name(team.name)}\n{stretch_lines(found.by_team[at])}")
  }

  report
}

fn stretch_lines(stretches: [Stretch]) -> Text {
  if stretches.is_empty() { return "  none\n" }
  stretches.map(stretch => "  {stretch_text(stretch)}\n").join("")
}

fn stretch_text(stretch: Stretch) -> Text {
  if stretch.hours == quiet.week_hours { return "all week" }
  length = stretch.hours.with_noun("hour", "hours")
  "{time_of_week(stretch.start)} to {time_of_week(stretch.end())}, {length}"
}

fn time_of_week(hour: WeekHour) -> Text { "{day_names[hour / 24]} {(hour % 24).zero_pad(2)}:00" }
