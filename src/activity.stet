// The reports of what has been seen.
import zone { Zone }
import ./history { History, Team }
import ./hours { Hour }
import ./leftover
import ./wording

// Has a line for each team and hour, unless the team is known to have been idle then.
pub fn by_hour(seen: History, local: Zone, lists_files: Bool) -> Text {
  var report = ""
  for at, hour in seen.hours {
    if at > 0 and seen.hours[at - 1] + 1 < hour {
      first = seen.hours[at - 1] + 1
      length = (hour - first).with_noun("hour", "hours")
      report.add("{wording.moment(local, hours.start(first))}  unknown: not watched for {length}\n")
    }

    for team in seen.teams { report.add(team_hour(team, hour, local, lists_files)) }
  }

  report
}

fn team_hour(team: Team, hour: Hour, local: Zone, lists_files: Bool) -> Text {
  changes = team.changes_in(hour, hour + 1)
  work = leftover.work_after(changes)
  amount = wording.work(work)
  summary = match team.status(hour) {
    :seen => if work.files > 0 { amount } else { return "" }
    :unwatched => "unknown, as it wasn't watched all hour (saw {amount})"
    :missed(why) => "unknown, as {wording.name("{why}")} (saw {amount})"
  }

  var lines = "{wording.moment(local, hours.start(hour))}  {wording.name(team.name)}: {summary}\n"
  if not lists_files { return lines }

  for at in reverse leftover.final_saves(changes) {
    bytes = changes[at].size else panic("a save has a size")
    lines.add("{wording.size(bytes).pad_start(12)}  {wording.name(changes[at].path)}\n")
  }

  lines
}
