// Writes a plan out, along with the reasons for it.
import unicode
import zone { Zone }
import ./agreed
import ./estimates { Estimate, Week }
import ./history { History }
import ./hours
import ./plan { Outlook, Plan, Terms }
import ./trades { Trade }
import ./wording

// How many of the latest moves between two teams are shown.
const examples = 3

type Report { plan: read Plan, seen: read History, terms: Terms, local: read Zone }

pub fn of(made: Plan, seen: History, terms: Terms, local: Zone) -> Text {
  report = Report { plan: made, seen, terms, local }
  var sections: List<Text> = [report.summary()]
  for window in 0..made.outlooks.size { sections.push(report.window(window)) }
  for job, group in made.groups {
    if not made.schedule.is_booked(job) { sections.push(report.left_out(group)) }
  }

  for trade in made.trades {
    if report.verdict(trade) is some(verdict) { sections.push(report.trade(trade, verdict)) }
  }

  sections.join("\n")
}

// The agreed lines that would hold a plan as it is.
pub fn keep_lines(made: Plan, seen: History, local: Zone) -> Text {
  var text = ""
  for at, outlook in made.outlooks {
    for group in made.groups_in(at) {
      for team in group {
        text.add(agreed.keep_line(team, outlook.window, seen, local))
      }
    }
  }

  text
}

fn Report.moment(self, at: Moment) -> Text { wording.moment(@local, at) }

fn Report.names(self, group: [Size]) -> Text {
  group.map(team => wording.name(@seen.teams[team].name)).join(", ")
}

fn Report.has_moved(self, team: Size) -> Bool { @terms.agreed.moved.has(team) }

fn Report.teams_to_move(self) -> Int { @plan.groups.sum(group => group.size) }

fn indented(text: Str) -> Text { text.lines().map(line => "    {line}\n").join("") }

fn Report.summary(self) -> Text {
  scheduled = @plan.schedule.bookings.sum(booking => @plan.groups[booking.job].size)
  logged = @seen.hours
  var text = "Scheduled {scheduled} of {@teams_to_move().with_noun("team", "teams")}, "
  text.add("copying at {wording.size(@terms.copier.bytes_per_second)}/s.\n")
  text.add("The log runs from {@moment(hours.start(logged[0]))} ")
  text.add("to {@moment(hours.start(logged[logged.size - 1] + 1))}.\n")
  moved = @terms.agreed.moved_names.keys().map(name => wording.name(name))
  if not moved.is_empty() { text.add("Already moved: {moved.join(", ")}.\n") }
  if not @plan.is_best {
    text.add("The search was cut short, so there may be a better schedule.\n")
  }

  text
}

fn Report.window(self, at: Int) -> Text {
  outlook = @plan.outlooks[at]
  capacity = @plan.schedule.capacities[at]
  groups = @plan.groups_in(at)
  var text = "{@moment(outlook.window.start)}, for {wording.time(capacity)}: "
  if groups.is_empty() {
    text.add("not used\n")
  } else {
    text.add("{wording.time(capacity - @plan.schedule.room[at])} of copying\n")
    text.add(
      "  Start the earlier copy no sooner than {@moment(outlook.window.start - @terms.lead)}.\n"
    )
  }

  for group in groups {
    for team in group { text.add(@team(outlook.estimates[team], team, group)) }
  }

  text + @unknown_teams(outlook)
}

fn Report.team(self, estimate: Estimate, team: Size, group: [Size]) -> Text {
  :known(weeks, worst) = estimate else panic("a team is only booked where it's known")
  partners = group.filter(other => other != team)
  company = if partners.is_empty() { "" } else { ", along with {@names(partners)}" }
  promise = if @terms.agreed.is_kept(team) { ", as agreed" } else { "" }
  heading: List<Text> = ["had it been", "left to copy", "time", "saved in the window"]
  rows = [heading] + weeks.map(week => @week(week))
  "  Move {@names([team])} in {wording.time(worst.time)}{company}{promise}\n"
    + indented(unicode.format_table(rows, [:left, :right, :right, :right]))
}

fn Report.week(self, week: Week) -> List<Text> {
  var row: List<Text> = [
    @local.format("%a %Y-%m-%d", week.start),
    wording.work(week.left),
    wording.time(week.time),
    week.interrupted.with_noun("file", "files"),
  ]
  if not week.is_whole { row.push("(some hours are unknown)") }
  row
}

fn Report.doubt(self, estimate: Estimate) -> Text? {
  match estimate {
    :known(_, _) => none
    :events_lost(hour, why) => {
      "events were lost in the hour from {@moment(hours.start(hour))}, as {wording.name("{why}")}"
    }
    :too_few_weeks(whole) => {
      "it was watched throughout in {whole.with_noun("week", "weeks")}, of the {@terms.min_weeks} needed"
    }
  }
}

fn Report.unknown_teams(self, outlook: Outlook) -> Text {
  var teams_by_doubt = Map<Text, List<Size>>()
  for team, estimate in outlook.estimates {
    if @has_moved(team) { continue }
    if @doubt(estimate) is some(doubt) { teams_by_doubt.get_or_insert(doubt, []).push(team) }
  }

  var text = ""
  for doubt, teams in teams_by_doubt {
    who = if teams.size == @teams_to_move() { "every team" } else { @names(teams) }
    text.add("  Unknown for {who}: {doubt}.\n")
  }

  text
}

fn Report.left_out(self, group: [Size]) -> Text {
  var text =
    "Not scheduled: {@names(group)}{if group.size > 1 { ", which move together" } else { "" }}\n"
  for at, outlook in @plan.outlooks {
    text.add("  {@moment(outlook.window.start)}: {@obstacle(group, at)}\n")
  }

  text
}

// The first reason why a group that's left out can't have a window.
fn Report.obstacle(self, group: [Size], window: Int) -> Text {
  outlook = @plan.outlooks[window]
  if @terms.agreed.line_against(group, outlook.window, @local) is some(line) {
    return "ruled out by line {line}"
  }

  cost = outlook.cost_of(group) else return "unknown"
  room = @plan.schedule.room[window]
  if cost.time > room {
    return "needs {wording.time(cost.time)}, which is {wording.time(cost.time - room)} more than is free"
  }

  limit = @terms.agreed.limit else panic("nothing else leaves a group out")
  "over the limit of {limit.with_noun("team", "teams")}"
}

// What a trade means for the plan. Returns none if it no longer matters.
fn Report.verdict(self, trade: Trade) -> Text? {
  is_regular = trade.is_regular(@terms.trade_days)
  match [trade.first, trade.second].filter(team => @has_moved(team)) {
    [] => if is_regular { "so they move together" } else { "which isn't regular" }
    [team] if is_regular => "but {@names([team])} has moved"
    else => none
  }
}

fn Report.trade(self, trade: Trade, verdict: Str) -> Text {
  rows: List<List<Text>> = trade.moves.last_items(examples)
    .map(((at, move)) => { [@moment(at), "{move.kind}", "{move.from} -> {move.to}"] })
  count = trade.moves.size.with_noun("move", "moves")
  days = trade.days.size.with_noun("day", "days")
  "Between {@names([trade.first])} and {@names([trade.second])}: {count} on {days}, {verdict}\n"
    + indented(unicode.format_table(rows, []))
}
