import ./evidence
import ./samples { Sample, at }

const terms = Terms {
  copier: Copier { bytes_per_second: 1 },
  lead: 24h,
  min_weeks: 2,
  trade_days: 3,
}

const hour_of_bytes = 3600

fn office() -> Sample {
  samples.idle(["hr", "pay", "tax"], "2027-02-01 00:00", "2027-02-15 00:00")
}

// The teams that move in two hours on Wednesday night, and those in two hours on Saturday night.
fn wednesday_and_saturday(log: Sample, lead: Duration = 24h) -> List<Text> {
  seen = log.history()
  allowed = ["2027-03-03 22:00", "2027-03-06 22:00"].map(start => {
    Window { start: at(start), length: 2h }
  })

  plan = make(seen, allowed, Terms { ..terms, lead }, Zone.new_utc())
  List.filled_by(2, window => {
    booked = plan.schedule.bookings.filter(booking => booking.window == window)
    members = booked.flat_map(booking => plan.groups[booking.job]).sorted()
    members.map(team => seen.teams[team].name).join(" ")
  })
}

test "a team avoids the day of its weekly rush, and a window in which it works" {
  var log = office()
  log.change("2027-02-03 15:00", "pay/run", 2 * hour_of_bytes + 1)
  log.change("2027-02-10 23:00", "tax/night job", 1)
  expect wednesday_and_saturday(log) == ["hr", "pay tax"]
}

test "a window takes what fits to the byte, and no more" {
  var log = office()
  log.overflow("2027-02-03 22:00")
  log.change("2027-02-06 15:00", "hr/a", hour_of_bytes)
  log.change("2027-02-13 15:00", "pay/a", hour_of_bytes)
  expect wednesday_and_saturday(log) == ["", "hr pay tax"]
  log.change("2027-02-13 15:00", "tax/a", 1)
  expect wednesday_and_saturday(log) == ["", "hr tax"]
}

test "regular partners move together, or not at all" {
  var log = office()
  for day in 1..=3 { log.move("2027-02-0{day} 10:00", "hr/a", "pay/a") }
  log.change("2027-02-03 15:00", "pay/run", 3 * hour_of_bytes)
  expect wednesday_and_saturday(log) == ["tax", "hr pay"]
  log.change("2027-02-06 15:00", "hr/archive", 3 * hour_of_bytes)
  expect wednesday_and_saturday(log) == ["tax", ""]
}

test "a busy window that's known beats one that only looks quiet" {
  var log = office()
  for team in ["hr", "pay", "tax"] { log.change("2027-02-06 22:30", "{team}/a", 1) }
  if each(true, false) { log.overflow("2027-02-10 22:00") } else { log.forget("2027-02-10 22:00") }
  expect wednesday_and_saturday(log) == ["", "hr pay tax"]
}

test "a longer lead takes in the changes and the losses of the day before" {
  var log = office()
  log.change("2027-02-01 22:00", "pay/run", 2 * hour_of_bytes + 1)
  expect wednesday_and_saturday(log, 47h) == ["hr pay tax", ""]
  expect wednesday_and_saturday(log, 48h) == ["hr tax", "pay"]

  log.overflow("2027-02-11 22:00")
  expect wednesday_and_saturday(log, 48h) == ["hr tax", ""]
}

test "if there's only room for one group, it's the one with more teams" {
  var log = office()
  log.overflow("2027-02-03 22:00")
  for day in 1..=3 { log.move("2027-02-0{day} 10:00", "hr/a", "pay/a") }
  log.change("2027-02-06 15:00", "hr/a", 2 * hour_of_bytes)
  log.change("2027-02-06 15:00", "tax/a", 1)
  expect wednesday_and_saturday(log) == ["", "hr pay"]
}

test "a group avoids a window in which any of its teams works" {
  var log = office()
  for day in 1..=3 { log.move("2027-02-0{day} 10:00", "hr/a", "pay/a") }
  log.change("2027-02-03 23:00", "{each("hr", "pay")}/night job", 1)
  expect wednesday_and_saturday(log) == ["tax", "hr pay"]
}

// The rest of this file checks whole plans against a model, which works from the events themselves
// and shares nothing with the program. Its times are in minutes from the start of Monday 1
// February.
const week = 7 * 24 * 60
const logged_weeks = 3
const team_names: List<Text> = ["hr", "pay", "tax"]

type Three = Int where 0 <= it <= 2
type Quarter = Int where 0 <= it < 32  // All the action is in the first eight hours of a Monday.
type Bytes = Int where 0 <= it <= 3000

type What =
  | save(team: Three, file: Three, size: Bytes)
  | remove(team: Three, file: Three)
  | overflow
  | gap

data Event { week: Three, quarter: Quarter, what: What }
data Outage { quarter: Quarter, quarters_long: Three }

fn Event.minute(self) -> Int { @week * week + @quarter * 15 }
fn moment_of(minute: Int) -> Moment { at("2027-02-01 00:00") + 1m * minute }

fn sample_of(events: [Event]) -> Sample {
  var log = samples.idle(team_names, "2027-02-01 00:00", "2027-02-16 00:00")
  for event in events {
    when = samples.text_of(moment_of(event.minute()))
    match event.what {
      :save(team, file, size) => log.change(when, "{team_names[team]}/{file}", size)
      :remove(team, file) => log.change(when, "{team_names[team]}/{file}", none)
      :overflow => log.overflow(when)
      :gap => {}
    }
  }

  for event in events {
    if event.what is :gap { log.leave_gap(samples.text_of(moment_of(event.minute()))) }
  }

  log
}

fn bytes_left(events: [Event], team: Int, from: Int, to: Int) -> Int {
  var sizes = [0, 0, 0]
  for event in events.filter(event => from <= event.minute() < to) {
    match event.what {
      :save(whose, file, size) if whose == team => sizes[file] = size
      :remove(whose, file) if whose == team => sizes[file] = 0
      else => {}
    }
  }

  sizes.sum()
}

// The seconds that a team needs in a window, or none if the window can't be recommended.
fn model_need(events: [Event], team: Int, opens: Int, closes: Int, lead: Int) -> Int? {
  var need = 0, whole_weeks = 0
  for number in 0..logged_weeks {
    start = number * week + opens
    (from, to) = ((start - lead).floor_div(60) * 60, (number * week + closes).round_up(60))
    during = events.filter(event => from <= event.minute() < to)
    if during.any(event => event.what is :overflow) { return none }
    if from >= 0 and not during.any(event => event.what is :gap) { whole_weeks += 1 }
    for until in [start / 60 * 60, start, start.round_up(60)] {
      need = max(need, bytes_left(events, team, from, until))
    }
  }

  if whole_weeks >= 2 { need } else { none }
}

test "a plan fills no window past what the events need, and leaves nobody out who'd fit" (
  unsorted: List<Event>,
  outages: [Outage; 2],
  lead_quarters: Quarter,
) {
  events = unsorted.sorted_by(event => event.minute())
  lead = (lead_quarters + 1) * 15
  spans = outages.map(outage => {
    (outage.quarter * 15, (outage.quarter + outage.quarters_long + 1) * 15)
  })

  allowed = spans.map(((opens, closes)) => {
    Window { start: moment_of(5 * week + opens), length: 1m * (closes - opens) }
  })

  seen = sample_of(events).history()
  plan = make(seen, allowed, Terms { ..terms, lead: 1m * lead }, Zone.new_utc())
  expect plan.groups == [[0], [1], [2]]
  expect plan.moves_everyone() == [0, 1, 2].all(team => plan.schedule.is_booked(team))

  for window, (opens, closes) in spans {
    var room = (closes - opens) * 60
    for booking in plan.schedule.bookings.filter(booking => booking.window == window) {
      need = model_need(events, booking.job, opens, closes, lead) else panic("it's unknown there")
      expect booking.time == i128(need) * 1_000_000
      room -= need
    }

    expect room >= 0
    for team in 0..3 {
      if model_need(events, team, opens, closes, lead) is some(need) {
        expect plan.schedule.is_booked(team) or need > room
      }
    }
  }
}

// Another model, for agreed lines. Four teams have three windows, at noon on the 1st, 2nd and 3rd
// of March, and each window holds ten minutes of copying.
type Four = Int where 0 <= it <= 3
type Need = Int where 0 <= it <= 7

type Said =
  | keep(team: Four, window: Three)
  | avoid(team: Four, one_end: Three, other_end: Three)
  | limit(spare: Three)  // The limit is one more than this.
  | moved(team: Four)

type FewSaid = List<Said> where it.size <= 6
type FewPairs = List<(Four, Four)> where it.size <= 2

data Office { minutes: [[Need; 3]; 4], unknown: (Four, Three)?, partners: FewPairs, said: FewSaid }

fn Office.file(self) -> Text {
  lines: List<Text> = @said.map(said => match said {
    :keep(team, window) => "keep 2027-03-0{window + 1} 12:00 t{team}\n"
    :avoid(team, a, b) => "avoid 2027-03-0{min(a, b) + 1} 2027-03-0{max(a, b) + 1} t{team}\n"
    :limit(spare) => "limit {spare + 1}\n"
    :moved(team) => "moved t{team}\n"
  })

  lines.join("")
}

fn Office.history(self) -> History {
  var log = samples.idle(["t0", "t1", "t2", "t3"], "2027-02-01 00:00", "2027-02-04 00:00")
  for team, needs in @minutes {
    for window, need in needs {
      log.change("2027-02-0{window + 1} 11:00", "t{team}/a", need * 60)
    }
  }

  if @unknown is some((team, window)) { log.hide("2027-02-0{window + 1} 11:00", "t{team}/b") }
  for (a, b) in @partners { log.move("2027-02-01 09:00", "t{a}/c", "t{b}/c") }
  log.history()
}

fn Office.has_moved(self, team: Int) -> Bool {
  @said.any(said => said is :moved(whose) and whose == team)
}

// Scores a window for each team, where 3 means none. Returns none if that breaks a rule.
fn Office.score(self, places: [Int]) -> (Int, Int, Int)? {
  for said in @said {
    is_broken = match said {
      :keep(team, window) => places[team] != 3 and places[team] != window
      :avoid(team, a, b) => min(a, b) <= places[team] <= max(a, b)
      :limit(spare) => [0, 1, 2].any(window => places.count(place => place == window) > spare + 1)
      :moved(team) => places[team] != 3
    }

    if is_broken { return none }
  }

  if @unknown is some((team, window)) and places[team] == window { return none }
  for (a, b) in @partners {
    if not @has_moved(a) and not @has_moved(b) and places[a] != places[b] { return none }
  }

  var used = [0, 0, 0], kept_out = 0, left_out = 0
  for team, place in places {
    if place < 3 {
      used[place] += @minutes[team][place]
    } else if not @has_moved(team) {
      left_out += 1
      if @said.any(said => said is :keep(whose, _) and whose == team) { kept_out += 1 }
    }
  }

  if used.any(minutes => minutes > 10) { none } else { (kept_out, left_out, used.sum()) }
}

fn plan_around(file: Str, seen: History) -> Plan {
  allowed = [1, 2, 3].map(day => Window { start: at("2027-03-0{day} 12:00"), length: 10m })
  agreement = agreed.resolve(agreed.parse(file), seen, allowed, Zone.new_utc())
  asked = Terms { ..terms, lead: 1h, min_weeks: 1, trade_days: 1, agreed: agreement }
  make(seen, allowed, asked, Zone.new_utc())
}

fn Plan.places(self) -> List<Int> {
  var found = List.filled(4, 3)
  for booking in @schedule.bookings {
    for team in @groups[booking.job] { found[team] = booking.window }
  }

  found
}

test "a plan is the best that the agreed lines allow, and its keep lines hold it" (office: Office) {
  seen = office.history()
  made = plan_around(office.file(), seen)
  found = office.score(made.places()) else panic("the plan breaks a rule")
  expect made.moves_everyone() == (found.1 == 0)
  for code in 0..4.pow(4) {
    if office.score(List.filled_by(4, team => code / 4.pow(team) % 4)) is some(rival) {
      expect found <= rival
    }
  }

  if found.0 == 0 {
    held = office.file() + evidence.keep_lines(made, seen, Zone.new_utc())
    expect plan_around(held, seen).places() == made.places()
  }
}
