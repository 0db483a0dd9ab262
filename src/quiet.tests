import ./samples { Sample, berlin, zone_of }

// It begins on a Monday.
fn two_weeks() -> Sample {
  samples.idle(["hr", "tax"], "2027-02-01 00:00", "2027-02-15 00:00")
}

// The hours of the week that aren't quiet for hr.
fn ruled_out(log: Sample, rule: Str = "UTC0") -> List<Int> {
  seen = log.history()
  var found = List<Int>()
  for hour, is_quiet in quiet_hours(
    seen.teams[0],
    seen.hours.map(hour => place_of(hour, zone_of(rule))),
  ) {
    if not is_quiet { found.push(hour) }
  }

  found
}

test "a team's change in any week rules out that hour on the local clock" {
  var log = two_weeks()
  log.change("2027-02-01 09:59", "hr/empty", 0)
  log.change("2027-02-14 23:00", "hr/a", 1)
  log.change("2027-02-02 09:00", "tax/a", 1)
  expect ruled_out(log) == [9, 167]
  expect ruled_out(log, "CET-1") == [0, 10]
}

test "a file that's gone by the hour's end doesn't count" {
  var log = two_weeks()
  log.change("2027-02-01 09:10", "hr/a", 1)
  log.change("2027-02-01 09:20", "hr/a", none)
  log.change("2027-02-01 11:59", "hr/b", 1)
  log.change("2027-02-01 12:00", "hr/b", none)
  expect ruled_out(log) == [11]
}

test "an hour that lost the team's events isn't quiet, whatever the other weeks show" {
  var log = two_weeks()
  log.overflow("2027-02-01 03:00")
  log.hide("2027-02-08 05:00", "hr/private")
  log.hide("2027-02-08 07:00", "tax/private")
  expect ruled_out(log) == [3, 5]
}

test "an hour with a gap is only quiet if another week saw it, and nothing changed in either" {
  var log = two_weeks()
  for when in ["01 03:00", "01 05:00", "01 07:00"] { log.leave_gap("2027-02-{when}") }
  log.forget("2027-02-08 05:00")
  log.change("2027-02-01 07:00", "hr/a", 1)
  expect ruled_out(log) == [5, 7]
}

test "half an hour off UTC, a change or a loss rules out both hours that it could be in" {
  var log = two_weeks()
  log.change("2027-02-01 03:45", "hr/a", 1)  // 09:15, in the log's hour from 08:30
  log.overflow("2027-02-07 18:00")           // the hour from 23:30 on Sunday
  expect ruled_out(log, "IST-5:30") == [0, 8, 9, 167]
}

test "half an hour off UTC, one week has to have seen both halves of an hour" {
  var log = two_weeks()
  log.forget("2027-02-02 03:00")  // from 08:30 on the first Tuesday
  log.forget("2027-02-09 04:00")  // from 09:30 on the second
  expect ruled_out(log, "IST-5:30") == [24 + 9]
}

test "an hour that the clocks skip isn't seen, and one that they repeat counts both times" {
  sunday_at_two = 6 * 24 + 2
  spring = samples.idle(["hr"], "2027-03-22 00:00", "2027-03-29 00:00")
  expect ruled_out(spring, berlin) == [sunday_at_two]

  var autumn = samples.idle(["hr"], "2027-10-25 00:00", "2027-11-02 00:00")
  autumn.change(each("2027-10-31 00:30", "2027-10-31 01:30"), "hr/a", 1)
  expect ruled_out(autumn, berlin) == [sunday_at_two]
}

test "an hour that the clocks skip a part of isn't seen either" {
  chatham = "CHAST-12:45CHADT,M9.5.0/2:45,M4.1.0/3:45"  // from 02:45 to 03:45 on a Sunday
  spring = samples.idle(["hr"], "2027-09-20 00:00", "2027-09-28 00:00")
  expect ruled_out(spring, chatham) == [6 * 24 + 2, 6 * 24 + 3]
}

// The start and the length of each stretch, in a week that's quiet but for these hours.
fn around(busy: [Int], length: Duration = 1us) -> List<(Int, Int)> {
  var is_quiet = [true; 168]
  for hour in busy { is_quiet[hour] = false }
  stretches(is_quiet, length).map(stretch => (Int(stretch.start), stretch.hours))
}

test "a stretch that runs into Monday is one stretch, and is listed by its start" {
  expect around([9, 10, 100]) == [(11, 89), (101, 76)]
  expect around([9, 167]) == [(0, 9), (10, 157)]
  expect around([0]) == [(1, 167)]
  expect around([166]) == [(167, 167)]
}

test "a stretch is listed if it lasts at least the length, even if it's all week" {
  expect around([0, 5], 4h) == [(1, 4), (6, 162)]
  expect around([0, 5], 4h + 1us) == [(6, 162)]
  expect around([], 168h) == [(0, 168)]
  expect around([], 168h + 1us) == []
  expect around(List.filled_by(168, hour => hour)) == []
}

// A slow model, which works from the events, and goes through the log a quarter of an hour at a
// time.
type Two = Int where 0 <= it <= 1
type NearMidnight = Int where -5 <= it < 5
type What = save(team: Two) | remove(team: Two) | hide(team: Two) | overflow | gap

// All the action is on two Sunday nights.
data Event { week: Two, hour: NearMidnight, what: What }

fn Event.start(self) -> Moment { samples.at("2027-02-08 00:00") + 168h * @week + 1h * @hour }

const model_start = "2027-02-02 00:00"
const model_hours = 14 * 24

fn sample_of(events: [Event]) -> Sample {
  var log = samples.idle(["0", "1"], model_start, "2027-02-16 00:00")
  for event in events {
    when = samples.text_of(event.start())
    match event.what {
      :save(team) => log.change(when, "{team}/a", 1)
      :remove(team) => log.change(when, "{team}/a", none)
      :hide(team) => log.hide(when, "{team}/private")
      :overflow => log.overflow(when)
      :gap => log.leave_gap(when)
    }
  }

  log
}

// The clock is `ahead` of UTC by that many quarters of an hour.
fn model_is_quiet(events: [Event], team: Two, hour: Int, ahead: Int) -> Bool {
  var was_seen = false
  for week in -1..=2 {
    from = samples.at("2027-02-01 00:00") + 168h * week + 1h * hour - 15m * ahead
    var is_whole =
      samples.at(model_start) <= from < samples.at(model_start) + 1h * model_hours - 45m
    for quarter in 0..4 {
      moment = from + 15m * quarter
      during = events.filter(event => event.start() <= moment < event.start() + 1h).map(e => e.what)
      if during.has(:overflow) or during.has(:hide(team)) { return false }
      if during.last_where(what => what == :save(team) or what == :remove(team)) is some(:save(_)) {
        return false
      }

      if during.has(:gap) { is_whole = false }
    }

    if is_whole { was_seen = true }
  }

  was_seen
}

// Walks once round the week from an hour that isn't quiet.
fn model_stretches(is_quiet: [Bool], length: Duration) -> List<Stretch> {
  busy = is_quiet.find(false) else {
    return if length <= 168h { [Stretch { start: 0, hours: 168 }] } else { [] }
  }

  var found = List<Stretch>(), run = 0
  for hour in busy + 1..=busy + 168 {
    if is_quiet[hour % 168] {
      run += 1
    } else {
      if 1h * run >= length {
        found.push(Stretch { start: (hour - run) % 168, hours: run })
      }

      run = 0
    }
  }

  found.sorted_by(stretch => stretch.start)
}

type ClockChoice = Int where 0 <= it < 4

test "the stretches are those of a model that works from the events" (
  events: List<Event>,
  choice: ClockChoice,
  half_hours: u8,
) {
  (rule, ahead) = [("UTC0", 0), ("CET-1", 4), ("NST3:30", -14), ("NPT-5:45", 23)][choice]
  length = 30m * half_hours + 30m
  first = List.filled_by(168, hour => model_is_quiet(events, 0, hour, ahead))
  second = List.filled_by(168, hour => model_is_quiet(events, 1, hour, ahead))
  both = List.filled_by(168, hour => first[hour] and second[hour])

  found = find(sample_of(events).history(), zone_of(rule), length)
  expect found.all_teams == model_stretches(both, length)
  expect found.by_team == [model_stretches(first, length), model_stretches(second, length)]
}
