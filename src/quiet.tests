import ./samples { Sample }

// It begins on a Monday.
fn two_weeks() -> Sample {
  samples.idle(["hr", "tax"], "2027-02-01 00:00", "2027-02-15 00:00")
}

fn clock(rule: Str) -> Zone { zone.parse_posix(rule) else panic("a valid rule") }

// The hours of the week that aren't quiet for hr.
fn ruled_out(log: Sample, rule: Str = "UTC0") -> List<Int> {
  seen = log.history()
  var found = List<Int>()
  for hour, is_quiet in quiet_hours(seen.teams[0], seen.hours, clock(rule)) {
    if not is_quiet { found.push(hour) }
  }

  found
}

test "a team's change in any week rules out that hour on the local clock" {
  var log = two_weeks()
  log.change("2027-02-01 09:59", "hr/empty", 0)
  log.change("2027-02-14 23:00", "hr/a", 1)
  log.change("2027-02-02 09:00", "tax/a", 1)
  expect ruled_out(log) == [9, 167]
  expect ruled_out(log, "CET-1") == [0, 10]
}

test "a file that's gone by the hour's end doesn't count" {
  var log = two_weeks()
  log.change("2027-02-01 09:10", "hr/a", 1)
  log.change("2027-02-01 09:20", "hr/a", none)
  log.change("2027-02-01 11:59", "hr/b", 1)
  log.change("2027-02-01 12:00", "hr/b", none)
  expect ruled_out(log) == [11]
}

test "an hour that lost the team's events isn't quiet, whatever the other weeks show" {
  var log = two_weeks()
  log.overflow("2027-02-01 03:00")
  log.hide("2027-02-08 05:00", "hr/private")
  log.hide("2027-02-08 07:00", "tax/private")
  expect ruled_out(log) == [3, 5]
}

test "an hour with a gap is only quiet if another week saw it, and nothing changed in either" {
  var log = two_weeks()
  for when in ["01 03:00", "01 05:00", "01 07:00"] { log.leave_gap("2027-02-{when}") }
  log.forget("2027-02-08 05:00")
  log.change("2027-02-01 07:00", "hr/a", 1)
  expect ruled_out(log) == [5, 7]
}

test "half an hour off UTC, a change or a loss rules out both hours that it could be in" {
  var log = two_weeks()
  log.change("2027-02-01 03:45", "hr/a", 1)  // 09:15, in the log's hour from 08:30
  log.overflow("2027-02-07 18:00")           // the hour from 23:30 on Sunday
  expect ruled_out(log, "IST-5:30") == [0, 8, 9, 167]
}

test "half an hour off UTC, one week has to have seen both halves of an hour" {
  var log = two_weeks()
  log.forget("2027-02-02 03:00")  // from 08:30 on the first Tuesday
  log.forget("2027-02-09 04:00")  // from 09:30 on the second
  expect ruled_out(log, "IST-5:30") == [24 + 9]
}

test "an hour that the clocks skip isn't seen, and one that they repeat counts both times" {
  berlin = "CET-1CEST,M3.5.0,M10.5.0/3"
  sunday_at_two = 6 * 24 + 2
  spring = samples.idle(["hr"], "2027-03-22 00:00", "2027-03-29 00:00")
  expect ruled_out(spring, berlin) == [sunday_at_two]

  var autumn = samples.idle(["hr"], "2027-10-25 00:00", "2027-11-02 00:00")
  autumn.change(each("2027-10-31 00:30", "2027-10-31 01:30"), "hr/a", 1)
  expect ruled_out(autumn, berlin) == [sunday_at_two]
}
