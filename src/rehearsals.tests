import ./samples { at, berlin, hour_at, zone_of }

fn starts(window: Str, first: Str, last: Str, local: Zone = Zone.new_utc()) -> List<Moment> {
  logged = [hour_at(first), hour_at(last)]
  of(Window { start: at(window), length: 2h }, 24h, logged, local).map(found => found.start)
}

test "there's one for each week that reaches into the log, however far off the window is" {
  window = each("2027-03-06 22:00", "2127-03-08 22:00")
  expect starts(window, "2027-02-06 23:00", "2027-02-19 22:00")
    == [at("2027-02-06 22:00"), at("2027-02-13 22:00"), at("2027-02-20 22:00")]
  expect starts(window, "2027-02-07 00:00", "2027-02-19 21:00") == [at("2027-02-13 22:00")]
}

test "a summer window is rehearsed at the same time on the winter's clock" {
  expect starts("2027-04-10 20:00", "2027-03-26 00:00", "2027-04-04 00:00", zone_of(berlin))
    == [at("2027-03-27 21:00"), at("2027-04-03 20:00")]
}

test "a time that the clocks skip is rehearsed an hour on, and one they repeat at its first" {
  // Both windows are at 02:30 on a Sunday.
  expect starts("2027-04-11 00:30", "2027-03-27 00:00", "2027-03-29 00:00", zone_of(berlin))
    == [at("2027-03-28 01:30")]
  expect starts("2027-11-14 01:30", "2027-10-30 00:00", "2027-11-01 00:00", zone_of(berlin))
    == [at("2027-10-31 00:30")]
}

test "parts of hours are rounded outward" {
  start = at("2027-02-06 22:30")
  opens = hour_at("2027-02-06 22:00")
  opening = Opening { hour: opens, past: 30, by: opens + 1 }
  expect of(Window { start, length: 1h }, 2h, [opens], Zone.new_utc()) == [
    Rehearsal {
      start,
      last_copy: opens - 2,
      opens: opening,
      opens_again: opening,
      closed_by: opens + 2,
    },
  ]
}

test "no week is missed" (days_ahead: u8, minute: u16, lead_hours: u8, logged_hours: u16) {
  first = hour_at("2027-02-01 00:00")
  last = first + logged_hours % 1000
  start = hours.start(last) + 24h * days_ahead + 1m * minute
  lead = 1h * (lead_hours % 169)

  var expected = List<Moment>()
  for week in -60..3 {
    then = start + 168h * week
    if then - lead < hours.start(last + 1) and hours.start(first) < then + 2h {
      expected.push(then)
    }
  }

  found = of(Window { start, length: 2h }, lead, [first, last], Zone.new_utc())
  expect found.map(rehearsal => rehearsal.start) == expected
}

test "no logged hour is missed, even if the lead or the window lasts for weeks" (
  minute: u16,
  lead_hours: u16,
  length_hours: u16,
) {
  first = hour_at("2027-02-01 00:00")
  last = first + 200
  start = hours.start(last) + 1m * minute
  (lead, length) = (1h * (lead_hours % 600), 1h * (1 + length_hours % 600))
  found = of(Window { start, length }, lead, [first, last], Zone.new_utc())
  for hour in first..=last {
    var is_needed = false
    for week in -15..5 {
      then = start + 168h * week
      if then - lead < hours.start(hour + 1) and hours.start(hour) < then + length {
        is_needed = true
      }
    }

    expect found.any(week => week.last_copy <= hour < week.closed_by) == is_needed
  }
}
