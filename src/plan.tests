import ./samples { Sample, at }

const terms = Terms {
  copier: Copier { bytes_per_second: 1 },
  lead: 24h,
  min_weeks: 2,
  trade_days: 3,
}

const hour_of_bytes = 3600

fn office() -> Sample {
  samples.idle(["hr", "pay", "tax"], "2027-02-01 00:00", "2027-02-15 00:00")
}

// The teams that move in two hours on Wednesday night, and those in two hours on Saturday night.
fn wednesday_and_saturday(log: Sample, lead: Duration = 24h) -> List<Text> {
  seen = log.history()
  allowed = ["2027-03-03 22:00", "2027-03-06 22:00"].map(start => {
    Window { start: at(start), length: 2h }
  })

  plan = make(seen, allowed, Terms { ..terms, lead }, Zone.new_utc())
  List.filled_by(2, window => {
    booked = plan.schedule.bookings.filter(booking => booking.window == window)
    members = booked.flat_map(booking => plan.groups[booking.job]).sorted()
    members.map(team => seen.teams[team].name).join(" ")
  })
}

test "a team avoids the day of its weekly rush, and a window in which it works" {
  var log = office()
  log.change("2027-02-03 15:00", "pay/run", 2 * hour_of_bytes + 1)
  log.change("2027-02-10 23:00", "tax/night job", 1)
  expect wednesday_and_saturday(log) == ["hr", "pay tax"]
}

test "a window takes what fits to the byte, and no more" {
  var log = office()
  log.overflow("2027-02-03 22:00")
  log.change("2027-02-06 15:00", "hr/a", hour_of_bytes)
  log.change("2027-02-13 15:00", "pay/a", hour_of_bytes)
  expect wednesday_and_saturday(log) == ["", "hr pay tax"]
  log.change("2027-02-13 15:00", "tax/a", 1)
  expect wednesday_and_saturday(log) == ["", "hr tax"]
}

test "regular partners move together, or not at all" {
  var log = office()
  for day in 1..=3 { log.move("2027-02-0{day} 10:00", "hr/a", "pay/a") }
  log.change("2027-02-03 15:00", "pay/run", 3 * hour_of_bytes)
  expect wednesday_and_saturday(log) == ["tax", "hr pay"]
  log.change("2027-02-06 15:00", "hr/archive", 3 * hour_of_bytes)
  expect wednesday_and_saturday(log) == ["tax", ""]
}

test "a busy window that's known beats one that only looks quiet" {
  var log = office()
  for team in ["hr", "pay", "tax"] { log.change("2027-02-06 22:30", "{team}/a", 1) }
  if each(true, false) { log.overflow("2027-02-10 22:00") } else { log.forget("2027-02-10 22:00") }
  expect wednesday_and_saturday(log) == ["", "hr pay tax"]
}

test "a longer lead takes in the changes and the losses of the day before" {
  var log = office()
  log.change("2027-02-01 22:00", "pay/run", 2 * hour_of_bytes + 1)
  expect wednesday_and_saturday(log, 47h) == ["hr pay tax", ""]
  expect wednesday_and_saturday(log, 48h) == ["hr tax", "pay"]

  log.overflow("2027-02-11 22:00")
  expect wednesday_and_saturday(log, 48h) == ["hr tax", ""]
}
