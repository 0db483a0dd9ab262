import ./samples { zone_of }

test "each hour lists its distinct files, or says why it's unknown" {
  var log = samples.idle(["hr", "tax"], "2027-02-01 08:00", "2027-02-01 13:00")
  for size in 1..=50 { log.change("2027-02-01 09:10", "hr/rota", size) }
  log.change("2027-02-01 09:20", "hr/odd\nname", 2030)
  log.forget("2027-02-01 10:00")
  log.overflow("2027-02-01 12:30")

  expect by_hour(log.history(), Zone.new_utc(), true) == """
    Mon 2027-02-01 09:00 UTC  hr: 2 files, 2.1 kB
            50 B  hr/rota
          2.0 kB  hr/odd\u{fffd}name
    Mon 2027-02-01 10:00 UTC  unknown: not watched for 1 hour
    Mon 2027-02-01 12:00 UTC  hr: unknown, as the kernel's queue overflowed (saw 0 files, 0 B)
    Mon 2027-02-01 12:00 UTC  tax: unknown, as the kernel's queue overflowed (saw 0 files, 0 B)

    """
}

test "the week shows each hour's busiest count, and never shows an unknown hour as quiet" {
  var log = samples.idle(["hr"], "2027-02-01 00:00", "2027-02-09 00:00")
  log.change("2027-02-01 08:00", "hr/a", 1)
  for n in 0..10 { log.change("2027-02-08 08:00", "hr/{n}", 1) }
  for _ in 0..10 { log.change("2027-02-02 08:00", "hr/a", 1) }
  log.overflow("2027-02-08 11:00")
  log.forget("2027-02-08 14:00")
  log.forget("2027-02-07 22:00")

  lines = by_week(log.history(), zone_of("CET-1")).lines()
  expect lines[3..].join("\n") == """
    hr
         0     3     6     9     12    15    18    21
    Mon  ··················▒▒····??······················
    Tue  ··················░░····························
    Wed  ················································
    Thu  ················································
    Fri  ················································
    Sat  ················································
    Sun  ··············································??
    """
}

test "a quiet week doesn't hide a busy one before it" {
  var log = samples.idle(["hr"], "2027-02-01 00:00", "2027-02-09 00:00")
  for hour, files in [9, 99, 100, 999, 1000] {
    for n in 0..files { log.change("2027-02-01 0{hour}:00", "hr/{n}", 1) }
  }

  expect by_week(log.history(), Zone.new_utc()).contains("Mon  ░░▒▒▓▓▓▓██··")
}

test "the quiet stretches name the teams as the pictures do, and in their order" {
  var log = samples.idle(["tax", "odd\nname"], "2027-02-01 00:00", "2027-02-08 00:00")
  log.change("2027-02-01 09:00", "tax/a", 1)
  expect quiet_stretches(log.history(), Zone.new_utc(), 1h) == """
    All teams
      Mon 10:00 to Mon 09:00, 167 hours
    tax
      Mon 10:00 to Mon 09:00, 167 hours
    odd\u{fffd}name
      all week

    """
}
