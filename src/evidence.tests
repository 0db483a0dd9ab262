import ./agreed { Agreed }
import ./estimates { Copier }
import ./samples { at }
import ./windows { Window }

test "a report shows the schedule, what's left out, and why" {
  var log = samples.idle(["hr", "maps", "pay"], "2027-02-01 00:00", "2027-02-21 00:00")
  for day in 1..=4 {
    log.move("2027-02-0{day} 10:00", "hr/form {day}", "pay/form {day}")
  }

  log.move("2027-02-02 11:00", "maps/plan", "hr/plan")
  log.change("2027-02-06 09:00", "hr/rota", 600_000)
  log.change("2027-02-13 09:00", "hr/rota", 900_000)
  log.change("2027-02-13 22:30", "pay/run", 1)
  log.change("2027-02-13 12:00", "maps/survey", 9_000_000)
  log.forget("2027-02-20 03:00")
  log.overflow("2027-02-10 12:00")

  seen = log.history()
  terms = Terms {
    copier: Copier { bytes_per_second: 1000 },
    lead: 24h,
    min_weeks: 2,
    trade_days: 3,
  }

  allowed = ["2027-03-03 22:00", "2027-03-06 22:00"].map(t => Window { start: at(t), length: 2h })
  utc = Zone.new_utc()
  expect of(plan.make(seen, allowed, terms, utc), seen, terms, utc) == """
    Scheduled 2 of 3 teams, copying at 1.0 kB/s.
    The log runs from Mon 2027-02-01 00:00 UTC to Sun 2027-02-21 00:00 UTC.

    Wed 2027-03-03 22:00 UTC, for 2h: not used
      Unknown for every team: events were lost in the hour from Wed 2027-02-10 12:00 UTC, as the kernel's queue overflowed.

    Sat 2027-03-06 22:00 UTC, for 2h: 15m of copying
      Start the earlier copy no sooner than Fri 2027-03-05 22:00 UTC.
      Move hr in 15m, along with pay
        had it been         left to copy  time  saved in the window
        Sat 2027-02-06  1 file, 600.0 kB   10m              0 files
        Sat 2027-02-13  1 file, 900.0 kB   15m              0 files
        Sat 2027-02-20      0 files, 0 B    0s              0 files  (some hours are unknown)
      Move pay in 0s, along with hr
        had it been     left to copy  time  saved in the window
        Sat 2027-02-06  0 files, 0 B    0s              0 files
        Sat 2027-02-13  0 files, 0 B    0s               1 file
        Sat 2027-02-20  0 files, 0 B    0s              0 files  (some hours are unknown)

    Not scheduled: maps
      Wed 2027-03-03 22:00 UTC: unknown
      Sat 2027-03-06 22:00 UTC: needs 2h 30m, which is 45m more than is free

    Between hr and pay: 4 moves on 4 days, so they move together
        Tue 2027-02-02 10:00 UTC  file  hr/form 2 -> pay/form 2
        Wed 2027-02-03 10:00 UTC  file  hr/form 3 -> pay/form 3
        Thu 2027-02-04 10:00 UTC  file  hr/form 4 -> pay/form 4

    Between hr and maps: 1 move on 1 day, which isn't regular
        Tue 2027-02-02 11:00 UTC  file  maps/plan -> hr/plan

    """
}

test "a report gives the terms that were asked for, and says who a doubt is about" {
  var log = samples.idle(["hr", "odd\nname", "pay"], "2027-02-01 00:00", "2027-02-08 00:00")
  log.move("2027-02-01 10:00", "hr/a", "pay/a")
  log.hide("2027-02-06 21:00", "odd\nname/private")

  seen = log.history()
  terms = Terms { copier: Copier { bytes_per_second: 1 }, lead: 50h, min_weeks: 1, trade_days: 1 }
  allowed = ["2027-03-01 22:00", "2027-03-06 22:00"].map(t => Window { start: at(t), length: 2h })
  utc = Zone.new_utc()
  made = plan.make(seen, allowed, terms, utc)
  report = of(made, seen, terms, utc)
  expect report.contains("Start the earlier copy no sooner than Thu 2027-03-04 20:00 UTC.\n")
  expect report.contains("Between hr and pay: 1 move on 1 day, so they move together\n")
  expect report.contains(
    "Unknown for hr, pay: it was watched throughout in 0 weeks, of the 1 needed"
  )
  expect report.contains(
    "  Unknown for odd\u{fffd}name: events were lost in the hour from Sat 2027-02-06 21:00 UTC, "
      + "as odd\u{fffd}name/private couldn't be watched.\n"
  )

  expect of(Plan { ..made, is_best: false }, seen, terms, utc).contains("The search was cut short")

  later = Terms { ..terms, agreed: Agreed { moved_names: Set.of(["old\u{1b}"]) } }
  summary = of(Plan { ..made, is_best: false }, seen, later, utc).lines()
  expect summary[2] == "Already moved: old\u{fffd}."
    and summary[3].starts_with("The search was cut")
}
