// The quiet stretches that `week --quiet` lists.
import server/scenarios { run_command }
import ./main { run_on, with_log }
import ./samples { Sample }

// The team saves a file in each of those hours, on each of those days of December 2026.
fn work(edit log: Sample, team: Str, days: [Int], from: Int, to: Int) {
  for day in days {
    for hour in from..to {
      log.change("2026-12-{day.zero_pad(2)} {hour.zero_pad(2)}:00", "{team}/a", 1000)
    }
  }
}

fn working_week() -> Sample {
  var log = samples.idle(["archive", "hr", "town clerk"], "2026-12-07 00:00", "2026-12-14 00:00")
  work(edit log, "hr", [7, 8, 9, 10, 11], 8, 17)
  work(edit log, "town clerk", [7, 8, 10], 9, 21)
  work(edit log, "town clerk", [12], 9, 13)
  log
}

// What `week --quiet` prints, when it succeeds.
fn list_quiet(log: Sample, options: Str, time_zone: Str = "UTC0") -> Text {
  result = run_on(log, "week --quiet {options}", time_zone: time_zone)
  expect result.exit_code == 0 and result.stderr == ""
  result.stdout
}

test "--quiet lists the stretches of all the teams at once, and then of each" with scenarios {
  expect list_quiet(working_week(), "15h") == """
    All teams
      Wed 17:00 to Thu 08:00, 15 hours
      Fri 17:00 to Sat 09:00, 16 hours
      Sat 13:00 to Mon 08:00, 43 hours
    archive
      all week
    hr
      Mon 17:00 to Tue 08:00, 15 hours
      Tue 17:00 to Wed 08:00, 15 hours
      Wed 17:00 to Thu 08:00, 15 hours
      Thu 17:00 to Fri 08:00, 15 hours
      Fri 17:00 to Mon 08:00, 63 hours
    town clerk
      Tue 21:00 to Thu 09:00, 36 hours
      Thu 21:00 to Sat 09:00, 36 hours
      Sat 13:00 to Mon 09:00, 44 hours

    """
}

test "--quiet needn't be whole hours, and may find no stretch" with scenarios {
  expect list_quiet(working_week(), "43h30m") == """
    All teams
      none
    archive
      all week
    hr
      Fri 17:00 to Mon 08:00, 63 hours
    town clerk
      Sat 13:00 to Mon 09:00, 44 hours

    """
}

test "--quiet counts the files that stay in any week, from --since on" with scenarios {
  var log = samples.idle(["maps"], "2026-12-07 00:00", "2026-12-21 00:00")
  work(edit log, "maps", [7, 14], 9, 10)
  log.change("2026-12-09 23:00", "maps/b", 1000)
  log.change("2026-12-18 12:00", "maps/c", 1000)
  log.change("2026-12-19 10:00", "maps/b", none)
  log.change("2026-12-20 10:00", "maps/t", 1000)
  log.change("2026-12-20 10:00", "maps/t", none)

  weekend = "  Fri 13:00 to Mon 09:00, 68 hours\n"
  (options, weekdays) = each(
    ("4h", "  Mon 10:00 to Wed 23:00, 61 hours\n  Thu 00:00 to Fri 12:00, 36 hours\n"),
    ("4h --since 2026-12-14", "  Mon 10:00 to Fri 12:00, 98 hours\n"),
  )
  expect list_quiet(log, options) == "All teams\n{weekdays}{weekend}maps\n{weekdays}{weekend}"
}

test "--quiet goes by the local clock, and leaves out every unknown hour" with scenarios {
  var log = samples.idle(["hr", "tax"], "2026-12-07 00:00", "2026-12-09 00:00")
  log.hide("2026-12-07 03:00", "tax/private")
  log.leave_gap("2026-12-08 00:00")
  expect list_quiet(log, "4h", "JST-9") == """
    All teams
      Mon 13:00 to Tue 09:00, 20 hours
      Tue 10:00 to Wed 09:00, 23 hours
    hr
      Mon 09:00 to Tue 09:00, 24 hours
      Tue 10:00 to Wed 09:00, 23 hours
    tax
      Mon 13:00 to Tue 09:00, 20 hours
      Tue 10:00 to Wed 09:00, 23 hours

    """
}

test "a stretch may be one hour, and may end or begin as the week turns" with scenarios {
  var log = samples.idle(["hr", "maps"], "2026-12-07 00:00", "2026-12-14 00:00")
  work(edit log, "hr", [7, 8, 9, 10, 11, 12], 0, 24)
  work(edit log, "hr", [13], 0, 23)
  work(edit log, "maps", [7], 2, 24)
  work(edit log, "maps", [8, 9, 10, 11, 12, 13], 0, 24)
  expect list_quiet(log, "30m") == """
    All teams
      none
    hr
      Sun 23:00 to Mon 00:00, 1 hour
    maps
      Mon 00:00 to Mon 02:00, 2 hours

    """
}

test "a --quiet that's malformed or isn't more than zero is refused" with scenarios {
  with_log(working_week(), () => {
    for option in ["--quiet 0s", "--quiet=-4h", "--quiet soon", "--quiet=", "--quiet"] {
      result = run_command("week --log log {option}")
      expect result.exit_code == 2 and result.stdout == "" and result.stderr.contains("quiet")
    }
  })
}
