// The plan command's options and windows. main_agreed.tests has the agreed file.
import server/scenarios { CommandResult, run_command, write_file }
import ./main { run_on, run_plan, two_weeks, with_log, with_office }
import ./main_agreed { plan_around }
import ./samples { Sample }

// Three Saturday evenings, of which the last has a gap. The teams trade on two of them.
fn three_saturdays() -> Sample {
  var log = samples.idle(["hr", "tax"], "2026-12-05 20:00", "2026-12-05 22:00")
  for n in 0..3 { log.change("2026-12-05 20:00", "hr/{n}", 100_000_000) }
  log.move("2026-12-05 20:00", "hr/x", "tax/x", :copied)

  log.resume("2026-12-12 20:00", "2026-12-12 22:00")
  log.change("2026-12-12 20:00", "hr/0", 360_000_000)
  log.change("2026-12-12 20:00", "tax/a", 60_000_000)
  log.move("2026-12-12 20:00", "tax/d", "hr/d", :folder)
  log.change("2026-12-12 21:00", "hr/late", 5)

  log.resume("2026-12-19 20:00", "2026-12-19 22:00")
  for n in 0..8 { log.change("2026-12-19 20:00", "hr/{n}", 10_000_000) }
  log.leave_gap("2026-12-19 20:00")
  log
}

const past_and_to_come = "2026-12-19 21:00 1h\n2037-02-07 21:00 1h\n"

fn plan_saturdays(options: Str, outages: Str = past_and_to_come) -> CommandResult {
  run_on(three_saturdays(), "plan --windows windows {options}", [("windows", outages)])
}

// Options

test "teams move together if they trade on --trade-days days, which is three" with scenarios {
  var log = two_weeks()
  for day in 5..=7 { log.move("2027-02-0{day} 10:00", "hr/a", "tax/a") }
  log.change("2027-02-15 10:00", "tax/archive", 3601)
  with_log(log, () => {
    expect run_plan().stdout.contains("Not scheduled: hr, tax, which move together\n")
    expect run_plan("--trade-days 4").stdout.contains("Not scheduled: tax\n")

    // That leaves two days of trade.
    expect run_plan("--since 2027-02-06").stdout.contains("Not scheduled: tax\n")
    expect run_plan("--since 2027-02-06 --trade-days 2").stdout.starts_with("Scheduled 0 of 2")
  })
}

test "the earlier copy starts --lead before the window, which is a day" with scenarios {
  var log = two_weeks()
  log.change("2027-02-07 11:00", "tax/archive", 3601)
  log.change("2027-02-14 10:59", "hr/archive", 3601)
  with_log(log, () => {
    expect run_plan("--lead 23h").stdout.starts_with("Scheduled 2 of 2")
    expect run_plan().stdout.starts_with("Scheduled 1 of 2")
    expect run_plan("--lead 48h").stdout.starts_with("Scheduled 0 of 2")
  })
}

test "--per-file can make a week of small files the worst, though it has a gap" with scenarios {
  result = plan_saturdays("--speed 1MB/s --lead 1h --per-file 1m")
  expect result.exit_code == 0 and result.stderr.contains("has passed")
  expect result.stdout == """
    Scheduled 2 of 2 teams, copying at 1.0 MB/s.
    The log runs from Sat 2026-12-05 20:00 UTC to Sat 2026-12-19 22:00 UTC.

    Sat 2037-02-07 21:00 UTC, for 1h: 11m 20s of copying
      Start the earlier copy no sooner than Sat 2037-02-07 20:00 UTC.
      Move hr in 9m 20s
        had it been          left to copy    time  saved in the window
        Sat 2026-12-05  3 files, 300.0 MB      8m              0 files
        Sat 2026-12-12   1 file, 360.0 MB      7m               1 file
        Sat 2026-12-19   8 files, 80.0 MB  9m 20s              0 files  (some hours are unknown)
      Move tax in 2m
        had it been        left to copy  time  saved in the window
        Sat 2026-12-05     0 files, 0 B    0s              0 files
        Sat 2026-12-12  1 file, 60.0 MB    2m              0 files
        Sat 2026-12-19     0 files, 0 B    0s              0 files  (some hours are unknown)

    Between hr and tax: 2 moves on 2 days, which isn't regular
        Sat 2026-12-05 20:00 UTC  copied  hr/x -> tax/x
        Sat 2026-12-12 20:00 UTC  folder  tax/d -> hr/d

    """
}

test "--since can leave too few whole weeks, and leaves out the earlier trade" with scenarios {
  result = plan_saturdays("--speed 1MB/s --lead 1h --since 2026-12-12")
  expect result.exit_code == 3
  expect result.stdout == """
    Scheduled 0 of 2 teams, copying at 1.0 MB/s.
    The log runs from Sat 2026-12-12 20:00 UTC to Sat 2026-12-19 22:00 UTC.

    Sat 2037-02-07 21:00 UTC, for 1h: not used
      Unknown for every team: it was watched throughout in 1 week, of the 2 needed.

    Not scheduled: hr
      Sat 2037-02-07 21:00 UTC: unknown

    Not scheduled: tax
      Sat 2037-02-07 21:00 UTC: unknown

    Between hr and tax: 1 move on 1 day, which isn't regular
        Sat 2026-12-12 20:00 UTC  folder  tax/d -> hr/d

    """
}

// What's refused or skipped

test "a plan that's asked for wrongly is refused" with scenarios {
  with_office(() => {
    command = "plan --log log --windows windows"
    write_file("windows", "2027-03-08 11:00 1h\n")
    for options in ["100Mb/s", "0", "1M --lead 0s", "1M --weeks 0", "1M --per-file=-1s"] {
      expect run_command("{command} --speed {options}").exit_code == 2
    }

    write_file("windows", "# none yet\n")
    expect run_command("{command} --speed 1M")
      == CommandResult { exit_code: 2, stderr: "moving-hour: windows has no windows to come\n" }

    write_file("windows", "\nSaturday")
    expect run_command("{command} --speed 1M").stderr.starts_with("moving-hour: windows, line 2: ")
  })
}

test "a speed in bits is refused" with scenarios {
  result = plan_saturdays("--speed 100Mb/s")
  expect result.exit_code == 2 and result.stdout == "" and result.stderr.contains("bytes")
}

test "of two windows that overlap, the later is refused by its line" with scenarios {
  result = plan_saturdays("--speed 1MB/s --lead 1h", "2037-02-07 21:59 1h\n2037-02-07 21:00 1h\n")
  expect result.exit_code == 2 and result.stdout == ""
  expect result.stderr.contains("moving-hour: windows, line 1: it overlaps an earlier window")
}

test "a window that has begun is skipped, though it hasn't ended" with scenarios {
  with_log(two_weeks(), () => {
    write_file("windows", "2027-03-01 08:59 4h\n2027-03-01 13:00 1h\n")
    result = run_plan()
    expect result.stderr == "moving-hour: skipping Mon 2027-03-01 08:59 UTC, which has passed\n"
    expect result.exit_code == 0 and not result.stdout.contains("08:59")
  })
}

// The local clock, and its changes

test "windows are read, and days of trade are counted, by the local clock" with scenarios {
  var log = two_weeks()
  for when in ["05 14:00", "05 15:00", "06 15:00"] { log.move("2027-02-{when}", "hr/a", "tax/a") }
  with_log(log, () => {
    report = run_plan().stdout
    expect report.contains("Mon 2027-03-08 11:00 JST, for 1h")
    expect report.contains("3 moves on 3 days, so they move together")
  }, "JST-9")
}

fn plan_in_london(log: Sample, outage: Str, options: Str = "") -> CommandResult {
  command = "plan --windows windows --speed 40MB/s {options}"
  run_on(log, command, [("windows", outage)], samples.london)
}

fn december() -> Sample {
  samples.idle(["maps"], "2026-12-07 00:00", "2027-01-04 00:00")
}

// The clocks go back on the 25th.
fn october() -> Sample {
  samples.idle(["maps"], "2026-10-11 23:00", "2026-11-09 00:00")
}

const survey_bytes = 900_000_000_000

test "a lead in which the clocks go forward is judged from its start on the clock" with scenarios {
  var log = december()
  for day in ["2026-12-12", "2026-12-19", "2026-12-26", "2027-01-02"] {
    log.change("{day} 08:30", "maps/survey", survey_bytes)
  }

  result = plan_in_london(log, "2037-03-29 09:00 2h")
  expect result.exit_code == 3 and result.stdout.contains("BST: needs 6h 15m, which is 4h 15m more")
  expect plan_in_london(log, "2037-03-22 09:00 2h").stdout.contains("Move maps in 0s\n")
}

test "a window in which the clocks go forward is judged to its end on the clock" with scenarios {
  var log = december()
  log.overflow("2026-12-20 06:00")
  result = plan_in_london(log, "2037-03-28 22:00 8h")
  expect result.exit_code == 3
  expect result.stdout.contains("events were lost in the hour from Sun 2026-12-20 06:00 GMT")
  expect plan_in_london(log, "2037-03-28 22:00 7h").exit_code == 0
}

test "a logged week in which the clocks went back is judged over an hour more" with scenarios {
  var log = october()
  log.change("2026-10-24 08:30", "maps/survey", survey_bytes)  // at 09:30 on the clock
  expect plan_in_london(log, "2037-02-08 09:00 2h").stdout.contains("GMT: needs 6h 15m")

  log = october()
  log.overflow("2026-10-25 05:00")
  expect plan_in_london(log, "2037-02-07 22:00 8h").stdout.contains("events were lost")
}

test "a week with a gap in the hour that the clocks add doesn't count toward --weeks"
    with scenarios {
  var log = december()
  log.leave_gap("2026-12-19 08:00")
  expect plan_in_london(log, "2037-03-29 09:00 2h", "--weeks 4").stdout
    .contains("it was watched throughout in 3 weeks, of the 4 needed")
}

test "a lead that ends in an hour that the clocks repeated is judged over both" with scenarios {
  var log = october()
  log.change("2026-10-25 01:15", "maps/survey", survey_bytes)  // the second 01:15 of that night
  expect plan_in_london(log, "2037-02-08 01:30 2h").stdout.contains("GMT: needs 6h 15m")
  expect plan_in_london(log, "2037-02-08 01:00 2h").stdout.contains("Move maps in 0s\n")
}

test "where the clocks don't change, no hour is added to the lead or the window" with scenarios {
  var log = samples.idle(["maps"], "2026-12-12 19:00", "2026-12-12 23:00")
  log.change("2026-12-12 19:00", "maps/big", survey_bytes)
  log.change("2026-12-12 20:00", "maps/small", 60_000_000)
  log.overflow("2026-12-12 22:00")
  result = plan_around("", log, "2037-03-28 21:00 1h\n")
  expect result.exit_code == 0
  expect result.stdout == """
    Scheduled 1 of 1 team, copying at 1.0 MB/s.
    The log runs from Sat 2026-12-12 19:00 UTC to Sat 2026-12-12 23:00 UTC.

    Sat 2037-03-28 21:00 UTC, for 1h: 1m of copying
      Start the earlier copy no sooner than Sat 2037-03-28 20:00 UTC.
      Move maps in 1m
        had it been        left to copy  time  saved in the window
        Sat 2026-12-12  1 file, 60.0 MB    1m              0 files

    """
}
