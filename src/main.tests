// These tests run the real main on a simulated machine.
import server/scenarios {
  CommandResult, power_loss, read_file, run_command, start_command, wait, write_file,
}
import ./samples { Sample }

pub fn with_office(scene: fn()) {
  scenarios.run(
    main,
    autostart: false,
    files: [("share/hr/a", ""), ("share/tax/b", ""), ("/proc/self/mounts", "")],
    scene,
  )
}

test "a report needs a log" with scenarios {
  with_office(() => {
    expect run_command("hours --log share")
      == CommandResult { exit_code: 1, stderr: "moving-hour: the log has no teams yet\n" }
    expect run_command("hours --log nowhere").exit_code == 1
  })
}

test "a plan that's asked for wrongly is refused" with scenarios {
  with_office(() => {
    command = "plan --log log --windows windows"
    write_file("windows", "2027-03-08 11:00 1h\n")
    for options in ["100Mb/s", "0", "1M --lead 0s", "1M --weeks 0", "1M --per-file=-1s"] {
      expect run_command("{command} --speed {options}").exit_code == 2
    }

    write_file("windows", "# none yet\n")
    expect run_command("{command} --speed 1M")
      == CommandResult { exit_code: 2, stderr: "moving-hour: windows has no windows to come\n" }

    write_file("windows", "\nSaturday")
    expect run_command("{command} --speed 1M").stderr.starts_with("moving-hour: windows, line 2: ")
  })
}

// Runs `scene` on a machine that has this log, and one window of an hour, on Monday 8 March.
pub fn with_log(log: Sample, scene: fn(), time_zone: Str = "UTC0") {
  scenarios.run(main, autostart: false, settings: ["TZ={time_zone}"], () => {
    add_to_log(log)
    write_file("windows", "2027-03-08 11:00 1h\n")
    scene()
  })
}

// Runs one command on such a machine, once these files have been written.
pub fn run_on(
  log: Sample,
  command: Str,
  files: [(Str, Str)] = [],
  time_zone: Str = "UTC0",
) -> CommandResult {
  var result = CommandResult {}
  with_log(log, time_zone: time_zone, () => {
    for (name, contents) in files { write_file(name, contents) }
    result = run_command("{command.trim()} --log log")
  })

  result
}

pub fn two_weeks() -> Sample {
  samples.idle(["hr", "tax"], "2027-02-05 00:00", "2027-02-16 00:00")
}

// Copies a byte a second.
pub fn run_plan(options: Str = "") -> CommandResult {
  run_command("plan --log log --windows windows --speed 1 {options}".trim())
}

test "teams move together if they trade on --trade-days days, which is three" with scenarios {
  var log = two_weeks()
  for day in 5..=7 { log.move("2027-02-0{day} 10:00", "hr/a", "tax/a") }
  log.change("2027-02-15 10:00", "tax/archive", 3601)
  with_log(log, () => {
    expect run_plan().stdout.contains("Not scheduled: hr, tax, which move together\n")
    expect run_plan("--trade-days 4").stdout.contains("Not scheduled: tax\n")

    // That leaves two days of trade.
    expect run_plan("--since 2027-02-06").stdout.contains("Not scheduled: tax\n")
    expect run_plan("--since 2027-02-06 --trade-days 2").stdout.starts_with("Scheduled 0 of 2")
  })
}

test "the earlier copy starts --lead before the window, which is a day" with scenarios {
  var log = two_weeks()
  log.change("2027-02-07 11:00", "tax/archive", 3601)
  log.change("2027-02-14 10:59", "hr/archive", 3601)
  with_log(log, () => {
    expect run_plan("--lead 23h").stdout.starts_with("Scheduled 2 of 2")
    expect run_plan().stdout.starts_with("Scheduled 1 of 2")
    expect run_plan("--lead 48h").stdout.starts_with("Scheduled 0 of 2")
  })
}

test "every report leaves out the days before --since, by the local clock" with scenarios {
  var log = two_weeks()
  log.overflow("2027-02-07 14:00")  // the last hour of that day in Tokyo
  log.change("2027-02-07 15:00", "hr/a", 5)
  with_log(log, time_zone: "JST-9", () => {
    expect run_plan("--weeks 1 --since 2027-02-07").exit_code == 3
    expect run_plan("--weeks 1 --since 2027-02-08").exit_code == 0

    // What's left of the first week isn't a whole one.
    expect run_plan("--since 2027-02-08").stdout.contains("throughout in 1 week, of the 2 needed")

    expect run_command("hours --log log --since 2027-02-08").stdout
      == "Mon 2027-02-08 00:00 JST  hr: 1 file, 5 B\n"
    expect run_command("week --log log").stdout.contains("??")
    expect not run_command("week --log log --since 2027-02-08").stdout.contains("??")
  })
}

pub fn add_to_log(more: Sample) {
  for (name, contents) in more.files() { write_file("log/{name}", contents) }
}

test "an hour that was logged while the clock was years ahead hides no team" with scenarios {
  with_log(two_weeks(), () => {
    add_to_log(samples.idle(["hr"], "2037-01-01 00:00", "2037-01-01 01:00"))
    expect run_plan().stdout.starts_with("Scheduled 2 of 2")
  })
}

test "no report depends on an hour that hasn't begun yet" with scenarios {
  command = each("hours", "week", "week --quiet 1h", "plan --windows windows --speed 1")
  day = each("2027-03-01", "2027-03-08", "2037-01-01")  // It's 09:00 on the first of these.
  var ahead = samples.idle(each(["hr"], ["hr", "new", "tax"]), "{day} 10:00", "{day} 12:00")
  ahead.change("{day} 10:30", "hr/archive", 3601)
  ahead.overflow("{day} 11:00")
  with_log(two_weeks(), () => {
    before = run_command("{command} --log log")
    add_to_log(ahead)
    after = run_command("{command} --log log")
    expect after.stdout == before.stdout and after.exit_code == before.exit_code
    expect after.stderr == "moving-hour: skipping 2 hours dated in the future\n"
  })
}

test "a window that has begun is skipped, though it hasn't ended" with scenarios {
  with_log(two_weeks(), () => {
    write_file("windows", "2027-03-01 08:59 4h\n2027-03-01 13:00 1h\n")
    result = run_plan()
    expect result.stderr == "moving-hour: skipping Mon 2027-03-01 08:59 UTC, which has passed\n"
    expect result.exit_code == 0 and not result.stdout.contains("08:59")
  })
}

test "windows are read, and days of trade are counted, by the local clock" with scenarios {
  var log = two_weeks()
  for when in ["05 14:00", "05 15:00", "06 15:00"] { log.move("2027-02-{when}", "hr/a", "tax/a") }
  with_log(log, () => {
    report = run_plan().stdout
    expect report.contains("Mon 2027-03-08 11:00 JST, for 1h")
    expect report.contains("3 moves on 3 days, so they move together")
  }, "JST-9")
}

// Runs `scene` on a morning's log, which has a whole hour, and each kind of unknown one.
fn with_patchy_morning(scene: fn()) {
  var log = samples.idle(["hr", "tax"], "2026-12-07 08:00", "2026-12-07 10:00")
  for saves in 0..50 {
    log.change("2026-12-07 08:00", "hr/rota", 99_000 - 1000 * saves)
  }

  log.change("2026-12-07 08:00", "hr/drafts/a", 700)
  log.change("2026-12-07 08:00", "hr/drafts2/b", 1500)
  log.change("2026-12-07 08:00", "hr/drafts", none)
  log.change("2026-12-07 09:00", "tax/returns", 300)
  log.leave_gap("2026-12-07 09:00")

  log.resume("2026-12-07 12:00", "2026-12-07 14:00")
  for n in 0..10 { log.change("2026-12-07 12:00", "hr/{n}", 10) }
  for n in 0..10 { log.change("2026-12-07 12:00", "hr/{n}", none) }
  log.hide("2026-12-07 12:00", "tax/private")
  with_log(log, () => {
    last_hour = "log/2026-12-07T13Z.jsonl"
    logged = read_file(last_hour) else panic("that hour is logged")
    write_file(last_hour, "{logged}\{\"type\": \"wat")  // as a power cut may leave it
    scene()
  })
}

test "hours lists the files that stay, and says why an hour is unknown" with scenarios {
  with_patchy_morning(() => {
    result = run_command("hours --log log --files")
    expect result.exit_code == 0
    expect result.stdout == """
      Mon 2026-12-07 08:00 UTC  hr: 2 files, 51.5 kB
           50.0 kB  hr/rota
            1.5 kB  hr/drafts2/b
      Mon 2026-12-07 09:00 UTC  hr: unknown, as it wasn't watched all hour (saw 0 files, 0 B)
      Mon 2026-12-07 09:00 UTC  tax: unknown, as it wasn't watched all hour (saw 1 file, 300 B)
             300 B  tax/returns
      Mon 2026-12-07 10:00 UTC  unknown: not watched for 2 hours
      Mon 2026-12-07 12:00 UTC  tax: unknown, as tax/private couldn't be watched (saw 0 files, 0 B)
      Mon 2026-12-07 13:00 UTC  hr: unknown, as the log is damaged (saw 0 files, 0 B)
      Mon 2026-12-07 13:00 UTC  tax: unknown, as the log is damaged (saw 0 files, 0 B)

      """
  })
}

test "week draws only the hours that were seen whole" with scenarios {
  with_patchy_morning(() => {
    result = run_command("week --log log")
    expect result.exit_code == 0
    expect result.stdout == """
      Distinct files changed in each hour, in its busiest week:
      · none   ░ 1 to 9   ▒ 10 to 99   ▓ 100 to 999   █ more   ? unknown

      hr
           0     3     6     9     12    15    18    21
      Mon  ????????????????░░??????··??????????????????????
      Tue  ????????????????????????????????????????????????
      Wed  ????????????????????????????????????????????????
      Thu  ????????????????????????????????????????????????
      Fri  ????????????????????????????????????????????????
      Sat  ????????????????????????????????????????????????
      Sun  ????????????????????????????????????????????????

      tax
           0     3     6     9     12    15    18    21
      Mon  ????????????????··??????????????????????????????
      Tue  ????????????????????????????????????????????????
      Wed  ????????????????????????????????????????????????
      Thu  ????????????????????????????????????????????????
      Fri  ????????????????????????????????????????????????
      Sat  ????????????????????????????????????????????????
      Sun  ????????????????????????????????????????????????

      """
  })
}

// Three Saturday evenings, of which the last has a gap. The teams trade on two of them.
fn three_saturdays() -> Sample {
  var log = samples.idle(["hr", "tax"], "2026-12-05 20:00", "2026-12-05 22:00")
  for n in 0..3 { log.change("2026-12-05 20:00", "hr/{n}", 100_000_000) }
  log.move("2026-12-05 20:00", "hr/x", "tax/x", :copied)

  log.resume("2026-12-12 20:00", "2026-12-12 22:00")
  log.change("2026-12-12 20:00", "hr/0", 360_000_000)
  log.change("2026-12-12 20:00", "tax/a", 60_000_000)
  log.move("2026-12-12 20:00", "tax/d", "hr/d", :folder)
  log.change("2026-12-12 21:00", "hr/late", 5)

  log.resume("2026-12-19 20:00", "2026-12-19 22:00")
  for n in 0..8 { log.change("2026-12-19 20:00", "hr/{n}", 10_000_000) }
  log.leave_gap("2026-12-19 20:00")
  log
}

const past_and_to_come = "2026-12-19 21:00 1h\n2037-02-07 21:00 1h\n"

fn plan_saturdays(options: Str, outages: Str = past_and_to_come) -> CommandResult {
  run_on(three_saturdays(), "plan --windows windows {options}", [("windows", outages)])
}

test "--per-file can make a week of small files the worst, though it has a gap" with scenarios {
  result = plan_saturdays("--speed 1MB/s --lead 1h --per-file 1m")
  expect result.exit_code == 0 and result.stderr.contains("has passed")
  expect result.stdout == """
    Scheduled 2 of 2 teams, copying at 1.0 MB/s.
    The log runs from Sat 2026-12-05 20:00 UTC to Sat 2026-12-19 22:00 UTC.

    Sat 2037-02-07 21:00 UTC, for 1h: 11m 20s of copying
      Start the earlier copy no sooner than Sat 2037-02-07 20:00 UTC.
      Move hr in 9m 20s
        had it been          left to copy    time  saved in the window
        Sat 2026-12-05  3 files, 300.0 MB      8m              0 files
        Sat 2026-12-12   1 file, 360.0 MB      7m               1 file
        Sat 2026-12-19   8 files, 80.0 MB  9m 20s              0 files  (some hours are unknown)
      Move tax in 2m
        had it been        left to copy  time  saved in the window
        Sat 2026-12-05     0 files, 0 B    0s              0 files
        Sat 2026-12-12  1 file, 60.0 MB    2m              0 files
        Sat 2026-12-19     0 files, 0 B    0s              0 files  (some hours are unknown)

    Between hr and tax: 2 moves on 2 days, which isn't regular
        Sat 2026-12-05 20:00 UTC  copied  hr/x -> tax/x
        Sat 2026-12-12 20:00 UTC  folder  tax/d -> hr/d

    """
}

test "--since can leave too few whole weeks, and leaves out the earlier trade" with scenarios {
  result = plan_saturdays("--speed 1MB/s --lead 1h --since 2026-12-12")
  expect result.exit_code == 3
  expect result.stdout == """
    Scheduled 0 of 2 teams, copying at 1.0 MB/s.
    The log runs from Sat 2026-12-12 20:00 UTC to Sat 2026-12-19 22:00 UTC.

    Sat 2037-02-07 21:00 UTC, for 1h: not used
      Unknown for every team: it was watched throughout in 1 week, of the 2 needed.

    Not scheduled: hr
      Sat 2037-02-07 21:00 UTC: unknown

    Not scheduled: tax
      Sat 2037-02-07 21:00 UTC: unknown

    Between hr and tax: 1 move on 1 day, which isn't regular
        Sat 2026-12-12 20:00 UTC  folder  tax/d -> hr/d

    """
}

test "a speed in bits is refused" with scenarios {
  result = plan_saturdays("--speed 100Mb/s")
  expect result.exit_code == 2 and result.stdout == "" and result.stderr.contains("bytes")
}

test "of two windows that overlap, the later is refused by its line" with scenarios {
  result = plan_saturdays("--speed 1MB/s --lead 1h", "2037-02-07 21:59 1h\n2037-02-07 21:00 1h\n")
  expect result.exit_code == 2 and result.stdout == ""
  expect result.stderr.contains("moving-hour: windows, line 1: it overlaps an earlier window")
}

// One Saturday evening of four teams, of which hr and payroll trade.
fn town_hall() -> Sample {
  teams: List<Text> = ["hr", "maps", "payroll", "town clerk"]
  var log = samples.idle(teams, "2026-12-12 20:00", "2026-12-13 00:00")
  for at, team in teams {
    log.change("2026-12-12 20:00", "{team}/f20", [600, 1200, 600, 300][at] * 1_000_000)
    log.change("2026-12-12 22:00", "{team}/f22", [900, 1800, 1200, 600][at] * 1_000_000)
  }

  log.move("2026-12-12 20:00", "hr/x", "payroll/x")
  log
}

const two_saturdays = "2037-02-07 21:00 1h\n2037-02-14 23:00 1h\n"

fn plan_around(
  lines: Str,
  log: Sample = town_hall(),
  outages: Str = two_saturdays,
  options: Str = "",
) -> CommandResult {
  terms = "--speed 1MB/s --lead 1h --weeks 1 --trade-days 1 --agreed agreed {options}"
  run_on(log, "plan --windows windows {terms}", [("windows", outages), ("agreed", lines)])
}

test "an avoid binds the team's group, but not a window that ends as it begins" with scenarios {
  result = plan_around(
    "# The pay run\navoid 2037-02-01 2037-02-07 payroll\n\navoid 2037-02-15 2037-02-28 hr\n"
  )
  expect result.exit_code == 0
  expect result.stdout == """
    Scheduled 4 of 4 teams, copying at 1.0 MB/s.
    The log runs from Sat 2026-12-12 20:00 UTC to Sun 2026-12-13 00:00 UTC.

    Sat 2037-02-07 21:00 UTC, for 1h: 25m of copying
      Start the earlier copy no sooner than Sat 2037-02-07 20:00 UTC.
      Move maps in 20m
        had it been       left to copy  time  saved in the window
        Sat 2026-12-12  1 file, 1.2 GB   20m              0 files
      Move town clerk in 5m
        had it been         left to copy  time  saved in the window
        Sat 2026-12-12  1 file, 300.0 MB    5m              0 files

    Sat 2037-02-14 23:00 UTC, for 1h: 35m of copying
      Start the earlier copy no sooner than Sat 2037-02-14 22:00 UTC.
      Move hr in 15m, along with payroll
        had it been         left to copy  time  saved in the window
        Sat 2026-12-12  1 file, 900.0 MB   15m              0 files
      Move payroll in 20m, along with hr
        had it been       left to copy  time  saved in the window
        Sat 2026-12-12  1 file, 1.2 GB   20m              0 files

    Between hr and payroll: 1 move on 1 day, so they move together
        Sat 2026-12-12 20:00 UTC  file  hr/x -> payroll/x

    """
}

test "an avoid doesn't count the lead" with scenarios {
  outages = "2037-02-07 00:00 1h"
  var log = samples.idle(["hr"], "2026-12-11 23:00", "2026-12-12 01:00")
  expect plan_around("avoid 2037-02-06 2037-02-06 hr", log, outages).exit_code == 0
  expect plan_around("avoid 2037-02-07 2037-02-07 hr", log, outages).exit_code == 3
}

test "a window is ruled out by the group's earliest line that forbids it" with scenarios {
  result = plan_around("avoid 2037-02-14 2037-02-14 payroll\navoid 2037-02-01 2037-02-28 hr")
  expect result.exit_code == 3
  expect result.stdout.contains("""
    Not scheduled: hr, payroll, which move together
      Sat 2037-02-07 21:00 UTC: ruled out by line 2
      Sat 2037-02-14 23:00 UTC: ruled out by line 1
    """)
}

test "a wrong agreed line is refused with its number, and there's no plan" with scenarios {
  line = each(
    "avoid hr",
    "avoid 2037-02-08 2037-02-07 hr",
    "avoid 2037-02-07 2037-02-07 payrol",
    "keep 2037-02-07 21:00 payrol",
  )
  result = plan_around("limit 2\n{line}\n")
  expect result.exit_code == 2 and result.stdout == ""
  expect result.stderr.starts_with("moving-hour: agreed, line 2: ")
}

test "an empty agreed file changes nothing, and a missing one is a failure" with scenarios {
  with_log(two_weeks(), () => {
    expect run_plan("--agreed agreed").exit_code == 1
    write_file("agreed", "")
    expect run_plan("--agreed agreed") == run_plan()
  })
}

test "no window gets more teams than the smallest limit" with scenarios {
  result = plan_around("limit 3\nlimit 1\n")
  expect result.exit_code == 3
  expect result.stdout == """
    Scheduled 2 of 4 teams, copying at 1.0 MB/s.
    The log runs from Sat 2026-12-12 20:00 UTC to Sun 2026-12-13 00:00 UTC.

    Sat 2037-02-07 21:00 UTC, for 1h: 20m of copying
      Start the earlier copy no sooner than Sat 2037-02-07 20:00 UTC.
      Move maps in 20m
        had it been       left to copy  time  saved in the window
        Sat 2026-12-12  1 file, 1.2 GB   20m              0 files

    Sat 2037-02-14 23:00 UTC, for 1h: 10m of copying
      Start the earlier copy no sooner than Sat 2037-02-14 22:00 UTC.
      Move town clerk in 10m
        had it been         left to copy  time  saved in the window
        Sat 2026-12-12  1 file, 600.0 MB   10m              0 files

    Not scheduled: hr, payroll, which move together
      Sat 2037-02-07 21:00 UTC: over the limit of 1 team
      Sat 2037-02-14 23:00 UTC: over the limit of 1 team

    Between hr and payroll: 1 move on 1 day, so they move together
        Sat 2026-12-12 20:00 UTC  file  hr/x -> payroll/x

    """
}

test "a group that's both too slow and over the limit is told what it needs" with scenarios {
  result = plan_around("limit 2", outages: "2037-02-07 21:00 1h\n2037-02-14 23:00 9m")
  expect result.stdout.contains("""
    Not scheduled: maps
      Sat 2037-02-07 21:00 UTC: over the limit of 2 teams
      Sat 2037-02-14 23:00 UTC: needs 30m, which is 21m more than is free
    """)
  expect plan_around("limit 1", outages: "2037-02-07 21:00 24m").stdout
    .contains("together\n  Sat 2037-02-07 21:00 UTC: needs 20m, which is 1m more than is free\n")
}

test "a kept team is placed first, though more teams could move without it" with scenarios {
  result = plan_around("keep 2037-02-07 21:00 maps\n", outages: "2037-02-07 21:00 25m\n")
  expect result.exit_code == 3
  expect result.stdout == """
    Scheduled 2 of 4 teams, copying at 1.0 MB/s.
    The log runs from Sat 2026-12-12 20:00 UTC to Sun 2026-12-13 00:00 UTC.

    Sat 2037-02-07 21:00 UTC, for 25m: 25m of copying
      Start the earlier copy no sooner than Sat 2037-02-07 20:00 UTC.
      Move maps in 20m, as agreed
        had it been       left to copy  time  saved in the window
        Sat 2026-12-12  1 file, 1.2 GB   20m              0 files
      Move town clerk in 5m
        had it been         left to copy  time  saved in the window
        Sat 2026-12-12  1 file, 300.0 MB    5m              0 files

    Not scheduled: hr, payroll, which move together
      Sat 2037-02-07 21:00 UTC: needs 20m, which is 20m more than is free

    Between hr and payroll: 1 move on 1 day, so they move together
        Sat 2026-12-12 20:00 UTC  file  hr/x -> payroll/x

    """
}

test "a keep can't use an unknown window, and lines that clash leave a group out" with scenarios {
  var log = town_hall()
  log.overflow("2026-12-12 23:00")
  result = plan_around(
    "keep 2037-02-14 23:00 maps\nkeep 2037-02-07 21:00 hr\navoid 2037-02-07 2037-02-14 payroll\n",
    log,
  )
  expect result.exit_code == 3
  expect result.stdout == """
    Scheduled 1 of 4 teams, copying at 1.0 MB/s.
    The log runs from Sat 2026-12-12 20:00 UTC to Sun 2026-12-13 00:00 UTC.

    Sat 2037-02-07 21:00 UTC, for 1h: 5m of copying
      Start the earlier copy no sooner than Sat 2037-02-07 20:00 UTC.
      Move town clerk in 5m
        had it been         left to copy  time  saved in the window
        Sat 2026-12-12  1 file, 300.0 MB    5m              0 files

    Sat 2037-02-14 23:00 UTC, for 1h: not used
      Unknown for every team: events were lost in the hour from Sat 2026-12-12 23:00 UTC, as the kernel's queue overflowed.

    Not scheduled: hr, payroll, which move together
      Sat 2037-02-07 21:00 UTC: ruled out by line 3
      Sat 2037-02-14 23:00 UTC: ruled out by line 2

    Not scheduled: maps
      Sat 2037-02-07 21:00 UTC: ruled out by line 1
      Sat 2037-02-14 23:00 UTC: unknown

    Between hr and payroll: 1 move on 1 day, so they move together
        Sat 2026-12-12 20:00 UTC  file  hr/x -> payroll/x

    """
}

test "a keep binds the team's partners, but only its own move is as agreed" with scenarios {
  report = plan_around("keep 2037-02-14 23:00 payroll").stdout
  expect report.contains("  Move hr in 15m, along with payroll\n")
  expect report.contains("  Move payroll in 20m, along with hr, as agreed\n")
}

test "a team that's kept twice counts once, and its partner doesn't count" with scenarios {
  lines = ["hr", "hr", "hr", "maps", "town clerk"].map(team => "keep 2037-02-07 21:00 {team}\n")
  result = plan_around(lines.join(""), outages: "2037-02-07 21:00 25m")
  expect result.stdout.contains("Move town clerk in 5m, as agreed\n")

  // With the town clerk, either maps or hr makes two kept teams, and hr brings payroll.
  expect result.stdout.contains("Not scheduled: maps\n")
  expect plan_around("limit 2\n" + lines.join(""), outages: "2037-02-07 21:00 25m").stdout
    .contains("Not scheduled: hr, payroll")
}

test "a keep for a window that has passed is refused" with scenarios {
  result = plan_around(
    "# Announced in December\n\nkeep 2026-12-19 21:00 maps\n",
    outages: "2026-12-19 21:00 1h\n{two_saturdays}",
  )
  expect result.exit_code == 2 and result.stdout == ""
  expect result.stderr.contains(
    "agreed, line 3: no listed window that's still to come opens then\n"
  )
}

test "a moved team is named once, takes no room and frees its partner" with scenarios {
  result = plan_around(
    "keep 2026-12-19 21:00 hr\nkeep 2037-02-14 23:00 town clerk\nmoved hr\nmoved archive\nmoved hr\n"
  )
  expect result.exit_code == 0
  expect result.stdout == """
    Scheduled 3 of 3 teams, copying at 1.0 MB/s.
    The log runs from Sat 2026-12-12 20:00 UTC to Sun 2026-12-13 00:00 UTC.
    Already moved: hr, archive.

    Sat 2037-02-07 21:00 UTC, for 1h: 30m of copying
      Start the earlier copy no sooner than Sat 2037-02-07 20:00 UTC.
      Move maps in 20m
        had it been       left to copy  time  saved in the window
        Sat 2026-12-12  1 file, 1.2 GB   20m              0 files
      Move payroll in 10m
        had it been         left to copy  time  saved in the window
        Sat 2026-12-12  1 file, 600.0 MB   10m              0 files

    Sat 2037-02-14 23:00 UTC, for 1h: 10m of copying
      Start the earlier copy no sooner than Sat 2037-02-14 22:00 UTC.
      Move town clerk in 10m, as agreed
        had it been         left to copy  time  saved in the window
        Sat 2026-12-12  1 file, 600.0 MB   10m              0 files

    Between hr and payroll: 1 move on 1 day, but hr has moved
        Sat 2026-12-12 20:00 UTC  file  hr/x -> payroll/x

    """
}

test "a moved team's trade is only shown if it's regular, and the other is to move" with scenarios {
  expect plan_around("moved payroll").stdout.contains("1 day, but payroll has moved\n")
  expect not plan_around("moved payroll\nmoved hr").stdout.contains("Between")
}

test "a trade with a folder that has gone isn't shown, even if its team has moved" with scenarios {
  var log = town_hall()
  log.move("2026-12-12 20:00", "archive/x", "maps/x")
  result = plan_around("moved archive", log)
  expect result.stdout.contains("Already moved: archive.\n") and result.stdout.count("archive") == 1
}

test "a trade that isn't regular is only shown while both teams are to move" with scenarios {
  var log = two_weeks()
  log.move("2027-02-05 10:00", "hr/a", "tax/a")
  with_log(log, () => {
    write_file("agreed", "moved archive")
    expect run_plan("--agreed agreed").stdout.contains("which isn't regular")
    write_file("agreed", "moved tax")
    expect not run_plan("--agreed agreed").stdout.contains("Between")
  })
}

test "a moved team isn't listed as unknown, or left out" with scenarios {
  var log = town_hall()
  log.hide("2026-12-12 21:00", "maps/private")
  log.overflow("2026-12-12 23:00")
  result = plan_around("moved maps", log)
  expect result.exit_code == 0 and result.stdout.count("maps") == 1
  expect result.stdout.contains("not used\n  Unknown for every team: events were lost")
}

test "once every team has moved there's nothing to plan, though no folder is left" with scenarios {
  with_log(two_weeks(), () => {
    write_file("agreed", "moved tax\nmoved hr")
    if each(false, true) {
      add_to_log(samples.idle([], "2027-02-16 00:00", "2027-02-16 01:00"))
      expect run_plan().exit_code == 1
    }

    result = run_plan("--agreed agreed")
    expect result.exit_code == 0 and result.stdout.starts_with("Scheduled 0 of 0 teams")
    expect result.stdout.ends_with(
      "Already moved: tax, hr.\n\nMon 2027-03-08 11:00 UTC, for 1h: not used\n"
    )
    expect run_plan("--agreed agreed --since 2027-02-20").exit_code == 1
  })
}

test "--keep-lines prints a line for each scheduled team, in the report's order" with scenarios {
  result = plan_around("limit 2\nkeep 2037-02-14 23:00 payroll\n", options: "--keep-lines")
  expect result.exit_code == 0
  expect result.stdout == """
    keep 2037-02-07 21:00 maps
    keep 2037-02-07 21:00 town clerk
    keep 2037-02-14 23:00 hr
    keep 2037-02-14 23:00 payroll

    """
}

test "--keep-lines needs no agreed file, uses the local clock and exits as the plan does"
    with scenarios {
  var log = two_weeks()
  log.change("2027-02-15 01:00", "tax/archive", 3601)
  with_log(log, time_zone: "JST-9", () => {
    held = CommandResult { exit_code: 3, stdout: "keep 2027-03-08 11:00 hr\n" }
    expect run_plan("--keep-lines") == held
    write_file("agreed", held.stdout)
    expect run_plan("--keep-lines --agreed agreed") == held
  })
}

fn plan_in_london(log: Sample, outage: Str, options: Str = "") -> CommandResult {
  command = "plan --windows windows --speed 40MB/s {options}"
  run_on(log, command, [("windows", outage)], samples.london)
}

fn december() -> Sample {
  samples.idle(["maps"], "2026-12-07 00:00", "2027-01-04 00:00")
}

// The clocks go back on the 25th.
fn october() -> Sample {
  samples.idle(["maps"], "2026-10-11 23:00", "2026-11-09 00:00")
}

const survey_bytes = 900_000_000_000

test "a lead in which the clocks go forward is judged from its start on the clock" with scenarios {
  var log = december()
  for day in ["2026-12-12", "2026-12-19", "2026-12-26", "2027-01-02"] {
    log.change("{day} 08:30", "maps/survey", survey_bytes)
  }

  result = plan_in_london(log, "2037-03-29 09:00 2h")
  expect result.exit_code == 3 and result.stdout.contains("BST: needs 6h 15m, which is 4h 15m more")
  expect plan_in_london(log, "2037-03-22 09:00 2h").stdout.contains("Move maps in 0s\n")
}

test "a window in which the clocks go forward is judged to its end on the clock" with scenarios {
  var log = december()
  log.overflow("2026-12-20 06:00")
  result = plan_in_london(log, "2037-03-28 22:00 8h")
  expect result.exit_code == 3
  expect result.stdout.contains("events were lost in the hour from Sun 2026-12-20 06:00 GMT")
  expect plan_in_london(log, "2037-03-28 22:00 7h").exit_code == 0
}

test "a logged week in which the clocks went back is judged over an hour more" with scenarios {
  var log = october()
  log.change("2026-10-24 08:30", "maps/survey", survey_bytes)  // at 09:30 on the clock
  expect plan_in_london(log, "2037-02-08 09:00 2h").stdout.contains("GMT: needs 6h 15m")

  log = october()
  log.overflow("2026-10-25 05:00")
  expect plan_in_london(log, "2037-02-07 22:00 8h").stdout.contains("events were lost")
}

test "a week with a gap in the hour that the clocks add doesn't count toward --weeks"
    with scenarios {
  var log = december()
  log.leave_gap("2026-12-19 08:00")
  expect plan_in_london(log, "2037-03-29 09:00 2h", "--weeks 4").stdout
    .contains("it was watched throughout in 3 weeks, of the 4 needed")
}

test "a lead that ends in an hour that the clocks repeated is judged over both" with scenarios {
  var log = october()
  log.change("2026-10-25 01:15", "maps/survey", survey_bytes)  // the second 01:15 of that night
  expect plan_in_london(log, "2037-02-08 01:30 2h").stdout.contains("GMT: needs 6h 15m")
  expect plan_in_london(log, "2037-02-08 01:00 2h").stdout.contains("Move maps in 0s\n")
}

test "where the clocks don't change, no hour is added to the lead or the window" with scenarios {
  var log = samples.idle(["maps"], "2026-12-12 19:00", "2026-12-12 23:00")
  log.change("2026-12-12 19:00", "maps/big", survey_bytes)
  log.change("2026-12-12 20:00", "maps/small", 60_000_000)
  log.overflow("2026-12-12 22:00")
  result = plan_around("", log, "2037-03-28 21:00 1h\n")
  expect result.exit_code == 0
  expect result.stdout == """
    Scheduled 1 of 1 team, copying at 1.0 MB/s.
    The log runs from Sat 2026-12-12 19:00 UTC to Sat 2026-12-12 23:00 UTC.

    Sat 2037-03-28 21:00 UTC, for 1h: 1m of copying
      Start the earlier copy no sooner than Sat 2037-03-28 20:00 UTC.
      Move maps in 1m
        had it been        left to copy  time  saved in the window
        Sat 2026-12-12  1 file, 60.0 MB    1m              0 files

    """
}

// Window n opens at n o'clock on the nth Saturday from 7 February 2037.
fn opening(n: Int) -> Text { samples.text_of(samples.at("2037-01-31 00:00") + 169h * n) }

fn numbered(team: Int) -> Text { "t{team.zero_pad(2)}" }

// Plans more teams than the search can finish with. In window n, each needs the seconds that
// `needs` gives for the hour before. The first few windows last a minute, and the rest an hour.
fn plan_crowd(
  needs: [(Text, List<Int>)],
  short_windows: Int,
  lines: Str,
  partners: [(Text, Text)] = [],
) -> CommandResult {
  count = needs[0].1.size
  names = needs.map(((team, _)) => team).sorted()
  var log = samples.idle(names, "2026-12-12 00:00", "2026-12-12 {count + 1}:00")
  for (team, seconds) in needs {
    for hour in 0..=count {
      size = seconds[min(hour, count - 1)] * 1_000_000
      log.change("2026-12-12 {hour.zero_pad(2)}:00", "{team}/f", size)
    }
  }

  for (from, to) in partners { log.move("2026-12-12 00:00", "{from}/x", "{to}/x") }
  outages = List.filled_by(
    count,
    at => "{opening(at + 1)} {if at < short_windows { "1m" } else { "1h" }}\n",
  )
  plan_around(lines, log, outages.join(""), "--keep-lines")
}

fn keeps(window: Int, teams: [Text]) -> Text {
  teams.map(team => "keep {opening(window)} {team}\n").join("")
}

const cut_short = "moving-hour: the search was cut short, so there may be a better schedule\n"

test "a group gives up its seats to a team with no other window, if the lines let it"
    with scenarios {
  set_time_limit(120s)
  var needs =
    List.filled_by(16, i => (numbered(i + 1), List.filled_by(10, n => 100 + (i + 1) * (n + 1))))
  for team in ["hr", "payroll"] { needs.push((team, List.filled_by(10, n => n + 1))) }
  needs.push(("tax", List.filled(10, 10)))

  more = each("", "keep 2037-02-07 01:00 payroll\n", "avoid 2037-02-14 2037-02-14 payroll\n")
  lines = "limit 2\navoid 2037-02-08 2037-12-31 tax\navoid 2037-02-15 2037-12-31 hr\n{more}"
  var held = if more == "" {
    keeps(1, ["tax"]) + keeps(2, ["hr", "payroll"])
  } else {
    keeps(1, ["hr", "payroll"])
  }

  for n in 3..=10 {
    held.add(keeps(n, [numbered(21 - 2 * n), numbered(22 - 2 * n)]))
  }

  expect plan_crowd(needs, 2, lines, [("hr", "payroll")])
    == CommandResult { exit_code: if more == "" { 0 } else { 3 }, stdout: held, stderr: cut_short }
}

test "a group gives up its time to a team with no other window, if it fits elsewhere"
    with scenarios {
  set_time_limit(120s)
  hr_in_second = each(36, 61)
  var needs =
    List.filled_by(13, i => (numbered(i + 1), List.filled_by(17, n => 1900 + (i + 1) * (n + 1))))
  for team in ["law", "maps"] { needs.push((team, List.filled(17, 50))) }
  needs.push(("hr", List.filled_by(17, n => if n == 1 { hr_in_second } else { 35 + n })))
  needs.push(("tax", List.filled_by(17, n => if n == 1 { 101 } else { 40 + n })))

  kept = keeps(3, ["law"]) + keeps(4, ["maps"])
  lines = "{kept}avoid 2037-02-15 2037-12-31 hr\navoid 2037-03-01 2037-12-31 tax\n"
  fits = hr_in_second <= 60
  var held = (if fits { keeps(1, ["tax"]) + keeps(2, ["hr"]) } else { keeps(1, ["hr"]) }) + kept
  for n in 5..=17 { held.add(keeps(n, [numbered(18 - n)])) }
  expect plan_crowd(needs, 4, lines)
    == CommandResult { exit_code: if fits { 0 } else { 3 }, stdout: held, stderr: cut_short }
}
