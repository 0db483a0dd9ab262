// Plans that are made around an agreed file, and the lines that --keep-lines prints.
import server/scenarios { CommandResult, write_file }
import ./main { add_to_log, run_on, run_plan, two_weeks, with_log }
import ./samples { Sample }

// One Saturday evening of four teams, of which hr and payroll trade.
fn town_hall() -> Sample {
  teams: List<Text> = ["hr", "maps", "payroll", "town clerk"]
  var log = samples.idle(teams, "2026-12-12 20:00", "2026-12-13 00:00")
  for at, team in teams {
    log.change("2026-12-12 20:00", "{team}/f20", [600, 1200, 600, 300][at] * 1_000_000)
    log.change("2026-12-12 22:00", "{team}/f22", [900, 1800, 1200, 600][at] * 1_000_000)
  }

  log.move("2026-12-12 20:00", "hr/x", "payroll/x")
  log
}

const two_saturdays = "2037-02-07 21:00 1h\n2037-02-14 23:00 1h\n"

pub fn plan_around(
  lines: Str,
  log: Sample = town_hall(),
  outages: Str = two_saturdays,
  options: Str = "",
) -> CommandResult {
  terms = "--speed 1MB/s --lead 1h --weeks 1 --trade-days 1 --agreed agreed {options}"
  run_on(log, "plan --windows windows {terms}", [("windows", outages), ("agreed", lines)])
}

// The file as a whole

test "a wrong agreed line is refused with its number, and there's no plan" with scenarios {
  line = each(
    "avoid hr",
    "avoid 2037-02-08 2037-02-07 hr",
    "avoid 2037-02-07 2037-02-07 payrol",
    "keep 2037-02-07 21:00 payrol",
  )
  result = plan_around("limit 2\n{line}\n")
  expect result.exit_code == 2 and result.stdout == ""
  expect result.stderr.starts_with("moving-hour: agreed, line 2: ")
}

test "an empty agreed file changes nothing, and a missing one is a failure" with scenarios {
  with_log(two_weeks(), () => {
    expect run_plan("--agreed agreed").exit_code == 1
    write_file("agreed", "")
    expect run_plan("--agreed agreed") == run_plan()
  })
}

// Avoids

test "an avoid binds the team's group, but not a window that ends as it begins" with scenarios {
  result = plan_around(
    "# The pay run\navoid 2037-02-01 2037-02-07 payroll\n\navoid 2037-02-15 2037-02-28 hr\n"
  )
  expect result.exit_code == 0
  expect result.stdout == """
    Scheduled 4 of 4 teams, copying at 1.0 MB/s.
    The log runs from Sat 2026-12-12 20:00 UTC to Sun 2026-12-13 00:00 UTC.

    Sat 2037-02-07 21:00 UTC, for 1h: 25m of copying
      Start the earlier copy no sooner than Sat 2037-02-07 20:00 UTC.
      Move maps in 20m
        had it been       left to copy  time  saved in the window
        Sat 2026-12-12  1 file, 1.2 GB   20m              0 files
      Move town clerk in 5m
        had it been         left to copy  time  saved in the window
        Sat 2026-12-12  1 file, 300.0 MB    5m              0 files

    Sat 2037-02-14 23:00 UTC, for 1h: 35m of copying
      Start the earlier copy no sooner than Sat 2037-02-14 22:00 UTC.
      Move hr in 15m, along with payroll
        had it been         left to copy  time  saved in the window
        Sat 2026-12-12  1 file, 900.0 MB   15m              0 files
      Move payroll in 20m, along with hr
        had it been       left to copy  time  saved in the window
        Sat 2026-12-12  1 file, 1.2 GB   20m              0 files

    Between hr and payroll: 1 move on 1 day, so they move together
        Sat 2026-12-12 20:00 UTC  file  hr/x -> payroll/x

    """
}

test "an avoid doesn't count the lead" with scenarios {
  outages = "2037-02-07 00:00 1h"
  var log = samples.idle(["hr"], "2026-12-11 23:00", "2026-12-12 01:00")
  expect plan_around("avoid 2037-02-06 2037-02-06 hr", log, outages).exit_code == 0
  expect plan_around("avoid 2037-02-07 2037-02-07 hr", log, outages).exit_code == 3
}

test "a window is ruled out by the group's earliest line that forbids it" with scenarios {
  result = plan_around("avoid 2037-02-14 2037-02-14 payroll\navoid 2037-02-01 2037-02-28 hr")
  expect result.exit_code == 3
  expect result.stdout.contains("""
    Not scheduled: hr, payroll, which move together
      Sat 2037-02-07 21:00 UTC: ruled out by line 2
      Sat 2037-02-14 23:00 UTC: ruled out by line 1
    """)
}

// Limits

test "no window gets more teams than the smallest limit" with scenarios {
  result = plan_around("limit 3\nlimit 1\n")
  expect result.exit_code == 3
  expect result.stdout == """
    Scheduled 2 of 4 teams, copying at 1.0 MB/s.
    The log runs from Sat 2026-12-12 20:00 UTC to Sun 2026-12-13 00:00 UTC.

    Sat 2037-02-07 21:00 UTC, for 1h: 20m of copying
      Start the earlier copy no sooner than Sat 2037-02-07 20:00 UTC.
      Move maps in 20m
        had it been       left to copy  time  saved in the window
        Sat 2026-12-12  1 file, 1.2 GB   20m              0 files

    Sat 2037-02-14 23:00 UTC, for 1h: 10m of copying
      Start the earlier copy no sooner than Sat 2037-02-14 22:00 UTC.
      Move town clerk in 10m
        had it been         left to copy  time  saved in the window
        Sat 2026-12-12  1 file, 600.0 MB   10m              0 files

    Not scheduled: hr, payroll, which move together
      Sat 2037-02-07 21:00 UTC: over the limit of 1 team
      Sat 2037-02-14 23:00 UTC: over the limit of 1 team

    Between hr and payroll: 1 move on 1 day, so they move together
        Sat 2026-12-12 20:00 UTC  file  hr/x -> payroll/x

    """
}

test "a group that's both too slow and over the limit is told what it needs" with scenarios {
  result = plan_around("limit 2", outages: "2037-02-07 21:00 1h\n2037-02-14 23:00 9m")
  expect result.stdout.contains("""
    Not scheduled: maps
      Sat 2037-02-07 21:00 UTC: over the limit of 2 teams
      Sat 2037-02-14 23:00 UTC: needs 30m, which is 21m more than is free
    """)
  expect plan_around("limit 1", outages: "2037-02-07 21:00 24m").stdout
    .contains("together\n  Sat 2037-02-07 21:00 UTC: needs 20m, which is 1m more than is free\n")
}

// Keeps

test "a kept team is placed first, though more teams could move without it" with scenarios {
  result = plan_around("keep 2037-02-07 21:00 maps\n", outages: "2037-02-07 21:00 25m\n")
  expect result.exit_code == 3
  expect result.stdout == """
    Scheduled 2 of 4 teams, copying at 1.0 MB/s.
    The log runs from Sat 2026-12-12 20:00 UTC to Sun 2026-12-13 00:00 UTC.

    Sat 2037-02-07 21:00 UTC, for 25m: 25m of copying
      Start the earlier copy no sooner than Sat 2037-02-07 20:00 UTC.
      Move maps in 20m, as agreed
        had it been       left to copy  time  saved in the window
        Sat 2026-12-12  1 file, 1.2 GB   20m              0 files
      Move town clerk in 5m
        had it been         left to copy  time  saved in the window
        Sat 2026-12-12  1 file, 300.0 MB    5m              0 files

    Not scheduled: hr, payroll, which move together
      Sat 2037-02-07 21:00 UTC: needs 20m, which is 20m more than is free

    Between hr and payroll: 1 move on 1 day, so they move together
        Sat 2026-12-12 20:00 UTC  file  hr/x -> payroll/x

    """
}

test "a keep can't use an unknown window, and lines that clash leave a group out" with scenarios {
  var log = town_hall()
  log.overflow("2026-12-12 23:00")
  result = plan_around(
    "keep 2037-02-14 23:00 maps\nkeep 2037-02-07 21:00 hr\navoid 2037-02-07 2037-02-14 payroll\n",
    log,
  )
  expect result.exit_code == 3
  expect result.stdout == """
    Scheduled 1 of 4 teams, copying at 1.0 MB/s.
    The log runs from Sat 2026-12-12 20:00 UTC to Sun 2026-12-13 00:00 UTC.

    Sat 2037-02-07 21:00 UTC, for 1h: 5m of copying
      Start the earlier copy no sooner than Sat 2037-02-07 20:00 UTC.
      Move town clerk in 5m
        had it been         left to copy  time  saved in the window
        Sat 2026-12-12  1 file, 300.0 MB    5m              0 files

    Sat 2037-02-14 23:00 UTC, for 1h: not used
      Unknown for every team: events were lost in the hour from Sat 2026-12-12 23:00 UTC, as the kernel's queue overflowed.

    Not scheduled: hr, payroll, which move together
      Sat 2037-02-07 21:00 UTC: ruled out by line 3
      Sat 2037-02-14 23:00 UTC: ruled out by line 2

    Not scheduled: maps
      Sat 2037-02-07 21:00 UTC: ruled out by line 1
      Sat 2037-02-14 23:00 UTC: unknown

    Between hr and payroll: 1 move on 1 day, so they move together
        Sat 2026-12-12 20:00 UTC  file  hr/x -> payroll/x

    """
}

test "a keep binds the team's partners, but only its own move is as agreed" with scenarios {
  report = plan_around("keep 2037-02-14 23:00 payroll").stdout
  expect report.contains("  Move hr in 15m, along with payroll\n")
  expect report.contains("  Move payroll in 20m, along with hr, as agreed\n")
}

test "a team that's kept twice counts once, and its partner doesn't count" with scenarios {
  lines = ["hr", "hr", "hr", "maps", "town clerk"].map(team => "keep 2037-02-07 21:00 {team}\n")
  result = plan_around(lines.join(""), outages: "2037-02-07 21:00 25m")
  expect result.stdout.contains("Move town clerk in 5m, as agreed\n")

  // With the town clerk, either maps or hr makes two kept teams, and hr brings payroll.
  expect result.stdout.contains("Not scheduled: maps\n")
  expect plan_around("limit 2\n" + lines.join(""), outages: "2037-02-07 21:00 25m").stdout
    .contains("Not scheduled: hr, payroll")
}

test "a keep for a window that has passed is refused" with scenarios {
  result = plan_around(
    "# Announced in December\n\nkeep 2026-12-19 21:00 maps\n",
    outages: "2026-12-19 21:00 1h\n{two_saturdays}",
  )
  expect result.exit_code == 2 and result.stdout == ""
  expect result.stderr.contains(
    "agreed, line 3: no listed window that's still to come opens then\n"
  )
}

// Moved teams

test "a moved team is named once, takes no room and frees its partner" with scenarios {
  result = plan_around(
    "keep 2026-12-19 21:00 hr\nkeep 2037-02-14 23:00 town clerk\nmoved hr\nmoved archive\nmoved hr\n"
  )
  expect result.exit_code == 0
  expect result.stdout == """
    Scheduled 3 of 3 teams, copying at 1.0 MB/s.
    The log runs from Sat 2026-12-12 20:00 UTC to Sun 2026-12-13 00:00 UTC.
    Already moved: hr, archive.

    Sat 2037-02-07 21:00 UTC, for 1h: 30m of copying
      Start the earlier copy no sooner than Sat 2037-02-07 20:00 UTC.
      Move maps in 20m
        had it been       left to copy  time  saved in the window
        Sat 2026-12-12  1 file, 1.2 GB   20m              0 files
      Move payroll in 10m
        had it been         left to copy  time  saved in the window
        Sat 2026-12-12  1 file, 600.0 MB   10m              0 files

    Sat 2037-02-14 23:00 UTC, for 1h: 10m of copying
      Start the earlier copy no sooner than Sat 2037-02-14 22:00 UTC.
      Move town clerk in 10m, as agreed
        had it been         left to copy  time  saved in the window
        Sat 2026-12-12  1 file, 600.0 MB   10m              0 files

    Between hr and payroll: 1 move on 1 day, but hr has moved
        Sat 2026-12-12 20:00 UTC  file  hr/x -> payroll/x

    """
}

test "a moved team isn't listed as unknown, or left out" with scenarios {
  var log = town_hall()
  log.hide("2026-12-12 21:00", "maps/private")
  log.overflow("2026-12-12 23:00")
  result = plan_around("moved maps", log)
  expect result.exit_code == 0 and result.stdout.count("maps") == 1
  expect result.stdout.contains("not used\n  Unknown for every team: events were lost")
}

test "a moved team's trade is only shown if it's regular, and the other is to move" with scenarios {
  expect plan_around("moved payroll").stdout.contains("1 day, but payroll has moved\n")
  expect not plan_around("moved payroll\nmoved hr").stdout.contains("Between")
}

test "a trade with a folder that has gone isn't shown, even if its team has moved" with scenarios {
  var log = town_hall()
  log.move("2026-12-12 20:00", "archive/x", "maps/x")
  result = plan_around("moved archive", log)
  expect result.stdout.contains("Already moved: archive.\n") and result.stdout.count("archive") == 1
}

test "a trade that isn't regular is only shown while both teams are to move" with scenarios {
  var log = two_weeks()
  log.move("2027-02-05 10:00", "hr/a", "tax/a")
  with_log(log, () => {
    write_file("agreed", "moved archive")
    expect run_plan("--agreed agreed").stdout.contains("which isn't regular")
    write_file("agreed", "moved tax")
    expect not run_plan("--agreed agreed").stdout.contains("Between")
  })
}

test "once every team has moved there's nothing to plan, though no folder is left" with scenarios {
  with_log(two_weeks(), () => {
    write_file("agreed", "moved tax\nmoved hr")
    if each(false, true) {
      add_to_log(samples.idle([], "2027-02-16 00:00", "2027-02-16 01:00"))
      expect run_plan().exit_code == 1
    }

    result = run_plan("--agreed agreed")
    expect result.exit_code == 0 and result.stdout.starts_with("Scheduled 0 of 0 teams")
    expect result.stdout.ends_with(
      "Already moved: tax, hr.\n\nMon 2027-03-08 11:00 UTC, for 1h: not used\n"
    )
    expect run_plan("--agreed agreed --since 2027-02-20").exit_code == 1
  })
}

// --keep-lines

test "--keep-lines prints a line for each scheduled team, in the report's order" with scenarios {
  result = plan_around("limit 2\nkeep 2037-02-14 23:00 payroll\n", options: "--keep-lines")
  expect result.exit_code == 0
  expect result.stdout == """
    keep 2037-02-07 21:00 maps
    keep 2037-02-07 21:00 town clerk
    keep 2037-02-14 23:00 hr
    keep 2037-02-14 23:00 payroll

    """
}

test "--keep-lines needs no agreed file, uses the local clock and exits as the plan does"
    with scenarios {
  var log = two_weeks()
  log.change("2027-02-15 01:00", "tax/archive", 3601)
  with_log(log, time_zone: "JST-9", () => {
    held = CommandResult { exit_code: 3, stdout: "keep 2027-03-08 11:00 hr\n" }
    expect run_plan("--keep-lines") == held
    write_file("agreed", held.stdout)
    expect run_plan("--keep-lines --agreed agreed") == held
  })
}

// A search that's cut short

// Window n opens at n o'clock on the nth Saturday from 7 February 2037.
fn opening(n: Int) -> Text { samples.text_of(samples.at("2037-01-31 00:00") + 169h * n) }

fn numbered(team: Int) -> Text { "t{team.zero_pad(2)}" }

// Plans more teams than the search can finish with. In window n, each needs the seconds that
// `needs` gives for the hour before. The first few windows last a minute, and the rest an hour.
fn plan_crowd(
  needs: [(Text, List<Int>)],
  short_windows: Int,
  lines: Str,
  partners: [(Text, Text)] = [],
) -> CommandResult {
  count = needs[0].1.size
  names = needs.map(((team, _)) => team).sorted()
  var log = samples.idle(names, "2026-12-12 00:00", "2026-12-12 {count + 1}:00")
  for (team, seconds) in needs {
    for hour in 0..=count {
      size = seconds[min(hour, count - 1)] * 1_000_000
      log.change("2026-12-12 {hour.zero_pad(2)}:00", "{team}/f", size)
    }
  }

  for (from, to) in partners { log.move("2026-12-12 00:00", "{from}/x", "{to}/x") }
  outages = List.filled_by(
    count,
    at => "{opening(at + 1)} {if at < short_windows { "1m" } else { "1h" }}\n",
  )
  plan_around(lines, log, outages.join(""), "--keep-lines")
}

fn keeps(window: Int, teams: [Text]) -> Text {
  teams.map(team => "keep {opening(window)} {team}\n").join("")
}

const cut_short = "moving-hour: the search was cut short, so there may be a better schedule\n"

test "a group gives up its seats to a team with no other window, if the lines let it"
    with scenarios {
  set_time_limit(120s)
  var needs =
    List.filled_by(16, i => (numbered(i + 1), List.filled_by(10, n => 100 + (i + 1) * (n + 1))))
  for team in ["hr", "payroll"] { needs.push((team, List.filled_by(10, n => n + 1))) }
  needs.push(("tax", List.filled(10, 10)))

  more = each("", "keep 2037-02-07 01:00 payroll\n", "avoid 2037-02-14 2037-02-14 payroll\n")
  lines = "limit 2\navoid 2037-02-08 2037-12-31 tax\navoid 2037-02-15 2037-12-31 hr\n{more}"
  var held = if more == "" {
    keeps(1, ["tax"]) + keeps(2, ["hr", "payroll"])
  } else {
    keeps(1, ["hr", "payroll"])
  }

  for n in 3..=10 {
    held.add(keeps(n, [numbered(21 - 2 * n), numbered(22 - 2 * n)]))
  }

  expect plan_crowd(needs, 2, lines, [("hr", "payroll")])
    == CommandResult { exit_code: if more == "" { 0 } else { 3 }, stdout: held, stderr: cut_short }
}

test "a group gives up its time to a team with no other window, if it fits elsewhere"
    with scenarios {
  set_time_limit(120s)
  hr_in_second = each(36, 61)
  var needs =
    List.filled_by(13, i => (numbered(i + 1), List.filled_by(17, n => 1900 + (i + 1) * (n + 1))))
  for team in ["law", "maps"] { needs.push((team, List.filled(17, 50))) }
  needs.push(("hr", List.filled_by(17, n => if n == 1 { hr_in_second } else { 35 + n })))
  needs.push(("tax", List.filled_by(17, n => if n == 1 { 101 } else { 40 + n })))

  kept = keeps(3, ["law"]) + keeps(4, ["maps"])
  lines = "{kept}avoid 2037-02-15 2037-12-31 hr\navoid 2037-03-01 2037-12-31 tax\n"
  fits = hr_in_second <= 60
  var held = (if fits { keeps(1, ["tax"]) + keeps(2, ["hr"]) } else { keeps(1, ["hr"]) }) + kept
  for n in 5..=17 { held.add(keeps(n, [numbered(18 - n)])) }
  expect plan_crowd(needs, 4, lines)
    == CommandResult { exit_code: if fits { 0 } else { 3 }, stdout: held, stderr: cut_short }
}
