// The helpers that run the real main on a simulated machine, and the tests of how it reports on a
// log. The other subjects each have a main_*.tests.
import server/scenarios { CommandResult, read_file, run_command, write_file }
import ./samples { Sample }

pub fn with_office(scene: fn()) {
  scenarios.run(
    main,
    autostart: false,
    files: [("share/hr/a", ""), ("share/tax/b", ""), ("/proc/self/mounts", "")],
    scene,
  )
}

// Runs `scene` on a machine that has this log, and one window of an hour, on Monday 8 March.
pub fn with_log(log: Sample, scene: fn(), time_zone: Str = "UTC0") {
  scenarios.run(main, autostart: false, settings: ["TZ={time_zone}"], () => {
    add_to_log(log)
    write_file("windows", "2027-03-08 11:00 1h\n")
    scene()
  })
}

pub fn add_to_log(more: Sample) {
  for (name, contents) in more.files() { write_file("log/{name}", contents) }
}

// Runs one command on such a machine, once these files have been written.
pub fn run_on(
  log: Sample,
  command: Str,
  files: [(Str, Str)] = [],
  time_zone: Str = "UTC0",
) -> CommandResult {
  var result = CommandResult {}
  with_log(log, time_zone: time_zone, () => {
    for (name, contents) in files { write_file(name, contents) }
    result = run_command("{command.trim()} --log log")
  })

  result
}

pub fn two_weeks() -> Sample {
  samples.idle(["hr", "tax"], "2027-02-05 00:00", "2027-02-16 00:00")
}

// Copies a byte a second.
pub fn run_plan(options: Str = "") -> CommandResult {
  run_command("plan --log log --windows windows --speed 1 {options}".trim())
}

// What every report does with the log

test "a report needs a log" with scenarios {
  with_office(() => {
    expect run_command("hours --log share")
      == CommandResult { exit_code: 1, stderr: "moving-hour: the log has no teams yet\n" }
    expect run_command("hours --log nowhere").exit_code == 1
  })
}

test "every report leaves out the days before --since, by the local clock" with scenarios {
  var log = two_weeks()
  log.overflow("2027-02-07 14:00")  // the last hour of that day in Tokyo
  log.change("2027-02-07 15:00", "hr/a", 5)
  with_log(log, time_zone: "JST-9", () => {
    expect run_plan("--weeks 1 --since 2027-02-07").exit_code == 3
    expect run_plan("--weeks 1 --since 2027-02-08").exit_code == 0

    // What's left of the first week isn't a whole one.
    expect run_plan("--since 2027-02-08").stdout.contains("throughout in 1 week, of the 2 needed")

    expect run_command("hours --log log --since 2027-02-08").stdout
      == "Mon 2027-02-08 00:00 JST  hr: 1 file, 5 B\n"
    expect run_command("week --log log").stdout.contains("??")
    expect not run_command("week --log log --since 2027-02-08").stdout.contains("??")
  })
}

test "an hour that was logged while the clock was years ahead hides no team" with scenarios {
  with_log(two_weeks(), () => {
    add_to_log(samples.idle(["hr"], "2037-01-01 00:00", "2037-01-01 01:00"))
    expect run_plan().stdout.starts_with("Scheduled 2 of 2")
  })
}

test "no report depends on an hour that hasn't begun yet" with scenarios {
  command = each("hours", "week", "week --quiet 1h", "plan --windows windows --speed 1")
  day = each("2027-03-01", "2027-03-08", "2037-01-01")  // It's 09:00 on the first of these.
  var ahead = samples.idle(each(["hr"], ["hr", "new", "tax"]), "{day} 10:00", "{day} 12:00")
  ahead.change("{day} 10:30", "hr/archive", 3601)
  ahead.overflow("{day} 11:00")
  with_log(two_weeks(), () => {
    before = run_command("{command} --log log")
    add_to_log(ahead)
    after = run_command("{command} --log log")
    expect after.stdout == before.stdout and after.exit_code == before.exit_code
    expect after.stderr == "moving-hour: skipping 2 hours dated in the future\n"
  })
}

// The hours and week commands

// Runs `scene` on a morning's log, which has a whole hour, and each kind of unknown one.
fn with_patchy_morning(scene: fn()) {
  var log = samples.idle(["hr", "tax"], "2026-12-07 08:00", "2026-12-07 10:00")
  for saves in 0..50 {
    log.change("2026-12-07 08:00", "hr/rota", 99_000 - 1000 * saves)
  }

  log.change("2026-12-07 08:00", "hr/drafts/a", 700)
  log.change("2026-12-07 08:00", "hr/drafts2/b", 1500)
  log.change("2026-12-07 08:00", "hr/drafts", none)
  log.change("2026-12-07 09:00", "tax/returns", 300)
  log.leave_gap("2026-12-07 09:00")

  log.resume("2026-12-07 12:00", "2026-12-07 14:00")
  for n in 0..10 { log.change("2026-12-07 12:00", "hr/{n}", 10) }
  for n in 0..10 { log.change("2026-12-07 12:00", "hr/{n}", none) }
  log.hide("2026-12-07 12:00", "tax/private")
  with_log(log, () => {
    last_hour = "log/2026-12-07T13Z.jsonl"
    logged = read_file(last_hour) else panic("that hour is logged")
    write_file(last_hour, "{logged}\{\"type\": \"wat")  // as a power cut may leave it
    scene()
  })
}

test "hours lists the files that stay, and says why an hour is unknown" with scenarios {
  with_patchy_morning(() => {
    result = run_command("hours --log log --files")
    expect result.exit_code == 0
    expect result.stdout == """
      Mon 2026-12-07 08:00 UTC  hr: 2 files, 51.5 kB
           50.0 kB  hr/rota
            1.5 kB  hr/drafts2/b
      Mon 2026-12-07 09:00 UTC  hr: unknown, as it wasn't watched all hour (saw 0 files, 0 B)
      Mon 2026-12-07 09:00 UTC  tax: unknown, as it wasn't watched all hour (saw 1 file, 300 B)
             300 B  tax/returns
      Mon 2026-12-07 10:00 UTC  unknown: not watched for 2 hours
      Mon 2026-12-07 12:00 UTC  tax: unknown, as tax/private couldn't be watched (saw 0 files, 0 B)
      Mon 2026-12-07 13:00 UTC  hr: unknown, as the log is damaged (saw 0 files, 0 B)
      Mon 2026-12-07 13:00 UTC  tax: unknown, as the log is damaged (saw 0 files, 0 B)

      """
  })
}

test "week draws only the hours that were seen whole" with scenarios {
  with_patchy_morning(() => {
    result = run_command("week --log log")
    expect result.exit_code == 0
    expect result.stdout == """
      Distinct files changed in each hour, in its busiest week:
      · none   ░ 1 to 9   ▒ 10 to 99   ▓ 100 to 999   █ more   ? unknown

      hr
           0     3     6     9     12    15    18    21
      Mon  ????????????????░░??????··??????????????????????
      Tue  ????????????????????????????????????????????????
      Wed  ????????????????????????????????????????????????
      Thu  ????????????????????????????????????????????????
      Fri  ????????????????????????????????????????????????
      Sat  ????????????????????????????????????????????????
      Sun  ????????????????????????????????????????????????

      tax
           0     3     6     9     12    15    18    21
      Mon  ????????????????··??????????????????????????????
      Tue  ????????????????????????????????????????????????
      Wed  ????????????????????????????????????????????????
      Thu  ????????????????????????????????????????????????
      Fri  ????????????????????????????????????????????????
      Sat  ????????????????????????????????????????????????
      Sun  ????????????????????????????????????????????????

      """
  })
}
