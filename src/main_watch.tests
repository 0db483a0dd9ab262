// The watch command, and the reports on what it really logged.
import server/scenarios {
  CommandResult, power_loss, read_file, run_command, start_command, wait, write_file,
}
import ./main { with_office }

// A single long wait would move the clock in jumps, which the watcher takes for stalls.
fn wait_minutes(count: Int) {
  for _ in 0..count { wait(1m) }
}

test "only one watcher may use a log, and SIGTERM stops it cleanly" with scenarios {
  with_office(() => {
    first = start_command("watch share --log log")
    wait(1s)
    expect run_command("watch share --log log")
      == CommandResult { exit_code: 1, stderr: "moving-hour: another watcher is using log\n" }
    first.signal(:term)
    expect first.wait_for_exit(1m) == 0
  })
}

test "the watcher's last minute is logged, whichever signal stops it" with scenarios {
  with_office(() => {
    watcher = start_command("watch share --log log")
    wait(1s)
    write_file("share/hr/rota", "12345")
    watcher.signal(each(:int, :term, :hup))
    expect watcher.wait_for_exit(1m) == 0
    expect run_command("hours --log log --files").stdout.contains("5 B  hr/rota\n")
  })
}

test "the share has to exist, and can't hold the log" with scenarios {
  with_office(() => {
    expect run_command("watch nowhere --log log").exit_code == 1
    expect run_command("watch share --log share/hr/log").exit_code == 2
  })
}

test "a log that's in the share by another name is refused, and nothing is made" with scenarios {
  log = each("share", "share/log", "share/hr/log", "./share/hr/../tax/log")
  with_office(() => {
    result = run_command("watch share --log {log}")
    expect result.exit_code == 2 and result.stdout == ""
    expect result.stderr.contains("inside the share")
    expect read_file("{log}/lock") is none
  })
}

test "a share on another machine is refused, with a code that says so" with scenarios {
  with_office(() => {
    write_file("/proc/self/mounts", "pc:/x / nfs rw 0 0\n")
    expect run_command("watch share --log log") == CommandResult {
      exit_code: 1,
      stderr: "moving-hour: the share isn't on a known kind of local disk, so watch it where its disks are\n",
    }
  })
}

test "an excluded folder isn't a team, and nothing in it is logged" with scenarios {
  with_office(() => {
    expect run_command("watch share --log log --exclude hr/tax").exit_code == 2

    watcher = start_command("watch share --log log --exclude tax")
    wait(1s)
    write_file("share/tax/returns", "1")
    write_file("share/hr/tax/codes", "12")
    wait_minutes(2)
    watcher.signal(:term)
    logged = read_file("log/2027-03-01T09Z.jsonl") else panic("there's a log")
    expect logged.contains(`"teams":["hr"]`) and logged.contains("hr/tax/codes")
    expect not logged.contains("returns")
  })
}

test "an hour in which the watcher died is unknown, and the next is seen again" with scenarios {
  with_office(() => {
    first = start_command("watch share --log log")
    wait_minutes(90)
    if each(false, true) { power_loss() } else { first.signal(:kill) }

    _second = start_command("watch share --log log")
    wait_minutes(45)
    write_file("share/hr/rota", "12345")
    wait_minutes(47)

    report = run_command("hours --log log").stdout
    expect report.contains("10:00 UTC  hr: unknown") and report.contains("10:00 UTC  tax: unknown")
    expect report.contains("11:00 UTC  hr: 1 file, 5 B\n") and not report.contains("11:00 UTC  tax")
    expect run_command("week --log log").stdout.contains("Mon  {"??".repeat(11)}░░??")
  })
}

test "a plan comes from what the watcher saw at that time of the week" with scenarios {
  with_office(() => {
    // The scene begins on Monday 1 March, just after 09:00.
    watcher = start_command("watch share --log log")
    wait_minutes(70)
    for size in 1..=50 { write_file("share/hr/rota", "x".repeat(size * 12)) }
    write_file("share/tax/returns", "x".repeat(3001))
    wait_minutes(115)
    watcher.signal(:term)

    write_file("windows", "2027-02-01 11:00 1h\n2027-03-08 11:00 1h\n2027-03-09 11:00 1h\n")
    command = "plan --log log --windows windows --lead 1h"
    slow = run_command("{command} --weeks 1 --speed 1")
    expect slow.exit_code == 3
    expect slow.stderr == "moving-hour: skipping Mon 2027-02-01 11:00 UTC, which has passed\n"
    expect slow.stdout.contains("Mon 2027-03-08 11:00 UTC, for 1h: 10m of copying\n")
    expect slow.stdout.contains("tax\n  Mon 2027-03-08 11:00 UTC: needs 50m 1s, which is 1s more")
    expect slow.stdout.contains("Tue 2027-03-09 11:00 UTC, for 1h: not used\n  Unknown for every")

    expect run_command("{command} --weeks 1 --speed 2").exit_code == 0
    expect run_command("{command} --weeks 1 --speed 2 --per-file 15m").exit_code == 3
    expect run_command("{command} --speed 1GB/s").stdout.starts_with("Scheduled 0 of 2 teams")
  })
}
