// These tests run the real main on a simulated machine.
import server/scenarios { CommandResult, power_loss, run_command, start_command, wait, write_file }

fn with_office(scene: fn()) {
  scenarios.run(
    main,
    autostart: false,
    files: [("share/hr/a", ""), ("share/tax/b", ""), ("/proc/self/mounts", "")],
    scene,
  )
}

// A single long wait would move the clock in jumps, which the watcher takes for stalls.
fn wait_minutes(count: Int) {
  for _ in 0..count { wait(1m) }
}

test "only one watcher may use a log, and SIGTERM stops it cleanly" with scenarios {
  with_office(() => {
    first = start_command("watch share --log log")
    wait(1s)
    expect run_command("watch share --log log")
      == CommandResult { exit_code: 1, stderr: "moving-hour: another watcher is using log\n" }
    first.signal(:term)
    expect first.wait_for_exit(1m) == 0
  })
}

test "the share has to exist, and can't hold the log" with scenarios {
  with_office(() => {
    expect run_command("watch nowhere --log log").exit_code == 1
    expect run_command("watch share --log share/hr/log").exit_code == 2
  })
}

test "an hour in which the watcher died is unknown, and the next is seen again" with scenarios {
  with_office(() => {
    first = start_command("watch share --log log")
    wait_minutes(90)
    if each(false, true) { power_loss() } else { first.signal(:kill) }

    _second = start_command("watch share --log log")
    wait_minutes(45)
    write_file("share/hr/rota", "12345")
    wait_minutes(47)

    report = run_command("hours --log log").stdout
    expect report.contains("10:00 UTC  hr: unknown") and report.contains("10:00 UTC  tax: unknown")
    expect report.contains("11:00 UTC  hr: 1 file, 5 B\n") and not report.contains("11:00 UTC  tax")
  })
}

test "a report needs a log" with scenarios {
  with_office(() => {
    expect run_command("hours --log share")
      == CommandResult { exit_code: 1, stderr: "moving-hour: the log has no teams yet\n" }
    expect run_command("hours --log nowhere").exit_code == 1
  })
}
