// These tests run the real main on a simulated machine.
import server/scenarios { CommandResult, run_command, start_command, wait }

fn with_office(scene: fn()) {
  files = [("share/hr/a", ""), ("share/tax/b", ""), ("/proc/self/mounts", "")]
  scenarios.run(main, autostart: false, files: files.map(x => (x.0, x.1.bytes)), scene)
}

test "only one watcher may use a log, and SIGTERM stops it cleanly" with scenarios {
  with_office(() => {
    first = start_command("watch share --log log")
    wait(1s)
    expect run_command("watch share --log log")
      == CommandResult { exit_code: 1, stderr: "moving-hour: another watcher is using log\n" }
    first.signal(:term)
    expect first.wait_for_exit(1m) == 0
  })
}

test "the share has to exist, and can't hold the log" with scenarios {
  with_office(() => {
    expect run_command("watch nowhere --log log").exit_code == 1
    expect run_command("watch share --log share/hr/log").exit_code == 2
  })
}
