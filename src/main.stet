// The command line of moving-hour. It exits with 1 if the work failed, and with 2 if it was asked
// for wrongly.
import cli
import io
import sockets
import system
import time
import zone { Zone }
import ./activity
import ./history { History }
import ./watcher

// Measures how team folders change, and picks a window for each one's final copy.
data Options { command: Command }

Options is cli.Cli { command as "COMMAND" }

type Command =
  | watch(share: cli.File, Watch)  // record the changes in each of SHARE's folders, until stopped
  | hours(Hours)                   // list what changed in each hour

data Watch {
  log: cli.File,  // the folder to keep the log in
}

Watch is cli.Cli { log as "--log FOLDER" }

data Hours {
  log: cli.File,      // the watcher's log
  since: time.Date?,  // leave out the days before this one
  files: Bool,        // name the files too
}

Hours is cli.Cli { log as "--log FOLDER", since as "--since DATE" }

fn watch(share: Path, options: Watch) -> u8 {
  log = options.log.path()
  if io.is_within(log, share) {
    return cli.report(cli.invalid("moving-hour", "the log can't be inside the share"))
  }

  // The log has the names of everybody's files.
  io.make_private_folders(log)
  _lock = io.lock("{log}/lock", 0s) catch io.Error { reason: :busy, .. } {
    return io.report(1, "moving-hour: another watcher is using {options.log}")
  }

  _ = sockets.until_signal([:int, :term, :hup], 30s, () => watcher.run(share, log)) catch e {
    return match e {
      watcher.Problem(problem) => io.report(1, "moving-hour: {problem.message}")
      io.Error(error) => fail error
    }
  }

  0
}

fn load(log: cli.File, since: time.Date?, local: Zone) -> History {
  history.load(log.path(), since.map(date => local.start_of_day(date)))
}

fn print(report: Str) { io.with_stdout(add => add(report)) }

fn print_hours(options: Hours) {
  local = zone.local(system.time_zone())
  print(activity.by_hour(load(options.log, options.since, local), local, options.files))
}

fn run(command: Command) -> u8 {
  match command {
    :watch(share, options) => return watch(share.path(), options)
    :hours(options) => print_hours(options)
  }

  0
}

fn main() -> u8 {
  options = cli.read<Options>("moving-hour") catch e { return cli.report(e) }
  run(options.command) catch e { io.report(1, "moving-hour: {e}") }
}
