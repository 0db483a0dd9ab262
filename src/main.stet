// The command line of moving-hour. It exits with 1 if the work failed, and with 2 if it was asked
// for wrongly.
import cli
import io
import sockets
import ./watcher

// Measures how team folders change, and picks a window for each one's final copy.
data Options { command: Command }

Options is cli.Cli { command as "COMMAND" }

type Command =
  | watch(share: cli.File, Watch)  // record the changes in each of SHARE's folders, until stopped

data Watch {
  log: cli.File,  // the folder to keep the log in
}

Watch is cli.Cli { log as "--log FOLDER" }

fn watch(share: Path, options: Watch) -> u8 {
  log = options.log.path()
  if io.is_within(log, share) {
    return cli.report(cli.invalid("moving-hour", "the log can't be inside the share"))
  }

  // The log has the names of everybody's files.
  io.make_private_folders(log)
  _lock = io.lock("{log}/lock", 0s) catch io.Error { reason: :busy, .. } {
    return io.report(1, "moving-hour: another watcher is using {options.log}")
  }

  _ = sockets.until_signal([:int, :term, :hup], 30s, () => watcher.run(share, log)) catch e {
    return match e {
      watcher.Problem(problem) => io.report(1, "moving-hour: {problem.message}")
      io.Error(error) => fail error
    }
  }

  0
}

fn main() -> u8 {
  options = cli.read<Options>("moving-hour") catch e { return cli.report(e) }
  match options.command {
    :watch(share, settings) => watch(share.path(), settings)
  } catch e {
    io.report(1, "moving-hour: {e}")
  }
}
