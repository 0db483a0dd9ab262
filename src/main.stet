// The command line of moving-hour. It exits with 1 if the work failed, with 2 if it was asked for
// wrongly, and with 3 if a plan leaves out a team that's yet to move.
import cli
import io
import sockets
import system
import time
import zone { Zone }
import ./activity
import ./agreed { Agreed }
import ./estimates { Copier }
import ./evidence
import ./history { History }
import ./hours
import ./journal
import ./plan { Plan, Terms }
import ./speed { Speed }
import ./watcher
import ./windows { Window }
import ./wording

// Measures how team folders change, and picks a window for each one's final copy.
data Options { command: Command }

Options is cli.Cli { command as "COMMAND" }

type Command =
  // record the changes in each of SHARE's folders, until stopped
  | watch(share: cli.File, WatchOptions)
  // list what changed in each hour
  | hours(HoursOptions)
  // draw how each team's folder changes through the week
  | week(WeekOptions)
  // propose a window for each team, and show the evidence
  | plan(PlanOptions)

data WatchOptions {
  log: cli.File,           // the folder to keep the log in
  exclude: List<TopName>,  // a folder at the top of SHARE that's no team's, such as lost+found
}

WatchOptions is cli.Cli { log as "--log FOLDER", exclude as "--exclude NAME" }

type TopName = Text where it != "" and not it.has('/'), "must be one name, with no slash"

data HoursOptions {
  log: cli.File,      // the watcher's log
  since: time.Date?,  // leave out the days before this one
  files: Bool,        // name the files too
}

HoursOptions is cli.Cli { log as "--log FOLDER", since as "--since DATE" }

data WeekOptions {
  log: cli.File,      // the watcher's log
  since: time.Date?,  // leave out the days before this one
  quiet: Length?,     // in place of the pictures, list the quiet stretches that last this long
}

WeekOptions is cli.Cli {
  log as "--log FOLDER"
  since as "--since DATE"
  quiet as "--quiet LENGTH"
}

data PlanOptions {
  log: cli.File,  // the watcher's log
  since: time.Date?,  // leave out the days before this one
  windows: cli.File,  // a line for each allowed outage, such as 2027-02-06 22:00 4h
  speed: Speed,  // how fast files are copied, such as 40MB/s
  per_file: FileTime = 0s,  // the extra time that each file takes
  lead: Length = 24h,  // how long before a window the earlier copy starts
  weeks: Count = 2,  // how many weeks must have been watched throughout a window and its lead
  trade_days: Count = 3,  // teams that trade files on this many days move together
  agreed: cli.File?,  // a line for each thing that's been agreed: keep, avoid, limit or moved
  keep_lines: Bool,  // print a keep line for each scheduled team, in place of the report
}

PlanOptions is cli.Cli {
  log as "--log FOLDER"
  since as "--since DATE"
  windows as "--windows FILE"
  speed as "--speed SPEED"
  agreed as "--agreed FILE"
}

type FileTime = Duration where it >= 0s, "can't be negative"
type Length = Duration where it > 0s, "must be more than zero"
type Count = Int where it >= 1

fn watch(share: Path, options: WatchOptions) -> u8 {
  // Nothing is written until the log is known to be outside the share.
  claim before io.make_private_folders(made) {
    last io.is_within(inner, outer) returned false and inner == made and outer == share
  }

  claim before io.lock(_, _, _) { io.is_within returned false }
  claim before watcher.run(watched, written, _) {
    last io.is_within(inner, outer) returned false and inner == written and outer == watched
  }

  log = options.log.path()
  if io.is_within(log, share) {
    return cli.report(cli.invalid("moving-hour", "the log can't be inside the share"))
  }

  // The log has the names of everybody's files.
  io.make_private_folders(log)
  _lock = io.lock("{log}/lock", 0s) catch io.Error { reason: :busy, .. } {
    return io.report(1, "moving-hour: another watcher is using {options.log}")
  }

  _ = sockets.until_signal(
    [:int, :term, :hup],
    30s,
    () => watcher.run(share, log, options.exclude),
  ) catch e {
    return match e {
      watcher.Problem(problem) => io.report(1, "moving-hour: {problem.message}")
      io.Error(error) => fail error
    }
  }

  0
}

fn load(log: cli.File, since: time.Date?, local: Zone, may_be_empty: Bool = false) -> History {
  now = Clock.now()
  ahead = journal.logged_hours(log.path()).count(hour => hours.start(hour) > now)
  if ahead > 0 {
    io.print_error("moving-hour: skipping {ahead.with_noun("hour", "hours")} dated in the future")
  }

  history.load(
    log.path(),
    since.map(date => local.start_of_day(date)),
    until: now,
    may_be_empty: may_be_empty,
  )
}

fn print(report: Str) { io.with_stdout(add => add(report)) }

fn print_hours(options: HoursOptions) {
  local = zone.local(system.time_zone())
  print(activity.by_hour(load(options.log, options.since, local), local, options.files))
}

fn print_week(options: WeekOptions) {
  local = zone.local(system.time_zone())
  seen = load(options.log, options.since, local)
  if options.quiet is some(length) {
    print(activity.quiet_stretches(seen, local, length))
  } else {
    print(activity.by_week(seen, local))
  }
}

// What's wrong with the windows or the agreed file.
data BadFile { message: LogLine }

fn bad_line(file: cli.File, number: Int, mistake: LogLine) -> BadFile {
  BadFile { message: "moving-hour: {file}, line {number}: {mistake}" }
}

// Skips the windows that have begun, with a warning.
fn read_windows(file: cli.File, local: Zone) -> List<Window> {
  listed = windows.parse(io.read_text(file.path()), local) catch windows.BadLine(e) {
    fail bad_line(file, e.number, e.mistake.message)
  }

  now = Clock.now()
  for window in listed.filter(window => window.start < now) {
    io.print_error("moving-hour: skipping {wording.moment(local, window.start)}, which has passed")
  }

  to_come = listed.filter(window => window.start >= now)
  if to_come.is_empty() {
    fail BadFile { message: "moving-hour: {file} has no windows to come" }
  }

  to_come
}

// The agreed lines come before the log, since it may have no folders left once a team has moved.
fn load_with_agreed(
  file: cli.File,
  options: PlanOptions,
  to_come: [Window],
  local: Zone,
) -> (History, Agreed) {
  {
    lines = agreed.parse(io.read(file.path()))
    has_any_moved = lines.any(line => line.rule is :moved(_))
    seen = load(options.log, options.since, local, may_be_empty: has_any_moved)
    agreement = agreed.resolve(lines, seen, to_come, local)
    (seen, agreement)
  } catch agreed.BadLine(e) {
    fail bad_line(file, e.number, e.mistake.message)
  }
}

fn PlanOptions.terms(self, take agreement: Agreed) -> Terms {
  Terms {
    copier: Copier { bytes_per_second: @speed.bytes_per_second, per_file: @per_file },
    lead: @lead,
    min_weeks: @weeks,
    trade_days: @trade_days,
    agreed: agreement,
  }
}

// The lines are for a file, so the warning that the report would have goes to standard error.
fn print_keep_lines(made: Plan, seen: History, local: Zone) {
  print(evidence.keep_lines(made, seen, local))
  if not made.is_best {
    io.print_error("moving-hour: the search was cut short, so there may be a better schedule")
  }
}

fn print_plan(options: PlanOptions) -> u8 {
  // The plan is made on the terms that were asked for, and from the days that were asked for.
  claim before plan.make(_, _, asked, _) {
    asked.copier.bytes_per_second == options.speed.bytes_per_second
      and asked.copier.per_file == options.per_file
      and asked.lead == options.lead
      and asked.min_weeks == options.weeks
      and asked.trade_days == options.trade_days
      and if options.agreed is none {
        identical(asked.agreed, Agreed {})
      } else {
        last agreed.resolve returned found and identical(asked.agreed, found)
      }
  }

  claim before load(_, since, _, _) { since == options.since }

  local = zone.local(system.time_zone())
  to_come = read_windows(options.windows, local)
  (seen, agreement) = match options.agreed {
    some(file) => load_with_agreed(file, options, to_come, local)
    none => (load(options.log, options.since, local), Agreed {})
  }

  terms = options.terms(agreement)
  made = plan.make(seen, to_come, terms, local)
  if options.keep_lines {
    print_keep_lines(made, seen, local)
  } else {
    print(evidence.of(made, seen, terms, local))
  }

  if made.moves_everyone() { 0 } else { 3 }
}

fn run(command: Command) -> u8 {
  match command {
    :watch(share, options) => return watch(share.path(), options)
    :hours(options) => print_hours(options)
    :week(options) => print_week(options)
    :plan(options) => return print_plan(options)
  }

  0
}

fn main() -> u8 {
  options = cli.read<Options>("moving-hour") catch e { return cli.report(e) }
  run(options.command) catch e {
    match e {
      BadFile(bad) => io.report(2, bad.message)
      else => io.report(1, "moving-hour: {e}")
    }
  }
}
