// The log on disk: a folder with a file for each hour, and a line of JSON for each entry.
//
// An entry says which stretch of time it vouches for. So whatever a crash takes away leaves a gap,
// and can't be mistaken for a quiet spell.
import io
import json { Json }
import time
import zone
import ./hours { Hour }
import ./leftover { Change }
import ./moves { Move }

pub type Entry = watched(Batch) | lost(Loss)

pub Entry is Json {
  tag = :member("type")
  is_saved = true
}

// What was seen from one moment to another, within one hour.
pub data Batch {
  from: Moment,
  to: Moment,
  teams: List<Text>? = none,  // only given if it's the first batch of an hour, or they've changed
  changes: List<Change> = [],
  moves: List<Move> = [],
  unseen: List<Text> = [],  // a path for each team whose changes couldn't all be seen
}

// Events were lost at some time in the hour, and they could have been any team's.
pub data Loss { cause: Cause }

pub table Cause | description: Str {
  overflow      | "the kernel's queue overflowed"
  watch_failed  | "the watch failed"
  remounted     | "a disk was mounted or unmounted"
  damaged_log   | "the log is damaged"
}

fn file_name(hour: Hour) -> Text { zone.format("%Y-%m-%dT%HZ.jsonl", hours.start(hour)) }

fn hour_named(name: Str) -> Hour? {
  hour = hours.containing(try time.parse("{try name.strip_suffix("Z.jsonl")}:00:00Z"))
  if file_name(hour) == name { hour } else { none }
}

pub fn add(folder: Path, hour: Hour, entry: Entry) {
  var log = io.open_appender("{folder}/{file_name(hour)}")
  is_torn = log.size > 0 and log.file.read_exact(log.size - 1, 1) is some(last) and last != "\n"
  log.add("{if is_torn { "\n" } else { "" }}{json.encode(entry)}\n")

  // A batch that a power cut takes leaves a gap, but a loss would leave no trace. Batches aren't
  // synced, since the kernel's queue of events could overflow while we waited for a busy disk.
  if entry is :lost(_) { log.sync() }
}

// The hours that have a file, oldest first.
pub fn logged_hours(folder: Path) -> List<Hour> {
  io.list_names(folder).filter_map(name => hour_named(name))
}

pub fn read(folder: Path, hour: Hour) -> List<Entry> {
  parse(io.read("{folder}/{file_name(hour)}"))
}

// A line that can't be read may have held anything, so it stands for a loss.
fn parse(contents: [u8]) -> List<Entry> {
  contents.split('\n').filter(line => not line.is_empty()).map(line => {
    json.decode<Entry>(line) catch _ { :lost(Loss { cause: :damaged_log }) }
  })
}
