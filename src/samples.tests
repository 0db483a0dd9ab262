// Logs for the tests to read.
import json
import time
import zone { Zone }
import ./history { History }
import ./hours { Hour }
import ./journal { Batch, Entry, Loss }
import ./leftover { Change, FileSize }
import ./moves { Kind, Move }

// Takes a time in UTC, such as "2027-02-01 09:00".
pub fn at(text: Str) -> Moment {
  time.parse("{text.replace(" ", "T")}:00Z") else panic("{text} is a time")
}

// The other way, leaving out any seconds.
pub fn text_of(moment: Moment) -> Text { zone.format("%Y-%m-%d %H:%M", moment) }

pub fn hour_at(text: Str) -> Hour { hours.containing(at(text)) }

// Takes a rule as TZ would give it, such as "JST-9".
pub fn zone_of(rule: Str) -> Zone { zone.parse_posix(rule) else panic("{rule} is a valid rule") }

// The clocks change in both on the last Sundays of March and October.
pub const berlin = "CET-1CEST,M3.5.0,M10.5.0/3"
pub const london = "GMT0BST,M3.5.0/1,M10.5.0"

pub type Sample { names: List<Text>, pub readonly entries: Map<Hour, List<Entry>> = Map() }

// A log in which these teams were watched from one time to another, and did nothing.
pub fn idle(names: [Text], from: Str, to: Str) -> Sample {
  var sample = Sample { names }
  for hour in hour_at(from)..hour_at(to) {
    start = hours.start(hour)
    sample.entries[hour] = [:watched(Batch { from: start, to: start + 1h, teams: names })]
  }

  sample
}

// The same teams are watched again, after a break.
pub fn Sample.resume(edit self, from: Str, to: Str) {
  for hour, entries in idle(@names, from, to).entries { @entries[hour] = entries }
}

pub fn Sample.change(edit self, when: Str, path: Str, size: FileSize?) {
  batch = Batch { from: at(when), to: at(when), changes: [Change { path, size }] }
  @entries[hour_at(when)].push(:watched(batch))
}

pub fn Sample.move(edit self, when: Str, from: Str, to: Str, kind: Kind = :file) {
  batch = Batch { from: at(when), to: at(when), moves: [Move { from, to, kind }] }
  @entries[hour_at(when)].push(:watched(batch))
}

pub fn Sample.overflow(edit self, when: Str) {
  @entries[hour_at(when)].push(:lost(Loss { cause: :overflow }))
}

pub fn Sample.hide(edit self, when: Str, path: Str) {
  @entries[hour_at(when)].push(:watched(Batch { from: at(when), to: at(when), unseen: [path] }))
}

// The watcher misses the last minute of that hour.
pub fn Sample.leave_gap(edit self, when: Str) {
  start = hours.start(hour_at(when))
  @entries[hour_at(when)][0] = :watched(Batch { from: start, to: start + 59m, teams: @names })
}

pub fn Sample.forget(edit self, when: Str) { @entries.retain((hour, _) => hour != hour_at(when)) }

pub fn Sample.history(self) -> History {
  var seen = History.new(@names)
  for hour, entries in @entries { seen.add_hour(hour, entries) }
  seen
}

// The name and the contents of each of the log's files.
pub fn Sample.files(self) -> List<(Text, Text)> {
  @entries.map((hour, entries) => {
    name = "{time.format(hours.start(hour)).first_bytes(13)}Z.jsonl"
    (name, entries.map(entry => "{json.encode(entry)}\n").join(""))
  })
}
