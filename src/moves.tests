const noon = Moment.from_seconds(43_200)

fn event(kind: unix.ChangeKind, path: Str, move_id: Int = 0) -> unix.Change {
  unix.Change { id: 1, kind, move_id, name: path.bytes }
}

fn listed(path: Str) -> unix.Change { unix.Change { ..event(:created, path), was_listed: true } }

// Every file was last modified at `date`, and the events are `gap` apart.
fn moves_in(events: [unix.Change], date: Moment = noon - 24h, gap: Duration = 1s) -> List<Move> {
  var spotter = Spotter.new()
  for at, change in events {
    now = noon + gap * at
    spotter.note(change, now, _ => date)
    spotter.forget_old(now)
  }

  spotter.take_moves(noon + gap * events.size, is_ending: true)
}

test "the halves of a rename are paired by their number" {
  events = [
    event(:moved_away, "hr/a", 1),
    event(:moved_away, "hr/b", 2),
    event(:moved_here, "tax/c", 2),
    event(:moved_here, "tax/a", 3),
  ]
  expect moves_in(events) == [Move { from: "hr/b", to: "tax/c", kind: :file }]
}

test "a rename within a team, or of a team's own folder, isn't a move" {
  (from, to) = each(("hr/a", "hr/b/a"), ("hr", "people"), ("hr", "tax/hr"), ("hr/a", "a"))
  expect moves_in([event(:moved_away, from, 1), event(:moved_here, to, 1)]).is_empty()
}

test "half a move is forgotten" {
  var spotter = Spotter.new()
  spotter.note(event(:moved_away, "hr/a", 1), noon, _ => none)
  spotter.note(event(:created, "hr/b"), noon, _ => none)
  spotter.forget_old(noon + 2m)
  expect spotter.departures.is_empty() and spotter.sightings == Sightings.new()
}

test "a copy whose original is then removed is a move, however long it takes" {
  writes = List.filled(each(0, 10), event(:written, "tax/in/a"))
  events = [event(:created, "tax/in/a")] + writes + [event(:removed, "hr/a")]
  expect moves_in(events, gap: 50s) == [Move { from: "hr/a", to: "tax/in/a", kind: :copied }]
}

test "two files that only share a name aren't" {
  events = [event(:created, "tax/export.csv"), event(:removed, "hr/export.csv")]
  expect moves_in(events, date: noon).is_empty()
  expect moves_in(events, gap: 61s).is_empty()
  expect moves_in(events.reversed()).is_empty()
  expect moves_in([event(:created, "hr/new/a"), event(:removed, "hr/a")]).is_empty()
}

test "a slow copy isn't taken to have kept a date just because it began long ago" {
  writes = List.filled(10, event(:written, "tax/a"))
  events = [event(:created, "tax/a")] + writes + [event(:removed, "hr/a")]
  expect moves_in(events, date: noon, gap: 50s).is_empty()
}

test "a file that's written over is a copy for a minute, and of one original" {
  over: List<unix.Change> = [event(:written, "tax/a"), event(:closed_after_write, "tax/a")]
  gone = [event(:removed, "hr/a"), event(:removed, "law/a")]
  expect moves_in(over + gone) == [Move { from: "hr/a", to: "tax/a", kind: :copied }]
  expect moves_in(over + gone, gap: 60s).size == 1
  expect moves_in(over + gone, gap: 61s).is_empty()

  // Opening it again doesn't start another minute.
  expect moves_in(over + [event(:closed_after_write, "tax/a")] + gone, gap: 40s).is_empty()
}

test "a file at the top of the share, or in a team of a like name, doesn't hide a copy" {
  other = each(event(:removed, "a"), event(:written, "a"), event(:written, "taxi/a"))
  events = [event(:written, "tax/a"), other, event(:removed, "taxi/a")]
  expect moves_in(events) == [Move { from: "taxi/a", to: "tax/a", kind: :copied }]
}

test "of several copies, the latest to be made decides, and else the latest to be written over" {
  (first, to) = each((event(:created, "tax/a"), "tax/a"), (event(:written, "tax/a"), "law/a"))
  expect moves_in([first, event(:written, "law/a"), event(:removed, "hr/a")])
    == [Move { from: "hr/a", to, kind: :copied }]
}

test "a date has to be older than the overwriting, and not than an earlier save" {
  (write, close) = (event(:written, "tax/a"), event(:closed_after_write, "tax/a"))
  expect moves_in([write, close, write, close, event(:removed, "hr/a")], noon, 10s).size == 1
  expect moves_in([write, write, write, close, event(:removed, "hr/a")], noon, 10s).is_empty()
}

test "a copy that's written over an old temporary file is followed through its rename" {
  events = [
    event(:written, "tax/.partial"),
    event(:moved_away, "tax/.partial", 1),
    event(:moved_here, "tax/a", 1),
    event(:removed, "hr/a"),
  ]
  expect moves_in(events) == [Move { from: "hr/a", to: "tax/a", kind: :copied }]
}

test "a file is back if it's made or renamed there in ten seconds, and a folder won't do" {
  handover: List<unix.Change> = [event(:created, "tax/a"), event(:removed, "hr/a")]
  back = each(event(:created, "hr/a"), listed("hr/a"), event(:moved_here, "hr/a", 1))
  expect moves_in(handover + [back], gap: 10s).is_empty()
  expect moves_in(handover + [back], gap: 10s + 1ms).size == 1
  expect moves_in(handover + [unix.Change { ..back, is_folder: true }, listed("hr/a/b")]).size == 1
}

test "a file that comes back too late, and then goes again, has still moved" {
  events = [
    event(:created, "tax/a"),
    event(:removed, "hr/a"),
    event(:created, "hr/a"),
    event(:moved_away, "hr/a", 1),
    event(:moved_here, "hr/b", 1),
  ]
  expect moves_in(events, gap: 11s) == [Move { from: "hr/a", to: "tax/a", kind: :copied }]
}

test "a rename between teams is a move, though a file takes its place" {
  events = [event(:moved_away, "hr/a", 1), event(:moved_here, "tax/a", 1), event(:created, "hr/a")]
  expect moves_in(events) == [Move { from: "hr/a", to: "tax/a", kind: :file }]
}

test "half a rename is a move to a file of its name, if that was listed a moment before" {
  (found, away) = (listed("tax/new/a"), event(:moved_away, "hr/a", 1))
  expect moves_in([found, away], date: noon)
    == [Move { from: "hr/a", to: "tax/new/a", kind: :file }]
  expect moves_in([found, away], date: noon, gap: 11s).is_empty()
  expect moves_in([event(:created, "tax/new/a"), away], date: noon).is_empty()
  expect moves_in([found, away, event(:moved_here, "hr/done/a", 1)]).is_empty()
}

test "a copy that was listed under its temporary name is followed through its rename" {
  events = [
    listed("tax/new/.partial"),
    event(:moved_away, "tax/new/.partial", 1),
    event(:moved_here, "tax/new/a", 1),
    event(:removed, "hr/a"),
  ]
  expect moves_in(events) == [Move { from: "hr/a", to: "tax/new/a", kind: :copied }]
}

test "a copy is followed through the rename of an old folder that it's in" {
  events = [
    event(:created, "tax/d/a"),
    unix.Change { ..event(:moved_away, "tax/d", 1), is_folder: true },
    unix.Change { ..event(:moved_here, "tax/e", 1), is_folder: true },
    listed("tax/e/a"),
    event(:removed, "hr/a"),
  ]
  expect moves_in(events) == [Move { from: "hr/a", to: "tax/e/a", kind: :copied }]
}

test "two folders that share a name aren't a copy" {
  events = [event(:created, "tax/2026"), event(:removed, "hr/2026")]
  expect moves_in(events.map(change => unix.Change { ..change, is_folder: true })).is_empty()
}

test "the halves of a rename are paired across the end of a batch" {
  expect moves_in([event(:moved_away, "hr/a", 1), event(:moved_here, "tax/a", 1)]).size == 1
}
