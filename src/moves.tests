const noon = Moment.from_seconds(43_200)

fn event(kind: unix.ChangeKind, path: Str, move_id: Int = 0) -> unix.Change {
  unix.Change { id: 1, kind, move_id, name: path.bytes }
}

fn moves_in(events: [unix.Change]) -> List<Move> {
  var spotter = Spotter.new(), found = List<Move>()
  for change in events {
    if spotter.note(change, noon) is some(move) { found.push(move) }
    spotter.forget_old(noon + 1s)
  }

  found
}

test "the halves of a rename are paired by their number" {
  events = [
    event(:moved_away, "hr/a", 1),
    event(:moved_away, "hr/b", 2),
    event(:moved_here, "tax/c", 2),
    event(:moved_here, "tax/a", 3),
  ]
  expect moves_in(events) == [Move { from: "hr/b", to: "tax/c", kind: :file }]
}

test "a rename within a team, or of a team's own folder, isn't a move" {
  (from, to) = each(("hr/a", "hr/b/a"), ("hr", "people"), ("hr", "tax/hr"), ("hr/a", "a"))
  expect moves_in([event(:moved_away, from, 1), event(:moved_here, to, 1)]).is_empty()
}

test "a file that leaves the share is forgotten" {
  var spotter = Spotter.new()
  _ = spotter.note(event(:moved_away, "hr/a", 1), noon)
  spotter.forget_old(noon + 2m)
  expect spotter.departures.is_empty()
}
