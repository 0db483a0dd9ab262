const nine = hours.start(9)

test "a batch ends on the minute, or sooner if asked" {
  expect cut(nine + 10s, nine + 62s) == Cut { to: nine + 1m, next_from: nine + 1m }
  expect cut(nine + 10s, nine + 20s) == Cut { to: nine + 20s, next_from: nine + 20s }
}

test "a stall, or a clock that's set back, leaves a gap" {
  now = each(nine + 91s, nine + 3h, nine - 1s)
  expect cut(nine, now) == Cut { to: nine, next_from: now }
}

test "a loss that's noticed as an hour begins may belong to the one before" {
  expect hours_of_loss(nine + 5m, nine + 6m) == [9]
  expect hours_of_loss(nine + 1s, nine + 2s) == [8, 9]
  expect hours_of_loss(nine + 35s, nine + 36s) == [8, 9]
  expect hours_of_loss(nine + 5m, nine + 2h) == [9, 10, 11]
}

test "a file is pending once, and a file outside the teams' folders isn't" {
  var pending = Pending {}
  for name in ["hr/a", "hr/a", "readme"] {
    for kind in [unix.ChangeKind.written, :metadata_changed] {
      pending.note(unix.Change { id: 1, kind, name: name.bytes })
    }
  }

  expect pending.files == Map.of_pairs([("hr/a", Touch.contents)])
}

test "any one event but new metadata is enough to make a file count" {
  kind = each(unix.ChangeKind.created, :written, :closed_after_write, :moved_here)
  var pending = Pending {}
  pending.note(unix.Change { id: 1, kind: :metadata_changed, name: "hr/a".bytes })
  pending.note(unix.Change { id: 1, kind, name: "hr/a".bytes })
  expect pending.files == Map.of_pairs([("hr/a", Touch.contents)])
}
