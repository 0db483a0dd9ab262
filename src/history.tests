import io
import system { FakeDisk }

with Fs, Disk, FileInfo, FileControl = FakeDisk.new()

fn log_hour(hour: Hour, names: [Text], paths: [Text]) {
  io.make_folders("log")
  from = hours.start(hour)
  changes = paths.map(path => Change { path, size: 1 })
  journal.add("log", hour, :watched(Batch { from, to: from + 1h, teams: names, changes }))
}

test "changes are sorted out by team and hour, for the teams that are there now" {
  log_hour(1, ["hr", "old"], ["hr/a", "old/a"])
  log_hour(2, ["hr", "tax"], ["hr/b", "tax/a", "hr/c"])
  log_hour(4, ["hr", "tax"], ["hr/d"])

  history = load("log", none)
  [hr, tax] = history.teams else panic("there are two teams")
  expect hr.changes_in(2, 4).map(change => change.path) == ["hr/b", "hr/c"]
  expect hr.changes_in(0, 9).size == 4 and tax.changes_in(3, 9).is_empty()
  expect [1, 2, 3].map(hour => tax.status(hour)) == [:unwatched, :seen, :unwatched]
  expect load("log", hours.start(2)).hours == [2, 4]
  expect load("log", hours.start(5)) fails NoTeams {}
}

test "a change stays in its hour and in the log's order, whatever the clock said" {
  var history = History.new(["hr"])
  history.add_hour(5, [-10, 40, 20, 90].map(minute => {
    from = hours.start(5) + 1m * minute
    :watched(Batch { from, to: from, changes: [Change { path: "hr/{minute}", size: 1 }] })
  }))

  hr = history.teams[0]
  expect hr.changes_in(5, 5, 40).map(change => change.path) == ["hr/-10"]
  expect hr.changes_in(5, 5, 41).map(change => change.path) == ["hr/-10", "hr/40", "hr/20"]
  expect hr.changes_in(5, 6).size == 4
}

test "the teams are those of the latest hour's last listing" {
  log_hour(1, ["hr", "old"], [])
  log_hour(1, ["hr", "new"], [])
  expect load("log", none).teams.map(team => team.name).join(" ") == "hr new"
}

test "every move is kept, and belongs to the day on which its batch began" {
  from = hours.start(24) - 1m
  moved = ["a", "b"].map(name => Move { from: "hr/{name}", to: "tax/{name}", kind: :file })
  var history = History.new(["hr", "tax"])
  history.add_hour(23, [:watched(Batch { from, to: from + 1m, moves: moved })])
  expect history.moves == moved.map(move => (from, move))
}
