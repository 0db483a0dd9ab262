import ./journal { Loss }

fn minutes(from: Int, to: Int, names: [Text] = ["hr", "tax"], unseen: [Text] = []) -> Entry {
  start = hours.start(9)
  :watched(Batch { from: start + 1m * from, to: start + 1m * to, teams: names, unseen })
}

test "an hour is seen if its batches leave no gap" {
  expect status([minutes(0, 20), minutes(20, 60)], 9, "hr") == :seen
  expect status([minutes(0, 30), minutes(10, 20), minutes(20, 60)], 9, "hr") == :seen
}

test "a gap anywhere leaves it unwatched" {
  expect status([], 9, "hr") == :unwatched
  expect status([each(minutes(1, 60), minutes(0, 59))], 9, "hr") == :unwatched
  expect status([minutes(0, 20), minutes(21, 60)], 9, "hr") == :unwatched
  expect status([minutes(0, 60)], 10, "hr") == :unwatched
}

test "a team needs a folder all hour" {
  entries = [minutes(0, 20, ["hr"]), minutes(20, 60)]
  expect status(entries, 9, "hr") == :seen and status(entries, 9, "tax") == :unwatched
}

test "an overflow is everyone's loss, and an unseen folder is only its own team's" {
  expect status([minutes(0, 60), :lost(Loss { cause: :overflow })], 9, "hr")
    == :missed(:everyones(:overflow))

  entries = [minutes(0, 60, unseen: ["tax/private", "hr2"])]
  expect status(entries, 9, "tax") == :missed(:under("tax/private"))
  expect status(entries, 9, "hr") == :seen
  expect status([minutes(0, 60, unseen: [""])], 9, "hr") is :missed(_)
}

test "an hour that never lists the teams isn't seen" {
  start = hours.start(9)
  expect status([:watched(Batch { from: start, to: start + 1h })], 9, "hr") == :unwatched
}
