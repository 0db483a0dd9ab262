import system { FakeDisk }

with Fs, Disk, FileInfo, FileControl = FakeDisk.new()

const hour = 499_809  // 09:00 on 7 January 2027
const file = "log/2027-01-07T09Z.jsonl"
const overflow: Entry = :lost(Loss { cause: :overflow })
const damage: Entry = :lost(Loss { cause: :damaged_log })

fn batch_of(path: Str) -> Entry {
  from = hours.start(hour)
  :watched(Batch { from, to: from + 1m, changes: [Change { path, size: 7 }] })
}

test "entries read back in order, whatever their files are called" (path: Text) {
  io.make_folders("log")
  for entry in [batch_of(path), overflow, batch_of("hr/\n\"")] { add("log", hour, entry) }
  expect read("log", hour) == [batch_of(path), overflow, batch_of("hr/\n\"")]
}

test "other files in the folder aren't hours" {
  for name in [file, "log/lock", "log/2027-01-07T99Z.jsonl", "log/2027-01-07t10Z.jsonl"] {
    Fs.files[name] = []
  }

  expect logged_hours("log") == [hour]
}

test "a torn line is a loss, and doesn't spoil the next one" {
  line = json.encode(batch_of("hr/a"))
  Fs.files[file] = copy line.bytes[..each(1..line.size)]
  expect read("log", hour) == [damage]
  add("log", hour, batch_of("hr/b"))
  expect read("log", hour) == [damage, batch_of("hr/b")]
}

test "a size below zero is damage" {
  expect parse(json.encode(batch_of("hr/a")).replace(`"size":7`, `"size":-7`)) == [damage]
}

test "a loss outlasts a power cut" {
  loss: Entry = :lost(Loss { cause: each(Cause.all) })
  io.make_folders("log")
  add("log", hour, batch_of("hr/a"))
  add("log", hour, loss)
  Disk.restart(each(0..10))
  expect read("log", hour).has(loss)
}

test "an hour that can't be read isn't taken for an empty one, since it may hold a loss" {
  io.make_folders("log")
  add("log", hour, overflow)
  Fs.denied = [file]
  expect read("log", hour) fails io.Error { reason: :denied, .. }
}
