// Which batch a change goes in, when events come in a rush or are read late.
import sim
import unix
import ./leftover { Work }
import ./watcher { batches, pause, save, watch_lagging, watch_while, work_seen }

with watcher

// The paths that the log has for the minute that `moment` is in.
fn logged_in_minute(moment: Moment) -> Set<Text> {
  in_minute = batches().filter(batch => batch.from.round_down(1m) == moment.round_down(1m))
  Set.of(in_minute.flat_map(batch => batch.changes.map(change => change.path)))
}

// Queues an event for each path. The kernel hands those over a buffer at a time, unlike the fake.
fn queue_events(paths: [Text]) {
  for buffer in paths.chunks(500) {
    events = buffer.map(path => unix.Change { id: 1, kind: :removed, name: path.bytes })
    Watch.read.answer_next(:ok(events))
  }
}

test "a watcher that keeps up logs a change in no other minute" {
  began = Clock.now()
  watch_while(() => {
    Watch.after(58s, :removed, "share/hr/a")
    Watch.after(60s, :removed, "share/hr/b")
    pause(2m)
  })

  expect logged_in_minute(began).keys() == ["hr/a"]
  expect logged_in_minute(began + 1m).keys() == ["hr/b"]
}

test "an event that's still on its way when the watcher is stopped is logged" {
  watch_while(() => Watch.after(100ms, :written, "share/hr/old"))
  expect work_seen() == Work { files: 1, bytes: 9 }
}

test "a rush of files ends a batch early, and leaves no gap" {
  watch_while(() => {
    for n in 0..2000 { Watch.after(0s, :removed, "share/hr/{n}") }
    pause(5s)
    save("hr/a", 3)
  })

  [rush, rest] = batches() else panic("there are two batches")
  expect rush.changes.size == 2000 and rush.to == rest.from and rush.to - rush.from < 5s
  expect work_seen() == Work { files: 1, bytes: 3 }
}

test "files changed just before the turn of a minute are all in it, though the watcher lagged" {
  began = Clock.now()
  watch_lagging(() => {
    pause(55s)
    queue_events(List.filled_by(1200, n => "hr/{n}"))
    pause(10s)
  })

  expect logged_in_minute(began).size == 1200
}

type Second = Int where 0 <= it < 85

type Bursts = List<(Second, u8)> where it.size <= 4

test "however it lags, the watcher logs each change in the minute it was made" (bursts: Bursts) {
  sim.set_max_delay(0ms)  // The scripted reads have to come as fast as the kernel's.
  began = Clock.now()
  var made = List<(Text, Moment)>()
  for (second, size) in bursts.sorted() {
    for _ in 0..Int(size) * 3 { made.push(("hr/{made.size}", began + 1s * second)) }
  }

  watch_lagging(() => {
    pause((made.last()?.1 else began) - began + 1s)
    queue_events(made.map(((path, _)) => path))
  })

  for minute in [began, began + 1m] {
    logged = logged_in_minute(minute)
    expect made.all(((path, when)) => logged.has(path) or not (minute <= when < minute + 1m))
  }
}
