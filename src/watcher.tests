import file_details
import sim
import unix
import ./coverage
import ./leftover { Work }

with watcher

pub fn pause(time: Duration) { _ = tasks.sleep(time) }

// Runs the watcher while people work, and stops it as soon as they've finished.
pub fn watch_while<E>(work: concurrent fn() fails E, excluded: [Text] = []) {
  tasks.cancel_when(
    () => run("share", "log", excluded),
    () => {
      pause(1s)
      work() catch _ { panic("the work failed") }
    },
  )
}

// A watcher that has started, but reads no event until a test has it do so.
pub type Held { watcher: Watcher }

pub fn start_held(excluded: [Text] = []) -> Held {
  Held { watcher: start("share", "log", excluded) }
}

pub fn Held.catch_up(edit self) { @watcher.catch_up() }

pub fn Held.end_batch(edit self) { @watcher.end_batch() }

pub fn Held.note_folder(edit self, change: unix.Change) { @watcher.unwatched.note_folder(change) }

// Lets it run while people work, and stops it as soon as they've finished.
pub fn Held.run_while<E>(edit self, work: concurrent fn() fails E) {
  tasks.cancel_when(() => @watcher.record(), () => work() catch _ { panic("the work failed") })
}

// The watcher reads no event until people have finished, as on a busy machine.
pub fn watch_lagging<E>(work: fn() fails E, excluded: [Text] = []) {
  var held = start_held(excluded)
  work() catch _ { panic("the work failed") }
  held.run_while(() => pause(1s))
}

pub fn in_share(share: Path, path: Str) -> Path { share.inside(path) else panic("a plain path") }

pub fn save(path: Str, size: Size) { io.save(in_share("share", path), List.filled(size, u8(0))) }

pub fn entries() -> List<journal.Entry> {
  journal.logged_hours("log").flat_map(hour => journal.read("log", hour))
}

pub fn batches() -> List<Batch> {
  entries().filter_map(e => if e is :watched(b) { b } else { none })
}

pub fn work_seen() -> Work {
  leftover.work_after(batches().flat_map(batch => batch.changes))
}

pub fn unseen_by_batch() -> List<Text> { batches().map(batch => batch.unseen.join(" ")) }

test "fifty saves, each by way of a temporary file, leave one file at its last size" {
  watch_while(
    () => for i in 0..50 {
      save("hr/rota", 100 - i)
      pause(7s)
    }
  )
  expect work_seen() == Work { files: 1, bytes: 51 }
}

test "a renamed folder's files count under their new names only" {
  watch_while(() => {
    io.make_folders("share/hr/draft")
    save("hr/draft/a", 5)
    pause(each(0s, 2m))
    io.rename("share/hr/draft", "share/hr/final")
  })

  expect work_seen() == Work { files: 1, bytes: 5 }
}

test "new permissions aren't a change" {
  watch_while(() => Watch.after(0s, :metadata_changed, "share/hr/old"))
  expect work_seen() == Work {}
}

test "a new date is a change, since a copier goes by dates" {
  watch_while(() => {
    now = system.FileTime.of(Clock.now())
    file_details.set_times("share/hr/old", now, now)
  })

  expect work_seen() == Work { files: 1, bytes: 9 }
}

test "a write through a memory map counts when the file is closed, though its date is old" {
  watch_while(() => Watch.after(0s, :closed_after_write, "share/hr/old"))
  expect work_seen() == Work { files: 1, bytes: 9 }
}

test "batches follow on without a gap, and each hour's first one names the teams" {
  watch_while(() => pause(2h))
  all = batches()
  for i in 1..all.size {
    expect all[i].from == all[i - 1].to
    expect (all[i].teams == ["finance", "hr"]) == (all[i].from == all[i].from.round_down(1h))
  }

  expect all[all.size - 1].to - all[0].from >= 2h
}

test "an overflow is logged, and watching goes on" {
  watch_while(() => {
    pause(5m)
    Watch.emit(-1, :events_lost, false, 0, [])
    pause(1s)
    save("hr/a", 3)
  })

  expect entries().has(:lost(Loss { cause: :overflow })) and work_seen().files == 1
}

test "running out of watches is a loss" {
  watch_while(() => {
    Fs.max_watches = 3
    io.make_folders("share/hr/new")
    pause(5m)
  })

  expect entries().has(:lost(Loss { cause: :watch_failed }))
}

test "the watcher stops if the share goes, or if it can't keep its log" {
  expect watch_while(() => {
    io.remove_tree("share")
    pause(5m)
  }) fails Problem.share_gone

  io.make_folders("share/hr")
  Fs.free_bytes = 0
  expect watch_while(() => pause(5m)) fails io.Error { reason: :full, .. }
}

test "a file that can't be measured is unseen, and isn't taken for removed" {
  watch_while(() => {
    save("hr/a", 3)
    Fs.denied = ["share/hr/a"]
  })

  expect batches()[0].unseen == ["hr/a"]
}

test "a file whose folder has given way to a file is gone" {
  watch_while(() => {
    io.make_folders("share/hr/x")
    pause(1s)
    save("hr/x/a", 3)
    pause(1s)
    io.remove_tree("share/hr/x")
    save("hr/x", 4)
  })

  expect work_seen() == Work { files: 1, bytes: 4 } and batches()[0].unseen.is_empty()
}

test "a file whose folder has given way to a link is gone, wherever the link leads" {
  Fs.files["share/finance/a"] = [0; 99]
  target: Path = if each(true, false) { "../finance" } else { "../../elsewhere" }
  file_details.make_symlink("old", "share/hr/x")
  watch_while(() => {
    io.remove("share/hr/x")
    io.make_folders("share/hr/x")
    pause(1s)
    save("hr/x/a", 3)
    pause(1s)
    io.remove_tree("share/hr/x")
    file_details.make_symlink(target, "share/hr/x")
  })

  expect work_seen().files == 1 and batches()[0].unseen.is_empty()
}

fn mount_remote(place: Str) {
  Fs.files["/proc/self/mounts"] = concat(["pc:/x {place} nfs rw 0 0"])
}

test "a share on another machine is refused" {
  mount_remote("/here")
  expect watch_while(() => pause(1s)) fails Problem.share_remote
}

test "a mount is a loss, and if it's remote, its folder is unseen from then on" {
  watch_while(() => {
    pause(1m)
    mount_remote("/here/share/hr/scans")
    pause(1m)
  })

  expect entries().has(:lost(Loss { cause: :remounted }))
  expect unseen_by_batch() == ["", "hr/scans", "hr/scans"]
}

fn mount_local(place: Str) {
  Fs.files["/proc/self/mounts"] = concat(["/dev/sdb1 {place} ext4 rw 0 0"])
}

test "a local disk is watched from when it's mounted" {
  watch_while(() => {
    pause(5m)
    Fs.files["share/hr/disk/old"] = [1]  // No event says so.
    mount_local("/here/share/hr/disk")
    pause(2m)
    save("hr/disk/a", 3)
    pause(2m)
  })

  expect entries().count(entry => entry == :lost(Loss { cause: :remounted })) == 1
  expect work_seen() == Work { files: 1, bytes: 3 }
  expect batches().all(batch => batch.unseen.is_empty())
}

test "a snapshot that's mounted in an excluded folder isn't a loss" {
  io.make_folders("share/.snapshots/noon")
  watch_while(excluded: [".snapshots"], () => {
    mount_local("/here/share/.snapshots/noon")
    pause(2m)
  })

  expect entries().all(entry => entry is :watched(_))
}

test "whatever happens in an excluded folder, and whatever its name, the log shows no sign" {
  raw_name: List<u8> = each(copy "bin".bytes, copy `a\b*`.bytes, [0xe9])
  name = system.decode_file_name(raw_name)
  inner = in_share("share", "{name}/inner")
  io.make_folders(inner)
  watch_while(excluded: [name], () => {
    match each(0..4) {
      0 => save("{name}/inner/a", 3)
      1 => io.remove(inner)
      2 => {
        io.make_folders("locked")
        file_details.chmod("locked", 0o300)
        io.rename("locked", "{inner}/locked")
      }
      else => {
        kind = each("ext4", "nfs")
        Fs.files["/proc/self/mounts"] = concat(["x /here/share/", raw_name, "/inner {kind} rw 0 0"])
      }
    }

    pause(2m)
  })

  expect entries().all(entry => {
    entry is :watched(batch) and batch.changes.is_empty() and batch.unseen.is_empty()
  })
}

test "a disk that's unmounted and put back is a loss, though the table of mounts is the same" {
  io.make_folders("share/hr/disk")
  mount_local("/here/share/hr/disk")
  is_put_back = each(false, true)
  watch_while(() => {
    pause(5m)
    if is_put_back {
      // As with an unmount, this ends the folder's watches.
      io.remove("share/hr/disk")
      io.make_folders("share/hr/disk")
    }

    pause(2m)
  })

  expect entries().has(:lost(Loss { cause: :remounted })) == is_put_back
}

test "a mount at a place that isn't a plain path is still a loss" {
  watch_while(() => {
    mount_local("/here/share//")
    pause(1m)
  })

  expect entries().has(:lost(Loss { cause: :remounted }))
}

test "the watcher stops if the share's path comes to lead somewhere else" {
  io.rename("share", "first")
  io.make_folders("second/hr")
  file_details.make_symlink("first", "share")
  expect watch_while(() => {
    pause(70s)
    io.remove("share")
    file_details.make_symlink("second", "share")
    save("hr/a", 3)
    pause(5m)
  }) fails Problem.share_gone

  expect batches().size == 1
}

test "a link at the top of the share isn't a team, and the watcher says so" {
  file_details.make_symlink("hr", "share/people")
  watch_while(() => pause(1s))
  expect batches()[0].teams == ["finance", "hr"] and Log.lines[0].contains("people")
}

// Someone saves a new file every ten minutes. The watcher starts just after an hour begins.
fn watch_four_hours(disk_fails_after: Duration = forever) {
  watch_while(
    () => for i in 0..24 {
      if 10m * i == disk_fails_after { Fs.write_errors_one_in = 1 }
      Fs.files["share/hr/{i}"] = [1]
      Watch.after(0s, :written, "share/hr/{i}")
      pause(10m)
    }
  )
}

fn files_in_seen_hours() -> List<Size> {
  journal.logged_hours("log").filter_map(hour => {
    logged = journal.read("log", hour)
    if coverage.status(logged, hour, "hr") is not :seen { return none }
    changes = logged.flat_map(entry => if entry is :watched(batch) { batch.changes } else { [] })
    leftover.work_after(changes).files
  })
}

test "after a power cut, an hour that counts as seen has all its files" {
  Fs.garbles_torn_writes = true
  watch_four_hours()
  expect files_in_seen_hours() == [6, 6, 6]
  Disk.restart(each(0..10))
  expect files_in_seen_hours().all(files => files == 6)
}

test "the hour in which the disk fails isn't seen" {
  expect watch_four_hours(disk_fails_after: 170m) fails io.Error { .. }
  expect files_in_seen_hours() == [6]
}

test "the share is left as it was" {
  before = copy Fs.files
  watch_while(() => {
    Watch.after(0s, :written, "share/hr/old")
    Watch.emit(-1, :events_lost, false, 0, [])
    pause(2m)
  })

  Fs.files.retain((path, _) => path == "log/lock" or not path.starts_with("log/"))
  expect Fs.files == before
}

// How the log has each of hr's hours.
fn statuses() -> List<coverage.Status> {
  journal.logged_hours("log").map(hour => coverage.status(journal.read("log", hour), hour, "hr"))
}

test "a loss at the turn of the hour spoils the hour before too, and a later one doesn't" {
  cause = each(Cause.overflow, :watch_failed, :remounted)
  is_at_the_turn = each(true, false)
  watch_while(() => {
    pause(if is_at_the_turn { 2h } else { 2h + 3m })
    match cause {
      :overflow => Watch.emit(-1, :events_lost, false, 0, [])
      :remounted => mount_remote("/here/share/finance/scans")
      else => Watch.read.answer_next(:failed(:busy))
    }

    pause(2h)
  })

  lost: coverage.Status = :missed(:everyones(cause))
  expect statuses()
    == [:unwatched, if is_at_the_turn { lost } else { :seen }, lost, :seen, :unwatched]
}

test "an hour in which the clock jumps ahead isn't seen, and nor are those that it skips" {
  Clock.jump_after(90m, 2h)
  watch_while(() => pause(3h))
  logged = journal.logged_hours("log")
  expect logged.map(hour => hour - logged[0]) == [0, 1, 3, 4, 5]
  expect statuses() == [:unwatched, :unwatched, :unwatched, :seen, :unwatched]
}

test "a loss that comes to light after a long wait spoils every hour of the wait" {
  cause = each(Cause.overflow, :watch_failed, :remounted)
  Clock.jump_after(90m + 10s, 2h)
  watch_while(() => {
    pause(90m + 20s)
    match cause {
      :overflow => Watch.emit(-1, :events_lost, false, 0, [])
      :remounted => mount_remote("/here/share/finance/scans")
      else => {
        Fs.max_watches = 1
        io.make_folders("share/hr/new")
      }
    }

    pause(1m)
  })

  lost: coverage.Status = :missed(:everyones(cause))
  if cause is :watch_failed {
    // The long wait ends with the new folder's event, and it's the next one that fails.
    expect statuses() == [:unwatched, :unwatched, lost]
  } else {
    expect statuses() == [:unwatched, lost, lost, lost]
  }
}

test "if the clock is set back, the batches follow it, and no file is lost" {
  Clock.jump_after(90s, -30m)
  watch_while(() => {
    pause(2m)
    save("hr/a", 3)
    pause(2m)
  })

  [found] = batches().filter(batch => batch.changes.has(Change { path: "hr/a", size: 3 })) else {
    panic("the file is in one batch")
  }

  expect Clock.now() - 3m < found.to < Clock.now()
}

test "a team that comes or goes partway through an hour is only seen in its whole hours" {
  watch_while(() => {
    pause(90m)
    io.rename("share/hr", "share/people")
    pause(1h)
    io.rename("share/people", "share/hr")
    pause(2h)
  })

  expect statuses() == [:unwatched, :unwatched, :unwatched, :seen, :unwatched]
}

test "an event that's still on its way when the watcher is stopped is logged" {
  watch_while(() => Watch.after(100ms, :written, "share/hr/old"))
  expect work_seen() == Work { files: 1, bytes: 9 }
}

test "a link counts as itself, and not as what it leads to" {
  watch_while(() => file_details.make_symlink("old", "share/hr/link"))
  expect work_seen() == Work { files: 1, bytes: 3 }
}

// Any of these can be a file, a folder or a link.
table Place | path: Str {
  a         | "hr/a"
  ab        | "hr/ab"
  in_a      | "hr/a/b"
  deep_in_a | "hr/a/b/c"
  theirs    | "finance/a"
  in_theirs | "finance/a/b"
}

type Step =
  | write(Place, u8)
  | make_folder(Place)
  | remove(Place)
  | rename(Place, Place)
  | link(Place, to: Place)
  | rest(Bool)

type Steps = List<Step> where it.size <= 14

fn Place.full_path(self) -> Path { in_share("share", @path) }

fn take_step(step: Step) {
  match step {
    :write(place, size) => {
      io.make_folders(in_share("share", place.path.cut_last('/').0))
      save(place.path, size)
    }
    :make_folder(place) => io.make_folders(place.full_path())
    :remove(place) => io.remove_tree(place.full_path())
    :rename(from, to) => io.rename(from.full_path(), to.full_path())
    :link(place, to) => {
      target = "../".repeat(place.path.count("/")) + to.path
      file_details.make_symlink_below(io.Folder.open_to_edit("share"), place.path, target)
    }
    :rest(is_long) => pause(if is_long { 1m } else { 1s })
  }
}

test "whatever people do, the log leaves just the new files on the disk to copy" (steps: Steps) {
  watch_while(
    () => for step in steps {
      take_step(step) catch _ {}  // The disk refuses some, such as writing to a folder.
    }
  )

  var on_disk = List<(Text, Int)>()
  for entry in io.walk("share", _ => true) {
    if entry.stat.kind != :folder and not entry.name.ends_with("/old") {
      on_disk.push((entry.name, entry.stat.size))
    }
  }

  changes = batches().flat_map(batch => batch.changes)
  logged: List<(Text, Int)> = leftover.final_saves(changes).map(at => {
    (changes[at].path, changes[at].size else panic("a save has a size"))
  })

  expect logged.sorted() == on_disk.sorted()
  expect entries().all(entry => entry is :watched(batch) and batch.unseen.is_empty())
}

test "a file counts at the size it has after a folder is removed and made again in one minute" {
  io.make_folders("share/hr/x")
  watch_while(() => {
    io.remove_tree("share/hr/x")
    io.make_folders("share/hr/x")
    save("hr/x/a", 3)
  })

  expect work_seen() == Work { files: 1, bytes: 3 }
}

test "a rush of files ends a batch early, and leaves no gap" {
  watch_while(() => {
    for n in 0..2000 { Watch.after(0s, :removed, "share/hr/{n}") }
    pause(5s)
    save("hr/a", 3)
  })

  [rush, rest] = batches() else panic("there are two batches")
  expect rush.changes.size == 2000 and rush.to == rest.from and rush.to - rush.from < 5s
  expect work_seen() == Work { files: 1, bytes: 3 }
}

// The paths that the log has for the minute that `moment` is in.
fn logged_in_minute(moment: Moment) -> Set<Text> {
  in_minute = batches().filter(batch => batch.from.round_down(1m) == moment.round_down(1m))
  Set.of(in_minute.flat_map(batch => batch.changes.map(change => change.path)))
}

// Queues an event for each path. The kernel hands those over a buffer at a time, unlike the fake.
fn queue_events(paths: [Text]) {
  for buffer in paths.chunks(500) {
    events = buffer.map(path => unix.Change { id: 1, kind: :removed, name: path.bytes })
    Watch.read.answer_next(:ok(events))
  }
}

test "files changed just before the turn of a minute are all in it, though the watcher lagged" {
  began = Clock.now()
  watch_lagging(() => {
    pause(55s)
    queue_events(List.filled_by(1200, n => "hr/{n}"))
    pause(10s)
  })

  expect logged_in_minute(began).size == 1200
}

type Second = Int where 0 <= it < 85

type Bursts = List<(Second, u8)> where it.size <= 4

test "however it lags, the watcher logs each change in the minute it was made" (bursts: Bursts) {
  sim.set_max_delay(0ms)  // The scripted reads have to come as fast as the kernel's.
  began = Clock.now()
  var made = List<(Text, Moment)>()
  for (second, size) in bursts.sorted() {
    for _ in 0..Int(size) * 3 { made.push(("hr/{made.size}", began + 1s * second)) }
  }

  watch_lagging(() => {
    pause((made.last()?.1 else began) - began + 1s)
    queue_events(made.map(((path, _)) => path))
  })

  for minute in [began, began + 1m] {
    logged = logged_in_minute(minute)
    expect made.all(((path, when)) => logged.has(path) or not (minute <= when < minute + 1m))
  }
}

test "a watcher that keeps up logs a change in no other minute" {
  began = Clock.now()
  watch_while(() => {
    Watch.after(58s, :removed, "share/hr/a")
    Watch.after(60s, :removed, "share/hr/b")
    pause(2m)
  })

  expect logged_in_minute(began).keys() == ["hr/a"]
  expect logged_in_minute(began + 1m).keys() == ["hr/b"]
}
