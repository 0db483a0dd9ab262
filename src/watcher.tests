// The helpers for all of the watcher's tests, and the tests of which files it logs. The other
// subjects each have a watcher_*.tests.
import file_details
import unix
import ./leftover { Work }

with watcher

pub fn pause(time: Duration) { _ = tasks.sleep(time) }

// Runs the watcher while people work, and stops it as soon as they've finished.
pub fn watch_while<E>(work: concurrent fn() fails E, excluded: [Text] = []) {
  tasks.cancel_when(
    () => run("share", "log", excluded),
    () => {
      pause(1s)
      work() catch _ { panic("the work failed") }
    },
  )
}

// A watcher that has started, but reads no event until a test has it do so.
pub type Held { watcher: Watcher }

pub fn start_held(excluded: [Text] = []) -> Held {
  Held { watcher: start("share", "log", excluded) }
}

pub fn Held.catch_up(edit self) { @watcher.catch_up() }

pub fn Held.end_batch(edit self) { @watcher.end_batch() }

pub fn Held.note_folder(edit self, change: unix.Change) { @watcher.unwatched.note_folder(change) }

// Lets it run while people work, and stops it as soon as they've finished.
pub fn Held.run_while<E>(edit self, work: concurrent fn() fails E) {
  tasks.cancel_when(() => @watcher.record(), () => work() catch _ { panic("the work failed") })
}

// The watcher reads no event until people have finished, as on a busy machine.
pub fn watch_lagging<E>(work: fn() fails E, excluded: [Text] = []) {
  var held = start_held(excluded)
  work() catch _ { panic("the work failed") }
  held.run_while(() => pause(1s))
}

pub fn in_share(share: Path, path: Str) -> Path { share.inside(path) else panic("a plain path") }

pub fn save(path: Str, size: Size) { io.save(in_share("share", path), List.filled(size, u8(0))) }

pub fn entries() -> List<journal.Entry> {
  journal.logged_hours("log").flat_map(hour => journal.read("log", hour))
}

pub fn batches() -> List<Batch> {
  entries().filter_map(e => if e is :watched(b) { b } else { none })
}

pub fn work_seen() -> Work {
  leftover.work_after(batches().flat_map(batch => batch.changes))
}

pub fn unseen_by_batch() -> List<Text> { batches().map(batch => batch.unseen.join(" ")) }

// Each of these replaces the whole table of mounts.
pub fn mount_remote(place: Str) {
  Fs.files["/proc/self/mounts"] = concat(["pc:/x {place} nfs rw 0 0"])
}

pub fn mount_local(place: Str) {
  Fs.files["/proc/self/mounts"] = concat(["/dev/sdb1 {place} ext4 rw 0 0"])
}

// What counts as a change

test "fifty saves, each by way of a temporary file, leave one file at its last size" {
  watch_while(
    () => for i in 0..50 {
      save("hr/rota", 100 - i)
      pause(7s)
    }
  )
  expect work_seen() == Work { files: 1, bytes: 51 }
}

test "a renamed folder's files count under their new names only" {
  watch_while(() => {
    io.make_folders("share/hr/draft")
    save("hr/draft/a", 5)
    pause(each(0s, 2m))
    io.rename("share/hr/draft", "share/hr/final")
  })

  expect work_seen() == Work { files: 1, bytes: 5 }
}

test "new permissions aren't a change" {
  watch_while(() => Watch.after(0s, :metadata_changed, "share/hr/old"))
  expect work_seen() == Work {}
}

test "a new date is a change, since a copier goes by dates" {
  watch_while(() => {
    now = system.FileTime.of(Clock.now())
    file_details.set_times("share/hr/old", now, now)
  })

  expect work_seen() == Work { files: 1, bytes: 9 }
}

test "a write through a memory map counts when the file is closed, though its date is old" {
  watch_while(() => Watch.after(0s, :closed_after_write, "share/hr/old"))
  expect work_seen() == Work { files: 1, bytes: 9 }
}

test "a link counts as itself, and not as what it leads to" {
  watch_while(() => file_details.make_symlink("old", "share/hr/link"))
  expect work_seen() == Work { files: 1, bytes: 3 }
}

test "a file that can't be measured is unseen, and isn't taken for removed" {
  watch_while(() => {
    save("hr/a", 3)
    Fs.denied = ["share/hr/a"]
  })

  expect batches()[0].unseen == ["hr/a"]
}

test "a file whose folder has given way to a file is gone" {
  watch_while(() => {
    io.make_folders("share/hr/x")
    pause(1s)
    save("hr/x/a", 3)
    pause(1s)
    io.remove_tree("share/hr/x")
    save("hr/x", 4)
  })

  expect work_seen() == Work { files: 1, bytes: 4 } and batches()[0].unseen.is_empty()
}

test "a file whose folder has given way to a link is gone, wherever the link leads" {
  Fs.files["share/finance/a"] = [0; 99]
  target: Path = if each(true, false) { "../finance" } else { "../../elsewhere" }
  file_details.make_symlink("old", "share/hr/x")
  watch_while(() => {
    io.remove("share/hr/x")
    io.make_folders("share/hr/x")
    pause(1s)
    save("hr/x/a", 3)
    pause(1s)
    io.remove_tree("share/hr/x")
    file_details.make_symlink(target, "share/hr/x")
  })

  expect work_seen().files == 1 and batches()[0].unseen.is_empty()
}

test "a file counts at the size it has after a folder is removed and made again in one minute" {
  io.make_folders("share/hr/x")
  watch_while(() => {
    io.remove_tree("share/hr/x")
    io.make_folders("share/hr/x")
    save("hr/x/a", 3)
  })

  expect work_seen() == Work { files: 1, bytes: 3 }
}

// The share as a whole

test "the share is left as it was" {
  before = copy Fs.files
  watch_while(() => {
    Watch.after(0s, :written, "share/hr/old")
    Watch.emit(-1, :events_lost, false, 0, [])
    pause(2m)
  })

  Fs.files.retain((path, _) => path == "log/lock" or not path.starts_with("log/"))
  expect Fs.files == before
}

test "a link at the top of the share isn't a team, and the watcher says so" {
  file_details.make_symlink("hr", "share/people")
  watch_while(() => pause(1s))
  expect batches()[0].teams == ["finance", "hr"] and Log.lines[0].contains("people")
}

test "whatever happens in an excluded folder, and whatever its name, the log shows no sign" {
  raw_name: List<u8> = each(copy "bin".bytes, copy `a\b*`.bytes, [0xe9])
  name = system.decode_file_name(raw_name)
  inner = in_share("share", "{name}/inner")
  io.make_folders(inner)
  watch_while(excluded: [name], () => {
    match each(0..4) {
      0 => save("{name}/inner/a", 3)
      1 => io.remove(inner)
      2 => {
        io.make_folders("locked")
        file_details.chmod("locked", 0o300)
        io.rename("locked", "{inner}/locked")
      }
      else => {
        kind = each("ext4", "nfs")
        Fs.files["/proc/self/mounts"] = concat(["x /here/share/", raw_name, "/inner {kind} rw 0 0"])
      }
    }

    pause(2m)
  })

  expect entries().all(entry => {
    entry is :watched(batch) and batch.changes.is_empty() and batch.unseen.is_empty()
  })
}

test "the watcher stops if the share goes, or if it can't keep its log" {
  expect watch_while(() => {
    io.remove_tree("share")
    pause(5m)
  }) fails Problem.share_gone

  io.make_folders("share/hr")
  Fs.free_bytes = 0
  expect watch_while(() => pause(5m)) fails io.Error { reason: :full, .. }
}

// The log against the disk, after generated work

// Any of these can be a file, a folder or a link.
table Place | path: Str {
  a         | "hr/a"
  ab        | "hr/ab"
  in_a      | "hr/a/b"
  deep_in_a | "hr/a/b/c"
  theirs    | "finance/a"
  in_theirs | "finance/a/b"
}

type Step =
  | write(Place, u8)
  | make_folder(Place)
  | remove(Place)
  | rename(Place, Place)
  | link(Place, to: Place)
  | rest(Bool)

type Steps = List<Step> where it.size <= 14

fn Place.full_path(self) -> Path { in_share("share", @path) }

fn take_step(step: Step) {
  match step {
    :write(place, size) => {
      io.make_folders(in_share("share", place.path.cut_last('/').0))
      save(place.path, size)
    }
    :make_folder(place) => io.make_folders(place.full_path())
    :remove(place) => io.remove_tree(place.full_path())
    :rename(from, to) => io.rename(from.full_path(), to.full_path())
    :link(place, to) => {
      target = "../".repeat(place.path.count("/")) + to.path
      file_details.make_symlink_below(io.Folder.open_to_edit("share"), place.path, target)
    }
    :rest(is_long) => pause(if is_long { 1m } else { 1s })
  }
}

test "whatever people do, the log leaves just the new files on the disk to copy" (steps: Steps) {
  watch_while(
    () => for step in steps {
      take_step(step) catch _ {}  // The disk refuses some, such as writing to a folder.
    }
  )

  var on_disk = List<(Text, Int)>()
  for entry in io.walk("share", _ => true) {
    if entry.stat.kind != :folder and not entry.name.ends_with("/old") {
      on_disk.push((entry.name, entry.stat.size))
    }
  }

  changes = batches().flat_map(batch => batch.changes)
  logged: List<(Text, Int)> = leftover.final_saves(changes).map(at => {
    (changes[at].path, changes[at].size else panic("a save has a size"))
  })

  expect logged.sorted() == on_disk.sorted()
  expect entries().all(entry => entry is :watched(batch) and batch.unseen.is_empty())
}
