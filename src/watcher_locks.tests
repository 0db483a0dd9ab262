// Folders that the watcher can't watch, because they're locked or too deep.
import file_details
import io
import unix
import ./journal { Batch }
import ./leftover { Change }
import ./teams
import ./watcher {
  batches, entries, in_share, pause, save, start_held, unseen_by_batch, watch_while, work_seen,
}

with watcher

// Does something as a user who may go anywhere. The watcher reads no event meanwhile.
fn as_owner<E>(work: fn() fails E) {
  Fs.ignores_modes = true
  work() catch _ {}  // The disk refuses some steps, such as locking a missing folder.
  Fs.ignores_modes = false
}

test "a folder is unseen for as long as it can't be read" {
  arrives_later = each(false, true)
  first_place: Path = if arrives_later { "elsewhere" } else { "share/hr/private" }
  io.make_folders(first_place)
  file_details.chmod(first_place, 0o300)
  watch_while(() => {
    if arrives_later { io.rename(first_place, "share/hr/private") }
    pause(130s)
    file_details.chmod("share/hr/private", 0o700)
    pause(1m)
    save("hr/private/a", 3)
  })

  expect unseen_by_batch() == ["hr/private", "hr/private", "hr/private", ""]
  expect work_seen().files == 1
}

test "a folder that can be listed but not entered stays unseen" {
  io.make_folders("share/hr/private")
  file_details.chmod("share/hr/private", 0)
  watch_while(() => {
    file_details.chmod("share/hr/private", 0o600)
    pause(2m)
  })

  expect unseen_by_batch() == ["hr/private", "hr/private", "hr/private"]
}

test "a folder that's too deep to watch stays unseen, though it can be read" {
  deep = "hr" + "/{"d".repeat(200)}".repeat(16)
  arrives_later = each(false, true)
  if not arrives_later { io.make_folders(in_share("share", deep)) }
  watch_while(() => {
    io.make_folders(in_share("share", deep))
    pause(2m)
  })

  expect unseen_by_batch() == [deep, deep, deep]
}

test "each team has one unseen path until its locked folders go, and an excluded folder has none" {
  for path in ["hr/x", "hr/y", "finance/x", "lost+found"] {
    io.make_folders(in_share("share", path))
    file_details.chmod(in_share("share", path), 0)
  }

  watch_while(excluded: ["lost+found"], () => {
    io.remove("share/finance/x")
    pause(1m)
  })

  unseen_teams = batches().map(batch => batch.unseen.map(path => copy teams.of(path)).sorted())
  expect unseen_teams.map(names => names.join(" ")) == ["finance hr", "hr"]
}

test "a folder that's locked after it was watched still reports its changes" {
  io.make_folders("share/hr/private")
  watch_while(() => {
    file_details.chmod("share/hr/private", 0)

    // `Watch.after` can't look into a locked folder, so this names its watch, which is the third.
    Watch.emit(3, :written, false, 0, "a")
    pause(2s)
  })

  expect batches()[0].unseen == ["hr/private/a"]
}

test "a folder that was locked while events were lost is found" {
  watch_while(() => {
    Fs.files["share/hr/private/a"] = [1]  // No event says so.
    Fs.denied = ["share/hr/private"]
    Watch.emit(-1, :events_lost, false, 0, [])
    pause(2m)
  })

  expect unseen_by_batch() == ["hr/private", "hr/private", "hr/private"]
}

test "a folder that can't be read is unseen, though it took the place of an empty one" {
  io.make_folders("share/hr/scans")
  io.make_folders("scans")
  file_details.chmod("scans", each(0, 0o300, 0o600))
  var held = start_held()
  as_owner(() => io.rename("scans", "share/hr/scans"))
  held.run_while(() => {
    pause(130s)
    file_details.chmod("share/hr/scans", 0o700)
    pause(1m)
    save("hr/scans/a", 3)
  })

  expect unseen_by_batch() == ["hr/scans", "hr/scans", "hr/scans", ""]
  expect Log.lines.count(line => line.contains("can't watch hr/scans,")) == 1
  expect work_seen().files == 1 and entries().all(entry => entry is :watched(_))
}

test "a locked folder stays unseen if the watch tries it again in vain, and doesn't say so" {
  io.make_folders("share/hr/scans")
  file_details.chmod("share/hr/scans", 0)
  var held = start_held()
  file_details.chmod("share/hr", 0)
  as_owner(() => file_details.chmod("share/hr/scans", 0o700))

  // Linux gives just this event while the empty folder that it replaced is still open somewhere.
  held.note_folder(unix.Change {
    id: 1,
    kind: :metadata_changed,
    is_folder: true,
    name: "hr/scans".bytes,
  })

  file_details.chmod("share/hr", 0o700)
  for _ in 0..2 { held.end_batch() }
  expect unseen_by_batch() == ["hr/scans", "hr/scans"]
}

test "a folder that was made in a locked one stays unseen until the watch tries it again" {
  io.make_folders("share/hr/outer")
  var held = start_held()
  io.make_folders("share/hr/outer/inner")
  for mode in [0, 0o700, 0o700] {
    file_details.chmod("share/hr/outer", mode)
    held.catch_up()
    held.end_batch()
  }

  if each(true, false) {
    file_details.chmod("share/hr/outer/inner", 0o750)
  } else {
    Watch.emit(-1, :events_lost, false, 0, [])
  }

  held.run_while(() => {
    pause(1m)
    save("hr/outer/inner/a", 3)
  })

  expect batches().map(batch => batch.unseen.size) == [1, 1, 1, 1, 0] and work_seen().files == 1
}

table Mode   | bits: Int {
  locked     | 0
  unlistable | 0o300
  list_only  | 0o600
  open       | 0o700
}

table Spot   | path: Str {
  team       | "share/tax"
  ours       | "share/hr/a"
  in_ours    | "share/hr/a/b"
  theirs     | "share/finance/a"
  outside    | "outside"
  in_outside | "outside/b"
}

fn Spot.full_path(self) -> Path { in_share(".", @path) }

type FolderStep =
  | make(Spot, Mode)
  | lock(Spot, Mode)
  | remove(Spot)
  | rename(Spot, Spot)
  | swap(Spot, Spot)
  | rest(Bool)

type FolderSteps = List<FolderStep> where it.size <= 12

fn take_folder_step(step: FolderStep) {
  match step {
    :make(spot, mode) => file_details.make_folder(spot.full_path(), mode.bits)
    :lock(spot, mode) => file_details.chmod(spot.full_path(), mode.bits)
    :remove(spot) => io.remove_tree(spot.full_path())
    :rename(from, to) => io.rename(from.full_path(), to.full_path())
    :swap(one, other) => _ = io.swap(one.full_path(), other.full_path())
    :rest(_) => {}
  }
}

// Starts a watcher and takes the steps. Returns the batch in which `then` is done, afterward.
fn batch_after<E>(steps: [FolderStep], then: fn() fails E) -> Batch {
  var held = start_held()
  for step in steps + [:rest(true)] {
    as_owner(() => take_folder_step(step))
    if step is :rest(ends_batch) {
      held.catch_up()
      if ends_batch { held.end_batch() }
    }
  }

  as_owner(then)
  held.catch_up()
  held.end_batch()
  expect entries().all(entry => entry is :watched(_))
  batches().last() else panic("a batch has just ended")
}

fn Batch.accounts_for(self, saved: Str) -> Bool {
  @changes.has(Change { path: saved, size: 3 })
    or @unseen.any(hidden => teams.of(hidden) == teams.of(saved))
}

test "however folders come and go, a save in any of them is logged or its team is unseen" (
  modes: [Mode; 2],
  steps: FolderSteps,
) {
  for spot in [Spot.team, :ours, :theirs, :outside] { io.make_folders(spot.full_path()) }
  file_details.chmod("share/finance/a", modes[0].bits)
  file_details.chmod("outside", modes[1].bits)
  var saved = List<Text>()
  last = batch_after(steps, () => {
    folders = io.walk("share", _ => true).filter(entry => entry.stat.kind == :folder)
    saved = folders.map(folder => "{folder.name}/new")
    for path in saved { save(path, 3) }
  })

  expect saved.size >= 2
  for path in saved { expect last.accounts_for(path) }
}

// Just the steps that bear on one folder inside another, so that their rare orders come up.
type LockStep = lock_outer(Mode) | lock_inner(Mode) | make_inner | rest(Bool)

type LockSteps = List<LockStep> where it.size <= 8

table in_full(step: LockStep) -> FolderStep {
  :lock_outer(mode) => :lock(:ours, mode)
  :lock_inner(mode) => :lock(:in_ours, mode)
  :make_inner       => :make(:in_ours, :open)
  :rest(ends_batch) => :rest(ends_batch)
}

test "whatever its folders' modes, a file is logged or its team is unseen" (steps: LockSteps) {
  io.make_folders("share/hr/a")
  file_details.chmod("share/hr/a", each(Mode.all).bits)
  last = batch_after((steps + [:make_inner]).map(in_full), () => save("hr/a/b/new", 3))
  expect last.accounts_for("hr/a/b/new") and work_seen().files <= 1
}
