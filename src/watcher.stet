// The loop that reads the kernel's events, measures the files, and adds to the log.
import file_watch
import io
import system
import tasks
import ./anchors { Anchors }
import ./hours
import ./inspect
import ./journal { Batch, Cause, Loss }
import ./leftover { Change, FileSize }
import ./mounts { Mounts }
import ./moves { Spotter }
import ./recorder { Pending }
import ./teams
import ./unwatched { Unwatched }

pub table Problem | message: LogLine {
  share_gone      | "the share was removed, moved, replaced or unmounted"
  share_remote    | "the share isn't on a known kind of local disk, so watch it where its disks are"
  share_too_deep  | "the share's path is too long"
}

// What the share lies on. The numbers are the anchors of its top, and of the disks inside it.
data Ground { mounts: Mounts, top: Int?, disks: List<Int?> }

type Watcher {
  share: Path,
  log: Path,
  excluded: List<Text>,
  tree: file_watch.TreeWatch,
  anchors: Anchors,
  ground: Ground,
  from: Moment,  // when the pending batch began
  unwatched: Unwatched,
  pending: Pending = Pending {},
  overdue: Pending = Pending {},  // the part of that which came late, and is the next batch's too
  spotter: Spotter = Spotter.new(),
  logged_teams: (hours.Hour, List<Text>)? = none,
}

// Watches until the task is canceled. `excluded` names folders at the top of the share.
pub fn run(share: Path, log: Path, excluded: [Text] = []) {
  var watcher = start(share, log, excluded)
  watcher.record()
}

// From here on, the kernel queues the events.
fn start(share: Path, log: Path, excluded: [Text]) -> Watcher {
  anchored = anchors.open(share)
  ground = read_ground(share, anchored, excluded)
  tree = file_watch.watch_tree_filtered(share, [], (path, _) => is_excluded(path, excluded))
  from = Clock.now()
  found = unwatched.find(share, excluded)
  watcher = Watcher {
    share,
    log,
    excluded,
    tree,
    anchors: anchored,
    ground,
    from,
    unwatched: found,
  }

  for entry in io.list(share) {
    if entry.stat.kind == :link { Log.line("{entry.name} is a link, so it isn't watched") }
  }

  count = watcher.list_teams().size.with_noun("team's folder", "teams' folders")
  Log.line("watching {system.unquoted_line(count)}")
  watcher
}

fn Watcher.record(edit self) {
  while not tasks.is_canceled() {
    _ = @read_events(recorder.due(@from) - Clock.now())
    now = Clock.now()
    is_due = not (@from <= now < recorder.due(@from))
    if is_due or @pending.is_full() { tasks.uncanceled(forever, () => @end_batch()) }
  }

  tasks.uncanceled(forever, () => {
    // The last batch vouches for the time up to now, so it needs the events that are still queued.
    stop = Clock.monotonic() + 200ms
    while Clock.monotonic() < stop { _ = @read_events(stop - Clock.monotonic()) }
    @end_batch(is_last: true)
  })
}

// The watch's own patterns can't spell a name that isn't UTF-8.
fn is_excluded(path: [u8], excluded: [Text]) -> Bool {
  not path.has('/') and excluded.has(system.decode_file_name(path))
}

fn read_ground(share: Path, anchored: Anchors, excluded: [Text]) -> Ground {
  real_path = io.real_path(share)
  if max(real_path.size, "{share}".size) > inspect.max_share_path { fail Problem.share_too_deep }
  var found = mounts.of_share(io.read("/proc/self/mounts"), real_path)
  if found.is_remote { fail Problem.share_remote }
  found.inside.retain(mount => not excluded.has(teams.of(mount.path)))
  Ground {
    mounts: found,
    top: anchored.number_of(share),
    disks: found.local_folders().map(path => anchored.number_of(try share.inside(path))),
  }
}

// Linux doesn't report a mount, or the changes on it until it's watched.
fn Watcher.check_ground(edit self) {
  ground = read_ground(@share, @anchors, @excluded)
  if ground == @ground { return }
  if ground.top != @ground.top { fail Problem.share_gone }
  @log_loss(@from, :remounted)
  @ground = ground
  @tree.rescan()
}

// Returns how many there were.
fn Watcher.read_events(edit self, wait: Duration) -> Size {
  began = Clock.now()
  changes = tasks.limit_waits(max(wait, 1ms), () => {
    @tree.next_skipping((path, _) => is_excluded(path, @excluded)) else []
  }) catch e {
    if e.reason is :closed { fail Problem.share_gone }

    // The next call tries again, as it should if the system was only short of watches.
    Log.line("the watch failed: {e}")
    @log_loss(began, :watch_failed)
    _ = tasks.sleep(min(wait, 10s))
    return 0
  }

  now = Clock.now()
  is_overdue = now >= recorder.due(@from)
  for change in changes {
    match change.kind {
      :watch_ended => fail Problem.share_gone
      :events_lost => {
        @log_loss(began, :overflow)
        @unwatched.note_loss()
      }
      :unreadable => @unwatched.add(change.name)
      else => {
        if change.is_folder { @unwatched.note_folder(change) }
        @pending.note(change)
        if is_overdue { @overdue.note(change) }
        @spotter.note(change, now, path => inspect.modified(@share, path))
      }
    }
  }

  changes.size
}

// Events carry no time, so those that are queued when a batch is due may be from before the turn of
// the minute or after it. The kernel hands over hundreds at a time until its queue is empty.
fn Watcher.catch_up(edit self) {
  stop = Clock.monotonic() + 5s
  while @read_events(10ms) >= 100 and Clock.monotonic() < stop {}
}

fn Watcher.log_loss(self, began: Moment, cause: Cause) {
  // The loss is in the log for every hour that it may have touched.
  claim before journal.add(_, hour, entry) {
    entry is :lost(_)
      and last recorder.hours_of_loss(since, _) returned touched
      and since == began
      and touched.get(journal.add.calls.size) == hour
  }

  claim if succeeds {
    last recorder.hours_of_loss(_, _) returned touched and journal.add.calls.size == touched.size
  }

  Log.line("events were lost, so this hour is unknown")
  tasks.uncanceled(forever, () => {
    for hour in recorder.hours_of_loss(began, Clock.now()) {
      journal.add(@log, hour, :lost(Loss { cause }))
    }
  })
}

fn Watcher.end_batch(edit self, is_last: Bool = false) {
  @check_ground()
  now = Clock.now()
  if now >= recorder.due(@from) { @catch_up() }
  cut = recorder.cut(@from, now)
  if cut.next_from != cut.to { Log.line("the watcher was held up, or the clock was set") }

  hour = hours.containing(@from)
  listing = (hour, @list_teams())
  unseen = @unwatched.paths() + @ground.mounts.remote_folders()
  moved = @spotter.take_moves(now, is_last)
  var batch = Batch { from: @from, to: cut.to, moves: moved, unseen }
  @measure(edit batch)
  batch.unseen = teams.one_each(batch.unseen)
  if @logged_teams != listing { batch.teams = listing.1 }
  journal.add(@log, hour, :watched(batch))
  (@from, @logged_teams) = (cut.next_from, listing)
  @pending = replace(edit @overdue, Pending {})
  @spotter.forget_old(@from)
  @unwatched.forget_recovered()
}

fn Watcher.list_teams(self) -> List<Text> {
  folders = io.list(@share).filter(entry => entry.stat.kind == :folder)
  folders.map(entry => copy entry.name).filter(name => not @excluded.has(name))
}

// Some disks keep dates to two seconds, so a date that was set during a batch may seem that much
// older than the batch.
const date_precision = 2s

// Looks at each pending file as it is now. The removals come first, since whatever is there now was
// put there after them.
fn Watcher.measure(self, edit batch: Batch) {
  var removals = @pending.removed_folders.map(path => Change { path }), saves = List<Change>()
  for path, touch in @pending.files {
    found = inspect.stat(@share, path) catch _ {
      batch.unseen.push(path)
      continue
    }

    if found is some(file) and file.kind != :folder {
      // A new date is a change, since a copier goes by dates. A new mode or owner isn't.
      if touch is :metadata and file.modified.moment() < @from - date_precision { continue }
      saves.push(Change { path, size: FileSize(file.size) })
    } else {
      removals.push(Change { path })
    }
  }

  batch.changes = removals + saves
}
