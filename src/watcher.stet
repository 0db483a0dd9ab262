// The loop that reads the kernel's events, measures the files, and adds to the log.
import file_watch
import io
import tasks
import unix
import ./hours
import ./journal { Batch, Cause, Loss }
import ./leftover { Change, FileSize }
import ./recorder { Pending }

// The share's folder was removed, moved or unmounted.
pub data ShareGone {}

type Watcher {
  share: Path,
  log: Path,
  tree: file_watch.TreeWatch,
  from: Moment,  // when the pending batch began
  pending: Pending = Pending {},
  logged_teams: (hours.Hour, List<Text>)? = none,
}

// Watches until the task is canceled.
pub fn run(share: Path, log: Path) {
  tree = file_watch.watch_tree(share, [])
  var watcher = Watcher { share, log, tree, from: Clock.now() }
  Log.line("watching the folders of {watcher.list_teams().size} teams")

  while not tasks.is_canceled() {
    watcher.read_events(recorder.due(watcher.from) - Clock.now())
    now = Clock.now()
    is_due = not (watcher.from <= now < recorder.due(watcher.from))
    if is_due or watcher.pending.is_full() { tasks.uncanceled(forever, () => watcher.end_batch()) }
  }

  tasks.uncanceled(forever, () => {
    // The last batch vouches for the time up to now, so it needs the events that are still queued.
    stop = Clock.monotonic() + 200ms
    while Clock.monotonic() < stop { watcher.read_events(stop - Clock.monotonic()) }
    watcher.end_batch()
  })
}

fn Watcher.read_events(edit self, wait: Duration) {
  began = Clock.now()
  changes = tasks.limit_waits(max(wait, 1ms), () => @tree.next() else []) catch e {
    if e.reason is :closed { fail ShareGone {} }

    // The next call tries again, as it should if the system was only short of watches.
    Log.line("the watch failed: {e}")
    @log_loss(began, :watch_failed)
    _ = tasks.sleep(min(wait, 10s))
    return
  }

  for change in changes {
    if change.kind is :watch_ended { fail ShareGone {} }
    if change.kind is :events_lost { @log_loss(began, :overflow) }
    @pending.note(change)
  }
}

fn Watcher.log_loss(self, began: Moment, cause: Cause) {
  Log.line("events were lost, so this hour is unknown")
  tasks.uncanceled(forever, () => {
    for hour in recorder.hours_of_loss(began, Clock.now()) {
      journal.add(@log, hour, :lost(Loss { cause }))
    }
  })
}

fn Watcher.end_batch(edit self) {
  cut = recorder.cut(@from, Clock.now())
  if cut.next_from != cut.to { Log.line("the watcher was held up, or the clock was set") }

  hour = hours.containing(@from)
  teams = (hour, @list_teams())
  var batch = Batch { from: @from, to: cut.to, changes: @measure() }
  if @logged_teams != teams { batch.teams = teams.1 }
  journal.add(@log, hour, :watched(batch))
  (@from, @pending, @logged_teams) = (cut.next_from, Pending {}, teams)
}

fn Watcher.list_teams(self) -> List<Text> {
  io.list(@share).filter(entry => entry.stat.kind == :folder).map(entry => copy entry.name)
}

// Looks at each pending file as it is now. The removals come first, since whatever is there now was
// put there after them.
fn Watcher.measure(self) -> List<Change> {
  var removals = @pending.removed_folders.map(path => Change { path }), saves = List<Change>()
  for path, touch in @pending.files {
    found = io.stat_no_follow(@share.inside(path) else panic("the kernel gave a plain path"))
    if found is some(file) and file.kind != :folder {
      if touch is :metadata and file.modified.moment() < @from - 2s { continue }
      saves.push(Change { path, size: FileSize(file.size) })
    } else {
      removals.push(Change { path })
    }
  }

  removals + saves
}
