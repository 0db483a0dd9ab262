// The folders that the watch can't see into, whose teams' hours are unknown.
//
// The watch tries a folder again at an event on the folder itself, and after a loss. One that
// becomes watchable in any other way, as when a folder above it is unlocked, still isn't watched.
import file_trees
import system
import tasks
import unix
import ./inspect

// What the watch has done since a folder was last found to be unwatchable.
type Attempt = not_retried | retried

pub type Unwatched { share: Path, excluded: List<Text>, folders: Map<Text, Attempt> = Map() }

// The watch says when an unreadable folder arrives, but not that one was there all along.
pub fn find(share: Path, excluded: [Text]) -> Unwatched {
  var found = Unwatched { share, excluded }
  found.search()
  found
}

pub fn Unwatched.paths(self) -> List<Text> { @folders.keys() }

fn Unwatched.search(edit self) {
  file_trees.walk("{@share}/.", entry => {
    path = system.decode_file_name(entry.relative_path)
    if @excluded.has(path) { return :skip }
    is_shut = entry.event is :found(:folder) and inspect.is_out_of_reach(@share, path)
    if is_shut or entry.event is :failed(_) {
      @add(entry.relative_path)
      return :skip
    }

    :enter
  })
}

pub fn Unwatched.add(edit self, name: [u8]) {
  folder = system.decode_file_name(name)
  if not @folders.has(folder) {
    Log.line("can't watch {folder}, so its team's hours are unknown")
  }

  @folders[folder] = :not_retried
}

// The watch has tried every folder again, and doesn't say which of them failed.
pub fn Unwatched.note_loss(edit self) {
  for _, edit attempt in @folders { attempt = :retried }
  @search()
}

// If a try fails at a path that had a watch already, as when a folder takes the place of an empty
// one, the watch doesn't say so. So this looks for itself.
pub fn Unwatched.note_folder(edit self, change: unix.Change) {
  if inspect.is_too_deep(change.name) { @add(change.name) }
  folder = system.decode_file_name(change.name)
  if change.kind is not :created | :moved_here and not @folders.has(folder) { return }
  if tasks.uncanceled(forever, () => inspect.access(@share, folder)) is :unwatchable {
    @add(change.name)
  } else if edit @folders.get(folder) is some(attempt) {
    attempt = :retried
  }
}

// Call this once a batch has been logged, since it has to name a folder that was only unwatched for
// a part of it.
pub fn Unwatched.forget_recovered(edit self) {
  @folders.retain((folder, attempt) => match inspect.access(@share, folder) {
    :unwatchable => true
    :watchable => attempt is :not_retried
    :gone => false
  })
}
