// Tells whether a path still leads to the folder that it led to before.
//
// A watch is tied to a folder and not to its path. If a link on the way is repointed, a disk is
// mounted over the share, or one inside it is unmounted and put back, the events just stop coming,
// and the teams would look idle for good.
import io
import unix { Watch }

// Its events are never read. It's only there to be asked for watches.
pub unique type Anchors { watcher: unix.Watcher }

pub fn open(share: Path) -> Anchors {
  match Watch.open() {
    :ok(watcher) => Anchors { watcher }
    :failed(reason) => fail io.error(share, reason)
  }
}

// Linux gives a folder the same number for as long as its watch lasts, and then a new one. Unlike
// an inode's number, that changes even if the same disk comes back.
pub fn Anchors.number_of(self, folder: Path) -> Int? {
  if Watch.add(@watcher, folder) is :ok(number) { number } else { none }
}
