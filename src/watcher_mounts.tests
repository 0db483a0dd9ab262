// What the share lies on: its own disk, the mounts inside it, and the path that leads to it.
import file_details
import io
import ./journal { Loss }
import ./leftover { Work }
import ./watcher {
  Problem, batches, entries, mount_local, mount_remote, pause, save, unseen_by_batch, watch_while,
  work_seen,
}

with watcher

test "a share on another machine is refused" {
  mount_remote("/here")
  expect watch_while(() => pause(1s)) fails Problem.share_remote
}

test "the watcher stops if the share's path comes to lead somewhere else" {
  io.rename("share", "first")
  io.make_folders("second/hr")
  file_details.make_symlink("first", "share")
  expect watch_while(() => {
    pause(70s)
    io.remove("share")
    file_details.make_symlink("second", "share")
    save("hr/a", 3)
    pause(5m)
  }) fails Problem.share_gone

  expect batches().size == 1
}

test "a mount is a loss, and if it's remote, its folder is unseen from then on" {
  watch_while(() => {
    pause(1m)
    mount_remote("/here/share/hr/scans")
    pause(1m)
  })

  expect entries().has(:lost(Loss { cause: :remounted }))
  expect unseen_by_batch() == ["", "hr/scans", "hr/scans"]
}

test "a local disk is watched from when it's mounted" {
  watch_while(() => {
    pause(5m)
    Fs.files["share/hr/disk/old"] = [1]  // No event says so.
    mount_local("/here/share/hr/disk")
    pause(2m)
    save("hr/disk/a", 3)
    pause(2m)
  })

  expect entries().count(entry => entry == :lost(Loss { cause: :remounted })) == 1
  expect work_seen() == Work { files: 1, bytes: 3 }
  expect batches().all(batch => batch.unseen.is_empty())
}

test "a disk that's unmounted and put back is a loss, though the table of mounts is the same" {
  io.make_folders("share/hr/disk")
  mount_local("/here/share/hr/disk")
  is_put_back = each(false, true)
  watch_while(() => {
    pause(5m)
    if is_put_back {
      // As with an unmount, this ends the folder's watches.
      io.remove("share/hr/disk")
      io.make_folders("share/hr/disk")
    }

    pause(2m)
  })

  expect entries().has(:lost(Loss { cause: :remounted })) == is_put_back
}

test "a mount at a place that isn't a plain path is still a loss" {
  watch_while(() => {
    mount_local("/here/share//")
    pause(1m)
  })

  expect entries().has(:lost(Loss { cause: :remounted }))
}

test "a snapshot that's mounted in an excluded folder isn't a loss" {
  io.make_folders("share/.snapshots/noon")
  watch_while(excluded: [".snapshots"], () => {
    mount_local("/here/share/.snapshots/noon")
    pause(2m)
  })

  expect entries().all(entry => entry is :watched(_))
}
