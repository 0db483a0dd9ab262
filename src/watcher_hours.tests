// Which hours the log vouches for, through lost events, a clock that jumps and a disk that fails.
import io
import ./coverage
import ./journal { Cause, Loss }
import ./leftover { Change }
import ./watcher { batches, entries, mount_remote, pause, save, watch_while, work_seen }

with watcher

// How the log has each of hr's hours.
fn statuses() -> List<coverage.Status> {
  journal.logged_hours("log").map(hour => coverage.status(journal.read("log", hour), hour, "hr"))
}

test "batches follow on without a gap, and each hour's first one names the teams" {
  watch_while(() => pause(2h))
  all = batches()
  for i in 1..all.size {
    expect all[i].from == all[i - 1].to
    expect (all[i].teams == ["finance", "hr"]) == (all[i].from == all[i].from.round_down(1h))
  }

  expect all[all.size - 1].to - all[0].from >= 2h
}

test "a team that comes or goes partway through an hour is only seen in its whole hours" {
  watch_while(() => {
    pause(90m)
    io.rename("share/hr", "share/people")
    pause(1h)
    io.rename("share/people", "share/hr")
    pause(2h)
  })

  expect statuses() == [:unwatched, :unwatched, :unwatched, :seen, :unwatched]
}

// Lost events

test "an overflow is logged, and watching goes on" {
  watch_while(() => {
    pause(5m)
    Watch.emit(-1, :events_lost, false, 0, [])
    pause(1s)
    save("hr/a", 3)
  })

  expect entries().has(:lost(Loss { cause: :overflow })) and work_seen().files == 1
}

test "running out of watches is a loss" {
  watch_while(() => {
    Fs.max_watches = 3
    io.make_folders("share/hr/new")
    pause(5m)
  })

  expect entries().has(:lost(Loss { cause: :watch_failed }))
}

test "a loss at the turn of the hour spoils the hour before too, and a later one doesn't" {
  cause = each(Cause.overflow, :watch_failed, :remounted)
  is_at_the_turn = each(true, false)
  watch_while(() => {
    pause(if is_at_the_turn { 2h } else { 2h + 3m })
    match cause {
      :overflow => Watch.emit(-1, :events_lost, false, 0, [])
      :remounted => mount_remote("/here/share/finance/scans")
      else => Watch.read.answer_next(:failed(:busy))
    }

    pause(2h)
  })

  lost: coverage.Status = :missed(:everyones(cause))
  expect statuses()
    == [:unwatched, if is_at_the_turn { lost } else { :seen }, lost, :seen, :unwatched]
}

test "a loss that comes to light after a long wait spoils every hour of the wait" {
  cause = each(Cause.overflow, :watch_failed, :remounted)
  Clock.jump_after(90m + 10s, 2h)
  watch_while(() => {
    pause(90m + 20s)
    match cause {
      :overflow => Watch.emit(-1, :events_lost, false, 0, [])
      :remounted => mount_remote("/here/share/finance/scans")
      else => {
        Fs.max_watches = 1
        io.make_folders("share/hr/new")
      }
    }

    pause(1m)
  })

  lost: coverage.Status = :missed(:everyones(cause))
  if cause is :watch_failed {
    // The long wait ends with the new folder's event, and it's the next one that fails.
    expect statuses() == [:unwatched, :unwatched, lost]
  } else {
    expect statuses() == [:unwatched, lost, lost, lost]
  }
}

// A clock that jumps

test "an hour in which the clock jumps ahead isn't seen, and nor are those that it skips" {
  Clock.jump_after(90m, 2h)
  watch_while(() => pause(3h))
  logged = journal.logged_hours("log")
  expect logged.map(hour => hour - logged[0]) == [0, 1, 3, 4, 5]
  expect statuses() == [:unwatched, :unwatched, :unwatched, :seen, :unwatched]
}

test "if the clock is set back, the batches follow it, and no file is lost" {
  Clock.jump_after(90s, -30m)
  watch_while(() => {
    pause(2m)
    save("hr/a", 3)
    pause(2m)
  })

  [found] = batches().filter(batch => batch.changes.has(Change { path: "hr/a", size: 3 })) else {
    panic("the file is in one batch")
  }

  expect Clock.now() - 3m < found.to < Clock.now()
}

// A disk that fails

// Someone saves a new file every ten minutes. The watcher starts just after an hour begins.
fn watch_four_hours(disk_fails_after: Duration = forever) {
  watch_while(
    () => for i in 0..24 {
      if 10m * i == disk_fails_after { Fs.write_errors_one_in = 1 }
      Fs.files["share/hr/{i}"] = [1]
      Watch.after(0s, :written, "share/hr/{i}")
      pause(10m)
    }
  )
}

fn files_in_seen_hours() -> List<Size> {
  journal.logged_hours("log").filter_map(hour => {
    logged = journal.read("log", hour)
    if coverage.status(logged, hour, "hr") is not :seen { return none }
    changes = logged.flat_map(entry => if entry is :watched(batch) { batch.changes } else { [] })
    leftover.work_after(changes).files
  })
}

test "after a power cut, an hour that counts as seen has all its files" {
  Fs.garbles_torn_writes = true
  watch_four_hours()
  expect files_in_seen_hours() == [6, 6, 6]
  Disk.restart(each(0..10))
  expect files_in_seen_hours().all(files => files == 6)
}

test "the hour in which the disk fails isn't seen" {
  expect watch_four_hours(disk_fails_after: 170m) fails io.Error { .. }
  expect files_in_seen_hours() == [6]
}
