// The simulated machine that the watcher's tests run on, each with a fresh one.
import clock { FakeClock, FakeRandom }
import system { Disks, FakeDisk, FakeLog }
import unix { FakeWatch }

fn office() -> FakeDisk {
  var disk = FakeDisk.new()
  for path in ["share/finance/old", "share/hr/old", "log/lock"] { disk.files[path] = [0; 9] }
  disk.files["/proc/self/mounts"] = []
  disk.time = 0  // These files were last changed long ago.
  disk
}

with Fs, Disk, Disks, FileInfo, FileControl = office(),
  Watch = FakeWatch.new(),
  Clock = FakeClock.new(),
  Random = FakeRandom.new(),
  Log = FakeLog.new()
