// What a final copy has left to do after a run of changes.

pub type FileSize = Int where it >= 0

// What was seen at a path: a file of this size, or with no size, that the file or folder had gone.
pub data Change { path: Text, size: FileSize? = none }

// A sparse file can be as large as an Int, so a total needs more room.
pub data Work { files: Size = 0, bytes: i128 = 0 } where bytes >= 0

// Whether `path` is `top` itself, or is somewhere below it.
spec fn is_at_or_below(path: [u8], top: [u8]) -> Bool {
  path.starts_with(top) and (path.size == top.size or path[top.size] == '/')
}

// Whether change `at` is the last word on a file that's still there.
spec fn is_final_save(changes: [Change], at: Int) -> Bool {
  0 <= at < changes.size and changes[at].size is not none and every later in at + 1..changes.size {
    not is_at_or_below(changes[at].path.bytes, changes[later].path.bytes)
  }
}

// Returns the position of the last save of each file that's still there after `changes`.
pub fn final_saves(changes: [Change]) -> List<Size> {
  claim every at in 0..changes.size { result.has(at) == is_final_save(changes, at) }
  claim every at in result { at < changes.size }
  claim every i in 1..result.size { result[i] < result[i - 1] }

  // Going backward, a removed folder is met before its files, so nothing has to be taken back.
  var saves = List<Size>(), later_paths = Set<List<u8>>()
  for at, change in reverse changes {
    invariant every later in at..changes.size { later_paths.has(changes[later].path.bytes) }
    invariant every path in later_paths {
      any later in at..changes.size { changes[later].path.bytes == path }
    }

    invariant every i in 0..changes.size { saves.has(i) == (i >= at and is_final_save(changes, i)) }

    if change.size is not none and not has_self_or_parent(later_paths, change.path.bytes) {
      saves.push(at)
    }

    later_paths.add(change.path.bytes)
  }

  saves
}

fn has_self_or_parent(paths: Set<List<u8>>, path: [u8]) -> Bool {
  claim result == any top in paths { is_at_or_below(path, top) }

  for at, byte in path {
    if byte == '/' and paths.has(path[..at]) { return true }
  }

  paths.has(path)
}

// Counts each file that `changes` leave to copy, once, at its last size. They're oldest first.
pub fn work_after(changes: [Change]) -> Work {
  claim result.files == final_saves(changes).size
  claim result.bytes == final_saves(changes).sum(at => changes[at].size else 0)

  saves = final_saves(changes)
  var bytes: i128 = 0
  for at in saves { bytes += changes[at].size else panic("a save has a size") }
  Work { files: saves.size, bytes }
}
