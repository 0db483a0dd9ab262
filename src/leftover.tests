fn saved(path: Str, size: FileSize) -> Change { Change { path, size } }
fn removed(path: Str) -> Change { Change { path } }

test "a file saved fifty times counts once, at its last size" {
  changes = List.filled_by(50, i => saved("hr/rota", 1000 - i))
  expect work_after(changes) == Work { files: 1, bytes: 951 }
}

test "a file that has gone isn't copied, unless it comes back" {
  expect work_after([saved("hr/a", 5), removed("hr/a")]) == Work {}
  expect work_after([saved("hr/a", 5), removed("hr/a"), saved("hr/a", 0)]) == Work { files: 1 }
}

test "a removed folder takes its own files with it, and no others" {
  changes = [saved("hr/old/x/a", 1), saved("hr/older", 2), removed("hr/old"), saved("hr/old/b", 4)]
  expect work_after(changes) == Work { files: 2, bytes: 6 }
}

test "the largest files add up exactly" {
  largest = Int.max_value()
  expect work_after([saved("hr/a", largest), saved("hr/b", largest)]).bytes == i128(largest) * 2
}

table Place | path: Str {
  a         | "t/a"
  ab        | "t/ab"
  in_a      | "t/a/b"
  deep_in_a | "t/a/b/c"
}

test "matches replaying the changes on an empty disk" (steps: List<(Place, u8?)>) {
  var disk = Map<Text, Int>(), changes = List<Change>()
  for (place, size) in steps {
    disk.retain((path, _) => path != place.path and not path.starts_with("{place.path}/"))
    if size is some(bytes) { disk[place.path] = bytes }
    changes.push(if size is some(bytes) { saved(place.path, bytes) } else { removed(place.path) })
  }

  expect work_after(changes) == Work { files: disk.size, bytes: disk.values().sum() }
}
