// Looks at the share's files and folders as they are now. Paths are relative to the share.
import io
import system

// Linux can't watch a folder whose whole path is over 4,095 bytes, and the watch skips it without a
// word. So that's split between the share's own path and the path inside it.
pub const max_share_path = 1000

pub fn is_too_deep(folder: [u8]) -> Bool { folder.size > 3072 }

// If a link has taken the place of a folder on the way, whatever it leads to is another file.
pub fn stat(share: Path, path: Str) -> system.Stat? {
  io.Folder.open_to_read(share).stat(path) catch io.Error { reason: :link, .. } { none }
}

// A file that can't be looked at is logged as unseen when its batch is measured.
pub fn modified(share: Path, path: Str) -> Moment? {
  file = try (stat(share, path) catch _ { none })
  file.modified.moment()
}

// What the watch would find if it tried a folder now.
pub type Access = watchable | unwatchable | gone

pub fn access(share: Path, folder: Str) -> Access {
  _ = io.Folder.open_to_read(share).list_names(folder) catch e {
    return if e.reason is :missing | :not_folder | :link { :gone } else { :unwatchable }
  }

  if is_out_of_reach(share, folder) { :unwatchable } else { :watchable }
}

// A folder that can be listed still can't be watched if it's too deep, or can't be entered. If it
// can't, a look at any name in it is denied.
pub fn is_out_of_reach(share: Path, folder: Str) -> Bool {
  _ = stat(share, "{folder}/any".trim_prefix("/")) catch _ { return true }
  is_too_deep(folder)
}
