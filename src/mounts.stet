// The file systems that the share lies on. Linux only reports the changes that are made through
// this machine, so a folder that's mounted from another would look quiet however busy it was.
import system

// Any other kind is taken to be remote, since new ones keep coming, and FUSE can hide anything.
const local_kinds: List<Text> = [
  "bcachefs", "btrfs", "ecryptfs", "erofs", "exfat", "ext2", "ext3", "ext4", "f2fs", "fuseblk",
  "hfsplus", "iso9660", "jfs", "nilfs2", "ntfs", "ntfs3", "overlay", "ramfs", "reiserfs", "rootfs",
  "squashfs", "tmpfs", "ubifs", "udf", "vfat", "xfs", "zfs",
]

pub data Mounts {
  is_remote: Bool = false,  // whether the share itself may be on another machine
  inside: List<Mount> = [],
}

// `path` is relative to the share.
pub data Mount { path: Text, is_remote: Bool }

// Reads the table in /proc/self/mounts. `share` is an absolute path with no links in it.
pub fn of_share(mount_table: [u8], share: Str) -> Mounts {
  var mounts = Mounts {}, nearest = 0
  for line in mount_table.split('\n') {
    [_, point, kind, ..] = line.split(' ').list() else continue
    place = system.decode_file_name(unescape(point))
    is_remote = not local_kinds.any(local => local.bytes == kind)
    if with_slash(share).starts_with(with_slash(place)) {
      // The share is on the nearest mount above it, and of two at one place, on the later.
      if place.size >= nearest { (nearest, mounts.is_remote) = (place.size, is_remote) }
    } else if place.strip_prefix(with_slash(share)) is some(path) {
      mounts.inside.retain(earlier => earlier.path != path)
      mounts.inside.push(Mount { path, is_remote })
    }
  }

  mounts
}

pub fn Mounts.remote_folders(self) -> List<Text> {
  @inside.filter(mount => mount.is_remote).map(mount => mount.path)
}

pub fn Mounts.local_folders(self) -> List<Text> {
  @inside.filter(mount => not mount.is_remote).map(mount => mount.path)
}

fn with_slash(folder: Str) -> Text { "{folder.trim_suffix("/")}/" }

// The kernel writes these four bytes in octal.
fn unescape(field: [u8]) -> List<u8> {
  field.replace(`\040`, " ").replace(`\011`, "\t").replace(`\012`, "\n").replace(`\134`, `\`)
}
