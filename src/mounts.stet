// The file systems that the share lies on. Linux only reports the changes that are made through
// this machine, so a folder that's mounted from another would look quiet however busy it was.
import system

const remote_kinds: List<Text> = [
  "nfs", "nfs4", "cifs", "smb3", "9p", "afs", "ceph", "gfs2", "lustre", "ocfs2", "virtiofs",
  "beegfs", "gpfs", "vboxsf", "fuse.ceph-fuse", "fuse.gcsfuse", "fuse.glusterfs", "fuse.juicefs",
  "fuse.rclone", "fuse.s3fs", "fuse.sshfs", "fuse.vmhgfs-fuse",
]

pub data Mounts {
  is_remote: Bool = false,  // whether the share itself is on another machine
  inside: List<Mount> = [],
}

// `path` is relative to the share.
pub data Mount { path: Text, is_remote: Bool }

// Reads the table in /proc/self/mounts. `share` is an absolute path with no links in it.
pub fn of_share(mount_table: [u8], share: Str) -> Mounts {
  var mounts = Mounts {}, nearest = 0
  for line in mount_table.split('\n') {
    [_, point, kind, ..] = line.split(' ').list() else continue
    place = system.decode_file_name(unescape(point))
    is_remote = remote_kinds.any(remote => remote.bytes == kind)
    if with_slash(share).starts_with(with_slash(place)) {
      // The share is on the nearest mount above it, and of two at one place, on the later.
      if place.size >= nearest { (nearest, mounts.is_remote) = (place.size, is_remote) }
    } else if place.strip_prefix(with_slash(share)) is some(path) {
      mounts.inside.push(Mount { path, is_remote })
    }
  }

  mounts
}

pub fn Mounts.remote_folders(self) -> List<Text> {
  @inside.filter(mount => mount.is_remote).map(mount => mount.path)
}

pub fn Mounts.local_folders(self) -> List<Text> {
  @inside.filter(mount => not mount.is_remote).map(mount => mount.path)
}

fn with_slash(folder: Str) -> Text { "{folder.trim_suffix("/")}/" }

// The kernel writes these four bytes in octal.
fn unescape(field: [u8]) -> List<u8> {
  field.replace(`\040`, " ").replace(`\011`, "\t").replace(`\012`, "\n").replace(`\134`, `\`)
}
