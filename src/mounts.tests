const mount_table = """
  files:/all /srv/remote nfs4 rw 0 0
  /dev/sda1 / ext4 rw 0 0
  /dev/sdb1 /srv/share/hr xfs rw 0 0
  //pc/scans /srv/share/tax/new\\040scans cifs rw 0 0
  //pc/other /srv/shared cifs rw 0 0
  """

test "the mounts inside a share are found" {
  expect of_share(mount_table, "/srv/share") == Mounts {
    inside: [
      Mount { path: "hr", is_remote: false },
      Mount { path: "tax/new scans", is_remote: true },
    ],
  }
}

test "the kernel's escapes are undone" {
  expect unescape(`a\040b\011c\012d\134040`) == "a b\tc\nd\\040".bytes
}

test "a share is remote if the nearest mount above it is" {
  expect of_share(mount_table, each("/srv/remote", "/srv/remote/teams")).is_remote
  expect not of_share(mount_table, each("/srv/remoter", "/")).is_remote
}

test "of two mounts at one place, the later counts" {
  (local, remote) = ("/dev/sdb1 /srv ext4 rw 0 0", "pc:/x /srv nfs rw 0 0")
  expect of_share("{local}\n{remote}", "/srv/share").is_remote
  expect not of_share("{remote}\n{local}", "/srv/share").is_remote
}

test "a cluster's disk, a bucket and a virtual machine's shared folder are all remote" {
  kind = each("gpfs", "beegfs", "ceph", "fuse.s3fs", "fuse.sshfs", "vboxsf", "virtiofs", "smb3")
  expect of_share("elsewhere /srv {kind} rw 0 0", "/srv/share").is_remote
}

test "a WebDAV drive and a pool of disks aren't taken for local" {
  kind = each("fuse", "fuse.mergerfs")
  expect of_share("elsewhere /srv {kind} rw 0 0", "/srv/share").is_remote
}

test "a kind that nobody has heard of isn't trusted, under the share or inside it" (word: u32) {
  kind = "{each("", "fuse.", "ext4")}{word}fs"
  expect of_share("x /srv {kind} rw 0 0", "/srv/share").is_remote
  expect of_share("x /srv/share/hr {kind} rw 0 0", "/srv/share").remote_folders() == ["hr"]
}

test "the usual disks are trusted, also once they've been mounted on demand" {
  kind = each("ext4", "xfs", "btrfs", "zfs", "tmpfs", "overlay", "fuseblk")
  place = each("/srv", "/srv/share/hr")
  found = of_share("systemd-1 {place} autofs rw 0 0\nx {place} {kind} rw 0 0", "/srv/share")
  expect not found.is_remote and found.remote_folders().is_empty()
}
