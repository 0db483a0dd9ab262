const mount_table = """
  files:/all /srv/remote nfs4 rw 0 0
  /dev/sda1 / ext4 rw 0 0
  /dev/sdb1 /srv/share/hr xfs rw 0 0
  //pc/scans /srv/share/tax/new\\040scans cifs rw 0 0
  //pc/other /srv/shared cifs rw 0 0
  """

test "the mounts inside a share are found" {
  expect of_share(mount_table, "/srv/share") == Mounts {
    inside: [
      Mount { path: "hr", is_remote: false },
      Mount { path: "tax/new scans", is_remote: true },
    ],
  }
}

test "the kernel's escapes are undone" {
  expect unescape(`a\040b\011c\012d\134040`) == "a b\tc\nd\\040".bytes
}

test "a share is remote if the nearest mount above it is" {
  expect of_share(mount_table, each("/srv/remote", "/srv/remote/teams")).is_remote
  expect not of_share(mount_table, each("/srv/remoter", "/")).is_remote
}

test "of two mounts at one place, the later counts" {
  (local, remote) = ("/dev/sdb1 /srv ext4 rw 0 0", "pc:/x /srv nfs rw 0 0")
  expect of_share("{local}\n{remote}", "/srv/share").is_remote
  expect not of_share("{remote}\n{local}", "/srv/share").is_remote
}

test "a cluster's disk, a bucket and a virtual machine's shared folder are all remote" {
  kind = each("gpfs", "beegfs", "ceph", "fuse.s3fs", "fuse.sshfs", "vboxsf", "virtiofs", "smb3")
  expect of_share("elsewhere /srv {kind} rw 0 0", "/srv/share").is_remote
}

test "a WebDAV drive and a pool of disks aren't taken for local" {
  kind = each("fuse", "fuse.mergerfs")
  expect of_share("elsewhere /srv {kind} rw 0 0", "/srv/share").is_remote
}
