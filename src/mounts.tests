fn judge(mount_options: Str, file_system: Str, disk_options: Str = "rw") -> Recording {
  parse(
    "36 35 8:1 / / {mount_options} shared:1 - {file_system} /dev/sda1 {disk_options}\n"
  )[0].recording
}

test "the options and the file system decide how access times are kept" {
  expect judge("rw", "ext4", "rw,errors=remount-ro") == :every_read
  expect judge("rw,nodiratime,relatime", "xfs") == :daily
  expect judge("rw,noatime", "ext4") == :frozen
  expect judge("ro,relatime", "ext4") == :frozen
  expect judge("rw,relatime", "ext4", "ro") == :frozen
  expect judge("rw,relatime", "vfat") == :date_only
  expect judge("rw,relatime", "f2fs", "rw,lazytime") == :lossy
  expect judge("rw", each("nfs4", "cifs", "overlay", "fuse.sshfs")) == :lossy
}

test "a file is judged by the mount that holds it" {
  mounts = parse(
    [
      `1 0 8:1 / / rw,relatime - ext4 /dev/sda1 rw`,
      `2 1 8:2 / /srv/east\040hall rw - ext4 /dev/sda2 rw`,
      `3 2 8:3 / /srv/east\040hall rw,noatime - ext4 /dev/sda3 rw`,
      `4 3 0:9 /a /srv/east\040hall/a\134040.mp4 rw - tmpfs  rw`,
    ].join("\n")
  )
  expect recording_at(mounts, "/srv/east hallway/a.mp4") == :daily
  expect recording_at(mounts, "/srv/east hall/a.mp4") == :frozen
  expect recording_at(mounts, `/srv/east hall/a\040.mp4`) == :every_read
  expect recording_at(mounts[1..], "/a.mp4") == :lossy
}

test "a damaged table is refused" {
  expect parse(
    each("1 0 8:1 / / rw", "1 0 - ext4 a rw", "1 0 8:1 / / rw - ext4")
  ) fails BadMountTable {}
}

test "a mount that's hidden by one above it judges nothing" {
  mounts = parse(
    [
      "1 0 8:1 / / rw,relatime - ext4 /dev/sda1 rw",
      "2 1 8:2 / /srv/media rw - ext4 /dev/sda2 rw",
      "3 1 8:3 / /srv rw,noatime - ext4 /dev/sda3 rw",
    ].join("\n")
  )
  expect recording_at(mounts, "/srv/media/a.mp4") == :frozen
}
