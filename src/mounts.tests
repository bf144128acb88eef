fn judge(mount_options: Str, file_system: Str, disk_options: Str = "rw") -> Recording {
  parse(
    "36 35 8:1 / / {mount_options} shared:1 - {file_system} /dev/sda1 {disk_options}\n"
  )[0].recording
}

test "the options and the file system decide how access times are kept" {
  expect judge("rw", "ext4", "rw,errors=remount-ro") == :every_read
  expect judge("rw,nodiratime,relatime", "xfs") == :daily
  expect judge("rw,noatime", "ext4") == :frozen
  expect judge("ro,relatime", "ext4") == :frozen
  expect judge("rw,relatime", "ext4", "ro") == :frozen
  expect judge("rw,relatime", "vfat") == :date_only
  expect judge("rw,relatime", "f2fs", "rw,lazytime") == :lossy
  expect judge("rw", each("nfs4", "cifs", "overlay", "fuse.sshfs")) == :lossy
}

test "a file is judged by the mount that holds it" {
  mounts = parse(
    [
      `1 0 8:1 / / rw,relatime - ext4 /dev/sda1 rw`,
      `2 1 8:2 / /srv/east\040hall rw - ext4 /dev/sda2 rw`,
      `3 2 8:3 / /srv/east\040hall rw,noatime - ext4 /dev/sda3 rw`,
      `4 3 0:9 /a /srv/east\040hall/a\134040.mp4 rw - tmpfs  rw`,
    ].join("\n")
  )
  expect recording_at(mounts, "/srv/east hallway/a.mp4") == :daily
  expect recording_at(mounts, "/srv/east hall/a.mp4") == :frozen
  expect recording_at(mounts, `/srv/east hall/a\040.mp4`) == :every_read
  expect recording_at(mounts[1..], "/a.mp4") == :lossy
}

test "a damaged table is refused" {
  expect parse(
    each("1 0 8:1 / / rw", "1 0 - ext4 a rw", "1 0 8:1 / / rw - ext4")
  ) fails BadMountTable {}
}

test "a mount that's hidden by one above it judges nothing" {
  mounts = parse(
    [
      "1 0 8:1 / / rw,relatime - ext4 /dev/sda1 rw",
      "2 1 8:2 / /srv/media rw - ext4 /dev/sda2 rw",
      "3 1 8:3 / /srv rw,noatime - ext4 /dev/sda3 rw",
    ].join("\n")
  )
  expect recording_at(mounts, "/srv/media/a.mp4") == :frozen
}

table Point | path: Str         | holds_film: Bool {
  srv       | "/srv"            | true
  media     | "/srv/media"      | true
  film      | "/srv/media/film" | true
  similar   | "/srv/med"        | false
}

table Options | text: Str     | recording: Recording {
  strict      | "rw"          | :every_read
  relative    | "rw,relatime" | :daily
  off         | "rw,noatime"  | :frozen
}

// `rank` orders the table's lines, since a mount that has been moved keeps its old place there.
type Mounting { point: Point, options: Options, rank: u8 }

test "a file is judged by the last disk that was mounted over it" (steps: List<Mounting>) {
  var lines: List<(u8, Text)> = [(100, "1 {each(0, 1)} 8:1 / / rw - nfs4 server rw")]
  var expected = Recording.lossy
  for at, step in steps {
    below =
      steps[..at].find_last_where(other => "{step.point.path}/".starts_with("{other.point.path}/"))
    parent = below.map(position => position + 2) else 1
    line = "{at + 2} {parent} 8:2 / {step.point.path} {step.options.text} - ext4 /dev/sda rw"
    lines.push((step.rank, line))
    if step.point.holds_film { expected = step.options.recording }
  }

  mounts = parse(lines.sorted_by(line => line.0).map(line => line.1).join("\n"))
  expect recording_at(mounts, "/srv/media/film") == expected
}
