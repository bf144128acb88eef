// What the kernel's table of mounts says about how access times are kept. Its format is in
// proc_pid_mountinfo(5).

// `shows_reads` says that an access time which has moved is the time of a read, and `shows_absence`
// that one which hasn't rules reads out. A read within `lag` after a recorded one may go
// unrecorded.
pub table Recording | shows_reads: Bool | shows_absence: Bool | lag: Duration {
  every_read        | true              | true                | 0s
  daily             | true              | true                | 24h
  lossy             | true              | false               | 24h
  date_only         | false             | false               | 24h
  frozen            | false             | false               | 24h
}

// Completes the sentence "Access times are …".
pub table describe(recording: Recording) -> Str {
  :every_read => "updated at every read"
  :daily      => "updated only daily (relatime)"
  :lossy      => "not always kept (lazytime, or a network, overlay or unfamiliar file system)"
  :date_only  => "kept without a time of day (FAT)"
  :frozen     => "frozen (noatime, or a read-only mount)"
}

pub data Mount { id: Int, parent: Int, point: List<u8>, recording: Recording }
pub data BadMountTable {}

BadMountTable is Shown {
  fn text(self) -> LogLine { "the system's table of mounts can't be understood" }
}

// Local file systems that leave access times to the kernel's mount options.
const dependable: List<Text> = ["ext2", "ext3", "ext4", "xfs", "btrfs", "f2fs", "jfs", "tmpfs"]

fn recording_of(file_system: Str, options: [Text]) -> Recording {
  if options.has("noatime") or options.has("ro") { return :frozen }
  if file_system is "vfat" | "msdos" { return :date_only }

  // lazytime holds access times in memory for hours, and kiosks get switched off at the wall.
  if options.has("lazytime") or not dependable.has(file_system) { return :lossy }
  if options.has("relatime") { :daily } else { :every_read }
}

// The backslash comes last, so that the text after one isn't taken for another escape.
fn unescape(field: [u8]) -> List<u8> {
  field.replace(`\040`, " ").replace(`\011`, "\t").replace(`\012`, "\n").replace(`\134`, `\`)
}

fn parse_line(line: [u8]) -> Mount? {
  (mount, some(superblock)) = line.cut_bytes(" - ") else return none
  [id, parent, _, _, point, mount_options, ..] = mount.split(' ').list() else return none
  [file_system, _, disk_options, ..] = superblock.split(' ').list() else return none
  options = concat([mount_options, ",", disk_options]).split(',').map(name => name.utf8_lossy())
  Mount {
    id: try id.to_int(),
    parent: try parent.to_int(),
    point: unescape(point),
    recording: recording_of(file_system.utf8_lossy(), options),
  }
}

pub fn parse(mountinfo: [u8]) -> List<Mount> {
  mountinfo.trim_end().split('\n').map(line => parse_line(line) else fail BadMountTable {})
}

fn Mount.holds(self, path: [u8]) -> Bool {
  rest = path.strip_prefix(@point) else return false
  rest.is_empty() or rest.starts_with("/") or @point.ends_with("/")
}

// `path` is absolute and has no links in it. In a chroot no mount may hold it, and then nothing
// vouches for the access times.
pub fn recording_at(mounts: [Mount], path: [u8]) -> Recording {
  // A lookup enters the first mount on its way, which hides any deeper ones on the same parent.
  var waiting = mounts.filter(mount => mount.holds(path)).sorted_by(mount => mount.point.size)
  ids = waiting.map(mount => mount.id)
  var next = waiting.find_where(mount => mount.parent == mount.id or not ids.has(mount.parent))
  var recording = Recording.lossy
  while next is some(position) {
    entered = waiting.remove(position)
    recording = entered.recording
    next = waiting.find_where(mount => mount.parent == entered.id)
  }

  recording
}
