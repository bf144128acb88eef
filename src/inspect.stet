// Takes a survey. This is the only module that's given a media file's path.
import file_details
import io
import system
import unix
import ./menu { Entry, Menu }
import ./mounts { Mount }
import ./survey { FileId, FileState, Sighting, Survey }

// A name like /dev/fd/63 can lead to a pipe or a deleted file. That's in no folder, and has no real
// path, which is reported as denied.
fn is_in_folder(path: Path, file: unix.Metadata?, folder: Path) -> Bool {
  io.is_within(path, folder) catch e {
    may_be_nameless = file?.kind == :pipe or file?.links == 0
    if may_be_nameless and e.reason is :denied { false } else { fail e }
  }
}

// Whether `path` can be reached from the media folder, under this name or another. Nothing says
// which links lead to a file, so the folder has to be searched.
pub fn is_among_media(path: Path, media: Path) -> Bool {
  claim never uses files except [io.is_within, file_details.metadata, io.list_names]

  sought = file_details.metadata(path, follow: true)
  has_hard_links = sought is some(file) and file.kind == :file and file.links > 1
  if is_in_folder(path, sought, media) { return true }

  var waiting: List<Path> = [media], listed = Set<FileId>()
  while waiting.pop() is some(place) {
    {
      found = file_details.metadata(place, follow: true) else continue
      if sought is some(file) and id_of(file) == id_of(found) { return true }
      if found.kind != :folder or not listed.add(id_of(found)) { continue }
      if is_in_folder(path, sought, place) { return true }
      for name in io.list_names(place) { waiting.push(path_in(place, name)) }
    } catch e {
      // A part that's closed, like lost+found, matters only if the file is known to have other
      // names. A loop of links is :invalid, and leads to no file.
      if has_hard_links and e.reason is not :missing | :invalid { fail e }
    }
  }

  false
}

// Whether the survey saw the file that `path` leads to, under any name. A restart since then may
// have renumbered its disk, so either of the file's times can stand in for the device.
pub fn was_surveyed(path: Path, survey: Survey) -> Bool {
  claim never uses files except [file_details.metadata]

  file = file_details.metadata(path, follow: true) else return false
  survey.sightings.any(seen => {
    seen.state is some(state)
      and state.id.inode == file.inode
      and (state.id.device == file.device
        or state.changed == file.changed.moment()
        or state.accessed == file.accessed.moment())
  })
}

pub fn is_empty_file(path: Path) -> Bool {
  claim never uses files except [file_details.metadata]

  file_details.metadata(path, follow: true) is some(file) and file.kind == :file and file.size == 0
}

fn id_of(file: unix.Metadata) -> FileId { FileId { device: file.device, inode: file.inode } }

// Links are followed wherever they lead, as the kiosk would follow them.
fn path_in(folder: Path, name: Str) -> Path {
  (folder.inside(name) else panic("menus and listings have only plain paths")).any_links()
}

type EmptyDecoy {}

fn examine(media: Path, entry: Entry, mounted: [Mount]) -> FileState {
  path = path_in(media, system.decode_file_name(entry.path))
  metadata = file_details.metadata(path, follow: true) else fail io.error(path, :missing)
  if metadata.kind == :folder { fail io.error(path, :is_folder) }
  if metadata.kind != :file { fail io.error(path, :not_file) }
  if entry.owner == :decoy and metadata.size == 0 { fail EmptyDecoy {} }

  FileState {
    id: id_of(metadata),
    accessed: metadata.accessed.moment(),
    changed: metadata.changed.moment(),
    recording: mounts.recording_at(mounted, system.raw_name_bytes(io.real_path(path))),
    is_empty: metadata.size == 0,
  }
}

// Any other failure, such as a disk's, stops the survey, so that it can be taken again.
fn is_about_one_file(failure: io.Error) -> Bool {
  failure.reason is :missing | :denied | :is_folder | :not_folder | :not_file | :invalid
}

// Also returns a message for each file that couldn't be examined.
pub fn take_survey(menu: Menu, media: Path, mounted: [Mount]) -> (Survey, List<Text>) {
  // Media files are only looked up. They're never opened or changed.
  claim never uses files except [file_details.metadata, io.real_path]

  started = Clock.now()
  var sightings = List<Sighting>(), problems = Set<Text>(), unidentified = Set<Text>()
  for entry in menu.entries {
    state: FileState? = examine(media, entry, mounted) catch failure {
      match failure {
        // It gets no sighting, since even one with no state would make its path a shared one.
        EmptyDecoy(_) => {
          problems.add("{entry.path}: it's an empty decoy, which a backup may skip")
          continue
        }
        io.Error(e) => {
          if not is_about_one_file(e) { fail e }
          problems.add("{entry.path}: {e.reason}")
          if e.reason is :denied | :is_folder { unidentified.add(entry.path) }
          none
        }
      }
    }

    sightings.push(Sighting { path: entry.path, owner: entry.owner, state })
  }

  survey = Survey {
    started,
    finished: Clock.now(),
    stories: menu.stories,
    sightings,
    unidentified: unidentified.keys(),
  }

  (survey, problems.keys())
}
