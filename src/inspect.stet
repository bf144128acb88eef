// Takes a survey. This is the only module that's given a media file's path.
import file_details
import io
import system
import ./menu { Menu }
import ./mounts { Mount }
import ./survey { FileId, FileState, Sighting, Survey }

// Whether reading `path` would read something in the media folder, under this name or another.
pub fn is_among_media(path: Path, media: Path) -> Bool {
  claim never uses files except [io.is_within, file_details.metadata, io.walk]

  if io.is_within(path, media) { return true }
  file = file_details.metadata(path, follow: true) else return false
  if file.kind != :file or file.links <= 1 { return false }

  // Nothing says where a file's other hard links are, so the folder has to be searched.
  io
    .walk(media, _ => true)
    .any(entry => entry.stat.device == file.device and entry.stat.inode == file.inode)
}

// Links are followed, as the kiosk would follow them.
fn examine(media: Path, name: Str, mounted: [Mount]) -> FileState {
  listed =
    media.inside(system.decode_file_name(name)) else panic("the menu allows only plain paths")

  // A link such as ../media/map.png leaves the folder and comes back. Unless it's followed, a
  // shared file passes for one story's own. package.stet still denies a link that ends outside.
  path = listed.any_links()
  metadata = file_details.metadata(path, follow: true) else fail io.error(path, :missing)
  if metadata.kind == :folder { fail io.error(path, :is_folder) }
  if metadata.kind != :file { fail io.error(path, :not_file) }

  FileState {
    id: FileId { device: metadata.device, inode: metadata.inode },
    accessed: metadata.accessed.moment(),
    changed: metadata.changed.moment(),
    recording: mounts.recording_at(mounted, system.raw_name_bytes(io.real_path(path))),
  }
}

// Any other failure, such as a disk's, stops the survey, so that it can be taken again.
fn is_about_one_file(failure: io.Error) -> Bool {
  failure.reason is :missing | :denied | :is_folder | :not_folder | :not_file | :invalid
}

// Also returns a message for each file that couldn't be examined.
pub fn take_survey(menu: Menu, media: Path, mounted: [Mount]) -> (Survey, List<Text>) {
  // Media files are only looked up. They're never opened or changed.
  claim never uses files except [file_details.metadata, io.real_path]

  started = Clock.now()
  var sightings = List<Sighting>(), problems = List<Text>()
  for entry in menu.entries {
    state: FileState? = examine(media, entry.path, mounted) catch e {
      if not is_about_one_file(e) { fail e }
      problems.push_unique("{entry.path}: {e.reason}")
      none
    }

    sightings.push(Sighting { path: entry.path, owner: entry.owner, state })
  }

  (Survey { started, finished: Clock.now(), stories: menu.stories, sightings }, problems)
}
