// One look at the kiosk's files. A survey holds that day's menu too, so that a later edit of the
// menu can't change what earlier days meant.
import json { Json }
import ./menu { Owner, Trail }
import ./mounts { Recording }

// The same for all of a file's names and links, but only within one survey, since device numbers
// can change at a restart.
pub data FileId { device: Int, inode: Int }

// `changed` is the ctime, which moves when the file is written or its times are set by hand.
pub data FileState {
  id: FileId,
  accessed: Moment,
  changed: Moment,
  recording: Recording,
  is_empty: Bool = false,
}

FileState is Json { omits_defaults = true }

// `state` is none if the file couldn't be examined.
pub data Sighting { path: Text, owner: Owner, state: FileState? }

pub data Survey {
  started: Moment,
  finished: Moment,
  stories: List<Trail>,
  sightings: List<Sighting>,

  // Paths that couldn't be examined, but by which the kiosk may reach any of the other files.
  unidentified: List<Text> = [],
} where sightings.all(file => belongs_to_one_of(file, stories.size)), "a file's story isn't listed"

Survey is Json { is_saved = true }

fn belongs_to_one_of(file: Sighting, stories: Size) -> Bool {
  if file.owner is :story(index) { index < stories } else { true }
}

pub fn Survey.recordings(self) -> List<Recording> {
  Recording.all.filter(recording => @sightings.any(file => file.state?.recording == recording))
}
