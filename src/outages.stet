// Remembers when files were away or their disk showed no reads. A file that looks unread may then
// have missed a backup, or hidden it.
import ./survey { Survey }

pub type Outages {
  last_by_path: Map<Text, Moment> = Map(),
  frozen_files: Set<(Text, Int)> = Set(),  // by path and inode

  // When a disk was last found to show reads again. This holds for every path, since the disk may
  // have had files that weren't listed, and device numbers can change.
  last_thaw: Moment? = none,
}

pub fn Outages.new() -> Outages { Outages {} }

pub fn Outages.add(edit self, survey: Survey) {
  for file in survey.sightings {
    if file.state is some(state) and state.recording.shows_reads {
      if not @frozen_files.is_empty() and @frozen_files.swap_remove((file.path, state.id.inode)) {
        @last_thaw = survey.finished
      }
    } else {
      @last_by_path[file.path] = survey.started
      if file.state is some(state) { @frozen_files.add((file.path, state.id.inode)) }
    }
  }
}

pub fn Outages.any_since(self, path: Str, since: Moment) -> Bool {
  (@last_thaw is some(thaw) and thaw > since)
    or (@last_by_path.get(path) is some(outage) and outage > since)
}
