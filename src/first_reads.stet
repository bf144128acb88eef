// Remembers the reads from before the surveys began, which the first one's access times still show.
import time { Date }
import zone { Zone }
import ./calendar { day_of }
import ./hours { Hours }
import ./menu { Trail }
import ./roles
import ./survey { FileState, Survey }

pub type FirstReads { days_by_story: Map<Trail, List<Date>> }

// A new file's access time only says when it was copied in, and isn't after its ctime.
fn was_read_by(file: FileState, limit: Moment) -> Bool {
  file.recording.shows_reads and file.changed < file.accessed <= limit
}

pub fn FirstReads.new(first: Survey, hours: Hours, local: Zone) -> FirstReads {
  var days_by_story = Map<Trail, List<Date>>()
  for file in roles.assign(first) {
    :story(trail) = file.role else continue
    state = file.state else continue
    if was_read_by(state, first.started) and hours.is_open_at(state.accessed, local) {
      days_by_story.get_or_insert(trail, []).push(day_of(state.accessed, local))
    }
  }

  FirstReads { days_by_story }
}

pub fn FirstReads.days_opened(self, story: Trail) -> List<Date> {
  @days_by_story.get(story) else []
}
