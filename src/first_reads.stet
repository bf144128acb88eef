// Remembers the reads from before the surveys began, which the first one's access times still show.
import time { Date }
import zone { Zone }
import ./calendar { day_of }
import ./evidence
import ./hours { Hours }
import ./menu { Trail }
import ./roles
import ./survey { FileState, Survey }

pub type FirstReads { days_by_story: Map<Trail, List<Date>> }

pub spec fn FirstReads.has(self, story: Trail, day: Date) -> Bool {
  @days_by_story.get(story) is some(days) and days.has(day)
}

// A new file's access time only says when it was copied in, and isn't after its ctime.
fn was_read_by(file: FileState, limit: Moment) -> Bool {
  file.recording.shows_reads and file.changed < file.accessed <= limit
}

pub fn FirstReads.new(first: Survey, hours: Hours, local: Zone) -> FirstReads {
  claim every story: Trail {
    every day: Date {
      result.has(story, day) == evidence.shows_old_read_on(first, story, day, hours, local)
    }
  }

  var days_by_story = Map<Trail, List<Date>>()
  files = roles.assign(first)
  for done, file in files {
    invariant every story: Trail {
      every day: Date {
        (days_by_story.get(story) is some(days) and days.has(day)) == any seen in files[..done] {
          seen.role == :story(story)
            and seen.state is some(state)
            and was_read_by(state, first.started)
            and hours.is_open_at(state.accessed, local)
            and day_of(state.accessed, local) == day
        }
      }
    }

    :story(trail) = file.role else continue
    state = file.state else continue
    if was_read_by(state, first.started) and hours.is_open_at(state.accessed, local) {
      days_by_story.get_or_insert(trail, []).push(day_of(state.accessed, local))
    }
  }

  FirstReads { days_by_story }
}

pub fn FirstReads.days_opened(self, story: Trail) -> List<Date> {
  claim every day: Date { result.has(day) == @has(story, day) }

  @days_by_story.get(story) else []
}
