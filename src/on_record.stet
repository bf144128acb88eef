// Remembers the reads that a survey shows by itself, with no other to compare it with.
import time { Date }
import zone { Zone }
import ./calendar { day_of }
import ./evidence
import ./hours { Hours }
import ./menu { Trail }
import ./roles { Role }
import ./survey { FileState, Survey }

// A read turns up again in each survey until the file's next one, so its day is worked out later.
pub type ReadsOnRecord { by_role: Map<Role, Set<Moment>> = Map() }

pub fn ReadsOnRecord.new() -> ReadsOnRecord { ReadsOnRecord {} }

pub spec fn ReadsOnRecord.has(self, role: Role, at: Moment) -> Bool {
  @by_role.get(role) is some(times) and times.has(at)
}

pub spec fn ReadsOnRecord.has_any(self, at: Moment) -> Bool {
  any role: Role { @has(role, at) }
}

pub spec fn ReadsOnRecord.has_while_open(
  self,
  story: Trail,
  day: Date,
  hours: Hours,
  local: Zone,
) -> Bool {
  any at: Moment {
    @has(:story(story), at) and day_of(at, local) == day and hours.is_open_at(at, local)
  }
}

// Whether each story has just the reads of its own files that these surveys hold.
pub spec fn ReadsOnRecord.matches(self, surveys: [Survey]) -> Bool {
  every story: Trail {
    every at: Moment {
      @has(:story(story), at)
        == any survey in surveys { evidence.holds_own_read(survey, story, at) }
    }
  }
}

// A new file's access time only says when it was copied in, and isn't after its ctime.
fn was_read_by(file: FileState, limit: Moment) -> Bool {
  file.recording.shows_reads and file.changed < file.accessed <= limit
}

pub fn ReadsOnRecord.add(edit self, survey: Survey) {
  claim every story: Trail {
    every at: Moment {
      @has(:story(story), at)
        == ((old self).has(:story(story), at) or evidence.holds_own_read(survey, story, at))
    }
  }

  claim every at: Moment {
    if (old self).has_any(at) or evidence.holds_read(survey, at) { @has_any(at) }
  }

  files = roles.assign(survey)
  for done, file in files {
    invariant every role: Role {
      every at: Moment {
        @has(role, at)
          == ((old self).has(role, at) or any seen in files[..done] {
            seen.role == role
              and seen.state is some(state)
              and was_read_by(state, survey.started)
              and state.accessed == at
          })
      }
    }

    if file.state is some(state) and was_read_by(state, survey.started) {
      @by_role.get_or_insert(file.role, Set()).add(state.accessed)
    }
  }
}

// Returns the days with a read on record, whoever uses the file and whatever the hour.
pub fn ReadsOnRecord.days(self, local: Zone) -> Set<Date> {
  claim every at: Moment {
    if @has_any(at) { result.has(day_of(at, local)) }
  }

  var days = Set<Date>()
  for _, times in @by_role { days.extend(times.map(at => day_of(at, local))) }
  days
}

pub fn ReadsOnRecord.stories(self) -> List<Trail> {
  claim every story: Trail { result.has(story) == @by_role.has(:story(story)) }

  @by_role.keys().filter_map(role => if role is :story(story) { story } else { none })
}

pub fn ReadsOnRecord.times_read(self, story: Trail) -> List<Moment> {
  claim every at: Moment { result.has(at) == @has(:story(story), at) }

  times = @by_role.get(:story(story)) else return []
  times.keys()
}

pub fn ReadsOnRecord.days_read_while_open(
  self,
  story: Trail,
  hours: Hours,
  local: Zone,
) -> List<Date> {
  claim every day: Date { result.has(day) == @has_while_open(story, day, hours, local) }

  @times_read(story).filter(at => hours.is_open_at(at, local)).map(at => day_of(at, local))
}
