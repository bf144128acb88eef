// What the surveys have to show before a verdict may be given. The claims are stated in these
// terms, which read the surveys directly, and share only `day_of` and `is_open_at` with the code
// that they judge. Those two have claims of their own.
import time { Date }
import zone { Zone }
import ./calendar { day_of }
import ./findings { could_follow_read }
import ./hours { Hours }
import ./menu { Trail }
import ./roles { is_own }
import ./survey { Sighting, Survey }

// Whether both looks found a file at one path, and it hadn't been replaced or changed.
spec fn is_unchanged(before: Sighting, after: Sighting) -> Bool {
  before.path == after.path
    and before.state is some(was)
    and after.state is some(now)
    and was.id.inode == now.id.inode
    and was.changed == now.changed
}

spec fn has_advanced_to(before: Sighting, after: Sighting, at: Moment) -> Bool {
  before.state is some(was)
    and after.state is some(now)
    and was.recording is :every_read | :daily | :lossy
    and now.recording is :every_read | :daily | :lossy
    and was.accessed < at
    and now.accessed == at
}

// Whether a file that was the story's own at both surveys was read at `at`, which is between them.
pub spec fn shows_read(earlier: Survey, later: Survey, story: Trail, at: Moment) -> Bool {
  earlier.finished <= at <= later.started and any before in earlier.sightings {
    any after in later.sightings {
      is_own(earlier, before, story)
        and is_own(later, after, story)
        and is_unchanged(before, after)
        and has_advanced_to(before, after, at)
    }
  }
}

pub spec fn shows_read_on(
  earlier: Survey,
  later: Survey,
  story: Trail,
  day: Date,
  hours: Hours,
  local: Zone,
) -> Bool {
  any at: Moment {
    day_of(at, local) == day
      and hours.is_open_at(at, local)
      and shows_read(earlier, later, story, at)
  }
}

pub spec fn any_shows_read(
  surveys: [Survey],
  story: Trail,
  day: Date,
  hours: Hours,
  local: Zone,
) -> Bool {
  any next in 1..surveys.size {
    shows_read_on(surveys[next - 1], surveys[next], story, day, hours, local)
  }
}

// Whether the survey shows that the file was last read at `at`, after it was copied in or changed.
spec fn is_on_record(survey: Survey, file: Sighting, at: Moment) -> Bool {
  file.state is some(state)
    and state.recording is :every_read | :daily | :lossy
    and state.accessed == at
    and state.changed < at <= survey.started
}

pub spec fn holds_read(survey: Survey, at: Moment) -> Bool {
  any file in survey.sightings { is_on_record(survey, file, at) }
}

pub spec fn holds_own_read(survey: Survey, story: Trail, at: Moment) -> Bool {
  any file in survey.sightings {
    is_own(survey, file, story) and is_on_record(survey, file, at)
  }
}

pub spec fn holds_own_read_on(
  survey: Survey,
  story: Trail,
  day: Date,
  hours: Hours,
  local: Zone,
) -> Bool {
  any at: Moment {
    day_of(at, local) == day and hours.is_open_at(at, local) and holds_own_read(survey, story, at)
  }
}

// The same, if that's the day on which the survey started.
pub spec fn holds_same_day_read(
  survey: Survey,
  story: Trail,
  day: Date,
  hours: Hours,
  local: Zone,
) -> Bool {
  day_of(survey.started, local) == day and holds_own_read_on(survey, story, day, hours, local)
}

// Whether the file at `path` was the story's own at both surveys, and can't have been read at `at`.
pub spec fn is_unread(
  earlier: Survey,
  later: Survey,
  story: Trail,
  path: Text,
  at: Moment,
) -> Bool {
  any before in earlier.sightings {
    any after in later.sightings {
      after.path == path
        and is_own(earlier, before, story)
        and is_own(later, after, story)
        and is_unchanged(before, after)
        and after.state is some(state)
        and not could_follow_read(state, at)
    }
  }
}

spec fn has_own_file(survey: Survey, story: Trail) -> Bool {
  any file in survey.sightings { is_own(survey, file, story) }
}

// Whether the story has a file of its own, and none that it had at either survey was read at `at`.
spec fn rules_out_visit(earlier: Survey, later: Survey, story: Trail, at: Moment) -> Bool {
  has_own_file(later, story)
    and (every file in earlier.sightings {
      if is_own(earlier, file, story) { is_unread(earlier, later, story, file.path, at) }
    })
    and (every file in later.sightings {
      if is_own(later, file, story) { is_unread(earlier, later, story, file.path, at) }
    })
}

pub spec fn could_hide_visit(earlier: Survey, later: Survey, story: Trail, at: Moment) -> Bool {
  earlier.started <= at <= later.finished
    and (earlier.stories.has(story) or later.stories.has(story))
    and not rules_out_visit(earlier, later, story, at)
}

pub spec fn any_could_hide_visit(surveys: [Survey], story: Trail, at: Moment) -> Bool {
  any next in 1..surveys.size {
    could_hide_visit(surveys[next - 1], surveys[next], story, at)
  }
}

// Whether `at` is in the time that two surveys in a row span, and neither lists the story.
pub spec fn is_absent(earlier: Survey, later: Survey, story: Trail, at: Moment) -> Bool {
  earlier.started <= at <= later.finished
    and not earlier.stories.has(story)
    and not later.stories.has(story)
}

pub spec fn any_is_absent(surveys: [Survey], story: Trail, at: Moment) -> Bool {
  any next in 1..surveys.size { is_absent(surveys[next - 1], surveys[next], story, at) }
}

// Whether `at` is in the time that two surveys in a row span, and either couldn't identify `path`.
pub spec fn blanks(earlier: Survey, later: Survey, path: Text, at: Moment) -> Bool {
  earlier.started <= at <= later.finished
    and (earlier.unidentified.has(path) or later.unidentified.has(path))
}

pub spec fn any_blanks(surveys: [Survey], path: Text, at: Moment) -> Bool {
  any next in 1..surveys.size { blanks(surveys[next - 1], surveys[next], path, at) }
}
