// Remembers the days on which a story was out of the menu while the museum was open. Its leaving
// and its return cast doubts of their own, but those may fall outside opening hours.
import time { Date }
import zone { Zone }
import ./findings { Span }
import ./hours { Hours }
import ./menu { Trail }
import ./survey { Survey }

pub type Absences {
  by_story: Map<Trail, Set<Date>> = Map(),
  open_so_far: Set<Date> = Set(),  // A story that has yet to be listed has missed all of these.
}

pub fn Absences.new() -> Absences { Absences {} }

pub fn Absences.has(self, story: Trail, day: Date) -> Bool {
  if @by_story.get(story) is some(missed) { missed.has(day) } else { @open_so_far.has(day) }
}

pub fn Absences.add_between(edit self, earlier: Survey, later: Survey, hours: Hours, local: Zone) {
  days = hours.open_days_of(Span { from: earlier.started, to: later.finished }, local)
  listed = Set.of(later.stories)
  for story in later.stories {
    _ = @by_story.get_or_insert_by(story, () => copy @open_so_far)
  }

  for story, edit missed in @by_story {
    if not listed.has(story) { missed.extend(days) }
  }

  @open_so_far.extend(days)
}
