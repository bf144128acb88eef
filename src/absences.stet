// Remembers the days on which a story was out of the menu while the museum was open. Its leaving
// and its return cast doubts of their own, but those may fall outside opening hours.
import time { Date }
import zone { Zone }
import ./calendar { day_of }
import ./evidence
import ./findings { Span }
import ./hours { Hours }
import ./menu { Trail }
import ./survey { Survey }

pub type Absences {
  by_story: Map<Trail, Set<Date>> = Map(),
  open_so_far: Set<Date> = Set(),  // A story that has yet to be listed has missed all of these.
}

pub fn Absences.new() -> Absences { Absences {} }

pub fn Absences.has(self, story: Trail, day: Date) -> Bool {
  if @by_story.get(story) is some(missed) { missed.has(day) } else { @open_so_far.has(day) }
}

fn Absences.add(edit self, days: [Date], listed: Set<Trail>) {
  claim every story: Trail {
    every day: Date {
      if (old self).has(story, day) or (days.has(day) and not listed.has(story)) {
        @has(story, day)
      }
    }
  }

  absent = @by_story.keys().filter(story => not listed.has(story))
  for done, story in absent {
    invariant every other: Trail { @by_story.has(other) == (old @by_story).has(other) }
    invariant every other: Trail {
      every day: Date {
        if (old self).has(other, day) or (days.has(day) and absent[..done].has(other)) {
          @has(other, day)
        }
      }
    }

    edit missed = @by_story.get(story) else panic("it's one of the keys")
    missed.extend(days)
  }

  @open_so_far.extend(days)
}

pub fn Absences.add_between(edit self, earlier: Survey, later: Survey, hours: Hours, local: Zone) {
  claim every story: Trail {
    every at: Moment {
      if (old self).has(story, day_of(at, local))
          or (evidence.is_absent(earlier, later, story, at) and hours.is_open_at(at, local)) {
        @has(story, day_of(at, local))
      }
    }
  }

  for story in later.stories {
    invariant every other: Trail {
      every day: Date { @has(other, day) == (old self).has(other, day) }
    }

    if not @by_story.has(story) { @by_story[story] = @open_so_far }
  }

  days = hours.open_days_of(Span { from: earlier.started, to: later.finished }, local)
  @add(days, listed: Set.of(later.stories))
}
