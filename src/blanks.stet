// Remembers which days were left unjudged by a path that was denied or was a folder.
import time { Date }
import zone { Zone }
import ./calendar { day_of, days_of }
import ./evidence
import ./findings { Span }
import ./survey { Survey }

// The survey of `noted_on` couldn't identify `paths`, which blanked `days` on one side of it.
type Blank { paths: List<Text>, noted_on: Date, days: List<Date> }

pub type Blanks { oldest_first: List<Blank> = [] }

pub fn Blanks.new() -> Blanks { Blanks {} }

pub spec fn Blanks.has(self, path: Text, day: Date) -> Bool {
  any blank in @oldest_first { blank.paths.has(path) and blank.days.has(day) }
}

fn Blanks.add(edit self, survey: Survey, days: [Date], local: Zone) {
  if survey.unidentified.is_empty() { return }
  @oldest_first.push(Blank {
    paths: survey.unidentified,
    noted_on: day_of(survey.started, local),
    days: copy days,
  })
}

pub fn Blanks.add_between(edit self, earlier: Survey, later: Survey, local: Zone) {
  claim every path: Text {
    every at: Moment {
      if (old self).has(path, day_of(at, local)) or evidence.blanks(earlier, later, path, at) {
        @has(path, day_of(at, local))
      }
    }
  }

  days = days_of(Span { from: earlier.started, to: later.finished }, local)
  @add(earlier, days, local)
  @add(later, days, local)
}

// Gives each path that blanked any of these days the day of the latest survey by which it did so.
pub fn Blanks.paths_during(self, days: [Date]) -> Map<Text, Date> {
  claim every path: Text {
    every day in days {
      if @has(path, day) { result.has(path) }
    }
  }

  var paths = Map<Text, Date>()
  for done, blank in @oldest_first {
    invariant every seen in @oldest_first[..done] {
      every path in seen.paths {
        every day in days {
          if seen.days.has(day) { paths.has(path) }
        }
      }
    }

    if not blank.days.any(day => days.has(day)) { continue }
    for path in blank.paths { paths[path] = blank.noted_on }
  }

  paths
}
