// Remembers which days were left unjudged by a path that was denied or was a folder.
import time { Date }
import zone { Zone }
import ./calendar { day_of, days_of }
import ./findings { Span }
import ./survey { Survey }

// The survey of `noted_on` couldn't identify `paths`, which blanked `days` on one side of it.
type Blank { paths: List<Text>, noted_on: Date, days: List<Date> }

pub type Blanks { oldest_first: List<Blank> = [] }

pub fn Blanks.new() -> Blanks { Blanks {} }

fn Blanks.add(edit self, survey: Survey, days: [Date], local: Zone) {
  if survey.unidentified.is_empty() { return }
  @oldest_first.push(Blank {
    paths: survey.unidentified,
    noted_on: day_of(survey.started, local),
    days: copy days,
  })
}

pub fn Blanks.add_between(edit self, earlier: Survey, later: Survey, local: Zone) {
  days = days_of(Span { from: earlier.started, to: later.finished }, local)
  @add(earlier, days, local)
  @add(later, days, local)
}

// Gives each path that blanked any of these days the day of the latest survey by which it did so.
pub fn Blanks.paths_during(self, days: [Date]) -> Map<Text, Date> {
  var paths = Map<Text, Date>()
  for blank in @oldest_first {
    if not blank.days.any(day => days.has(day)) { continue }
    for path in blank.paths { paths[path] = blank.noted_on }
  }

  paths
}
