// Gathers what each story's own files say about each day.
import time { Date }
import zone { Zone }
import ./calendar { day_of, days_of }
import ./clues { Clue }
import ./evidence
import ./findings { BlindSpot, Doubt, Finding, Span }
import ./hours { Hours }
import ./menu { Trail }
import ./on_record { ReadsOnRecord }
import ./survey { Survey }

// A verdict holds no number, because an access time can't say how often a file was read.
pub type Verdict = opened | unopened | unknown(Doubt) | closed

// One file's read shows that its story was opened, but it takes all of them to show that it wasn't.
pub fn combine(a: Verdict, b: Verdict) -> Verdict {
  claim (result == :opened) == (a == :opened or b == :opened)
  claim (result == :unopened) == (a == :unopened and b == :unopened)

  match (a, b) {
    (:opened, _) | (_, :opened) => :opened
    (:closed, _) | (_, :closed) => :closed
    (:unknown(first), :unknown(second)) => if Int(first) <= Int(second) { a } else { b }
    (:unopened, _) => b
    (_, :unopened) => a
  }
}

// One story's files can't say that the museum was closed, or that no file at all was read.
type Noted = Verdict where it != :closed and it != :unknown(:still)

type Diary { days: Map<Date, Noted> = Map(), read_while_closed: Set<Date> = Set() }

spec fn Diary.is_opened(self, day: Date) -> Bool { @days.get(day) == :opened }

// Whether the day is opened or unknown. No later note can make such a day unopened.
spec fn Diary.allows_visit(self, day: Date) -> Bool {
  @days.get(day) is some(noted) and noted != :unopened
}

fn Diary.note(edit self, days: [Date], verdict: Noted) {
  claim every day: Date {
    @is_opened(day) == ((old self).is_opened(day) or (verdict == :opened and days.has(day)))
  }

  claim every day: Date {
    @allows_visit(day) == ((old self).allows_visit(day) or (verdict != :unopened and days.has(day)))
  }

  for at, day in days {
    invariant every other: Date {
      @allows_visit(other)
        == ((old self).allows_visit(other) or (verdict != :unopened and days[..at].has(other)))
    }

    invariant every other: Date {
      @is_opened(other)
        == ((old self).is_opened(other) or (verdict == :opened and days[..at].has(other)))
    }

    edit noted = @days.get_or_insert(day, verdict)
    noted = combine(noted, verdict)
  }
}

fn Diary.note_read(edit self, at: Moment, hours: Hours, local: Zone) {
  day = day_of(at, local)
  if hours.is_open_at(at, local) { @note([day], :opened) } else { @read_while_closed.add(day) }
}

fn Diary.note_reads_on(edit self, day: Date, times: [Moment], hours: Hours, local: Zone) {
  claim every other: Date {
    @is_opened(other)
      == ((old self).is_opened(other)
        or (other == day
          and any at in times { day_of(at, local) == day and hours.is_open_at(at, local) }))
  }

  claim every other: Date {
    if (old self).allows_visit(other) { @allows_visit(other) }
  }

  for done, at in times {
    invariant every other: Date {
      @is_opened(other)
        == ((old self).is_opened(other)
          or (other == day and any seen in times[..done] {
            day_of(seen, local) == day and hours.is_open_at(seen, local)
          }))
    }

    if day_of(at, local) == day { @note_read(at, hours, local) }
  }
}

spec fn is_read_on(finding: Finding, day: Date, hours: Hours, local: Zone) -> Bool {
  finding.read_at is some(at) and day_of(at, local) == day and hours.is_open_at(at, local)
}

fn doubt_from(spot: BlindSpot, hours: Hours, local: Zone) -> Doubt {
  if spot.hidden_by is some(at) and not hours.is_open_at(at, local) { return :outside_hours }
  spot.doubt
}

fn Diary.add(edit self, finding: Finding, surveyed: [Date], hours: Hours, local: Zone) {
  claim every day: Date {
    @is_opened(day) == ((old self).is_opened(day) or is_read_on(finding, day, hours, local))
  }

  claim every at: Moment {
    if (old self).allows_visit(day_of(at, local))
        or (finding.blind is some(spot) and spot.span.has(at) and hours.is_open_at(at, local)) {
      @allows_visit(day_of(at, local))
    }
  }

  @note(surveyed, :unopened)
  if finding.blind is some(spot) {
    @note(hours.open_days_of(spot.span, local), :unknown(doubt_from(spot, hours, local)))
  }

  if finding.read_at is some(at) { @note_read(at, hours, local) }
}

pub type Diaries {
  by_story: Map<Trail, Diary> = Map(),

  // The days to which an access time advanced between two surveys, for any file and at any hour.
  pub readonly days_advanced: Set<Date> = Set(),
}

pub fn Diaries.new() -> Diaries { Diaries {} }

pub spec fn Diaries.is_opened(self, story: Trail, day: Date) -> Bool {
  @by_story.get(story) is some(diary) and diary.is_opened(day)
}

pub spec fn Diaries.allows_visit(self, story: Trail, at: Moment, local: Zone) -> Bool {
  @by_story.get(story) is some(diary) and diary.allows_visit(day_of(at, local))
}

pub spec fn Diaries.invents_no_opening(self, surveys: [Survey], hours: Hours, local: Zone) -> Bool {
  surveys.first() is some(first) and every story: Trail {
    every day: Date {
      if @is_opened(story, day) {
        evidence.any_shows_read(surveys, story, day, hours, local)
          or evidence.holds_same_day_read(first, story, day, hours, local)
      }
    }
  }
}

// Whether each visit that the first survey shows on its own day is noted.
pub spec fn Diaries.has_first_openings(self, surveys: [Survey], hours: Hours, local: Zone) -> Bool {
  surveys.first() is some(first) and every story: Trail {
    every day: Date {
      if evidence.holds_same_day_read(first, story, day, hours, local) { @is_opened(story, day) }
    }
  }
}

pub spec fn Diaries.allows_hidden_visits(
  self,
  surveys: [Survey],
  hours: Hours,
  local: Zone,
) -> Bool {
  every story: Trail {
    every at: Moment {
      if evidence.any_could_hide_visit(surveys, story, at) and hours.is_open_at(at, local) {
        @allows_visit(story, at, local)
      }
    }
  }
}

fn Diaries.add(edit self, clue: Clue, surveyed: [Date], hours: Hours, local: Zone) {
  claim every story: Trail {
    every day: Date {
      @is_opened(story, day)
        == ((old self).is_opened(story, day)
          or (clue.role == :story(story) and is_read_on(clue.finding, day, hours, local)))
    }
  }

  claim every story: Trail {
    every at: Moment {
      if (old self).allows_visit(story, at, local)
          or (clue.is_blind_to(story, at) and hours.is_open_at(at, local)) {
        @allows_visit(story, at, local)
      }
    }
  }

  if clue.role is :story(trail) {
    @by_story.get_or_insert(trail, Diary {}).add(clue.finding, surveyed, hours, local)
  }
}

pub fn Diaries.add_between(edit self, earlier: Survey, later: Survey, hours: Hours, local: Zone) {
  claim every story: Trail {
    every day: Date {
      if @is_opened(story, day) {
        (old self).is_opened(story, day)
          or evidence.shows_read_on(earlier, later, story, day, hours, local)
      }
    }
  }

  claim every story: Trail {
    every at: Moment {
      if (old self).allows_visit(story, at, local)
          or (evidence.could_hide_visit(earlier, later, story, at)
            and hours.is_open_at(at, local)) {
        @allows_visit(story, at, local)
      }
    }
  }

  surveyed = days_of(Span { from: earlier.started, to: later.finished }, local)
  found = clues.between(earlier, later)
  for done, clue in found {
    invariant every story: Trail {
      every at: Moment {
        if (old self).allows_visit(story, at, local)
            or (clues.any_is_blind(found[..done], story, at) and hours.is_open_at(at, local)) {
          @allows_visit(story, at, local)
        }
      }
    }

    if clue.finding.read_at is some(at) { @days_advanced.add(day_of(at, local)) }
    @add(clue, surveyed, hours, local)
  }
}

// Notes one day's reads on record, as if two surveys had shown them.
pub fn Diaries.add_reads_on(
  edit self,
  day: Date,
  on_record: ReadsOnRecord,
  hours: Hours,
  local: Zone,
) {
  claim every story: Trail {
    every other: Date {
      @is_opened(story, other)
        == ((old self).is_opened(story, other)
          or (other == day and on_record.has_while_open(story, day, hours, local)))
    }
  }

  claim every story: Trail {
    every at: Moment {
      if (old self).allows_visit(story, at, local) { @allows_visit(story, at, local) }
    }
  }

  stories = on_record.stories()
  for done, story in stories {
    invariant every trail: Trail {
      every other: Date {
        @is_opened(trail, other)
          == ((old self).is_opened(trail, other)
            or (other == day
              and stories[..done].has(trail)
              and on_record.has_while_open(trail, day, hours, local)))
      }
    }

    edit diary = @by_story.get_or_insert(story, Diary {})
    diary.note_reads_on(day, on_record.times_read(story), hours, local)
  }
}

pub fn Diaries.get(self, story: Trail, day: Date) -> Verdict? {
  @by_story.get(story)?.days.get(day)
}

pub fn Diaries.days_opened(self, story: Trail) -> List<Date> {
  claim every day: Date { result.has(day) == @is_opened(story, day) }

  diary = @by_story.get(story) else return []
  diary.days.keys().filter(day => diary.days.get(day) == :opened)
}

pub fn Diaries.days_read_while_closed(self, story: Trail, days: [Date]) -> List<Date> {
  diary = @by_story.get(story) else return []
  days.filter(day => diary.read_while_closed.has(day))
}

pub fn Diaries.stories_during(self, days: [Date]) -> List<Trail> {
  @by_story.keys().filter(story => days.any(day => @get(story, day) is not none))
}
