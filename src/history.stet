// Turns a series of surveys into a verdict for each story on each day.
import time { Date }
import zone { Zone }
import ./absences { Absences }
import ./blanks { Blanks }
import ./calendar { day_of, days_of }
import ./diaries { Diaries, Verdict, combine }
import ./evidence
import ./findings { Span }
import ./hours { Hours }
import ./menu { Trail }
import ./on_record { ReadsOnRecord }
import ./read_log { ReadLog }
import ./survey { Survey }
import ./sweeps { Sign, Sweep }

spec fn are_marked(sweeps: [Sweep], marked: Map<Date, Sign>, local: Zone) -> Bool {
  every sweep in sweeps {
    every at: Moment {
      if sweep.span.has(at) { marked.has(day_of(at, local)) }
    }
  }
}

fn mark(edit marked: Map<Date, Sign>, days: [Date], sign: Sign) {
  claim every day: Date { marked.has(day) == ((old marked).has(day) or days.has(day)) }

  for day in days { _ = marked.get_or_insert(day, sign) }
}

// Gives each day the surest sign that it has.
fn days_swept_by(sweeps: [Sweep], local: Zone) -> Map<Date, Sign> {
  claim are_marked(sweeps, result, local)

  var days = Map<Date, Sign>()
  surest_first = sweeps.sorted_by(sweep => Int(sweep.sign))
  for at, sweep in surest_first {
    invariant are_marked(surest_first[..at], days, local)

    mark(edit days, days_of(sweep.span, local), sweep.sign)
  }

  days
}

spec fn has_days_on_record(days: Set<Date>, surveys: [Survey], local: Zone) -> Bool {
  every survey in surveys {
    every at: Moment {
      if evidence.holds_read(survey, at) { days.has(day_of(at, local)) }
    }
  }
}

pub type History {
  pub readonly first_day: Date,  // when the first survey finished, and a report can start
  pub readonly last_day: Date,   // when the latest survey started, and a report has to end
  pub readonly latest: Survey,
  pub readonly swept_days: Map<Date, Sign>,
  pub readonly blanks: Blanks,
  pub readonly hours: Hours,
  local: Zone,
  first_reads: ReadsOnRecord,  // those of the first survey
  all_reads: ReadsOnRecord,    // those of every survey
  diaries: Diaries,
  absences: Absences,
  live_days: Set<Date>,  // the days on which some read shows that the kiosk was on

  // What it was built from, for the claims to refer to.
  surveys: ProofOnly<List<Survey>>,
  sweeps: ProofOnly<List<Sweep>>,
}
  claim @surveys.first() is some(first) and @first_day == day_of(first.finished, @local)
  claim @surveys.last() is some(last) and @last_day == day_of(last.started, @local)
  claim are_marked(@sweeps, @swept_days, @local)
  claim @surveys.first() is some(first) and every story: Trail {
    every at: Moment {
      @first_reads.has(:story(story), at) == evidence.holds_own_read(first, story, at)
    }
  }
  claim @all_reads.matches(@surveys)
  claim has_days_on_record(@live_days, @surveys, @local)
  claim @diaries.invents_no_opening(@surveys, @hours, @local)
  claim @diaries.has_first_openings(@surveys, @hours, @local)
  claim @diaries.allows_hidden_visits(@surveys, @hours, @local)
  claim every story: Trail {
    every at: Moment {
      if @hours != :always
          and evidence.any_is_absent(@surveys, story, at)
          and @hours.is_open_at(at, @local) {
        @absences.has(story, day_of(at, @local))
      }
    }
  }
  claim every path: Text {
    every at: Moment {
      if evidence.any_blanks(@surveys, path, at) { @blanks.has(path, day_of(at, @local)) }
    }
  }

// Whether the day comes after that of the first survey, and before that of the last.
pub spec fn History.is_surveyed(self, day: Date) -> Bool {
  @surveys.first() is some(first)
    and @surveys.last() is some(last)
    and day_of(first.finished, @local) < day < day_of(last.started, @local)
}

pub spec fn History.first_survey_started_on(self, day: Date) -> Bool {
  @surveys.first() is some(first) and day_of(first.started, @local) == day
}

pub spec fn History.could_hide_visit(self, story: Trail, day: Date) -> Bool {
  any at: Moment {
    day_of(at, @local) == day
      and @hours.is_open_at(at, @local)
      and evidence.any_could_hide_visit(@surveys, story, at)
  }
}

pub spec fn History.was_open_without(self, story: Trail, day: Date) -> Bool {
  any at: Moment {
    day_of(at, @local) == day
      and @hours.is_open_at(at, @local)
      and evidence.any_is_absent(@surveys, story, at)
  }
}

// The surveys have three ways to show that a story's own file was read at an open moment of a day.

// Its access time advanced between two surveys in a row. That's the usual proof of a visit.
pub spec fn History.has_read_between_surveys(self, story: Trail, day: Date) -> Bool {
  evidence.any_shows_read(@surveys, story, day, @hours, @local)
}

// The first survey has the read on record. That's all there is to go on before the surveys began.
pub spec fn History.has_read_in_first_survey(self, story: Trail, day: Date) -> Bool {
  @surveys.first() is some(first) and evidence.holds_own_read_on(first, story, day, @hours, @local)
}

// Some survey has the read on record. That says only that the story may have been opened.
pub spec fn History.has_read_in_any_survey(self, story: Trail, day: Date) -> Bool {
  any survey in @surveys {
    evidence.holds_own_read_on(survey, story, day, @hours, @local)
  }
}

// Whether any listed file has a read on record on this day, at any hour.
pub spec fn History.has_read_of_any_file(self, day: Date) -> Bool {
  any survey in @surveys {
    any at: Moment {
      day_of(at, @local) == day and evidence.holds_read(survey, at)
    }
  }
}

pub spec fn History.is_blanked_by(self, path: Text, day: Date) -> Bool {
  any at: Moment {
    day_of(at, @local) == day and evidence.any_blanks(@surveys, path, at)
  }
}

// Whether any moment of a detected sweep falls on this day.
pub spec fn History.has_sweep(self, day: Date) -> Bool {
  any sweep in @sweeps {
    any at: Moment { sweep.span.has(at) and day_of(at, @local) == day }
  }
}

// `load` gives the surveys by position, oldest first. Only two are held in memory at a time.
pub fn build<E>(
  count: Size,
  local: Zone,
  load: fn(Size) -> Survey fails E,
  hours: Hours = :always,
) -> History {
  require count > 0
  claim if succeeds {
    result.surveys.size == count and identical(result.local, local) and result.hours == hours
  }

  claim if succeeds { last sweeps.find returned found and found == result.sweeps }

  var latest = load(0), diaries = Diaries(), blanks = Blanks()
  first_survey = Span { from: latest.started, to: latest.finished }
  var absences = Absences(), log = ReadLog(), all_reads = ReadsOnRecord()
  log.add(latest)
  all_reads.add(latest)
  first_reads = all_reads
  spec var surveys: List<Survey> = [latest]

  for position in 1..count {
    invariant surveys.size == position and surveys[position - 1] == latest
    invariant every survey in surveys {
      every at: Moment {
        if evidence.holds_read(survey, at) { all_reads.has_any(at) }
      }
    }

    next = load(position)
    log.add(next)
    all_reads.add(next)
    diaries.add_between(latest, next, hours, local)
    blanks.add_between(latest, next, local)
    if hours is :given(_) { absences.add_between(latest, next, hours, local) }
    spec surveys = surveys + [next]
    latest = next
  }

  prove every story: Trail {
    every day: Date {
      first_reads.has_while_open(story, day, hours, local)
        == evidence.holds_own_read_on(surveys[0], story, day, hours, local)
    }
  }

  // No two surveys show a visit just before the first, so that one speaks alone for its own day.
  // This comes last, since stories that have left the menu are listed as their diaries were begun.
  diaries.add_reads_on(day_of(first_survey.from, local), first_reads, hours, local)

  // Neither of these covers the other. A file that was replaced can't be compared, but its read is
  // on record. One whose ctime is in the future has none on record, but its access time advances.
  live_days = all_reads.days(local).union(diaries.days_advanced)

  prove all_reads.matches(surveys)
  prove has_days_on_record(live_days, surveys, local)
  prove diaries.invents_no_opening(surveys, hours, local)
  prove diaries.has_first_openings(surveys, hours, local)
  prove diaries.allows_hidden_visits(surveys, hours, local)

  found = sweeps.find(log)
  History {
    first_day: day_of(first_survey.to, local),
    last_day: day_of(latest.started, local),
    latest,
    swept_days: days_swept_by(found, local),
    blanks,
    hours,
    local,
    first_reads,
    all_reads,
    diaries,
    absences,
    live_days,
    surveys: proof_only(surveys),
    sweeps: proof_only(found),
  }
}

fn History.covers(self, day: Date) -> Bool { @first_day < day < @last_day }

pub fn History.is_closed(self, day: Date) -> Bool { @hours.is_closed_on(day, @local) }

// A day with no read of any file can't be told from one whose access times were frozen.
pub fn History.is_still(self, day: Date) -> Bool {
  claim if result { not @has_read_of_any_file(day) }

  @covers(day) and not @live_days.has(day)
}

pub fn History.verdict(self, story: Trail, day: Date) -> Verdict {
  // A day with a sweep is unknown for every story, whatever else was seen.
  claim if @has_sweep(day) or @swept_days.has(day) { result == :unknown(:sweep) }
  claim if result == :opened {
    @has_read_between_surveys(story, day)
      or (@first_survey_started_on(day) and @has_read_in_first_survey(story, day))
  }

  claim if @first_survey_started_on(day) and @has_read_in_first_survey(story, day) {
    result == :opened or @swept_days.has(day)
  }

  claim if result == :unopened { @is_surveyed(day) and not @could_hide_visit(story, day) }
  claim if result == :unopened and @hours != :always { not @was_open_without(story, day) }
  claim (result == :closed) == (@is_closed(day) and not @swept_days.has(day))

  if @swept_days.has(day) { return :unknown(:sweep) }
  if @is_closed(day) { return :closed }

  noted = @diaries.get(story, day) else return :unknown(:not_surveyed)
  if noted == :opened { return :opened }
  if not @covers(day) { return :unknown(:not_surveyed) }
  if @absences.has(story, day) { return combine(noted, :unknown(:changed)) }
  if @is_still(day) { combine(noted, :unknown(:still)) } else { noted }
}

// Returns those of the days with a read that would have opened the story, but for the hours.
pub fn History.days_set_aside(self, story: Trail, days: [Date]) -> List<Date> {
  @diaries.days_read_while_closed(story, days).filter(day => not @swept_days.has(day))
}

// Returns the latest day before `limit` on which the story is known to have been opened.
pub fn History.last_opened_before(self, story: Trail, limit: Date) -> Date? {
  claim if result is some(day) {
    day < limit
      and not @has_sweep(day)
      and (@has_read_between_surveys(story, day) or @has_read_in_first_survey(story, day))
  }

  claim every day: Date {
    if day < limit
        and not @swept_days.has(day)
        and (@diaries.is_opened(story, day) or @has_read_in_first_survey(story, day)) {
      result is some(latest) and day <= latest
    }
  }

  opened = @first_reads.days_read_while_open(story, @hours, @local) + @diaries.days_opened(story)
  opened.filter(day => day < limit and not @swept_days.has(day)).max()
}

// Returns the latest of the days with a read on record that a visitor to the story may have made.
pub fn History.last_possible_opening(self, story: Trail, days: [Date]) -> Date? {
  claim if result is some(day) {
    days.has(day) and @has_read_in_any_survey(story, day) and @swept_days.get(day) != :decoy
  }

  claim every day in days {
    if @has_read_in_any_survey(story, day) and @swept_days.get(day) != :decoy {
      result is some(latest) and day <= latest
    }
  }

  days_read = Set.of(@all_reads.days_read_while_open(story, @hours, @local))
  days.filter(day => days_read.has(day) and @swept_days.get(day) != :decoy).max()
}

// Returns the stories in the latest menu, and then any others that were in it on one of these days.
pub fn History.stories_during(self, days: [Date]) -> List<Trail> {
  Set.of(@latest.stories + @diaries.stories_during(days)).keys()
}
