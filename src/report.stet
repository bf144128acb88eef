// What curators are told about a period, before it's put into words.
import time { Date }
import ./diaries { Verdict }
import ./history { History }
import ./menu { Trail }

pub type QuietDays = Int where it >= 1
pub type Standing = opened | neglected | unjudged

// `verdicts` has one for each day of the period. `set_aside` has its days with a read that only the
// hours kept from proving a visit, in order. `last_opened` is from before the period, and
// `maybe_opened`, which only a neglected story has, is from within it.
pub data Row {
  trail: Trail,
  is_in_menu: Bool,
  verdicts: List<Verdict>,
  standing: Standing,
  set_aside: List<Date>,
  last_opened: Date?,
  maybe_opened: Date?,
}

pub fn Row.name(self) -> Text { @trail.join(" > ") }

fn standing_of(verdicts: [Verdict], quiet_days: QuietDays) -> Standing {
  if verdicts.has(:opened) { return :opened }
  if verdicts.count(verdict => verdict == :unopened) >= quiet_days { :neglected } else { :unjudged }
}

fn row_for(history: History, trail: Trail, days: [Date], quiet_days: QuietDays) -> Row {
  verdicts = days.map(day => history.verdict(trail, day))
  standing = standing_of(verdicts, quiet_days)
  set_aside = history.days_set_aside(trail, days)
  last_opened = if days.min() is some(first) {
    history.last_opened_before(trail, first)
  } else {
    none
  }

  maybe_opened = if standing == :neglected {
    history.last_possible_opening(trail, days)
  } else {
    none
  }

  is_in_menu = history.latest.stories.has(trail)
  Row { trail, is_in_menu, verdicts, standing, set_aside, last_opened, maybe_opened }
}

pub fn rows(history: History, days: [Date], quiet_days: QuietDays) -> List<Row> {
  claim every row in result { row.verdicts.size == days.size }

  // Each day that a detected sweep touches, or that's marked as swept, is unknown for every story.
  claim every row in result {
    every at, day in days {
      if history.has_sweep(day) or history.swept_days.has(day) {
        row.verdicts[at] == :unknown(:sweep)
      }
    }
  }

  // A story is opened on a day only if a file that was its own at both surveys was read that day,
  // at an open moment. On the day that the surveys began, the first one can show that alone.
  claim every row in result {
    every at, day in days {
      if row.verdicts[at] == :opened {
        history.has_read_between_surveys(row.trail, day)
          or (history.first_survey_started_on(day)
            and history.has_read_in_first_survey(row.trail, day))
      }
    }
  }

  // No visit that the first survey shows on its own day is lost, unless that day is swept.
  claim every row in result {
    every at, day in days {
      if history.first_survey_started_on(day) and history.has_read_in_first_survey(row.trail, day) {
        row.verdicts[at] == :opened or history.swept_days.has(day)
      }
    }
  }

  // A story never shows no sign of use on a day when the access times could have hidden a visit
  // at an open moment.
  claim every row in result {
    every at, day in days {
      if row.verdicts[at] == :unopened {
        history.is_surveyed(day) and not history.could_hide_visit(row.trail, day)
      }
    }
  }

  // Nor does it if hours are given, and it was out of the menu at an open moment.
  claim every row in result {
    every at, day in days {
      if row.verdicts[at] == :unopened and history.hours != :always {
        not history.was_open_without(row.trail, day)
      }
    }
  }

  // No day is unknown for want of a read, if any listed file has one on record.
  claim every row in result {
    every at, day in days {
      if history.has_read_of_any_file(day) { row.verdicts[at] != :unknown(:still) }
    }
  }

  // A closed day is shown as closed or as swept, so it counts neither for a story nor against it.
  claim every row in result {
    every at, day in days {
      if history.is_closed(day) {
        row.verdicts[at] is :closed | :unknown(:sweep)
      } else {
        row.verdicts[at] != :closed
      }
    }
  }

  // A story is listed as opened just if some day shows it opened.
  claim every row in result { (row.standing == :opened) == row.verdicts.has(:opened) }

  // A story seems neglected just if no day shows it opened, and enough show no sign of use.
  claim every row in result {
    (row.standing == :neglected)
      == (not row.verdicts.has(:opened)
        and row.verdicts.count(verdict => verdict == :unopened) >= quiet_days)
  }

  // The day on which a story was last opened is before every day of the period.
  claim every row in result {
    every day in days {
      if row.last_opened is some(last) { last < day }
    }
  }

  // It never rests on a shared file, a read while closed or a day with a sweep.
  claim every row in result {
    if row.last_opened is some(last) {
      (history.has_read_between_surveys(row.trail, last)
          or history.has_read_in_first_survey(row.trail, last))
        and not history.has_sweep(last)
    }
  }

  // No story is made to look quiet for longer than it's known to have been.
  claim every row in result {
    every day: Date {
      if history.verdict(row.trail, day) returns verdict {
        if days.min() is some(first)
            and day < first
            and (verdict == :opened
              or (history.has_read_in_first_survey(row.trail, day)
                and not history.swept_days.has(day))) {
          row.last_opened is some(last) and day <= last
        }
      }
    }
  }

  // No story seems neglected without a warning that's as late as any read of its own on record,
  // unless that read was while closed, or on a day when a decoy was read.
  claim every row in result {
    every day in days {
      if row.standing == :neglected
          and history.has_read_in_any_survey(row.trail, day)
          and history.swept_days.get(day) != :decoy {
        row.maybe_opened is some(latest) and day <= latest
      }
    }
  }

  // The warning gives a day of the period with such a read, so no shared file supplies it.
  claim every row in result {
    if row.maybe_opened is some(day) {
      days.has(day)
        and history.has_read_in_any_survey(row.trail, day)
        and history.swept_days.get(day) != :decoy
    }
  }

  // No story in the latest menu is left out.
  claim every story in history.latest.stories {
    any row in result { row.trail == story }
  }

  history.stories_during(days).map(trail => row_for(history, trail, days, quiet_days))
}

// Returns the paths that left any of these days unjudged, in byte order. Each has the day of the
// latest survey by which it did so.
pub fn unexamined_paths(history: History, days: [Date]) -> List<(Text, Date)> {
  // No path is left out that a survey on either side of any moment of these days couldn't identify.
  claim every path: Text {
    every day in days {
      if history.is_blanked_by(path, day) {
        any listed in result { listed.0 == path }
      }
    }
  }

  history.blanks.paths_during(days)
    .entry_list()
    .map(entry => (entry.key, entry.value))
    .sorted_by(((path, _)) => path[..])
}

// Returns the days from the first survey to the last that are within these limits.
pub fn period(history: History, from: Date?, to: Date?) -> List<Date> {
  history.first_day.through(history.last_day)
    .filter(day => not day.is_before(from else day) and not day.is_after(to else day))
}
