// When the museum is open.
import time { Date }
import zone { Zone }
import ./calendar { clock_at, clock_during, day_of, days_of }
import ./findings { Span }

pub type Weekday = Int where 1 <= it <= 7  // from Monday

// Both ends of these are included. Weekdays may wrap past Sunday.
pub data Dates { first: Date, last: Date } where first <= last
pub data Weekdays { first: Weekday, last: Weekday }

// Times that the clock shows, from midnight. The end isn't included.
pub data Opening { start: Duration, end: Duration } where 0s <= start < end <= 24h

// A rule with no openings closes the days that it covers.
pub data Rule { dates: Dates?, weekdays: Weekdays?, openings: List<Opening> }

// If no hours are given, every moment counts as open.
pub type Hours = always | given(List<Rule>)

fn Weekdays.has(self, weekday: Int) -> Bool {
  if @first <= @last { @first <= weekday <= @last } else { weekday >= @first or weekday <= @last }
}

fn Rule.covers(self, day: Date) -> Bool {
  if @dates is some(dates) and not (dates.first <= day <= dates.last) { return false }
  if @weekdays is some(weekdays) { weekdays.has(day.weekday()) } else { true }
}

fn openings_on(rules: [Rule], day: Date) -> [Opening] {
  // The last rule that covers a day decides it, and a day that none covers is closed.
  claim result.is_empty() or any rule in rules { rule.covers(day) }
  claim every at, rule in rules {
    if rule.covers(day) and (every later in at + 1..rules.size { not rules[later].covers(day) }) {
      result == rule.openings
    }
  }

  deciding = rules.find_last_where(rule => rule.covers(day)) else return []
  rules[deciding].openings
}

// Whether the clock shows one of these times of `day` as it runs through `shown`.
fn Opening.meets(self, day: Date, shown: Span) -> Bool {
  midnight = day.start_of_day()
  shown.from < midnight + @end and midnight + @start <= shown.to
}

fn any_opening_meets(rules: [Rule], day: Date, shown: [Span]) -> Bool {
  openings_on(rules, day).any(opening => shown.any(stretch => opening.meets(day, stretch)))
}

spec fn time_shown(at: Moment, local: Zone) -> Duration {
  at + 1s * local.offset_at(at).seconds - day_of(at, local).start_of_day()
}

pub fn Hours.is_open_at(self, at: Moment, local: Zone) -> Bool {
  claim if self == :always { result }

  // A moment is open just if the clock then shows a time in one of that day's openings.
  claim if self is :given(rules) {
    result == any opening in openings_on(rules, day_of(at, local)) {
      opening.start <= time_shown(at, local) < opening.end
    }
  }

  :given(rules) = self else return true
  shown = clock_at(at, local)
  any_opening_meets(rules, day_of(at, local), [Span { from: shown, to: shown }])
}

// Returns the days that have an open moment in the span.
pub fn Hours.open_days_of(self, span: Span, local: Zone) -> List<Date> {
  // No open moment's day is left out, however the clocks change.
  claim every at: Moment {
    if span.has(at) and @is_open_at(at, local) { result.has(day_of(at, local)) }
  }

  :given(rules) = self else return days_of(span, local)
  shown = clock_during(span, local)
  days_of(span, local).filter(day => any_opening_meets(rules, day, shown))
}

// A day is also closed if the clocks skip all of its hours.
pub fn Hours.is_closed_on(self, day: Date, local: Zone) -> Bool {
  claim if self is :given(rules) and openings_on(rules, day).is_empty() { result }
  claim every at: Moment {
    if day_of(at, local) == day and @is_open_at(at, local) { not result }
  }

  :given(rules) = self else return false
  not any_opening_meets(rules, day, clock_during(calendar.around(day), local))
}
