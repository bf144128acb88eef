// Turns times into the museum's days.
import time { Date }
import zone { Zone }
import ./findings { Span }

const widest_offset = 8 * 24h  // A TZ rule can put the clocks just over a week from UTC.

pub fn day_of(at: Moment, local: Zone) -> Date {
  // The other claims rely on this being the date that the museum's clocks show.
  claim if time.min_millis <= at.ms() <= time.max_millis { result == local.to_local(at).date }

  time.date(clock_at(at, local))
}

// A day is listed twice if the clocks change on it.
pub fn days_of(span: Span, local: Zone) -> List<Date> {
  // No day that the span touches is left out, in any time zone.
  claim every at: Moment {
    if span.has(at) { result.has(day_of(at, local)) }
  }

  // Dates run in order only between changes of the clocks, which may go back past midnight.
  clock_during(span, local).flat_map(shown => time.date(shown.from).through(time.date(shown.to)))
}

// Returns what the museum's clocks show, as the moment at which UTC shows the same.
pub fn clock_at(at: Moment, local: Zone) -> Moment { at + 1s * local.offset_at(at).seconds }

// Returns all that the clocks show during the span, in a stretch for each side of a change.
pub fn clock_during(span: Span, local: Zone) -> List<Span> {
  claim every at: Moment {
    if span.has(at) {
      any stretch in result { stretch.has(clock_at(at, local)) }
    }
  }

  var shown = List<Span>(), from = span.from
  while local.next_change(from) is some(change) and change <= span.to {
    invariant every at: Moment {
      if span.from <= at < from {
        any stretch in shown { stretch.has(clock_at(at, local)) }
      }
    }

    shown.push(clock_at_one_offset(Span { from, to: change - 1us }, local))
    from = change
  }

  shown.push(clock_at_one_offset(Span { from, to: span.to }, local))
  shown
}

fn clock_at_one_offset(span: Span, local: Zone) -> Span {
  claim every at: Moment {
    if span.has(at) and local.offset_at(at) == local.offset_at(span.from) {
      result.has(clock_at(at, local))
    }
  }

  offset = 1s * local.offset_at(span.from).seconds
  Span { from: span.from + offset, to: span.to + offset }
}

// Returns a span that holds all of the day, in any time zone.
pub fn around(day: Date) -> Span {
  Span { from: day.start_of_day() - widest_offset, to: day.start_of_day() + 24h + widest_offset }
}
