// Turns times into the museum's days.
import time { Date }
import zone { Zone }
import ./findings { Span }

pub fn day_of(at: Moment, local: Zone) -> Date {
  // The other claims rely on this being the date that the museum's clocks show.
  claim if time.min_millis <= at.ms() <= time.max_millis { result == local.to_local(at).date }

  time.date(at + 1s * local.offset_at(at).seconds)
}

// A day is listed twice if the clocks change on it.
pub fn days_of(span: Span, local: Zone) -> List<Date> {
  // No day that the span touches is left out, in any time zone.
  claim every at: Moment {
    if span.has(at) { result.has(day_of(at, local)) }
  }

  // Dates run in order only between changes of the clocks, which may go back past midnight.
  var days = List<Date>(), from = span.from
  while local.next_change(from) is some(change) and change <= span.to {
    invariant every at: Moment {
      if span.from <= at < from { days.has(day_of(at, local)) }
    }

    days.append(days_at_one_offset(Span { from, to: change - 1us }, local))
    from = change
  }

  days + days_at_one_offset(Span { from, to: span.to }, local)
}

fn days_at_one_offset(span: Span, local: Zone) -> List<Date> {
  claim every at: Moment {
    if span.has(at) and local.offset_at(at) == local.offset_at(span.from) {
      result.has(day_of(at, local))
    }
  }

  offset = 1s * local.offset_at(span.from).seconds
  time.date(span.from + offset).through(time.date(span.to + offset))
}
