// When the museum is open.
import time { Date }

pub type Weekday = Int where 1 <= it <= 7  // from Monday

// Both ends of these are included. Weekdays may wrap past Sunday.
pub data Dates { first: Date, last: Date } where first <= last
pub data Weekdays { first: Weekday, last: Weekday }

// Times that the clock shows, from midnight. The end isn't included.
pub data Opening { start: Duration, end: Duration } where 0s <= start < end <= 24h

// A rule with no openings closes the days that it covers.
pub data Rule { dates: Dates?, weekdays: Weekdays?, openings: List<Opening> }

// If no hours are given, every moment counts as open.
pub type Hours = always | given(List<Rule>)
