// Reads the museum's opening hours, from lines like these:
//
//     Tue-Sun 10:00-17:00
//     2027-06-01..2027-08-31 Fri 10:00-17:00 19:00-22:00
//     2027-12-25 closed
import time { Date, TimeOfDay }
import ./hours { Dates, Hours, Opening, Rule, Weekday, Weekdays }

const weekday_names: List<Text> = ["Mon", "Tue", "Wed", "Thu", "Fri", "Sat", "Sun"]

pub table Mistake | message: LogLine {
  no_days         | "has to start with days, such as Mon, Tue-Sun or 2027-06-01..2027-08-31"
  backward_dates  | "has dates that run backward"
  bad_times       | "needs closed after its days, or else spans such as 09:30-17:00, up to 24:00"
  backward_span   | "has a span that doesn't end after it starts"
  overlap         | "has spans that overlap or are out of order"
}

pub type HoursError = at_line(Int, Mistake) | no_span

HoursError is Shown {
  fn text(self) -> LogLine {
    match self {
      :at_line(number, mistake) => "line {number} of the hours {mistake.message}"
      :no_span => "the hours give no span of time in which the museum is open"
    }
  }
}

// Returns none if the word isn't a date or a range of them.
fn parse_dates(word: Str) -> Dates? {
  (from, to) = word.cut_text("..")
  (first, last) = (try Date.parse(from), try Date.parse(to else from))
  if last < first { fail Mistake.backward_dates }
  Dates { first, last }
}

fn parse_weekday(name: Str) -> Weekday? { (try weekday_names.find(name)) + 1 }

fn parse_weekdays(word: Str) -> Weekdays? {
  (from, to) = word.cut('-')
  Weekdays { first: try parse_weekday(from), last: try parse_weekday(to else from) }
}

fn parse_time(text: Str) -> Duration {
  if text == "24:00" { return 24h }
  if text.size != "HH:MM".size { fail Mistake.bad_times }
  shown = TimeOfDay.parse(text) else fail Mistake.bad_times
  Duration.from_ms(shown.ms_since_midnight())
}

fn parse_openings(words: [Str]) -> List<Opening> {
  if words is ["closed"] { return [] }
  if words.is_empty() { fail Mistake.bad_times }

  var openings = List<Opening>()
  for word in words {
    (from, some(to)) = word.cut('-') else fail Mistake.bad_times
    (start, end) = (parse_time(from), parse_time(to))
    if end <= start { fail Mistake.backward_span }
    if openings.last() is some(previous) and start < previous.end { fail Mistake.overlap }
    openings.push(Opening { start, end })
  }

  openings
}

// Returns none for a blank line or a comment.
fn parse_line(line: Str) -> Rule? {
  var words = line.words().list()
  if (try words.first()).starts_with("#") { return none }

  dates = parse_dates(words[0])
  if dates is not none { words.remove(0) }
  weekdays = if words.first() is some(word) { parse_weekdays(word) } else { none }
  if weekdays is not none { words.remove(0) }
  if dates is none and weekdays is none { fail Mistake.no_days }

  Rule { dates, weekdays, openings: parse_openings(words) }
}

pub fn parse(text: Str) -> Hours {
  var rules = List<Rule>()
  for index, line in text.trim_prefix("\u{feff}").lines() {
    parsed = parse_line(line) catch mistake { fail HoursError.at_line(index + 1, mistake) }
    if parsed is some(rule) { rules.push(rule) }
  }

  if rules.all(rule => rule.openings.is_empty()) { fail HoursError.no_span }
  :given(rules)
}
