import ./hours_file { parse }
import ./kiosk { HoursAhead, date_of, offset_of, on, zone_of }

// The clocks change at 01:00 UTC on March 28 and October 31, which are days 28 and 245.
fn berlin() -> Zone { zone_of("CET-1CEST,M3.5.0,M10.5.0/3") }

// Returns the open days among March 1 to 9, which start on a Monday.
fn open_days(text: Str) -> List<Int> {
  week: List<Int> = [1, 2, 3, 4, 5, 6, 7, 8, 9]
  week.filter(day => not parse(text).is_closed_on(date_of(day), berlin()))
}

test "ranges include both ends, and a day that no line covers is closed" {
  expect open_days("Tue-Thu 10:00-17:00") == [2, 3, 4, 9]
  expect open_days("Sat-Mon 10:00-17:00") == [1, 6, 7, 8]
  expect open_days("Mon-Mon 00:00-24:00") == [1, 8]
  expect open_days("2027-03-03..2027-03-05 10:00-17:00") == [3, 4, 5]
}

test "a line's dates and weekdays both have to fit" {
  expect open_days("2027-03-02..2027-03-08 Sun-Tue 10:00-17:00") == [2, 7, 8]
}

test "the last line that covers a day decides it" {
  expect open_days("Mon-Wed 10:00-17:00\n2027-03-02 closed") == [1, 3, 8, 9]
  expect open_days("2027-03-02 closed\nMon-Wed 10:00-17:00") == [1, 2, 3, 8, 9]
  expect not parse("Mon 10:00-17:00\nMon 19:00-22:00").is_open_at(on(1, 12h), berlin())
}

test "a span includes its start and not its end" {
  hours = parse("Mon 10:00-17:00 19:00-24:00")
  (edge, opens) = each((10h, true), (17h, false), (19h, true), (24h, false))
  expect hours.is_open_at(on(1, edge - 1h), berlin()) == opens
  expect hours.is_open_at(on(1, edge - 1h) - 1us, berlin()) != opens
}

test "a time that the clocks show twice is open both times" {
  hours = parse("Sun 02:15-02:30")
  expect [20m, 50m, 80m, 110m].map(at => hours.is_open_at(on(245, at), berlin()))
    == [true, false, true, false]
  expect hours.open_days_of(Span { from: on(245, 30m), to: on(245, 74m) }, berlin()) == []
  expect hours.open_days_of(Span { from: on(245, 45m), to: on(245, 100m) }, berlin())
    .has(date_of(245))
}

test "a day is closed if the clocks skip all of its hours" {
  expect parse("Sun 02:00-03:00").is_closed_on(date_of(28), berlin())
  expect not parse("Sun 02:00-03:01").is_closed_on(date_of(28), berlin())
}

type HalfHours = Int where 0 <= it <= 47
type Jump = Int where -4 <= it <= 4

fn clock_text(half_hours: Int) -> Text {
  "{(half_hours / 2).zero_pad(2)}:{(half_hours % 2 * 30).zero_pad(2)}"
}

test "a span's open days are those found by watching the clock" (
  ends: (HalfHours, HalfHours),
  ahead: HoursAhead,
  jump: Jump,
  change_time: HalfHours,
  lead: HalfHours,
  length: HalfHours,
) {
  (start, end) = (min(ends.0, ends.1), max(ends.0, ends.1) + 1)
  hours = parse("Tue-Wed {clock_text(start)}-{clock_text(end)}")
  (change, before, after) = (on(3, 30m * change_time), 1h * ahead, 1h * ahead + 30m * jump)
  local = Zone.from_changes(offset_of(before), [(change, offset_of(after))])

  from = change - 30m * lead
  var expected = Set<Date>()
  for step in 0..=length {
    at = from + 30m * step
    shown = at + if at < change { before } else { after }
    is_open = [2, 3].any(day => on(day, 30m * start) <= shown < on(day, 30m * end))
    expect hours.is_open_at(at, local) == is_open
    if is_open { expected.add(time.date(shown)) }
  }

  expect Set.of(hours.open_days_of(Span { from, to: from + 30m * length }, local)) == expected
}
