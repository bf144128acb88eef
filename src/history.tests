import ./hours_file
import ./kiosk { Kiosk, date_of, numbered_outline, on, zone_of }
import ./mounts { Recording }
import ./report

const outline = "- home\nFerry\n - film\n - caption\nMill\n - wheel"

type Read = (Text, Moment)

pub fn history_of(
  surveys: [Survey],
  hours: Hours = :always,
  local: Zone = Zone.new_utc(),
) -> History {
  build(surveys.size, local, position => surveys[position], hours)
}

// Makes the reads, and takes a survey at each of the times in `surveys`.
fn history_after(
  take kiosk: Kiosk,
  reads: [Read],
  surveys: [Moment],
  hours: Hours = :always,
  local: Zone = Zone.new_utc(),
) -> History {
  var taken = List<Survey>(), waiting = reads.sorted_by(read => read.1).reversed()
  for at in surveys {
    while waiting.last() is some((path, read_at)) and read_at <= at {
      kiosk.read(path, read_at)
      _ = waiting.pop()
    }

    taken.push(kiosk.survey(at))
  }

  history_of(taken, hours, local)
}

// Returns Ferry's verdicts for days 1 to 5. The home screen is shown a little later each day, so
// that even relatime records it.
fn ferry_days(
  recording: Recording,
  reads: [Read],
  survey_days: [Int] = [1, 2, 3, 4, 5],
  local: Zone = Zone.new_utc(),
  hours: Hours = :always,
) -> List<Verdict> {
  var all_reads = copy reads
  for day in 1..=5 { all_reads.push(("home", on(day, 8h + 1m * day))) }
  history = history_after(
    Kiosk(outline, recording),
    all_reads,
    survey_days.map(day => on(day, 5m)),
    hours,
    local,
  )
  [1, 2, 3, 4, 5].map(day => history.verdict(["Ferry"], date_of(day)))
}

const partial: Verdict = :unknown(:not_surveyed)

test "a read of any of a story's own files opens it for that day" {
  expect ferry_days(:every_read, [(each("film", "caption"), on(3, 14h))])
    == [partial, :unopened, :opened, :unopened, partial]
}

test "an empty file can prove a visit, and rule one out" {
  var kiosk = Kiosk(outline, :every_read)
  kiosk.file("wheel").is_empty = true
  (path, verdict) = each(("wheel", Verdict.opened), ("home", Verdict.unopened))
  history = history_after(kiosk, [(path, on(2, 11h))], [on(1), on(2), on(3)])
  expect history.verdict(["Mill"], date_of(2)) == verdict
}

test "under relatime, a read leaves the next day unknown" {
  expect ferry_days(:daily, [("film", on(2, 14h)), ("film", on(3, 10h))])
    == [partial, :opened, :unknown(:hidden), :unopened, partial]
}

test "missed surveys only cost the days before a read" {
  expect ferry_days(:every_read, [("film", on(4, 14h))], survey_days: [1, 3, 5])
    == [partial, :unopened, :unknown(:hidden), :opened, partial]
}

test "a frozen disk gives no verdict" {
  expect ferry_days(:frozen, [("film", on(3, 14h))])[1..4].all(day => day == :unknown(:unrecorded))
}

test "times that never move give no verdict, whatever the mount says" {
  history = history_after(Kiosk(outline), [], [on(1), on(2), on(3)])
  expect history.verdict(["Ferry"], date_of(2)) == :unknown(:still)
}

test "days are the museum's, and not UTC's" {
  expect ferry_days(:every_read, [("film", on(2, 16h))], local: zone_of("JST-9"))
    == [partial, :unknown(:hidden), :opened, :unopened, partial]
}

test "a sweep that runs past midnight and past a survey spoils both days" {
  sweep: List<Read> = [
    ("wheel", on(2, 23h + 50m)),
    ("caption", on(3, 2m)),
    ("film", on(3, 20m)),
    ("home", on(3, 30m)),
  ]
  expect ferry_days(:daily, sweep)
    == [partial, :unknown(:sweep), :unknown(:sweep), :unknown(:hidden), partial]
}

test "a day with several sweeps is given the surest sign" {
  span = Span { from: on(1), to: on(1, 1h) }
  found = [Sign.blanket, :decoy, :burst].map(sign => Sweep { span, sign })
  expect days_swept_by(found, Zone.new_utc()).values() == [:decoy]
}

// The second survey comes too soon to say what the visits left alone, and a denied path keeps the
// third from saying which files are stories' own.
test "a denied path can make a sweep of visits on a day outside its survey's reach" {
  (is_denied, verdict) = each((false, Verdict.opened), (true, Verdict.unknown(:sweep)))
  var kiosk = Kiosk(numbered_outline(10), :every_read)
  var surveys: List<Survey> = [kiosk.survey(on(1, 5m))]
  kiosk.read_first(3, on(1, 23h + 30m), 1m)
  surveys.push(kiosk.survey(on(2, 5m)))
  if is_denied { kiosk.denied = ["9"] }
  surveys.push(kiosk.survey(on(3, 5m)))

  history = history_of(surveys)
  expect history.verdict(["S0"], date_of(1)) == verdict
  expect report.unexamined_paths(history, [date_of(1)]) == []
}

fn daytime() -> Hours { hours_file.parse("Mon-Sun 10:00-13:00 14:00-17:00") }

test "only a read at an open moment proves a visit, and a later one may have overwritten it" {
  (time_of_day, verdict) = each(
    (10h - 1us, Verdict.unopened),
    (10h, Verdict.opened),
    (13h + 30m, Verdict.unknown(:outside_hours)),
    (17h - 1us, Verdict.opened),
    (17h, Verdict.unknown(:outside_hours)),
  )
  expect ferry_days(:every_read, [("film", on(3, time_of_day))], hours: daytime())
    == [partial, :unopened, verdict, :unopened, partial]
}

test "under relatime, a read costs just the days that are open in the next 24 hours" {
  outside: Verdict = :unknown(:outside_hours)
  (time_of_day, expected) = each(
    (3h, [outside, :unopened]),
    (11h, [Verdict.opened, :unknown(:hidden)]),
    (20h, [outside, outside]),
  )
  expect ferry_days(:daily, [("film", on(2, time_of_day))], hours: daytime())[1..3] == expected
}

test "a read outside opening hours ranks before a read on another day" {
  reads: List<Read> = [("film", on(2, 11h)), ("caption", on(2, 20h))]
  expect ferry_days(:daily, reads, hours: daytime())[1..3] == [:opened, :unknown(:outside_hours)]
  expect combine(:unknown(:outside_hours), :unknown(:wrong_time)) == :unknown(:wrong_time)
}

test "a closed day is closed whatever was read, even at either end of the surveys" {
  hours = hours_file.parse("Tue 10:00-17:00")
  expect ferry_days(:every_read, [("film", on(3, 11h))], hours: hours)
    == [:closed, :unopened, :closed, :closed, :closed]
}

test "a day can be quiet only if something was read on it, at any hour" {
  (day, verdict) = each((2, Verdict.unopened), (1, Verdict.unknown(:still)))
  reads: List<Read> = [("home", on(day, 3h))]
  history = history_after(Kiosk(outline), reads, [on(1), on(2), on(3)], daytime())
  expect history.verdict(["Ferry"], date_of(2)) == verdict
}

test "a doubt that's over before opening costs nothing" {
  (cleared, verdict) = each((10h - 1us, Verdict.unopened), (10h, Verdict.unknown(:missing)))
  var kiosk = Kiosk(outline)
  var surveys: List<Survey> = [on(1), on(2), on(2, cleared)].map(at => kiosk.survey(at))
  surveys[1].sightings[1].state = none
  kiosk.read("home", on(2, 11h))
  surveys.push(kiosk.survey(on(3)))
  history = history_of(surveys, daytime())
  expect history.verdict(["Ferry"], date_of(2)) == verdict
}

// Returns Mill's verdict for day 2. Each survey has its time, and whether Mill was in the menu.
fn mill_day(surveys: [(Moment, Bool)]) -> Verdict {
  var kiosk = Kiosk(outline, :every_read), taken = List<Survey>()
  for (at, is_listed) in surveys {
    kiosk.outline = if is_listed { outline } else { outline.trim_suffix("Mill\n - wheel") }
    kiosk.read("home", at - 1h)
    taken.push(kiosk.survey(at))
  }

  history_of(taken, daytime()).verdict(["Mill"], date_of(2))
}

test "a day out of the menu while open isn't quiet, though the menu changed while closed" {
  surveys: List<(Moment, Bool)> = each(
    [(on(1, 5m), true), (on(2, 5m), false), (on(3, 5m), false)],
    [(on(1, 23h), false), (on(2, 23h), false), (on(3, 23h), true)],
    [(on(1), true), (on(2, 8h), false), (on(2, 18h), false), (on(3), true)],
    [(on(1), false), (on(2, 13h), false), (on(2, 13h + 30m), true), (on(3), true)],
  )
  expect mill_day(surveys) == :unknown(:changed)
}

test "a day out of the menu only while closed can be quiet" {
  surveys: List<(Moment, Bool)> = each(
    [(on(1), false), (on(2, 1h), false), (on(2, 9h), true), (on(3), true)],
    [(on(1), true), (on(2, 17h), true), (on(2, 20h), false), (on(3), false)],
  )
  expect mill_day(surveys) == :unopened
}

test "a read on the first survey's day follows the rules for shared files, sweeps and hours" {
  (path, at, decoy_read, verdict, is_set_aside) = each(
    ("film", on(1, 11h), on(0), Verdict.opened, false),
    ("film", on(0, 11h), on(-1), partial, false),
    ("film", on(1, 8h), on(0), partial, true),
    ("map", on(1, 11h), on(0), partial, false),
    ("map", on(1, 8h), on(0), partial, false),
    ("film", on(1, 11h), on(1, 2h), Verdict.unknown(:sweep), false),
    ("film", on(1, 8h), on(1, 23h), Verdict.unknown(:sweep), false),
  )
  kiosk = Kiosk("! decoy\nFerry\n - film\n - map\nTown\n - map")
  reads: List<Read> = [(path, at), ("decoy", decoy_read)]
  history = history_after(kiosk, reads, [on(1, 18h), on(2)], daytime())
  day = date_of(1)
  expect history.verdict(["Ferry"], day) == verdict
  expect history.days_set_aside(["Ferry"], [day]).has(day) == is_set_aside
}

test "if the first survey runs past midnight, a visit before it is before the period" {
  var kiosk = Kiosk(outline)
  kiosk.read("film", on(1, 11h))
  surveys = [Survey { ..kiosk.survey(on(2) - 1s), finished: on(2, 1s) }, kiosk.survey(on(3))]
  history = history_of(surveys)
  expect history.verdict(["Ferry"], history.first_day) == partial
  expect history.last_opened_before(["Ferry"], history.first_day) == date_of(1)
}

// Returns when Ferry was last opened before day 4. The surveys are on days `first` to 5.
fn ferry_last_opened(reads: [Read], first: Int, hours: Hours = :always) -> Date? {
  kiosk = Kiosk("! decoy\n- home\nFerry\n - film\n - caption\n - map\nTown\n - map", :every_read)
  surveys = [1, 2, 3, 4, 5].filter(day => day >= first).map(day => on(day, 5m))
  history_after(kiosk, reads, surveys, hours).last_opened_before(["Ferry"], date_of(4))
}

test "a story was last opened on the day of its latest read before the limit" {
  first = each(1..=5)
  (at, day) = each((on(1, 10h), 2), (on(4) - 1us, 3), (on(4), 2), (on(4, 11h), 2))
  expect ferry_last_opened([("film", on(2, 11h)), ("caption", at)], first) == date_of(day)
  expect ferry_last_opened([], first) is none
}

test "a shared file, a swept day and a closed moment don't say when a story was last opened" {
  passed_over: List<Read> = each(
    [("map", on(3, 11h))],
    [("caption", on(3, 11h)), ("decoy", on(3, 23h))],
    [("caption", on(3, 17h))],
  )
  first = each(1..=5)
  expect ferry_last_opened(passed_over, first, daytime()) is none
  expect ferry_last_opened(passed_over + [("film", on(2, 11h))], first, daytime()) == date_of(2)
}

// A backup on day -50 would have left just the same access times.
test "an old read looks swept if every other file has been read since" {
  (wheel_read, is_given) = each((-60, true), (-40, false))
  reads: List<Read> = [
    ("film", on(-50)),
    ("caption", on(-50)),
    ("wheel", on(wheel_read)),
    ("home", on(0)),
  ]
  history = history_after(Kiosk(outline), reads, [on(1), on(2)])
  expect history.last_opened_before(["Ferry"], date_of(1))
    == if is_given { date_of(-50) } else { none }
}
