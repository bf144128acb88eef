import time
import zone { Zone }
import ./history { history_of }
import ./kiosk { HoursAhead, Kiosk, date_of, offset_of, on }
import ./survey { Survey }

// The surveys are on days 1 to 6, and Mill is taken off the menu after the second.
fn six_days() -> History {
  history_of(Kiosk("Mill\n - wheel\nFerry\n - film").survey_daily(1, 6, (kiosk, day) => {
    if day == 2 { kiosk.outline = "Ferry\n - film" }
  }))
}

test "neglect takes enough days that could be judged" {
  expect standing_of([:unopened, :unknown(:sweep), :unopened], 2) == :neglected
  expect standing_of([:unopened, :unknown(:sweep), :unopened], 3) == :unjudged
  expect standing_of([:opened, :unopened, :unopened], 2) == :opened
  expect standing_of([], 1) == :unjudged
}

test "a period includes both of its ends, and stays within the surveys" {
  expect period(six_days(), none, none).size == 6
  expect period(six_days(), date_of(2), date_of(3)) == [date_of(2), date_of(3)]
  expect period(six_days(), date_of(6), date_of(900)) == [date_of(6)]
  expect period(six_days(), date_of(3), date_of(2)) == []
}

test "a story that has left the menu is listed only for the days that it was there" {
  expect rows(six_days(), [date_of(2)], 7).map(row => (row.trail[0], row.is_in_menu))
    == [("Ferry", true), ("Mill", false)]
  expect rows(six_days(), [date_of(4)], 7).map(row => row.trail[0]) == ["Ferry"]
}

test "stories that have left the menu keep their order, whichever was opened first" {
  var kiosk = Kiosk("Mill\n - wheel\nFerry\n - film")
  kiosk.read(each("wheel", "film"), on(1, 11h))
  past = history_of([kiosk.survey(on(1, 18h)), Kiosk("Nets").survey(on(2))])
  expect rows(past, [date_of(1)], 7).map(row => row.trail[0]) == ["Nets", "Mill", "Ferry"]
}

// These are in byte order, which is neither the alphabet's nor that of the numbers.
table Denied | path: Str {
  zoo        | "Zoo"
  ten        | "a/10"
  two        | "a/2"
  school     | "école"
}

type UpToSixty = Int where 0 <= it <= 60
type DayNumber = Int where 0 <= it <= 12

// One survey. The pause before it is in hours, and its length is in steps of three minutes.
type Round { pause: UpToSixty, length: UpToSixty, denied: List<Denied> }

test "a period's unexamined paths are those of the surveys that reach it" (
  first: Round,
  second: Round,
  rest: List<Round>,
  ahead: HoursAhead,
  from: DayNumber,
  length: DayNumber,
) {
  var surveys = List<Survey>(), now = on(1)
  for round in [first, second] + rest {
    var survey = Kiosk("Ferry\n - film").survey(now + 1h * round.pause)
    survey.finished = survey.started + 3m * round.length
    survey.unidentified = round.denied.map(denied => denied.path)
    now = survey.finished + 1s
    surveys.push(survey)
  }

  days = date_of(from).through(date_of(from + length))
  var expected = List<(Text, Date)>()
  for denied in Denied.all {
    var latest: Date? = none
    for at, survey in surveys {
      (before, after) = (surveys.get(at - 1) else survey, surveys.get(at + 1) else survey)
      reach = time.date(before.started + 1h * ahead).through(time.date(after.finished + 1h * ahead))
      if survey.unidentified.has(denied.path) and days.any(day => reach.has(day)) {
        latest = time.date(survey.started + 1h * ahead)
      }
    }

    if latest is some(day) { expected.push((denied.path, day)) }
  }

  local = Zone.from_changes(offset_of(1h * ahead), [])
  expect unexamined_paths(history_of(surveys, local: local), days) == expected
}
