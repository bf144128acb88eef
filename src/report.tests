import time
import zone { Zone }
import ./kiosk { Kiosk, on }
import ./survey { Survey }

fn date(day: Int) -> Date { time.date(on(day)) }

// The surveys are on days 1 to 6, and Mill is taken off the menu after the second.
fn six_days() -> History {
  history.build(6, Zone.new_utc(), position => {
    Kiosk(if position < 2 { "Mill\n - wheel\nFerry\n - film" } else { "Ferry\n - film" })
      .survey(on(position + 1))
  })
}

test "neglect takes enough days that could be judged" {
  expect standing_of([:unopened, :unknown(:sweep), :unopened], 2) == :neglected
  expect standing_of([:unopened, :unknown(:sweep), :unopened], 3) == :unjudged
  expect standing_of([:opened, :unopened, :unopened], 2) == :opened
  expect standing_of([], 1) == :unjudged
}

test "a period includes both of its ends, and stays within the surveys" {
  expect period(six_days(), none, none).size == 6
  expect period(six_days(), date(2), date(3)) == [date(2), date(3)]
  expect period(six_days(), date(6), date(900)) == [date(6)]
  expect period(six_days(), date(3), date(2)) == []
}

test "a story that has left the menu is listed only for the days that it was there" {
  expect rows(six_days(), [date(2)], 7).map(row => (row.trail[0], row.is_in_menu))
    == [("Ferry", true), ("Mill", false)]
  expect rows(six_days(), [date(4)], 7).map(row => row.trail[0]) == ["Ferry"]
}

test "stories that have left the menu keep their order, whichever was opened first" {
  var kiosk = Kiosk("Mill\n - wheel\nFerry\n - film")
  kiosk.read(each("wheel", "film"), on(1, 11h))
  surveys = [kiosk.survey(on(1, 18h)), Kiosk("Nets").survey(on(2))]
  past = history.build(2, Zone.new_utc(), position => surveys[position])
  expect rows(past, [date(1)], 7).map(row => row.trail[0]) == ["Nets", "Mill", "Ferry"]
}

// These are in byte order, which is neither the alphabet's nor that of the numbers.
table Denied | path: Str {
  zoo        | "Zoo"
  ten        | "a/10"
  two        | "a/2"
  school     | "école"
}

type Hours = Int where 0 <= it <= 60
type Offset = Int where -12 <= it <= 14
type DayNumber = Int where 0 <= it <= 12
type Round { pause: Hours, length: Hours, denied: List<Denied> }

test "a period's unexamined paths are those of the surveys that reach it" (
  first: Round,
  second: Round,
  rest: List<Round>,
  ahead: Offset,
  from: DayNumber,
  length: DayNumber,
) {
  var surveys = List<Survey>(), now = on(1)
  for round in [first, second] + rest {
    var survey = Kiosk("Ferry\n - film").survey(now + 1h * round.pause)
    survey.finished = survey.started + 3m * round.length
    survey.unidentified = round.denied.map(denied => denied.path)
    now = survey.finished + 1s
    surveys.push(survey)
  }

  days = date(from).through(date(from + length))
  var expected = List<(Text, Date)>()
  for denied in Denied.all {
    var latest: Date? = none
    for at, survey in surveys {
      (before, after) = (surveys.get(at - 1) else survey, surveys.get(at + 1) else survey)
      reach = time.date(before.started + 1h * ahead).through(time.date(after.finished + 1h * ahead))
      if survey.unidentified.has(denied.path) and days.any(day => reach.has(day)) {
        latest = time.date(survey.started + 1h * ahead)
      }
    }

    if latest is some(day) { expected.push((denied.path, day)) }
  }

  local = Zone.from_changes(zone.Offset { seconds: 3600 * ahead, name: "" }, [])
  past = history.build(surveys.size, local, position => surveys[position])
  expect unexamined_paths(past, days) == expected
}
