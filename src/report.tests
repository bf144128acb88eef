import time
import zone { Zone }
import ./kiosk { Kiosk, on }

fn date(day: Int) -> Date { time.date(on(day)) }

// The surveys are on days 1 to 6, and Mill is taken off the menu after the second.
fn six_days() -> History {
  history.build(6, Zone.new_utc(), position => {
    Kiosk(if position < 2 { "Mill\n - wheel\nFerry\n - film" } else { "Ferry\n - film" })
      .survey(on(position + 1))
  })
}

test "neglect takes enough days that could be judged" {
  expect standing_of([:unopened, :unknown(:sweep), :unopened], 2) == :neglected
  expect standing_of([:unopened, :unknown(:sweep), :unopened], 3) == :unjudged
  expect standing_of([:opened, :unopened, :unopened], 2) == :opened
  expect standing_of([], 1) == :unjudged
}

test "a period includes both of its ends, and stays within the surveys" {
  expect period(six_days(), none, none).size == 6
  expect period(six_days(), date(2), date(3)) == [date(2), date(3)]
  expect period(six_days(), date(6), date(900)) == [date(6)]
  expect period(six_days(), date(3), date(2)) == []
}

test "a story that has left the menu is listed only for the days that it was there" {
  expect rows(six_days(), [date(2)], 7).map(row => (row.trail[0], row.is_in_menu))
    == [("Ferry", true), ("Mill", false)]
  expect rows(six_days(), [date(4)], 7).map(row => row.trail[0]) == ["Ferry"]
}
