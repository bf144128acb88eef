import ./csv_report
import ./history { history_of }
import ./kiosk { Kiosk, date_of, on }

// The surveys run from March 29 to April 3. Ferry is opened `visits` times on April 1, and Mill is
// taken off the menu on that day.
fn turn_of_month(visits: Int) -> History {
  start = Kiosk("- home\nHarbor\n Ferry\n  - film\nTown\n Mill\n  - wheel", :every_read)
  history_of(start.survey_daily(29, 34, (kiosk, day) => {
    kiosk.read("home", on(day, 8h))
    if day == 32 {
      for visit in 0..visits { kiosk.read("film", on(day, 10h + 5m * visit)) }
      kiosk.outline = "- home\nHarbor\n Ferry\n  - film"
    }
  }))
}

fn all_days() -> List<Date> { date_of(29).through(date_of(34)) }

test "each month's calendar has its own days' marks" {
  expected = """
    Kiosk stories, 2027-03-29 to 2027-04-03
    These are days on which a story's files were read. They aren't visitor counts.

    Evidence
      At the latest survey, access times were updated at every read.

    Opened
      Harbor > Ferry: most recently on 2027-04-01

    Seem neglected
      Town > Mill (no longer in the menu): no sign of use on any day that could be judged (2 of 6)

    March 2027
              29 30 31
      Harbor
        Ferry  ?  .  .
      Town
        Mill   ?  .  .

    April 2027
               1  2  3
      Harbor
        Ferry  X  .  ?
      Town
        Mill   ?  ?  ?

    X opened    . no sign of use    ? unknown

    """
  expect render(turn_of_month(1), all_days(), 2) == expected
}

test "neither report can tell one visit from many" {
  (one, many) = (turn_of_month(1), turn_of_month(each(2, 80)))
  expect render(one, all_days(), 2) == render(many, all_days(), 2)
  expect csv_report.render(report.rows(one, all_days(), 2), all_days())
    == csv_report.render(report.rows(many, all_days(), 2), all_days())
}
