import time
import ./kiosk { Kiosk, date_of, on, zone_of }
import ./mounts { Recording }

// The film was copied in on day -100, and the survey starts on day 1.
fn survey_with(accessed: Moment, recording: Recording = :daily) -> Survey {
  var kiosk = Kiosk("Ferry\n - film\nMill\n - wheel", recording)
  kiosk.file("film").accessed = accessed
  Survey { ..kiosk.survey(on(1)), finished: on(1, 2m) }
}

fn ferry_days(first: Survey, local: Zone = Zone.new_utc()) -> List<Date> {
  var reads = ReadsOnRecord()
  reads.add(first)
  reads.days_read_while_open(["Ferry"], :always, local)
}

test "an access time is a read if it's after the ctime, and not after the survey's start" {
  at = each(on(-100, 1us), on(1))
  expect ferry_days(survey_with(at)) == [time.date(at)]
  expect ferry_days(survey_with(each(on(-101), on(-100), on(1, 1us), on(900)))) == []
}

test "an access time on a frozen or FAT disk is no read" {
  expect ferry_days(survey_with(on(-9), each(:frozen, :date_only))) == []
  expect ferry_days(survey_with(on(-9), each(:every_read, :daily, :lossy))) == [date_of(-9)]
}

test "a file that's shared, or may be, shows no read" {
  var first = survey_with(on(-9))
  match each(0..3) {
    0 => first.sightings[1].path = "film"
    1 => first.sightings[1].state = first.sightings[0].state
    else => first.unidentified = ["wheel"]
  }

  expect ferry_days(first) == []
}

test "a read's day is the museum's" {
  expect ferry_days(survey_with(on(-9, 16h)), zone_of("JST-9")) == [date_of(-8)]
}
