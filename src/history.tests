import time
import ./kiosk { Kiosk, on }
import ./mounts { Recording }

const outline = "- home\nFerry\n - film\n - caption\nMill\n - wheel"

type Read = (Text, Moment)

fn history_of(take kiosk: Kiosk, reads: [Read], surveys: [Moment], local: Zone) -> History {
  var taken = List<Survey>(), waiting = reads.sorted_by(read => read.1).reversed()
  for at in surveys {
    while waiting.last() is some((path, read_at)) and read_at <= at {
      kiosk.read(path, read_at)
      _ = waiting.pop()
    }

    taken.push(kiosk.survey(at))
  }

  build(taken.size, local, position => taken[position])
}

// Returns Ferry's verdicts for days 1 to 5. The home screen is shown a little later each day, so
// that even relatime records it.
fn ferry_days(
  recording: Recording,
  reads: [Read],
  survey_days: [Int] = [1, 2, 3, 4, 5],
  local: Zone = Zone.new_utc(),
) -> List<Verdict> {
  var all_reads = copy reads
  for day in 1..=5 { all_reads.push(("home", on(day, 8h + 1m * day))) }
  history =
    history_of(Kiosk(outline, recording), all_reads, survey_days.map(day => on(day, 5m)), local)
  [1, 2, 3, 4, 5].map(day => history.verdict(["Ferry"], time.date(on(day))))
}

const partial: Verdict = :unknown(:not_surveyed)

test "a read of any of a story's own files opens it for that day" {
  expect ferry_days(:every_read, [(each("film", "caption"), on(3, 14h))])
    == [partial, :unopened, :opened, :unopened, partial]
}

test "under relatime, a read leaves the next day unknown" {
  expect ferry_days(:daily, [("film", on(2, 14h)), ("film", on(3, 10h))])
    == [partial, :opened, :unknown(:hidden), :unopened, partial]
}

test "missed surveys only cost the days before a read" {
  expect ferry_days(:every_read, [("film", on(4, 14h))], survey_days: [1, 3, 5])
    == [partial, :unopened, :unknown(:hidden), :opened, partial]
}

test "a frozen disk gives no verdict" {
  expect ferry_days(:frozen, [("film", on(3, 14h))])[1..4].all(day => day == :unknown(:unrecorded))
}

test "times that never move give no verdict, whatever the mount says" {
  history = history_of(Kiosk(outline), [], [on(1), on(2), on(3)], Zone.new_utc())
  expect history.verdict(["Ferry"], time.date(on(2))) == :unknown(:still)
}

test "days are the museum's, and not UTC's" {
  tokyo = zone.parse_posix("JST-9") else panic("it's a valid rule")
  expect ferry_days(:every_read, [("film", on(2, 16h))], local: tokyo)
    == [partial, :unknown(:hidden), :opened, :unopened, partial]
}

test "a sweep that runs past midnight and past a survey spoils both days" {
  sweep: List<Read> = [
    ("wheel", on(2, 23h + 50m)),
    ("caption", on(3, 2m)),
    ("film", on(3, 20m)),
    ("home", on(3, 30m)),
  ]
  expect ferry_days(:daily, sweep)
    == [partial, :unknown(:sweep), :unknown(:sweep), :unknown(:hidden), partial]
}
