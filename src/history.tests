import time
import ./kiosk { Kiosk, on }
import ./mounts { Recording }

const outline = "- home\nFerry\n - film\n - caption\nMill\n - wheel"

type Read = (Text, Moment)

fn history_of(take kiosk: Kiosk, reads: [Read], surveys: [Moment], local: Zone) -> History {
  var taken = List<Survey>(), waiting = reads.sorted_by(read => read.1).reversed()
  for at in surveys {
    while waiting.last() is some((path, read_at)) and read_at <= at {
      kiosk.read(path, read_at)
      _ = waiting.pop()
    }

    taken.push(kiosk.survey(at))
  }

  build(taken.size, local, position => taken[position])
}

// Returns Ferry's verdicts for days 1 to 5. The home screen is shown a little later each day, so
// that even relatime records it.
fn ferry_days(
  recording: Recording,
  reads: [Read],
  survey_days: [Int] = [1, 2, 3, 4, 5],
  local: Zone = Zone.new_utc(),
) -> List<Verdict> {
  var all_reads = copy reads
  for day in 1..=5 { all_reads.push(("home", on(day, 8h + 1m * day))) }
  history =
    history_of(Kiosk(outline, recording), all_reads, survey_days.map(day => on(day, 5m)), local)
  [1, 2, 3, 4, 5].map(day => history.verdict(["Ferry"], time.date(on(day))))
}

const partial: Verdict = :unknown(:not_surveyed)

test "a read of any of a story's own files opens it for that day" {
  expect ferry_days(:every_read, [(each("film", "caption"), on(3, 14h))])
    == [partial, :unopened, :opened, :unopened, partial]
}

test "under relatime, a read leaves the next day unknown" {
  expect ferry_days(:daily, [("film", on(2, 14h)), ("film", on(3, 10h))])
    == [partial, :opened, :unknown(:hidden), :unopened, partial]
}

test "missed surveys only cost the days before a read" {
  expect ferry_days(:every_read, [("film", on(4, 14h))], survey_days: [1, 3, 5])
    == [partial, :unopened, :unknown(:hidden), :opened, partial]
}

test "a frozen disk gives no verdict" {
  expect ferry_days(:frozen, [("film", on(3, 14h))])[1..4].all(day => day == :unknown(:unrecorded))
}

test "times that never move give no verdict, whatever the mount says" {
  history = history_of(Kiosk(outline), [], [on(1), on(2), on(3)], Zone.new_utc())
  expect history.verdict(["Ferry"], time.date(on(2))) == :unknown(:still)
}

test "days are the museum's, and not UTC's" {
  tokyo = zone.parse_posix("JST-9") else panic("it's a valid rule")
  expect ferry_days(:every_read, [("film", on(2, 16h))], local: tokyo)
    == [partial, :unknown(:hidden), :opened, :unopened, partial]
}

test "a sweep that runs past midnight and past a survey spoils both days" {
  sweep: List<Read> = [
    ("wheel", on(2, 23h + 50m)),
    ("caption", on(3, 2m)),
    ("film", on(3, 20m)),
    ("home", on(3, 30m)),
  ]
  expect ferry_days(:daily, sweep)
    == [partial, :unknown(:sweep), :unknown(:sweep), :unknown(:hidden), partial]
}

// The rest of this file plays out what really happens at a kiosk, and holds the verdicts to that.
table Story | title: Str | files: Str {
  ferry     | "Ferry"    | "film map"
  mill      | "Mill"     | "wheel map"
  nets      | "Nets"     | "nets"
  town      | "Town"     | "map"
}

type Minutes = Int where 0 <= it <= 2000

type Event =
  | visit(Story)
  | wait(Minutes)
  | next_day  // a day passes, and a survey is taken
  | survey
  | backup
  | replace_file(Story)
  | remount(Recording)
  | toggle_loan  // the story Mill starts or stops showing Ferry's film as well

type World {
  kiosk: Kiosk,
  now: Moment,
  is_film_lent: Bool = false,
  surveys: List<Survey> = [],
  visits: Set<(Story, Date)> = Set(),
}

fn files_of(story: Story, is_film_lent: Bool) -> List<Text> {
  var files: List<Text> = story.files.words().map(name => "{name}")
  if story == :mill and is_film_lent { files.push("film") }
  files
}

fn outline_of(is_film_lent: Bool) -> Text {
  var text = "- home\n"
  for story in Story.all {
    text.add("{story.title}\n")
    for name in files_of(story, is_film_lent) { text.add(" - {name}\n") }
  }

  text
}

fn World.take_survey(edit self) { @surveys.push(@kiosk.survey(@now)) }

// A survey follows each change of the mount or the menu, since no program could notice one that was
// made and undone between two surveys.
fn World.play(edit self, event: Event) {
  @now += 1s
  match event {
    :visit(story) => {
      @kiosk.read("home", @now)
      for name in files_of(story, @is_film_lent) { @kiosk.read(name, @now) }
      @visits.add((story, time.date(@now)))
    }
    :wait(minutes) => @now += 1m * minutes
    :next_day => @now += 24h
    :survey => {}
    :backup => for name in @kiosk.files.keys() { @kiosk.read(name, @now) }
    :replace_file(story) => {
      edit file = @kiosk.file(files_of(story, false)[0])
      (file.accessed, file.changed) = (@now, @now)
    }
    :remount(recording) => for _, edit file in @kiosk.files { file.recording = recording }
    :toggle_loan => {
      @is_film_lent = not @is_film_lent
      @kiosk.outline = outline_of(@is_film_lent)
    }
  }

  if event is :next_day | :survey | :remount(_) | :toggle_loan { @take_survey() }
}

fn expect_true_verdicts(is_strict: Bool, events: [Event]) {
  kiosk = Kiosk(outline_of(false), if is_strict { :every_read } else { :daily })
  var world = World { kiosk, now: on(1) }
  for event in events { world.play(event) }
  world.play(:next_day)

  history = build(world.surveys.size, Zone.new_utc(), position => world.surveys[position])
  for day in time.date(on(0)).through(time.date(world.now + 24h)) {
    for story in Story.all {
      match history.verdict([story.title], day) {
        :opened => expect world.visits.has((story, day))
        :unopened => expect not world.visits.has((story, day))
        :unknown(_) => {}
      }
    }
  }
}

test "no verdict contradicts what visitors really did" (is_strict: Bool, events: List<Event>) {
  expect_true_verdicts(is_strict, events)
}

test "a backup that relatime half hid is caught after a remount" {
  last = each(Event.survey, Event.visit(:town))
  expect_true_verdicts(false, [
    :visit(:mill),
    :survey,
    :wait(90),
    :backup,
    :remount(:every_read),
    last,
  ])
}

test "a backup is caught after one of its access times was set back" {
  expect_true_verdicts(true, [
    :survey,
    :wait(90),
    :backup,
    :survey,
    :visit(:town),
    :remount(:date_only),
    :visit(:nets),
    :remount(:every_read),
  ])
}
