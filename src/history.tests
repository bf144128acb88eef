import time
import ./findings { Span }
import ./hours_file
import ./kiosk { Kiosk, date_of, numbered_outline, offset_of, on, zone_of }
import ./mounts { Recording }
import ./report
import ./survey { FileState, Sighting }
import ./text_report

const outline = "- home\nFerry\n - film\n - caption\nMill\n - wheel"

type Read = (Text, Moment)

pub fn history_of(
  surveys: [Survey],
  hours: Hours = :always,
  local: Zone = Zone.new_utc(),
) -> History {
  build(surveys.size, local, position => surveys[position], hours)
}

// Makes the reads, and takes a survey at each of the times in `surveys`.
fn history_after(
  take kiosk: Kiosk,
  reads: [Read],
  surveys: [Moment],
  hours: Hours = :always,
  local: Zone = Zone.new_utc(),
) -> History {
  var taken = List<Survey>(), waiting = reads.sorted_by(read => read.1).reversed()
  for at in surveys {
    while waiting.last() is some((path, read_at)) and read_at <= at {
      kiosk.read(path, read_at)
      _ = waiting.pop()
    }

    taken.push(kiosk.survey(at))
  }

  history_of(taken, hours, local)
}

// Returns Ferry's verdicts for days 1 to 5. The home screen is shown a little later each day, so
// that even relatime records it.
fn ferry_days(
  recording: Recording,
  reads: [Read],
  survey_days: [Int] = [1, 2, 3, 4, 5],
  local: Zone = Zone.new_utc(),
  hours: Hours = :always,
) -> List<Verdict> {
  var all_reads = copy reads
  for day in 1..=5 { all_reads.push(("home", on(day, 8h + 1m * day))) }
  history = history_after(
    Kiosk(outline, recording),
    all_reads,
    survey_days.map(day => on(day, 5m)),
    hours,
    local,
  )
  [1, 2, 3, 4, 5].map(day => history.verdict(["Ferry"], date_of(day)))
}

const partial: Verdict = :unknown(:not_surveyed)

test "a read of any of a story's own files opens it for that day" {
  expect ferry_days(:every_read, [(each("film", "caption"), on(3, 14h))])
    == [partial, :unopened, :opened, :unopened, partial]
}

test "an empty file can prove a visit, and rule one out" {
  var kiosk = Kiosk(outline, :every_read)
  kiosk.file("wheel").is_empty = true
  (path, verdict) = each(("wheel", Verdict.opened), ("home", Verdict.unopened))
  history = history_after(kiosk, [(path, on(2, 11h))], [on(1), on(2), on(3)])
  expect history.verdict(["Mill"], date_of(2)) == verdict
}

test "under relatime, a read leaves the next day unknown" {
  expect ferry_days(:daily, [("film", on(2, 14h)), ("film", on(3, 10h))])
    == [partial, :opened, :unknown(:hidden), :unopened, partial]
}

test "missed surveys only cost the days before a read" {
  expect ferry_days(:every_read, [("film", on(4, 14h))], survey_days: [1, 3, 5])
    == [partial, :unopened, :unknown(:hidden), :opened, partial]
}

test "a frozen disk gives no verdict" {
  expect ferry_days(:frozen, [("film", on(3, 14h))])[1..4].all(day => day == :unknown(:unrecorded))
}

test "times that never move give no verdict, whatever the mount says" {
  history = history_after(Kiosk(outline), [], [on(1), on(2), on(3)])
  expect history.verdict(["Ferry"], date_of(2)) == :unknown(:still)
}

test "days are the museum's, and not UTC's" {
  expect ferry_days(:every_read, [("film", on(2, 16h))], local: zone_of("JST-9"))
    == [partial, :unknown(:hidden), :opened, :unopened, partial]
}

test "a sweep that runs past midnight and past a survey spoils both days" {
  sweep: List<Read> = [
    ("wheel", on(2, 23h + 50m)),
    ("caption", on(3, 2m)),
    ("film", on(3, 20m)),
    ("home", on(3, 30m)),
  ]
  expect ferry_days(:daily, sweep)
    == [partial, :unknown(:sweep), :unknown(:sweep), :unknown(:hidden), partial]
}

test "a day with several sweeps is given the surest sign" {
  span = Span { from: on(1), to: on(1, 1h) }
  found = [Sign.blanket, :decoy, :burst].map(sign => Sweep { span, sign })
  expect days_swept_by(found, Zone.new_utc()).values() == [:decoy]
}

fn daytime() -> Hours { hours_file.parse("Mon-Sun 10:00-13:00 14:00-17:00") }

test "only a read at an open moment proves a visit, and a later one may have overwritten it" {
  (time_of_day, verdict) = each(
    (10h - 1us, Verdict.unopened),
    (10h, Verdict.opened),
    (13h + 30m, Verdict.unknown(:outside_hours)),
    (17h - 1us, Verdict.opened),
    (17h, Verdict.unknown(:outside_hours)),
  )
  expect ferry_days(:every_read, [("film", on(3, time_of_day))], hours: daytime())
    == [partial, :unopened, verdict, :unopened, partial]
}

test "under relatime, a read costs just the days that are open in the next 24 hours" {
  outside: Verdict = :unknown(:outside_hours)
  (time_of_day, expected) = each(
    (3h, [outside, :unopened]),
    (11h, [Verdict.opened, :unknown(:hidden)]),
    (20h, [outside, outside]),
  )
  expect ferry_days(:daily, [("film", on(2, time_of_day))], hours: daytime())[1..3] == expected
}

test "a read outside opening hours ranks before a read on another day" {
  reads: List<Read> = [("film", on(2, 11h)), ("caption", on(2, 20h))]
  expect ferry_days(:daily, reads, hours: daytime())[1..3] == [:opened, :unknown(:outside_hours)]
  expect combine(:unknown(:outside_hours), :unknown(:wrong_time)) == :unknown(:wrong_time)
}

test "a closed day is closed whatever was read, even at either end of the surveys" {
  hours = hours_file.parse("Tue 10:00-17:00")
  expect ferry_days(:every_read, [("film", on(3, 11h))], hours: hours)
    == [:closed, :unopened, :closed, :closed, :closed]
}

test "a day can be quiet only if something was read on it, at any hour" {
  (day, verdict) = each((2, Verdict.unopened), (1, Verdict.unknown(:still)))
  reads: List<Read> = [("home", on(day, 3h))]
  history = history_after(Kiosk(outline), reads, [on(1), on(2), on(3)], daytime())
  expect history.verdict(["Ferry"], date_of(2)) == verdict
}

test "a doubt that's over before opening costs nothing" {
  (cleared, verdict) = each((10h - 1us, Verdict.unopened), (10h, Verdict.unknown(:missing)))
  var kiosk = Kiosk(outline)
  var surveys: List<Survey> = [on(1), on(2), on(2, cleared)].map(at => kiosk.survey(at))
  surveys[1].sightings[1].state = none
  kiosk.read("home", on(2, 11h))
  surveys.push(kiosk.survey(on(3)))
  history = history_of(surveys, daytime())
  expect history.verdict(["Ferry"], date_of(2)) == verdict
}

// Returns Mill's verdict for day 2. Each survey has its time, and whether Mill was in the menu.
fn mill_day(surveys: [(Moment, Bool)]) -> Verdict {
  var kiosk = Kiosk(outline, :every_read), taken = List<Survey>()
  for (at, is_listed) in surveys {
    kiosk.outline = if is_listed { outline } else { outline.trim_suffix("Mill\n - wheel") }
    kiosk.read("home", at - 1h)
    taken.push(kiosk.survey(at))
  }

  history_of(taken, daytime()).verdict(["Mill"], date_of(2))
}

test "a day out of the menu while open isn't quiet, though the menu changed while closed" {
  surveys: List<(Moment, Bool)> = each(
    [(on(1, 5m), true), (on(2, 5m), false), (on(3, 5m), false)],
    [(on(1, 23h), false), (on(2, 23h), false), (on(3, 23h), true)],
    [(on(1), true), (on(2, 8h), false), (on(2, 18h), false), (on(3), true)],
    [(on(1), false), (on(2, 13h), false), (on(2, 13h + 30m), true), (on(3), true)],
  )
  expect mill_day(surveys) == :unknown(:changed)
}

test "a day out of the menu only while closed can be quiet" {
  surveys: List<(Moment, Bool)> = each(
    [(on(1), false), (on(2, 1h), false), (on(2, 9h), true), (on(3), true)],
    [(on(1), true), (on(2, 17h), true), (on(2, 20h), false), (on(3), false)],
  )
  expect mill_day(surveys) == :unopened
}

test "a read on the first survey's day follows the rules for shared files, sweeps and hours" {
  (path, at, decoy_read, verdict, is_set_aside) = each(
    ("film", on(1, 11h), on(0), Verdict.opened, false),
    ("film", on(0, 11h), on(-1), partial, false),
    ("film", on(1, 8h), on(0), partial, true),
    ("map", on(1, 11h), on(0), partial, false),
    ("map", on(1, 8h), on(0), partial, false),
    ("film", on(1, 11h), on(1, 2h), Verdict.unknown(:sweep), false),
    ("film", on(1, 8h), on(1, 23h), Verdict.unknown(:sweep), false),
  )
  kiosk = Kiosk("! decoy\nFerry\n - film\n - map\nTown\n - map")
  reads: List<Read> = [(path, at), ("decoy", decoy_read)]
  history = history_after(kiosk, reads, [on(1, 18h), on(2)], daytime())
  day = date_of(1)
  expect history.verdict(["Ferry"], day) == verdict
  expect history.days_set_aside(["Ferry"], [day]).has(day) == is_set_aside
}

test "if the first survey runs past midnight, a visit before it is before the period" {
  var kiosk = Kiosk(outline)
  kiosk.read("film", on(1, 11h))
  surveys = [Survey { ..kiosk.survey(on(2) - 1s), finished: on(2, 1s) }, kiosk.survey(on(3))]
  history = history_of(surveys)
  expect history.verdict(["Ferry"], history.first_day) == partial
  expect history.last_opened_before(["Ferry"], history.first_day) == date_of(1)
}

// Returns when Ferry was last opened before day 4. The surveys are on days `first` to 5.
fn ferry_last_opened(reads: [Read], first: Int, hours: Hours = :always) -> Date? {
  kiosk = Kiosk("! decoy\n- home\nFerry\n - film\n - caption\n - map\nTown\n - map", :every_read)
  surveys = [1, 2, 3, 4, 5].filter(day => day >= first).map(day => on(day, 5m))
  history_after(kiosk, reads, surveys, hours).last_opened_before(["Ferry"], date_of(4))
}

test "a story was last opened on the day of its latest read before the limit" {
  first = each(1..=5)
  (at, day) = each((on(1, 10h), 2), (on(4) - 1us, 3), (on(4), 2), (on(4, 11h), 2))
  expect ferry_last_opened([("film", on(2, 11h)), ("caption", at)], first) == date_of(day)
  expect ferry_last_opened([], first) is none
}

test "a shared file, a swept day and a closed moment don't say when a story was last opened" {
  passed_over: List<Read> = each(
    [("map", on(3, 11h))],
    [("caption", on(3, 11h)), ("decoy", on(3, 23h))],
    [("caption", on(3, 17h))],
  )
  first = each(1..=5)
  expect ferry_last_opened(passed_over, first, daytime()) is none
  expect ferry_last_opened(passed_over + [("film", on(2, 11h))], first, daytime()) == date_of(2)
}

// A backup on day -50 would have left just the same access times.
test "an old read looks swept if every other file has been read since" {
  (wheel_read, is_given) = each((-60, true), (-40, false))
  reads: List<Read> = [
    ("film", on(-50)),
    ("caption", on(-50)),
    ("wheel", on(wheel_read)),
    ("home", on(0)),
  ]
  history = history_after(Kiosk(outline), reads, [on(1), on(2)])
  expect history.last_opened_before(["Ferry"], date_of(1))
    == if is_given { date_of(-50) } else { none }
}

// The rest of this file plays out what really happens at a kiosk, and holds the verdicts to that.
table Story | title: Str | files: Str {
  ferry     | "Ferry"    | "film map"
  mill      | "Mill"     | "wheel map"
  nets      | "Nets"     | "nets link"
  town      | "Town"     | "map"
}

// The clocks change once, from `before` to `after`, at this time in UTC on day 4. Chile's change at
// midnight, and St John's used to go back from 00:01 to 23:01.
table Place  | at: Duration | before: Duration | after: Duration {
  utc        | 0h           | 0h               | 0h
  berlin_in  | 1h           | 1h               | 2h
  berlin_out | 1h           | 2h               | 1h
  chile_in   | 4h           | -4h              | -3h
  chile_out  | 3h           | -3h              | -4h
  st_johns   | 151m         | -150m            | -210m
}

fn Place.zone(self) -> Zone {
  Zone.from_changes(offset_of(@before), [(on(4, @at), offset_of(@after))])
}

// The true days don't come from the code that's being tested.
fn Place.clock(self, at: Moment) -> Moment {
  at + if at < on(4, @at) { @before } else { @after }
}

fn Place.date(self, at: Moment) -> Date { time.date(@clock(at)) }

// Returns the first moment of the next day.
fn Place.midnight_after(self, now: Moment) -> Moment {
  var at = now.round_down(30m) + 30m
  while @date(at) <= @date(now) { at += 30m }
  at
}

type Setup { is_strict: Bool, place: Place = :utc, has_decoy: Bool = false }
type Media = home | film | wheel | nets | map | photo | decoy
type FewMinutes = Int where 0 <= it <= 70
type Pause = Int where 0 <= it <= 10  // in minutes, so a backup takes up to an hour
type Minutes = Int where 0 <= it <= 2000

type Event =
  | visit(Story)
  | wait(Minutes)
  | wait_for_midnight(early: FewMinutes)
  | next_day  // a day passes, and a survey is taken
  | survey
  | slow_survey(Pause)  // it goes on during the events that follow
  | backup
  | slow_backup(first: Media, Pause)  // and so does this
  | replace_file(Media)
  | chmod(Media)
  | toggle_missing(Media)  // the file is moved away, or back
  | point_link(Media)      // the link that Nets shows is pointed at this file
  | toggle_denied          // surveys lose or regain the right to follow that link
  | toggle_listed          // the story Mill leaves the menu, or comes back
  | remount(Recording)
  | toggle_loan  // the story Mill starts or stops showing Ferry's film as well

type Step = back_up(Media) | look(sighting: Size) | save_survey

type World {
  kiosk: Kiosk,
  place: Place,
  has_decoy: Bool,
  now: Moment,
  is_film_lent: Bool = false,
  is_mill_listed: Bool = true,
  is_link_denied: Bool = false,
  moved_away: Map<Text, FileState> = Map(),
  steps: List<(Moment, Step)> = [],  // what backups and surveys have yet to do
  underway: Survey? = none,
  surveys: List<Survey> = [],
  visits: Map<(Story, Date), List<Moment>> = Map(),
  days_without_mill: Set<Date> = Set(),
  days_of_disguised_backups: Set<Date> = Set(),
}

fn World.new(setup: Setup) -> World {
  all_files = "Any\n" + Media.all.map(file => " - {file.name}\n").join("")
  var kiosk = Kiosk(all_files, if setup.is_strict { :every_read } else { :daily })
  kiosk.links["link"] = "nets"
  var world = World { kiosk, place: setup.place, has_decoy: setup.has_decoy, now: on(1) }
  world.kiosk.outline = world.outline()
  world
}

fn World.is_listed(self, story: Story) -> Bool { story != :mill or @is_mill_listed }

fn World.files_of(self, story: Story) -> List<Text> {
  var files: List<Text> = story.files.words().map(name => "{name}")
  if story == :mill and @is_film_lent { files.push("film") }
  files
}

fn World.outline(self) -> Text {
  var text = "- home\n"
  if @has_decoy { text.add("! decoy\n") }
  for story in Story.all.filter(story => @is_listed(story)) {
    text.add("{story.title}\n")
    for name in @files_of(story) { text.add(" - {name}\n") }
  }

  text
}

fn World.read(edit self, path: Str) {
  if @kiosk.look_at(path) is not none { @kiosk.read(path, @now) }
}

fn World.take_step(edit self, step: Step) {
  match step {
    :back_up(media) => @read(media.name)
    :look(position) => {
      edit survey = @underway else panic("a survey is under way")
      path = survey.sightings[position].path
      is_denied = @is_link_denied and path == "link"
      survey.sightings[position].state = if is_denied { none } else { @kiosk.look_at(path) }
      if is_denied { survey.unidentified.push(path) }
    }
    :save_survey => @surveys.push(@underway.take() else panic("a survey is under way"))
  }
}

fn World.wait_until(edit self, end: Moment) {
  @steps.sort_by(step => step.0)
  while @steps.first() is some((at, step)) and at <= end {
    @now = at
    @take_step(step)
    @steps.remove(0)
  }

  @now = max(@now, end)
  if not @is_mill_listed { @days_without_mill.add(@place.date(@now)) }
}

// A survey waits for the one before it, as it would for the lock.
fn World.start_survey(edit self, pause: Duration) {
  if @underway?.finished is some(end) { @wait_until(end) }
  @kiosk.outline = @outline()
  var survey = @kiosk.survey(@now)
  survey.finished = @now + pause * (survey.sightings.size + 1)
  for position in 0..survey.sightings.size {
    @steps.push((@now + pause * (position + 1), :look(position)))
  }

  @steps.push((survey.finished, :save_survey))
  @underway = survey
}

fn World.start_backup(edit self, first: Media, pause: Duration) {
  for turn in 0..Media.all.size {
    @steps.push((@now + pause * turn, :back_up(Media.all[(Int(first) + turn) % Media.all.size])))
  }
}

// Renaming a file keeps its access time, and moves its ctime.
fn World.toggle_missing(edit self, path: Str) {
  if @kiosk.files.swap_remove(path) is some(file) {
    @moved_away[path] = file
  } else if @moved_away.swap_remove(path) is some(file) {
    @kiosk.files[path] = FileState { ..file, changed: @now }
  }
}

// A file that changes just after a backup has passed it can look exactly like one that was copied
// in before some visits. It counts as left alone, so the rest of that backup may pass for visitors.
fn World.note_change(edit self, media: Media) {
  if not @kiosk.files.has(media.name) or @steps.any(step => step.1 == :back_up(media)) { return }
  for (at, step) in @steps {
    if step is :back_up(_) { @days_of_disguised_backups.add(@place.date(at)) }
  }
}

// A survey follows each change of the mount, the menu or a link, since no program could notice one
// that was made and undone between two surveys.
fn World.play(edit self, event: Event) {
  @wait_until(@now + 1s)
  match event {
    :visit(story) => if @is_listed(story) {
      @read("home")
      for name in @files_of(story) { @read(name) }
      @visits.get_or_insert((story, @place.date(@now)), []).push(@now)
    }
    :wait(minutes) => @wait_until(@now + 1m * minutes)
    :wait_for_midnight(early) => @wait_until(@place.midnight_after(@now) - 1m * early)
    :next_day => @wait_until(@now + 24h)
    :survey => {}
    :slow_survey(pause) => @start_survey(1m * pause)
    :backup => @start_backup(:home, 0s)
    :slow_backup(first, pause) => @start_backup(first, 1m * pause)
    :replace_file(media) => if edit @kiosk.files.get(media.name) is some(file) {
      (file.accessed, file.changed) = (@now, @now)
    }
    :chmod(media) => if edit @kiosk.files.get(media.name) is some(file) { file.changed = @now }
    :toggle_missing(media) => @toggle_missing(media.name)
    :point_link(media) => @kiosk.links["link"] = media.name
    :toggle_denied => @is_link_denied = not @is_link_denied
    :toggle_listed => @is_mill_listed = not @is_mill_listed
    :remount(recording) => {
      for _, edit file in @kiosk.files { file.recording = recording }
      for _, edit file in @moved_away { file.recording = recording }
    }
    :toggle_loan => @is_film_lent = not @is_film_lent
  }

  if event is :replace_file(media) | :chmod(media) | :toggle_missing(media) { @note_change(media) }
  if event is :next_day | :survey | :point_link(_) | :toggle_listed | :remount(_) | :toggle_loan {
    @start_survey(0s)
  }

  @wait_until(@now)
}

fn World.history(self, hours: Hours = :always) -> History {
  history_of(@surveys, hours, @place.zone())
}

fn expect_true_verdicts(setup: Setup, events: [Event]) {
  var world = World(setup)
  start = world.now
  for event in events { world.play(event) }
  world.play(:next_day)

  history = world.history()
  for day in time.date(start - 24h).through(time.date(world.now + 24h)) {
    for story in Story.all {
      match history.verdict([story.title], day) {
        :opened => expect world.visits.has((story, day)) or world.days_of_disguised_backups.has(day)
        :unopened => expect not world.visits.has((story, day))
        :unknown(_) => {}
        :closed => panic("no day is closed without hours")
      }
    }
  }

  // A day on which visitors couldn't find a story doesn't count against it. Days 3 and 4 in
  // St John's each come in two pieces, and can count if it was in the menu for one of them.
  for day in world.days_without_mill {
    if setup.place == :st_johns and date_of(3) <= day <= date_of(4) { continue }
    expect history.verdict(["Mill"], day) != :unopened
  }
}

test "no verdict contradicts what visitors really did" (setup: Setup, events: List<Event>) {
  expect_true_verdicts(setup, events)
}

// Calling every day unknown would pass the test above.
test "a quiet week is judged exactly, however the clocks change" {
  var world = World(Setup { is_strict: true, place: each(Place.all) })
  (visit_day, is_late) = (each(0..6), each(false, true))
  world.play(:survey)
  world.play(:wait_for_midnight(0))

  var days = List<Date>()
  for number in 0..6 {
    world.play(:survey)
    midnight = world.place.midnight_after(world.now)
    days.push(world.place.date(world.now))
    if number == visit_day and not is_late { world.play(:visit(:ferry)) }
    world.now = midnight - 12h
    world.play(:visit(:nets))
    world.now = midnight - 2s
    if number == visit_day and is_late { world.play(:visit(:ferry)) }
    world.now = midnight
  }

  var ferry = List.filled(6, Verdict.unopened)
  ferry[visit_day] = :opened

  // In St John's, day 2 comes back for an hour after day 3's survey, and a later read hides that.
  if world.place == :st_johns and visit_day == 3 and is_late { ferry[2] = :unknown(:hidden) }

  world.play(:survey)
  history = world.history()
  for number, day in days {
    expect history.verdict(["Ferry"], day) == ferry[number]
    expect history.verdict(["Mill"], day) == :unopened
    expect history.verdict(["Nets"], day) == :opened
    expect history.verdict(["Town"], day) == :unknown(:no_own_file)
  }
}

test "a backup that relatime half hid is caught after a remount" {
  last = each(Event.survey, Event.visit(:town))
  expect_true_verdicts(Setup { is_strict: false }, [
    :visit(:mill),
    :survey,
    :wait(90),
    :backup,
    :remount(:every_read),
    last,
  ])
}

test "a backup is caught after one of its access times was set back" {
  expect_true_verdicts(Setup { is_strict: true }, [
    :survey,
    :wait(90),
    :backup,
    :survey,
    :visit(:town),
    :remount(:date_only),
    :visit(:nets),
    :remount(:every_read),
  ])
}

test "a backup is caught when it overlaps a survey, a remount or a change of a link" {
  events: List<Event> = each(
    [:backup, :wait_for_midnight(0), :slow_backup(:wheel, 1), :remount(:every_read)],
    [:slow_survey(4), :slow_backup(:decoy, 6)],
    [:remount(:frozen), :slow_backup(:home, 6), :remount(:daily)],
    [
      :wait_for_midnight(2),
      :remount(:date_only),
      :slow_backup(:home, 1),
      :wait_for_midnight(0),
      :remount(:every_read),
      :point_link(:home),
    ],
    [
      :wait_for_midnight(0),
      :slow_backup(:film, 1),
      :toggle_loan,
      :wait_for_midnight(0),
      :backup,
      :point_link(:film),
    ],
  )
  expect_true_verdicts(Setup { is_strict: false, place: each(Place.all) }, events)
}

test "a file that's replaced behind a backup disguises it only if no earlier read is on record" {
  (minutes, verdict) = each((0, Verdict.opened), (1, Verdict.unknown(:sweep)))
  var world = World(Setup { is_strict: false })
  events: List<Event> = [
    :toggle_listed,
    :slow_backup(:nets, 1),
    :wait(minutes),
    :replace_file(:nets),
    :next_day,
  ]
  for event in events { world.play(event) }
  expect world.history().verdict(["Ferry"], date_of(1)) == verdict
}

test "a link that changes during a survey proves no visit" {
  expect_true_verdicts(Setup { is_strict: false }, [
    :point_link(:film),
    :slow_survey(1),
    :wait(2),
    :visit(:nets),
    :point_link(:photo),
  ])
}

test "a link that surveys may not follow proves no visit to its target's story" {
  expect_true_verdicts(Setup { is_strict: false }, [
    :toggle_denied,
    :point_link(:wheel),
    :visit(:nets),
  ])
}

fn World.after(setup: Setup, events: [Event]) -> World {
  var world = World(setup)
  for event in events { world.play(event) }
  world.play(:next_day)
  world
}

// This leaves out swept days, which the report explains as such. See the next test.
test "a denied link is named for each day that it costs" (setup: Setup, events: List<Event>) {
  denied = World.after(setup, events).history()
  undenied = events.map(event => if event == :toggle_denied { Event.wait(0) } else { event })
  allowed = World.after(setup, undenied).history()
  for day in allowed.first_day.through(allowed.last_day) {
    expect report.unexamined_paths(allowed, [day]) == []
    is_lost = Story.all.any(story => {
      denied.verdict([story.title], day) is :unknown(doubt)
        and doubt != :sweep
        and allowed.verdict([story.title], day) is not :unknown(_)
    })

    if is_lost {
      expect report.unexamined_paths(denied, [day]).map(named => named.0) == ["link"]
    }
  }
}

// The second survey comes too soon to say what the visits left alone, and a denied path keeps the
// third from saying which files are stories' own.
test "a denied path can make a sweep of visits on a day outside its survey's reach" {
  (is_denied, verdict) = each((false, Verdict.opened), (true, Verdict.unknown(:sweep)))
  var kiosk = Kiosk(numbered_outline(10), :every_read)
  var surveys: List<Survey> = [kiosk.survey(on(1, 5m))]
  kiosk.read_first(3, on(1, 23h + 30m), 1m)
  surveys.push(kiosk.survey(on(2, 5m)))
  if is_denied { kiosk.denied = ["9"] }
  surveys.push(kiosk.survey(on(3, 5m)))

  history = history_of(surveys)
  expect history.verdict(["S0"], date_of(1)) == verdict
  expect report.unexamined_paths(history, [date_of(1)]) == []
}

type Hour = Int where 0 <= it <= 23
type Weekday = Int where 1 <= it <= 7

// The museum is open for each of these hours on the clock, on all but one day of the week.
type Timetable { first: Hour, others: List<Hour>, day_off: Weekday }

fn Timetable.has(self, hour: Int) -> Bool { hour == @first or @others.any(other => other == hour) }

fn Timetable.is_open(self, clock: Moment) -> Bool {
  time.date(clock).weekday() != @day_off and @has(time.time_of_day(clock).hour)
}

fn Timetable.hours(self) -> Hours {
  var text = "Mon-Sun"
  for hour in 0..24 {
    if @has(hour) {
      text.add(" {hour.zero_pad(2)}:00-{(hour + 1).zero_pad(2)}:00")
    }
  }

  hours_file.parse("{text}\n{zone.format("%a", on(@day_off))} closed")
}

// Whether the museum was open on this day at a time between two surveys that don't both list Mill.
fn World.was_open_without_mill(self, timetable: Timetable, day: Date) -> Bool {
  for next in 1..@surveys.size {
    (earlier, later) = (@surveys[next - 1], @surveys[next])
    if earlier.stories.has(["Mill"]) and later.stories.has(["Mill"]) { continue }

    var at = earlier.started
    while at <= later.finished {
      if @place.date(at) == day and timetable.is_open(@place.clock(at)) { return true }
      at = at.round_down(30m) + 30m
    }
  }

  false
}

test "with hours, no verdict contradicts what visitors did while the museum was open" (
  setup: Setup,
  timetable: Timetable,
  events: List<Event>,
) {
  world = World.after(setup, events)
  (plain, history) = (world.history(), world.history(timetable.hours()))
  expect history.swept_days == plain.swept_days
  for day in history.first_day.through(history.last_day) {
    for story in Story.all {
      (before, verdict) = (plain.verdict([story.title], day), history.verdict([story.title], day))
      expect (verdict == :unknown(:sweep)) == (before == :unknown(:sweep))
      if day.weekday() == timetable.day_off { expect verdict is :closed | :unknown(:sweep) }

      was_visited = world.visits.get((story, day)) is some(times)
        and times.any(at => timetable.is_open(world.place.clock(at)))
      was_absent = story == :mill and world.was_open_without_mill(timetable, day)
      if verdict == :unopened { expect not was_visited and not was_absent }
      if verdict == :opened {
        expect before == :opened and (was_visited or world.days_of_disguised_backups.has(day))
      }

      // Each opening that the hours take away is set aside, and nothing else is.
      is_set_aside = history.days_set_aside([story.title], [day]) == [day]
      expect (before == :opened) == (verdict == :opened or is_set_aside)

      // Hours add no doubt to a day that was quiet, except to one that St John's split in two.
      if before == :unopened and not was_absent { expect verdict is :unopened | :closed }
    }
  }
}

// Returns the days before `limit` with a visit to the story, or a backup that could pass for one.
fn World.days_that_could_be_opened(self, story: Story, limit: Date) -> List<Date> {
  visited = @visits.keys().filter(key => key.0 == story).map(key => key.1)
  (visited + @days_of_disguised_backups.keys()).filter(day => day < limit)
}

test "a story was last opened on a day with a visit, and no later day shows one" (
  setup: Setup,
  timetable: Timetable,
  unwatched: List<(Story, Minutes)>,
  events: List<Event>,
) {
  var before_surveys = List<Event>()
  for (story, minutes) in unwatched { before_surveys.extend([:visit(story), :wait(minutes)]) }
  world = World.after(setup, before_surveys + events)
  (plain, timed) = (world.history(), world.history(timetable.hours()))
  days = plain.first_day.through(plain.last_day)
  for at, limit in days {
    for story in Story.all {
      last = plain.last_opened_before([story.title], limit)
      if last is some(day) {
        expect world.days_that_could_be_opened(story, limit).has(day)
        expect not plain.swept_days.has(day)
      }

      for earlier in days[..at] {
        if plain.verdict([story.title], earlier) == :opened {
          expect last is some(day) and earlier <= day
        }
      }

      if timed.last_opened_before([story.title], limit) is some(day) {
        expect last is some(without_hours) and day <= without_hours
        was_visited = world.visits.get((story, day)) is some(times)
          and times.any(visit => timetable.is_open(world.place.clock(visit)))
        expect was_visited or world.days_of_disguised_backups.has(day)
      }
    }
  }
}

// A plain model of the reads on record, which takes each survey by itself.
fn Survey.read_on_record(self, file: Sighting) -> Moment? {
  state = try file.state
  if state.recording is :frozen | :date_only { return none }
  if state.accessed <= state.changed or state.accessed > @started { return none }
  state.accessed
}

fn Survey.own_reads(self, story: Story) -> List<Moment> {
  if not @unidentified.is_empty() { return [] }
  position = @stories.find([story.title]) else return []
  others = @sightings.filter(file => file.owner != :story(position))
  @sightings
    .filter(file => others.all(other => other.path != file.path))
    .filter(file => others.all(other => other.state?.id != file.state?.id))
    .filter_map(file => @read_on_record(file))
}

test "a day is still just if no file has a read on record" (setup: Setup, events: List<Event>) {
  world = World.after(setup, events)
  history = world.history()
  days_read = world.surveys
    .flat_map(survey => survey.sightings.filter_map(file => survey.read_on_record(file)))
    .map(at => world.place.date(at))
  for day in history.first_day.through(history.last_day) {
    is_covered = history.first_day < day < history.last_day
    expect history.is_still(day) == (is_covered and not days_read.has(day))
  }
}

// A few days on which only Town is opened, so that any story that wasn't seen opened is neglected.
const quiet_ending: List<Event> = [
  :next_day,
  :next_day,
  :visit(:town),
  :next_day,
  :visit(:town),
  :next_day,
]

test "a neglected story's line gives the latest day with a read of its own on record" (
  setup: Setup,
  timetable: Timetable?,
  events: List<Event>,
) {
  world = World.after(setup, events + quiet_ending)
  history = world.history(timetable.map(table => table.hours()) else :always)
  all_days = history.first_day.through(history.last_day)
  for days in [all_days[..], all_days[1..], all_days[..all_days.size / 2]] {
    lines = text_report.render(history, days, 1).lines()
    for story in Story.all {
      latest = world.surveys
        .flat_map(survey => survey.own_reads(story))
        .filter(at => timetable.map(table => table.is_open(world.place.clock(at))) else true)
        .map(at => world.place.date(at))
        .filter(day => days.has(day) and history.swept_days.get(day) != :decoy)
        .max()

      line = lines.first_where(text => text.starts_with("  {story.title}")) else continue
      if line.contains("no sign of use on any day") and latest is some(day) {
        expect line.contains("; may have been opened on {day}")
      } else {
        expect not line.contains("may have been opened")
      }
    }
  }
}
