// Plays out what really happens at a kiosk, and remembers the true visits beside the surveys.
import time { Date }
import zone { Zone }
import ../history { History, history_of }
import ../hours { Hours }
import ../hours_file
import ../kiosk { Kiosk, offset_of, on }
import ../mounts { Recording }
import ../survey { FileState, Survey }

pub table Story | title: Str | files: Str {
  ferry         | "Ferry"    | "film map"
  mill          | "Mill"     | "wheel map"
  nets          | "Nets"     | "nets link"
  town          | "Town"     | "map"
}

// The clocks change once, from `before` to `after`, at this time in UTC on day 4. Chile's change at
// midnight, and St John's used to go back from 00:01 to 23:01.
pub table Place | at: Duration | before: Duration | after: Duration {
  utc           | 0h           | 0h               | 0h
  berlin_in     | 1h           | 1h               | 2h
  berlin_out    | 1h           | 2h               | 1h
  chile_in      | 4h           | -4h              | -3h
  chile_out     | 3h           | -3h              | -4h
  st_johns      | 151m         | -150m            | -210m
}

fn Place.zone(self) -> Zone {
  Zone.from_changes(offset_of(@before), [(on(4, @at), offset_of(@after))])
}

// The true days don't come from the code that's being tested.
pub fn Place.clock(self, at: Moment) -> Moment {
  at + if at < on(4, @at) { @before } else { @after }
}

pub fn Place.date(self, at: Moment) -> Date { time.date(@clock(at)) }

// Returns the first moment of the next day.
pub fn Place.midnight_after(self, now: Moment) -> Moment {
  var at = now.round_down(30m) + 30m
  while @date(at) <= @date(now) { at += 30m }
  at
}

pub type Hour = Int where 0 <= it <= 23
pub type Weekday = Int where 1 <= it <= 7

// The museum is open for each of these hours on the clock, on all but one day of the week.
pub data Timetable { first: Hour, others: List<Hour>, day_off: Weekday }

fn Timetable.has(self, hour: Int) -> Bool { hour == @first or @others.any(other => other == hour) }

pub fn Timetable.is_open(self, clock: Moment) -> Bool {
  time.date(clock).weekday() != @day_off and @has(time.time_of_day(clock).hour)
}

pub fn Timetable.hours(self) -> Hours {
  var text = "Mon-Sun"
  for hour in 0..24 {
    if @has(hour) {
      text.add(" {hour.zero_pad(2)}:00-{(hour + 1).zero_pad(2)}:00")
    }
  }

  hours_file.parse("{text}\n{zone.format("%a", on(@day_off))} closed")
}

pub data Setup { is_strict: Bool, place: Place = :utc, has_decoy: Bool = false }
pub type Media = home | film | wheel | nets | map | photo | decoy
pub type FewMinutes = Int where 0 <= it <= 70
pub type Pause = Int where 0 <= it <= 10  // in minutes, so a backup takes up to an hour
pub type Minutes = Int where 0 <= it <= 2000

pub type Event =
  | visit(Story)
  | wait(Minutes)
  | wait_for_midnight(early: FewMinutes)
  | next_day  // a day passes, and a survey is taken
  | survey
  | slow_survey(Pause)  // it goes on during the events that follow
  | backup
  | slow_backup(first: Media, Pause)  // and so does this
  | replace_file(Media)               // the new file gets the same inode
  | chmod(Media)
  | toggle_missing(Media)  // the file is moved away, or back
  | point_link(Media)      // the link that Nets shows is pointed at this file
  | toggle_denied          // surveys lose or regain the right to follow that link
  | toggle_listed          // the story Mill leaves the menu, or comes back
  | remount(Recording)
  | toggle_loan  // the story Mill starts or stops showing Ferry's film as well

type Step = back_up(Media) | look(sighting: Size) | save_survey

pub const world_start = on(1)

pub type World {
  kiosk: Kiosk,
  pub readonly place: Place,
  has_decoy: Bool,
  pub now: Moment,
  is_film_lent: Bool = false,
  is_mill_listed: Bool = true,
  is_link_denied: Bool = false,
  moved_away: Map<Text, FileState> = Map(),
  steps: List<(Moment, Step)> = [],  // what backups and surveys have yet to do
  underway: Survey? = none,
  pub readonly surveys: List<Survey> = [],
  pub readonly visits: Map<(Story, Date), List<Moment>> = Map(),
  pub readonly days_without_mill: Set<Date> = Set(),
  pub readonly days_of_disguised_backups: Set<Date> = Set(),
}

pub fn World.new(setup: Setup) -> World {
  all_files = "Any\n" + Media.all.map(file => " - {file.name}\n").join("")
  var kiosk = Kiosk(all_files, if setup.is_strict { :every_read } else { :daily })
  kiosk.links["link"] = "nets"
  var world = World { kiosk, place: setup.place, has_decoy: setup.has_decoy, now: world_start }
  world.kiosk.outline = world.outline()
  world
}

fn World.is_listed(self, story: Story) -> Bool { story != :mill or @is_mill_listed }

fn World.files_of(self, story: Story) -> List<Text> {
  var files: List<Text> = story.files.words().map(name => "{name}")
  if story == :mill and @is_film_lent { files.push("film") }
  files
}

fn World.outline(self) -> Text {
  var text = "- home\n"
  if @has_decoy { text.add("! decoy\n") }
  for story in Story.all.filter(story => @is_listed(story)) {
    text.add("{story.title}\n")
    for name in @files_of(story) { text.add(" - {name}\n") }
  }

  text
}

fn World.read(edit self, path: Str) {
  if @kiosk.look_at(path) is not none { @kiosk.read(path, @now) }
}

fn World.take_step(edit self, step: Step) {
  match step {
    :back_up(media) => @read(media.name)
    :look(position) => {
      edit survey = @underway else panic("a survey is under way")
      path = survey.sightings[position].path
      is_denied = @is_link_denied and path == "link"
      survey.sightings[position].state = if is_denied { none } else { @kiosk.look_at(path) }
      if is_denied { survey.unidentified.push(path) }
    }
    :save_survey => @surveys.push(@underway.take() else panic("a survey is under way"))
  }
}

fn World.wait_until(edit self, end: Moment) {
  @steps.sort_by(step => step.0)
  while @steps.first() is some((at, step)) and at <= end {
    @now = at
    @take_step(step)
    @steps.remove(0)
  }

  @now = max(@now, end)
  if not @is_mill_listed { @days_without_mill.add(@place.date(@now)) }
}

// A survey waits for the one before it, as it would for the lock.
fn World.start_survey(edit self, pause: Duration) {
  if @underway?.finished is some(end) { @wait_until(end) }
  @kiosk.outline = @outline()
  var survey = @kiosk.survey(@now)
  survey.finished = @now + pause * (survey.sightings.size + 1)
  for position in 0..survey.sightings.size {
    @steps.push((@now + pause * (position + 1), :look(position)))
  }

  @steps.push((survey.finished, :save_survey))
  @underway = survey
}

fn World.start_backup(edit self, first: Media, pause: Duration) {
  for turn in 0..Media.all.size {
    @steps.push((@now + pause * turn, :back_up(Media.all[(Int(first) + turn) % Media.all.size])))
  }
}

// Renaming a file keeps its access time, and moves its ctime.
fn World.toggle_missing(edit self, path: Str) {
  if @kiosk.files.swap_remove(path) is some(file) {
    @moved_away[path] = file
  } else if @moved_away.swap_remove(path) is some(file) {
    @kiosk.files[path] = FileState { ..file, changed: @now }
  }
}

// A file that changes just after a backup has passed it can look exactly like one that was copied
// in before some visits. It counts as left alone, so the rest of that backup may pass for visitors.
fn World.note_change(edit self, media: Media) {
  if not @kiosk.files.has(media.name) or @steps.any(step => step.1 == :back_up(media)) { return }
  for (at, step) in @steps {
    if step is :back_up(_) { @days_of_disguised_backups.add(@place.date(at)) }
  }
}

// A survey follows each change of the mount, the menu or a link, since no program could notice one
// that was made and undone between two surveys.
pub fn World.play(edit self, event: Event) {
  @wait_until(@now + 1s)
  match event {
    :visit(story) => if @is_listed(story) {
      @read("home")
      for name in @files_of(story) { @read(name) }
      @visits.get_or_insert((story, @place.date(@now)), []).push(@now)
    }
    :wait(minutes) => @wait_until(@now + 1m * minutes)
    :wait_for_midnight(early) => @wait_until(@place.midnight_after(@now) - 1m * early)
    :next_day => @wait_until(@now + 24h)
    :survey => {}
    :slow_survey(pause) => @start_survey(1m * pause)
    :backup => @start_backup(:home, 0s)
    :slow_backup(first, pause) => @start_backup(first, 1m * pause)
    :replace_file(media) => if edit @kiosk.files.get(media.name) is some(file) {
      (file.accessed, file.changed) = (@now, @now)
    }
    :chmod(media) => if edit @kiosk.files.get(media.name) is some(file) { file.changed = @now }
    :toggle_missing(media) => @toggle_missing(media.name)
    :point_link(media) => @kiosk.links["link"] = media.name
    :toggle_denied => @is_link_denied = not @is_link_denied
    :toggle_listed => @is_mill_listed = not @is_mill_listed
    :remount(recording) => {
      for _, edit file in @kiosk.files { file.recording = recording }
      for _, edit file in @moved_away { file.recording = recording }
    }
    :toggle_loan => @is_film_lent = not @is_film_lent
  }

  if event is :replace_file(media) | :chmod(media) | :toggle_missing(media) { @note_change(media) }
  if event is :next_day | :survey | :point_link(_) | :toggle_listed | :remount(_) | :toggle_loan {
    @start_survey(0s)
  }

  @wait_until(@now)
}

// Plays the events, and then takes a last survey a day later.
pub fn World.after(setup: Setup, events: [Event]) -> World {
  var world = World(setup)
  for event in events { world.play(event) }
  world.play(:next_day)
  world
}

pub fn World.history(self, hours: Hours = :always) -> History {
  history_of(@surveys, hours, @place.zone())
}

pub fn World.was_visited_while_open(self, story: Story, day: Date, timetable: Timetable) -> Bool {
  @visits.get((story, day)) is some(times) and times.any(at => timetable.is_open(@place.clock(at)))
}

// Whether the museum was open on this day at a time between two surveys that don't both list Mill.
pub fn World.was_open_without_mill(self, timetable: Timetable, day: Date) -> Bool {
  for next in 1..@surveys.size {
    (earlier, later) = (@surveys[next - 1], @surveys[next])
    if earlier.stories.has(["Mill"]) and later.stories.has(["Mill"]) { continue }

    var at = earlier.started
    while at <= later.finished {
      if @place.date(at) == day and timetable.is_open(@place.clock(at)) { return true }
      at = at.round_down(30m) + 30m
    }
  }

  false
}

// Returns the days before `limit` with a visit to the story, or a backup that could pass for one.
pub fn World.days_that_could_be_opened(self, story: Story, limit: Date) -> List<Date> {
  visited = @visits.keys().filter(key => key.0 == story).map(key => key.1)
  (visited + @days_of_disguised_backups.keys()).filter(day => day < limit)
}
