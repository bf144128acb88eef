// A pretend kiosk for the other tests, whose access times move as Linux would move them, and the
// dates and time zones that they share.
import time
import zone { Zone }
import ./menu
import ./mounts { Recording }
import ./survey { FileId, FileState, Sighting, Survey }

// Day 1 is March 1, 2027, in UTC.
pub fn on(day: Int, time_of_day: Duration = 0s) -> Moment {
  time.Date { year: 2027, month: 2, day: 28 }.start_of_day() + 24h * day + time_of_day
}

pub fn date_of(day: Int) -> time.Date { time.date(on(day)) }

pub type HoursAhead = Int where -12 <= it <= 14  // of UTC

pub fn offset_of(ahead: Duration) -> zone.Offset {
  zone.Offset { seconds: ahead.seconds(), name: "" }
}

pub fn zone_of(rule: Str) -> Zone { zone.parse_posix(rule) else panic("it's a valid rule") }

pub data Kiosk {
  outline: Text,
  files: Map<Text, FileState>,
  links: Map<Text, Text> = Map(),
  denied: List<Text> = [],   // the paths that a survey may not examine
  missing: List<Text> = [],  // and those that it won't find
}

// This is above the simulated machine's own inodes, so a file of hours there isn't taken for media.
const first_inode = 1000

// Every file was copied in at `installed`, and hasn't been read since.
pub fn Kiosk.new(
  outline: Str,
  recording: Recording = :daily,
  installed: Moment = on(-100),
) -> Kiosk {
  var files = Map<Text, FileState>()
  for number, entry in menu.parse(outline).entries {
    id = FileId { device: 1, inode: first_inode + number }
    files[entry.path] = FileState { id, accessed: installed, changed: installed, recording }
  }

  Kiosk { outline, files }
}

pub fn Kiosk.target_of(self, path: Str) -> Text { @links.get(path) else path }
pub fn Kiosk.look_at(self, path: Str) -> FileState? { @files.get(@target_of(path)) }

pub fn Kiosk.file(self, path: Str) -> edit FileState {
  @files.get(path) else panic("the kiosk has no {path}")
}

pub fn Kiosk.read(edit self, path: Str, at: Moment) {
  edit file = @file(@target_of(path))
  is_recorded = match file.recording {
    :every_read => true
    :daily | :lossy => file.accessed <= file.changed or at - file.accessed >= 24h
    :date_only | :frozen => false
  }

  if is_recorded { file.accessed = at }
  if file.recording == :date_only { file.accessed = at.round_down(24h) }
}

pub fn Kiosk.read_each(edit self, paths: [Text], at: Moment) {
  for path in paths { @read(path, at) }
}

pub fn Kiosk.back_up(edit self, at: Moment) {
  for path in @files.keys() { @read(path, at) }
}

// Puts a new file in place of the one at `path`.
pub fn Kiosk.copy_in(edit self, path: Str, at: Moment) {
  edit file = @file(path)
  (file.id.inode, file.accessed, file.changed) = (file.id.inode + 100, at, at)
}

pub fn Kiosk.survey(self, at: Moment) -> Survey {
  tree = menu.parse(@outline)
  sightings = tree.entries.map(entry => {
    is_hidden = @denied.has(entry.path) or @missing.has(entry.path)
    state = if is_hidden { none } else { @look_at(entry.path) }
    Sighting { path: entry.path, owner: entry.owner, state }
  })

  Survey { started: at, finished: at, stories: tree.stories, sightings, unidentified: @denied }
}

// Takes a survey on each of these days. `play` acts out the time from that day's survey to the
// next.
pub fn Kiosk.survey_daily(
  self,
  first_day: Int,
  last_day: Int,
  time_of_day: Duration = 0s,
  play: fn(edit Kiosk, Int),
) -> List<Survey> {
  var kiosk = copy self
  var surveys: List<Survey> = [kiosk.survey(on(first_day, time_of_day))]
  for day in first_day..last_day {
    play(edit kiosk, day)
    surveys.push(kiosk.survey(on(day + 1, time_of_day)))
  }

  surveys
}

// The stories are titled S0, S1 and so on, and their files are named 0, 1 and so on.
pub fn numbered_outline(stories: Int) -> Text {
  var outline = ""
  for number in 0..stories { outline.add("S{number}\n - {number}\n") }
  outline
}

// Reads the files of the first `count` numbered stories in turn.
pub fn Kiosk.read_first(edit self, count: Int, start: Moment, pause: Duration) {
  for number in 0..count { @read("{number}", start + pause * number) }
}
