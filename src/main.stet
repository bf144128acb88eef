import cli
import error
import io
import system
import time { Date }
import zone
import ./archive
import ./csv_report
import ./history
import ./hours { Hours }
import ./hours_file { HoursError }
import ./inspect
import ./menu
import ./mounts
import ./report { QuietDays }
import ./survey { Survey }
import ./text_report

// Files are reached only in these ways, and only `inspect` learns the media files' names.
claim never uses files except [
  inspect.is_among_media,
  inspect.is_empty_file,
  inspect.take_survey,
  inspect.was_surveyed,
  read_hours,
  read_menu,
  read_mounts,
  archive.list,
  archive.load,
  archive.lock,
  archive.add,
  system.time_zone,
]

// No command reads a menu or a file of hours that hasn't been checked.
claim before read_menu(path) { inspect.is_among_media(path, _) returned false }
claim before read_hours(path) { inspect.was_surveyed(path, _) returned false }
claim before read_hours(path) { inspect.is_empty_file(path) returned false }

// Nothing is ever replaced or removed, whether it's a survey or a media file. The one write takes
// only a name that's free.
claim never uses files except [files.read, io.make_folders, io.lock, io.save_new]

// Learns from file access times which of a kiosk's stories get opened.
type Command =
  | survey(SurveyOptions)  // note when each media file was last read. Run it once a day
  | report(ReportOptions)  // show which stories were opened, seem neglected or can't be judged

data SurveyOptions {
  menu: cli.File,     // the outline of the kiosk's menus, stories and files
  media: cli.File,    // the folder that the outline's paths start from
  surveys: cli.File,  // the folder to save the survey in
}

data ReportOptions {
  surveys: cli.File,          // the folder of surveys
  hours: cli.File?,           // the museum's opening hours, in lines such as Tue-Sun 10:00-17:00
  from: Date?,                // the first day to show, such as 2027-03-01
  to: Date?,                  // the last day to show
  quiet_days: QuietDays = 7,  // a story seems neglected after N days with no sign of use
  csv: Bool,                  // print a row for each story and day, for a spreadsheet
}

Command is cli.Cli

ReportOptions is cli.Cli {
  surveys as "--surveys DIR", hours as "--hours FILE", from as "--from DATE", to as "--to DATE"
}

SurveyOptions is cli.Cli {
  menu as "--menu FILE", media as "--media DIR", surveys as "--surveys DIR"
}

fn read_menu(outline: Path) -> menu.Menu {
  claim never uses files except [io.read_text]

  menu.parse(io.read_text(outline))
}

fn read_hours(path: Path) -> Hours {
  claim never uses files except [io.read_text]

  hours_file.parse(io.read_text(path))
}

fn read_hours_unless_media(path: Path, latest: Survey) -> Hours {
  // This can't be sure, since a deleted media file's inode may have been reused.
  if inspect.was_surveyed(path, latest) {
    fail error.other(
      "--hours may be media, and media files are never opened. If it isn't, take a new survey"
    )
  }

  // An empty file could be a decoy that the survey left out.
  if inspect.is_empty_file(path) { fail HoursError.no_span }
  read_hours(path)
}

fn read_mounts() -> List<mounts.Mount> { mounts.parse(io.read("/proc/self/mountinfo")) }

fn run_survey(options: SurveyOptions) -> u8 {
  // The menu is read only once it's been found not to be among the media.
  claim before io.read_text(path, _) {
    inspect.is_among_media(path, options.media.path()) returned false
  }

  // Nor is a survey saved among the media.
  claim before archive.lock(path) {
    inspect.is_among_media(path, options.media.path()) returned false
  }

  claim before archive.add(path, _) { archive.lock(path) returned _ }

  (outline, media, folder) = (options.menu.path(), options.media.path(), options.surveys.path())
  if inspect.is_among_media(outline, media) or inspect.is_among_media(folder, media) {
    fail error.other(
      "keep the menu and the surveys outside the media folder, and outside whatever it links to"
    )
  }

  kiosk_menu = read_menu(outline)
  mounted = read_mounts()

  _lock = archive.lock(folder)
  (survey, problems) = inspect.take_survey(kiosk_menu, media, mounted)
  for problem in problems {
    Log.line("unopened: can't examine {system.unquoted_line(problem)}")
  }

  if survey.sightings.all(file => file.state is none) {
    fail error.other("no media file was found, so no survey was saved")
  }

  archive.add(folder, survey)
  if survey.unidentified.first() is some(path) {
    Log.line("unopened: no story can be judged until {path} is mended or taken out of the menu")
  }

  io.write_stdout("Saved a survey of {survey.stories.size.with_noun("story", "stories")}.\n")
  for recording in survey.recordings() {
    io.write_stdout("Access times are {mounts.describe(recording)}.\n")
  }

  if problems.is_empty() { 0 } else { 1 }
}

fn run_report(options: ReportOptions) -> u8 {
  folder = options.surveys.path()
  names = archive.list(folder)
  if names.size < 2 {
    fail error.other("a report needs at least two surveys to compare")
  }

  opening_hours: Hours = if options.hours is some(file) {
    read_hours_unless_media(file.path(), archive.load(folder, names[names.size - 1]))
  } else {
    :always
  }

  local = zone.local(system.time_zone())
  past = history.build(
    names.size,
    local,
    position => archive.load(folder, names[position]),
    opening_hours,
  )
  days = report.period(past, options.from, options.to)
  if days.is_empty() {
    fail error.other("no day in that period was surveyed. Try {past.first_day} to {past.last_day}")
  }

  text = if options.csv {
    csv_report.render(report.rows(past, days, options.quiet_days), days)
  } else {
    text_report.render(past, days, options.quiet_days)
  }

  io.with_stdout(add => add(text))
  0
}

fn run(command: Command) -> u8 {
  match command {
    :survey(options) => run_survey(options)
    :report(options) => run_report(options)
  }
}

fn main() -> u8 {
  command = cli.read<Command>("unopened") catch e { return cli.report(e) }
  run(command) catch e { io.report(2, "unopened: {e}") }
}
