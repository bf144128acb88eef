import cli
import error
import io
import system
import ./archive
import ./inspect
import ./menu
import ./mounts

// Learns from file access times which of a kiosk's stories get opened.
type Command =
  | survey(SurveyOptions)  // note when each media file was last read. Run it once a day

data SurveyOptions {
  menu: cli.File,     // the outline of the kiosk's menus, stories and files
  media: cli.File,    // the folder that the outline's paths start from
  surveys: cli.File,  // the folder to save the survey in
}

Command is cli.Cli

SurveyOptions is cli.Cli {
  menu as "--menu FILE", media as "--media DIR", surveys as "--surveys DIR"
}

fn run_survey(options: SurveyOptions) -> u8 {
  (outline, media, folder) = (options.menu.path(), options.media.path(), options.surveys.path())
  if io.is_within(outline, media) or io.is_within(folder, media) {
    fail error.other(
      "keep the menu and the surveys outside the media folder, where nothing is opened"
    )
  }

  kiosk_menu = menu.parse(io.read_text(outline))
  mounted = mounts.parse(io.read("/proc/self/mountinfo"))

  _lock = archive.lock(folder)
  (survey, problems) = inspect.take_survey(kiosk_menu, media, mounted)
  for problem in problems {
    Log.line("unopened: can't examine {system.unquoted_line(problem)}")
  }

  if survey.sightings.all(file => file.state is none) {
    fail error.other("no media file was found, so no survey was saved")
  }

  archive.add(folder, survey)
  Console.print("Saved a survey of {survey.stories.size.with_noun("story", "stories")}.")
  for recording in survey.recordings() {
    Console.print("Access times are {mounts.describe(recording)}.")
  }

  if problems.is_empty() { 0 } else { 1 }
}

fn run(command: Command) -> u8 {
  match command {
    :survey(options) => run_survey(options)
  }
}

fn main() -> u8 {
  command = cli.read<Command>("unopened") catch e { return cli.report(e) }
  run(command) catch e { io.report(2, "unopened: {e}") }
}
