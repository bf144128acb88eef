// Holds the report to a plain model of the reads on record, which takes each survey by itself.
import ../survey { Sighting, Survey }
import ../text_report
import ./world { Event, Setup, Story, Timetable, World }

fn Survey.read_on_record(self, file: Sighting) -> Moment? {
  state = try file.state
  if state.recording is :frozen | :date_only { return none }
  if state.accessed <= state.changed or state.accessed > @started { return none }
  state.accessed
}

fn Survey.own_reads(self, story: Story) -> List<Moment> {
  if not @unidentified.is_empty() { return [] }
  position = @stories.find([story.title]) else return []
  others = @sightings.filter(file => file.owner != :story(position))
  @sightings
    .filter(file => others.all(other => other.path != file.path))
    .filter(file => others.all(other => other.state?.id != file.state?.id))
    .filter_map(file => @read_on_record(file))
}

// A few days on which only Town is opened, so that any story that wasn't seen opened is neglected.
const quiet_ending: List<Event> = [
  :next_day,
  :next_day,
  :visit(:town),
  :next_day,
  :visit(:town),
  :next_day,
]

test "a day is still just if no file has a read on record" (setup: Setup, events: List<Event>) {
  world = World.after(setup, events)
  history = world.history()
  days_read = world.surveys
    .flat_map(survey => survey.sightings.filter_map(file => survey.read_on_record(file)))
    .map(at => world.place.date(at))
  for day in history.first_day.through(history.last_day) {
    is_covered = history.first_day < day < history.last_day
    expect history.is_still(day) == (is_covered and not days_read.has(day))
  }
}

test "a neglected story's line gives the latest day with a read of its own on record" (
  setup: Setup,
  timetable: Timetable?,
  events: List<Event>,
) {
  world = World.after(setup, events + quiet_ending)
  history = world.history(timetable.map(table => table.hours()) else :always)
  all_days = history.first_day.through(history.last_day)
  for days in [all_days[..], all_days[1..], all_days[..all_days.size / 2]] {
    lines = text_report.render(history, days, 1).lines()
    for story in Story.all {
      latest = world.surveys
        .flat_map(survey => survey.own_reads(story))
        .filter(at => timetable.map(table => table.is_open(world.place.clock(at))) else true)
        .map(at => world.place.date(at))
        .filter(day => days.has(day) and history.swept_days.get(day) != :decoy)
        .max()

      line = lines.first_where(text => text.starts_with("  {story.title}")) else continue
      if line.contains("no sign of use on any day") and latest is some(day) {
        expect line.contains("; may have been opened on {day}")
      } else {
        expect not line.contains("may have been opened")
      }
    }
  }
}
