// These test read_log.stet too, by the sweeps that are found from it.
import ./kiosk { Kiosk, numbered_outline, on }
import ./mounts { Recording }

// Returns the sweeps that are found if `events` gives what happens on each of days 1 and 2.
fn sweeps_in(
  outline: Str,
  recording: Recording = :daily,
  events: fn(edit Kiosk, Int),
) -> List<Sweep> {
  var log = ReadLog()
  for survey in Kiosk(outline, recording).survey_daily(1, 3, events) { log.add(survey) }
  find(log)
}

fn signs_of(outline: Str, stories_read: Int, pause: Duration) -> List<Sign> {
  sweeps_in(outline, (kiosk, day) => if day == 1 { kiosk.read_first(stories_read, on(1), pause) })
    .map(sweep => sweep.sign)
}

test "three stories in two seconds are a sweep, even in a large kiosk" {
  expect signs_of(numbered_outline(100), 3, 1s) == [:burst]
  expect signs_of(numbered_outline(100), 3, 1001ms) == []
  expect signs_of(numbered_outline(100), 2, 0s) == []
}

test "twenty stories in ten minutes are a sweep, and so are half of a small kiosk's" {
  expect signs_of(numbered_outline(100), 20, 30s) == [:burst]
  expect signs_of(numbered_outline(100), 19, 30s) == []
  expect signs_of(numbered_outline(100), 50, 32s) == []
  expect signs_of(numbered_outline(10), 5, 2m) == [:burst]
  expect signs_of(numbered_outline(10), 4, 2m) == []
}

test "one story that loads many files at once isn't a sweep" {
  expect signs_of("Album\n - 0\n - 1\n - 2\n - 3\nMill\n - wheel", 4, 1ms) == []
}

test "a slow read of nine files in ten is a sweep, unless it left a decoy alone" {
  expect signs_of(numbered_outline(10), 9, 30m) == [:blanket]
  expect signs_of(numbered_outline(10), 8, 30m) == []
  expect signs_of(numbered_outline(20) + "! decoy", 20, 30m) == []
}

test "a read of a decoy is a sweep" { expect signs_of("! 0\nMill\n - wheel", 1, 0s) == [:decoy] }

test "a nightly backup is caught when relatime records only its last read" {
  sweeps = sweeps_in(numbered_outline(10), (kiosk, day) => {
    if day == 1 {
      kiosk.read_first(10, on(1, 2h), 1m)
    } else {
      kiosk.read_first(10, on(2, 111m), 2m)
    }
  })

  expect sweeps.map(sweep => sweep.span)
    == [Span { from: on(1, 2h), to: on(1, 129m) }, Span { from: on(2, 129m), to: on(2, 129m) }]
}

test "a backup is caught when relatime records it only for the stories that nobody opened" {
  sweeps = sweeps_in(numbered_outline(10), (kiosk, day) => if day == 1 {
    kiosk.read_first(8, on(1, 10h), 30m)
    kiosk.read_first(10, on(1, 23h), 1m)
  })

  expect sweeps.map(sweep => sweep.span.from) == [on(1, 23h + 8m)]
}

test "installing new files isn't a sweep" {
  sweeps = sweeps_in(numbered_outline(10), (kiosk, day) => {
    for _, edit file in kiosk.files { (file.accessed, file.changed) = (on(day), on(day)) }
  })

  expect sweeps.is_empty()
}

test "a backup is caught when visitors have overwritten most of its traces" {
  sweeps = sweeps_in(numbered_outline(10), :every_read, (kiosk, day) => if day == 1 {
    kiosk.read_first(10, on(1, 2h), 1m)
    kiosk.read_first(9, on(1, 10h), 61m)
  })

  expect sweeps.map(sweep => sweep.span.from) == [on(1, 2h + 9m)]
}

test "a backup is caught when visitors overwrite all that it read after a survey" {
  sweeps = sweeps_in(numbered_outline(10), :every_read, (kiosk, day) => if day == 1 {
    kiosk.read("9", on(2) - 1m)
  } else {
    kiosk.read_first(9, on(2, 1m), 1m)
    kiosk.read_first(9, on(2, 10h), 61m)
  })

  expect sweeps.map(sweep => sweep.span.from) == [on(2) - 1m]
}

test "a visit just before a survey isn't a sweep" {
  (recording, visit_day) = (each(Recording.daily, Recording.every_read), each(1, 2))
  sweeps = sweeps_in(numbered_outline(10), recording, (kiosk, day) => {
    if day == visit_day { kiosk.read("9", on(day + 1) - 1m) }
  })

  expect sweeps.is_empty()
}

test "a decoy that's listed twice still tells a busy day from a sweep" {
  expect signs_of(numbered_outline(20) + "! decoy\n! decoy", 20, 30m) == []
}

test "a backup is caught when a frozen disk hid most of it" {
  var kiosk = Kiosk(numbered_outline(10)), log = ReadLog()
  log.add(kiosk.survey(on(1)))
  log.add(Kiosk(kiosk.outline, :frozen).survey(on(2)))
  log.add(kiosk.survey(on(3)))
  kiosk.read("9", on(3, 1m))
  log.add(kiosk.survey(on(4)))
  expect find(log).map(sweep => sweep.span.from) == [on(3, 1m)]
}

test "a read of a decoy is a sweep, even if a chmod follows it" {
  sweeps = sweeps_in("! decoy\n" + numbered_outline(10), (kiosk, day) => if day == 1 {
    kiosk.read("decoy", on(1, 2h))
    kiosk.read("0", on(1, 2h))
    kiosk.file("decoy").changed = on(1, 12h)
  })

  expect sweeps.map(sweep => sweep.sign) == [:decoy]
}

// A kiosk with six stories, whose file 6 is a decoy.
fn six_stories() -> Text { numbered_outline(6) + "! 6" }

type FileNumber = Int where 0 <= it <= 6

table Pause | length: Duration {
  instant   | 1s
  short     | 4m
  medium    | 30m
  long      | 61m
}

// Plays as many of the reads as fit before 22:00 on day 1.
fn play(edit kiosk: Kiosk, reads: [(Pause, FileNumber)]) {
  var at = on(1)
  for (pause, number) in reads {
    at += pause.length
    if at < on(1, 22h) { kiosk.read("{number}", at) }
  }
}

test "moving ctimes afterward hides no sweep" (
  reads: List<(Pause, FileNumber)>,
  moved: List<FileNumber>,
) {
  recording = each(Recording.daily, Recording.every_read)
  plain =
    sweeps_in(six_stories(), recording, (kiosk, day) => if day == 1 { play(edit kiosk, reads) })
  found = sweeps_in(six_stories(), recording, (kiosk, day) => if day == 1 {
    play(edit kiosk, reads)
    for number in moved { kiosk.file("{number}").changed = on(1, 23h) }
  })

  for sweep in plain { expect found.any(other => other.span == sweep.span) }
}

// Moves the stories below a new title, and renames the folder that the files are in, which doesn't
// move their ctimes.
fn reorganize(edit kiosk: Kiosk) {
  kiosk.outline =
    "Old\n " + kiosk.outline.replace("\n", "\n ").replace("- ", "- old/").replace("! ", "! old/")
  kiosk.files = Map.of(kiosk.files.entry_list(), file => ("old/{file.key}", file.value))
}

test "renaming a folder doesn't turn yesterday's visits into a sweep" {
  sweeps = sweeps_in(six_stories(), (kiosk, day) => {
    if day == 1 { kiosk.read_first(2, on(1, 10h), 5m) } else { reorganize(edit kiosk) }
  })

  expect sweeps.is_empty()
}

test "new names for the files change no earlier sweep" (reads: List<(Pause, FileNumber)>) {
  recording = each(Recording.daily, Recording.every_read)
  is_link = each(false, true)
  plain =
    sweeps_in(six_stories(), recording, (kiosk, day) => if day == 1 { play(edit kiosk, reads) })
  found = sweeps_in(six_stories(), recording, (kiosk, day) => {
    if day == 1 {
      play(edit kiosk, reads)
    } else if is_link {
      for number in 0..=6 { kiosk.links["{number}"] = "{6 - number}" }
    } else {
      reorganize(edit kiosk)
    }
  })

  expect found == plain
}

test "a backup is caught when a network disk kept no trace of half of it" {
  var kiosk = Kiosk(numbered_outline(20)), log = ReadLog()
  for number in 10..20 { kiosk.file("{number}").recording = :lossy }
  log.add(kiosk.survey(on(1)))
  kiosk.read_first(10, on(1, 2h), 5m)
  log.add(kiosk.survey(on(2)))
  expect find(log).map(sweep => sweep.span.from) == [on(1, 2h)]
}

table Fate | recording: Recording | is_kept: Bool {
  strict   | :every_read          | true
  daily    | :daily               | true
  kept     | :lossy               | true
  lost     | :lossy               | false
  frozen   | :frozen              | false
}

test "a backup of a story on a good disk is caught, whatever the others lose" (fates: [Fate; 6]) {
  all_fates: List<Fate> = [each(Fate.strict, Fate.daily)] + fates.map(fate => fate)
  var kiosk = Kiosk(six_stories()), log = ReadLog()
  for number, fate in all_fates { kiosk.file("{number}").recording = fate.recording }
  log.add(kiosk.survey(on(1)))
  for number, fate in all_fates {
    if fate.is_kept { kiosk.read("{number}", on(1, 2h + 9m * number)) }
  }

  log.add(kiosk.survey(on(2)))
  expect find(log).map(sweep => sweep.span.from) == [on(1, 2h)]
}

test "a visit to a story on a disk that may lose times isn't a sweep" {
  home = each(Recording.lossy, Recording.daily)
  sweeps = sweeps_in("- home\n" + numbered_outline(6), :lossy, (kiosk, day) => {
    kiosk.file("home").recording = home
    for path in ["home", "0"] { kiosk.read(path, on(day, 10h)) }
  })

  expect sweeps.is_empty()
}

// How long before its ctime a copied file's access time is.
table Method   | age: Duration {
  quick        | 0s
  slow         | 3s
  keeping_time | 5h  // as by cp -a
}

// What an earlier survey saw of the files that are copied in, if there was one.
type Before = no_survey | missing | unlisted | other_inodes | overwritten
type Minutes = Int where 1 <= it <= 600

type Install {
  is_strict: Bool,
  before: Before,
  method: Method,
  is_listed_late: Bool,  // a survey comes between the copy and the new menu
  is_surveyed: Bool,     // a survey comes between the new menu and the first read
  until_read: Minutes,
  until_survey: Minutes,  // after the last read
}

fn Install.first_read(self) -> Moment { on(2) + 1m * @until_read }

// Copies in six stories as day 2 starts, and reads these of them in turn.
fn Install.sweeps(self, stories: [Int], pause: Duration) -> List<Sweep> {
  var kiosk = Kiosk(numbered_outline(6), if @is_strict { :every_read } else { :daily })
  var log = ReadLog()
  old_menu = Kiosk { outline: "Soon", files: Map() }
  match @before {
    :no_survey => {}
    :missing => log.add(Kiosk { ..kiosk, files: Map() }.survey(on(1)))
    :unlisted => log.add(old_menu.survey(on(1)))
    :other_inodes | :overwritten => log.add(kiosk.survey(on(1)))
  }

  for path in kiosk.files.keys() {
    if @before == :overwritten {
      kiosk.file(path).changed = on(2)
    } else {
      kiosk.copy_in(path, on(2))
      kiosk.file(path).accessed -= @method.age
    }
  }

  if @is_listed_late { log.add(old_menu.survey(on(2, 20s))) }
  if @is_surveyed { log.add(kiosk.survey(on(2, 30s * @until_read))) }
  for turn, story in stories { kiosk.read("{story}", @first_read() + pause * turn) }
  log.add(kiosk.survey(@first_read() + pause * (stories.size - 1) + 1m * @until_survey))
  find(log)
}

test "visits to some new files are no sweep, however they were copied in" (install: Install) {
  expect install.sweeps(List.filled_by(each(1, 5), story => story), 6m) == []
}

test "under relatime, a new file was left alone until its first read" (install: Install) {
  sweeps = Install { ..install, is_strict: false }.sweeps([0, 1, 2, 3, 4, 5], 61m)
  expect sweeps.all(sweep => sweep.span.from > install.first_read())
}

test "a read of all the new files is a sweep, however they were copied in" (install: Install) {
  (start, pause) = (install.first_read(), each(1s, 1h))
  expect install.sweeps([0, 1, 2, 3, 4, 5], pause).map(sweep => sweep.span)
    == [Span { from: start, to: start + pause * 5 }]
}

type Trouble = missing | led_elsewhere | frozen | frozen_and_unlisted | trace_lost

test "a file that looks unread doesn't vouch for a run that it may have missed or hidden" {
  var kiosk = Kiosk(numbered_outline(6)), log = ReadLog()
  var troubled = copy kiosk
  match each(Trouble.all) {
    :missing => _ = troubled.files.swap_remove("5")
    :led_elsewhere => troubled.file("5").id.inode = 100
    :frozen => troubled.file("5").recording = :frozen
    :frozen_and_unlisted => troubled = Kiosk(numbered_outline(5), :frozen)
    :trace_lost => troubled.read("5", on(2) - 1h)
  }

  log.add(kiosk.survey(on(1)))
  log.add(troubled.survey(on(2)))
  kiosk.read_first(5, on(2, 2h), 6m)
  log.add(kiosk.survey(on(3)))
  expect find(log).map(sweep => sweep.span.from) == [on(2, 2h)]
}

test "a file that's copied in once a run has begun wasn't left alone by it" {
  sweeps = sweeps_in(numbered_outline(6), (kiosk, day) => if day == 1 {
    kiosk.read_first(5, on(1, 2h), 6m)
    kiosk.copy_in("5", on(1, 2h + each(0s, 10m, 5h)))
  })

  expect sweeps.map(sweep => sweep.span.from) == [on(1, 2h)]
}

test "an empty file isn't left alone, even if it's first read after the run" {
  sweeps = sweeps_in(numbered_outline(3), (kiosk, day) => if day == 1 {
    kiosk.file("2").is_empty = true
    kiosk.read_first(2, on(1, 2h), 1m)
    if each(false, true) { kiosk.read("2", on(1, 15h)) }
  })

  expect sweeps.first() == Sweep { span: Span { from: on(1, 2h), to: on(1, 121m) }, sign: :blanket }
}

test "an empty file's read counts toward a sweep" {
  sweeps = sweeps_in(numbered_outline(100), (kiosk, day) => if day == 1 {
    kiosk.file("2").is_empty = true
    kiosk.read_first(3, on(1, 2h), 1s)
  })

  expect sweeps.map(sweep => sweep.sign) == [:burst]
}
