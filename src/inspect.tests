import system { FakeDisk, FileTime }
import tasks
import ./kiosk { Kiosk, numbered_outline, on }
import ./mounts { Recording }
import ./read_log { ReadLog }
import ./sweeps { Sweep }

with Fs, Disk, FileInfo, FileControl = FakeDisk.new()

fn survey_by(outline: Str) -> (Survey, List<Text>) {
  mounted = [
    Mount { id: 1, parent: 0, point: "/".bytes, recording: :daily },
    Mount { id: 2, parent: 1, point: "/here/media/card".bytes, recording: :frozen },
  ]
  take_survey(menu.parse(outline), "media", mounted)
}

fn survey_of(names: [Str]) -> (Survey, List<Text>) {
  survey_by("Ferry\n" + names.map(name => "  - {name}\n").join(""))
}

test "a survey notes each file's access time, and leaves it alone" {
  Fs.files["media/a.mp4"] = [1]
  file_details.set_times("media/a.mp4", FileTime.from_seconds(5), FileTime.from_seconds(900))
  for _ in 0..2 {
    (found, problems) = survey_of(["a.mp4"])
    expect found.sightings[0].state?.accessed == Moment.from_seconds(900)
    expect found.recordings() == [:daily]
    expect problems.is_empty()
  }
}

test "a link has the identity of the file that it leads to" {
  Fs.files["media/a.mp4"] = [1]
  Fs.files["media/b.mp4"] = [1]
  file_details.make_hard_link("media/a.mp4", "media/hard.mp4")
  file_details.make_symlink("a.mp4", "media/soft.mp4")
  ids = survey_of(["a.mp4", "hard.mp4", "soft.mp4", "b.mp4"]).0.sightings
    .map(file => file.state?.id)
  expect ids[0] == ids[1] and ids[0] == ids[2] and ids[0] != ids[3]
}

test "a link to another mount is judged by that mount" {
  Fs.files["media/card/a.mp4"] = [1]
  file_details.make_symlink("card/a.mp4", "media/a.mp4")
  expect survey_of(["a.mp4"]).0.recordings() == [:frozen]
}

test "a file that can't be examined doesn't stop the survey" {
  Fs.files["media/folder/a.mp4"] = [1]
  (found, problems) = survey_of(["gone.mp4", "folder", "folder/a.mp4"])
  expect found.sightings.map(file => file.state is none) == [true, true, false]
  expect problems == ["gone.mp4: no such file or folder", "folder: {system.FsError.is_folder}"]
  expect found.unidentified == ["folder"]
}

test "a survey notes the ctime, which moves when a backup puts the other times back" {
  Fs.files["media/a.mp4"] = [1]
  var states = List<FileState>()
  for _ in 0..2 {
    file_details.set_times("media/a.mp4", FileTime.from_seconds(5), FileTime.from_seconds(900))
    states.push(survey_of(["a.mp4"]).0.sightings[0].state else panic("the file is there"))
    _ = tasks.sleep(1h)
  }

  expect states[0].accessed == states[1].accessed and states[0].changed < states[1].changed
}

test "a failing disk stops the survey" {
  Fs.files["media/a.mp4"] = [1]
  FileInfo.stat.answer_next(:failed(:other))
  expect survey_of(["a.mp4"]) fails io.Error { .. }
}

table Name      | is_empty: Bool {
  full          | false
  link_to_full  | false
  empty         | true
  link_to_empty | true
  hard_to_empty | true
  gone          | false
}

type Use = story | home | decoy

fn outline_of(uses: [(Use, Name)]) -> Text {
  "Ferry\n"
    + uses
      .map(((use, file)) => match use {
        :story => "Story {file.name}\n - {file.name}\n"
        :home => "- {file.name}\n"
        :decoy => "! {file.name}\n"
      })
      .join("")
}

fn make_named_files() {
  Fs.files["media/full"] = [1]
  Fs.files["media/empty"] = []
  file_details.make_symlink("full", "media/link_to_full")
  file_details.make_symlink("empty", "media/link_to_empty")
  file_details.make_hard_link("media/empty", "media/hard_to_empty")
}

// A report has only the surveys to go on, so such a decoy can hide no sweep and cast no doubt.
test "listing empty decoys changes nothing that a survey saves" (drawn: List<(Use, Name)>) {
  make_named_files()
  uses = Set.of(drawn).keys()
  others = uses.filter(((use, file)) => not (use == :decoy and file.is_empty))
  (found, problems) = survey_by(outline_of(uses))
  plain = survey_by(outline_of(others)).0
  expect found == Survey { ..plain, started: found.started, finished: found.finished }

  // Every other file is examined, and each empty decoy is reported once.
  expect found.sightings.map(file => file.state is none) == others.map(use => use.1 == :gone)
  for file in Name.all {
    expect problems.count(problem => problem.starts_with("{file.name}: it's an empty decoy"))
      == Int(file.is_empty and uses.has((:decoy, file)))
  }
}

type Film = Int where 0 <= it <= 5
type Minutes = Int where 0 <= it <= 1500
type Pause = Int where 0 <= it <= 10  // in minutes
type Event = read_films(last: Film, Pause) | wait(Minutes) | survey

// The files are as a real survey finds them, apart from their times, which the events decide.
fn sweeps_after(outline: Str, recording: Recording, events: [Event]) -> List<Sweep> {
  var kiosk = Kiosk { outline, files: Map() }, log = ReadLog(), now = on(1)
  for file in survey_by(outline).0.sightings {
    state = file.state else continue
    kiosk.files[file.path] = FileState { ..state, accessed: on(-9), changed: on(-9), recording }
  }

  log.add(kiosk.survey(now))
  for event in events {
    now += 1s
    match event {
      :read_films(last, pause) => {
        kiosk.read_first(last + 1, now, 1m * pause)
        now += 1m * pause * last
      }
      :wait(minutes) => now += 1m * minutes
      :survey => log.add(kiosk.survey(now))
    }
  }

  log.add(kiosk.survey(now + 1s))
  sweeps.find(log)
}

test "empty files that nothing reads change no sweep" (
  drawn: List<(Use, Name)>,
  recording: Recording,
  events: List<Event>,
) {
  make_named_files()
  for film in 0..6 { Fs.files["media/{film}"] = [1] }

  uses = Set.of(drawn).keys()
  others = uses.filter(((_, file)) => not file.is_empty)
  expect sweeps_after(numbered_outline(6) + outline_of(uses), recording, events)
    == sweeps_after(numbered_outline(6) + outline_of(others), recording, events)
}

table Folder | path: Str {
  media      | "media"
  below      | "media/below"
  disk       | "disk"
  home       | "home"
}

type LinkKind = to_folder | to_file | hard
type Link { from: Folder, to: Folder, kind: LinkKind }

fn path_to(name: Str) -> Path { system.any_path("/here/{name}") }

test "a file is among the media just if some path from there leads to it" (links: List<Link>) {
  for folder in Folder.all { Fs.files["{folder.path}/file"] = [1] }
  for number, link in links {
    at = path_to("{link.from.path}/{number}")
    match link.kind {
      :to_folder => file_details.make_symlink(path_to("{link.to.path}"), at)
      :to_file => file_details.make_symlink(path_to("{link.to.path}/file"), at)
      :hard => file_details.make_hard_link(path_to("{link.to.path}/file"), at)
    }
  }

  var reached = Set.of([Folder.media, :below])
  for _ in Folder.all {
    for link in links {
      if link.kind == :to_folder and reached.has(link.from) { reached.add(link.to) }
    }
  }

  for folder in Folder.all {
    is_linked = links.any(link => link.to == folder and reached.has(link.from))
    expect is_among_media(path_to("{folder.path}/file"), "media")
      == (reached.has(folder) or is_linked)
    expect is_among_media(path_to("{folder.path}/new"), "media") == reached.has(folder)
  }
}

test "a closed part of the media folder stops only a menu that has other names" {
  Fs.files["media/lost+found/a"] = [1]
  Fs.files["menu.txt"] = [1]
  file_details.make_symlink("loop", "media/loop")
  Fs.denied = ["media/lost+found"]
  expect not is_among_media("menu.txt", "media")

  file_details.make_hard_link("menu.txt", "snapshot.txt")
  expect is_among_media("menu.txt", "media") fails io.Error { reason: :denied, .. }

  Fs.denied = []
  expect not is_among_media("menu.txt", "media")
}

test "a file that a survey saw is known by any of its names" {
  for path in ["media/a.mp4", "hours.txt"] { Fs.files[path] = [1] }
  (survey, _) = survey_of(["gone.mp4", "a.mp4"])
  file_details.make_hard_link("media/a.mp4", "hard")
  file_details.make_symlink("hard", "soft")
  expect was_surveyed("media/a.mp4", survey)
  expect was_surveyed("hard", survey) and was_surveyed("soft", survey)
  expect not was_surveyed("hours.txt", survey) and not was_surveyed("gone.txt", survey)
}

test "an inode on another device is the same file only if one of its times is the same" {
  Fs.files["media/a.mp4"] = [1]
  var survey = survey_of(["a.mp4"]).0
  edit state = survey.sightings[0].state else panic("the file is there")
  (device, changed, accessed) = (each(0, 1), each(0s, 1s), each(0s, 1s))
  state.id.device += device
  state.changed += changed
  state.accessed += accessed
  expect was_surveyed("media/a.mp4", survey) == ((device, changed, accessed) != (1, 1s, 1s))
}
