import system { FakeDisk }
import ./survey { FileId, FileState, Sighting }

with Fs, Disk, FileInfo, FileControl = FakeDisk.new()

fn survey_at(seconds: Int, accessed: Moment = Moment.epoch()) -> Survey {
  at = Moment.from_seconds(seconds)
  state = FileState { id: FileId { device: 1, inode: 2 }, accessed, changed: at, recording: :daily }
  sightings: List<Sighting> = [Sighting { path: "a.mp4", owner: :story(0), state }]
  Survey { started: at, finished: at, stories: [["Ferry"]], sightings }
}

test "surveys read back in order, and other files are ignored" {
  Fs.files["log/notes.json"] = []
  add("log", survey_at(9))
  add("log", survey_at(100_000))
  expect list("log").map(name => load("log", name)) == [survey_at(9), survey_at(100_000)]
}

test "a survey is never replaced" {
  _lock = lock("log")
  add("log", survey_at(9))
  expect add("log", survey_at(9, Moment.from_seconds(5))) fails io.Error { reason: :exists, .. }
  expect load("log", list("log")[0]) == survey_at(9)
}

test "a survey is refused if the clock has gone back" {
  _lock = lock("log")
  add("log", survey_at(9))
  expect add("log", survey_at(8)) fails ArchiveError.clock_behind(
    "survey-1970-01-01T000009.000000Z.json"
  )
}

test "a survey with an absurd access time can still be read" {
  _lock = lock("log")
  add("log", survey_at(9, Moment.from_seconds(each(-500_000_000_000, 500_000_000_000))))
  expect load("log", list("log")[0]).sightings.size == 1
}

test "a survey from an older build has no file that's taken for empty" {
  saved = """
    \{"started": "1970-01-01T00:00:09Z", "finished": "1970-01-01T00:00:09Z", "stories": [["Ferry"]],
    "sightings": [\{"path": "a.mp4", "owner": \{"story": 0}, "state": \{
    "id": \{"device": 1, "inode": 2}, "recording": "daily",
    "accessed": "1970-01-01T00:00:00Z", "changed": "1970-01-01T00:00:09Z"}}]}
    """
  Fs.write_file("log/old.json", saved)
  expect load("log", "old.json").sightings[0].state?.is_empty == false
}

test "a damaged survey is reported" {
  name = "survey-1970-01-01T000009.000000Z.json"
  whole = json.encode(survey_at(9))
  Fs.write_file("log/{name}", each("", whole[..40], whole.replace(`[["Ferry"]]`, "[]")))
  expect load("log", name) fails ArchiveError.damaged(_, _)
}
