// The folder of surveys. Each is a JSON file that's named for its time, and is written only once.
import io
import json
import zone
import ./survey { Survey }

// Names sort by time. They have no colon, so that they can be carried on a FAT stick.
const name_pattern = "survey-%Y-%m-%dT%H%M%S%.6fZ.json"

pub type ArchiveError = damaged(name: Text, json.Error) | clock_behind(latest: Text)

ArchiveError is Shown {
  fn text(self) -> LogLine {
    match self {
      :damaged(name, cause) => "{name} is damaged ({cause}). Move it away to go on without it"
      :clock_behind(latest) =>
        "the clock is behind {latest}. Set the clock, or move that survey away if its date is wrong"
    }
  }
}

// Returns the surveys' names, oldest first. Any other file in the folder is left unopened.
pub fn list(folder: Path) -> List<Text> {
  claim never uses files except [io.list_names]

  io.list_names(folder).filter(name => zone.parse(name_pattern, name) is not none)
}

pub fn load(folder: Path, name: Str) -> Survey {
  contents = io.read("{folder}/{name}")
  json.decode_saved<Survey>(contents) catch e { fail ArchiveError.damaged(name, e) }
}

// Hold this from before a survey starts until it's added, so that surveys never overlap in time.
pub fn lock(folder: Path) -> io.Lock {
  io.make_folders(folder)
  io.lock("{folder}/")
}

pub fn add(folder: Path, survey: Survey) {
  name = zone.format(name_pattern, survey.started)
  if list(folder).last() is some(latest) and name < latest {
    fail ArchiveError.clock_behind(latest)
  }

  io.save_new("{folder}/{name}", json.encode(survey))
}
