// Helpers for the tests in end_to_end/, which run the real main on a simulated machine.
import file_details
import json
import zone
import server/scenarios { main_host, run_command, wait, write_file }
import ./kiosk { Kiosk, on }
import ./mounts { Recording }
import ./survey { Survey }

pub const survey_command = "survey --menu menu.txt --media media --surveys log"
pub const hours_command = "report --surveys log --hours hours.txt"
pub const every_read_line = "At the latest survey, access times were updated at every read."

pub const outline = """
  - home.jpg
  The harbor
    The last ferry
      - ferry.mp4
      - map.png
    Net menders
      - nets.mp4
  Town map
    - map.png
  """

pub const four_stories =
  "- home.jpg\nFerry\n - ferry.mp4\nNets\n - nets.mp4\nMill\n - mill.mp4\nSchool\n - school.mp4"

pub const with_nets_photo = four_stories.replace("nets.mp4", "nets.mp4\n - nets.jpg")

pub const films_only = "! decoy.jpg\nFerry\n - ferry.mp4\nNets\n - nets.mp4\nSchool\n - school.mp4"

pub const last_june = on(-272, 12h)  // 2026-06-01

// Runs `scene` on a machine that has `outline` as its menu, and that menu's files under relatime.
pub fn with_kiosk(settings: [Str] = [], scene: fn()) {
  scenarios.run(main, autostart: false, settings: settings, () => {
    write_file("/proc/self/mountinfo", "1 0 8:1 / / rw,relatime - ext4 /dev/sda1 rw\n")
    write_file("menu.txt", outline)
    for name in ["home.jpg", "ferry.mp4", "nets.mp4", "map.png"] { write_file("media/{name}", "x") }
    scene()
  })
}

pub fn make_hard_link(target: Path, at: Path) {
  main_host().edit_disk(disk => {
    with Fs, Disk, FileInfo, FileControl = edit disk { file_details.make_hard_link(target, at) }
  })
}

pub fn survey_on_two_days() {
  for _ in 0..2 {
    expect run_command(survey_command).exit_code == 0
    wait(24h)
  }
}

pub fn saved_surveys() -> Int {
  main_host().edit_disk(disk => disk.files.count((name, _) => name.starts_with("log/survey-")))
}

// Puts a pretend kiosk's survey where the survey command would have.
pub fn save(survey: Survey) {
  name = zone.format("survey-%Y-%m-%dT%H%M%S%.6fZ.json", survey.started)
  write_file("log/{name}", json.encode(survey))
}

// Saves a survey just after each midnight, from March 1 on unless `first_day` is given.
pub fn save_days(kiosk: Kiosk, last_day: Int, first_day: Int = 1, play: fn(edit Kiosk, Int)) {
  for survey in kiosk.survey_daily(first_day, last_day, 5m, play) { save(survey) }
}

// The visit comes a little later each day, so that even relatime records it.
pub fn visit_ferry(edit kiosk: Kiosk, day: Int) {
  kiosk.read_each(["home.jpg", "ferry.mp4"], on(day, 11h + 1m * day))
}

// Nets was opened on 2026-10-20 and 2026-11-03.
pub fn kiosk_with_a_past(recording: Recording) -> Kiosk {
  var kiosk = Kiosk("{with_nets_photo}\n! decoy.jpg", recording, installed: last_june)
  kiosk.file("nets.mp4").accessed = on(-131, 14h)
  kiosk.file("nets.jpg").accessed = on(-117, 15h)
  kiosk
}

// The museum is closed on the 8th, and a backup runs early on the 6th.
pub fn save_twelve_days(recording: Recording) {
  save_days(Kiosk(outline, recording), 12, (kiosk, day) => {
    if day == 6 { kiosk.back_up(on(day, 2h)) }
    if day != 8 { kiosk.read("home.jpg", on(day, 9h + 1m * day)) }
    if day is 2 | 10 { kiosk.read_each(["ferry.mp4", "map.png"], on(day, 14h)) }
  })
}

pub fn lines_under(heading: Str, command: Str) -> List<Text> {
  (_, some(rest)) = run_command(command).stdout.cut_text("{heading}\n") else panic("no {heading}")
  rest.cut_text("\n\n").0.lines().map(line => "{line.trim()}")
}

pub fn evidence_in(command: Str) -> List<Text> { lines_under("Evidence", command) }
