// These tests run the real main on a simulated machine.
import file_details
import json
import server/scenarios {
  CommandResult, check_all_or_nothing, main_host, remove_file, run_command, start_command, wait,
  write_file,
}
import zone
import ./kiosk { Kiosk, on }
import ./mounts { Recording }
import ./survey { Survey }

pub const outline = """
  - home.jpg
  The harbor
    The last ferry
      - ferry.mp4
      - map.png
    Net menders
      - nets.mp4
  Town map
    - map.png
  """

pub const survey_command = "survey --menu menu.txt --media media --surveys log"

pub fn with_kiosk(scene: fn()) {
  scenarios.run(main, autostart: false, () => {
    write_file("/proc/self/mountinfo", "1 0 8:1 / / rw,relatime - ext4 /dev/sda1 rw\n")
    write_file("menu.txt", outline)
    for name in ["home.jpg", "ferry.mp4", "nets.mp4", "map.png"] { write_file("media/{name}", "x") }
    scene()
  })
}

pub fn survey_on_two_days() {
  for _ in 0..2 {
    expect run_command(survey_command).exit_code == 0
    wait(24h)
  }
}

pub fn saved_surveys() -> Int {
  main_host().edit_disk(disk => disk.files.count((name, _) => name.starts_with("log/survey-")))
}

test "a visit through a link that the survey can't see opens no other story" with scenarios {
  with_kiosk(() => {
    write_file("menu.txt", "Ferry\n - ferry.mp4\nNets\n - nets.mp4\nMill\n - private/film.mp4")
    write_file("media/private/notes.txt", "")
    make_hard_link("media/ferry.mp4", "media/private/film.mp4")
    main_host().edit_disk(disk => disk.denied = ["media/private/film.mp4"])
    wait(48h)
    taken = run_command(survey_command)
    expect taken.exit_code == 1 and taken.stderr.contains("no story can be judged until")

    // The next survey is the same, except that a visitor to Mill has read the film.
    saved = main_host().edit_disk(disk => {
      disk.files.filter((name, _) => name.starts_with("log/survey-")).values()
    })

    var survey = json.decode_saved<Survey>(saved[0])
    if edit survey.sightings[0].state is some(film) { film.accessed = survey.started + 12h }
    (survey.started, survey.finished) = (survey.started + 48h, survey.finished + 48h)
    write_file("log/survey-2999-01-01T000000.000000Z.json", json.encode(survey))

    outcome = run_command("report --surveys log")
    expect outcome.exit_code == 0
    expect not outcome.stdout.contains("Opened")
    expect outcome.stdout.contains("Ferry: a path that couldn't be examined may lead to any")
  })
}

pub fn make_hard_link(target: Path, at: Path) {
  main_host().edit_disk(disk => {
    with Fs, Disk, FileInfo, FileControl = edit disk { file_details.make_hard_link(target, at) }
  })
}

// The museum is closed on the 8th, and a backup runs early on the 6th.
pub fn save_twelve_days(recording: Recording) {
  save_days(Kiosk(outline, recording), 12, (kiosk, day) => {
    if day == 6 { kiosk.back_up(on(day, 2h)) }
    if day != 8 { kiosk.read("home.jpg", on(day, 9h + 1m * day)) }
    if day is 2 | 10 { kiosk.read_each(["ferry.mp4", "map.png"], on(day, 14h)) }
  })
}

test "the report for curators" with scenarios {
  with_kiosk(() => {
    save_twelve_days(:daily)
    expected = """
      Kiosk stories, 2027-03-01 to 2027-03-12
      These are days on which a story's files were read. They aren't visitor counts.

      Evidence
        At the latest survey, access times were updated only daily (relatime).
        2027-03-06 looks swept by a backup or a scan: nearly every file seems to have been read.
        No read at all is on record for 1 day. The kiosk may have been off, or its times frozen.

      Opened
        The harbor > The last ferry: most recently on 2027-03-10

      Seem neglected
        The harbor > Net menders: no sign of use on any day that could be judged (7 of 12); may have been opened on 2027-03-06

      Can't be judged
        Town map: it has no file of its own

      March 2027
                          1  2  3  4  5  6  7  8  9 10 11 12
        The harbor
          The last ferry  ?  X  ?  .  .  ?  ?  ?  .  X  ?  ?
          Net menders     ?  .  .  .  .  ?  ?  ?  .  .  .  ?
        Town map          ?  ?  ?  ?  ?  ?  ?  ?  ?  ?  ?  ?

      X opened    . no sign of use    ? unknown

      """
    expect run_command("report --surveys log") == CommandResult { stdout: expected }
  })
}

test "the spreadsheet says why each unknown day is unknown" with scenarios {
  with_kiosk(() => {
    save_twelve_days(:daily)
    outcome = run_command("report --surveys log --csv --from 2027-03-02 --to 2027-03-03")
    expect outcome.stdout.lines() == [
      "story,day,finding (not a visitor count),why unknown",
      "The harbor > The last ferry,2027-03-02,opened,",
      "The harbor > The last ferry,2027-03-03,unknown,a read on another day could hide a visit",
      "The harbor > Net menders,2027-03-02,no sign of use,",
      "The harbor > Net menders,2027-03-03,no sign of use,",
      "Town map,2027-03-02,unknown,it has no file of its own",
      "Town map,2027-03-03,unknown,it has no file of its own",
    ]
  })
}

test "TZ decides which day a read falls on" with scenarios {
  scenarios.run(main, autostart: false, settings: ["TZ=NZST-12"], () => {
    save_twelve_days(:daily)
    expect run_command("report --surveys log").stdout.contains("most recently on 2027-03-11")
  })
}

test "the period and the days needed decide what seems neglected" with scenarios {
  with_kiosk(() => {
    save_twelve_days(:daily)
    command = "report --surveys log --from 2027-03-03 --to 2027-03-09"
    expect run_command(command).stdout.contains("ferry: no sign of use, but only 3 of the 7 days")
    expect run_command("{command} --quiet-days 3").stdout
      .contains("Seem neglected\n  The harbor > The last ferry")
  })
}

test "nothing seems neglected on a disk whose times are frozen" with scenarios {
  with_kiosk(() => {
    save_twelve_days(:frozen)
    text = run_command("report --surveys log --quiet-days 1").stdout
    expect text.contains("Net menders: the disk doesn't keep dependable access times")
    expect text.contains("were frozen (noatime") and not text.contains("neglected")
  })
}

pub const four_stories =
  "- home.jpg\nFerry\n - ferry.mp4\nNets\n - nets.mp4\nMill\n - mill.mp4\nSchool\n - school.mp4"

fn save(survey: Survey) {
  name = zone.format("survey-%Y-%m-%dT%H%M%S%.6fZ.json", survey.started)
  write_file("log/{name}", json.encode(survey))
}

test "a visit twenty minutes after the media was copied in opens its story" with scenarios {
  with_kiosk(() => {
    var kiosk = Kiosk(four_stories, installed: on(1, 9h))
    save(kiosk.survey(on(1, 9h + 10m)))
    kiosk.read("ferry.mp4", on(1, 9h + 20m))
    save(kiosk.survey(on(1, 9h + 30m)))
    expected = """
      Kiosk stories, 2027-03-01 to 2027-03-01
      These are days on which a story's files were read. They aren't visitor counts.

      Evidence
        At the latest survey, access times were updated only daily (relatime).

      Opened
        Ferry: most recently on 2027-03-01

      Can't be judged
        Nets: the surveys don't cover the whole day
        Mill: the surveys don't cover the whole day
        School: the surveys don't cover the whole day

      March 2027
                1
        Ferry   X
        Nets    ?
        Mill    ?
        School  ?

      X opened    . no sign of use    ? unknown

      """
    expect run_command("report --surveys log") == CommandResult { stdout: expected }
  })
}

test "a visit on the morning after the media was copied in opens its story" with scenarios {
  with_kiosk(() => {
    var kiosk = Kiosk(four_stories, installed: on(1, 15h))
    save(kiosk.survey(on(2, 5m)))
    kiosk.read("home.jpg", on(2, 10h))
    kiosk.read("nets.mp4", on(2, 10h + 20s))
    save(kiosk.survey(on(3, 5m)))
    expect run_command("report --surveys log").stdout
      .contains("(relatime).\n\nOpened\n  Nets: most recently on 2027-03-02\n\nCan't be judged\n")
  })
}

test "a slow sweep of media that was just copied in is still a sweep" with scenarios {
  with_kiosk(() => {
    var kiosk = Kiosk(four_stories, installed: on(1, 9h))
    save(kiosk.survey(on(1, 9h + 10m)))
    for turn, path in kiosk.files.keys() { kiosk.read(path, on(1, 9h + 20m + 15m * turn)) }
    save(kiosk.survey(on(1, 13h)))
    expect run_command("report --surveys log").stdout.contains(
      "  2027-03-01 looks swept by a backup or a scan: nearly every file seems to have been read.\n"
        + "\nCan't be judged\n  Ferry: a backup or a scan seems to have read the files\n"
    )
  })
}

pub fn lines_under(heading: Str, command: Str) -> List<Text> {
  (_, some(rest)) = run_command(command).stdout.cut_text("{heading}\n") else panic("no {heading}")
  rest.cut_text("\n\n").0.lines().map(line => "{line.trim()}")
}

pub fn evidence_in(command: Str) -> List<Text> { lines_under("Evidence", command) }

pub const every_read_line = "At the latest survey, access times were updated at every read."

fn unexamined_line(path: Str, day: Str) -> Text {
  "{path} couldn't be examined, most recently on {day}, so no story could be judged then."
}

test "the report names the paths that blanked days of its period" with scenarios {
  with_kiosk(() => {
    save_days(Kiosk(four_stories, :every_read), 8, (kiosk, day) => {
      visit_ferry(edit kiosk, day)
      kiosk.denied = match day {
        2 => ["school.mp4", "mill.mp4"]
        3 => ["school.mp4"]
        else => []
      }
    })

    expected = """
      Kiosk stories, 2027-03-01 to 2027-03-08
      These are days on which a story's files were read. They aren't visitor counts.

      Evidence
        At the latest survey, access times were updated at every read.
        mill.mp4 couldn't be examined, most recently on 2027-03-03, so no story could be judged then.
        school.mp4 couldn't be examined, most recently on 2027-03-04, so no story could be judged then.

      Opened
        Ferry: most recently on 2027-03-07

      Can't be judged
        Nets: no sign of use, but only 2 of the 7 days needed could be judged
        Mill: no sign of use, but only 2 of the 7 days needed could be judged
        School: no sign of use, but only 2 of the 7 days needed could be judged

      March 2027
                1  2  3  4  5  6  7  8
        Ferry   X  ?  ?  ?  X  X  X  ?
        Nets    ?  ?  ?  ?  ?  .  .  ?
        Mill    ?  ?  ?  ?  ?  .  .  ?
        School  ?  ?  ?  ?  ?  .  .  ?

      X opened    . no sign of use    ? unknown

      """
    command = "report --surveys log"
    expect run_command(command) == CommandResult { stdout: expected }
    expect evidence_in("{command} --from 2027-03-05")
      == [every_read_line, unexamined_line("school.mp4", "2027-03-04")]
    expect evidence_in("{command} --from 2027-03-06") == [every_read_line]
    expect not run_command("{command} --csv").stdout.contains(".mp4")
  })
}

test "the report names five paths, and counts the rest" with scenarios {
  (count, rest) = each((5, ""), (6, "1 more path"), (7, "2 more paths"))
  with_kiosk(() => {
    paths: List<Text> = "abcdefg"[..count].char_list().map(letter => "mill/{letter}.jpg")
    listed = paths.reversed().map(path => " - {path}\n").join("")
    var kiosk = Kiosk("- home\n- gone\nMill\n{listed}", :every_read)
    _ = kiosk.files.swap_remove("gone")
    save(kiosk.survey(on(1, 5m)))
    kiosk.denied = paths.reversed()
    save(kiosk.survey(on(2, 5m)))

    var expected: List<Text> = [every_read_line]
    for path in paths[..5] { expected.push(unexamined_line(path, "2027-03-02")) }
    if not rest.is_empty() { expected.push("{rest} couldn't be examined.") }
    expect evidence_in("report --surveys log") == expected
  })
}

pub const hours_command = "report --surveys log --hours hours.txt"

// Saves a survey just after each midnight, from March 1 on unless `first_day` is given.
pub fn save_days(kiosk: Kiosk, last_day: Int, first_day: Int = 1, play: fn(edit Kiosk, Int)) {
  for survey in kiosk.survey_daily(first_day, last_day, 5m, play) { save(survey) }
}

// The visit comes a little later each day, so that even relatime records it.
pub fn visit_ferry(edit kiosk: Kiosk, day: Int) {
  kiosk.read_each(["home.jpg", "ferry.mp4"], on(day, 11h + 1m * day))
}

pub const with_nets_photo = four_stories.replace("nets.mp4", "nets.mp4\n - nets.jpg")

pub const last_june = on(-272, 12h)  // 2026-06-01

// Nets was opened on 2026-10-20 and 2026-11-03.
pub fn kiosk_with_a_past(recording: Recording) -> Kiosk {
  var kiosk = Kiosk("{with_nets_photo}\n! decoy.jpg", recording, installed: last_june)
  kiosk.file("nets.mp4").accessed = on(-131, 14h)
  kiosk.file("nets.jpg").accessed = on(-117, 15h)
  kiosk
}

// The first survey is at 18:00. Earlier that day, Mill and Nets were read, and School was copied
// in.
fn save_from_first_evening() {
  var kiosk = kiosk_with_a_past(:every_read)
  kiosk.read("mill.mp4", on(1, 8h))
  kiosk.read("nets.mp4", on(1, 11h))
  kiosk.copy_in("school.mp4", on(1, 15h))
  save(kiosk.survey(on(1, 18h)))
  save_days(kiosk, 5, first_day: 2, visit_ferry)
}

test "a visit earlier on the first survey's day opens its story" with scenarios {
  with_kiosk(() => {
    save_from_first_evening()
    expected = """
      Kiosk stories, 2027-03-01 to 2027-03-05
      These are days on which a story's files were read. They aren't visitor counts.

      Evidence
        At the latest survey, access times were updated at every read.

      Opened
        Ferry: most recently on 2027-03-04
        Nets: most recently on 2027-03-01
        Mill: most recently on 2027-03-01

      Seem neglected
        School: no sign of use on any day that could be judged (3 of 5)

      March 2027
                1  2  3  4  5
        Ferry   ?  X  X  X  ?
        Nets    X  .  .  .  ?
        Mill    X  .  .  .  ?
        School  ?  .  .  .  ?

      X opened    . no sign of use    ? unknown

      """
    expect run_command("report --surveys log --quiet-days 3") == CommandResult { stdout: expected }
  })
}

test "a read before opening on the first survey's day is set aside" with scenarios {
  with_kiosk(() => {
    write_file("hours.txt", "Mon-Sun 10:00-17:00\n")
    save_from_first_evening()
    expected = """
      Kiosk stories, 2027-03-01 to 2027-03-05
      These are days on which a story's files were read. They aren't visitor counts.

      Evidence
        At the latest survey, access times were updated at every read.
        Stories' files were read outside opening hours on 1 day, most recently on 2027-03-01.

      Opened
        Ferry: most recently on 2027-03-04
        Nets: most recently on 2027-03-01

      Seem neglected
        Mill: no sign of use on any day that could be judged (3 of 5 open days); last read outside opening hours on 2027-03-01
        School: no sign of use on any day that could be judged (3 of 5 open days)

      March 2027
                1  2  3  4  5
        Ferry   ?  X  X  X  ?
        Nets    X  .  .  .  ?
        Mill    ?  .  .  .  ?
        School  ?  .  .  .  ?

      X opened    . no sign of use    ? unknown    - closed

      """
    expect run_command("{hours_command} --quiet-days 3") == CommandResult { stdout: expected }
  })
}

const films_only = "! decoy.jpg\nFerry\n - ferry.mp4\nNets\n - nets.mp4\nSchool\n - school.mp4"

test "a denied path doesn't take its days' reads off the record" with scenarios {
  with_kiosk(() => {
    save_days(Kiosk(films_only, :every_read), 8, (kiosk, day) => {
      if day <= 6 { kiosk.read("ferry.mp4", on(day, 11h)) }
      kiosk.denied = if day == 3 { ["school.mp4"] } else { [] }
    })

    expected = """
      Kiosk stories, 2027-03-01 to 2027-03-08
      These are days on which a story's files were read. They aren't visitor counts.

      Evidence
        At the latest survey, access times were updated at every read.
        No read at all is on record for 1 day. The kiosk may have been off, or its times frozen.
        school.mp4 couldn't be examined, most recently on 2027-03-04, so no story could be judged then.

      Opened
        Ferry: most recently on 2027-03-06

      Can't be judged
        Nets: no sign of use, but only 2 of the 7 days needed could be judged
        School: no sign of use, but only 2 of the 7 days needed could be judged

      March 2027
                1  2  3  4  5  6  7  8
        Ferry   X  X  ?  ?  X  X  ?  ?
        Nets    ?  .  ?  ?  ?  .  ?  ?
        School  ?  .  ?  ?  ?  .  ?  ?

      X opened    . no sign of use    ? unknown

      """
    expect run_command("report --surveys log") == CommandResult { stdout: expected }
  })
}

test "a read of a replaced file lets the other stories be judged" with scenarios {
  with_kiosk(() => {
    save_days(Kiosk(films_only, :every_read), 8, (kiosk, day) => {
      if day == 5 { kiosk.copy_in("ferry.mp4", on(day, 9h)) }
      if day <= 6 { kiosk.read("ferry.mp4", on(day, 11h)) }
    })

    still = `"no read at all is on record, so the kiosk may be off or its times frozen"`
    outcome = run_command("report --surveys log --from 2027-03-05 --to 2027-03-07 --csv")
    expect outcome.stdout.lines() == [
      "story,day,finding (not a visitor count),why unknown",
      "Ferry,2027-03-05,unknown,its files or its place in the menu changed",
      "Ferry,2027-03-06,opened,",
      "Ferry,2027-03-07,unknown,{still}",
      "Nets,2027-03-05,no sign of use,",
      "Nets,2027-03-06,no sign of use,",
      "Nets,2027-03-07,unknown,{still}",
      "School,2027-03-05,no sign of use,",
      "School,2027-03-06,no sign of use,",
      "School,2027-03-07,unknown,{still}",
    ]
  })
}
