// What a report makes of paths that a survey wasn't allowed to examine.
import json
import server/scenarios { CommandResult, main_host, run_command, wait, write_file }
import ../kiosk { Kiosk, on }
import ../main {
  every_read_line, evidence_in, films_only, four_stories, make_hard_link, save, save_days,
  survey_command, visit_ferry, with_kiosk,
}
import ../survey { Survey }

fn unexamined_line(path: Str, day: Str) -> Text {
  "{path} couldn't be examined, most recently on {day}, so no story could be judged then."
}

test "a visit through a link that the survey can't see opens no other story" with scenarios {
  with_kiosk(() => {
    write_file("menu.txt", "Ferry\n - ferry.mp4\nNets\n - nets.mp4\nMill\n - private/film.mp4")
    write_file("media/private/notes.txt", "")
    make_hard_link("media/ferry.mp4", "media/private/film.mp4")
    main_host().edit_disk(disk => disk.denied = ["media/private/film.mp4"])
    wait(48h)
    taken = run_command(survey_command)
    expect taken.exit_code == 1 and taken.stderr.contains("no story can be judged until")

    // The next survey is the same, except that a visitor to Mill has read the film.
    saved = main_host().edit_disk(disk => {
      disk.files.filter((name, _) => name.starts_with("log/survey-")).values()
    })

    var survey = json.decode_saved<Survey>(saved[0])
    if edit survey.sightings[0].state is some(film) { film.accessed = survey.started + 12h }
    (survey.started, survey.finished) = (survey.started + 48h, survey.finished + 48h)
    write_file("log/survey-2999-01-01T000000.000000Z.json", json.encode(survey))

    outcome = run_command("report --surveys log")
    expect outcome.exit_code == 0
    expect not outcome.stdout.contains("Opened")
    expect outcome.stdout.contains("Ferry: a path that couldn't be examined may lead to any")
  })
}

test "the report names the paths that blanked days of its period" with scenarios {
  with_kiosk(() => {
    save_days(Kiosk(four_stories, :every_read), 8, (kiosk, day) => {
      visit_ferry(edit kiosk, day)
      kiosk.denied = match day {
        2 => ["school.mp4", "mill.mp4"]
        3 => ["school.mp4"]
        else => []
      }
    })

    expected = """
      Kiosk stories, 2027-03-01 to 2027-03-08
      These are days on which a story's files were read. They aren't visitor counts.

      Evidence
        At the latest survey, access times were updated at every read.
        mill.mp4 couldn't be examined, most recently on 2027-03-03, so no story could be judged then.
        school.mp4 couldn't be examined, most recently on 2027-03-04, so no story could be judged then.

      Opened
        Ferry: most recently on 2027-03-07

      Can't be judged
        Nets: no sign of use, but only 2 of the 7 days needed could be judged
        Mill: no sign of use, but only 2 of the 7 days needed could be judged
        School: no sign of use, but only 2 of the 7 days needed could be judged

      March 2027
                1  2  3  4  5  6  7  8
        Ferry   X  ?  ?  ?  X  X  X  ?
        Nets    ?  ?  ?  ?  ?  .  .  ?
        Mill    ?  ?  ?  ?  ?  .  .  ?
        School  ?  ?  ?  ?  ?  .  .  ?

      X opened    . no sign of use    ? unknown

      """
    command = "report --surveys log"
    expect run_command(command) == CommandResult { stdout: expected }
    expect evidence_in("{command} --from 2027-03-05")
      == [every_read_line, unexamined_line("school.mp4", "2027-03-04")]
    expect evidence_in("{command} --from 2027-03-06") == [every_read_line]
    expect not run_command("{command} --csv").stdout.contains(".mp4")
  })
}

test "the report names five paths, and counts the rest" with scenarios {
  (count, rest) = each((5, ""), (6, "1 more path"), (7, "2 more paths"))
  with_kiosk(() => {
    paths: List<Text> = "abcdefg"[..count].char_list().map(letter => "mill/{letter}.jpg")
    listed = paths.reversed().map(path => " - {path}\n").join("")
    var kiosk = Kiosk("- home\n- gone\nMill\n{listed}", :every_read)
    _ = kiosk.files.swap_remove("gone")
    save(kiosk.survey(on(1, 5m)))
    kiosk.denied = paths.reversed()
    save(kiosk.survey(on(2, 5m)))

    var expected: List<Text> = [every_read_line]
    for path in paths[..5] { expected.push(unexamined_line(path, "2027-03-02")) }
    if not rest.is_empty() { expected.push("{rest} couldn't be examined.") }
    expect evidence_in("report --surveys log") == expected
  })
}

test "a denied path doesn't take its days' reads off the record" with scenarios {
  with_kiosk(() => {
    save_days(Kiosk(films_only, :every_read), 8, (kiosk, day) => {
      if day <= 6 { kiosk.read("ferry.mp4", on(day, 11h)) }
      kiosk.denied = if day == 3 { ["school.mp4"] } else { [] }
    })

    expected = """
      Kiosk stories, 2027-03-01 to 2027-03-08
      These are days on which a story's files were read. They aren't visitor counts.

      Evidence
        At the latest survey, access times were updated at every read.
        No read at all is on record for 1 day. The kiosk may have been off, or its times frozen.
        school.mp4 couldn't be examined, most recently on 2027-03-04, so no story could be judged then.

      Opened
        Ferry: most recently on 2027-03-06

      Can't be judged
        Nets: no sign of use, but only 2 of the 7 days needed could be judged
        School: no sign of use, but only 2 of the 7 days needed could be judged

      March 2027
                1  2  3  4  5  6  7  8
        Ferry   X  X  ?  ?  X  X  ?  ?
        Nets    ?  .  ?  ?  ?  .  ?  ?
        School  ?  .  ?  ?  ?  .  ?  ?

      X opened    . no sign of use    ? unknown

      """
    expect run_command("report --surveys log") == CommandResult { stdout: expected }
  })
}
