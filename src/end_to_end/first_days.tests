// Reads around the first survey, and just after the media was copied in.
import server/scenarios { CommandResult, run_command, write_file }
import ../kiosk { Kiosk, on }
import ../main {
  four_stories, hours_command, kiosk_with_a_past, save, save_days, visit_ferry, with_kiosk,
}

// The first survey is at 18:00. Earlier that day, Mill and Nets were read, and School was copied
// in.
fn save_from_first_evening() {
  var kiosk = kiosk_with_a_past(:every_read)
  kiosk.read("mill.mp4", on(1, 8h))
  kiosk.read("nets.mp4", on(1, 11h))
  kiosk.copy_in("school.mp4", on(1, 15h))
  save(kiosk.survey(on(1, 18h)))
  save_days(kiosk, 5, first_day: 2, visit_ferry)
}

test "a visit earlier on the first survey's day opens its story" with scenarios {
  with_kiosk(() => {
    save_from_first_evening()
    expected = """
      Kiosk stories, 2027-03-01 to 2027-03-05
      These are days on which a story's files were read. They aren't visitor counts.

      Evidence
        At the latest survey, access times were updated at every read.

      Opened
        Ferry: most recently on 2027-03-04
        Nets: most recently on 2027-03-01
        Mill: most recently on 2027-03-01

      Seem neglected
        School: no sign of use on any day that could be judged (3 of 5)

      March 2027
                1  2  3  4  5
        Ferry   ?  X  X  X  ?
        Nets    X  .  .  .  ?
        Mill    X  .  .  .  ?
        School  ?  .  .  .  ?

      X opened    . no sign of use    ? unknown

      """
    expect run_command("report --surveys log --quiet-days 3") == CommandResult { stdout: expected }
  })
}

test "a read before opening on the first survey's day is set aside" with scenarios {
  with_kiosk(() => {
    write_file("hours.txt", "Mon-Sun 10:00-17:00\n")
    save_from_first_evening()
    expected = """
      Kiosk stories, 2027-03-01 to 2027-03-05
      These are days on which a story's files were read. They aren't visitor counts.

      Evidence
        At the latest survey, access times were updated at every read.
        Stories' files were read outside opening hours on 1 day, most recently on 2027-03-01.

      Opened
        Ferry: most recently on 2027-03-04
        Nets: most recently on 2027-03-01

      Seem neglected
        Mill: no sign of use on any day that could be judged (3 of 5 open days); last read outside opening hours on 2027-03-01
        School: no sign of use on any day that could be judged (3 of 5 open days)

      March 2027
                1  2  3  4  5
        Ferry   ?  X  X  X  ?
        Nets    X  .  .  .  ?
        Mill    ?  .  .  .  ?
        School  ?  .  .  .  ?

      X opened    . no sign of use    ? unknown    - closed

      """
    expect run_command("{hours_command} --quiet-days 3") == CommandResult { stdout: expected }
  })
}

test "a visit twenty minutes after the media was copied in opens its story" with scenarios {
  with_kiosk(() => {
    var kiosk = Kiosk(four_stories, installed: on(1, 9h))
    save(kiosk.survey(on(1, 9h + 10m)))
    kiosk.read("ferry.mp4", on(1, 9h + 20m))
    save(kiosk.survey(on(1, 9h + 30m)))
    expected = """
      Kiosk stories, 2027-03-01 to 2027-03-01
      These are days on which a story's files were read. They aren't visitor counts.

      Evidence
        At the latest survey, access times were updated only daily (relatime).

      Opened
        Ferry: most recently on 2027-03-01

      Can't be judged
        Nets: the surveys don't cover the whole day
        Mill: the surveys don't cover the whole day
        School: the surveys don't cover the whole day

      March 2027
                1
        Ferry   X
        Nets    ?
        Mill    ?
        School  ?

      X opened    . no sign of use    ? unknown

      """
    expect run_command("report --surveys log") == CommandResult { stdout: expected }
  })
}

test "a visit on the morning after the media was copied in opens its story" with scenarios {
  with_kiosk(() => {
    var kiosk = Kiosk(four_stories, installed: on(1, 15h))
    save(kiosk.survey(on(2, 5m)))
    kiosk.read("home.jpg", on(2, 10h))
    kiosk.read("nets.mp4", on(2, 10h + 20s))
    save(kiosk.survey(on(3, 5m)))
    expect run_command("report --surveys log").stdout
      .contains("(relatime).\n\nOpened\n  Nets: most recently on 2027-03-02\n\nCan't be judged\n")
  })
}

test "a slow sweep of media that was just copied in is still a sweep" with scenarios {
  with_kiosk(() => {
    var kiosk = Kiosk(four_stories, installed: on(1, 9h))
    save(kiosk.survey(on(1, 9h + 10m)))
    for turn, path in kiosk.files.keys() { kiosk.read(path, on(1, 9h + 20m + 15m * turn)) }
    save(kiosk.survey(on(1, 13h)))
    expect run_command("report --surveys log").stdout.contains(
      "  2027-03-01 looks swept by a backup or a scan: nearly every file seems to have been read.\n"
        + "\nCan't be judged\n  Ferry: a backup or a scan seems to have read the files\n"
    )
  })
}
