// The dates on a neglected story's line: when it was last opened, and when it may have been.
import server/scenarios { CommandResult, run_command, write_file }
import ../kiosk { Kiosk, on }
import ../main {
  four_stories, hours_command, kiosk_with_a_past, last_june, lines_under, save_days, visit_ferry,
  with_kiosk, with_nets_photo,
}

const no_sign = "no sign of use on any day that could be judged"
const last_opened = "last opened before this period on"

const nets_files: List<Text> = ["nets.mp4", "nets.jpg"]

test "only a neglected story's line says when it was last opened" with scenarios {
  with_kiosk(() => {
    save_days(Kiosk(four_stories, :every_read), 6, (kiosk, day) => {
      visit_ferry(edit kiosk, day)
      if day == 2 { kiosk.read("nets.mp4", on(day, 14h)) }
      if day == 5 { kiosk.read("mill.mp4", on(day, 14h)) }
    })

    command = "report --surveys log --from 2027-03-03 --to 2027-03-04 --quiet-days"
    expect lines_under("Seem neglected", "{command} 2") == [
      "Nets: {no_sign} (2 of 2); {last_opened} 2027-03-02",
      "Mill: {no_sign} (2 of 2)",
      "School: {no_sign} (2 of 2)",
    ]

    expect lines_under("Opened", "{command} 2") == ["Ferry: most recently on 2027-03-04"]
    expect lines_under("Can't be judged", "{command} 3")[0]
      == "Nets: no sign of use, but only 2 of the 3 days needed could be judged"
  })
}

test "the first survey can say when a neglected story was last opened" with scenarios {
  with_kiosk(() => {
    var start = kiosk_with_a_past(:daily)
    start.read_each(["home.jpg", "ferry.mp4"], on(-1, 12h))
    start.read("school.mp4", on(-81, 13h))
    start.file("school.mp4").changed = on(-54, 9h)
    save_days(start, 10, visit_ferry)
    expected = """
      Kiosk stories, 2027-03-01 to 2027-03-10
      These are days on which a story's files were read. They aren't visitor counts.

      Evidence
        At the latest survey, access times were updated only daily (relatime).

      Opened
        Ferry: most recently on 2027-03-09

      Seem neglected
        Nets: no sign of use on any day that could be judged (8 of 10); last opened before this period on 2026-11-03
        Mill: no sign of use on any day that could be judged (8 of 10)
        School: no sign of use on any day that could be judged (8 of 10)

      March 2027
                1  2  3  4  5  6  7  8  9 10
        Ferry   X  X  X  X  X  X  X  X  X  ?
        Nets    ?  .  .  .  .  .  .  .  .  ?
        Mill    ?  .  .  .  .  .  .  .  .  ?
        School  ?  .  .  .  .  .  .  .  .  ?

      X opened    . no sign of use    ? unknown

      """
    command = "report --surveys log"
    expect run_command(command) == CommandResult { stdout: expected }
    expect run_command("{command} --from 2026-01-01") == CommandResult { stdout: expected }
    expect lines_under("Can't be judged", "{command} --quiet-days 9")[0]
      == "Nets: no sign of use, but only 8 of the 9 days needed could be judged"
    expect run_command("{command} --from 2027-03-04 --to 2027-03-04 --quiet-days 1 --csv").stdout
        .lines()[1..]
      == [
        "Ferry,2027-03-04,opened,",
        "Nets,2027-03-04,no sign of use,",
        "Mill,2027-03-04,no sign of use,",
        "School,2027-03-04,no sign of use,",
      ]
  })
}

test "the period decides which read was the last before it" with scenarios {
  with_kiosk(() => {
    var start = kiosk_with_a_past(:every_read)
    start.read("mill.mp4", on(-81, 13h))
    save_days(start, 10, (kiosk, day) => {
      visit_ferry(edit kiosk, day)
      if day == 2 { kiosk.read("nets.mp4", on(day, 14h)) }
      if day == 4 {
        kiosk.read("nets.mp4", on(5) - 1s)
        kiosk.read("school.mp4", on(5))
      }

      if day == 9 { kiosk.read("mill.mp4", on(day, 15h)) }
    })

    command = "report --surveys log --quiet-days 1"
    expect lines_under("Seem neglected", "{command} --from 2027-03-05 --to 2027-03-08") == [
      "Nets: {no_sign} (4 of 4); {last_opened} 2027-03-04",
      "Mill: {no_sign} (4 of 4); {last_opened} 2026-12-09",
    ]

    expect lines_under("Seem neglected", "{command} --from 2027-03-03 --to 2027-03-03") == [
      "Nets: {no_sign} (1 of 1); {last_opened} 2027-03-02",
      "Mill: {no_sign} (1 of 1); {last_opened} 2026-12-09",
      "School: {no_sign} (1 of 1)",
    ]
  })
}

test "a file that was replaced, changed or newly listed shows no last opening" with scenarios {
  with_kiosk(() => {
    save_days(kiosk_with_a_past(:every_read), 7, (kiosk, day) => {
      visit_ferry(edit kiosk, day)
      if day == 2 {
        kiosk.copy_in("nets.mp4", on(day, 9h))
        kiosk.read("nets.mp4", on(day, 14h))
        kiosk.read("mill.mp4", on(day, 16h))
      }

      if day == 3 {
        kiosk.read("mill.mp4", on(day, 15h))
        kiosk.file("mill.mp4").changed = on(day, 18h)
        kiosk.files["bell.mp3"] = kiosk.file("school.mp4")
        edit bell = kiosk.file("bell.mp3")
        (bell.id.inode, bell.accessed) = (91, on(day, 20h))
        kiosk.outline = kiosk.outline.replace("school.mp4", "school.mp4\n - bell.mp3")
      }
    })

    command = "report --surveys log --from 2027-03-05 --to 2027-03-06 --quiet-days 2"
    expect lines_under("Seem neglected", command) == [
      "Nets: {no_sign} (2 of 2); {last_opened} 2026-11-03",
      "Mill: {no_sign} (2 of 2); {last_opened} 2027-03-02",
      "School: {no_sign} (2 of 2)",
    ]
  })
}

test "a first survey of a frozen disk shows no last opening, even after a thaw" with scenarios {
  with_kiosk(() => {
    save_days(kiosk_with_a_past(:frozen), 7, (kiosk, day) => {
      for _, edit file in kiosk.files { file.recording = :every_read }
      visit_ferry(edit kiosk, day)
      if day == 2 { kiosk.read("mill.mp4", on(day, 15h)) }
    })

    command = "report --surveys log --from 2027-03-04 --to 2027-03-06 --quiet-days 3"
    expect lines_under("Seem neglected", command) == [
      "Nets: {no_sign} (3 of 3)",
      "Mill: {no_sign} (3 of 3); {last_opened} 2027-03-02",
      "School: {no_sign} (3 of 3)",
    ]
  })
}

test "the last opening comes before the last read outside opening hours" with scenarios {
  with_kiosk(() => {
    write_file("hours.txt", "Tue-Sun 10:00-17:00\n")
    save_days(kiosk_with_a_past(:every_read), 7, (kiosk, day) => {
      if day == 4 { kiosk.read("nets.mp4", on(day, 3h)) }
      if day == 5 { kiosk.read("mill.mp4", on(day, 3h)) }
      visit_ferry(edit kiosk, day)
    })

    (quiet, outside) = ("{no_sign} (5 of 6 open days)", "last read outside opening hours on")
    expect lines_under("Seem neglected", "{hours_command} --quiet-days 4") == [
      "Nets: {quiet}; {last_opened} 2026-11-03; {outside} 2027-03-04",
      "Mill: {quiet}; {outside} 2027-03-05",
      "School: {quiet}",
    ]
  })
}

test "a story whose visits all looked like backups may have been opened" with scenarios {
  with_kiosk(() => {
    save_days(Kiosk(with_nets_photo), 15, (kiosk, day) => {
      visit_ferry(edit kiosk, day)
      kiosk.read("mill.mp4", on(day, 13h + 1m * day))
      kiosk.read("school.mp4", on(day, 15h + 1m * day))
      if day is 4 | 11 { kiosk.read_each(nets_files, on(day, 16h + 30m)) }
    })

    expected = """
      Kiosk stories, 2027-03-01 to 2027-03-15
      These are days on which a story's files were read. They aren't visitor counts.

      Evidence
        At the latest survey, access times were updated only daily (relatime).
        2027-03-04 looks swept by a backup or a scan: nearly every file seems to have been read.
        2027-03-05 looks swept by a backup or a scan: nearly every file seems to have been read.
        2027-03-11 looks swept by a backup or a scan: nearly every file seems to have been read.
        2027-03-12 looks swept by a backup or a scan: nearly every file seems to have been read.

      Opened
        Ferry: most recently on 2027-03-14
        Mill: most recently on 2027-03-14
        School: most recently on 2027-03-14

      Seem neglected
        Nets: no sign of use on any day that could be judged (9 of 15); may have been opened on 2027-03-11

      March 2027
                1  2  3  4  5  6  7  8  9 10 11 12 13 14 15
        Ferry   X  X  X  ?  ?  X  X  X  X  X  ?  ?  X  X  ?
        Nets    ?  .  .  ?  ?  .  .  .  .  .  ?  ?  .  .  ?
        Mill    X  X  X  ?  ?  X  X  X  X  X  ?  ?  X  X  ?
        School  X  X  X  ?  ?  X  X  X  X  X  ?  ?  X  X  ?

      X opened    . no sign of use    ? unknown

      """
    expect run_command("report --surveys log") == CommandResult { stdout: expected }
    expect lines_under("Seem neglected", "report --surveys log --to 2027-03-10")
      == ["Nets: {no_sign} (7 of 10); may have been opened on 2027-03-04"]
  })
}

test "a read of files that went missing is given, unlike a decoy's day or a map" with scenarios {
  with_kiosk(() => {
    with_map = with_nets_photo.replace("mill.mp4", "mill.mp4\n - map.png") + "\n - map.png"
    var start = Kiosk("! decoy.jpg\n{with_map}", :every_read, installed: last_june)
    start.read_each(nets_files, on(-117, 14h))
    save_days(start, 13, (kiosk, day) => {
      visit_ferry(edit kiosk, day)
      if day == 5 { kiosk.read_each(nets_files, on(day, 14h)) }
      if day == 9 { kiosk.back_up(on(day, 12h)) }
      if day == 11 { kiosk.read("map.png", on(day, 14h)) }
      kiosk.missing = if day == 5 { nets_files } else { [] }
    })

    expected = """
      Kiosk stories, 2027-03-01 to 2027-03-13
      These are days on which a story's files were read. They aren't visitor counts.

      Evidence
        At the latest survey, access times were updated at every read.
        2027-03-09 looks swept by a backup or a scan: a decoy was read.

      Opened
        Ferry: most recently on 2027-03-12

      Seem neglected
        Nets: no sign of use on any day that could be judged (7 of 13); last opened before this period on 2026-11-03; may have been opened on 2027-03-05
        Mill: no sign of use on any day that could be judged (10 of 13)
        School: no sign of use on any day that could be judged (10 of 13)

      March 2027
                1  2  3  4  5  6  7  8  9 10 11 12 13
        Ferry   X  X  X  X  X  X  X  X  ?  X  X  X  ?
        Nets    ?  .  .  .  ?  ?  ?  .  ?  .  .  .  ?
        Mill    ?  .  .  .  .  .  .  .  ?  .  .  .  ?
        School  ?  .  .  .  .  .  .  .  ?  .  .  .  ?

      X opened    . no sign of use    ? unknown

      """
    expect run_command("report --surveys log") == CommandResult { stdout: expected }
  })
}

test "a read of replaced files is given, unless the museum was closed" with scenarios {
  with_kiosk(() => {
    write_file("hours.txt", "Tue-Sun 10:00-17:00\n")
    var start = Kiosk(with_nets_photo, :every_read, installed: last_june)
    start.read_each(nets_files, on(-117, 14h))
    save_days(start, 13, (kiosk, day) => {
      if day == 5 {
        for path in nets_files { kiosk.copy_in(path, on(day, 9h)) }
        kiosk.read_each(nets_files, on(day, 14h))
      }

      if day == 9 { kiosk.back_up(on(day, 2h)) }
      if day == 11 { kiosk.read("nets.mp4", on(day, 3h)) }
      visit_ferry(edit kiosk, day)
    })

    expected = """
      Kiosk stories, 2027-03-01 to 2027-03-13
      These are days on which a story's files were read. They aren't visitor counts.

      Evidence
        At the latest survey, access times were updated at every read.
        2027-03-09 looks swept by a backup or a scan: many stories were read in quick succession.
        Stories' files were read outside opening hours on 3 days, most recently on 2027-03-11.

      Opened
        Ferry: most recently on 2027-03-12

      Seem neglected
        Nets: no sign of use on any day that could be judged (8 of 11 open days); last opened before this period on 2026-11-03; may have been opened on 2027-03-05; last read outside opening hours on 2027-03-11
        Mill: no sign of use on any day that could be judged (9 of 11 open days)
        School: no sign of use on any day that could be judged (9 of 11 open days)

      March 2027
                1  2  3  4  5  6  7  8  9 10 11 12 13
        Ferry   -  X  X  X  X  X  X  -  ?  X  X  X  ?
        Nets    -  .  .  .  ?  .  .  -  ?  .  .  .  ?
        Mill    -  .  .  .  .  .  .  -  ?  .  .  .  ?
        School  -  .  .  .  .  .  .  -  ?  .  .  .  ?

      X opened    . no sign of use    ? unknown    - closed

      """
    expect run_command("{hours_command} --quiet-days 3") == CommandResult { stdout: expected }
  })
}
