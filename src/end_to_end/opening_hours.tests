// What --hours changes in a report.
import server/scenarios { CommandResult, run_command, write_file }
import ../kiosk { Kiosk, on }
import ../main {
  every_read_line, evidence_in, four_stories, hours_command, save_days, visit_ferry, with_kiosk,
}

// Ferry is visited on each day but Monday. Nets is scanned at night, and Mill is read one evening.
fn save_scanned_days() {
  write_file("hours.txt", "Tue-Sun 10:00-17:00\n")
  save_days(Kiosk(four_stories), 13, (kiosk, day) => {
    if day is 2 | 9 { kiosk.read("nets.mp4", on(day, 3h)) }
    if day is not 1 | 8 { visit_ferry(edit kiosk, day) }
    if day == 4 { kiosk.read("mill.mp4", on(day, 20h)) }
  })
}

test "the spreadsheet judges each day by its opening hours" with scenarios {
  with_kiosk(() => {
    write_file("hours.txt", "Mon-Sun 10:00-13:00 14:00-17:00\n2027-03-04 closed\n")
    save_days(Kiosk(four_stories, :every_read), 5, (kiosk, day) => match day {
      2 => {
        kiosk.read("ferry.mp4", on(day, 10h - 1s))
        kiosk.read("mill.mp4", on(day, 14h))
        kiosk.read("nets.mp4", on(day, 17h))
      }
      3 => {
        kiosk.read("ferry.mp4", on(day, 10h))
        kiosk.read("school.mp4", on(day, 13h + 30m))
        kiosk.read("nets.mp4", on(day, 17h - 1s))
      }
      4 => kiosk.read("mill.mp4", on(day, 11h))
      else => {}
    })

    outcome = run_command("{hours_command} --from 2027-03-02 --to 2027-03-04 --csv")
    expect outcome.stdout.lines() == [
      "story,day,finding (not a visitor count),why unknown",
      "Ferry,2027-03-02,no sign of use,",
      "Ferry,2027-03-03,opened,",
      "Ferry,2027-03-04,closed,",
      "Nets,2027-03-02,unknown,a read outside opening hours could hide a visit",
      "Nets,2027-03-03,opened,",
      "Nets,2027-03-04,closed,",
      "Mill,2027-03-02,opened,",
      "Mill,2027-03-03,no sign of use,",
      "Mill,2027-03-04,closed,",
      "School,2027-03-02,no sign of use,",
      "School,2027-03-03,unknown,a read outside opening hours could hide a visit",
      "School,2027-03-04,closed,",
    ]
  })
}

test "a scan at night opens no story, and the report says when it was" with scenarios {
  with_kiosk(() => {
    save_scanned_days()
    expected = """
      Kiosk stories, 2027-03-01 to 2027-03-13
      These are days on which a story's files were read. They aren't visitor counts.

      Evidence
        At the latest survey, access times were updated only daily (relatime).
        Stories' files were read outside opening hours on 3 days, most recently on 2027-03-09.

      Opened
        Ferry: most recently on 2027-03-12

      Seem neglected
        Nets: no sign of use on any day that could be judged (8 of 11 open days); last read outside opening hours on 2027-03-09
        Mill: no sign of use on any day that could be judged (8 of 11 open days); last read outside opening hours on 2027-03-04
        School: no sign of use on any day that could be judged (10 of 11 open days)

      March 2027
                1  2  3  4  5  6  7  8  9 10 11 12 13
        Ferry   -  X  X  X  X  X  X  -  X  X  X  X  ?
        Nets    -  ?  .  .  .  .  .  -  ?  .  .  .  ?
        Mill    -  .  .  ?  ?  .  .  -  .  .  .  .  ?
        School  -  .  .  .  .  .  .  -  .  .  .  .  ?

      X opened    . no sign of use    ? unknown    - closed

      """
    expect run_command(hours_command) == CommandResult { stdout: expected }
  })
}

test "a late opening counts, and a read on a day that's closed is set aside" with scenarios {
  with_kiosk(() => {
    text = """
      # Usual hours
      Fri-Wed 10:00-17:00

      2027-03-04..2027-03-05 Wed-Fri 10:00-17:00 19:00-24:00
      2027-03-07 closed
      """
    write_file("hours.txt", text)
    save_days(Kiosk(four_stories, :every_read), 9, (kiosk, day) => {
      kiosk.read("home.jpg", on(day, 11h))
      if day == 3 { kiosk.read("nets.mp4", on(day, 20h)) }
      if day == 5 { kiosk.read("ferry.mp4", on(day, 24h - 1s)) }
      if day == 7 { kiosk.read("mill.mp4", on(day, 12h)) }
    })

    expected = """
      Kiosk stories, 2027-03-01 to 2027-03-09
      These are days on which a story's files were read. They aren't visitor counts.

      Evidence
        At the latest survey, access times were updated at every read.
        Stories' files were read outside opening hours on 2 days, most recently on 2027-03-07.

      Opened
        Ferry: most recently on 2027-03-05

      Seem neglected
        Nets: no sign of use on any day that could be judged (5 of 8 open days); last read outside opening hours on 2027-03-03
        Mill: no sign of use on any day that could be judged (6 of 8 open days); last read outside opening hours on 2027-03-07
        School: no sign of use on any day that could be judged (6 of 8 open days)

      March 2027
                1  2  3  4  5  6  7  8  9
        Ferry   ?  .  .  .  X  .  -  .  ?
        Nets    ?  .  ?  .  .  .  -  .  ?
        Mill    ?  .  .  .  .  .  -  .  ?
        School  ?  .  .  .  .  .  -  .  ?

      X opened    . no sign of use    ? unknown    - closed

      """
    expect run_command("{hours_command} --quiet-days 3") == CommandResult { stdout: expected }
    expect run_command("{hours_command} --from 2027-03-07 --to 2027-03-07").stdout
      .contains("Mill: the museum was closed; last read outside opening hours on 2027-03-07\n")
  })
}

test "an opened story's read that's set aside is only in the Evidence" with scenarios {
  with_kiosk(() => {
    write_file("hours.txt", "Tue-Sun 10:00-17:00\n")
    save_days(Kiosk("{four_stories}\n - bell.mp3", :every_read), 5, (kiosk, day) => {
      if day == 2 {
        kiosk.read("school.mp4", on(day, 11h))
        kiosk.read("bell.mp3", on(day, 20h))
      }

      if day == 3 { kiosk.read("home.jpg", on(day, 20h)) }
    })

    expect run_command(hours_command).stdout.contains("  School: most recently on 2027-03-02\n")
    expect evidence_in(hours_command) == [
      every_read_line,
      "Stories' files were read outside opening hours on 1 day, most recently on 2027-03-02.",
      "No read at all is on record for 1 day. The kiosk may have been off, or its times frozen.",
    ]
  })
}

test "nothing can be judged in a period that's all closed" with scenarios {
  with_kiosk(() => {
    save_scanned_days()
    expected = """
      Kiosk stories, 2027-03-08 to 2027-03-08
      These are days on which a story's files were read. They aren't visitor counts.

      Evidence
        At the latest survey, access times were updated only daily (relatime).

      Can't be judged
        Ferry: the museum was closed
        Nets: the museum was closed
        Mill: the museum was closed
        School: the museum was closed

      March 2027
                8
        Ferry   -
        Nets    -
        Mill    -
        School  -

      X opened    . no sign of use    ? unknown    - closed

      """
    expect run_command("{hours_command} --from 2027-03-08 --to 2027-03-08")
      == CommandResult { stdout: expected }
  })
}

test "only open days count toward neglect" with scenarios {
  with_kiosk(() => {
    save_scanned_days()
    command = "{hours_command} --from 2027-03-07 --to 2027-03-08 --quiet-days"
    expect run_command("{command} 1").stdout
      .contains("School: no sign of use on any day that could be judged (1 of 1 open day)\n")
    expect run_command("{command} 2").stdout
      .contains("School: no sign of use, but only 1 of the 2 days needed could be judged\n")
  })
}

test "hours hide no sweep, even on a closed day, and no unexamined path" with scenarios {
  with_kiosk(() => {
    write_file("hours.txt", "Tue-Sun 10:00-17:00\n")
    save_days(Kiosk("! decoy.jpg\n{four_stories}", :every_read), 9, (kiosk, day) => {
      if day is 2 | 8 { kiosk.back_up(on(day, 2h)) }
      if day is 2..=7 { visit_ferry(edit kiosk, day) }
      kiosk.denied = if day == 4 { ["school.mp4"] } else { [] }
    })

    expected = """
      Kiosk stories, 2027-03-01 to 2027-03-09
      These are days on which a story's files were read. They aren't visitor counts.

      Evidence
        At the latest survey, access times were updated at every read.
        2027-03-02 looks swept by a backup or a scan: a decoy was read.
        2027-03-08 looks swept by a backup or a scan: a decoy was read.
        school.mp4 couldn't be examined, most recently on 2027-03-05, so no story could be judged then.

      Opened
        Ferry: most recently on 2027-03-07

      Can't be judged
        Nets: no sign of use, but only 3 of the 7 days needed could be judged
        Mill: no sign of use, but only 3 of the 7 days needed could be judged
        School: no sign of use, but only 3 of the 7 days needed could be judged

      March 2027
                1  2  3  4  5  6  7  8  9
        Ferry   -  ?  X  ?  ?  X  X  ?  ?
        Nets    -  ?  .  ?  ?  .  .  ?  ?
        Mill    -  ?  .  ?  ?  .  .  ?  ?
        School  -  ?  .  ?  ?  .  .  ?  ?

      X opened    . no sign of use    ? unknown    - closed

      """
    expect run_command(hours_command) == CommandResult { stdout: expected }
  })
}
