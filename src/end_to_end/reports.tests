// The report and the spreadsheet, their options, and why a day is unknown.
import server/scenarios { CommandResult, run_command }
import ../kiosk { Kiosk, on }
import ../main {
  films_only, last_june, save_days, save_twelve_days, visit_ferry, with_kiosk, with_nets_photo,
}

test "the report for curators" with scenarios {
  with_kiosk(() => {
    save_twelve_days(:daily)
    expected = """
      Kiosk stories, 2027-03-01 to 2027-03-12
      These are days on which a story's files were read. They aren't visitor counts.

      Evidence
        At the latest survey, access times were updated only daily (relatime).
        2027-03-06 looks swept by a backup or a scan: nearly every file seems to have been read.
        No read at all is on record for 1 day. The kiosk may have been off, or its times frozen.

      Opened
        The harbor > The last ferry: most recently on 2027-03-10

      Seem neglected
        The harbor > Net menders: no sign of use on any day that could be judged (7 of 12); may have been opened on 2027-03-06

      Can't be judged
        Town map: it has no file of its own

      March 2027
                          1  2  3  4  5  6  7  8  9 10 11 12
        The harbor
          The last ferry  ?  X  ?  .  .  ?  ?  ?  .  X  ?  ?
          Net menders     ?  .  .  .  .  ?  ?  ?  .  .  .  ?
        Town map          ?  ?  ?  ?  ?  ?  ?  ?  ?  ?  ?  ?

      X opened    . no sign of use    ? unknown

      """
    expect run_command("report --surveys log") == CommandResult { stdout: expected }
  })
}

test "nested menus are laid out in each month, and a later period is refused" with scenarios {
  with_kiosk(() => {
    nested = """
      - home.jpg
      ! decoy.jpg
      Harbor
        Ferry
          - ferry.mp4
          - map.png
        Work
          Nets
            - nets.mp4
      Town map
        - map.png
      """
    save_days(Kiosk(nested, installed: last_june), 31 + 3, first_day: 29, (kiosk, day) => {
      kiosk.read("home.jpg", on(day, 11h + 1m * day))
      if day == 30 { kiosk.read("map.png", on(day, 14h)) }
      if day == 31 { kiosk.read("nets.mp4", on(day, 14h)) }
    })

    expected = """
      Kiosk stories, 2027-03-29 to 2027-04-03
      These are days on which a story's files were read. They aren't visitor counts.

      Evidence
        At the latest survey, access times were updated only daily (relatime).

      Opened
        Harbor > Work > Nets: most recently on 2027-03-31

      Seem neglected
        Harbor > Ferry: no sign of use on any day that could be judged (4 of 6)

      Can't be judged
        Town map: it has no file of its own

      March 2027
                 29 30 31
        Harbor
          Ferry   ?  .  .
          Work
            Nets  ?  .  X
        Town map  ?  ?  ?

      April 2027
                  1  2  3
        Harbor
          Ferry   .  .  ?
          Work
            Nets  ?  .  ?
        Town map  ?  ?  ?

      X opened    . no sign of use    ? unknown

      """
    expect run_command("report --surveys log --quiet-days 4") == CommandResult { stdout: expected }
    expect run_command("report --surveys log --from 2027-04-04") == CommandResult {
      exit_code: 2,
      stderr: "unopened: no day in that period was surveyed. Try 2027-03-29 to 2027-04-03\n",
    }
  })
}

test "a story that has left the menu is listed after the others" with scenarios {
  with_kiosk(() => {
    start = Kiosk("! decoy.jpg\n{with_nets_photo}", :every_read, installed: last_june)
    save_days(start, 7, (kiosk, day) => {
      visit_ferry(edit kiosk, day)
      if day == 2 { kiosk.read("mill.mp4", on(day, 14h)) }
      if day == 4 {
        kiosk.outline = kiosk.outline.replace("Mill\n - mill.mp4\n", "")
      }
    })

    expected = """
      Kiosk stories, 2027-03-01 to 2027-03-07
      These are days on which a story's files were read. They aren't visitor counts.

      Evidence
        At the latest survey, access times were updated at every read.

      Opened
        Ferry: most recently on 2027-03-06
        Mill (no longer in the menu): most recently on 2027-03-02

      Seem neglected
        Nets: no sign of use on any day that could be judged (5 of 7)
        School: no sign of use on any day that could be judged (5 of 7)

      March 2027
                1  2  3  4  5  6  7
        Ferry   X  X  X  X  X  X  ?
        Nets    ?  .  .  .  .  .  ?
        School  ?  .  .  .  .  .  ?
        Mill    ?  X  .  ?  ?  ?  ?

      X opened    . no sign of use    ? unknown

      """
    expect run_command("report --surveys log --quiet-days 5") == CommandResult { stdout: expected }
  })
}

test "TZ decides which day a read falls on" with scenarios {
  with_kiosk(settings: ["TZ=NZST-12"], () => {
    save_twelve_days(:daily)
    expect run_command("report --surveys log").stdout.contains("most recently on 2027-03-11")
  })
}

test "the period and the days needed decide what seems neglected" with scenarios {
  with_kiosk(() => {
    save_twelve_days(:daily)
    command = "report --surveys log --from 2027-03-03 --to 2027-03-09"
    expect run_command(command).stdout.contains("ferry: no sign of use, but only 3 of the 7 days")
    expect run_command("{command} --quiet-days 3").stdout
      .contains("Seem neglected\n  The harbor > The last ferry")
  })
}

test "the spreadsheet says why each unknown day is unknown" with scenarios {
  with_kiosk(() => {
    save_twelve_days(:daily)
    outcome = run_command("report --surveys log --csv --from 2027-03-02 --to 2027-03-03")
    expect outcome.stdout.lines() == [
      "story,day,finding (not a visitor count),why unknown",
      "The harbor > The last ferry,2027-03-02,opened,",
      "The harbor > The last ferry,2027-03-03,unknown,a read on another day could hide a visit",
      "The harbor > Net menders,2027-03-02,no sign of use,",
      "The harbor > Net menders,2027-03-03,no sign of use,",
      "Town map,2027-03-02,unknown,it has no file of its own",
      "Town map,2027-03-03,unknown,it has no file of its own",
    ]
  })
}

test "nothing seems neglected on a disk whose times are frozen" with scenarios {
  with_kiosk(() => {
    save_twelve_days(:frozen)
    text = run_command("report --surveys log --quiet-days 1").stdout
    expect text.contains("Net menders: the disk doesn't keep dependable access times")
    expect text.contains("were frozen (noatime") and not text.contains("neglected")
  })
}

test "a disk that may lose access times shows a visit, and rules none out" with scenarios {
  with_kiosk(() => {
    start = Kiosk("! decoy.jpg\n{with_nets_photo}", :lossy, installed: last_june)
    save_days(start, 3, (kiosk, day) => {
      visit_ferry(edit kiosk, day)
      if day == 2 { kiosk.missing = ["mill.mp4"] }
    })

    outcome = run_command("report --surveys log --from 2027-03-02 --to 2027-03-02 --csv")
    expect outcome.stdout.lines() == [
      "story,day,finding (not a visitor count),why unknown",
      "Ferry,2027-03-02,opened,",
      "Nets,2027-03-02,unknown,the disk doesn't keep dependable access times",
      "Mill,2027-03-02,unknown,one of its files couldn't be examined",
      "School,2027-03-02,unknown,the disk doesn't keep dependable access times",
    ]
  })
}

test "a backup that skipped empty subtitles is still a sweep" with scenarios {
  with_kiosk(() => {
    var start = Kiosk("Ferry\n - ferry.mp4\nNets\n - nets.mp4\n - nets.vtt", installed: last_june)
    start.file("nets.vtt").is_empty = true
    save_days(start, 3, (kiosk, day) => if day == 2 {
      kiosk.read("ferry.mp4", on(day, 2h))
      kiosk.read("nets.mp4", on(day, 2h + 1m))
    })

    expected = """
      Kiosk stories, 2027-03-01 to 2027-03-03
      These are days on which a story's files were read. They aren't visitor counts.

      Evidence
        At the latest survey, access times were updated only daily (relatime).
        2027-03-02 looks swept by a backup or a scan: nearly every file seems to have been read.

      Can't be judged
        Ferry: a backup or a scan seems to have read the files
        Nets: a backup or a scan seems to have read the files

      March 2027
               1  2  3
        Ferry  ?  ?  ?
        Nets   ?  ?  ?

      X opened    . no sign of use    ? unknown

      """
    expect run_command("report --surveys log") == CommandResult { stdout: expected }
  })
}

test "a read of a replaced file lets the other stories be judged" with scenarios {
  with_kiosk(() => {
    save_days(Kiosk(films_only, :every_read), 8, (kiosk, day) => {
      if day == 5 { kiosk.copy_in("ferry.mp4", on(day, 9h)) }
      if day <= 6 { kiosk.read("ferry.mp4", on(day, 11h)) }
    })

    still = `"no read at all is on record, so the kiosk may be off or its times frozen"`
    outcome = run_command("report --surveys log --from 2027-03-05 --to 2027-03-07 --csv")
    expect outcome.stdout.lines() == [
      "story,day,finding (not a visitor count),why unknown",
      "Ferry,2027-03-05,unknown,its files or its place in the menu changed",
      "Ferry,2027-03-06,opened,",
      "Ferry,2027-03-07,unknown,{still}",
      "Nets,2027-03-05,no sign of use,",
      "Nets,2027-03-06,no sign of use,",
      "Nets,2027-03-07,unknown,{still}",
      "School,2027-03-05,no sign of use,",
      "School,2027-03-06,no sign of use,",
      "School,2027-03-07,unknown,{still}",
    ]
  })
}

// Only comparing two surveys shows the read of home.jpg, and only one by itself that of logo.png.
test "either kind of read shows that the kiosk was on" with scenarios {
  with_kiosk(() => {
    listed = "- home.jpg\n- logo.png\n! decoy.jpg\nFerry\n - ferry.mp4\nNets\n - nets.mp4"
    var start = Kiosk(listed, :every_read, installed: last_june)
    in_2030 = on(1038, 12h)
    start.file("home.jpg").changed = in_2030
    start.file("ferry.mp4").accessed = in_2030
    save_days(start, 5, (kiosk, day) => {
      if day == 2 { kiosk.read("home.jpg", on(day, 11h)) }
      if day == 3 {
        kiosk.copy_in("logo.png", on(day, 9h))
        kiosk.read("logo.png", on(day, 11h))
      }
    })

    outcome = run_command("report --surveys log --from 2027-03-02 --to 2027-03-04 --csv")
    expect outcome.stdout.lines() == [
      "story,day,finding (not a visitor count),why unknown",
      "Ferry,2027-03-02,unknown,an access time doesn't fit the clock",
      "Ferry,2027-03-03,unknown,an access time doesn't fit the clock",
      "Ferry,2027-03-04,unknown,an access time doesn't fit the clock",
      "Nets,2027-03-02,no sign of use,",
      "Nets,2027-03-03,no sign of use,",
      `Nets,2027-03-04,unknown,"no read at all is on record, so the kiosk may be off or its times frozen"`,
    ]
  })
}
