// The report and the spreadsheet, their options, and why a day is unknown.
import server/scenarios { CommandResult, run_command }
import ../kiosk { Kiosk, on }
import ../main { films_only, save_days, save_twelve_days, with_kiosk }

test "the report for curators" with scenarios {
  with_kiosk(() => {
    save_twelve_days(:daily)
    expected = """
      Kiosk stories, 2027-03-01 to 2027-03-12
      These are days on which a story's files were read. They aren't visitor counts.

      Evidence
        At the latest survey, access times were updated only daily (relatime).
        2027-03-06 looks swept by a backup or a scan: nearly every file seems to have been read.
        No read at all is on record for 1 day. The kiosk may have been off, or its times frozen.

      Opened
        The harbor > The last ferry: most recently on 2027-03-10

      Seem neglected
        The harbor > Net menders: no sign of use on any day that could be judged (7 of 12); may have been opened on 2027-03-06

      Can't be judged
        Town map: it has no file of its own

      March 2027
                          1  2  3  4  5  6  7  8  9 10 11 12
        The harbor
          The last ferry  ?  X  ?  .  .  ?  ?  ?  .  X  ?  ?
          Net menders     ?  .  .  .  .  ?  ?  ?  .  .  .  ?
        Town map          ?  ?  ?  ?  ?  ?  ?  ?  ?  ?  ?  ?

      X opened    . no sign of use    ? unknown

      """
    expect run_command("report --surveys log") == CommandResult { stdout: expected }
  })
}

test "TZ decides which day a read falls on" with scenarios {
  with_kiosk(settings: ["TZ=NZST-12"], () => {
    save_twelve_days(:daily)
    expect run_command("report --surveys log").stdout.contains("most recently on 2027-03-11")
  })
}

test "the period and the days needed decide what seems neglected" with scenarios {
  with_kiosk(() => {
    save_twelve_days(:daily)
    command = "report --surveys log --from 2027-03-03 --to 2027-03-09"
    expect run_command(command).stdout.contains("ferry: no sign of use, but only 3 of the 7 days")
    expect run_command("{command} --quiet-days 3").stdout
      .contains("Seem neglected\n  The harbor > The last ferry")
  })
}

test "the spreadsheet says why each unknown day is unknown" with scenarios {
  with_kiosk(() => {
    save_twelve_days(:daily)
    outcome = run_command("report --surveys log --csv --from 2027-03-02 --to 2027-03-03")
    expect outcome.stdout.lines() == [
      "story,day,finding (not a visitor count),why unknown",
      "The harbor > The last ferry,2027-03-02,opened,",
      "The harbor > The last ferry,2027-03-03,unknown,a read on another day could hide a visit",
      "The harbor > Net menders,2027-03-02,no sign of use,",
      "The harbor > Net menders,2027-03-03,no sign of use,",
      "Town map,2027-03-02,unknown,it has no file of its own",
      "Town map,2027-03-03,unknown,it has no file of its own",
    ]
  })
}

test "nothing seems neglected on a disk whose times are frozen" with scenarios {
  with_kiosk(() => {
    save_twelve_days(:frozen)
    text = run_command("report --surveys log --quiet-days 1").stdout
    expect text.contains("Net menders: the disk doesn't keep dependable access times")
    expect text.contains("were frozen (noatime") and not text.contains("neglected")
  })
}

test "a read of a replaced file lets the other stories be judged" with scenarios {
  with_kiosk(() => {
    save_days(Kiosk(films_only, :every_read), 8, (kiosk, day) => {
      if day == 5 { kiosk.copy_in("ferry.mp4", on(day, 9h)) }
      if day <= 6 { kiosk.read("ferry.mp4", on(day, 11h)) }
    })

    still = `"no read at all is on record, so the kiosk may be off or its times frozen"`
    outcome = run_command("report --surveys log --from 2027-03-05 --to 2027-03-07 --csv")
    expect outcome.stdout.lines() == [
      "story,day,finding (not a visitor count),why unknown",
      "Ferry,2027-03-05,unknown,its files or its place in the menu changed",
      "Ferry,2027-03-06,opened,",
      "Ferry,2027-03-07,unknown,{still}",
      "Nets,2027-03-05,no sign of use,",
      "Nets,2027-03-06,no sign of use,",
      "Nets,2027-03-07,unknown,{still}",
      "School,2027-03-05,no sign of use,",
      "School,2027-03-06,no sign of use,",
      "School,2027-03-07,unknown,{still}",
    ]
  })
}
