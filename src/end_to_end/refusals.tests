// What each command refuses, and what it then says.
import server/scenarios { CommandResult, remove_file, run_command, wait, write_file }
import ../kiosk { Kiosk, on }
import ../main {
  four_stories, hours_command, make_hard_link, outline, save_days, save_twelve_days, saved_surveys,
  survey_command, survey_on_two_days, visit_ferry, with_kiosk,
}

const keep_outside =
  "keep the menu and the surveys outside the media folder, and outside whatever it links to"

const may_be_media =
  "--hours may be media, and media files are never opened. If it isn't, take a new survey"

fn expect_refusal(command: Str, message: Str) {
  expect run_command(command) == CommandResult { exit_code: 2, stderr: "unopened: {message}\n" }
}

test "nothing is saved if the media folder isn't there" with scenarios {
  with_kiosk(() => {
    outcome = run_command("survey --menu menu.txt --media elsewhere --surveys log")
    expect outcome.exit_code == 2 and outcome.stderr.ends_with("so no survey was saved\n")
    expect saved_surveys() == 0
  })
}

test "a slip on the command line can't open a media file" with scenarios {
  with_kiosk(() => {
    expect_refusal("survey --menu media/nets.mp4 --media media --surveys log", keep_outside)
    expect_refusal("survey --menu menu.txt --media media --surveys media/log", keep_outside)
  })
}

test "a hard link to a media file is refused as the menu" with scenarios {
  with_kiosk(() => {
    write_file("media/captions/ferry.txt", outline)
    make_hard_link("media/captions/ferry.txt", "link.txt")
    expect_refusal("survey --menu link.txt --media media --surveys log", keep_outside)
  })
}

test "a menu may have a hard link outside the media folder" with scenarios {
  with_kiosk(() => {
    make_hard_link("menu.txt", "snapshot.txt")
    expect run_command(survey_command).exit_code == 0
  })
}

test "a mistake in the menu is reported by its line" with scenarios {
  with_kiosk(() => {
    write_file("menu.txt", "Ferry\nFerry")
    expect_refusal(survey_command, "line 2 of the menu repeats a title in the same menu")
  })
}

test "a line that could be a comment or a title is refused" with scenarios {
  with_kiosk(() => {
    write_file("menu.txt", "Ferry\n  - ferry.mp4\n#1 Dock\n  - dock.mp4\n")
    write_file("media/dock.mp4", "d")
    outcome = run_command(survey_command)
    expect outcome.exit_code == 2 and outcome.stdout == ""
    expect outcome.stderr.starts_with("unopened: line 3 of the menu ")
  })
}

test "a survey that was cut short stops the report, which names it" with scenarios {
  with_kiosk(() => {
    save_days(Kiosk(four_stories), 3, visit_ferry)
    name = "survey-2027-03-02T000500.000000Z.json"
    write_file("log/{name}", `{"started": "2027-03-02T00:05:00+00:00", "finished": "2027-0`)
    outcome = run_command("report --surveys log")
    expect outcome.exit_code == 2 and outcome.stdout == ""
    expect outcome.stderr.contains("\"{name}\" is damaged")
  })
}

test "a report with nothing to go on is refused" with scenarios {
  with_kiosk(() => {
    write_file("log/notes.txt", "")
    expect_refusal("report --surveys log", "a report needs at least two surveys to compare")

    save_twelve_days(:daily)
    expect_refusal(
      "report --surveys log --from 2028-01-01",
      "no day in that period was surveyed. Try 2027-03-01 to 2027-03-12",
    )

    write_file("log/survey-2027-03-04T000500.000000Z.json", "")
    outcome = run_command("report --surveys log")
    expect outcome.exit_code == 2 and outcome.stderr.contains(`04T000500.000000Z.json" is damaged`)
  })
}

test "hours that are missing, have a bad line or give no span are refused" with scenarios {
  with_kiosk(() => {
    save_days(Kiosk(four_stories), 2, (kiosk, day) => kiosk.read("ferry.mp4", on(day, 11h)))
    expect_refusal(hours_command, `"hours.txt": no such file or folder`)

    write_file("hours.txt", "# Usual hours\nTue-Sun 10:00-17:00\n\nFri 19:00-01:00\n")
    expect_refusal(hours_command, "line 4 of the hours has a span that doesn't end after it starts")
    write_file("hours.txt", "Tue-Sun 10:00-17:00\nFri 10:00-17:00 16:00-21:00\n")
    expect_refusal(hours_command, "line 2 of the hours has spans that overlap or are out of order")
    for text in ["# Only the day off\nMon closed\n", ""] {
      write_file("hours.txt", text)
      expect_refusal(hours_command, "the hours give no span of time in which the museum is open")
    }
  })
}

test "a file that's media in the latest survey is refused as the hours" with scenarios {
  with_kiosk(() => {
    write_file("media/sign.txt", "Tue-Sun 10:00-17:00\n")
    for listed in ["", "- sign.txt\n"] {
      write_file("menu.txt", "{listed}{outline}")
      expect run_command(survey_command).exit_code == 0
      wait(24h)
    }

    make_hard_link("media/sign.txt", "hours.txt")
    expect_refusal(hours_command, may_be_media)
  })
}

test "hours that got a deleted film's inode are refused, with a way out" with scenarios {
  with_kiosk(() => {
    write_file("media/nets.mp4", "Tue-Sun 10:00-17:00\n")
    survey_on_two_days()

    // This passes the inode on, as a real disk may by itself.
    make_hard_link("media/nets.mp4", "hours.txt")
    remove_file("media/nets.mp4")
    expect_refusal(hours_command, may_be_media)
  })
}

type Fate = kept | deleted | replaced | deleted_and_unlisted

test "a new survey clears refused hours just if they aren't media" with scenarios {
  (path, fate) = (each("home.jpg", "nets.mp4", "map.png"), each(Fate.all))
  with_kiosk(() => {
    survey_on_two_days()

    make_hard_link("media/{path}", "hours.txt")
    if fate != :kept { remove_file("media/{path}") }
    if fate == :replaced { write_file("media/{path}", "x") }
    if fate == :deleted_and_unlisted { write_file("menu.txt", "Ferry\n - ferry.mp4") }
    write_file("hours.txt", "Tue-Sun 10:00-17:00\n")
    expect_refusal(hours_command, may_be_media)

    expect run_command(survey_command).exit_code == if fate == :deleted { 1 } else { 0 }
    if fate == :kept {
      expect_refusal(hours_command, may_be_media)
    } else {
      expect run_command(hours_command).exit_code == 0
    }
  })
}
