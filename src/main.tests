// These tests run the real main on a simulated machine.
import server/scenarios {
  CommandResult, check_all_or_nothing, main_host, remove_file, run_command, start_command, wait,
  write_file,
}

const outline = """
  - home.jpg
  The harbor
    The last ferry
      - ferry.mp4
      - map.png
    Net menders
      - nets.mp4
  Town map
    - map.png
  """

const survey_command = "survey --menu menu.txt --media media --surveys log"

fn with_kiosk(scene: fn()) {
  scenarios.run(main, autostart: false, () => {
    write_file("/proc/self/mountinfo", "1 0 8:1 / / rw,relatime - ext4 /dev/sda1 rw\n")
    write_file("menu.txt", outline)
    for name in ["home.jpg", "ferry.mp4", "nets.mp4", "map.png"] { write_file("media/{name}", "x") }
    scene()
  })
}

fn saved_surveys() -> Int {
  main_host().edit_disk(disk => disk.files.count((name, _) => name.starts_with("log/survey-")))
}

fn expect_refusal(command: Str, message: Str) {
  expect run_command(command) == CommandResult { exit_code: 2, stderr: "unopened: {message}\n" }
}

test "a survey says how access times are kept" with scenarios {
  with_kiosk(() => {
    expect run_command(survey_command) == CommandResult {
      stdout: "Saved a survey of 3 stories.\nAccess times are updated only daily (relatime).\n",
    }

    expect saved_surveys() == 1
  })
}

test "a missing file is reported, and the survey is still saved" with scenarios {
  with_kiosk(() => {
    remove_file("media/map.png")
    outcome = run_command(survey_command)
    expect outcome.exit_code == 1
    expect outcome.stderr == "unopened: can't examine map.png: no such file or folder\n"
    expect saved_surveys() == 1
  })
}

test "nothing is saved if the media folder isn't there" with scenarios {
  with_kiosk(() => {
    outcome = run_command("survey --menu menu.txt --media elsewhere --surveys log")
    expect outcome.exit_code == 2 and outcome.stderr.ends_with("so no survey was saved\n")
    expect saved_surveys() == 0
  })
}

test "a slip on the command line can't open a media file" with scenarios {
  with_kiosk(() => {
    message = "keep the menu and the surveys outside the media folder, where nothing is opened"
    expect_refusal("survey --menu media/nets.mp4 --media media --surveys log", message)
    expect_refusal("survey --menu menu.txt --media media --surveys media/log", message)
  })
}

test "a mistake in the menu is reported by its line" with scenarios {
  with_kiosk(() => {
    write_file("menu.txt", "Ferry\nFerry")
    expect_refusal(survey_command, "line 2 of the menu repeats a title in the same menu")
  })
}
