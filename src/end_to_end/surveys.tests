// What the survey command prints and saves.
import server/scenarios {
  CommandResult, check_all_or_nothing, remove_file, run_command, write_file,
}
import ../main { saved_surveys, survey_command, survey_on_two_days, with_kiosk }

const decoy_outline = "! decoy.jpg\nFerry\n  - ferry.mp4\nNets\n  - nets.mp4\n"

const two_stories_saved =
  "Saved a survey of 2 stories.\nAccess times are updated only daily (relatime).\n"

test "a survey says how access times are kept" with scenarios {
  with_kiosk(() => {
    expect run_command(survey_command) == CommandResult {
      stdout: "Saved a survey of 3 stories.\nAccess times are updated only daily (relatime).\n",
    }

    expect saved_surveys() == 1
  })
}

test "a missing file is reported, and the survey is still saved" with scenarios {
  with_kiosk(() => {
    remove_file("media/map.png")
    outcome = run_command(survey_command)
    expect outcome.exit_code == 1
    expect outcome.stderr == "unopened: can't examine map.png: no such file or folder\n"
    expect saved_surveys() == 1
  })
}

test "an empty decoy is reported, and the survey is still saved" with scenarios {
  with_kiosk(() => {
    write_file("menu.txt", decoy_outline)
    write_file("media/decoy.jpg", "")
    expect run_command(survey_command) == CommandResult {
      exit_code: 1,
      stdout: two_stories_saved,
      stderr: "unopened: can't examine decoy.jpg: it's an empty decoy, which a backup may skip\n",
    }

    expect saved_surveys() == 1
  })
}

test "a story's file may be empty" with scenarios {
  with_kiosk(() => {
    write_file("menu.txt", decoy_outline)
    write_file("media/decoy.jpg", "x")
    write_file("media/ferry.mp4", "")
    expect run_command(survey_command) == CommandResult { stdout: two_stories_saved }
  })
}

test "whatever fails during a survey, the earlier ones still make a report" with scenarios {
  with_kiosk(() => {
    survey_on_two_days()
    check_all_or_nothing(survey_command, reads: ["report --surveys log"])
  })
}
