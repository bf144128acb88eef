import ./kiosk { Kiosk, on }

fn roles_in(kiosk: Kiosk) -> List<Role> { assign(kiosk.survey(on(1))).map(file => file.role) }

test "a file that one story uses speaks for it, even if it's listed twice" {
  expect roles_in(Kiosk("- home\n! decoy\nFerry\n - film\n - film"))
    == [:common, :decoy, :story(["Ferry"]), :story(["Ferry"])]
}

test "a file that's shared with a story, a menu or a decoy speaks for none" {
  other = each("Mill\n - map", "- map", "! map")
  expect roles_in(Kiosk("Ferry\n - map\n{other}")) == [:common, :common]
}

test "two names for one file are shared" {
  var kiosk = Kiosk("Ferry\n - film\nMill\n - link")
  kiosk.files["link"] = kiosk.file("film")
  expect roles_in(kiosk) == [:common, :common]

  kiosk.file("link").id.device = 2
  expect roles_in(kiosk) == [:story(["Ferry"]), :story(["Mill"])]
}

test "a missing file is known by its name" {
  kiosk = Kiosk { outline: "Ferry\n - film\n - map\nMill\n - map", files: Map() }
  expect roles_in(kiosk) == [:story(["Ferry"]), :common, :common]
}

test "a shared file is still shared if it's replaced or removed during the survey" {
  var taken = Kiosk("Ferry\n - map\nMill\n - map").survey(on(1))
  replacement = Kiosk("Ferry\n - map").files.get("map")
  taken.sightings[1].state = each(none, replacement)
  expect taken.sightings[0].state?.id != taken.sightings[1].state?.id
  expect assign(taken).map(file => file.role) == [:common, :common]
}
