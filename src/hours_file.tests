fn date(text: Str) -> Date { Date.parse(text) else panic("it's a valid date") }

test "a line has dates, weekdays or both, and then its spans" {
  text = """
    Tue-Sun 10:00-17:00
    2027-06-01..2027-08-31 Fri 10:00-17:00 19:30-24:00
    2027-12-25 closed
    """
  daytime = Opening { start: 10h, end: 17h }
  christmas = date("2027-12-25")
  expect parse(text) == :given([
    Rule { dates: none, weekdays: Weekdays { first: 2, last: 7 }, openings: [daytime] },
    Rule {
      dates: Dates { first: date("2027-06-01"), last: date("2027-08-31") },
      weekdays: Weekdays { first: 5, last: 5 },
      openings: [daytime, Opening { start: 19h + 30m, end: 24h }],
    },
    Rule { dates: Dates { first: christmas, last: christmas }, weekdays: none, openings: [] },
  ])
}

test "comments, blank lines, spacing and a Windows editor's marks change nothing" {
  expect parse("\u{feff}# Usual\r\n\r\n \t\r\n  #Sun closed\r\n Sat-Mon\t 10:00-17:00 \r\n")
    == parse("Sat-Mon 10:00-17:00")
}

test "a span may start where the one before it ends" {
  expect parse_openings(["00:00-12:00", "12:00-24:00"])
    == [Opening { start: 0h, end: 12h }, Opening { start: 12h, end: 24h }]
}

fn expect_mistake(line: Str, mistake: Mistake) {
  expect parse("# Usual hours\nTue-Sun 10:00-17:00\n\n{line}\nnonsense") fails HoursError.at_line(
    4,
    mistake,
  )
}

test "a line has to start with its days" {
  days = each(
    "",
    "closed",
    "mon",
    "Monday",
    "Mon-",
    "-Mon",
    "Mon-Tue-Wed",
    "Mon,Tue",
    "Mon..Tue",
    "2027-02-29",
    "2027-3-1",
    "2027-03-01..",
    "..2027-03-01",
    "2027-03-01...2027-03-02",
  )
  expect_mistake("{days} 10:00-17:00", :no_days)
}

test "the days are followed by closed or by spans, and nothing else" {
  times = each(
    "",
    "Closed",
    "closed 10:00-17:00",
    "10:00-17:00 closed",
    "Tue closed",
    "2027-03-01 closed",
    "10:00",
    "10:00-",
    "9:00-17:00",
    "+9:00-17:00",
    "10:60-17:00",
    "10:00-24:01",
    "10:00-25:00",
    "10:00:00-17:00",
    "10:00 - 17:00",
    "10:00-17:00 # usual",
  )
  expect_mistake("{each("Mon", "2027-03-01 Mon")} {times}", :bad_times)
  expect_mistake("2027-03-01", :bad_times)
}

test "dates and spans have to run forward" {
  expect_mistake("2027-03-02..2027-03-01 closed", :backward_dates)
  expect_mistake("Fri {each("19:00-01:00", "10:00-10:00", "24:00-24:00")}", :backward_span)
  expect_mistake("Fri 10:00-17:00 {each("16:59-21:00", "08:00-09:00")}", :overlap)
}

test "a file has to give a span" {
  expect parse(each("", "# Only the day off\nMon closed\n")) fails HoursError.no_span
}
