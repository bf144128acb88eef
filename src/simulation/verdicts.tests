// Holds the verdicts to what really happened in a simulated world.
import time { Date }
import ../diaries { Verdict }
import ../kiosk { date_of }
import ../report
import ./world { Event, Minutes, Place, Setup, Story, Timetable, World, world_start }

fn expect_true_verdicts(setup: Setup, events: [Event]) {
  world = World.after(setup, events)
  history = world.history()
  for day in time.date(world_start - 24h).through(time.date(world.now + 24h)) {
    for story in Story.all {
      match history.verdict([story.title], day) {
        :opened => expect world.visits.has((story, day)) or world.days_of_disguised_backups.has(day)
        :unopened => expect not world.visits.has((story, day))
        :unknown(_) => {}
        :closed => panic("no day is closed without hours")
      }
    }
  }

  // A day on which visitors couldn't find a story doesn't count against it. Days 3 and 4 in
  // St John's each come in two pieces, and can count if it was in the menu for one of them.
  for day in world.days_without_mill {
    if setup.place == :st_johns and date_of(3) <= day <= date_of(4) { continue }
    expect history.verdict(["Mill"], day) != :unopened
  }
}

test "no verdict contradicts what visitors really did" (setup: Setup, events: List<Event>) {
  expect_true_verdicts(setup, events)
}

// Calling every day unknown would pass the test above.
test "a quiet week is judged exactly, however the clocks change" {
  var world = World(Setup { is_strict: true, place: each(Place.all) })
  (visit_day, is_late) = (each(0..6), each(false, true))
  world.play(:survey)
  world.play(:wait_for_midnight(0))

  var days = List<Date>()
  for number in 0..6 {
    world.play(:survey)
    midnight = world.place.midnight_after(world.now)
    days.push(world.place.date(world.now))
    if number == visit_day and not is_late { world.play(:visit(:ferry)) }
    world.now = midnight - 12h
    world.play(:visit(:nets))
    world.now = midnight - 2s
    if number == visit_day and is_late { world.play(:visit(:ferry)) }
    world.now = midnight
  }

  var ferry = List.filled(6, Verdict.unopened)
  ferry[visit_day] = :opened

  // In St John's, day 2 comes back for an hour after day 3's survey, and a later read hides that.
  if world.place == :st_johns and visit_day == 3 and is_late { ferry[2] = :unknown(:hidden) }

  world.play(:survey)
  history = world.history()
  for number, day in days {
    expect history.verdict(["Ferry"], day) == ferry[number]
    expect history.verdict(["Mill"], day) == :unopened
    expect history.verdict(["Nets"], day) == :opened
    expect history.verdict(["Town"], day) == :unknown(:no_own_file)
  }
}

test "a backup that relatime half hid is caught after a remount" {
  last = each(Event.survey, Event.visit(:town))
  expect_true_verdicts(Setup { is_strict: false }, [
    :visit(:mill),
    :survey,
    :wait(90),
    :backup,
    :remount(:every_read),
    last,
  ])
}

test "a backup is caught after one of its access times was set back" {
  expect_true_verdicts(Setup { is_strict: true }, [
    :survey,
    :wait(90),
    :backup,
    :survey,
    :visit(:town),
    :remount(:date_only),
    :visit(:nets),
    :remount(:every_read),
  ])
}

test "a backup is caught when it overlaps a survey, a remount or a change of a link" {
  events: List<Event> = each(
    [:backup, :wait_for_midnight(0), :slow_backup(:wheel, 1), :remount(:every_read)],
    [:slow_survey(4), :slow_backup(:decoy, 6)],
    [:remount(:frozen), :slow_backup(:home, 6), :remount(:daily)],
    [
      :wait_for_midnight(2),
      :remount(:date_only),
      :slow_backup(:home, 1),
      :wait_for_midnight(0),
      :remount(:every_read),
      :point_link(:home),
    ],
    [
      :wait_for_midnight(0),
      :slow_backup(:film, 1),
      :toggle_loan,
      :wait_for_midnight(0),
      :backup,
      :point_link(:film),
    ],
  )
  expect_true_verdicts(Setup { is_strict: false, place: each(Place.all) }, events)
}

test "a file that's replaced behind a backup disguises it only if no earlier read is on record" {
  (minutes, verdict) = each((0, Verdict.opened), (1, Verdict.unknown(:sweep)))
  world = World.after(Setup { is_strict: false }, [
    :toggle_listed,
    :slow_backup(:nets, 1),
    :wait(minutes),
    :replace_file(:nets),
  ])
  expect world.history().verdict(["Ferry"], date_of(1)) == verdict
}

test "a link that changes during a survey proves no visit" {
  expect_true_verdicts(Setup { is_strict: false }, [
    :point_link(:film),
    :slow_survey(1),
    :wait(2),
    :visit(:nets),
    :point_link(:photo),
  ])
}

test "a link that surveys may not follow proves no visit to its target's story" {
  expect_true_verdicts(Setup { is_strict: false }, [
    :toggle_denied,
    :point_link(:wheel),
    :visit(:nets),
  ])
}

// This leaves out swept days, which the report explains as such. ../history.tests shows how a
// denied path can cause one.
test "a denied link is named for each day that it costs" (setup: Setup, events: List<Event>) {
  denied = World.after(setup, events).history()
  undenied = events.map(event => if event == :toggle_denied { Event.wait(0) } else { event })
  allowed = World.after(setup, undenied).history()
  for day in allowed.first_day.through(allowed.last_day) {
    expect report.unexamined_paths(allowed, [day]) == []
    is_lost = Story.all.any(story => {
      denied.verdict([story.title], day) is :unknown(doubt)
        and doubt != :sweep
        and allowed.verdict([story.title], day) is not :unknown(_)
    })

    if is_lost {
      expect report.unexamined_paths(denied, [day]).map(named => named.0) == ["link"]
    }
  }
}

test "with hours, no verdict contradicts what visitors did while the museum was open" (
  setup: Setup,
  timetable: Timetable,
  events: List<Event>,
) {
  world = World.after(setup, events)
  (plain, history) = (world.history(), world.history(timetable.hours()))
  expect history.swept_days == plain.swept_days
  for day in history.first_day.through(history.last_day) {
    for story in Story.all {
      (before, verdict) = (plain.verdict([story.title], day), history.verdict([story.title], day))
      expect (verdict == :unknown(:sweep)) == (before == :unknown(:sweep))
      if day.weekday() == timetable.day_off { expect verdict is :closed | :unknown(:sweep) }

      was_visited = world.was_visited_while_open(story, day, timetable)
      was_absent = story == :mill and world.was_open_without_mill(timetable, day)
      if verdict == :unopened { expect not was_visited and not was_absent }
      if verdict == :opened {
        expect before == :opened and (was_visited or world.days_of_disguised_backups.has(day))
      }

      // Each opening that the hours take away is set aside, and nothing else is.
      is_set_aside = history.days_set_aside([story.title], [day]) == [day]
      expect (before == :opened) == (verdict == :opened or is_set_aside)

      // Hours add no doubt to a day that was quiet, except to one that St John's split in two.
      if before == :unopened and not was_absent { expect verdict is :unopened | :closed }
    }
  }
}

test "a story was last opened on a day with a visit, and no later day shows one" (
  setup: Setup,
  timetable: Timetable,
  unwatched: List<(Story, Minutes)>,
  events: List<Event>,
) {
  var before_surveys = List<Event>()
  for (story, minutes) in unwatched { before_surveys.extend([:visit(story), :wait(minutes)]) }
  world = World.after(setup, before_surveys + events)
  (plain, timed) = (world.history(), world.history(timetable.hours()))
  days = plain.first_day.through(plain.last_day)
  for at, limit in days {
    for story in Story.all {
      last = plain.last_opened_before([story.title], limit)
      if last is some(day) {
        expect world.days_that_could_be_opened(story, limit).has(day)
        expect not plain.swept_days.has(day)
      }

      for earlier in days[..at] {
        if plain.verdict([story.title], earlier) == :opened {
          expect last is some(day) and earlier <= day
        }
      }

      if timed.last_opened_before([story.title], limit) is some(day) {
        expect last is some(without_hours) and day <= without_hours
        was_visited = world.was_visited_while_open(story, day, timetable)
        expect was_visited or world.days_of_disguised_backups.has(day)
      }
    }
  }
}
