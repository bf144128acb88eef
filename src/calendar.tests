import ./kiosk { on, zone_of }

fn days_between(from: Moment, to: Moment, local: Zone) -> Set<Int> {
  Set.of(days_of(Span { from, to }, local).map(date => Int(date.day)))
}

test "the day that summer time starts has 23 hours" {
  berlin = zone_of("CET-1CEST,M3.5.0,M10.5.0/3")
  (start, end) = (on(27, 23h), on(28, 22h))
  expect days_between(start, end - 1us, berlin) == Set.of([28])
  expect days_between(start - 1us, end, berlin) == Set.of([27, 28, 29])
}

test "clocks that go back at midnight don't touch the next day" {
  santiago = zone_of("<-04>4<-03>,M9.1.6/24,M4.1.6/24")
  change = on(31 + 4, 3h)
  expect days_between(change - 24h, change + 1h - 1us, santiago) == Set.of([3])
  expect days_between(change - 24h, change + 1h, santiago) == Set.of([3, 4])
}

// Newfoundland's clocks used to go back from 00:01 to 23:01.
test "clocks that go back past midnight touch both days" {
  st_johns = zone_of("NST3:30NDT,M3.2.0/0:01,M11.1.0/0:01")
  change = Date { year: 2027, month: 11, day: 7 }.start_of_day() + 2h + 31m
  expect days_between(change - each(30s, 10m), change + 10m, st_johns) == Set.of([6, 7])
}
