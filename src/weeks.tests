import ./samples { odd_zone, paris, utc }

test "a week begins at the local time that the rules give" {
  weeks = Weeks(paris(), :monday, 0)
  week = weeks.containing(utc("2027-03-24 12:00"))
  expect weeks.start(week) == utc("2027-03-21 23:00")
  expect weeks.end(week) == utc("2027-03-28 22:00")
  expect weeks.containing(utc("2027-03-28 21:59")) == week
  expect weeks.containing(utc("2027-03-28 22:00")) == week + 1
}

test "a week begins once, even at a time that's skipped or repeated" {
  weeks = Weeks(paris(), :sunday, 150)
  expect weeks.start(weeks.containing(utc("2027-03-29 00:00"))) == utc("2027-03-28 01:00")
  expect weeks.start(weeks.containing(utc("2027-10-31 01:10"))) == utc("2027-10-31 00:30")
}

test "no clock change makes a week too short" (
  offset: clock.Offset,
  jumps: List<(u8, clock.Offset)>,
  weekday: Weekday,
) {
  weeks = Weeks(odd_zone(offset, jumps), weekday, 0)
  for week in -2..3 { expect weeks.end(week) - weeks.start(week) > shortest_week }
}
