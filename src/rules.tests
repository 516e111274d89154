import ./samples { european, utc }

test "a break's parts count only in order" {
  breaks = european().breaks
  expect breaks.role(0, 14) == :nothing
  expect breaks.role(0, each(15, 30, 44)) == :part(0)
  expect breaks.role(1, 29) == :nothing
  expect breaks.role(1, 30) == :part(1)
  expect breaks.role(each(0, 1), 45) == :full
  expect not Role.part(0).completes(breaks.split) and Role.part(1).completes(breaks.split)
}

test "a rest can be split or shortened only as the rules say" {
  rules = european()
  expect rules.daily_rest.allows(:part(0), 0, 0) and not rules.daily_rest.allows(:part(1), 0, 0)
  expect not rules.weekly_rest.allows(:part(0), 0, 0)
  expect rules.weekly_rest.allows(:shortened(1440), 0, 0)
  expect not rules.weekly_rest.allows(:shortened(each(1439, 2700)), 0, 0)
}

test "a shorter rest may begin later, if it's the finish that's limited" {
  rules = european()
  expect rules.daily_rest.unshortened_window(0) == 13 * 60
  expect rules.daily_rest.unshortened_window(1) == 15 * 60
  expect rules.daily_rest.widest_window(0, 0) == 15 * 60
  expect rules.weekly_rest.widest_window(0, 0) == 8640
  both = RestRule { minimum: 600, start_within: 700, finish_within: 1200 }
  expect both.window(600) == 600 and both.window(400) == 700
}

test "a deadline is counted in minutes or in weeks" {
  weeks = european().weeks
  start = utc("2027-03-14 12:00")
  end = utc("2027-03-15 12:00")
  expect Deadline.minutes_after(60).for_rest(weeks, start, end) == utc("2027-03-15 13:00")
  expect Deadline.weeks_after(3).for_rest(weeks, start, end) == utc("2027-04-04 22:00")
}
