import ./history { History, Period }
import ./outcomes { owed_after, timetable_of }
import ./rules { RestRule }
import ./samples { leg, tour_of, utc, with_allowances, with_night }

test "spare minutes repay a debt that isn't due yet" {
  debts = [Debt { source: :listed(0), minutes: 90, due: utc("2027-05-01 00:00") }]
  history = History { from: utc("2027-03-01 06:00"), debts }
  expect owed_after(with_night(750, history)) == []
  expect owed_after(with_night(629, history)) == [90, 31]
}

test "a debt that's worked out from the history isn't repaid at a stop for breaks" {
  start = utc("2027-03-02 06:00")
  periods = [
    Period { activity: :work, until: start - 660 },
    Period { activity: :rest(:daily), until: start - 60 },
    Period { activity: :work, until: start },
  ]
  history = History { from: start - 900, periods }
  services = tour_of([leg(30, :only_break, start + 630), leg(30)], start, history)
  hotel = tour_of([leg(30, :daily, start + 630), leg(30)], start, history)
  expect owed_after(services) == [60]
  expect owed_after(hotel) == []
}

test "a long wait isn't counted as a night if that would take another extended day" {
  start = utc("2027-03-01 06:00")
  var rules = with_allowances()
  rules.driving.daily = 200
  rules.daily_rest = RestRule { minimum: 660, start_within: 1440 }
  tour = tour_of([leg(270, depart: start + 1000), leg(270)], start, rules: rules)
  expect timetable_of(tour).driver.extended_days == 1
}
