import ./debts { Debt }
import ./history { History, Period }
import ./moves { Mode }
import ./outcomes { timetable_of }
import ./rules { Allowance, DrivingLimits, RestRule, Rules, Shortening }
import ./samples { european, leg, plenty, tour_of, utc, with_allowances }
import ./timetable { plan_of }
import ./tour { Stop }

fn ending(tour: Tour, mode: Mode = :strict, bands: Int = 0) -> Ending {
  var budget = Budget { left: plenty }
  run(tour, Settings { mode, width: 100, bands }, edit budget).ending
}

// Returns the length of the rest at each stop but the last, in a plan that's been checked.
fn lengths(tour: Tour, bands: Int = 0) -> List<Int> {
  :plan(plan) = ending(tour, :strict, bands) else panic("no plan was found")
  _ = timetable.follow(tour, plan)
  plan[..plan.size - 1].map(rest => rest.length)
}

test "breaks and nights go where they're needed and allowed" {
  expect lengths(tour_of([leg(100), leg(100)])) == [0, 0]
  expect lengths(tour_of([leg(200), leg(60, :no_rest), leg(100)])) == [0, 45, 0]
  expect lengths(tour_of([leg(270), leg(270), leg(270)])) == [0, 45, 660]
  expect lengths(tour_of([leg(270), leg(270, :only_break), leg(270)])) == [0, 660, 45]
}

test "a break is split around a fixed departure" {
  start = utc("2027-03-01 06:00")
  stops: List<Stop> = [leg(100, depart: start + 120), leg(170, depart: start + 320), leg(200)]
  expect lengths(tour_of(stops, depart: start)) == [0, 20, 30]
}

test "time to spare goes into the night" {
  start = utc("2027-03-01 06:00")
  stops: List<Stop> = [leg(270), leg(270), leg(200), leg(200, :no_rest, start + 2000), leg(60)]
  expect lengths(tour_of(stops, depart: start)) == [0, 45, 970, 45, 0]
}

test "a leg is timed so that the week turns during it" {
  rules = Rules { ..european(), driving: DrivingLimits { ..european().driving, weekly: 120 } }
  history = History { from: utc("2027-03-28 12:00") }
  expect lengths(tour_of([leg(200)], history: history, rules: rules)) == [480]
}

test "driving that ends as the week does stays in that week" {
  rules = Rules { ..european(), driving: DrivingLimits { ..european().driving, weekly: 120 } }
  periods = [Period { activity: :drive, until: utc("2027-03-28 22:00") }]
  history = History { from: utc("2027-03-28 20:00"), periods }
  expect lengths(tour_of([leg(120)], history: history, rules: rules)) == [0]
}

fn owing(debts: [(rules.Length, Str)]) -> History {
  listed = List.filled_by(debts.size, index => {
    Debt { source: :listed(index), minutes: debts[index].0, due: utc(debts[index].1) }
  })

  History { from: utc("2027-03-01 06:00"), debts: listed }
}

test "debts that fall due are repaid one after the other, and a later one is left" {
  history = owing([(100, "2027-03-02 08:00"), (60, "2027-03-02 04:00"), (500, "2027-04-01 00:00")])
  stops: List<Stop> = [leg(270), leg(270), leg(270)]
  expect lengths(tour_of(stops, utc("2027-03-01 06:00"), history)) == [0, 45, 820]
}

test "a tour can't leave debts that only fit in the same minutes" {
  start = utc("2027-03-01 06:00")
  expect lengths(tour_of([leg(60)], start, owing([
    (30, "2027-03-01 17:00"),
    (30, "2027-03-01 17:00"),
  ]))) == [0]
  tight = owing([(30, "2027-03-01 16:59"), (30, "2027-03-01 16:59")])
  expect ending(tour_of([leg(60)], start, tight), :lenient) is :dead_end(_)
}

// The first night can only last 600 minutes, and the second as long as it's given.
fn with_short_night(second_night: Int) -> Tour {
  start = utc("2027-03-01 06:00")
  var rules = european()
  rules.daily_rest = RestRule {
    minimum: 660,
    finish_within: 1440,
    shorten: Shortening { to: 540, repay_by: :minutes_after(1500) },
  }

  stops: List<Stop> = [
    Stop { ..leg(200, depart: start + 1380), work_on_arrival: 580 },
    Stop { ..leg(200, depart: start + 2100 + second_night), work_on_arrival: 520 },
    leg(200),
  ]
  tour_of(stops, start, rules: rules)
}

test "a night is shortened, if the next can repay it" {
  expect ending(with_short_night(720)) is :dead_end(_)
  expect lengths(with_short_night(720), bands: 1) == [0, 600, 720]
}

test "a shortened night can repay an earlier one, with minutes that it doesn't count" {
  expect lengths(with_short_night(600), bands: 1) == [0, 600, 600]
}

test "narrower bands show that a debt can't be repaid" {
  expect ending(with_short_night(599), :strict, 120) is :dead_end(_)
  expect ending(with_short_night(599), :lenient, 0) is :plan(_)
  expect ending(with_short_night(599), :lenient, 1) is :dead_end(_)
}

test "a dead end names its stop and what was in the way" {
  tour = tour_of([leg(100), leg(200, :no_rest), leg(71)])
  expect ending(tour, :lenient)
    == :dead_end(DeadEnd { stop: 2, obstacles: [:rule(:continuous_driving)] })
}

test "a long tour waits for the two-week total to fall" {
  timetable = timetable_of(tour_of(List.filled(60, leg(135))))
  expect timetable.rows.filter(row => row.activity is :drive).sum(row => row.end - row.start)
    == 8100
  expect timetable.end > european().weeks.end(european().weeks.containing(utc("2027-03-09 00:00")))
}

// Sunday's driving runs into the new week, both of whose extended days are needed later.
test "a night is taken early, so that a long day is charged to the week that's ending" {
  sunday = utc("2027-03-07 00:00")
  long_day: List<Stop> = [leg(270, :only_break), leg(270, :only_break), leg(30, :daily)]
  stops: List<Stop> = [
    leg(100, :daily),
    leg(30, :daily, sunday + 730),
    leg(240, :only_break),
    leg(270, :only_break, sunday + 1360),
    leg(60, :daily),
  ]
  tour = tour_of(
    stops + long_day + long_day,
    sunday - 60,
    History { from: sunday - 60 },
    with_allowances(),
  )
  rests = plan_of(timetable_of(tour), tour)
  expect rests[1].roles.daily == :full and rests[2].roles.daily == :nothing
}

test "a weekly rest that's too short to be a daily one still renews the reduced rests" {
  start = utc("2027-03-01 06:00")
  var rules = with_allowances()
  rules.daily_rest = RestRule {
    minimum: 660,
    finish_within: 1440,
    reduce: Allowance { to: 540, times: 1 },
  }

  rules.weekly_rest = RestRule { minimum: 60, start_within: 8640 }
  stops: List<Stop> = [
    Stop { ..leg(60, :daily), work_on_arrival: 840 },
    Stop { ..leg(60, :weekly, start + 1440 + 890), work_on_arrival: 770 },
    leg(10),
  ]
  tour = tour_of(stops, start, rules: rules)
  expect plan_of(timetable_of(tour), tour).map(rest => rest.roles.daily)
    == [:nothing, :reduced, :nothing, :reduced]
}

// A pass of this width tries ten sets. The first rest has time for any one of 12 debts, or for any
// two of 5, and all that it tries fit in the width.
test "a pass that tries only some sets of debts says so" {
  start = utc("2027-03-01 06:00")
  (count, spare) = each((12, 10), (5, 20))
  debts = List.filled_by(count, index => {
    Debt { source: :listed(index), minutes: 10, due: utc("2027-05-01 00:00") + index }
  })

  var budget = Budget { left: plenty }
  tour = tour_of([leg(60)], start + 540 + spare, History { from: start, debts })
  expect run(tour, Settings { mode: :lenient, width: 16 }, edit budget).omitted.positions
}

test "a pass that stops waiting for later weeks says so" {
  var budget = Budget { left: plenty }
  settings = Settings { mode: :strict, width: 64 }
  fixed = tour_of([leg(60)], utc("2027-03-01 06:00"))
  expect not run(fixed, settings, edit budget).omitted.weeks
  expect run(tour_of([leg(60)]), settings, edit budget).omitted.weeks
}
