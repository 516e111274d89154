import random
import ./aftermath_model { Ahead, can_recover }
import ./driver { Cycle }
import ./history { History, Opening }
import ./outcomes { owed_after }
import ./planner
import ./rules { BreakRule, RestRule, Shortening }
import ./samples { european, leg, paris, plenty, tour_of, utc }
import ./tour { Stop, Tour }
import ./worlds

// Makes a tour that ends at 0.
fn one_minute(rules: Rules, driver: Driver) -> Tour {
  stops: List<Stop> = [leg(0, depart: -1), leg(1)]
  Tour { rules, zones: [paris()], opening: Opening { driver, rested: 0, breaches: [] }, stops }
}

// The driver's rests and debts are all due soon.
fn last_minute(seed: Int) -> Tour {
  rules = worlds.world(seed, 1).tour.rules
  var rng = random.new(seed), driver = Driver.rested(rules, -1)
  driver.has_worked = true
  for kind in Kind.all {
    rule = rules.rest(kind)
    parts_taken = rng.below(max(rule.split.size, 1))
    window = rule.unshortened_window(parts_taken)
    since = -rng.between(1, if rng.below(2) == 0 { window } else { 3 })
    driver.cycle(kind) = Cycle { since, parts_taken }
  }

  var due = 2
  for index in 0..rng.below(6) {
    minutes = rng.between(1, 2)
    due += minutes + rng.below(7)
    driver.ledger.incur(Debt { source: :listed(index), minutes, due })
  }

  one_minute(rules, driver)
}

// Returns the index of the first schedule that works.
fn agrees_with_the_model(seed: Int, tour: Tour) -> Int? {
  rules = tour.rules
  driver = tour.opening.driver
  ahead = Ahead { now: 0, cycles: [driver.daily, driver.weekly], owed: driver.ledger.owed }
  is_possible = can_recover(rules, ahead)
  expect (seed, obstacle(rules, driver, 0) is none) == (seed, is_possible)

  // The search has its own way of trying the schedules, and needs no rest on arrival if one works.
  just_drives = planner.plan(tour, plenty) is :found(found) and found.rows.size == 1
  expect (seed, just_drives) == (seed, is_possible)

  schedules(rules, driver.daily.parts_taken, driver.weekly.parts_taken)
    .find_where(schedule => is_in_time(rules, driver, schedule, 0, driver.ledger.by_deadline()))
}

test "the check, the search and the model agree on whether the next rests and the debts fit" {
  set_time_limit(120s)
  needed = List.filled_by(10_000, seed => agrees_with_the_model(seed, last_minute(seed)))

  // Sometimes no schedule works. Each has to be needed but the last, which is too rare to draw.
  expect Set.of(needed.map(index => index else -1)).keys().sorted() == [-1, 0, 1, 2, 3, 4]
}

test "the last part of a weekly rest comes before a daily one, if that's sooner over" {
  rules = Rules {
    ..european(),
    breaks: BreakRule { minimum: 2 },
    daily_rest: RestRule { minimum: 6, start_within: 20 },
    weekly_rest: RestRule { minimum: 7, start_within: 5, split: [4, 3] },
    repayment_after: 0,
  }

  (due, schedule) = each((8, some(5)), (7, none))
  var driver = Driver { ..Driver.rested(rules, -1), has_worked: true }
  driver.weekly.parts_taken = 1
  driver.ledger.incur(Debt { source: :listed(0), minutes: 1, due: 3 })
  driver.ledger.incur(Debt { source: :listed(1), minutes: 1, due })
  expect agrees_with_the_model(0, one_minute(rules, driver)) == schedule
}

// A day's duty that can't be moved. The driver owes `minutes`, which are due some time after it.
fn one_day(duty: Int, rules: Rules, owes: (rules.Length, Int)? = none) -> Tour {
  start = utc("2027-03-01 06:00")
  var history = History { from: start }
  if owes is some((minutes, after)) {
    history.debts.push(Debt { source: :listed(0), minutes, due: start + duty + after })
  }

  tour_of([Stop { ..leg(200), work_on_arrival: duty - 200 }], start, history, rules)
}

test "a tour can't end with a debt that only fits in the minutes of the next daily rest" {
  rules = Rules { ..european(), daily_rest: RestRule { minimum: 660, finish_within: 1440 } }
  expect owed_after(one_day(780, rules, (120, 780))) == [120]
  expect planner.plan(one_day(780, rules, (120, 779)), plenty) is :impossible(_)

  // After a short day, there's time to repay first, work for a minute, and then begin the night.
  expect owed_after(one_day(209, rules, (30, 570))) == [30]
  expect planner.plan(one_day(210, rules, (30, 570)), plenty) is :impossible(_)
}

test "a weekly rest that's due on arrival is shortened, if a debt can't wait for a whole one" {
  var rules = european()
  rules.weekly_rest.start_within = 700
  expect owed_after(one_day(600, rules, (1260, 2700 + 1260))) == [1260]
  expect owed_after(one_day(600, rules, (1260, 2600 + 1260))) == [100]
  expect planner.plan(one_day(600, rules, (1260, 1439 + 1260)), plenty) is :impossible(_)
}

test "the rest on arrival can't be shortened if no later one could repay it in time" {
  (deadline, is_possible) = each((1 + 540 + 120, true), (540 + 120, false))
  var rules = european()
  rules.daily_rest.shorten = Shortening { to: 540, repay_by: :minutes_after(deadline) }
  expect (planner.plan(one_day(900, rules), plenty) is :found(_)) == is_possible
}
