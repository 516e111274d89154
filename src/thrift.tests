import random
import ./history { History, Period }
import ./outcomes { timetable_of }
import ./planner
import ./samples { european, leg, plenty, tour_of, utc, with_allowances }
import ./tour { Stop }

fn rows_with_allowances(tour: Tour) -> Int {
  timetable_of(tour).rows.count(row => match row.activity {
    :drive => row.totals.daily > tour.rules.driving.daily
    :rest(time_off) => time_off.roles.daily is :reduced
    :work | :wait => false
  })
}

test "a large tour that needs one extended day spends no other allowance" {
  long_day: List<Stop> = [leg(270, :only_break), leg(270, :only_break), leg(30)]
  stops = List.filled(12, leg(115)) + long_day + List.filled(12, leg(115))
  expect rows_with_allowances(tour_of(stops, rules: with_allowances())) == 1
}

test "a tour that needs no allowance has the timetable that it has without them" {
  var plain = european()
  plain.daily_rest.shorten = none
  stops = List.filled(60, leg(115))
  expect timetable_of(tour_of(stops, rules: with_allowances())).rows
    == timetable_of(tour_of(stops, rules: plain)).rows
}

// A week or two of driving under the European rules, with days to spare before a fixed departure.
fn with_days_to_spare(seed: Int) -> Tour {
  var rng = random.new(seed), stops = List<Stop>()
  start = utc("2027-03-01 08:00") + 1440 * rng.below(7)
  levels: [rules.Level; 5] = [:only_break, :daily, :daily, :weekly, :weekly]
  for _ in 0..rng.between(1, 2) {
    for _ in 0..rng.between(4, 7) {
      stops.push(leg(30 * rng.between(2, 8), levels[rng.below(5)]))
    }

    stops[stops.size - 1].depart = start + stops.size * 1440 + 30 * rng.below(240)
  }

  tour_of(stops + [leg(120)], history: History { from: start }, rules: with_allowances())
}

fn shortened_rests(tour: Tour) -> Int {
  plan_of(timetable_of(tour), tour).count(rest => rest.roles.shortens_any())
}

test "nothing is shortened or spent, if a plan is found under rules that don't allow it" {
  set_time_limit(300s)
  var unshortened = 0, unspent = 0
  for seed in 0..300 {
    tour = with_days_to_spare(seed)
    var stricter = copy tour
    stricter.rules.weekly_rest.shorten = none
    if planner.plan(stricter, plenty) is not :found(_) { continue }
    unshortened += 1
    expect (seed, shortened_rests(tour)) == (seed, 0)

    stricter.rules.daily_rest.reduce = none
    stricter.rules.driving.extend = none
    if planner.plan(stricter, plenty) is not :found(_) { continue }
    unspent += 1
    expect (seed, rows_with_allowances(tour)) == (seed, 0)
  }

  expect unshortened > unspent > 100
}

test "a first rest is shortened or reduced if that's the only way for it to be in time" {
  (allowing, role) =
    each((european(), rules.Role.shortened(600)), (with_allowances(), rules.Role.reduced))
  from = utc("2027-03-01 06:00")
  history = History { from, periods: [Period { activity: :work, until: from + 840 }] }
  tour = tour_of([leg(61)], history: history, rules: allowing)
  found = timetable_of(tour)
  expect plan_of(found, tour)[0].roles.daily == role and found.past_breaches == []
}
