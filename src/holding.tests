import ./brute_force
import ./debts { Debt }
import ./history { History }
import ./model
import ./outcomes { timetable_if_any, timetable_of }
import ./planner
import ./rules { Rules }
import ./samples { european, in_paris, leg, paris, plenty, tour_of, utc }
import ./tour { QuietHours, Stop }
import ./worlds { World }

// A leg of four hours is a day's driving, and no rest can be shortened or reduced.
fn short_days() -> Rules {
  var rules = european()
  rules.driving.daily = 270
  rules.daily_rest.shorten = none
  rules.weekly_rest.shorten = none
  rules
}

// With the default start and a first leg of four hours, the first night is over at 03:00.
fn quiet_tour(
  take stops: List<Stop>,
  rules: Rules = short_days(),
  start: Str = "2027-03-01 12:00",
) -> Tour {
  from = in_paris(start)
  Tour {
    ..tour_of(stops, from, History { from }, rules),
    quiet_hours: QuietHours { from: 22 * 60, until: 7 * 60 },
  }
}

// Returns the time of day at which the coach leaves each stop after the first.
fn leaves(tour: Tour) -> List<Text> {
  rows = timetable_of(tour).rows
  List.filled_by(tour.stops.size - 2, index => {
    drive = rows.first_where(row => row.stop == index + 2) else panic("each leg is driven")
    "{paris().show(drive.start)[15..20]}"
  })
}

test "a hold never makes the coach miss a latest arrival" {
  (latest, expected) = each(("2027-03-02 11:00", "07:00"), ("2027-03-02 10:59", "03:00"))
  expect leaves(quiet_tour([leg(240), Stop { ..leg(240), arrive_by: in_paris(latest) }]))
    == [expected]
}

test "a hold may use up the stay before a fixed departure, but never misses it" {
  (allows, depart, unheld, expected) = each(
    (rules.Level.only_break, "11:00", "06:15", "07:00"),
    (rules.Level.only_break, "10:59", "06:14", "06:14"),
    (rules.Level.daily, "11:00", "04:00", "07:00"),
    (rules.Level.daily, "10:59", "03:59", "03:59"),
    (rules.Level.no_rest, "10:59", "06:59", "06:59"),
  )
  tour = quiet_tour([leg(240), leg(240, allows, in_paris("2027-03-02 {depart}")), leg(10)])
  expect leaves(Tour { ..tour, quiet_hours: none }) == [unheld, depart]
  expect leaves(tour) == [expected, depart]
}

test "a hold never takes from a night that the driver needs, and later stops are still held" {
  (depart, expected) = each(("22:00", "07:00"), ("21:59", "03:00"))
  late = Stop { ..leg(240), work_on_arrival: 540 }
  tour = quiet_tour([
    leg(240),
    leg(240, depart: in_paris("2027-03-02 {depart}")),
    late,
    leg(240),
    leg(240),
  ])
  night = Tour { ..tour, quiet_hours: QuietHours { from: 21 * 60, until: 7 * 60 } }
  expect leaves(night) == [expected, depart, "07:00", "07:00"]
}

test "a hold never makes the weekly rest late, and earlier stops are still held" {
  (window, expected) = each((47 * 60, "07:00"), (47 * 60 - 1, "22:00"))
  var rules = short_days()
  rules.weekly_rest.start_within = window
  expect leaves(quiet_tour([leg(240), leg(240), leg(240)], rules)) == ["07:00", expected]
}

test "a hold never moves too much driving into the next week" {
  (weekly, first, second) = each((480, "07:00", "07:00"), (479, "23:00", "14:00"))
  var rules = short_days()
  rules.driving.weekly = weekly
  expect leaves(quiet_tour([leg(240), leg(240), leg(240)], rules, "2027-03-07 08:00"))
    == [first, second]
}

// The second stay lasts 14 hours, or 10 once the first night has been held.
fn second_stay(rules: Rules, last_leg: rules.Minutes) -> (Int, rules.Role) {
  tour =
    quiet_tour([leg(240), leg(240, depart: in_paris("2027-03-02 21:00")), leg(last_leg)], rules)
  rest = plan_of(timetable_of(tour), tour)[2]
  (rest.length, rest.roles.daily)
}

test "a stay that a hold takes from counts as less, if the rules allow that" {
  var rules = short_days()
  rules.daily_rest.split = []

  // Held, the day would run from 07:00 to 21:30, and then a night has to fit in its window.
  rules.daily_rest.finish_within = 870 + 659
  expect second_stay(rules, 30) == (840, :full)
  rules.daily_rest.finish_within = 870 + 660
  expect second_stay(rules, 30) == (600, :nothing)

  // Now only the daily limit of 4:30 is in the way.
  rules.daily_rest.finish_within = 2000
  expect second_stay(rules, 31) == (840, :full)
  rules.daily_rest.shorten = european().daily_rest.shorten
  expect second_stay(rules, 31) == (600, :shortened(600))
  rules.daily_rest.reduce = samples.with_allowances().daily_rest.reduce
  expect second_stay(rules, 31) == (600, :reduced)
}

test "a held night repays a debt that no longer fits in the stay after it" {
  from = in_paris("2027-03-01 12:00")
  debts = [Debt { source: :listed(0), minutes: 120, due: in_paris("2027-03-02 22:00") }]
  var tour = quiet_tour([leg(240), leg(240, depart: in_paris("2027-03-02 22:00")), leg(240)])
  tour.opening = History { from, debts }.replay(tour.rules)
  repaid_at = [Tour { ..tour, quiet_hours: none }, tour].map(each => {
    plan_of(timetable_of(each), each).find_where(rest => not rest.repays.is_empty())
  })

  expect repaid_at == [2, 1]
  expect leaves(tour) == ["07:00", "22:00"]
}

test "a plan isn't lost if the effort runs out while its rests are counted again" {
  tour = quiet_tour([leg(240), leg(240, :daily, in_paris("2027-03-02 11:00")), leg(10)])
  var budget = Budget { left: plenty }
  :found(chosen) = passes.choose(tour, edit budget) else panic("no plan was found")
  expect planner.plan(tour, plenty - budget.left) is :found(found) and found.rows == chosen.rows
  expect quiet_departures.find(tour, chosen.rows).map(each => each.stop) == [1]
}

test "quiet hours that end in the hour that's shown twice end both times" {
  (start, expected) = each(
    ("2027-10-30 11:15", "00:30"),
    ("2027-10-30 11:45", "00:45"),
    ("2027-10-30 12:00", "01:30"),
  )
  var tour = quiet_tour([leg(240), leg(240)], start: start)
  tour.quiet_hours = QuietHours { from: 0, until: 150 }
  expect timetable_of(tour).end == utc("2027-10-31 {expected}") + 240
}

// Holds one stop as README.md says: its rest grows until the quiet hours end, and the stay before
// the next fixed departure is that much shorter. Returns none if the plan no longer fits the
// itinerary.
fn model_hold(world: World, take plan: Plan, stop: Size) -> Plan? {
  stops = world.tour.stops
  if stops[stop].depart is not none or not model.is_overnight(world, plan[stop]) { return plan }
  planned = (try model.travel(world, plan)).departure(stop)
  var wait = 0
  while model.is_quiet(world, stop, planned + wait) { wait += 1 }
  plan[stop].length += wait
  if stops[stop..].find_where(later => later.depart is not none) is some(ahead) {
    if stops[stop + ahead].allows != :no_rest { plan[stop + ahead].length -= wait }
  }

  _ = try model.travel(world, plan)
  plan
}

fn model_hold_all(world: World, take plan: Plan) -> Plan? {
  for stop in 0..plan.size - 1 { plan = try model_hold(world, plan, stop) }
  plan
}

fn model_departures(world: World, plan: Plan) -> List<Int> {
  journey = model.travel(world, plan) else panic("the plan fits the itinerary")
  List.filled_by(plan.size - 1, stop => journey.departure(stop))
}

// Says whether any way of counting the rests is legal with the plan's times.
fn can_be_recounted(take world: World, plan: Plan) -> Bool {
  times = model_departures(world, plan)
  for stop, at in times { world.tour.stops[stop].depart = at }
  horizon = times[times.size - 1] + world.tour.stops[times.size].drive
  brute_force.best_plan(world, horizon) is not none
}

type Holds = not_any | all_of_them | some_of_them | recounted

// Rests can often be recounted in several ways, so the comparison stops at the first such hold.
fn check_holds(seed: Int, world: World, chosen: Plan, found: Plan) -> Holds {
  expect (seed, model.is_legal(world, found)) == (seed, true)
  for stop, rest in found[..found.size - 1] {
    if rest.length > chosen[stop].length {
      expect (seed, model.is_overnight(world, rest)) == (seed, true)
    }
  }

  times = model_departures(world, found)
  if model_hold_all(world, chosen) is some(all_held) {
    if model.is_legal(world, all_held) {
      expect (seed, found) == (seed, all_held)
      return if found == chosen { :not_any } else { :all_of_them }
    }

    if can_be_recounted(world, all_held) {
      expect (seed, times) == (seed, model_departures(world, all_held))
      return :recounted
    }
  }

  var expected = copy chosen
  for stop in 0..times.size {
    next = model_hold(world, expected, stop) else continue
    if model.is_legal(world, next) {
      expected = next
    } else if can_be_recounted(world, next) {
      expect (seed, times[..=stop]) == (seed, model_departures(world, next)[..=stop])
      return :recounted
    }
  }

  expect (seed, found) == (seed, expected)
  if found == chosen { :not_any } else { :some_of_them }
}

test "a random tour is held at every overnight stop, or else at each one where that's legal" {
  set_time_limit(120s)
  (unit, count) = each((1, 1500), (60, 1200), (180, 1200))
  var seen = List<Holds>()
  for seed in 0..count {
    world = worlds.with_quiet_hours(seed, unit)
    tour = world.tour
    found = timetable_if_any(tour).map(each => plan_of(each, tour))
    unheld = timetable_if_any(Tour { ..tour, quiet_hours: none }).map(each => plan_of(each, tour))
    expect (seed, found is none) == (seed, unheld is none)
    if unheld is some(chosen) and found is some(plan) {
      seen.push(check_holds(seed, world, chosen, plan))
    }
  }

  expect seen.count(holds => holds is :all_of_them) > 20 and Holds.all.all(holds => seen.has(holds))
}
