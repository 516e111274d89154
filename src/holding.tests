import ./history { History }
import ./model
import ./planner
import ./quiet { QuietHours }
import ./rules { Rules }
import ./samples { european, leg, paris, tour_of, utc }
import ./tour { Stop }
import ./worlds { World }

fn timetable_of(tour: Tour) -> Timetable? {
  :found(found) = planner.plan(tour, 100_000_000) else return none
  found
}

fn in_paris(text: Str) -> Instant {
  paris().instant(clock.parse_reading("2027-{text}") else panic("not a time"))
}

// A leg of four hours is a day's driving, and no rest can be cut.
fn short_days() -> Rules {
  var rules = european()
  rules.driving.daily = 270
  rules.daily_rest.shorten = none
  rules.weekly_rest.shorten = none
  rules
}

// With the default start and a first leg of four hours, the first night is over at 03:00.
fn quiet_tour(
  take stops: List<Stop>,
  rules: Rules = short_days(),
  start: Str = "03-01 12:00",
) -> Tour {
  from = in_paris(start)
  Tour {
    ..tour_of(stops, from, History { from }, rules),
    quiet_hours: QuietHours { from: 22 * 60, until: 7 * 60 },
  }
}

// Returns the time of day at which the coach leaves each stop after the first.
fn leaves(tour: Tour) -> List<Text> {
  rows = (timetable_of(tour) else panic("no plan was found")).rows
  List.filled_by(tour.stops.size - 2, index => {
    drive = rows.first_where(row => row.stop == index + 2) else panic("each leg is driven")
    "{paris().show(drive.start)[15..20]}"
  })
}

test "a hold never makes the coach miss a latest arrival" {
  (latest, expected) = each(("03-02 11:00", "07:00"), ("03-02 10:59", "03:00"))
  expect leaves(quiet_tour([leg(240), Stop { ..leg(240), arrive_by: in_paris(latest) }]))
    == [expected]
}

test "a hold may use up the stay before a fixed departure, but never misses it" {
  (allows, depart, unheld, expected) = each(
    (rules.Level.only_break, "11:00", "06:15", "07:00"),
    (rules.Level.only_break, "10:59", "06:14", "06:14"),
    (rules.Level.no_rest, "10:59", "06:59", "06:59"),
  )
  tour = quiet_tour([leg(240), leg(240, allows, in_paris("03-02 {depart}")), leg(10)])
  expect leaves(Tour { ..tour, quiet_hours: none }) == [unheld, depart]
  expect leaves(tour) == [expected, depart]
}

test "a hold never cuts a night that the driver needs, and later stops are still held" {
  (depart, expected) = each(("22:00", "07:00"), ("21:59", "03:00"))
  late = Stop { ..leg(240), work_on_arrival: 540 }
  tour =
    quiet_tour([leg(240), leg(240, depart: in_paris("03-02 {depart}")), late, leg(240), leg(240)])
  night = Tour { ..tour, quiet_hours: QuietHours { from: 21 * 60, until: 7 * 60 } }
  expect leaves(night) == [expected, depart, "07:00", "07:00"]
}

test "a hold never makes the weekly rest late, and earlier stops are still held" {
  (window, expected) = each((47 * 60, "07:00"), (47 * 60 - 1, "22:00"))
  var rules = short_days()
  rules.weekly_rest.start_within = window
  expect leaves(quiet_tour([leg(240), leg(240), leg(240)], rules)) == ["07:00", expected]
}

test "a hold never moves too much driving into the next week" {
  (weekly, first, second) = each((480, "07:00", "07:00"), (479, "23:00", "14:00"))
  var rules = short_days()
  rules.driving.weekly = weekly
  expect leaves(quiet_tour([leg(240), leg(240), leg(240)], rules, "03-07 08:00")) == [first, second]
}

test "quiet hours that end in the hour that's shown twice end both times" {
  (start, expected) =
    each(("10-30 11:15", "00:30"), ("10-30 11:45", "00:45"), ("10-30 12:00", "01:30"))
  var tour = quiet_tour([leg(240), leg(240)], start: start)
  tour.quiet_hours = QuietHours { from: 0, until: 150 }
  expect timetable_of(tour)?.end == utc("2027-10-31 {expected}") + 240
}

// Holds one stop in the ticket's words. Returns none if the plan no longer fits the itinerary.
fn model_hold(world: World, take plan: Plan, stop: Size) -> Plan? {
  stops = world.tour.stops
  if stops[stop].depart is not none or not model.is_overnight(world, plan[stop]) { return plan }
  planned = (try model.travel(world, plan)).departure(stop)
  var wait = 0
  while model.is_quiet(world, stop, planned + wait) { wait += 1 }
  plan[stop].length += wait
  if stops[stop..].find_where(later => later.depart is not none) is some(ahead) {
    if stops[stop + ahead].allows != :no_rest { plan[stop + ahead].length -= wait }
  }

  _ = try model.travel(world, plan)
  plan
}

fn model_hold_all(world: World, take plan: Plan) -> Plan? {
  for stop in 0..plan.size - 1 { plan = try model_hold(world, plan, stop) }
  plan
}

test "a random tour is held as the ticket says, or else at each stop where that's legal" {
  set_time_limit(120s)
  (unit, count) = each((1, 1500), (60, 1200), (180, 1200))
  var wholly = 0, partly = 0
  for seed in 0..count {
    world = worlds.with_quiet_hours(seed, unit)
    tour = world.tour
    found = timetable_of(tour).map(each => plan_of(each, tour))
    unheld = timetable_of(Tour { ..tour, quiet_hours: none }).map(each => plan_of(each, tour))
    expect (seed, found is none) == (seed, unheld is none)
    chosen = unheld else continue
    if model_hold_all(world, chosen) is some(all_held) and model.is_legal(world, all_held) {
      expect (seed, found) == (seed, all_held)
      if all_held != chosen { wholly += 1 }
      continue
    }

    var expected = copy chosen
    for stop in 0..tour.last_stop() {
      if model_hold(world, expected, stop) is some(next) and model.is_legal(world, next) {
        expected = next
      }
    }

    expect (seed, found) == (seed, expected)
    if expected != chosen { partly += 1 }
  }

  expect wholly > 20 and partly > 0
}
