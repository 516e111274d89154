import ./brute_force
import ./model
import ./worlds
import ./debts { Debt }
import ./history { History }
import ./moves { Settings }
import ./outcomes { owed_after, timetable_of }
import ./planted { Planted, planted }
import ./rules { Allowance, RestRule, Rules, Shortening }
import ./samples { european, leg, plenty, tour_of, utc, with_allowances, with_night }
import ./search { DeadEnd }
import ./timetable { Plan, plan_of }
import ./tour { Stop }

// A day's duty that can't be moved. The driver owes `minutes`, which are due some time after it.
fn one_day(duty: Int, rules: Rules, owes: (rules.Length, Int)? = none) -> Tour {
  start = utc("2027-03-01 06:00")
  var history = History { from: start }
  if owes is some((minutes, after)) {
    history.debts.push(Debt { source: :listed(0), minutes, due: start + duty + after })
  }

  tour_of([Stop { ..leg(200), work_on_arrival: duty - 200 }], start, history, rules)
}

test "a tour can't end with a debt that only fits in the minutes of the next daily rest" {
  rules = Rules { ..european(), daily_rest: RestRule { minimum: 660, finish_within: 1440 } }
  expect owed_after(one_day(780, rules, (120, 780))) == [120]
  expect plan(one_day(780, rules, (120, 779)), plenty) is :impossible(_)

  // After a short day, there's time to repay first, work for a minute, and then begin the night.
  expect owed_after(one_day(209, rules, (30, 570))) == [30]
  expect plan(one_day(210, rules, (30, 570)), plenty) is :impossible(_)
}

test "a weekly rest that's due on arrival is shortened, if a debt can't wait for a whole one" {
  var rules = european()
  rules.weekly_rest.start_within = 700
  expect owed_after(one_day(600, rules, (1260, 2700 + 1260))) == [1260]
  expect owed_after(one_day(600, rules, (1260, 2600 + 1260))) == [100]
  expect plan(one_day(600, rules, (1260, 1439 + 1260)), plenty) is :impossible(_)
}

test "the rest on arrival can't be shortened if no later one could repay it in time" {
  (deadline, is_possible) = each((1 + 540 + 120, true), (540 + 120, false))
  var rules = european()
  rules.daily_rest.shorten = Shortening { to: 540, repay_by: :minutes_after(deadline) }
  expect (plan(one_day(900, rules), plenty) is :found(_)) == is_possible
}

test "running out of effort isn't reported as there being no plan" {
  expect plan(with_night(each(539, 660)), 100) is :gave_up(:effort)
}

test "a tour with no fixed times can be shown to have no plan" {
  stops: List<Stop> = [leg(100), leg(270, :only_break), leg(270, :only_break), leg(1)]
  expect plan(tour_of(stops), plenty) is :impossible(DeadEnd { stop: 3, .. })
}

test "a leg that's too long is found out, with a year to spare" {
  last = Stop { ..leg(271), arrive_by: utc("2028-03-01 00:00") }
  expect plan(tour_of(List.filled(20, leg(100)) + [last]), plenty)
    is :impossible(DeadEnd { stop: 20, .. })
}

test "a long tour waits for the two-week total to fall" {
  timetable = timetable_of(tour_of(List.filled(60, leg(135))))
  expect timetable.rows.filter(row => row.activity is :drive).sum(row => row.end - row.start)
    == 8100
  expect timetable.end > european().weeks.end(european().weeks.containing(utc("2027-03-09 00:00")))
}

fn agrees_with_brute_force(seed: Int, unit: Int, variety: worlds.Variety = :plain) -> Bool {
  agrees_in(worlds.world(seed, unit, variety), seed)
}

// Returns whether a plan was found. With a unit of one minute and a latest arrival, brute force
// tries every plan there is.
fn agrees_in(world: worlds.World, seed: Int) -> Bool {
  tour = world.tour
  unit = world.unit
  deadline = tour.stops[tour.last_stop()].arrive_by
  best = brute_force.best_plan(world, deadline else tour.start() + 18 * unit)
  outcome = plan(tour, plenty)
  if best is some(known) {
    expect (seed, model.is_legal(world, known.plan)) == (seed, true)
  }

  if best is not none { expect (seed, outcome is :found(_)) == (seed, true) }
  if outcome is :found(found) {
    expect (seed, model.is_legal(world, plan_of(found, tour))) == (seed, true)
  }

  if unit == 1 and deadline is not none {
    expect (seed, outcome is :impossible(_)) == (seed, best is none)
    expect (seed, rank_of_exact_pass(world))
      == (seed, best.map(known => (known.cut, known.used, known.end)))
  }

  outcome is :found(_)
}

// A pass that leaves nothing out finds the very best plan, unless a position was wrongly covered.
fn rank_of_exact_pass(world: worlds.World) -> (Int, Int, Int)? {
  var budget = Budget { left: 100 * plenty }
  settings = Settings { mode: :strict, width: 1_000_000, bands: 100 }
  :plan(rests) = search.run(world.tour, settings, edit budget).ending else return none
  rank_of(world, rests)
}

fn rank_of(world: worlds.World, rests: Plan) -> (Int, Int, Int) {
  cut = rests.sum(rest => brute_force.cut_by(world.tour, rest.roles))
  (cut, model.allowances_used(world, rests), timetable.follow(world.tour, rests).end)
}

test "agrees with brute force on small tours" {
  set_time_limit(300s)
  (unit, count) = each((1, 200), (1260, 50), (3360, 50))
  found = List.filled_by(count, seed => agrees_with_brute_force(seed, unit))
  expect count / 5 < found.count(is_found => is_found) < count * 4 / 5
}

test "agrees with brute force on small tours, while the clocks change" {
  set_time_limit(300s)
  (unit, count) = each((1, 150), (1260, 30), (3360, 30))
  found = List.filled_by(count, seed => agrees_with_brute_force(seed, unit, :varied))
  expect count / 5 < found.count(is_found => is_found) < count * 4 / 5
}

test "agrees with brute force on small tours with allowances" {
  set_time_limit(600s)
  (unit, count) = each((1, 200), (1260, 30), (3360, 30))
  found = List.filled_by(count, seed => agrees_with_brute_force(seed, unit, :with_allowances))
  expect count / 10 < found.count(is_found => is_found) < count * 4 / 5
}

test "agrees with brute force where there are barely enough allowances" {
  set_time_limit(300s)
  var spending = 0, ruled_out = 0
  for seed in 0..2500 {
    world = worlds.short_of_allowances(seed)
    if not agrees_in(world, seed) {
      ruled_out += 1
      continue
    }

    // With nothing to shorten, the plan that's printed is the very best.
    rank = rank_of(world, plan_of(timetable_of(world.tour), world.tour))
    expect (seed, rank_of_exact_pass(world)) == (seed, some(rank))
    if rank.1 > 1 { spending += 1 }
  }

  expect spending > 100 and ruled_out > 100
}

// Sunday's driving runs into the new week, both of whose extended days are needed later.
test "a night is taken early, so that a long day is charged to the week that's ending" {
  sunday = utc("2027-03-07 00:00")
  long_day: List<Stop> = [leg(270, :only_break), leg(270, :only_break), leg(30, :daily)]
  stops: List<Stop> = [
    leg(100, :daily),
    leg(30, :daily, sunday + 730),
    leg(240, :only_break),
    leg(270, :only_break, sunday + 1360),
    leg(60, :daily),
  ]
  tour = tour_of(
    stops + long_day + long_day,
    sunday - 60,
    History { from: sunday - 60 },
    with_allowances(),
  )
  rests = plan_of(timetable_of(tour), tour)
  expect rests[1].roles.daily == :full and rests[2].roles.daily == :nothing
}

test "a weekly rest that's too short to be a daily one still renews the reduced rests" {
  start = utc("2027-03-01 06:00")
  var rules = with_allowances()
  rules.daily_rest = RestRule {
    minimum: 660,
    finish_within: 1440,
    reduce: Allowance { to: 540, times: 1 },
  }

  rules.weekly_rest = RestRule { minimum: 60, start_within: 8640 }
  stops: List<Stop> = [
    Stop { ..leg(60, :daily), work_on_arrival: 840 },
    Stop { ..leg(60, :weekly, start + 1440 + 890), work_on_arrival: 770 },
    leg(10),
  ]
  tour = tour_of(stops, start, rules: rules)
  expect plan_of(timetable_of(tour), tour).map(rest => rest.roles.daily)
    == [:nothing, :reduced, :nothing, :reduced]
}

// The same tour, with a bed at each stop for breaks.
fn with_beds(tour: Tour) -> Tour {
  var stops = copy tour.stops
  for edit stop in stops {
    if stop.allows is :only_break { stop.allows = :daily }
  }

  Tour { ..tour, stops }
}

// Returns the plan for the tour with beds, if it repays a debt at one of the stops for breaks.
fn plan_that_needs_a_bed(tour: Tour) -> Plan? {
  :found(found) = plan(with_beds(tour), plenty) else return none
  rests = plan_of(found, tour)
  for at, rest in rests {
    if tour.stops[at].allows is :only_break and not rest.repays.is_empty() { return rests }
  }

  none
}

test "agrees with brute force where a debt could be repaid, but for the lack of a bed" {
  set_time_limit(300s)
  var found = 0, ruled_out = 0
  for seed in 0..6000 {
    world = worlds.short_of_beds(seed)
    tempting = plan_that_needs_a_bed(world.tour) else continue
    is_accepted = (timetable.follow(world.tour, tempting).rows.size > 0) catch _ { false }
    expect (seed, is_accepted, model.is_legal(world, tempting)) == (seed, false, false)
    if agrees_in(world, seed) { found += 1 } else { ruled_out += 1 }
  }

  expect found > 50 and ruled_out > 50
}

test "a first part is still tried if it's longer than the whole rest" {
  set_time_limit(120s)
  expect agrees_with_brute_force(1592, 1)
}

test "three weeks of fixed departures, with many short nights, are planned in the first passes" {
  start = utc("2027-03-01 06:00")
  nights = [660, 600, 760, 570, 800, 1800, 700, 560, 900, 660, 4400, 620, 700, 590, 1000, 2700]
  var stops = List<Stop>(), now = start
  for night in nights {
    now += 4 * 110 + 45 + 200 + night
    stops.extend([leg(110, :daily), leg(110, :only_break), leg(110)])
    stops.push(Stop { ..leg(110, depart: now), work_on_arrival: 200 })
  }

  expect plan(tour_of(stops + [leg(60)], start), 50_000_000) is :found(_)
}

// A pass of this width tries ten sets. The first rest has time for any one of 12 debts, or for any
// two of 5, and all that it tries fit in the width.
test "a pass that tries only some sets of debts says so" {
  start = utc("2027-03-01 06:00")
  (count, spare) = each((12, 10), (5, 20))
  debts = List.filled_by(count, index => {
    Debt { source: :listed(index), minutes: 10, due: utc("2027-05-01 00:00") + index }
  })

  var budget = Budget { left: plenty }
  tour = tour_of([leg(60)], start + 540 + spare, History { from: start, debts })
  expect search.run(tour, Settings { mode: :lenient, width: 16 }, edit budget).omitted.positions
}

test "a pass that stops waiting for later weeks says so" {
  var budget = Budget { left: plenty }
  settings = Settings { mode: :strict, width: 64 }
  fixed = tour_of([leg(60)], utc("2027-03-01 06:00"))
  expect not search.run(fixed, settings, edit budget).omitted.weeks
  expect search.run(tour_of([leg(60)]), settings, edit budget).omitted.weeks
}

test "a long tour whose plan fits to the minute is never said to have none" {
  set_time_limit(300s)
  var found = 0, repaying = 0, legs = 0
  for seed in 0..200 {
    Planted { tour, timetable: known } = planted(seed, 30)
    outcome = plan(tour, 5_000_000)
    expect (seed, outcome is :impossible(_)) == (seed, false)
    if outcome is :found(_) { found += 1 }
    legs += tour.last_stop()
    if not known.driver.ledger.repaid.is_empty() { repaying += 1 }
  }

  // With so little effort the search may give up, but seldom.
  expect found >= 180
  expect repaying >= 100 and legs >= 200 * 25
}
