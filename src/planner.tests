// Compares the whole planner with brute force, and tries it on tours that are known to have a plan.
import ./brute_force
import ./model
import ./moves { Settings }
import ./outcomes { timetable_of }
import ./planted { Planted, planted }
import ./samples { plenty }
import ./search
import ./timetable { Plan, plan_of }
import ./worlds

fn agrees_with_brute_force(seed: Int, unit: Int, variety: worlds.Variety = :plain) -> Bool {
  agrees_in(worlds.world(seed, unit, variety), seed)
}

// Returns whether a plan was found. With a unit of one minute and a latest arrival, brute force
// tries every plan there is.
fn agrees_in(world: worlds.World, seed: Int) -> Bool {
  tour = world.tour
  unit = world.unit
  deadline = tour.stops[tour.last_stop()].arrive_by
  best = brute_force.best_plan(world, deadline else tour.start() + 18 * unit)
  outcome = plan(tour, plenty)
  if best is some(known) {
    expect (seed, model.is_legal(world, known.plan)) == (seed, true)
  }

  if best is not none { expect (seed, outcome is :found(_)) == (seed, true) }
  if outcome is :found(found) {
    expect (seed, model.is_legal(world, plan_of(found, tour))) == (seed, true)
  }

  if unit == 1 and deadline is not none {
    expect (seed, outcome is :impossible(_)) == (seed, best is none)
    expect (seed, rank_of_exact_pass(world))
      == (seed, best.map(known => (known.shortened, known.used, known.end)))
  }

  outcome is :found(_)
}

// A pass that leaves nothing out finds the very best plan, unless a position was wrongly covered.
fn rank_of_exact_pass(world: worlds.World) -> (Int, Int, Int)? {
  var budget = Budget { left: 100 * plenty }
  settings = Settings { mode: :strict, width: 1_000_000, bands: 100 }
  :plan(rests) = search.run(world.tour, settings, edit budget).ending else return none
  rank_of(world, rests)
}

fn rank_of(world: worlds.World, rests: Plan) -> (Int, Int, Int) {
  shortened = rests.sum(rest => brute_force.shortened_by(world.tour, rest.roles))
  (shortened, model.allowances_used(world, rests), timetable.follow(world.tour, rests).end)
}

test "agrees with brute force on small tours" {
  set_time_limit(300s)
  (unit, count) = each((1, 200), (1260, 50), (3360, 50))
  found = List.filled_by(count, seed => agrees_with_brute_force(seed, unit))
  expect count / 5 < found.count(is_found => is_found) < count * 4 / 5
}

test "agrees with brute force on small tours, while the clocks change" {
  set_time_limit(300s)
  (unit, count) = each((1, 150), (1260, 30), (3360, 30))
  found = List.filled_by(count, seed => agrees_with_brute_force(seed, unit, :varied))
  expect count / 5 < found.count(is_found => is_found) < count * 4 / 5
}

test "agrees with brute force on small tours with allowances" {
  set_time_limit(600s)
  (unit, count) = each((1, 200), (1260, 30), (3360, 30))
  found = List.filled_by(count, seed => agrees_with_brute_force(seed, unit, :with_allowances))
  expect count / 10 < found.count(is_found => is_found) < count * 4 / 5
}

test "agrees with brute force where there are barely enough allowances" {
  set_time_limit(300s)
  var spending = 0, ruled_out = 0
  for seed in 0..2500 {
    world = worlds.short_of_allowances(seed)
    if not agrees_in(world, seed) {
      ruled_out += 1
      continue
    }

    // With nothing to shorten, the plan that's printed is the very best.
    rank = rank_of(world, plan_of(timetable_of(world.tour), world.tour))
    expect (seed, rank_of_exact_pass(world)) == (seed, some(rank))
    if rank.1 > 1 { spending += 1 }
  }

  expect spending > 100 and ruled_out > 100
}

// The same tour, with a bed at each stop for breaks.
fn with_beds(tour: Tour) -> Tour {
  var stops = copy tour.stops
  for edit stop in stops {
    if stop.allows is :only_break { stop.allows = :daily }
  }

  Tour { ..tour, stops }
}

// Returns the plan for the tour with beds, if it repays a debt at one of the stops for breaks.
fn plan_that_needs_a_bed(tour: Tour) -> Plan? {
  :found(found) = plan(with_beds(tour), plenty) else return none
  rests = plan_of(found, tour)
  for at, rest in rests {
    if tour.stops[at].allows is :only_break and not rest.repays.is_empty() { return rests }
  }

  none
}

test "agrees with brute force where a debt could be repaid, but for the lack of a bed" {
  set_time_limit(300s)
  var found = 0, ruled_out = 0
  for seed in 0..6000 {
    world = worlds.short_of_beds(seed)
    tempting = plan_that_needs_a_bed(world.tour) else continue
    is_accepted = (timetable.follow(world.tour, tempting).rows.size > 0) catch _ { false }
    expect (seed, is_accepted, model.is_legal(world, tempting)) == (seed, false, false)
    if agrees_in(world, seed) { found += 1 } else { ruled_out += 1 }
  }

  expect found > 50 and ruled_out > 50
}

test "a first part is still tried if it's longer than the whole rest" {
  set_time_limit(120s)
  expect agrees_with_brute_force(1592, 1)
}

test "a long tour whose plan fits to the minute is never said to have none" {
  set_time_limit(300s)
  var found = 0, repaying = 0, legs = 0
  for seed in 0..200 {
    Planted { tour, timetable: known } = planted(seed, 30)
    outcome = plan(tour, 5_000_000)
    expect (seed, outcome is :impossible(_)) == (seed, false)
    if outcome is :found(_) { found += 1 }
    legs += tour.last_stop()
    if not known.driver.ledger.repaid.is_empty() { repaying += 1 }
  }

  // With so little effort the search may give up, but seldom.
  expect found >= 180
  expect repaying >= 100 and legs >= 200 * 25
}
