import ./planner
import ./samples { leg, plenty, tour_of, utc }
import ./tour { Stop }
import ./worlds

test "a later fixed time is named, if it's why there was no time for a night's rest" {
  start = utc("2027-03-01 06:00")
  stops: List<Stop> = [leg(270, :daily), leg(100, :only_break), leg(171, :only_break), leg(10)]
  expect planner.plan(tour_of(stops, start), plenty) is :found(_)

  hurried = stops[..3] + [Stop { ..leg(10), arrive_by: start + 1000 }]
  expect planner.plan(tour_of(hurried, start), plenty)
      is :impossible(DeadEnd { stop: 2, obstacles })
    and obstacles.has(:rule(:daily_driving))
    and obstacles.has(:arrival(4))
}

// Keeps only the fixed times that are behind the dead end, or that it names.
fn with_named_times(tour: Tour, dead_end: DeadEnd) -> Tour {
  var stops = copy tour.stops
  for at in dead_end.stop..stops.size {
    if not dead_end.obstacles.has(:departure(at)) { stops[at].depart = none }
    if at > dead_end.stop and not dead_end.obstacles.has(:arrival(at)) {
      stops[at].arrive_by = none
    }
  }

  Tour { ..tour, stops }
}

test "a dead end is still one without the fixed times that it doesn't name" {
  set_time_limit(120s)
  has_allowances = each(false, true)
  var unnamed = 0
  for (unit, count) in [(1, 3000), (1260, 200)] {
    for seed in 0..count {
      tour = worlds.world(seed, unit, worlds.variety_for(seed, has_allowances)).tour
      :impossible(dead_end) = planner.plan(tour, plenty) else continue
      freer = with_named_times(tour, dead_end)
      if freer == tour { continue }
      unnamed += 1
      var budget = Budget { left: plenty }
      pass = search.run(freer, Settings { mode: :strict, width: 64, bands: 2 }, edit budget)
      is_stuck = pass.ending is :dead_end(other) and other.stop <= dead_end.stop
      expect (seed, is_stuck) == (seed, true)
    }
  }

  // Naming every fixed time would pass too, and tell the planner nothing.
  expect unnamed > 500
}
