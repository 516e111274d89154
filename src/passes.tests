import ./model
import ./planner
import ./samples { leg, plenty, tour_of, utc, with_night }
import ./tour { Stop }
import ./worlds

test "running out of effort isn't reported as there being no plan" {
  expect planner.plan(with_night(each(539, 660)), 100) is :gave_up(:effort)
}

test "a tour with no fixed times can be shown to have no plan" {
  stops: List<Stop> = [leg(100), leg(270, :only_break), leg(270, :only_break), leg(1)]
  expect planner.plan(tour_of(stops), plenty) is :impossible(DeadEnd { stop: 3, .. })
}

test "a leg that's too long is found out, with a year to spare" {
  last = Stop { ..leg(271), arrive_by: utc("2028-03-01 00:00") }
  expect planner.plan(tour_of(List.filled(20, leg(100)) + [last]), plenty)
    is :impossible(DeadEnd { stop: 20, .. })
}

test "three weeks of fixed departures, with many short nights, are planned in the first passes" {
  start = utc("2027-03-01 06:00")
  nights = [660, 600, 760, 570, 800, 1800, 700, 560, 900, 660, 4400, 620, 700, 590, 1000, 2700]
  var stops = List<Stop>(), now = start
  for night in nights {
    now += 4 * 110 + 45 + 200 + night
    stops.extend([leg(110, :daily), leg(110, :only_break), leg(110)])
    stops.push(Stop { ..leg(110, depart: now), work_on_arrival: 200 })
  }

  expect planner.plan(tour_of(stops + [leg(60)], start), 50_000_000) is :found(_)
}

// The passes that `choose` runs have room for all of a small tour's choices, so these are narrower.
test "a pass that's too narrow or too coarse to find the plan doesn't say that there's none" {
  set_time_limit(120s)
  has_allowances = each(false, true)
  var missed = 0
  for (unit, count) in [(1, 1500), (1260, 100)] {
    for seed in 0..count {
      world = worlds.world(seed, unit, worlds.variety_for(seed, has_allowances))
      tour = world.tour
      var effort = Budget { left: 100 * plenty }
      fine = Settings { mode: :strict, width: 64, bands: 8 }
      :plan(known) = search.run(tour, fine, edit effort).ending else continue
      expect (seed, model.is_legal(world, known)) == (seed, true)
      for settings in narrow_settings() {
        var budget = Budget { left: plenty }
        pass = search.run(tour, settings, edit budget)
        if pass.ending is :plan(_) { continue }
        missed += 1
        expect (seed, settings, conclusion(tour, settings, pass) is none) == (seed, settings, true)
      }
    }
  }

  expect missed > 100
}

fn narrow_settings() -> List<Settings> {
  var all = List<Settings>()
  for mode in moves.Mode.all {
    for width in [1, 3, 64] {
      for bands in 0..3 { all.push(Settings { mode, width, bands }) }
    }
  }

  all.push(Settings { mode: :strict, width: 64, spends_allowances: false })
  all + [Settings { mode: :lenient, width: 64, ignores_weeks: true }]
}
