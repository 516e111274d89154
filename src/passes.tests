import ./model
import ./samples { plenty }
import ./worlds

// The passes that `choose` runs have room for all of a small tour's choices, so these are narrower.
test "a pass that's too narrow or too coarse to find the plan doesn't say that there's none" {
  set_time_limit(120s)
  has_allowances = each(false, true)
  var missed = 0
  for (unit, count) in [(1, 1500), (1260, 100)] {
    for seed in 0..count {
      world = worlds.world(seed, unit, worlds.variety_for(seed, has_allowances))
      tour = world.tour
      var effort = Budget { left: 100 * plenty }
      fine = Settings { mode: :strict, width: 64, bands: 8 }
      :plan(known) = search.run(tour, fine, edit effort).ending else continue
      expect (seed, model.is_legal(world, known)) == (seed, true)
      for settings in narrow_settings() {
        var budget = Budget { left: plenty }
        pass = search.run(tour, settings, edit budget)
        if pass.ending is :plan(_) { continue }
        missed += 1
        expect (seed, settings, conclusion(tour, settings, pass) is none) == (seed, settings, true)
      }
    }
  }

  expect missed > 100
}

fn narrow_settings() -> List<Settings> {
  var all = List<Settings>()
  for mode in moves.Mode.all {
    for width in [1, 3, 64] {
      for bands in 0..3 { all.push(Settings { mode, width, bands }) }
    }
  }

  all.push(Settings { mode: :strict, width: 64, spends_allowances: false })
  all + [Settings { mode: :lenient, width: 64, ignores_weeks: true }]
}
