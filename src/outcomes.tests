// What the planner makes of a tour, for several modules' tests.
import ./planner
import ./samples { plenty }
import ./timetable { Plan, Timetable, plan_of }
import ./tour { Tour }
import ./worlds { World }

pub fn timetable_if_any(tour: Tour) -> Timetable? {
  :found(found) = planner.plan(tour, plenty) else return none
  found
}

pub fn timetable_of(tour: Tour) -> Timetable {
  timetable_if_any(tour) else panic("no plan was found")
}

// Returns the plans of small tours under odd rules, and of longer ones with few fixed times.
pub fn planned_worlds() -> List<(Int, World, Plan)> {
  var planned = List<(Int, World, Plan)>()
  for seed in 0..4500 {
    for world in [
      worlds.world(seed, 1, worlds.Variety.all[seed % 3]),
      worlds.with_few_fixed_times(seed),
    ] {
      found = timetable_if_any(world.tour) else continue
      planned.push((seed, world, plan_of(found, world.tour)))
    }
  }

  planned
}

pub fn owed_after(tour: Tour) -> List<Int> {
  timetable_of(tour).driver.ledger.owed.map(debt => Int(debt.minutes))
}
