// What the planner makes of a tour, for several modules' tests.
import ./planner
import ./samples { plenty }
import ./timetable { Timetable }
import ./tour { Tour }

pub fn timetable_if_any(tour: Tour) -> Timetable? {
  :found(found) = planner.plan(tour, plenty) else return none
  found
}

pub fn timetable_of(tour: Tour) -> Timetable {
  timetable_if_any(tour) else panic("no plan was found")
}
