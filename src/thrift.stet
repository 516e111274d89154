// The search stops at the first plan that a pass finds, and a narrow pass may have dropped one that
// shortens no rest and spends no allowance. So a plan that does either is sought again, under
// stricter rules.
import ./moves { Budget }
import ./passes { Outcome }
import ./rules { Allowance }
import ./timetable { Timetable, count_extended_days, plan_of }
import ./tour { Tour }

// Each search has the whole `effort`, so it finds whatever it would if those were the tour's rules.
pub fn least_costly(tour: Tour, take chosen: Timetable, effort: Int) -> Timetable {
  claim if (old chosen).is_legal(tour) { result.is_legal(tour) }

  var best = chosen
  if shortens_any(tour, best) {
    match search_again(without_shortening(tour), effort) {
      :found(found) => best = as_timetable_of(tour, found) else best
      :impossible(_) => return best
      :gave_up(_) => {}
    }
  }

  if tour.rules.has_allowances() and (shortens_any(tour, best) or spends_any(tour, best)) {
    :found(found) =
      search_again(without_allowances(without_shortening(tour)), effort) else return best
    best = as_timetable_of(tour, found) else best
  }

  best
}

fn shortens_any(tour: Tour, found: Timetable) -> Bool {
  plan_of(found, tour).any(rest => rest.roles.shortens_any())
}

fn spends_any(tour: Tour, found: Timetable) -> Bool {
  plan = plan_of(found, tour)
  plan.any(rest => rest.roles.daily is :reduced) or count_extended_days(tour, plan) > 0
}

fn without_shortening(take tour: Tour) -> Tour {
  tour.rules.daily_rest.shorten = none
  tour.rules.weekly_rest.shorten = none
  tour
}

// A day that the history has extended may still run on to `extend.to`.
fn without_allowances(take tour: Tour) -> Tour {
  tour.rules.driving.extend = tour.rules.driving.extend.map(each => Allowance { ..each, times: 0 })
  tour.rules.daily_rest.reduce = none
  tour
}

fn search_again(stricter: Tour, effort: Int) -> Outcome {
  var budget = Budget { left: effort }
  passes.choose(stricter, edit budget)
}

// Returns none if the first rest has to be shortened or reduced to be in time. The stricter rules
// take that rest to be overdue, and so excuse a late one.
fn as_timetable_of(tour: Tour, found: Timetable) -> Timetable? {
  claim if result is some(checked) { checked.is_legal(tour) }

  timetable.follow(tour, plan_of(found, tour)) catch _ { none }
}
