// Holds the coach at overnight stops until the quiet hours are over. The rules and the fixed times
// come first, so a hold is only made if the timetable still passes the check.
import ./clock { Instant }
import ./moves { Budget }
import ./passes
import ./quiet_departures
import ./timetable { Fault, Plan, Timetable, plan_of }
import ./tour { Tour }

pub fn until_morning(tour: Tour, take chosen: Timetable, edit budget: Budget) -> Timetable {
  claim if (old chosen).is_legal(tour) { result.is_legal(tour) }
  claim if tour.quiet_hours is none { identical(result, old chosen) }

  if quiet_departures.find(tour, chosen.rows).is_empty() { return chosen }

  // Holds can be legal together though one isn't alone, as when each moves driving to a later week.
  all_held = held(tour, plan_of(chosen, tour), _ => true)
  var best = legal_timetable(tour, all_held, edit budget) else chosen

  var plan = plan_of(best, tour)
  for stop in 0..tour.last_stop() {
    if not can_hold(tour, plan, stop) { continue }
    proposed = held(tour, copy plan, at => at == stop)
    if proposed == plan { continue }
    best = legal_timetable(tour, proposed, edit budget) else continue
    plan = plan_of(best, tour)
  }

  best
}

fn can_hold(tour: Tour, plan: Plan, at: Size) -> Bool {
  tour.stops[at].depart is none and tour.rules.is_overnight(plan[at].roles)
}

// The result may be illegal. A stay that's too short for the delay gets a length below zero.
fn held(tour: Tour, take plan: Plan, is_wanted: fn(Size) -> Bool) -> Plan {
  var delay = 0
  for at, planned in departures(tour, plan) {
    if tour.stops[at].depart is not none {
      if tour.stops[at].allows is not :no_rest { plan[at].length -= delay }
      delay = 0
    } else if is_wanted(at) and can_hold(tour, plan, at) {
      // The clocks may change during the wait, so they're read every minute.
      while tour.is_quiet(at, planned + delay) {
        plan[at].length += 1
        delay += 1
      }
    }
  }

  plan
}

// Returns when the plan leaves each stop but the last.
fn departures(tour: Tour, plan: Plan) -> List<Instant> {
  var found = List<Instant>(), now = tour.opening.driver.now
  for at, stop in tour.stops[..tour.last_stop()] {
    ready = now + stop.drive + stop.work_on_arrival + plan[at].length + stop.work_before_leaving
    now = stop.depart else ready
    found.push(now)
  }

  found
}

// Returns a timetable with the plan's departures. If its rests can no longer count as they did, the
// search chooses again what they count as and repay.
fn legal_timetable(tour: Tour, plan: Plan, edit budget: Budget) -> Timetable? {
  timetable.follow(tour, plan) catch fault {
    if is_due_to_times_alone(fault) { return none }
    var fixed = copy tour
    for at, departure in departures(tour, plan) { fixed.stops[at].depart = departure }
    :found(recounted) = passes.choose(fixed, edit budget) else return none
    timetable.follow(tour, plan_of(recounted, fixed)) catch e {
      panic("a plan needed its departures to be fixed: {e}")
    }
  }
}

// No other way of counting the rests could mend these.
fn is_due_to_times_alone(fault: Fault) -> Bool {
  :breach(breach) = fault else return true
  breach.rule is :continuous_driving | :weekly_driving | :two_week_driving
}
