// Makes tours that are too long for brute force, but are known to have a plan. The plan is drawn
// first, and then the itinerary is tightened around it.
import random { Rng }
import ./driver { Driver, Rest }
import ./history { History }
import ./rules { Kind, Level, Role, Rules }
import ./samples { european, leg, tour_of, utc }
import ./timetable { Plan, Timetable }
import ./tour { Stop, Tour }

pub data Planted { tour: Tour, timetable: Timetable }

// The tour begins in the week before the clocks go forward, or the one before they go back.
pub fn planted(seed: Int, most_legs: Int) -> Planted {
  var rng = random.new(seed)
  monday = utc(if seed % 2 == 0 { "2027-03-22 00:00" } else { "2027-10-25 00:00" })
  history = History { from: monday + rng.below(10_080) }
  var stops: List<Stop> = [any_leg(edit rng)], plan: Plan = [Rest {}]
  var driver = timetable.follow(tour_of(stops, history: history), plan + [Rest {}]).driver
  for _ in 0..20 * most_legs {
    if stops.size == most_legs { break }
    rest = any_rest(edit rng, european(), driver)
    next = any_leg(edit rng)
    longer = tour_of(stops + [next], history: history)
    driver = (timetable.follow(longer, plan + [rest, Rest {}]) catch _ { continue }).driver
    stops.push(next)
    plan.push(rest)
  }

  plan.push(Rest {})
  tour = tightened(edit rng, tour_of(stops, history.from, history), plan)
  Planted { tour, timetable: timetable.follow(tour, plan) }
}

fn any_leg(edit rng: Rng) -> Stop {
  Stop { ..leg(rng.between(60, 270)), work_on_arrival: rng.below(3) * rng.below(90) }
}

// The rest has no minute to spare.
fn any_rest(edit rng: Rng, rules: Rules, driver: Driver) -> Rest {
  if rng.below(3) > 0 { return Rest { length: [0, 15, 30, 45][rng.below(4)] } }
  var rest = Rest {}
  rest.roles.daily = any_role(edit rng, rules, driver, :daily)
  if rng.below(6) == 0 {
    rest.roles.weekly = any_role(edit rng, rules, driver, :weekly)
  }

  need = rules.need(rest.roles)
  rest.length = need
  for debt in driver.ledger.by_deadline().first_items(rng.below(3)) {
    rest.length = max(rest.length, rules.repayment_start(need)) + debt.minutes
    rest.repays.push(debt.source)
  }

  rest
}

fn any_role(edit rng: Rng, rules: Rules, driver: Driver, kind: Kind) -> Role {
  rule = rules.rest(kind)
  var roles: List<Role> = [:full]
  if not rule.split.is_empty() { roles.push(:part(driver.cycle(kind).parts_taken)) }
  if rule.shorten is some(shorten) {
    roles.push(:shortened(rng.between(shorten.to, rule.minimum - 1)))
  }

  roles[rng.below(roles.size)]
}

// Each stop allows only the rest that the plan takes there. The end and most departures are fixed.
fn tightened(edit rng: Rng, tour: Tour, plan: Plan) -> Tour {
  var stops = copy tour.stops, now = tour.start()
  for at in 1..stops.size {
    edit stop = stops[at]
    now += stop.drive
    if at == tour.last_stop() {
      stop.arrive_by = now
      break
    }

    now += stop.work_on_arrival + plan[at].length
    stop.allows = level_of(plan[at])
    if rng.below(3) > 0 { stop.depart = now }
  }

  Tour { ..tour, stops }
}

fn level_of(rest: Rest) -> Level {
  if rest.roles.weekly is not :nothing { return :weekly }
  if rest.roles.daily is not :nothing { return :daily }
  if rest.length > 0 { :only_break } else { :no_rest }
}
