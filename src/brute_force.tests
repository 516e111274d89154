// Finds the best plan by trying every length, role and repayment at every stop. It shares nothing
// with the search, and uses a Driver only to drop plans that have already broken a rule.
import ./aftermath
import ./debts { Source }
import ./driver { Driver, Rest }
import ./rules { Kind, RestRule, Role, Roles }
import ./tour { Tour }
import ./worlds { World }

// `shortened` is how many minutes the plan's rests are shortened by, and `used` is its allowances.
pub data Best { shortened: Int, used: Int, end: Int, plan: List<Rest> }

data Partial { driver: Driver, shortened: Int = 0, used: Int = 0, plan: List<Rest> = [] }

// Only tries multiples of the world's unit, and tours that are over by `horizon`.
pub fn best_plan(world: World, horizon: Int) -> Best? {
  tour = world.tour
  var partials: List<Partial> = [Partial { driver: tour.opening.driver }]
  for at in 0..tour.last_stop() {
    var next = Map<List<Int>, Partial>()
    for partial in partials {
      for rest in rests_to_try(world, at, partial.driver, horizon) {
        driver = after_leg(tour, at, partial.driver, rest) else continue
        over = driver.totals.daily - tour.rules.driving.daily
        used = partial.used
          + reductions(rest.roles)
          + if 0 < over <= tour.stops[at + 1].drive { 1 } else { 0 }
        shortened = partial.shortened + shortened_by(tour, rest.roles)
        key = state_of(driver)
        if next.get(key) is some(known) and (known.shortened, known.used) <= (shortened, used) {
          continue
        }

        next[key] = Partial { driver, shortened, used, plan: partial.plan + [rest] }
      }
    }

    partials = next.values()
  }

  var best: Best? = none
  for partial in partials.sorted_by(each => (each.shortened, each.used, each.driver.now)) {
    end = partial.driver.now
    for roles in roles_to_try(world, tour.last_stop(), partial.driver) {
      shortened = partial.shortened + shortened_by(tour, roles)
      used = partial.used + reductions(roles)
      if best is some(known)
          and (known.shortened, known.used, known.end) <= (shortened, used, end) {
        continue
      }

      rest = closing_rest(tour, partial.driver, roles) else continue
      best = Best { shortened, used, end, plan: partial.plan + [rest] }
    }
  }

  best
}

// Returns a rest on arrival that lets the tour end. One that's longer than it needs never helps.
fn closing_rest(tour: Tour, before: Driver, roles: Roles) -> Rest? {
  rules = tour.rules
  need = rules.need(roles)
  owed = before.ledger.owed
  for repays in sequences(owed.map(debt => debt.source)) {
    repaid = owed.filter(debt => repays.has(debt.source)).sum(debt => Int(debt.minutes))
    length = if repaid > 0 { rules.repayment_start(need) + repaid } else { need }
    rest = Rest { length, roles, repays }
    var driver = copy before
    driver.rest(rules, :stop(tour.last_stop()), rest)
    if not driver.breaches.is_empty() {
      if repays.is_empty() { return none }
      continue
    }

    start = if length > 0 { driver.now + 1 } else { driver.now }
    if aftermath.obstacle(rules, driver, start) is none { return rest }
  }

  none
}

pub fn shortened_by(tour: Tour, roles: Roles) -> Int {
  Kind.all.sum(kind => if roles.of(kind) is :shortened(length) {
    tour.rules.rest(kind).minimum - length
  } else {
    0
  })
}

fn reductions(roles: Roles) -> Int {
  if roles.daily is :reduced { 1 } else { 0 }
}

fn state_of(driver: Driver) -> List<Int> {
  totals = driver.totals
  var state: List<Int> = [driver.now, driver.week, driver.break_parts_taken]
  state.extend([totals.continuous, totals.daily, totals.week, totals.last_week])
  state.extend([driver.extended_days, driver.reduced_rests])
  for kind in Kind.all {
    state.extend([driver.cycle(kind).since, driver.cycle(kind).parts_taken])
  }

  for debt in driver.ledger.owed { state.extend([debt.minutes, debt.due]) }
  state
}

fn roles_of(rule: RestRule, parts_taken: Size, unit: Int) -> List<Role> {
  var roles: List<Role> = [:nothing, :full]
  if parts_taken < rule.split.size { roles.push(:part(parts_taken)) }
  if rule.reduce is not none { roles.push(:reduced) }
  if rule.shorten is some(shorten) {
    for length in Int(shorten.to)..Int(rule.minimum) by unit { roles.push(:shortened(length)) }
  }

  roles
}

fn roles_to_try(world: World, at: Size, driver: Driver) -> List<Roles> {
  rules = world.tour.rules
  allows = world.tour.stops[at].allows
  var all = List<Roles>()
  for daily in roles_of(rules.daily_rest, driver.daily.parts_taken, world.unit) {
    for weekly in roles_of(rules.weekly_rest, driver.weekly.parts_taken, world.unit) {
      if daily is not :nothing and allows is :no_rest | :only_break { continue }
      if weekly is not :nothing and allows is not :weekly { continue }
      all.push(Roles { daily, weekly })
    }
  }

  all
}

// Returns every order of every subset.
fn sequences(sources: [Source]) -> List<List<Source>> {
  var all: List<List<Source>> = [[]]
  for first in sources {
    for rest in sequences(sources.filter(source => source != first)) { all.push([first] + rest) }
  }

  all
}

fn rests_to_try(world: World, at: Size, driver: Driver, horizon: Int) -> List<Rest> {
  tour = world.tour
  stop = tour.stops[at]
  if stop.allows is :no_rest { return [Rest {}] }
  driving_left = tour.stops[at + 1..].sum(later => Int(later.drive))
  var repayments: List<List<Source>> = [[]]
  if stop.allows is :daily | :weekly {
    repayments = sequences(driver.ledger.owed.map(debt => debt.source))
  }

  all_roles = roles_to_try(world, at, driver)

  // A fixed departure needn't be at a multiple of the unit.
  var first = max(driver.now, tour.start())
  if stop.depart is some(depart) { first = max(first, depart - stop.work_before_leaving) }

  var rests = List<Rest>()
  for end in first..=horizon - driving_left by world.unit {
    if stop.depart is some(depart) and end + stop.work_before_leaving != depart { continue }
    length = end - driver.now
    for roles in all_roles {
      need = tour.rules.need(roles)
      for repays in repayments {
        if need + repays.size * world.unit <= length { rests.push(Rest { length, roles, repays }) }
      }
    }
  }

  rests
}

fn after_leg(tour: Tour, at: Size, before: Driver, rest: Rest) -> Driver? {
  rules = tour.rules
  var driver = copy before
  driver.rest(rules, :stop(at), rest)
  if at == 0 {
    driver.breaches.retain(
      breach => not (breach.rule is :rest_in_time(kind) and before.is_overdue(rules, kind))
    )
  }

  if not driver.breaches.is_empty() { return none }

  stop = tour.stops[at]
  next = tour.stops[at + 1]
  duty = (stop.depart else driver.now + stop.work_before_leaving) - driver.now
  if duty < stop.work_before_leaving { return none }
  driver.work(rules, duty)
  driver.drive(rules, next.drive)
  if next.arrive_by is some(latest) and driver.now > latest { return none }
  driver.work(rules, next.work_on_arrival)
  is_doomed = driver.ledger.owed.any(debt => debt.due < driver.now)
  if driver.breaches.is_empty() and not is_doomed { driver } else { none }
}
