// Turns a plan into a timetable, by following it. This is the only way to make a Timetable, so a
// mistake in the search can't reach the output as an illegal one.
import ./clock { Instant }
import ./debts { Debt, Repayment }
import ./driver { Breach, Driver, Rest, Totals }
import ./rules { Kind, Role, Roles }
import ./tour { Tour }

// A rest for each stop, which may be empty. The first includes the rest that ends the history, and
// of the last only the roles matter.
pub type Plan = List<Rest>

pub data TimeOff { roles: Roles, as_break: Role, incurred: List<Debt>, repaid: List<Repayment> }

pub type Activity = drive | work | wait | rest(TimeOff)

// A row of driving leads to its stop. The totals are those at the row's end.
pub data Row {
  stop: Size,
  activity: Activity,
  start: Instant,
  end: Instant,
  totals: Totals,
  owed: Int,
}

pub type Timetable {
  pub readonly rows: List<Row>,
  pub readonly end: Instant,  // when the last work is done
  pub readonly driver: Driver,
  pub readonly past_breaches: List<Breach>,
}
  claim @driver.breaches.is_empty()

pub type Fault = breach(Breach) | no_rest_here(Size) | late_arrival(Size) | wrong_departure(Size)

type Journey { driver: Driver, rows: List<Row> = [] }

pub fn follow(tour: Tour, plan: Plan) -> Timetable {
  require plan.size == tour.stops.size

  var journey = Journey { driver: tour.opening.driver }
  journey.rest(tour, 0, plan[0])
  if journey.driver.now < tour.start() { fail Fault.wrong_departure(0) }

  // If a rest was overdue before the tour, then it's the history that made it late.
  var past_breaches = tour.opening.breaches
  for breach in replace(edit journey.driver.breaches, []) {
    if not was_overdue(tour, breach) { fail Fault.breach(breach) }
    past_breaches.push(breach)
  }

  for at in 1..tour.stops.size {
    journey.leave(tour, at - 1)
    journey.reach(tour, at)
    if at < tour.last_stop() { journey.rest(tour, at, plan[at]) }
  }

  end = journey.driver.now
  journey.finish(tour, plan[tour.last_stop()].roles)
  if journey.driver.breaches.first() is some(breach) { fail Fault.breach(breach) }
  Timetable { rows: journey.rows, end, driver: journey.driver, past_breaches }
}

fn was_overdue(tour: Tour, breach: Breach) -> Bool {
  breach.rule is :rest_in_time(kind) and tour.opening.driver.is_overdue(tour.rules, kind)
}

// Adds a row for what the driver has done since `start`.
fn Journey.record(edit self, stop: Size, take activity: Activity, start: Instant) {
  if @driver.now == start { return }
  owed = @driver.ledger.owed.sum(debt => Int(debt.minutes))
  @rows.push(Row { stop, activity, start, end: @driver.now, totals: @driver.totals, owed })
}

fn Journey.work(edit self, tour: Tour, at: Size, take activity: Activity, minutes: Int) {
  start = @driver.now
  if minutes > 0 { @driver.work(tour.rules, minutes) }
  @record(at, activity, start)
}

fn Journey.leave(edit self, tour: Tour, at: Size) {
  claim if succeeds and tour.stops[at].depart is some(depart) { @driver.now == depart }

  stop = tour.stops[at]
  if stop.allows is :no_rest and stop.depart is some(depart) {
    @work(tour, at, :wait, depart - stop.work_before_leaving - @driver.now)
  }

  @work(tour, at, :work, stop.work_before_leaving)
  if stop.depart is some(depart) and @driver.now != depart { fail Fault.wrong_departure(at) }
}

// A leg has a row for each week that it's in.
fn Journey.reach(edit self, tour: Tour, at: Size) {
  stop = tour.stops[at]
  arrival = @driver.now + stop.drive
  while @driver.now < arrival {
    start = @driver.now
    _ = @driver.drive_in_week(tour.rules, arrival - start)
    @record(at, :drive, start)
  }

  if stop.arrive_by is some(latest) and arrival > latest { fail Fault.late_arrival(at) }
  @work(tour, at, :work, stop.work_on_arrival)
}

fn Journey.rest(edit self, tour: Tour, at: Size, rest: Rest) {
  allows = tour.stops[at].allows
  is_allowed = Kind.all.all(kind => rest.roles.of(kind) is :nothing or allows.covers(kind))
  if not is_allowed or (allows is :no_rest and rest.length > 0) { fail Fault.no_rest_here(at) }
  @record_rest(tour, at, rest.roles, driver => driver.rest(tour.rules, :stop(at), rest))
}

fn Journey.finish(edit self, tour: Tour, roles: Roles) {
  at = tour.last_stop()
  @record_rest(tour, at, roles, driver => driver.finish(tour.rules, :stop(at), roles))
}

fn Journey.record_rest(edit self, tour: Tour, at: Size, roles: Roles, take_it: fn(edit Driver)) {
  start = @driver.now
  repaid_before = @driver.ledger.repaid.size
  break_parts_before = @driver.break_parts_taken
  take_it(edit @driver)

  as_break = if @driver.has_worked {
    tour.rules.breaks.role(break_parts_before, @driver.now - start)
  } else {
    Role.nothing
  }

  incurred =
    @driver.ledger.owed.filter(debt => debt.source is :shortened(:stop(stop), _) and stop == at)
  repaid = copy @driver.ledger.repaid[repaid_before..]
  @record(at, :rest(TimeOff { roles, as_break, incurred, repaid }), start)
}
