// Turns a plan into a timetable, by following it. This is the only way to make a Timetable, so a
// mistake in the search can't reach the output as an illegal one.
import ./aftermath
import ./clock { Instant }
import ./debts { Debt, Ledger, Repayment }
import ./driver { Breach, Driver, Rest, Totals }
import ./legality {
  all_work, driven_in, end_of_work, extensions_in, has_bed, has_every_debt, is_reduced,
  is_weekly_rest, keeps_itinerary, keeps_limits, keeps_rests, leaves_time_to_repay,
  leaves_time_to_rest, overdrives_no_week, overextends_no_week, progress, reduced_from,
  reduces_few_rests, reductions, repays_fairly, rest_in, tally, toured_in, window, work_on_arrival,
  worked,
}
import ./rules { Kind, Role, Roles }
import ./terms { Taken, is_too_late, is_within, passes_daily, rule_for, times_allowed }
import ./tour { Tour }
import ./weeks { week_of, week_start }

part proofs/timetable

// A rest for each stop, which may be empty. The first includes the rest that ends the history.
pub type Plan = List<Rest>

pub data TimeOff { roles: Roles, as_break: Role, incurred: List<Debt>, repaid: List<Repayment> }

pub type Activity = drive | work | wait | rest(TimeOff)

// A row of driving leads to its stop. The totals are those at the row's end.
pub data Row {
  stop: Size,
  activity: Activity,
  start: Instant,
  end: Instant,
  totals: Totals,
  owed: Int,
}

pub type Timetable {
  pub readonly rows: List<Row>,
  pub readonly end: Instant,  // when the last work is done
  pub readonly driver: Driver,
  pub readonly past_breaches: List<Breach>,
}
  claim @driver.breaches.is_empty()

// All that's proved of a timetable. legality.stet defines each part.
pub spec fn Timetable.is_legal(self, tour: Tour) -> Bool {
  opaque

  reached = progress(tour, @rows)
  keeps_itinerary(tour, @rows)
    and reached.stop == tour.stops.size - 1
    and reached.left == 0
    and worked(@rows) == work_on_arrival(tour, reached.stop)
    and keeps_limits(tour, @rows)
    and overdrives_no_week(tour, @rows)
    and overextends_no_week(tour, @rows)
    and reduces_few_rests(tour, @rows)
    and has_every_debt(tour, @rows, @driver.ledger)
    and repays_fairly(tour, @rows, @driver.ledger)
    and @end == end_of_work(@rows)
    and leaves_time_to_repay(tour, @rows, @driver.ledger)
    and every kind: Kind {
      keeps_rests(tour, kind, @rows) and leaves_time_to_rest(tour, kind, @rows)
    }
}

pub type Fault =
  | breach(Breach)
  | no_rest_here(Size)
  | no_repayment_here(Size)
  | late_arrival(Size)
  | wrong_departure(Size)

type Journey { driver: Driver, past_breaches: List<Breach>, rows: List<Row> = [] }

pub fn follow(tour: Tour, plan: Plan) -> Timetable {
  require plan.size == tour.stops.size
  claim if succeeds { result.is_legal(tour) }

  var journey = Journey { driver: tour.opening.driver, past_breaches: tour.opening.breaches }
  journey.rest(tour, 0, plan[0])
  if journey.driver.now < tour.start() { fail Fault.wrong_departure(0) }

  for at in 1..tour.stops.size {
    // At each stop, the rows so far keep the rules, and the driver agrees with them.
    invariant journey.is_at(tour, at - 1) and journey.has_begun(tour) and journey.is_sound(tour)

    journey.leave(tour, at - 1)
    journey.reach(tour, at)
    if at < tour.last_stop() { journey.rest(tour, at, plan[at]) }
  }

  end = journey.driver.now
  journey.finish(tour, plan[tour.last_stop()])
  Timetable {
    rows: journey.rows,
    end,
    driver: journey.driver,
    past_breaches: journey.past_breaches,
  }
}

// Returns the rests that a timetable was made from.
pub fn plan_of(found: Timetable, tour: Tour) -> Plan {
  var rests = List.filled(tour.stops.size, Rest {})
  for row in found.rows {
    :rest(time_off) = row.activity else continue
    repays = time_off.repaid.map(repayment => repayment.debt.source)
    rests[row.stop] = Rest { length: row.end - row.start, roles: time_off.roles, repays }
  }

  rests
}

// Returns how many times the plan passes the daily limit.
pub fn count_extended_days(tour: Tour, plan: Plan) -> Int {
  var driven = tour.opening.driver.totals.daily, count = 0
  for at, stop in tour.stops {
    if driven <= tour.rules.driving.daily < driven + stop.drive { count += 1 }
    driven += stop.drive
    if plan[at].roles.daily.completes(tour.rules.daily_rest.split) { driven = 0 }
  }

  count
}

fn Journey.check(self) {
  if @driver.breaches.first() is some(breach) { fail Fault.breach(breach) }
}

// If a rest was overdue before the tour, then it's the history that made it late.
fn Journey.excuse_overdue(edit self, tour: Tour) {
  @past_breaches.append(@driver.breaches.filter(breach => was_overdue(tour, breach)))
  @driver.breaches.retain(breach => not was_overdue(tour, breach))
}

fn was_overdue(tour: Tour, breach: Breach) -> Bool {
  breach.rule is :rest_in_time(kind) and tour.opening.driver.is_overdue(tour.rules, kind)
}

// Adds a row for what the driver has done since `start`.
fn Journey.record(edit self, stop: Size, take activity: Activity, start: Instant) {
  if @driver.now == start { return }
  owed = @driver.ledger.owed.sum(debt => Int(debt.minutes))
  @rows.push(Row { stop, activity, start, end: @driver.now, totals: @driver.totals, owed })
}

fn Journey.work(edit self, tour: Tour, at: Size, take activity: Activity, minutes: Int) {
  proved require activity is :work | :wait and @is_at(tour, at) and @has_begun(tour)
  proved require @is_sound(tour)
  claim @is_at(tour, at) and @has_begun(tour) and @is_sound(tour)
  claim @has_rested(tour) == (old self).has_rested(tour)
  claim worked(@rows) == worked(old @rows) + if old activity is :work { max(minutes, 0) } else { 0 }

  if minutes <= 0 { return }
  start = @driver.now
  @driver.work(tour.rules, minutes)
  @record(at, activity, start)
  proof stays_sound(tour, old self, self)
}

fn Journey.leave(edit self, tour: Tour, at: Size) {
  proved require @is_at(tour, at) and @has_begun(tour) and @is_sound(tour)
  proved require worked(@rows) == work_on_arrival(tour, at)
  claim @is_at(tour, at) and @has_begun(tour) and @is_sound(tour)
  claim worked(@rows) == all_work(tour, at)
  claim if succeeds and tour.stops[at].depart is some(depart) { @driver.now == depart }

  stop = tour.stops[at]
  if stop.allows is :no_rest and stop.depart is some(depart) {
    @work(tour, at, :wait, depart - stop.work_before_leaving - @driver.now)
  }

  @work(tour, at, :work, stop.work_before_leaving)
  if stop.depart is some(depart) and @driver.now != depart { fail Fault.wrong_departure(at) }
}

// A leg has a row for each week that it's in.
fn Journey.reach(edit self, tour: Tour, at: Size) {
  proved require at < tour.stops.size
    and @is_at(tour, at - 1)
    and @has_begun(tour)
    and @is_sound(tour)
  proved require if tour.stops[at - 1].depart is some(depart) { @driver.now == depart }
  proved require worked(@rows) == all_work(tour, at - 1)
  claim if succeeds { worked(@rows) == work_on_arrival(tour, at) }
  claim if succeeds {
    @is_at(tour, at) and @has_begun(tour) and not @has_rested(tour) and @is_sound(tour)
  }

  stop = tour.stops[at]
  arrival = @driver.now + stop.drive
  if stop.arrive_by is some(latest) and arrival > latest { fail Fault.late_arrival(at) }
  while @driver.now < arrival {
    invariant if @driver.now == arrival - stop.drive {
      @is_at(tour, at - 1) and worked(@rows) == all_work(tour, at - 1)
    } else {
      reached = progress(tour, @rows)
      reached.stop == at
        and reached.left == arrival - @driver.now
        and not reached.has_rested
        and worked(@rows) == 0
    }

    spec before = self
    start = @driver.now
    _ = @driver.drive_in_week(tour.rules, arrival - start)
    @check()
    @record(at, :drive, start)
    proof stays_sound(tour, before, self)
  }

  @work(tour, at, :work, stop.work_on_arrival)
}

fn Journey.rest(edit self, tour: Tour, at: Size, rest: Rest) {
  proved require @is_at(tour, at) and not @has_rested(tour) and @is_sound(tour)
  proved require if at == 0 { identical(@driver, tour.opening.driver) }
  proved require worked(@rows) == work_on_arrival(tour, at)
  claim if succeeds { worked(@rows) == worked(old @rows) }
  claim if succeeds { @driver.breaches.is_empty() }
  claim if succeeds and at > 0 { end_of_work(@rows) == old @driver.now }
  claim if succeeds {
    @is_at(tour, at) and @is_sound(tour) and @driver.now >= old @driver.now
  }

  allows = tour.stops[at].allows
  is_allowed = Kind.all.all(kind => rest.roles.of(kind) is :nothing or allows.covers(kind))
  if not is_allowed or (allows is :no_rest and rest.length > 0) { fail Fault.no_rest_here(at) }
  if not rest.repays.is_empty() and not tour.stops[at].allows_repayment() {
    fail Fault.no_repayment_here(at)
  }

  @record_rest(tour, at, rest)
  proof stays_sound_after_rest(tour, old self, at, rest.roles, self)
}

// The tour mustn't leave the driver with a rest or a debt that's bound to be late.
fn Journey.finish(edit self, tour: Tour, rest: Rest) {
  proved require @is_at(tour, tour.stops.size - 1) and not @has_rested(tour) and @is_sound(tour)
  proved require worked(@rows) == work_on_arrival(tour, tour.stops.size - 1)
  claim if succeeds { worked(@rows) == worked(old @rows) }
  claim if succeeds { @is_at(tour, tour.stops.size - 1) and @is_sound(tour) }
  claim if succeeds {
    @driver.breaches.is_empty() and end_of_work(@rows) == old @driver.now
  }

  claim if succeeds {
    every kind: Kind { leaves_time_to_rest(tour, kind, @rows) }
  }

  claim if succeeds { leaves_time_to_repay(tour, @rows, @driver.ledger) }

  end = @driver.now
  @rest(tour, tour.last_stop(), rest)
  start = if @driver.now > end { @driver.now + aftermath.changeover } else { end }
  if aftermath.obstacle(tour.rules, @driver, start) is some(rule) {
    fail Fault.breach(Breach { rule, at: end })
  }
}

fn Journey.record_rest(edit self, tour: Tour, at: Size, rest: Rest) {
  proved require if at == 0 { identical(@driver, tour.opening.driver) }
  proved require rest.repays.is_empty() or has_bed(tour, at)
  claim if succeeds { is_rest_step(tour, old @driver, at, rest.roles, @driver) }

  start = @driver.now
  repaid_before = @driver.ledger.repaid.size
  break_parts_before = @driver.break_parts_taken
  @driver.rest(tour.rules, :stop(at), rest)
  if at == 0 { @excuse_overdue(tour) }
  @check()

  as_break = if @driver.has_worked {
    tour.rules.breaks.role(break_parts_before, @driver.now - start)
  } else {
    Role.nothing
  }

  incurred =
    @driver.ledger.owed.filter(debt => debt.source is :shortened(:stop(stop), _) and stop == at)
  repaid = copy @driver.ledger.repaid[repaid_before..]
  @record(at, :rest(TimeOff { roles: rest.roles, as_break, incurred, repaid }), start)
}
