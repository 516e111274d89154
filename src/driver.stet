// Follows one driver through driving, work and rest, and notes each rule that's broken. This is
// what the rules mean: it judges the history, and every plan that the search proposes.
import ./clock { Instant }
import ./debts { Debt, Ledger, Occasion, Source }
import ./rules { DrivingLimits, Kind, Role, Roles, Rules }

pub type Rule =
  | continuous_driving
  | daily_driving
  | weekly_driving
  | two_week_driving
  | rest_in_time(Kind)
  | rest_as_counted  // a rest is too short for what it's counted as, or can't be counted so
  | repaid_in_time(Source)

pub data Breach { rule: Rule, at: Instant }

// Minutes of driving.
pub data Totals { continuous: Int = 0, daily: Int = 0, week: Int = 0, last_week: Int = 0 }

pub fn Totals.two_weeks(self) -> Int { @week + @last_week }

// When the last rest of one kind ended, and how many parts of the next have been taken.
pub data Cycle { since: Instant, parts_taken: Size = 0 }

// One unbroken stretch of time off, and what it counts as. It repays its debts in this order.
pub data Rest { length: Int = 0, roles: Roles = Roles {}, repays: List<Source> = [] }

pub data Driver {
  now: Instant,
  week: Int,  // the week that `totals.week` is for
  totals: Totals = Totals {},
  break_parts_taken: Size = 0,
  daily: Cycle,
  weekly: Cycle,
  has_worked: Bool = false,  // until then, the driver is fully rested
  ledger: Ledger = Ledger(),
  breaches: List<Breach> = [],
}

pub fn Driver.rested(rules: Rules, now: Instant) -> Driver {
  cycle = Cycle { since: now }
  Driver { now, week: rules.weeks.containing(now), daily: cycle, weekly: cycle }
}

pub fn Driver.cycle(self, kind: Kind) -> edit Cycle {
  match kind {
    :daily => @daily
    :weekly => @weekly
  }
}

fn Driver.note(edit self, rule: Rule) { @breaches.push(Breach { rule, at: @now }) }

fn Driver.turn_week(edit self, rules: Rules) {
  week = rules.weeks.containing(@now)
  if week == @week { return }
  @totals.last_week = if week == @week + 1 { @totals.week } else { 0 }
  @totals.week = 0
  @week = week
}

fn Driver.pass(edit self, rules: Rules, minutes: Int) {
  @now += minutes
  @turn_week(rules)
}

pub fn Driver.work(edit self, rules: Rules, minutes: Int) {
  @has_worked = true
  @pass(rules, minutes)
}

spec fn is_within(totals: Totals, limits: DrivingLimits) -> Bool {
  totals.continuous <= limits.continuous
    and totals.daily <= limits.daily
    and totals.week <= limits.weekly
    and totals.week + totals.last_week <= limits.two_weeks
}

// Drives for these minutes, or until the week ends if that's sooner. Returns the minutes driven.
pub fn Driver.drive_in_week(edit self, rules: Rules, minutes: Int) -> Int {
  require minutes > 0
  claim 0 < result <= minutes and @now == old @now + result
  claim rules.weeks.start(@week) <= old @now and @now <= rules.weeks.end(@week)
  claim @totals.continuous == old @totals.continuous + result
  claim @totals.daily == old @totals.daily + result
  claim @totals.week == result + if @week == old @week { old @totals.week } else { 0 }
  claim (@breaches.size == old @breaches.size) == is_within(@totals, rules.driving)

  @turn_week(rules)
  driven = min(minutes, rules.weeks.end(@week) - @now)
  @has_worked = true
  @now += driven
  @totals.continuous += driven
  @totals.daily += driven
  @totals.week += driven

  if @totals.continuous > rules.driving.continuous { @note(:continuous_driving) }
  if @totals.daily > rules.driving.daily { @note(:daily_driving) }
  if @totals.week > rules.driving.weekly { @note(:weekly_driving) }
  if @totals.two_weeks() > rules.driving.two_weeks { @note(:two_week_driving) }
  driven
}

pub fn Driver.drive(edit self, rules: Rules, minutes: Int) {
  var left = minutes
  while left > 0 { left -= @drive_in_week(rules, left) }
  @turn_week(rules)
}

pub fn Driver.rest(edit self, rules: Rules, occasion: Occasion, rest: Rest) {
  if not @allows(rules, rest.roles) or rest.length < rules.need(rest.roles) {
    @note(:rest_as_counted)
    return @pass(rules, rest.length)
  }

  // Repayments come first, so that a rest can't repay the debt that it creates.
  end = @now + rest.length
  from = @now + rules.repayment_start(rules.need(rest.roles))
  for source in rest.repays { @repay(source, from, end) }

  role = rules.breaks.role(@break_parts_taken, rest.length)
  if role.completes(rules.breaks.split) { @totals.continuous = 0 }
  if @has_worked {
    @break_parts_taken = role.parts_after(rules.breaks.split, @break_parts_taken)
  }

  for kind in Kind.all { @count_toward(rules, kind, occasion, rest) }
  @pass(rules, rest.length)
}

fn Driver.allows(self, rules: Rules, roles: Roles) -> Bool {
  if not @has_worked { return roles == Roles {} }
  Kind.all.all(kind => rules.rest(kind).allows(roles.of(kind), @cycle(kind).parts_taken))
}

fn Driver.repay(edit self, source: Source, from: Instant, until: Instant) {
  repayment = @ledger.repay(source, from, until) else return @note(:rest_as_counted)
  if repayment.end > repayment.debt.due { @note(:repaid_in_time(source)) }
}

fn Driver.count_toward(edit self, rules: Rules, kind: Kind, occasion: Occasion, rest: Rest) {
  rule = rules.rest(kind)
  role = rest.roles.of(kind)
  end = @now + rest.length
  @cycle(kind).parts_taken = role.parts_after(rule.split, @cycle(kind).parts_taken)
  if @has_worked and not role.completes(rule.split) { return }

  is_late = @now > @cycle(kind).since + rule.window(rule.need(role))
  if @has_worked and is_late { @note(:rest_in_time(kind)) }
  @cycle(kind).since = end
  if kind is :daily { @totals.daily = 0 }

  if role is :shortened(length) and rule.shorten is some(shorten) {
    due = shorten.repay_by.for_rest(rules.weeks, @now, end)
    @ledger.incur(Debt { source: :shortened(occasion, kind), minutes: rule.minimum - length, due })
  }
}

// Returns the last instant at which a rest of this kind can begin without being shortened.
pub fn Driver.rest_due(self, rules: Rules, kind: Kind) -> Instant {
  cycle = @cycle(kind)
  cycle.since + rules.rest(kind).unshortened_window(cycle.parts_taken)
}

// Says whether it's already too late to complete a rest of this kind, even a shortened one.
pub fn Driver.is_overdue(self, rules: Rules, kind: Kind) -> Bool {
  cycle = @cycle(kind)
  @has_worked and @now > cycle.since + rules.rest(kind).widest_window(cycle.parts_taken)
}

// Ends the tour, which mustn't leave the driver with a rest or a debt that's bound to be late.
// `roles` is for a rest on arrival, which is needed if it's only in time when it's shortened.
pub fn Driver.finish(edit self, rules: Rules, occasion: Occasion, roles: Roles) {
  if not @allows(rules, roles) { return @note(:rest_as_counted) }
  for kind in Kind.all {
    is_taken = roles.of(kind).completes(rules.rest(kind).split)
    if not is_taken and @now > @rest_due(rules, kind) { @note(:rest_in_time(kind)) }
  }

  length = rules.need(roles)
  from = @now + rules.repayment_start(length)
  @rest(rules, occasion, Rest { length, roles })
  if @ledger.first_unpayable(from) is some(debt) { @note(:repaid_in_time(debt.source)) }
}
